// Finds the tests that are guards because a method refuses by a flag that they go into.
part of flags

// If the test at the graph's node `test` failed, that counts toward `variable` having this truth at
// a node of the trace.
type Doubt {
  test: Node,
  wanted: (Text, Level)?,  // What it asked of an attribute, until that changes
  node: Size,
  variable: Variable = 0,
  truth: Bool = false,
  until: Node? = none,  // Where the variable gets its answer, if it hasn't yet
}

// Which flags' answers a test counts toward by failing. It's known by where it goes if it passes,
// and by its `otherwise`.
type Leanings = Map<(Node, Node), List<(Size, Bool)>>

type Doubter {
  followed: read Trace,
  survey: read Survey,
  leanings: Leanings,
  doubts: Set<Doubt> = Set(),
  guards: Set<Node> = Set(),
}

// Returns the graph's nodes where those tests are.
pub fn guards(followed: Trace, survey: Survey) -> Set<Node> {
  var doubter = Doubter { followed, survey, leanings: leanings_of(survey.paths) }
  for node, links in followed.links {
    test = followed.nodes.key_at(node).0
    for link in links {
      edge = edge_of(followed, survey, node, link)
      match edge.operation {
        :passes(_, _, some(_)) => doubter.pass_on(Doubt { test, wanted: none, node }, edge)
        :access(access) if access.action is :test(asked) and is_own(followed, node, access) =>
          doubter.pass_on(Doubt { test, wanted: (access.attribute, asked.ask.level), node }, edge)
        else => {}
      }
    }
  }

  var next = 0
  while next < doubter.doubts.size {
    doubt = copy doubter.doubts.key_at(next)
    next += 1
    if doubter.guards.has(doubt.test) { continue }
    for link in followed.links[doubt.node] { doubter.carry(doubt, link) }
  }

  doubter.guards
}

// If an edge is one way out of a test, returns the side that the other way counts toward.
fn other_side(operation: Operation) -> Node? {
  match operation {
    :passes(_, _, otherwise) | :falls_short(_, _, otherwise) => otherwise
    :access(access) if access.outcome == :passed and access.action is :test(test) => test.otherwise
    else => none
  }
}

// A test counts toward an answer if failing it leads only to that one, and passing it doesn't.
fn leanings_of(paths: Graph) -> Leanings {
  var arrivals = List.filled(paths.edges.size, List<(Node, Node?)>()), leanings: Leanings = Map()
  for node, edges in paths.edges {
    for edge in edges {
      if not edge.is_error { arrivals[edge.to].push((node, other_side(edge.operation))) }
    }
  }

  for index, flag in paths.flags {
    for truth in [false, true] {
      if not flag.sides.values().has(truth) { continue }

      // The nodes from which the flag may get its answer in some other way
      var open = Set.of([flag.end]), next = 0
      while next < open.size {
        for (from, _) in arrivals[open.key_at(next)] {
          if flag.first <= from < flag.past and flag.sides.get(from) != truth { open.add(from) }
        }

        next += 1
      }

      for passed in open {
        for (_, otherwise) in arrivals[passed] {
          if otherwise is some(side) and not open.has(side) {
            leanings.get_or_insert((passed, side), []).push_unique((index, truth))
          }
        }
      }
    }
  }

  leanings
}

// The doubt keeps a path from taking this edge of a test, which may itself go into a flag.
fn Doubter.pass_on(edit self, doubt: Doubt, avoided: Edge) {
  side = other_side(avoided.operation) else return
  for (index, truth) in @leanings.get((avoided.to, side)) else [] {
    flag = @survey.paths.flags[index]
    @doubts.add(Doubt { ..doubt, variable: flag.variable, truth, until: flag.end })
  }
}

fn Doubter.carry(edit self, doubt: Doubt, link: Link) {
  edge = copy edge_of(@followed, @survey, doubt.node, link)
  if doubt.until is some(end) {
    if not edge.is_error {
      @arrive(Doubt { ..doubt, until: if edge.to == end { none } else { end } }, link)
    }

    return
  }

  if rules_out(edge.operation, doubt) {
    if other_side(edge.operation) is some(side) and @survey.refuses(edge.to, side) {
      @guards.add(doubt.test)
    }

    return @pass_on(doubt, edge)
  }

  if edge.operation is :assign(variable, :held(source)) and source == doubt.variable {
    @arrive(Doubt { ..doubt, variable }, link)
  }

  if liveness.overwritten_by(edge.operation) != doubt.variable { @arrive(doubt, link) }
}

// Asking whether a flag is None says nothing of its answer.
fn rules_out(operation: Operation, doubt: Doubt) -> Bool {
  (variable, level, truth) = match operation {
    :passes(tested, floor, _) => (tested, floor, true)
    :falls_short(tested, floor, _) => (tested, floor, false)
    else => return false
  }

  variable == doubt.variable and level.meets(:empty) and truth != doubt.truth
}

// A doubt ends on a path that finds the same value of the attribute to be good enough.
fn Doubter.arrive(edit self, doubt: Doubt, link: Link) {
  at = @followed.nodes.key_at(link.to).0
  if doubt.until is none and not @survey.values.is_live(at, doubt.variable) { return }

  moved = Doubt { ..doubt, node: link.to }
  (attribute, level) = doubt.wanted else return @keep(moved)
  changes = link.effect.get(attribute) else return @keep(moved)
  if changes.any(change => change is :at_least(floor) and not floor.meets(level)) { @keep(moved) }
  if changes.is_empty() or changes.any(change => change is :becomes(_)) {
    @keep(Doubt { ..moved, wanted: none })
  }
}

fn Doubter.keep(edit self, take doubt: Doubt) { @doubts.add(doubt) }
