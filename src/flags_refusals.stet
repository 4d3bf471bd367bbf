// Finds the tests that are guards because a method refuses by a flag that they go into.
part of flags

// If the test at the graph's node `test` had this answer, that counts toward `variable` having this
// truth at a node of the trace.
type Doubt {
  test: Node,
  answer: Bool = false,
  wanted: (Text, Level)?,  // What it asked of an attribute, until that changes
  node: Size,
  variable: Variable = 0,
  truth: Bool = false,
  until: Node? = none,  // Where the variable gets its answer, if it hasn't yet
}

// Which flags' answers a test counts toward by failing. It's known by where it goes if it passes,
// and by its `otherwise`.
type Leanings = Map<(Node, Node), List<(Size, Bool)>>

type Doubter {
  trace: read Trace,
  survey: read Survey,
  leanings: Leanings,
  doubts: Set<Doubt> = Set(),
  refusals: Refusals = Map(),
}

// For a test's node and an answer, the nodes where the method may refuse because of it.
pub type Refusals = Map<(Node, Bool), List<Node>>

// Returns the graph's nodes where those tests are.
pub fn guards(trace: Trace, survey: Survey) -> Set<Node> {
  var doubter = Doubter { trace, survey, leanings: leanings_of(survey.paths) }
  for node, links in trace.links {
    test = trace.graph_node(node)
    for link in links {
      edge = trace.edge_of(survey.paths, node, link)
      match edge.operation {
        :passes(_, _, some(_)) => doubter.pass_on(Doubt { test, wanted: none, node }, edge)
        :access(access)
          if access.outcome == :passed
            and access.action is :test(asked)
            and trace.is_own(node, access) => doubter.pass_on(
              Doubt { test, wanted: (access.attribute, asked.ask.level), node },
              edge,
            )
        else => {}
      }
    }
  }

  doubter.spread(finds_all: false)
  Set.of(doubter.refusals.keys().map(((test, _)) => test))
}

// Finds each answer by which a method refuses, at once or by way of a flag.
pub fn refusals(survey: Survey) -> Refusals {
  outline = if survey.paths.flags.is_empty() { Trace {} } else { tracing.outline_of(survey.paths) }
  var doubter = Doubter { trace: outline, survey, leanings: leanings_of(survey.paths) }
  for test, edges in survey.paths.edges {
    for avoided in edges {
      answer = not (avoided.operation.answer() else continue)
      doubter.avoid(Doubt { test, answer, wanted: none, node: test }, avoided)
    }
  }

  doubter.spread(finds_all: true)
  doubter.refusals
}

fn Doubter.spread(edit self, finds_all: Bool) {
  var next = 0
  while next < @doubts.size {
    doubt = copy @doubts.key_at(next)
    next += 1
    if not finds_all and @refusals.has((doubt.test, doubt.answer)) { continue }
    for index in 0..@trace.links[doubt.node].size {
      @carry(doubt, copy @trace.links[doubt.node][index])
    }
  }
}

// If an edge is one way out of a test, returns the side that the other way counts toward.
fn other_side(operation: Operation) -> Node? {
  match operation {
    :passes(_, _, otherwise) | :falls_short(_, _, otherwise) => otherwise
    :compares(comparison) => comparison.otherwise
    :access(access) if access.outcome == :passed and access.action is :test(test) => test.otherwise
    :access(access) if access.outcome == :failed and access.action is :test(test) => test.toward
    else => none
  }
}

// A test counts toward an answer if failing it leads only to that one, and passing it doesn't.
fn leanings_of(paths: Graph) -> Leanings {
  var arrivals = List.filled(paths.edges.size, List<(Node, Node?)>()), leanings: Leanings = Map()
  for node, edges in paths.edges {
    for edge in edges {
      if not edge.is_error { arrivals[edge.to].push((node, other_side(edge.operation))) }
    }
  }

  for index, flag in paths.flags {
    for truth in [false, true] {
      if not flag.sides.values().has(truth) { continue }

      // The nodes from which the flag may get its answer in some other way
      var open = Set.of([flag.end]), next = 0
      while next < open.size {
        for (from, _) in arrivals[open.key_at(next)] {
          if flag.first <= from < flag.past and flag.sides.get(from) != truth { open.add(from) }
        }

        next += 1
      }

      for passed in open {
        for (_, otherwise) in arrivals[passed] {
          if otherwise is some(side) and not open.has(side) {
            leanings.get_or_insert((passed, side), []).push_unique((index, truth))
          }
        }
      }
    }
  }

  leanings
}

// The doubt keeps a path from taking this edge of a test, which may be a guard.
fn Doubter.avoid(edit self, doubt: Doubt, avoided: Edge) {
  if other_side(avoided.operation) is some(side) and @survey.refuses(avoided.to, side) {
    @refusals.get_or_insert((doubt.test, doubt.answer), []).push_unique(side)
  }

  @pass_on(doubt, avoided)
}

// The same, for what that counts toward if the test goes into a flag.
fn Doubter.pass_on(edit self, doubt: Doubt, avoided: Edge) {
  side = other_side(avoided.operation) else return
  for (index, truth) in @leanings.get((avoided.to, side)) else [] {
    flag = @survey.paths.flags[index]
    @doubts.add(Doubt { ..doubt, variable: flag.variable, truth, until: flag.end })
  }
}

fn Doubter.carry(edit self, doubt: Doubt, link: Link) {
  edge = copy @trace.edge_of(@survey.paths, doubt.node, link)
  if doubt.until is some(end) {
    if not edge.is_error {
      @arrive(Doubt { ..doubt, until: if edge.to == end { none } else { end } }, link)
    }

    return
  }

  if rules_out(edge.operation, doubt) { return @avoid(doubt, edge) }

  if edge.operation is :assign(variable, :held(source)) and source == doubt.variable {
    @arrive(Doubt { ..doubt, variable }, link)
  }

  if liveness.overwritten_by(edge.operation) != doubt.variable { @arrive(doubt, link) }
}

// Asking whether a flag is None says nothing of its answer.
fn rules_out(operation: Operation, doubt: Doubt) -> Bool {
  (variable, level, truth) = match operation {
    :passes(tested, floor, _) => (tested, floor, true)
    :falls_short(tested, floor, _) => (tested, floor, false)
    else => return false
  }

  variable == doubt.variable and level.meets(:empty) and truth != doubt.truth
}

// A doubt ends on a path that finds the same value of the attribute to be good enough.
fn Doubter.arrive(edit self, doubt: Doubt, link: Link) {
  at = @trace.graph_node(link.to)
  if doubt.until is none and not @survey.values.is_live(at, doubt.variable) { return }

  moved = Doubt { ..doubt, node: link.to }
  (attribute, level) = doubt.wanted else return @keep(moved)
  changes = link.effect.get(attribute) else return @keep(moved)
  if changes.any(change => change is :at_least(floor) and not floor.meets(level)) { @keep(moved) }
  if changes.is_empty() or changes.any(change => change is :becomes(_)) {
    @keep(Doubt { ..moved, wanted: none })
  }
}

fn Doubter.keep(edit self, take doubt: Doubt) { @doubts.add(doubt) }
