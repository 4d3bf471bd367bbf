// Finds the levels that each variable may have, so that `self.table = found` is known to clear the
// attribute if `found` may be None.
import ./graph { Edge, Graph, Node, Range, Slot, Value, Variable }
import ./levels { Level }
import ./liveness { Liveness }

// For each node, and each variable that's live there, the levels that it may have.
pub type Values { live: Liveness, possible: List<List<Possible>> }

// Whether a variable may have each level, as a copy of an attribute of `self` and otherwise.
type Possible {
  copied: [Bool; 5] = [false; 5],
  other: [Bool; 5] = [false; 5],
  may_be_unassigned: Bool = false,
}

// That a variable may have a level at a node.
type Fact {
  node: Node,
  variable: Variable,
  level: Level,
  is_copied: Bool = false,
  is_unassigned: Bool = false,  // The graph assigns it, but hasn't on this path.
  slot: Slot? = none,           // It's this item of the variable that may have the level.
  inner_slot: Slot? = none,     // Or it's this item of that item. None is followed no deeper.
}

pub spec fn Values.keeps(self, node: Int, variable: Variable) -> Bool { @live.has(node, variable) }

pub fn Values.is_live(self, node: Node, variable: Variable) -> Bool {
  claim result == @keeps(node, variable)

  @live.position(node, variable) is not none
}

pub fn Values.live_at(self, node: Node) -> [Variable] { @live.at(node) }

pub fn Values.range(self, node: Node, value: Value) -> Range {
  match value {
    :known(range) => Range { levels: range.levels }
    :held(variable) => {
      possible = @at(node, variable)
      range_of(possible.copied).or_else(range_of(possible.other))
    }
  }
}

// A copy of an attribute may be None too, as an optional setting is.
pub fn Values.range_if_copies_are_none(self, node: Node, value: Value) -> Range {
  may_be_copy = value is :held(variable) and @at(node, variable).copied.has(true)
  range = @range(node, value)
  if may_be_copy { range.or_else(graph.exactly(:null)) } else { range }
}

pub fn Values.range_apart_from_copies(self, node: Node, variable: Variable) -> Range {
  range_of(@at(node, variable).other)
}

// Python can't read a variable that hasn't been assigned yet.
pub fn Values.may_be_unassigned(self, node: Node, value: Value) -> Bool {
  value is :held(variable) and @at(node, variable).may_be_unassigned
}

fn Values.at(self, node: Node, variable: Variable) -> Possible {
  position = @live.position(node, variable) else panic("a variable is live where it's read")
  @possible[node][position]
}

fn range_of(is_possible: [Bool; 5]) -> Range {
  Range { levels: Level.all.filter(level => is_possible[Int(level)]) }
}

// This is much quicker, and can only say which variables are live.
pub fn Values.without_levels(paths: Graph) -> Values {
  Values { live: Liveness(paths), possible: [] }
}

// What another object gives counts as usable, unless the access is at one of `may_give_none`.
pub fn Values.new(paths: Graph, may_give_none: Set<Node> = Set()) -> Values {
  live = Liveness(paths)
  var possible =
    List.filled_by(paths.edges.size, node => List.filled(live.at(node).size, Possible {}))

  var assigned = Set<Variable>()
  for edges in paths.edges {
    assigned.extend(edges.filter_map(edge => liveness.overwritten_by(edge.operation)))
  }

  // A variable that the graph hasn't assigned, such as an import, is usable unless it's a constant.
  var pending = live.at(graph.entry).map(variable => Fact {
    node: graph.entry,
    variable,
    level: paths.constants.get(variable) else :filled,
    is_unassigned: assigned.has(variable),
  })

  for node in paths.reachable_nodes() {
    for edge in paths.edges[node] { pending.append(facts_made_by(edge)) }
  }

  for node in may_give_none {
    for edge in paths.edges[node] {
      variable = liveness.overwritten_by(edge.operation) else continue
      pending.push(Fact { node: edge.to, variable, level: :null })
    }
  }

  var of_items = Set<Fact>()
  while pending.pop() is some(fact) {
    position = live.position(fact.node, fact.variable) else continue
    if fact.slot is none {
      edit found = possible[fact.node][position]
      is_new = fact.is_unassigned and not replace(edit found.may_be_unassigned, true)
      edit is_possible = if fact.is_copied { found.copied } else { found.other }
      if replace(edit is_possible[Int(fact.level)], true) and not is_new { continue }
    } else if not of_items.add(fact) {
      continue
    }

    for edge in paths.edges[fact.node] { carry(fact, edge, edit pending) }
  }

  Values { live, possible }
}

fn facts_made_by(edge: Edge) -> List<Fact> {
  variable = liveness.overwritten_by(edge.operation) else return []
  match edge.operation {
    :assign(_, :held(_)) => []
    :assign(_, :known(range)) => range.levels.map(level => Fact { node: edge.to, variable, level })
    :access(access) if access.action is :keep(keep) => keep.range.levels.map(level => Fact {
      node: edge.to,
      variable,
      level,
      is_copied: access.object == graph.self_variable,
    })
    else => [Fact { node: edge.to, variable, level: :filled }]
  }
}

// Returns what the operation makes true of another variable. Of a list's items, only those that are
// None or False are followed.
fn handed_on(fact: Fact, operation: graph.Operation) -> Fact? {
  match operation {
    :assign(variable, :held(source)) if source == fact.variable => Fact { ..fact, variable }
    :collect(list, item, slot, _) if item == fact.variable and slot != :in_dictionary => {
      if fact.level.meets(:empty) or fact.inner_slot is not none { return none }
      Fact { ..fact, variable: list, is_copied: false, slot, inner_slot: fact.slot }
    }
    :unpack(item, list, slot) if list == fact.variable => taken_from(fact, slot, item)
    :draw(item, list, _) if list == fact.variable => taken_from(fact, :anywhere, item)
    else => none
  }
}

fn taken_from(fact: Fact, slot: Slot, item: Variable) -> Fact? {
  actual = try fact.slot
  if actual != slot and actual != :anywhere and slot != :anywhere { return none }
  Fact { ..fact, variable: item, slot: fact.inner_slot, inner_slot: none }
}

fn carry(fact: Fact, edge: Edge, edit pending: List<Fact>) {
  moved = Fact { ..fact, node: edge.to }
  if handed_on(moved, edge.operation) is some(handed) { pending.push(handed) }

  if edge.operation is :passes(variable, floor, _)
      and variable == fact.variable
      and fact.slot is none
      and not fact.level.meets(floor) {
    pending.push(Fact { ..moved, level: :filled })
  } else if edge.operation is :let_go(variable) and variable == fact.variable and fact.is_copied {
    pending.push(Fact { ..moved, level: :null, is_copied: false })
  } else if liveness.overwritten_by(edge.operation) != fact.variable {
    pending.push(moved)
  }
}
