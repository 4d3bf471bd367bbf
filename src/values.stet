// Finds the levels that each variable may have, so that `self.table = found` is known to clear the
// attribute if `found` may be None.
import ./graph { Edge, Graph, Node, Range, Value, Variable }
import ./levels { Level }
import ./liveness { Liveness }

// For each node, and each variable that's live there, whether it may have each level.
pub type Values { live: Liveness, possible: List<List<[Bool; 5]>> }

// That a variable may have a level at a node.
type Fact { node: Node, variable: Variable, level: Level }

pub fn Values.is_live(self, node: Node, variable: Variable) -> Bool {
  @live.position(node, variable) is not none
}

pub fn Values.range(self, node: Node, value: Value) -> Range {
  match value {
    :known(range) => range
    :held(variable) => {
      position = @live.position(node, variable) else panic("a variable is live where it's read")
      Range { levels: Level.all.filter(level => @possible[node][position][Int(level)]) }
    }
  }
}

pub fn Values.new(paths: Graph) -> Values {
  live = Liveness(paths)
  var possible =
    List.filled_by(paths.edges.size, node => List.filled(live.at(node).size, [false; 5]))

  // A variable that the graph hasn't assigned, such as an import, has a usable value.
  var pending =
    live.at(graph.entry).map(variable => Fact { node: graph.entry, variable, level: :filled })
  for node in paths.reachable_nodes() {
    for edge in paths.edges[node] { pending.append(facts_made_by(edge)) }
  }

  while pending.pop() is some(fact) {
    position = live.position(fact.node, fact.variable) else continue
    if replace(edit possible[fact.node][position][Int(fact.level)], true) { continue }
    for edge in paths.edges[fact.node] { carry(fact, edge, edit pending) }
  }

  Values { live, possible }
}

fn facts_made_by(edge: Edge) -> List<Fact> {
  variable = liveness.overwritten_by(edge.operation) else return []
  match edge.operation {
    :assign(_, :held(_)) => []
    :assign(_, :known(range)) => range.levels.map(level => Fact { node: edge.to, variable, level })
    else => [Fact { node: edge.to, variable, level: :filled }]
  }
}

fn carry(fact: Fact, edge: Edge, edit pending: List<Fact>) {
  moved = Fact { ..fact, node: edge.to }
  if edge.operation is :assign(variable, :held(source)) and source == fact.variable {
    pending.push(Fact { ..moved, variable })
  }

  if edge.operation is :passes(variable, floor)
      and variable == fact.variable
      and not fact.level.meets(floor) {
    pending.push(Fact { ..moved, level: :filled })
  } else if liveness.overwritten_by(edge.operation) != fact.variable {
    pending.push(moved)
  }
}
