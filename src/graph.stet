// The paths through a method or a script. Each edge does one small thing, and a condition may go
// either way.
import ./levels { Level }
import ./program { ClassId }

pub type Node = Size
pub type Variable = Size

// Every graph has these nodes. Code that's called as a condition ends at `passed` or `failed`, and
// other code ends at `passed` if it returns.
pub const entry: Node = 0
pub type Outcome = passed | failed | raised
pub fn Outcome.node(self) -> Node { Int(self) + 1 }

// In a method's graph, these hold `self` and what the method returns.
pub const self_variable: Variable = 0
pub const result_variable: Variable = 1

// The levels that a value may have.
pub data Range { low: Level, high: Level }
pub fn exactly(level: Level) -> Range { Range { low: level, high: level } }

pub type Value = known(Range) | held(Variable)

// A value that can't be worked out, such as what another library returns, counts as usable.
pub const usable = Value.known(exactly(:filled))

pub data Place { file: Size, line: Int, column: Int }

pub data Call { is_awaited: Bool, result: Variable }
pub type Action = read(Level) | write(Value) | delete | call(Call)

// Something that's done to a member of an object. It has an edge for each of its outcomes.
pub data Access {
  object: Variable,
  attribute: Text,
  action: Action,
  outcome: Outcome = :passed,
  place: Place,
}

// The values that are handed to the object.
pub fn Access.values(self) -> List<Value> {
  match @action {
    :write(value) => [value]
    :read(_) | :delete | :call(_) => []
  }
}

pub type Operation =
  | nothing
  | assign(Variable, Value)
  | create(Variable, ClassId, Place)  // A call of the constructor follows.
  | access(Access)

// `is_error` marks an edge that's taken when an exception is raised.
pub data Edge { to: Node, operation: Operation, is_error: Bool = false }

// `edges[node]` lists the edges that leave a node.
pub data Graph { edges: List<List<Edge>> }

// Each edge that some path takes.
pub fn Graph.reachable_edges(self) -> List<Edge> {
  var nodes = Set.of([entry]), found = List<Edge>(), next = 0
  while next < nodes.size {
    for edge in @edges[nodes.key_at(next)] {
      found.push(edge)
      nodes.add(edge.to)
    }

    next += 1
  }

  found
}
