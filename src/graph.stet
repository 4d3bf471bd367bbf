// The paths through a method or a script. Each edge does one small thing, and a condition may go
// either way.
import ./levels { Level, better, worse }
import ./program { ClassId }
import ./syntax { Parameter }

pub type Node = Size
pub type Variable = Size

// Every graph has these nodes. Code that's called as a condition ends at `passed` or `failed`, and
// other code ends at `passed` if it returns.
pub const entry: Node = 0
pub type Outcome = passed | failed | raised
pub fn Outcome.node(self) -> Node { Int(self) + 1 }

// In a method's graph, these hold `self` and what the method returns.
pub const self_variable: Variable = 0
pub const result_variable: Variable = 1

// The levels that a value may have.
pub data Range { low: Level, high: Level }
pub fn exactly(level: Level) -> Range { Range { low: level, high: level } }

pub fn Range.or_else(self, other: Range) -> Range {
  Range { low: worse(@low, other.low), high: better(@high, other.high) }
}

pub type Value = known(Range) | held(Variable)

// A value that can't be worked out, such as what another library returns, counts as usable.
pub const usable = Value.known(exactly(:filled))

pub data Place { file: Size, line: Int, column: Int }

pub data Arguments {
  positional: List<Value> = [],
  keywords: List<(Text, Value)> = [],
  has_spread: Bool = false,
}

pub fn Arguments.all(self) -> List<Value> { @positional + @keywords.map(((_, value)) => value) }

// Returns the value that each parameter gets.
pub fn Arguments.for_parameters(self, parameters: [Parameter]) -> List<Value> {
  var values = List<Value>()
  for index, parameter in parameters {
    by_position = if parameter.is_keyword_only { none } else { @positional.get(index) }
    by_name =
      @keywords.first_where(((name, _)) => name == parameter.name).map(((_, value)) => value)
    default = exactly(parameter.default else :filled)
    left_out = Value.known(if @has_spread { default.or_else(exactly(:filled)) } else { default })
    values.push(by_position else by_name else left_out)
  }

  values
}

pub data Call { arguments: Arguments, is_awaited: Bool, result: Variable }
pub type Action = read(Level) | write(Value) | delete | call(Call)

// Something that's done to a member of an object. It has an edge for each of its outcomes.
pub data Access {
  object: Variable,
  attribute: Text,
  action: Action,
  outcome: Outcome = :passed,
  place: Place,
}

// The values that are handed to the object.
pub fn Access.values(self) -> List<Value> {
  match @action {
    :write(value) => [value]
    :call(call) => call.arguments.all()
    :read(_) | :delete => []
  }
}

pub type Operation =
  | nothing
  | assign(Variable, Value)
  | create(Variable, ClassId, Place)  // A call of the constructor follows.
  | access(Access)

// `is_error` marks an edge that's taken when an exception is raised.
pub data Edge { to: Node, operation: Operation, is_error: Bool = false }

// `edges[node]` lists the edges that leave a node.
pub data Graph { edges: List<List<Edge>> }

// Each edge that some path takes.
pub fn Graph.reachable_edges(self) -> List<Edge> {
  var nodes = Set.of([entry]), found = List<Edge>(), next = 0
  while next < nodes.size {
    for edge in @edges[nodes.key_at(next)] {
      found.push(edge)
      nodes.add(edge.to)
    }

    next += 1
  }

  found
}
