// Finds the levels that each variable may have, so that `self.table = found` is known to clear the
// attribute if `found` may be None.
import ./graph { Graph, Node, Operation, Range, Value, Variable, exactly }
import ./liveness { Liveness }

// A variable that's left out has a usable value.
type Ranges = Map<Variable, Range>

pub type Values { at: List<Ranges?> }  // It's none where no path leads.

pub fn Values.is_reached(self, node: Node) -> Bool { @at[node] is not none }

pub fn Values.range(self, node: Node, value: Value) -> Range {
  ranges = @at[node] else panic("only nodes that are reached are asked about")
  range_of(ranges, value)
}

fn range_of(ranges: Ranges, value: Value) -> Range {
  match value {
    :known(range) => range
    :held(variable) => ranges.get(variable) else exactly(:filled)
  }
}

pub fn Values.new(paths: Graph, live: Liveness) -> Values {
  var at = List<Ranges?>.filled(paths.edges.size, none)
  var pending = Deque<Node>()
  at[graph.entry] = Map()
  pending.push_back(graph.entry)
  while pending.pop_front() is some(node) {
    before = copy at[node] else panic("a pending node has been reached")
    for edge in paths.edges[node] {
      var ranges = after(edge.operation, before)
      ranges.retain((variable, range) => range != exactly(:filled) and live.has(edge.to, variable))
      if at[edge.to] is some(earlier) { ranges = either(earlier, ranges) }
      if at[edge.to] != ranges {
        at[edge.to] = ranges
        pending.push_back(edge.to)
      }
    }
  }

  Values { at }
}

fn after(operation: Operation, take ranges: Ranges) -> Ranges {
  match operation {
    :assign(variable, value) => ranges[variable] = range_of(ranges, value)
    :draw(item, _) => ranges[item] = exactly(:filled)
    :collect(_, _, _) | :exhaust(_) => {}
    :passes(variable, level) => {
      range = range_of(ranges, :held(variable))
      ranges[variable] = range.at_least(level)
    }
    :nothing | :falls_short(_, _) | :create(_, _, _) | :access(_) | :escape(_, _) => {}
  }

  ranges
}

fn either(first: Ranges, second: Ranges) -> Ranges {
  Map.of(
    first.keys() + second.keys(),
    variable => (
      variable,
      range_of(first, :held(variable)).or_else(range_of(second, :held(variable))),
    ),
  )
}
