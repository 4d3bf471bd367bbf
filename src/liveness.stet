// Finds the variables that may still be read at each node. Forgetting the rest lets paths that
// differ only in those be treated as one.
import ./graph { Graph, Node, Operation, Outcome, Value, Variable }

pub type Liveness { live: List<List<Variable>> }
  claim every variables in @live { variables.is_sorted() }

pub spec fn Liveness.has(self, node: Int, variable: Variable) -> Bool {
  0 <= node < @live.size and @live[node].has(variable)
}

pub fn Liveness.at(self, node: Node) -> [Variable] { @live[node] }

// Where a variable is among those that are live at a node.
pub fn Liveness.position(self, node: Node, variable: Variable) -> Size? {
  claim (result is not none) == @has(node, variable)

  position = @live[node].partition_point(earlier => earlier < variable)
  if @live[node].get(position) == variable { position } else { none }
}

pub fn Liveness.new(paths: Graph) -> Liveness {
  // For each node, where each edge to it comes from, and the variable that it overwrites.
  var arrivals = List.filled(paths.edges.size, List<(Node, Variable?)>())
  var readers = Map<Variable, List<Node>>()
  readers[graph.result_variable] = [Outcome.passed.node(), Outcome.failed.node()]
  for node, edges in paths.edges {
    for edge in edges {
      arrivals[edge.to].push((node, overwritten_by(edge.operation)))
      for variable in read_by(edge.operation) { readers.get_or_insert(variable, []).push(node) }
    }
  }

  for node, usages in paths.usages {
    for (variable, _) in usages { readers.get_or_insert(variable, []).push(node) }
  }

  var live = List.filled(paths.edges.size, List<Variable>())
  variables = readers.keys().sorted()
  for done, variable in variables {
    invariant every listed in live {
      listed.is_sorted() and every earlier in listed { variables[..done].has(earlier) }
    }

    var pending = copy readers[variable]
    while pending.pop() is some(node) {
      invariant every listed in live {
        listed.is_sorted() and every earlier in listed { variables[..done + 1].has(earlier) }
      }

      if live[node].last() == variable { continue }
      live[node].push(variable)
      for (from, overwritten) in arrivals[node] {
        if overwritten != variable { pending.push(from) }
      }
    }
  }

  Liveness { live }
}

pub fn overwritten_by(operation: Operation) -> Variable? {
  match operation {
    :assign(variable, _) | :create(variable, _, _) => variable
    :draw(variable, _, _) | :unpack(variable, _, _) => variable
    :access(access) => match access.action {
      :call(call) => call.result
      :keep(keep) => keep.result
      :read(_) | :test(_) | :write(_) | :resize(_) | :rule_out(_) | :delete => none
    }
    :nothing
      | :passes(_, _, _)
      | :falls_short(_, _, _)
      | :compares(_)
      | :let_go(_)
      | :special(_)
      | :escape(_, _)
      | :entrust(_, _)
      | :collect(_, _, _, _)
      | :exhaust(_) => none
  }
}

pub fn read_by(operation: Operation) -> List<Variable> {
  match operation {
    :assign(_, value) => variables_in([value])
    :access(access) => variables_in(access.values() + [:held(access.object)])
    :passes(variable, _, _) | :falls_short(variable, _, _) | :escape(variable, _) => [variable]
    :compares(comparison) => match comparison.against {
      :constants(_) => [comparison.variable]
      :variable(other, _) => [comparison.variable, other]
    }
    :let_go(variable) => [variable]
    :special(access) => [access.object]
    :collect(list, item, _, _) => [list, item]
    :unpack(_, list, _) => [list]
    :draw(_, iterator, _) | :exhaust(iterator) => [iterator]
    :nothing | :create(_, _, _) | :entrust(_, _) => []
  }
}

pub fn variables_in(values: [Value]) -> List<Variable> {
  values.filter_map(value => if value is :held(variable) { variable } else { none })
}
