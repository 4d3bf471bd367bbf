// Lists a decorator that isn't followed, for each object that passes into or out of its function.
// It may skip the function, repeat it, swallow its errors or keep its result.
part of lower

fn Builder.run_decorated(edit self, function: syntax.Function, is_awaited: Bool) {
  result = copy @frames[@frame].result
  @note_replaceable(result)
  for reason in reasons_for(function) {
    for parameter in function.parameters {
      @escape(:held(@variable(parameter.name)), @heading(), reason)
    }
  }

  if not @is_in_script { return @run_as_written(function, is_awaited) }

  // What the body uses is only known once it's been read, so the way into it is added afterwards.
  (before, after, shared_calls) = (copy @at, @target(:passed), copy @shared_calls)
  (start, end) = (@new_node(), @new_node())
  (@at, @jumps[Int(Jump.passed)]) = (start, end)
  @run_as_written(function, is_awaited)
  @jumps[Int(Jump.passed)] = after

  // A copy that it shares with an earlier call may be anywhere in the outermost one.
  first = if @shared_calls == shared_calls {
    start
  } else {
    min(start, @outermost?.first_node else start)
  }

  outer = @outer_variables_from(first)
  @at = before
  @entrust(outer, function)
  @link(start)

  @at = end
  @entrust(outer, function)
  if @frames[@frame].test is none {
    for reason in reasons_for(function) { @escape(:held(result), @heading(), reason) }
  }

  @go_to(after)
}

fn reasons_for(function: syntax.Function) -> List<Text> {
  function.unknown_decorators.map(decorator => "what @{decorator} does isn't followed")
}

// The variables from outside the current call that are read or assigned from a node onward.
fn Builder.outer_variables_from(self, first: Node) -> List<Variable> {
  var used = Set<Variable>()
  for edges in @graph.edges[first..] {
    for edge in edges {
      used.extend(liveness.read_by(edge.operation))
      if liveness.overwritten_by(edge.operation) is some(variable) { used.add(variable) }
    }
  }

  globals = Set.of(@globals.values())
  used.keys().filter(variable => variable < @frames[@frame].result or globals.has(variable))
}

fn Builder.entrust(edit self, variables: List<Variable>, function: syntax.Function) {
  for reason in reasons_for(function) {
    @step(:entrust(variables, graph.Gap { place: @place(@heading()), reason }))
  }
}
