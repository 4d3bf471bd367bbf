// Notes what a method's conditions are worked out from, so that tests of its arguments can be
// found.
part of lower

// Where some code starts, and the first node that's made for it.
type Mark { start: Node, first: Node }

fn Builder.mark(self) -> Mark { Mark { start: @at, first: @graph.edges.size } }

// `body` is the first node that was made after the condition's.
fn Builder.add_choice(edit self, first: Node, body: Node, is_loop: Bool = false) {
  if not @is_in_script {
    @graph.choices.push(graph.Choice { first, body, past: @graph.edges.size, is_loop })
  }
}

// The condition has been added since the mark.
fn Builder.note_working(edit self, condition: Expression, since: Mark) {
  if @is_in_script or condition is :variable(_) { return }

  var working = graph.Working { operands: @operands(condition) else return }
  if liveness.variables_in(working.operands).is_empty() { return }
  if condition is :ordered(parts, orders, _)
      and parts.all(
        part => @fixed(part) is some(:one(_))
          or (part is :variable(name) and @local(name) is not none)
      ) {
    working.orders = orders
  }

  var nodes: List<Node> = [since.start]
  for node in since.first..@graph.edges.size { nodes.push(node) }
  for node in nodes {
    if not @graph.edges[node].is_empty() { _ = @graph.workings.get_or_insert(node, working) }
  }
}

// A condition's answer may be kept or passed on, and be tested later. Any other result is no longer
// an argument, as after `tries -= 1`.
fn Builder.evaluate_answer(edit self, expression: Expression, usage: Usage) -> Value {
  since = @mark()
  var value = @evaluate(expression, usage)
  is_order = expression is :ordered(_, _, _)
  if is_order and not @is_in_script { value = :held(@variable_for(value)) }
  if is_order
      or expression is :negation(_) | :reaches(_, _) | :compared(_) | :all_of(_) | :any_of(_) {
    @note_working(expression, since)
  }

  value
}

// The local variables and the constants that a value is worked out from, if nothing else goes into
// it.
fn Builder.operands(self, expression: Expression) -> List<Value>? {
  if expression is not :items(_, _) and @fixed(expression) is some(fixed) {
    return if fixed is :one(constant) { [:known(just(constant))] } else { [] }
  }

  match expression {
    :literal(_, _) => []
    :variable(_) | :member(_) if @unseen(expression) is not none => []
    :variable(name) => [:held(try @local(name))]
    :member(member) => @operands(member.object)
    :negation(inner) | :reaches(inner, _) | :implies(inner, _) | :special(inner, _, _) =>
      @operands(inner)
    :whole(inner) | :opened(inner) | :block(_, :size(inner)) => @operands(inner)
    :computed(operation) if not operation.parts.is_empty() => @all_operands(operation.parts)
    :all_of(parts) | :any_of(parts) | :ordered(parts, _, _) => @all_operands(parts)
    :items(items, _) => @all_operands(items.map(((item, _)) => item))
    :compared(comparison) => @all_operands([comparison.value, comparison.other])
    :invoke(call) if only_looks_at_operands(call.callee) => {
      arguments = try @all_operands(call.arguments.map(argument => argument.value))
      if call.callee is :member(_) { (try @operands(call.callee)) + arguments } else { arguments }
    }
    else => none
  }
}

fn Builder.all_operands(self, parts: [Expression]) -> List<Value>? {
  var found = List<Value>()
  for part in parts { found.append(try @operands(part)) }
  found
}

// Any other call may fetch something, as `path.exists()` does.
fn only_looks_at_operands(callee: Expression) -> Bool {
  match callee {
    :variable(name) => name is "abs" | "float" | "int" | "len" | "max" | "min"
    :member(member) =>
      member.attribute is "get" | "lower" | "upper" | "strip" | "startswith" | "endswith"
    else => false
  }
}
