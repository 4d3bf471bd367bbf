// Notes what a method's conditions are worked out from, so that tests of its arguments can be
// found.
part of lower

// Where some code starts, and the first node that's made for it.
type Mark { start: Node, first: Node }

fn Builder.mark(self) -> Mark { Mark { start: @at, first: @graph.edges.size } }

// `body` is the first node that was made after the condition's.
fn Builder.add_choice(edit self, first: Node, body: Node, is_loop: Bool = false) {
  if not @is_in_script {
    @graph.choices.push(graph.Choice { first, body, past: @graph.edges.size, is_loop })
  }
}

// The condition has been added since the mark.
fn Builder.note_working(edit self, condition: Expression, since: Mark) {
  if @is_in_script or condition is :variable(_) { return }

  var working = graph.Working { operands: @operands(condition) }
  if liveness.variables_in(working.operands).is_empty() { return }
  if condition is :ordered(_, orders, _) { working.orders = orders }

  var nodes: List<Node> = [since.start]
  for node in since.first..@graph.edges.size { nodes.push(node) }
  for node in nodes {
    if not @graph.edges[node].is_empty() { _ = @graph.workings.get_or_insert(node, working) }
  }
}

// A condition's answer may be kept or passed on, and be tested later. Any other result is no longer
// an argument, as after `tries -= 1`.
fn Builder.evaluate_answer(edit self, expression: Expression, usage: Usage) -> Value {
  since = @mark()
  var value = @evaluate(expression, usage)
  is_order = expression is :ordered(_, _, _)
  if is_order and not @is_in_script { value = :held(@variable_for(value)) }
  if is_order
      or expression is :negation(_) | :reaches(_, _) | :compared(_) | :all_of(_) | :any_of(_) {
    @note_working(expression, since)
  }

  value
}

// The local variables and the constants that a condition tests as they are. That leaves out `line`
// in `len(line) > 80`, whose answer can't be worked out.
fn Builder.operands(self, condition: Expression) -> List<Value> {
  match condition {
    :negation(inner) | :reaches(inner, _) | :implies(inner, _) | :block(_, :size(inner)) =>
      @operands(inner)
    :all_of(parts) | :any_of(parts) => parts.flat_map(part => @operands(part))
    :ordered(parts, _, _) => @plain_values(parts)
    :compared(comparison) if @fixed(comparison.other) is some(:group(_)) =>
      @plain_values([comparison.value])
    :compared(comparison) => @plain_values([comparison.value, comparison.other])
    else => @plain_values([condition])
  }
}

// Returns nothing unless each is a local variable or a constant.
fn Builder.plain_values(self, parts: [Expression]) -> List<Value> {
  values = parts.filter_map(part => @plain_value(part))
  if values.size == parts.size { values } else { [] }
}

fn Builder.plain_value(self, expression: Expression) -> Value? {
  if @fixed(expression) is some(:one(constant)) { return :known(just(constant)) }

  match expression {
    :variable(name) => :held(try @local(name))
    :special(inner, _, _) => @plain_value(inner)
    else => none
  }
}
