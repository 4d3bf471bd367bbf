// Marks the conditions whose answer is kept as a value, so that a method's flags can be followed.
part of lower

fn Builder.open_flag(edit self) -> Flag {
  end = @new_node()
  Flag { variable: @new_variable(), first: end, end }
}

fn Builder.close_flag(edit self, flag: Flag) -> Value {
  @add_flag(flag)
  @at = flag.end
  :held(flag.variable)
}

// A script's own flags aren't followed.
fn Builder.add_flag(edit self, flag: Flag) {
  if not @is_in_script { @graph.flags.push(Flag { ..flag, past: @graph.edges.size }) }
}

// `truth` is whether the value is true, if that's sure.
fn Builder.link_assigning(edit self, to: Node, variable: Variable, value: Value, truth: Bool?) {
  @graph.edges[@at].push(Edge { to, operation: :assign(variable, value), truth })
  @targeted.add(to)
}

fn Builder.assign(edit self, variable: Variable, value: Value, truth: Bool?) {
  next = @new_node()
  @link_assigning(next, variable, value, truth)
  @at = next
}

// Ends the current path with the flag at this value.
fn Builder.settle(edit self, edit flag: Flag, value: Value, truth: Bool) {
  flag.sides[@at] = truth
  @link_assigning(flag.end, flag.variable, value, truth)
}

// The same, for a value that's still to be worked out.
fn Builder.settle_by(edit self, edit flag: Flag, expression: Expression, usage: Usage) {
  value = @evaluate_answer(expression, usage)
  if answer_given_by(expression) is some(truth) { flag.sides[@at] = truth }
  @link_assigning(flag.end, flag.variable, value, written_truth(expression))
}

// An empty container may be filled later, so it's left out.
fn written_truth(expression: Expression) -> Bool? {
  if expression is :literal(level, _) and level != :empty { level == :filled } else { none }
}

// None is what's given when nothing is found, so it isn't the answer to a test.
fn answer_given_by(expression: Expression) -> Bool? {
  if expression is :literal(:null, _) { none } else { written_truth(expression) }
}

// Returns a value in `range` that's true just if the condition is.
fn Builder.truth_of(edit self, condition: Expression, range: graph.Range) -> Value {
  if @is_in_script {
    @join(@enter_if(condition))
    return :known(range)
  }

  var flag = @open_flag()
  otherwise = @enter_if(condition)
  @settle(edit flag, :known(answer_to(condition, range, true)), true)
  @at = otherwise
  @settle(edit flag, :known(answer_to(condition, range, false)), false)
  @close_flag(flag)
}

// Some conditions can only give True or False.
fn answer_to(condition: Expression, take range: Range, truth: Bool) -> Range {
  if condition is :negation(_) | :reaches(_, _) | :implies(_, _) | :compared(_) {
    range.given = just(program.truth(truth)).given
  }

  range
}

// Whether `operand or fallback` only supplies a default, as in `self.band or "ku"`, and so isn't a
// test.
fn Builder.supplies_default(self, operand: Expression, fallback: Expression) -> Bool {
  if fallback is :literal(:filled, _) | :items(_, _) { return true }

  :member(member) = operand else return false
  name = dotted(fallback) else return false
  @is_own_attribute(operand)
    and not @program.class(@class else panic("`self` has a class")).given_false
      .has(member.attribute)
    and @local(name.cut('.').0) is none
    and @program.constant(@file(), name) is none
}

// A helper that's followed may take its argument as a test, as in `self._require(self.powered)`.
fn Builder.helper_argument(edit self, expression: Expression) -> Value {
  if not @ends_with_attribute(expression) { return @evaluate_answer(expression, :hand_on) }

  if expression is not :member(_) { return @evaluate(expression, unused) }

  value = @evaluate(expression, :hand_on)
  is_mode_value = @fixed(expression) is some(fixed)
    and not (fixed is :one(constant) and not modes.is_mode_value(constant))
  if value is :known(range) and not is_mode_value {
    @tested_if_asked(expression, range)
  } else {
    value
  }
}

// Like `truth_of`, for an attribute that's only tested if the value turns out to be.
fn Builder.tested_if_asked(edit self, attribute: Expression, range: graph.Range) -> Value {
  test = copy @at
  value = @truth_of(attribute, range)
  if value is :held(variable) { @supposed_tests[variable] = test }
  value
}

fn Builder.drop_untested_flags(edit self) {
  tested = flags.tested_variables(@graph)
  @graph.flags.retain(flag => tested.has(flag.variable))
  for variable, test in @supposed_tests {
    if tested.has(variable) { continue }
    edit edges = @graph.edges[test]
    edges = edges.last_items(2).map(edge => Edge { to: edge.to, operation: :nothing })
  }
}

// Whether it's an attribute of `self`, or an `and` or an `or` that ends with one. A setting is
// followed into a helper as a copy, so it doesn't count.
fn Builder.ends_with_attribute(self, expression: Expression) -> Bool {
  match expression {
    :all_of(parts) | :any_of(parts) => @ends_with_attribute(parts[parts.size - 1])
    :member(member) => @is_own_attribute(expression) and not @settings.has(member.attribute)
    else => false
  }
}

// Only a method's graph has those.
fn Builder.is_own_attribute(self, expression: Expression) -> Bool {
  not @is_in_script
    and expression is :member(member)
    and @is_own_object(member.object)
    and @method(member) is none
}
