part of lower

fn Builder.run_block(edit self, statements: [Statement]) {
  for statement in statements { @run(statement) }
}

fn Builder.run(edit self, statement: Statement) {
  match statement {
    :run(:invoke(call)) => {
      _ = @invoke(call)
      if @is_exit(call.callee) { @run(:throw) }
    }
    :run(expression) => _ = @evaluate(expression)
    :bind(name, expression) => @bind(name, expression)
    :store(member, expression) => {
      value = @evaluate(expression, unused)
      if not is_written_or_named(expression) { @may_raise() }
      @store(member, value)
    }
    :delete(member) => @delete(member)
    :rule_out(member, shape) => if @method(member) is none { @touch(member, :rule_out(shape)) }
    :collect(list, item, position) => @collect(@variable(list), item, :anywhere, position)
    :choose(arms, otherwise) => @choose(arms, otherwise)
    :repeat(written) => @repeat(written)
    :iterate(written) => @iterate(written)
    :attempt(written) => @attempt(written)
    :manage(name, manager, body) => {
      var span = @open_span()
      @bind(name, manager)
      @finish_making(edit span)
      @run_block(body)
      @close_span(span)
    }
    :swallow(position) =>
      @add_gap(position, "a context manager may swallow an exception, which isn't followed")
    :give(expression) => @give(expression)
    :throw => {
      @may_raise()
      @at = @new_node()
    }
    :leave => @go_to(@target(:leave))
    :skip => @go_to(@target(:skip))
    :pause(yielded) => {
      value = @evaluate(yielded)
      @note_source(@frames[@frame].result, @source_of(value))
      @link(@target(:passed))  // A generator may never be resumed.
    }
  }
}

// Nothing has to be worked out for such a value, though reading an attribute may fail.
fn is_written_or_named(expression: Expression) -> Bool {
  match expression {
    :literal(_, _) | :variable(_) | :member(_) => true
    :items(items, _) => items.all(((item, _)) => item is :literal(_, _))
    else => false
  }
}

// `a.x, a.y = b, c` begins by binding variables of its own.
fn begins_with_store(block: [Statement]) -> Bool {
  for statement in block {
    if statement is :bind(_, value) and is_written_or_named(value) { continue }
    return statement is :store(_, _)
  }

  false
}

fn Builder.bind(edit self, name: Str, expression: Expression) {
  // A second name for a function is followed, so this doesn't hand the function over.
  is_second_name = @is_in_script and @frame == 0 and @program.is_second_name(@file(), name)
  if is_second_name and @callee(expression) is some(callee) and callee.is_all_code() {
    return @assign(@variable(name), usable, none)
  }

  // What becomes of a global that a method assigns isn't known, so that's using the value.
  is_followed = @is_in_script or @local(name) is not none
  value = @evaluate_answer(expression, if is_followed { unused } else { :need(:off) })
  if not is_followed {
    @escape(value, @heading(), "the object is stored in the global {name}, which isn't followed")
  }

  @assign(@variable(name), value, written_truth(expression))
}

fn Builder.give(edit self, expression: Expression) {
  if @frames[@frame].test is some(ask) {
    @branch(expression, fork_to(@target(:passed), @target(:failed)), ask)
    @at = @new_node()
    return
  }

  // A property that another method reads is like an attribute, so that method says what's needed.
  is_getter = @frame > 0 and @program.function(@frames[@frame].target.function).kind == :property
  value = @evaluate_answer(expression, if is_getter { unused } else { :hand_on })
  if answer_given_by(expression) is some(truth) { @frames[@frame].answers[@at] = truth }
  @assign(@frames[@frame].result, value, written_truth(expression))
  @go_to(@target(:passed))
}

fn Builder.choose(edit self, arms: [syntax.Arm], otherwise: [Statement]) {
  end = @new_node()
  var conditions = List<(Node, Node)>()
  for arm in arms {
    first = @graph.edges.size
    next_arm = @enter_if(arm.condition)
    conditions.push((first, @graph.edges.size))
    @run_block(arm.body)
    @link(end)
    @at = next_arm
  }

  @run_block(otherwise)
  @join(end)
  for (first, body) in conditions { @add_choice(first, body) }
}

fn Builder.repeat(edit self, written: syntax.While) {
  head = @new_node()
  @join(head)
  if written.condition is :literal(:filled, _) { @graph.endless_loops.push(head) }
  first = @graph.edges.size
  finished = @enter_if(written.condition)
  body = @graph.edges.size
  @run_loop(written.body, written.otherwise, head, finished)
  @add_choice(first, body, is_loop: true)
}

fn Builder.iterate(edit self, written: syntax.For) {
  iterator = @new_variable()
  var span = @open_span()
  @step(:assign(iterator, @open(written.source)))
  @finish_making(edit span)
  (head, next_item, finished) = (@new_node(), @new_node(), @new_node())
  @may_raise()
  @link(if written.is_never_empty { next_item } else { head })
  @at = head
  @may_raise()
  @link(finished, :exhaust(iterator))
  @join(next_item)
  @step(:draw(@variable(written.target), iterator, @place(written.position)))
  @run_loop(written.body, written.otherwise, head, finished)
  @close_span(span)
}

// `finished` is where the loop goes when it ends without a `break`.
fn Builder.run_loop(
  edit self,
  body: [Statement],
  otherwise: [Statement],
  head: Node,
  finished: Node,
) {
  outer = copy @jumps
  end = @new_node()
  @jumps[Int(Jump.leave)] = end
  @jumps[Int(Jump.skip)] = head
  @run_block(body)
  @link(head)
  @jumps = outer
  @at = finished
  @run_block(otherwise)
  @join(end)
}

// Each way out of the `try` gets its own copy of the `finally`, so that their paths don't mix.
fn Builder.attempt(edit self, written: syntax.Try) {
  outer = copy @jumps
  for jump in Jump.all { @jumps[Int(jump)] = @new_node() }
  inner = copy @jumps
  @run_with_handlers(written)
  @jumps = outer
  completed = copy @at
  for jump in Jump.all {
    if not @targeted.has(inner[Int(jump)]) { continue }
    @at = inner[Int(jump)]
    @run_block(written.cleanup)
    @link(@target(jump), is_error: jump == :raised)
  }

  @at = completed
  @run_block(written.cleanup)
}

// Which exception is raised isn't known, so any handler may get it. The body may fail before it has
// done anything, unless it begins with a store, which has its own edge for that.
fn Builder.run_with_handlers(edit self, written: syntax.Try) {
  (uncaught, caught, end) = (@target(:raised), @new_node(), @new_node())
  @jumps[Int(Jump.raised)] = caught
  if not begins_with_store(written.body) { @may_raise() }
  @run_block(written.body)
  @jumps[Int(Jump.raised)] = uncaught
  @run_block(written.otherwise)
  @link(end)
  for handler in written.handlers {
    @at = caught
    @run_block(handler)
    @link(end)
  }

  @at = caught
  if not written.catches_all { @may_raise() }
  @at = end
}
