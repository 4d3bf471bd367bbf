part of lower

// Where a condition goes when it's true, and when it's false.
type Fork { yes: Node, no: Node }

fn Builder.new_fork(edit self) -> Fork { Fork { yes: @new_node(), no: @new_node() } }

// `need` is the level that the value's user requires of it.
fn Builder.evaluate(edit self, expression: Expression, need: Level = :off) -> Value {
  match expression {
    :literal(level) => :known(exactly(level))
    :variable(name) => :held(@variable(name))
    :member(member) => {
      @touch(member, :read(need))
      usable
    }
    :invoke(call) => @invoke(call)
    :computed(operation) => @compute(operation)
    :negation(_) | :all_of(_) | :any_of(_) => @truth_of(expression)
    :choice(condition, first, second) => @pick(condition, first, second, need)
    :block(statements, value) => {
      @run_block(statements)
      @evaluate(value, need)
    }
    :closure(_) => usable
  }
}

fn Builder.compute(edit self, operation: syntax.Computed) -> Value {
  for operand in operation.parts { _ = @evaluate(operand, operation.need) }
  @may_raise()
  :known(Range { low: operation.lowest, high: :filled })
}

fn Builder.truth_of(edit self, condition: Expression) -> Value {
  @join(@enter_if(condition))
  :known(Range { low: :off, high: :filled })
}

fn Builder.pick(
  edit self,
  condition: Expression,
  first: Expression,
  second: Expression,
  need: Level,
) -> Value {
  (picked, end) = (@new_variable(), @new_node())
  otherwise = @enter_if(condition)
  @link(end, :assign(picked, @evaluate(first, need)))
  @at = otherwise
  @link(end, :assign(picked, @evaluate(second, need)))
  @at = end
  :held(picked)
}

// Carries on where the condition is true, and returns the node where it's false.
fn Builder.enter_if(edit self, condition: Expression) -> Node {
  fork = @new_fork()
  @branch(condition, fork)
  @at = fork.yes
  fork.no
}

// This leaves the current node undefined, so the caller has to move to one side of the fork.
fn Builder.branch(edit self, condition: Expression, fork: Fork) {
  match condition {
    :literal(level) => @link(if level == :filled { fork.yes } else { fork.no })
    :negation(inner) => @branch(inner, Fork { yes: fork.no, no: fork.yes })
    :all_of(parts) => {
      for operand in parts {
        next = @new_node()
        @branch(operand, Fork { ..fork, yes: next })
        @at = next
      }

      @link(fork.yes)
    }
    :any_of(parts) => {
      for operand in parts {
        next = @new_node()
        @branch(operand, Fork { ..fork, no: next })
        @at = next
      }

      @link(fork.no)
    }
    :block(statements, value) => {
      @run_block(statements)
      @branch(value, fork)
    }
    else => {
      _ = @evaluate(condition)
      @link(fork.yes)
      @link(fork.no)
    }
  }
}

fn Builder.touch(edit self, member: Member, take action: graph.Action) {
  object = @variable_for(@evaluate(member.object))
  @access(object, member.attribute, member.position, action)
}

fn Builder.access(
  edit self,
  object: Variable,
  attribute: Str,
  position: Position,
  take action: graph.Action,
) {
  access = Access { object, attribute, action, place: @place(position) }
  @may_raise(:access(Access { ..access, outcome: :raised }))
  @step(:access(access))
}
