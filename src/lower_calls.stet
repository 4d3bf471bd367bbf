part of lower

// A call's result is either kept as a value, or tested at once.
type Question { fork: Fork, level: Level }

fn Builder.test_call(edit self, call: syntax.Call, fork: Fork, level: Level) {
  _ = @invoke(call, Question { fork, level })
}

// With a question, this ends on the sides of its fork, and its result means nothing.
fn Builder.invoke(edit self, call: syntax.Call, question: Question? = none) -> Value {
  if @definition_of(call.callee) is some(:class(class)) {
    return @answer(@construct(class, call), question)
  }

  if call.callee is :member(member) {
    object = @variable_for(@evaluate(member.object))
    return @call_method(object, member.attribute, call, question)
  }

  _ = @evaluate(call.callee)
  _ = @arguments_of(call)
  @may_raise()
  @answer(usable, question)
}

fn Builder.answer(edit self, value: Value, question: Question?) -> Value {
  if question is some(asked) {
    @test_variable(@variable_for(value), asked.fork, asked.level)
  }

  value
}

// The text of a name such as a.b.c.
fn dotted(expression: Expression) -> Text? {
  match expression {
    :variable(name) => name
    :member(member) => "{try dotted(member.object)}.{member.attribute}"
    else => none
  }
}

// The class or function that an expression names, if it's in one of the files that were given.
fn Builder.definition_of(self, expression: Expression) -> Definition? {
  name = try dotted(expression)
  if @frames[@frame].variables.has(name.cut('.').0) { return none }
  @program.resolve(@file(), name)
}

fn Builder.construct(edit self, class: ClassId, call: syntax.Call) -> Value {
  object = @new_variable()
  @step(:create(object, class, @place(call.position)))
  if @program.class(class).methods.has("__init__") {
    _ = @call_method(object, "__init__", call)
  } else {
    _ = @arguments_of(call)
  }

  :held(object)
}

fn Builder.call_method(
  edit self,
  object: Variable,
  name: Str,
  call: syntax.Call,
  question: Question? = none,
) -> Value {
  arguments = @arguments_of(call)
  made = graph.Call {
    arguments,
    is_awaited: call.is_awaited,
    test: question?.level,
    result: @new_variable(),
  }

  @access(object, name, call.position, :call(made), question?.fork)
  :held(made.result)
}

fn Builder.arguments_of(edit self, call: syntax.Call) -> Arguments {
  var arguments = Arguments { has_spread: call.has_spread }
  for argument in call.arguments {
    value = @evaluate(argument.value)
    if argument.keyword is some(name) {
      arguments.keywords.push((name, value))
    } else {
      arguments.positional.push(value)
    }
  }

  arguments
}
