part of lower

fn Builder.invoke(edit self, call: syntax.Call) -> Value {
  if @definition_of(call.callee) is some(:class(class)) { return @construct(class, call) }

  if call.callee is :member(member) {
    object = @variable_for(@evaluate(member.object))
    return @call_method(object, member.attribute, call)
  }

  _ = @evaluate(call.callee)
  _ = @arguments_of(call)
  @may_raise()
  usable
}

// The text of a name such as a.b.c.
fn dotted(expression: Expression) -> Text? {
  match expression {
    :variable(name) => name
    :member(member) => "{try dotted(member.object)}.{member.attribute}"
    else => none
  }
}

// The class or function that an expression names, if it's in one of the files that were given.
fn Builder.definition_of(self, expression: Expression) -> Definition? {
  name = try dotted(expression)
  if @frames[@frame].variables.has(name.cut('.').0) { return none }
  @program.resolve(@file(), name)
}

fn Builder.construct(edit self, class: ClassId, call: syntax.Call) -> Value {
  object = @new_variable()
  @step(:create(object, class, @place(call.position)))
  if @program.class(class).methods.has("__init__") {
    _ = @call_method(object, "__init__", call)
  } else {
    _ = @arguments_of(call)
  }

  :held(object)
}

fn Builder.call_method(edit self, object: Variable, name: Str, call: syntax.Call) -> Value {
  arguments = @arguments_of(call)
  returned = @new_variable()
  @access(object, name, call.position, :call(graph.Call {
    arguments,
    is_awaited: call.is_awaited,
    result: returned,
  }))

  :held(returned)
}

fn Builder.arguments_of(edit self, call: syntax.Call) -> Arguments {
  var arguments = Arguments { has_spread: call.has_spread }
  for argument in call.arguments {
    value = @evaluate(argument.value)
    if argument.keyword is some(name) {
      arguments.keywords.push((name, value))
    } else {
      arguments.positional.push(value)
    }
  }

  arguments
}
