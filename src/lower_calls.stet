part of lower

// A call's result is either kept as a value, or tested at once.
type Question { fork: Fork, ask: Ask }

fn Builder.test_call(edit self, call: syntax.Call, fork: Fork, ask: Ask) {
  _ = @invoke(call, Question { fork, ask })
}

// With a question, this ends on the sides of its fork, and its result means nothing.
fn Builder.invoke(edit self, call: syntax.Call, question: Question? = none) -> Value {
  @invoke_as(@callee(call.callee), call, question)
}

fn Builder.invoke_as(edit self, known: Callee?, call: syntax.Call, question: Question?) -> Value {
  match known {
    some(:constructor(class)) => @answer(@construct(class, call), question)
    some(:code(targets)) => @inline_any(targets, call, question)
    some(:one_of(callees)) => {
      (start, end, returned) = (copy @at, @new_node(), @new_variable())
      for callee in callees {
        @at = start
        value = @invoke_as(callee, call, question)
        if question is none { @link(end, :assign(returned, value)) }
      }

      @at = end
      :held(returned)
    }
    none => @invoke_value(call, question)
  }
}

// Calls something that has to be worked out first, such as an object's method.
fn Builder.invoke_value(edit self, call: syntax.Call, question: Question?) -> Value {
  if @explicit_method(call) is some(target) {
    return @inline_any([target], syntax.Call { ..call, arguments: call.arguments[1..] }, question)
  }

  if call.callee is :member(member) and @getter(member) is none and not @is_module(member.object) {
    usage: Usage = if graph.resize_by(member.attribute) == :grow { :whole } else { :need(:off) }
    object = @variable_for(@open(member.object, usage))
    return @call_method(object, member.attribute, call, question)
  }

  if reflective_builtin(call) is some(name) { @expose_variables(name, call.position) }
  called: Value = if call.callee is :variable(name) {
    :held(@variable(name))
  } else {
    @evaluate(call.callee)
  }

  @escape(@used(called, :need(:off)), call.position, "calling the object isn't followed")
  owner = @source_of(called)
  arguments = @pass_to_unknown_code(call)
  @note_thread(call)
  returned = usable_from(@source_of_call(call, :object, owner, arguments))
  @may_raise()
  @answer(@or_fallback(returned, call, arguments), question)
}

// Returns the name of the builtin, if it's one that gets at variables by their names.
fn reflective_builtin(call: syntax.Call) -> Str? {
  :variable(name) = call.callee else return none
  is_listing = name is "globals" | "locals" | "vars" and call.arguments.is_empty()
  if is_listing or name is "eval" | "exec" { name } else { none }
}

fn Builder.expose_variables(edit self, builtin: Str, position: Position) {
  var variables = @globals.values()
  for scope in @scopes() { variables.append(@frames[scope].variables.values()) }
  reason = "{builtin} can get at the object, which isn't followed"
  for variable in variables { @escape(:held(variable), position, reason) }
}

fn Builder.pass_to_unknown_code(edit self, call: syntax.Call) -> Arguments {
  reason = "the object is passed to {dotted(call.callee) else "other code"}, which isn't followed"
  arguments = @arguments_of(call)
  for value in arguments.all() { @escape(value, call.position, reason) }
  arguments
}

// A lookup gives what it found, or else its fallback.
fn Builder.or_fallback(edit self, found: Value, call: syntax.Call, arguments: Arguments) -> Value {
  index = call.fallback else return found
  (picked, end) = (@variable_for(found), @new_node())
  @link(end)
  @step(:falls_short(picked, :off, none))
  @link(end, :assign(picked, arguments.all().get(index) else :known(just(contents.nothing))))
  @at = end
  :held(picked)
}

fn Builder.answer(edit self, value: Value, question: Question?) -> Value {
  if question is some(asked) { @test_variable(@variable_for(value), asked.fork, asked.ask) }

  value
}

fn Builder.construct(edit self, class: ClassId, call: syntax.Call) -> Value {
  object = @new_variable()
  @step(:create(object, class, @place(call.position)))
  for reason in @program.class(class).blind_spots() {
    @escape(:held(object), call.position, reason)
  }

  // A class whose attributes only its constructor assigns has no order of calls.
  if not @is_in_script and not @program.class(class).reassigned.is_empty() {
    @graph.gaps.add(records.gap_of_making(@program.class(class), @place(call.position)))
  }

  if @program.class(class).methods.has("__init__") {
    _ = @call_method(object, "__init__", call)
  } else {
    _ = @pass_to_unknown_code(call)
    @may_raise()
  }

  :held(object)
}

fn Builder.call_method(
  edit self,
  object: Variable,
  name: Str,
  call: syntax.Call,
  question: Question? = none,
) -> Value {
  owner = @source_of(:held(object))
  arguments = @arguments_of(call)
  if call.callee is :member(member) and graph.resize_by(name) is some(resize) {
    @resize(member.object, resize)
  }

  made = graph.Call {
    arguments,
    is_awaited: call.is_awaited,
    test: question?.ask,
    result: @new_variable(),
    source: @source_of_call(call, stdlib.returned_by(name), owner, arguments),
  }

  @access(object, name, call.position, :call(made), question?.fork)
  if question is none { @or_fallback(:held(made.result), call, arguments) } else { usable }
}

fn Builder.resize(edit self, container: Expression, resize: graph.Resize) {
  match container {
    :variable(name) if resize == :grow => @step(:passes(@variable(name), :filled, none))
    :member(member) if member.object is :variable(name) =>
      @access(@variable(name), member.attribute, member.position, :resize(resize))
    else => {}
  }
}

fn Builder.arguments_of(edit self, call: syntax.Call, is_followed: Bool = false) -> Arguments {
  if not finishes_its_arguments(call) { return @evaluate_arguments(call, is_followed) }

  var span = @open_span()
  arguments = @evaluate_arguments(call, is_followed)
  @finish_making(edit span)
  @close_span(span)
  arguments
}

// Whether the call is done with any generator or coroutine that it's given, once it returns.
fn finishes_its_arguments(call: syntax.Call) -> Bool {
  name = match call.callee {
    :variable(name) => name
    :member(member) => member.attribute
    else => return false
  }

  name is "all" | "any" | "bytes" | "dict" | "frozenset" | "list" | "max" | "min" | "next" | "set"
    or name is "sorted" | "sum" | "tuple" | "extend" | "join" | "update" | "writelines"
    or (call.is_awaited and name == "gather")
}

fn Builder.evaluate_arguments(edit self, call: syntax.Call, is_followed: Bool) -> Arguments {
  var arguments = Arguments { has_spread: call.has_spread }
  for argument in call.arguments {
    value = if is_followed {
      @helper_argument(argument.value)
    } else {
      @evaluate(argument.value, :hand_on)
    }

    if argument.keyword is some(name) {
      arguments.keywords.push((name, value))
    } else {
      arguments.positional.push(value)
    }
  }

  arguments
}
