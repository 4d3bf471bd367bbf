// Notes where a script's values come from, so that the standard library's objects can be found.
// This adds no node and no edge, and so has no effect on the objects that are followed.
part of lower

// Something that has a value, and isn't a variable.
type Keeper =
  | in_module(Text)  // The attribute of this name in any of the library's modules
  | in_object(Text)  // The same in any object apart from `self`
  | in_self(ClassId, Text)
  | default(Place)

fn Builder.script(self) -> Size { @frames[0].target.function.file }

fn Builder.in_library(self, expression: Expression) -> stdlib.Gives? {
  if not @is_in_script { return none }

  name = try dotted(expression)
  if @local(name.cut('.').0) is none { @program.in_library(@file(), name) } else { none }
}

fn Builder.source_of(self, value: Value) -> Source {
  if not @is_in_script { return :unknown }

  match value {
    :known(range) => range.source
    :held(variable) => :held(@at, variable)
  }
}

fn Builder.note_source(edit self, variable: Variable, take source: Source) {
  if @is_in_script { @graph.sources.get_or_insert(variable, []).push(source) }
}

// `owner` is what's called, or the object whose method is, and `gives` is what that returns if it's
// the library's.
fn Builder.source_of_call(
  edit self,
  call: syntax.Call,
  gives: stdlib.Gives?,
  take owner: Source,
  arguments: Arguments,
) -> Source {
  named = @in_library(call.callee)
  origin: Source = if named is none { owner } else { @source_in_module(call.callee) }

  // Awaiting a task gives what its coroutine returns.
  if call.has_await and not (named is not none and @is_library_coroutine(call.callee)) {
    return :unknown
  }

  match (named else gives) {
    some(:object) => origin
    some(:objects) => :items([origin])
    some(:argument) => :either([origin, @source_of(arguments.positional.first() else usable)])
    none => :unknown
  }
}

fn Builder.is_library_coroutine(self, callee: Expression) -> Bool {
  dotted(callee) is some(name) and @program.spellings(@file(), name).any(stdlib.is_coroutine)
}

// Code that isn't followed may give the variable any object.
fn Builder.note_replaceable(edit self, variable: Variable) {
  if @is_in_script { @graph.used_unseen.add(variable) }
  @note_source(variable, :unknown)
}

// Notes what the function gets in `Thread(target=watch, args=(log,))`, or in such a `Process`.
fn Builder.note_thread(edit self, call: syntax.Call) {
  target = call.arguments.first_where(argument => argument.keyword == "target") else return
  args = call.arguments.first_where(argument => argument.keyword == "args") else return
  :items(items, _) = args.value else return
  some(:code([only])) = @callee(target.value) else return
  if @in_library(call.callee) != :object { return }

  passed = items.map(((item, index)) => match item {
    :variable(name) if index is not none => Source.held(@at, @variable(name))
    :member(_) if index is not none and @in_library(item) == :object => @source_in_module(item)
    else => :unknown
  })

  @threads.get_or_insert(only.function, []).push(passed)
}

// `rest` is what a function gets for its *args.
fn Builder.noting_items(
  self,
  take rest: Value,
  arguments: Arguments,
  parameters: [Parameter],
) -> Value {
  if @is_in_script and not arguments.has_spread and edit rest is :known(range) {
    range.source = :items(arguments.left_over(parameters).map(value => @source_of(value)))
  }

  rest
}

fn Builder.source_in_module(edit self, name: Expression) -> Source {
  @source_of_name(@file(), dotted(name) else panic("only a name is in the library"))
}

// For a name that's in the library. A script may itself assign `sys.stdout` or `socket.socket`.
fn Builder.source_of_name(edit self, file: Size, name: Str) -> Source {
  var sources: List<Source> = [:library]
  for spelling in @program.spellings(file, name) {
    if @may_be_patched(file, spelling) { return :unknown }
    (owner, attribute) = spelling.cut_last('.')
    sources.push_unique(:ever(@stand_in(:in_module(attribute else owner))))
  }

  :either(sources)
}

fn Builder.may_be_patched(self, file: Size, name: Str) -> Bool {
  @program.may_patch(file, name) or @program.may_patch(@script(), name)
}

fn Builder.source_of_member(edit self, member: Member, object: Variable) -> Source {
  if not @is_in_script { return :unknown }

  if @in_library(:member(member)) == :object {
    @source_in_module(:member(member))
  } else if @is_own_object(member.object) and @class is some(class) {
    @source_of_own_attribute(class, member.attribute)
  } else if stdlib.is_part(member.attribute) {
    :either([:held(@at, object), :ever(@stand_in(:in_object(member.attribute)))])
  } else {
    :unknown
  }
}

// The object may be of a subclass. Every method of the script's classes is in the graph, but those
// in other files aren't.
fn Builder.source_of_own_attribute(edit self, own: ClassId, name: Str) -> Source {
  if not @program.class(own).stores.has(name) { return :unknown }

  var keepers: List<Keeper> = [:in_object(name)]
  for _, class in @program.classes {
    if not class.ancestors.has(own) { continue }
    if class.defaults.get(name) == :filled or not class.blind_spots().is_empty() { return :unknown }
    for id in class.ancestors {
      if id.file != @script() and @program.class(id).stores.has(name) { return :unknown }
      keepers.push_unique(:in_self(id, name))
    }
  }

  :either(keepers.map(keeper => Source.ever(@stand_in(keeper))))
}

fn Builder.note_store(edit self, member: Member, value: Value) {
  if @in_library(:member(member)) is not none {
    @note_kept(:in_module(member.attribute), value)
  } else if @is_own_object(member.object) and @class is some(class) {
    @note_kept(:in_self(class, member.attribute), value)
  } else {
    @note_kept(:in_object(member.attribute), value)
  }
}

fn Builder.note_kept(edit self, keeper: Keeper, value: Value) {
  if @is_in_script { @note_source(@stand_in(keeper), @source_of(value)) }
}

// A variable that no edge uses, whose sources are all that the keeper is ever given.
fn Builder.stand_in(edit self, keeper: Keeper) -> Variable {
  if @stand_ins.get(keeper) is some(variable) { return variable }

  variable = @new_variable()
  @stand_ins[keeper] = variable
  variable
}

// Returns the value that each parameter gets. Only the script's own definitions are in the graph.
fn Builder.noting_defaults(edit self, arguments: Arguments, id: FunctionId) -> List<Value> {
  parameters = @program.passed_parameters(id)
  var values = arguments.for_parameters(parameters)
  if not @is_in_script or arguments.has_spread { return values }

  for index, parameter in parameters {
    position = parameter.default_at else continue
    if arguments.passed_for(index, parameter) is not none { continue }
    :known(range) = edit values[index] else continue
    kept =
      @stand_in(:default(Place { file: id.file, line: position.line, column: position.column }))
    range.source = :ever(kept)
    if id.file != @script() and parameter.default_value is not :fixed(:one(_)) {
      source: Source = if parameter.default_value is :not_given(name)
          and @program.in_library(id.file, name) == :object {
        @source_of_name(id.file, name)
      } else {
        :unknown
      }

      @note_source(kept, source)
    }
  }

  values
}

// A function that's checked by itself takes the variables of those around it for globals.
fn Builder.add_sources_of_globals(edit self) {
  script = @script()
  module = @program.files[script].module
  var own = copy module.shared
  for frame in copy @frames {
    (file, function) = (frame.target.function.file, @program.function(frame.target.function))
    for name in function.captured {
      global = @globals.get((file, copy name)) else continue
      @note_source(global, :ever(frame.variables[name]))
      if function.shared.has(name) { @note_source(frame.variables[name], :ever(global)) }
      if file == script { own.add(name) }
    }
  }

  own = own.difference(Set.of(module.imports.map(imported => imported.alias)))
  for (file, name), variable in copy @globals {
    if @program.in_library(file, name) == :object {
      @note_source(variable, @source_of_name(file, name))
    } else if @may_be_patched(file, name) {
      @note_replaceable(variable)
    } else if @graph.from_outside.has(variable) and not (file == script and own.has(name)) {
      @note_source(variable, :unknown)
    }
  }
}

// Other code may pass anything to a function that's checked by itself. But a thread's function gets
// just what's written out for it, and a helper that only such functions call gets what they pass.
fn Builder.add_sources_of_parameters(edit self) {
  for (index, past) in copy @lone_frames {
    frame = copy @frames[index]
    (id, function) = (frame.target.function, @program.function(frame.target.function))
    calls = @frames[past..].filter(later => later.target.function == id)
    threads = copy (@threads.get(id) else [])
    has_known_callers = function.kind == :plain
      and threads.size == (@callbacks.get(id) else 0)
      and calls.size + threads.size > 0
    for at, name in parameter_names(function) {
      is_positional =
        function.parameters.get(at) is some(parameter) and not parameter.is_keyword_only
      passed = calls.map(call => Source.ever(call.variables[name]))
        + threads.map(args => if is_positional { args.get(at) else :unknown } else { :unknown })
      @note_source(
        frame.variables[name],
        if has_known_callers { :either(passed) } else { :unknown },
      )
    }
  }
}

// A callback takes the name of a function beside it for a global, so its call isn't followed.
fn Builder.note_unseen_calls(edit self) {
  for index, frame in copy @frames {
    function = @program.function(frame.target.function)
    is_named = @globals.has((frame.target.function.file, copy function.name))
    if frame.target.parent is none or not is_named { continue }

    @frame = index
    @graph.used_unseen.extend(@captured_by(frame.target))
    for name in parameter_names(function) {
      @graph.passed_unseen.add(frame.variables[name])
      @graph.imported.add(frame.variables[name])
      @note_replaceable(frame.variables[name])
    }
  }
}

fn parameter_names(function: syntax.Function) -> List<Text> {
  var names = function.parameters.map(parameter => parameter.name)
  if function.rest is some(rest) { names.push(rest) }
  names
}
