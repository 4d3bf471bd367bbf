// Notes where a script's values come from, so that the standard library's objects can be found.
// This adds no node and no edge, and so has no effect on the objects that are followed.
part of lower

fn Builder.in_library(self, expression: Expression) -> stdlib.Gives? {
  if not @is_in_script { return none }

  name = try dotted(expression)
  if @local(name.cut('.').0) is none { @program.in_library(@file(), name) } else { none }
}

fn Builder.source_of(self, value: Value) -> Source {
  if not @is_in_script { return :unknown }

  match value {
    :known(range) => range.source
    :held(variable) => :held(@at, variable)
  }
}

fn Builder.note_source(edit self, variable: Variable, take source: Source) {
  if @is_in_script { @graph.sources.get_or_insert(variable, []).push(source) }
}

fn Builder.source_of_method_call(self, object: Variable, name: Str, call: syntax.Call) -> Source {
  if @in_library(call.callee) == :object { return :library }
  if stdlib.returned_by(name) == :object { @source_of(:held(object)) } else { :unknown }
}

// A script may replace `sys.stdout` and the like.
fn Builder.source_of_member(edit self, member: Member) -> Source {
  if @in_library(:member(member)) != :object { return :unknown }
  :either([:library, :ever(@stand_in(member.attribute))])
}

fn Builder.note_store(edit self, member: Member, value: Value) {
  if @in_library(:member(member)) is not none {
    @note_source(@stand_in(member.attribute), @source_of(value))
  }
}

// A variable that no edge uses, whose sources are all that's stored in an attribute.
fn Builder.stand_in(edit self, attribute: Str) -> Variable {
  if @stand_ins.get(attribute) is some(variable) { return variable }

  variable = @new_variable()
  @stand_ins[attribute] = variable
  variable
}

// Notes what each global starts with, if other code has given it a value.
fn Builder.add_sources_of_globals(edit self) {
  for (file, name), variable in copy @globals {
    if @graph.from_outside.has(variable) {
      is_known = @program.in_library(file, name) == :object
      @note_source(variable, if is_known { :library } else { :unknown })
    }
  }
}
