// Works out which code a call runs, where that's known without running anything.
part of lower

// What a function gets for its `self` or `cls`.
type Receiver = nothing | own_object | class(ClassId)

// `parent` is the frame whose variables a nested function can see.
type Target { function: FunctionId, parent: Size? = none, receiver: Receiver = :nothing }

// A name that's defined more than once may mean any of its functions. If it may mean something else
// too, it's `one_of` several, among which none stands for code that isn't known.
type Callee = constructor(ClassId) | code(List<Target>) | one_of(List<Callee?>)

fn Callee.targets(self) -> List<Target> {
  match self {
    :constructor(_) => []
    :code(targets) => targets
    :one_of(callees) => callees.flat_map(callee => callee.map(known => known.targets()) else [])
  }
}

fn Callee.is_all_code(self) -> Bool {
  match self {
    :constructor(_) => false
    :code(_) => true
    :one_of(callees) => callees.all(callee => callee is some(known) and known.is_all_code())
  }
}

// The current frame, and then those of the functions that it's written inside.
fn Builder.scopes(self) -> List<Size> {
  var found: List<Size> = [@frame]
  while @frames[found[found.size - 1]].target.parent is some(parent) { found.push(parent) }
  found
}

fn Builder.local(self, name: Str) -> Variable? {
  for scope in @scopes() {
    if @frames[scope].variables.get(name) is some(variable) { return variable }
  }

  none
}

// The variables that a nested function may read, itself or through others that it names.
fn Builder.captured_by(self, target: Target) -> List<Variable> {
  var functions = Set.of([target.function]), variables = List<Variable>(), next = 0
  while target.parent is not none and next < functions.size {
    function = @program.function(functions.key_at(next))
    next += 1
    for name in function.mentions.filter(name => not function.locals.has(name)) {
      if @local(name) is some(variable) { variables.push(variable) }
      if @nested(name) is some(:code(others)) {
        functions.extend(others.map(other => other.function))
      }
    }
  }

  variables
}

fn Builder.is_own_object(self, expression: Expression) -> Bool {
  expression is :variable(name) and @local(name) == graph.self_variable
}

fn Builder.is_module(self, expression: Expression) -> Bool {
  name = dotted(expression) else return false
  @local(name) is none
    and @program.files[@file()].module.imports.any(
      imported => imported.is_module and imported.alias == name
    )
}

// Whether a script's name comes from an import, and isn't known to be a module, a class or a
// function.
fn Builder.may_be_imported_object(self, name: Str) -> Bool {
  @is_in_script
    and @local(name.cut('.').0) is none
    and @program.is_imported(@file(), name)
    and @program.resolve(@file(), name) is none
}

// The text of a name such as a.b.c.
fn dotted(expression: Expression) -> Text? {
  match expression {
    :variable(name) => name
    :member(member) => "{try dotted(member.object)}.{member.attribute}"
    else => none
  }
}

fn Builder.callee(self, expression: Expression) -> Callee? {
  match expression {
    :closure(index) =>
      :code([Target { function: FunctionId { file: @file(), index }, parent: @frame }])
    :variable(name) => @nested(name) else @global(name)
    :member(member) => {
      if @method(member) is some(target) {
        return if @program.function(target.function).kind == :property {
          none
        } else {
          :code([target])
        }
      }

      @global(try dotted(expression))
    }
    else => none
  }
}

// A function or a class that's defined in an enclosing function, or the `cls` of a class method.
fn Builder.nested(self, name: Str) -> Callee? {
  for scope in @scopes() {
    target = @frames[scope].target
    function = @program.function(target.function)
    if target.receiver is :class(class) and function.parameters.first()?.name == name {
      return :constructor(class)
    }

    if @frames[scope].variables.has(name) or target.function.index == 0 { return none }
    var callees = List<Callee?>()
    for index in function.classes.get(name) else [] {
      callees.push(:constructor(ClassId { file: target.function.file, index }))
    }

    if function.inner.get(name) is some(indexes) {
      callees.push(:code(indexes.map(index => Target {
        function: FunctionId { ..target.function, index },
        parent: scope,
      })))
    }

    if any_of(callees) is some(callee) { return callee }
  }

  none
}

fn Builder.global(self, name: Str) -> Callee? {
  if @local(name.cut('.').0) is not none { return none }

  any_of(@program.meanings(@file(), name).map(callee_for))
}

fn any_of(take callees: List<Callee?>) -> Callee? {
  if callees.size > 1 { :one_of(callees) } else { try callees.first() }
}

fn callee_for(meaning: program.Definition) -> Callee? {
  match meaning {
    :class(class) => :constructor(class)
    :functions(ids) => :code(ids.map(function => Target { function }))
    :unknown => none
  }
}

fn Builder.is_exit(self, callee: Expression) -> Bool {
  dotted(callee) is some(name)
    and name is "exit" | "quit" | "sys.exit" | "os._exit" | "os.abort"
    and @local(name) is none
    and @callee(callee) is none
}

// A method or a property that's reached through `self`, `super()` or a class.
fn Builder.method(self, member: Member) -> Target? {
  if member.object is :invoke(call)
      and call.callee is :variable("super")
      and call.arguments.size < 2 {
    return @inherited(call, member.attribute)
  }

  receiver: Receiver = if @is_own_object(member.object) {
    :own_object
  } else if member.object is :variable(_) | :member(_)
      and @callee(member.object) is some(:constructor(class)) {
    :class(class)
  } else {
    return none
  }

  @bound(try @program.class(try @class_of(receiver)).methods.get(member.attribute), receiver)
}

// `call` is the call of `super`, from which syntax.py has dropped any `self`.
fn Builder.inherited(self, call: syntax.Call, name: Str) -> Target? {
  receiver = @frames[@frame].target.receiver
  skipped = try @class_skipped_by(call)
  @bound(try @program.method_after(try @class_of(receiver), skipped, name), receiver)
}

// `super(Base, self)` starts looking after Base, and `super()` after the class that it's written
// in.
fn Builder.class_skipped_by(self, call: syntax.Call) -> ClassId? {
  index = try @program.function(@frames[@frame].target.function).owner
  owner = ClassId { file: @file(), index }
  named = call.arguments.first() else return owner
  if @callee(named.value) is some(:constructor(class)) { class } else { owner }
}

fn Builder.class_of(self, receiver: Receiver) -> ClassId? {
  match receiver {
    :nothing => none
    :own_object => @class
    :class(class) => class
  }
}

fn Builder.bound(self, function: FunctionId, receiver: Receiver) -> Target? {
  match @program.function(function).kind {
    :plain | :static_method => Target { function }
    :class_method => Target { function, receiver: :class(try @class_of(receiver)) }
    :method | :property => if receiver == :own_object {
      Target { function, receiver }
    } else {
      none
    }
  }
}

// The method that a call such as `Base.reset(self)` runs.
fn Builder.explicit_method(self, call: syntax.Call) -> Target? {
  :member(member) = call.callee else return none
  if not @is_own_object((try call.arguments.first()).value) { return none }
  :constructor(class) = try @callee(member.object) else return none
  function = try @program.class(class).methods.get(member.attribute)
  if @program.function(function).kind == :method {
    Target { function, receiver: :own_object }
  } else {
    none
  }
}

fn Builder.getter(self, member: Member) -> Target? {
  target = try @method(member)
  if @program.function(target.function).kind == :property { target } else { none }
}

fn Builder.setter(self, member: Member) -> Target? {
  if not @is_own_object(member.object) { return none }
  own_method(try @program.class(try @class).setters.get(member.attribute))
}

fn Builder.deleter(self, member: Member) -> Target? {
  if not @is_own_object(member.object) { return none }
  own_method(try @program.class(try @class).deleters.get(member.attribute))
}

fn own_method(function: FunctionId) -> Target { Target { function, receiver: :own_object } }

// The classes that an expression such as `Dish`, `cls` or `type(self)` may stand for.
fn Builder.classes_meant_by(self, expression: Expression) -> List<ClassId> {
  if @callee(expression) is some(:constructor(class)) { return [class] }

  is_class_of_object = expression is :member(Member { attribute: "__class__", .. })
    or expression is :invoke(syntax.Call { callee: :variable("type"), .. })
  if not is_class_of_object { return [] }
  if @class is some(own) and not @is_in_script { [own] } else { @program.classes.keys() }
}
