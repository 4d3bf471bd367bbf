// The files that were given, with their imports and base classes tied together.
part program_names, program_constants, program_parameters, program_unseen, program_library

import ./graph { Place, Resize }
import ./levels { Level, better, worse }
import ./stdlib
import ./syntax { Expression, Function, Member, Module, Position, Shape, Statement }
import ./syntax { Constant, Written }

pub data File { path: Text, module: Module }
pub data FunctionId { file: Size, index: Size }
pub data ClassId { file: Size, index: Size }

// A class with all that it inherits.
pub data Class {
  name: Text,
  line: Int,
  ancestors: List<ClassId>,  // It and its bases, in the order that Python searches them
  unknown_bases: List<Text> = [],
  methods: Map<Text, FunctionId> = Map(),
  setters: Map<Text, FunctionId> = Map(),
  deleters: Map<Text, FunctionId> = Map(),
  defaults: Map<Text, Level> = Map(),
  stores: Map<Text, Level> = Map(),
  reassigned: Set<Text> = Set(),
  counters: Set<Text> = Set(),
  given_false: Set<Text> = Set(),
  shapes: Set<(Text, Shape)> = Set(),
  factories: Set<ClassId> = Set(),  // The classes whose objects its fields get by default
  makers: Set<Text> = Set(),  // The decorators and metaclasses that may have changed it
  uncertain: Set<Text> = Set(),  // The names that a body binds on only some paths, or in two ways
}

pub type Program {
  pub readonly files: List<File>,
  pub readonly classes: Map<ClassId, Class>,
  starred: List<List<Size>> = [],     // For each file, those that it imports by a star
  constant_names: Set<Text> = Set(),  // The last part of each name that may mean a constant
  doubtful_names: List<Set<Text>>,    // Those of each file
  // The text or number that a member equals, as one of an IntEnum does
  member_values: Map<Constant, Constant> = Map(),
  parameters: List<List<List<Parameter>>> = [],  // By file, and then by function
}

// These give an object no attributes of their own.
const plain_bases: List<Text> = ["object", "ABC", "Generic", "Protocol"]

pub fn Program.new(take files: List<File>) -> Program {
  doubtful_names = files.map(file => file.module.doubtful_names())
  var program = Program { files, classes: Map(), doubtful_names }
  program.starred = List.filled_by(program.files.size, file => program.files_starred_by(file))
  for file in 0..program.files.size {
    for index in 0..program.files[file].module.classes.size {
      program.add_class(ClassId { file, index }, [])
    }
  }

  program.add_constants()
  program.parameters = List.filled_by(program.files.size, file => program.parameters_in(file))
  program
}

pub fn Program.function(self, id: FunctionId) -> read Function {
  @files[id.file].module.functions[id.index]
}

pub fn Program.class(self, id: ClassId) -> read Class {
  @classes.get(id) else panic("every class is added at the start")
}

pub fn Program.locate(self, place: Place) -> Text { "{@files[place.file].path}:{place.line}" }

pub fn Program.heading(self, id: FunctionId) -> Place {
  Place { file: id.file, line: @function(id).line, column: 0 }
}

fn Program.written(self, id: ClassId) -> read syntax.Class {
  @files[id.file].module.classes[id.index]
}

// The method that `super()` finds, in code of the class `owner`, for an object of the class `id`.
pub fn Program.method_after(self, id: ClassId, owner: ClassId, name: Str) -> FunctionId? {
  ancestors = @class(id).ancestors
  for ancestor in ancestors[(try ancestors.find(owner)) + 1..] {
    if @written(ancestor).methods.get(name) is some(index) {
      return FunctionId { file: ancestor.file, index }
    }

    if @written(ancestor).borrowed.get(name) is some(dotted) {
      return @method_named(ancestor.file, dotted)
    }
  }

  none
}

// `subclasses` are waiting for this class, so it can't inherit from them.
fn Program.add_class(edit self, id: ClassId, subclasses: [ClassId]) {
  if @classes.has(id) { return }

  written = copy @written(id)
  waiting = copy subclasses + [id]
  var bases = List<ClassId>(), unknown_bases = List<Text>()
  for name in written.bases {
    if @base_named(id.file, name, waiting) is some(base) {
      @add_class(base, waiting)
      bases.push(base)
      unknown_bases.extend(@class(base).unknown_bases)
    } else if not plain_bases.has(last_part(name)) {
      unknown_bases.push(name)
    }
  }

  var ancestors: List<ClassId> = [id]
  ancestors.append(merged(bases.map(base => @class(base).ancestors) + [bases]))
  if written.fields is not none and not written.methods.has("__init__") {
    @add_constructor(id, ancestors)
  }

  var class = Class { name: written.name, line: written.line, ancestors, unknown_bases }
  for ancestor in reverse ancestors {
    class.inherit(ancestor.file, @written(ancestor))
    for name in @written(ancestor).factories {
      for meaning in @meanings(ancestor.file, name) {
        if meaning is :class(made) { class.factories.add(made) }
      }
    }

    for name, dotted in @written(ancestor).borrowed {
      class.methods[name] = @method_named(ancestor.file, dotted) else continue
      _ = class.defaults.swap_remove(name)
    }
  }

  @classes[id] = class
}

// The method that a name such as `Base.reset` means.
fn Program.method_named(self, file: Size, dotted: Str) -> FunctionId? {
  (owner, some(name)) = dotted.cut_last('.') else return none
  :class(class) = try @resolve(file, owner) else return none
  try (try @classes.get(class)).methods.get(name)
}

// Writes the constructor that @dataclass would, which also takes the fields of the bases.
fn Program.add_constructor(edit self, id: ClassId, ancestors: [ClassId]) {
  var fields = Map<Text, syntax.Parameter>()
  for ancestor in reverse ancestors {
    for field in @written(ancestor).fields else [] {
      written: Written? = if field.written is some(:dotted(name, _)) {
        :dotted(name, ancestor.file)
      } else {
        field.written
      }

      fields[field.name] = syntax.Parameter { ..field, written }
    }
  }

  position = Position { line: @written(id).line, column: 0 }
  var body = fields.keys().map(name => Statement.store(own_member(name, position), :variable(name)))
  if ancestors.any(ancestor => @written(ancestor).methods.has("__post_init__")) {
    callee = Expression.member(own_member("__post_init__", position))
    body.push(:run(:invoke(syntax.Call {
      callee,
      arguments: [],
      has_spread: true,
      is_awaited: false,
      has_await: false,
      position,
      fallback: none,
    })))
  }

  var parameters = fields.values()
  parameters.insert(0, syntax.Parameter {
    name: "self",
    default: none,
    written: none,
    is_keyword_only: false,
    default_at: none,
  })

  edit module = @files[id.file].module
  module.classes[id.index].methods["__init__"] = module.functions.size
  module.functions.push(Function {
    name: "__init__",
    line: position.line,
    kind: :method,
    owner: id.index,
    locals: parameters.map(parameter => parameter.name),
    parameters,
    rest: none,
    shared: [],
    captured: [],
    inner: Map(),
    classes: Map(),
    body,
    is_async: false,
    is_generator: false,
    is_setter: false,
    mentions: [],
    unknown_decorators: [],
  })
}

fn own_member(attribute: Str, position: Position) -> Member {
  Member { object: :variable("self"), attribute, position, is_alias: false }
}

fn Program.base_named(self, file: Size, name: Str, waiting: [ClassId]) -> ClassId? {
  meanings =
    @meanings(file, name).filter(meaning => not (meaning is :class(class) and waiting.has(class)))
  if meanings is [:class(base)] { base } else { none }
}

fn Class.inherit(edit self, file: Size, written: syntax.Class) {
  for name, level in written.defaults {
    @defaults[name] = level
    if level == :off { @given_false.add(name) }
    @methods.retain((method, _) => method != name)
  }

  for name, index in written.methods {
    if written.defaults.has(name) { @uncertain.add(name) }
    @methods[name] = FunctionId { file, index }
    _ = @defaults.swap_remove(name)
  }

  for name, index in written.setters { @setters[name] = FunctionId { file, index } }
  for name, index in written.deleters { @deleters[name] = FunctionId { file, index } }
  for name, level in written.stores { @stores[name] = worse(level, @stores.get(name) else :filled) }
  @reassigned.extend(written.reassigned)
  @counters.add_all(written.counters)
  @given_false.add_all(written.given_false)
  @shapes.extend(written.shapes)
  @makers.extend(written.makers)
  @uncertain.add_all(written.conditional)
}

// Why no object of the class can be followed in full. The bases of exceptions and plain data don't
// count.
pub fn Class.blind_spots(self) -> List<Text> {
  endings = ["Error", "Exception", "Warning", "TypedDict"]
  is_enumeration = @unknown_bases.any(is_enum_base)
  var reasons = @unknown_bases
    .filter(
      base => not (endings.any(ending => base.ends_with(ending))
        or is_enum_base(base)
        or is_tuple_base(base))
    )
    .filter(base => not (is_enumeration and base is "str" | "int" | "float" | "bytes"))
    .map(base => "the base class {base} isn't in the files that were given")
  for maker in @makers { reasons.push("what {maker} does isn't followed") }
  for name in @uncertain.keys().sorted() {
    if @methods.has(name) { reasons.push("which {name} it has isn't known") }
  }

  for name in ["__new__", "__setattr__", "__delattr__", "__getattribute__"] {
    if @methods.has(name) { reasons.push("what {name} does isn't followed") }
  }

  reasons
}

fn is_enum_base(base: Str) -> Bool {
  base.ends_with("Enum") or last_part(base) is "Flag" | "IntFlag"
}

fn is_tuple_base(base: Str) -> Bool {
  name = base.cut('(').0
  name.ends_with("NamedTuple") or last_part(name) == "namedtuple"
}

// A subclass that assigns attributes of its own doesn't count.
pub fn Class.is_named_tuple(self) -> Bool {
  @unknown_bases.any(is_tuple_base) and @stores.is_empty()
}

table stand_in_for(special_method: Str) -> Str? {
  "__format__" => "__str__"
  "__str__"    => "__repr__"
  "__ne__"     => "__eq__"
  "__bool__"   => "__len__"
  else         => none
}

// The method that Python runs when it wants this one.
pub fn Class.special_method(self, wanted: Str) -> Text? {
  if @methods.has(wanted) { wanted } else { @special_method(try stand_in_for(wanted)) }
}

// Whether assigning an attribute runs no code. What a class's body gives it may be a descriptor.
pub fn Program.is_plain_attribute(self, id: ClassId, name: Str) -> Bool {
  class = @class(id)
  not class.methods.has(name)
    and not class.methods.has("__setattr__")
    and (class.defaults.get(name) != :filled or @given_in_body(id, name, 0) is not none)
}

pub fn Class.is_left_to_getattr(self, attribute: Str) -> Bool {
  @methods.has("__getattr__")
    and not (@methods.has(attribute) or attribute.starts_with("__"))
    and @is_provided_elsewhere(attribute)
}

// Whether an attribute that the class never assigns may come from Python itself, from a base class
// that wasn't given, or from __getattr__.
pub fn Class.is_provided_elsewhere(self, attribute: Str) -> Bool {
  is_open = not @unknown_bases.is_empty() or @methods.has("__getattr__")
  not @stores.has(attribute)
    and not @defaults.has(attribute)
    and (is_open or attribute is "__class__" | "__dict__" | "__doc__")
}

// What a test that an attribute is at least `level` really shows. One that the class only ever
// gives None or a usable value is usable once it's known not to be None.
pub fn Class.shown_by_test(self, attribute: Str, level: Level) -> Level {
  if not level.meets(:off) { return level }

  default = @defaults.get(attribute) else :filled
  better(
    level,
    worse(@stores.get(attribute) else :filled, if default == :null { :filled } else { default }),
  )
}

pub fn Class.may_be_false(self, attribute: Str) -> Bool {
  @shown_by_test(attribute, :off) != :filled
}

pub fn Class.is_given(self, attribute: Str, shape: Shape) -> Bool {
  @shapes.has((copy attribute, shape))
}

// Whether the attribute is never written as another kind of value, whose empty one would differ.
pub fn Class.has_only_shape(self, attribute: Str, shape: Shape) -> Bool {
  Shape.all.all(other => other == shape or other == :nothing or not @is_given(attribute, other))
}

// Many things that aren't containers have an `add` or a `pop`, so those only count for an attribute
// that's sometimes empty.
pub fn Class.may_be_resized(self, attribute: Str, resize: Resize) -> Bool {
  resize == :clear or @may_be_false(attribute)
}

// Python's C3 merge. Python refuses bases that have no consistent order, so any order does for
// them.
fn merged(take orders: List<List<ClassId>>) -> List<ClassId> {
  var order = List<ClassId>()
  loop {
    heads = orders.filter_map(rest => rest.first().map(head => copy head))
    free = heads.first_where(head => not orders.any(rest => rest.find(head) is some(at) and at > 0))
    next = (free else heads.first()) else return order
    order.push(next)
    for edit rest in orders { rest.retain(class => class != next) }
  }
}
