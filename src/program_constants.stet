// Works out which constant a name means, as `STOWED`, `Dish.STOWED` and `Band.KA` may.
part of program

// A value that's known without running anything.
pub type Fixed = one(Constant) | group(List<Constant>)

// Names for names may go in a circle.
const max_names_in_chain = 32

fn Program.add_constants(edit self) {
  for file in @files {
    @constant_names.extend(file.module.names.keys())
    @constant_names.extend(file.module.imports.map(imported => imported.alias))
    for class in file.module.classes { @constant_names.extend(class.defaults.keys()) }
  }

  for id in @classes.keys().filter(id => @class(id).is_mixed_enumeration()) {
    for name in @written(id).names.keys() {
      if @class_constant(id, name) is some(:one(member))
          and @given_in_body(id, name, 0) is some(:one(value))
          and value.file is none {
        @member_values[member] = value
      }
    }
  }
}

fn Program.fixed(self, file: Size, written: Written, depth: Int) -> Fixed? {
  match written {
    :constant(constant) => :one(constant)
    :dotted(dotted, origin) => @named_constant(origin else file, dotted, depth + 1)
    :group(parts) => {
      var constants = List<Constant>()
      for item in parts {
        :one(constant) = try @fixed(file, item, depth + 1) else return none
        constants.push(constant)
      }

      :group(constants)
    }
  }
}

pub fn Program.may_name_constant(self, last_part: Str) -> Bool { @constant_names.has(last_part) }

// What a dotted name means at the top level of a file.
pub fn Program.named_constant(self, file: Size, dotted: Str, depth: Int = 0) -> Fixed? {
  name = last_part(dotted)
  if depth > max_names_in_chain or not @may_name_constant(name) { return none }
  if dotted.cut_last('.') is (owner, some(_)) and @class_named(file, owner) is some(class) {
    return @class_constant(class, name, depth)
  }

  module = @files[file].module
  if @is_doubtful(name) { return none }
  if module.names.get(dotted) is some(written) { return @fixed(file, written, depth) }
  if module.functions[0].locals.has(dotted.cut('.').0) or module.assigned.has(dotted) {
    return none
  }

  var found = List<Fixed?>()
  for imported in module.imports {
    if dotted == imported.alias or dotted.starts_with("{imported.alias}.") {
      origin = "{imported.origin}{dotted[imported.alias.size..]}"
      found.push_unique(@exported_constant(origin, file, depth))
    }
  }

  for imported in reverse module.imports {
    if imported.alias == "*"
        and found.is_empty()
        and @exported_constant("{imported.origin}.{dotted}", file, depth) is some(fixed) {
      return fixed
    }
  }

  if found is [only] { only } else { none }
}

fn Program.exported_constant(self, origin: Str, importer: Size, depth: Int) -> Fixed? {
  (module, some(name)) = origin.cut_last('.') else return none
  [file] = @files_named(module, @files_apart_from(importer), importer) else return none
  @named_constant(file, name, depth + 1)
}

fn Program.is_doubtful(self, name: Str) -> Bool { @doubtful_names.any(names => names.has(name)) }

fn Program.class_named(self, file: Size, dotted: Str) -> ClassId? {
  if @resolve(file, dotted) is some(:class(class)) { return class }

  (outer, some(name)) = dotted.cut_last('.') else return none
  @inner_class(try @class_named(file, outer), name)
}

pub fn Program.inner_class(self, id: ClassId, name: Str) -> ClassId? {
  owner = try @body_with(id, name)
  ClassId { file: owner.file, index: try @written(owner).inner.get(name) }
}

// The class or the base whose body assigns a name.
fn Program.body_with(self, id: ClassId, name: Str) -> ClassId? {
  try @class(id).ancestors.first_where(ancestor => @written(ancestor).defaults.has(name))
}

fn Program.given_in_body(self, id: ClassId, name: Str, depth: Int) -> Fixed? {
  owner = try @body_with(id, name)
  @fixed(owner.file, try @written(owner).names.get(name), depth)
}

// What an object starts with, by its class's body.
pub fn Program.class_default(self, id: ClassId, name: Str) -> Constant? {
  if @given_in_body(id, name, 0) is some(:one(constant)) { constant } else { none }
}

pub fn Program.is_set_on_classes(self, name: Str) -> Bool {
  @files.any(file => file.module.set_on_classes.has(name))
}

// A name in a class's body, which nothing assigns again.
pub fn Program.class_constant(self, id: ClassId, name: Str, depth: Int = 0) -> Fixed? {
  class = @class(id)
  if not class.defaults.has(name) { return none }
  if class.unknown_bases.any(is_enum_base) and not name.starts_with("_") {
    return :one(try @member(id, name, depth))
  }

  if class.stores.has(name) or @is_doubtful(name) { none } else { @given_in_body(id, name, depth) }
}

// Of an enumeration's members that have the same value, the later are other names for the first.
fn Program.member(self, id: ClassId, name: Str, depth: Int) -> Constant? {
  class = @class(id)
  value = @given_in_body(id, name, depth)
  if value is some(:one(other)) and other.text.starts_with("{class.name}.") { return other }

  var first: Text = name, level = Level.filled
  for earlier, written in @written(id).names {
    if earlier == name or value is none { break }
    if not mentions(written, "{class.name}.") and @given_in_body(id, earlier, depth + 1) == value {
      first = earlier
      break
    }
  }

  if class.is_mixed_enumeration() or class.unknown_bases.any(base => base.ends_with("Flag")) {
    :one(constant) = try value else return none
    level = constant.level
  }

  Constant { text: "{class.name}.{first}", level, file: id.file }
}

// All the members of the enumeration that a constant is in, if it's in one.
pub fn Program.members_beside(self, constant: Constant) -> List<Constant> {
  for id, class in @classes {
    if id.file != constant.file or not constant.text.starts_with("{class.name}.") { continue }
    return @written(id).names
      .keys()
      .filter(name => not name.starts_with("_"))
      .filter_map(name => @member(id, name, 0))
  }

  []
}

fn mentions(written: Written, text: Str) -> Bool {
  match written {
    :constant(_) => false
    :group(items) => items.any(item => mentions(item, text))
    :dotted(name, _) => name.contains(text)
  }
}

// Whether its members equal their values.
fn Class.is_mixed_enumeration(self) -> Bool {
  @unknown_bases.any(is_enum_base)
    and @unknown_bases.any(
      base => last_part(base) is "str" | "int" | "float" | "IntEnum" | "StrEnum" | "IntFlag"
    )
}

// The constants that `==` can't tell from this one, which comes first.
pub fn Program.equal_to(self, constant: Constant) -> List<Constant> {
  value = plain_form(@member_values.get(constant) else constant)
  var found: List<Constant> = [constant]
  found.push_unique(value)
  if value.text.to_int() is some(number) {
    found.push_unique(Constant { ..value, text: "{number}.0" })
    if number is 0 | 1 { found.push_unique(truth(number == 1)) }
  }

  for member, other in @member_values {
    if plain_form(other) == value { found.push_unique(member) }
  }

  found
}

// Keeps the first of those that are equal, which is the one that was written.
pub fn Program.without_equals(self, constants: [Constant]) -> List<Constant> {
  var seen = Set<Constant>()
  constants.filter(constant => seen.add(plain_form(@member_values.get(constant) else constant)))
}

// True and 1.0 are both 1.
fn plain_form(constant: Constant) -> Constant {
  match constant.text {
    "True" => Constant { ..constant, text: "1" }
    "False" => Constant { ..constant, text: "0", level: :empty }
    else => Constant { ..constant, text: constant.text.trim_suffix(".0") }
  }
}

pub fn truth(is_true: Bool) -> Constant {
  if is_true {
    Constant { text: "True", level: :filled, file: none }
  } else {
    Constant { text: "False", level: :off, file: none }
  }
}
