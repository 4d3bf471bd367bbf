// Finds the names that may be constants, but whose values aren't known.
part of program

pub type Unseen =
  | not_worked_out  // A module or a class gives it some other value, as in `IDLE = object()`.
  | not_given       // It comes from a file that wasn't given.

// For a value that may be either of two, or a group that has both.
pub fn either_unseen(first: Unseen?, second: Unseen?) -> Unseen? {
  if first == :not_given { first } else { second else first }
}

// Why a name's value isn't known, if it isn't. It may stand for another name, or for a group with
// one. Python's own names, such as `int`, don't count.
pub fn Program.unseen(self, file: Size, dotted: Str) -> Unseen? {
  if @leads_to_missing_file([Name { file, dotted }]) { return :not_given }

  first = first_part(dotted)
  is_bound = @binds(file, first)
    or (@binds(file, "*") and @files_apart_from(file).any(other => @binds(other, first)))
  if is_bound and @named_constant(file, dotted) is none { :not_worked_out } else { none }
}

// The same, for what an object starts with by its class's body.
pub fn Program.unseen_default(self, class: ClassId, name: Str) -> Unseen? {
  if @leads_to_missing_file(@names_in_body(class, name)) { return :not_given }

  // One that starts as None is there to be assigned.
  level = try @class(class).defaults.get(name)
  if level == :null or @class_constant(class, name) is not none { none } else { :not_worked_out }
}

// The same, where no method assigns the attribute.
pub fn Program.unseen_in(self, class: ClassId, name: Str) -> Unseen? {
  if @class(class).stores.has(name) { none } else { @unseen_default(class, name) }
}

fn Program.leads_to_missing_file(self, first: [Name]) -> Bool {
  var names = Set.of(first), next = 0
  while next < names.size {
    behind = @names_behind(names.key_at(next)) else return true

    // Names that go in a circle may get longer each time.
    names.extend(behind.filter(name => name.dotted.count(".") < max_names_in_chain))
    next += 1
  }

  false
}

// Returns the names that one stands for, or none if it's imported from a file that wasn't given.
fn Program.names_behind(self, name: Name) -> List<Name>? {
  (file, dotted) = (name.file, name.dotted[..])
  for (owner, rest) in splits_of(dotted) {
    if @class_named(file, owner) is some(class) { return @names_in_body(class, first_part(rest)) }
  }

  if @resolve(file, dotted) is not none or @named_constant(file, dotted) is not none { return [] }

  (module, first) = (@files[file].module, first_part(dotted))
  if module.names.get(first) is some(written) {
    return names_in(file, written)
      .map(other => Name { ..other, dotted: other.dotted + dotted[first.size..] })
  }

  var found = List<Name>()
  for imported in module.imports {
    if imported.alias == "*" and not @binds(file, first) {
      files = @files_named(imported.origin, @files_apart_from(file), file)
      if files.is_empty() { return none }
      found.extend(files.map(other => Name { file: other, dotted }))
    } else if first_part(imported.alias) == first {
      found.append(try @names_exported_as(full_name(imported, dotted), file))
    }
  }

  found
}

// Spells out a name whose first part the import binds. `import a.b` binds just `a`.
fn full_name(imported: syntax.Import, dotted: Str) -> Text {
  first = first_part(dotted)
  if imported.alias == first { "{imported.origin}{dotted[first.size..]}" } else { dotted }
}

// `origin` is a module's dotted name, followed by a name inside it, which may be dotted too.
fn Program.names_exported_as(self, origin: Str, importer: Size) -> List<Name>? {
  for (module, dotted) in splits_of(origin) {
    files = @files_named(module, @files_apart_from(importer), importer)
      .filter(file => @binds(file, first_part(dotted)) or @binds(file, "*"))
    if not files.is_empty() { return files.map(file => Name { file, dotted }) }
  }

  none
}

fn Program.binds(self, file: Size, name: Str) -> Bool {
  module = @files[file].module
  module.is_variable(name)
    or module.imports.any(imported => first_part(imported.alias) == name)
    or not @defined_in(file, name).is_empty()
}

fn Program.names_in_body(self, class: ClassId, name: Str) -> List<Name> {
  if @class_constant(class, name) is not none { return [] }

  owner = @body_with(class, name) else return []
  names_in(owner.file, @written(owner).names.get(name) else return [])
}

fn names_in(file: Size, written: Written) -> List<Name> {
  match written {
    :constant(_) => []
    :group(items) => items.flat_map(item => names_in(file, item))
    :dotted(dotted, origin) => [Name { file: origin else file, dotted }]
  }
}

// Each way to cut a name at a dot, from the last dot to the first.
fn splits_of(dotted: Str) -> List<(Str, Str)> {
  var splits = List<(Str, Str)>(), start = dotted
  while start.cut_last('.') is (before, some(_)) {
    splits.push((before, dotted[before.size + 1..]))
    start = before
  }

  splits
}

fn first_part(dotted: Str) -> Str { dotted.cut('.').0 }
