// Finds the names that come from a file that wasn't given. They may be constants, but which ones
// isn't known.
part of program

// A dotted name, as it's written at the top level of a file.
type Name { file: Size, dotted: Text }

// Whether a name is imported from such a file, or stands for one that is or for a group with one.
pub fn Program.is_unseen(self, file: Size, dotted: Str) -> Bool {
  @leads_to_unseen([Name { file, dotted }])
}

// The same, for what an object starts with by its class's body.
pub fn Program.is_default_unseen(self, class: ClassId, name: Str) -> Bool {
  @leads_to_unseen(@names_in_body(class, name))
}

// The same, where no method assigns the attribute.
pub fn Program.is_unseen_in(self, class: ClassId, name: Str) -> Bool {
  not @class(class).stores.has(name) and @is_default_unseen(class, name)
}

fn Program.unseen_name_in(self, file: Size, written: Written) -> Written? {
  name = try names_in(file, written).first_where(name => @leads_to_unseen([name]))
  :dotted(name.dotted, name.file)
}

fn Program.leads_to_unseen(self, first: [Name]) -> Bool {
  var names = Set.of(first), next = 0
  while next < names.size {
    behind = @names_behind(names.key_at(next)) else return true

    // Names that go in a circle may get longer each time.
    names.extend(behind.filter(name => name.dotted.count(".") < max_names_in_chain))
    next += 1
  }

  false
}

// Returns the names that one stands for, or none if it's imported from a file that wasn't given.
fn Program.names_behind(self, name: Name) -> List<Name>? {
  (file, dotted) = (name.file, name.dotted[..])
  for (owner, rest) in splits_of(dotted) {
    if @class_named(file, owner) is some(class) { return @names_in_body(class, first_part(rest)) }
  }

  if @resolve(file, dotted) is not none or @named_constant(file, dotted) is not none { return [] }

  (module, first) = (@files[file].module, first_part(dotted))
  if module.names.get(first) is some(written) {
    return names_in(file, written)
      .map(other => Name { ..other, dotted: other.dotted + dotted[first.size..] })
  }

  var found = List<Name>()
  for imported in module.imports {
    if imported.alias == "*" and not @binds(file, first) {
      files = @files_named(imported.origin, @files_apart_from(file), file)
      if files.is_empty() { return none }
      found.extend(files.map(other => Name { file: other, dotted }))
    } else if first_part(imported.alias) == first {
      found.append(try @names_exported_as(full_name(imported, dotted), file))
    }
  }

  found
}

// Spells out a name whose first part the import binds. `import a.b` binds just `a`.
fn full_name(imported: syntax.Import, dotted: Str) -> Text {
  first = first_part(dotted)
  if imported.alias == first { "{imported.origin}{dotted[first.size..]}" } else { dotted }
}

// `origin` is a module's dotted name, followed by a name inside it, which may be dotted too.
fn Program.names_exported_as(self, origin: Str, importer: Size) -> List<Name>? {
  for (module, dotted) in splits_of(origin) {
    files = @files_named(module, @files_apart_from(importer), importer)
      .filter(file => @binds(file, first_part(dotted)) or @binds(file, "*"))
    if not files.is_empty() { return files.map(file => Name { file, dotted }) }
  }

  none
}

fn Program.binds(self, file: Size, name: Str) -> Bool {
  module = @files[file].module
  module.functions[0].locals.has(name)
    or module.assigned.has(name)
    or module.imports.any(imported => first_part(imported.alias) == name)
    or not @defined_in(file, name).is_empty()
}

fn Program.names_in_body(self, class: ClassId, name: Str) -> List<Name> {
  if @class_constant(class, name) is not none { return [] }

  owner = @body_with(class, name) else return []
  names_in(owner.file, @written(owner).names.get(name) else return [])
}

fn names_in(file: Size, written: Written) -> List<Name> {
  match written {
    :constant(_) => []
    :group(items) => items.flat_map(item => names_in(file, item))
    :dotted(dotted, origin) => [Name { file: origin else file, dotted }]
  }
}

// Each way to cut a name at a dot, from the last dot to the first.
fn splits_of(dotted: Str) -> List<(Str, Str)> {
  var splits = List<(Str, Str)>(), start = dotted
  while start.cut_last('.') is (before, some(_)) {
    splits.push((before, dotted[before.size + 1..]))
    start = before
  }

  splits
}

fn first_part(dotted: Str) -> Str { dotted.cut('.').0 }
