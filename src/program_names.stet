// Works out what a name means at the top level of a file. Which line gave it its meaning last
// isn't followed, so one that has several may mean any of them.
part of program

// A dotted name, as it's written at the top level of a file.
type Name { file: Size, dotted: Text }

// `unknown` is something that's assigned, or that isn't in the files that were given.
pub type Definition = functions(List<FunctionId>) | class(ClassId) | unknown

// Returns what a name such as `Dish` or `antennas.Dish` means, if that's certain.
pub fn Program.resolve(self, file: Size, dotted: Str) -> Definition? {
  if @meanings(file, dotted) is [only] and only != :unknown { only } else { none }
}

// What a name means, or another name that it stands for.
type Lead = meaning(Definition) | name(Name)

// A name is followed through any number of imports and second names. But a file's own variable
// that's assigned more than once is only known to be unknown there.
pub fn Program.meanings(self, file: Size, dotted: Str) -> List<Definition> {
  var leads = @leads_from(Name { file, dotted }, follows_all: false), next = 0
  var found = List<Definition>(), seen = Set.of([(Name { file, dotted }).ends()])
  while next < leads.size {
    match copy leads[next] {
      :meaning(meaning) => found.push_unique(meaning)
      :name(name) => if seen.add(name.ends()) {
        more = @leads_from(name, follows_all: true)
        if more.is_empty() { found.push_unique(:unknown) }
        leads.append(more)
      }
    }

    next += 1
  }

  found
}

// Names that go in a circle may get longer each time, as by `node = node.next`.
fn Name.ends(self) -> Name {
  Name { ..self, dotted: "{first_part(@dotted)}.{last_part(@dotted)}" }
}

// Whether a file's top level gives a name nothing but what one other name means, as in
// `run = morning`.
pub fn Program.is_second_name(self, file: Size, name: Str) -> Bool {
  @files[file].module.assigned.get(name) is some([some(_)])
}

fn Program.leads_from(self, name: Name, follows_all: Bool) -> List<Lead> {
  (file, dotted) = (name.file, name.dotted[..])
  (module, first) = (@files[file].module, first_part(dotted))
  var found = @defined_in(file, dotted).map(meaning => Lead.meaning(meaning))
  for imported in module.imports {
    if first_part(imported.alias) != first { continue }
    names = @exported(full_name(@from_top(imported, file), dotted), file)
    if names.is_empty() { found.push(:meaning(:unknown)) }
    found.extend(names.map(other => Lead.name(other)))
  }

  for imported in reverse module.imports {
    if imported.alias == "*" and found.is_empty() {
      found = @exported("{@from_top(imported, file).origin}.{dotted}", file, is_by_star: true)
        .map(other => Lead.name(other))
    }
  }

  for given in module.assigned.get(first) else [] {
    if given is some(other) and (follows_all or @is_second_name(file, first)) {
      found.push(:name(Name { file, dotted: other + dotted[first.size..] }))
    } else if dotted == first {
      found.push(:meaning(:unknown))
    }
  }

  found
}

// Spells out the package that's meant by `from . import x` or `from ..x import y`.
fn Program.from_top(self, imported: syntax.Import, file: Size) -> syntax.Import {
  var rest = imported.origin[..], folders = @files[file].path.split('/').list()
  names_module = if imported.alias == "*" { rest != "" } else { rest.contains(".") }
  if not imported.is_relative or (names_module and not rest.starts_with(".")) { return imported }

  _ = folders.pop()
  while rest.strip_prefix(".") is some(after) {
    rest = after
    _ = folders.pop()
  }

  if rest != "" { folders.push(rest) }
  syntax.Import { ..imported, origin: folders.join(".") }
}

// Whether a name such as `north` or `station.north` is something that's been imported from a
// module.
pub fn Program.is_imported(self, file: Size, dotted: Str) -> Bool {
  (module, first) = (@files[file].module, dotted.cut('.').0)
  named = module.imports.filter(imported => imported.alias.cut('.').0 == first)
  if not named.is_empty() {
    return not named.any(
      imported => imported.is_module and "{imported.alias}.".starts_with("{dotted}.")
    )
  }

  module.imports.any(imported => imported.alias == "*") and not module.is_variable(first)
}

// The level of a global that may be None or False, whether it's the file's own or is imported.
pub fn Program.constant(self, file: Size, name: Str) -> Level? {
  if @files[file].module.constants.get(name) is some(level) { return level }

  for imported in @files[file].module.imports {
    if imported.is_module or (imported.alias != name and imported.alias != "*") { continue }
    origin = if imported.alias == "*" { "{imported.origin}.{name}" } else { imported.origin }
    (module, some(original)) = origin.cut_last('.') else continue
    for other in @files_named(module, @files_apart_from(file), file) {
      if @files[other].module.constants.get(original) is some(level) { return level }
    }
  }

  none
}

fn Program.defined_in(self, file: Size, name: Str) -> List<Definition> {
  module = @files[file].module
  var found = List<Definition>()
  for index, class in module.classes {
    if class.name == name and not class.is_inner { found.push(:class(ClassId { file, index })) }
  }

  if module.functions[0].inner.get(name) is some(indexes) {
    found.push(:functions(indexes.map(index => FunctionId { file, index })))
  }

  found
}

// `origin` is a module's dotted name, followed by a name inside it, which may be dotted too.
fn Program.exported(self, origin: Str, importer: Size, is_by_star: Bool = false) -> List<Name> {
  others = @files_apart_from(importer)
  for index, (module, dotted) in splits_of(origin) {
    files = @files_named(module, others, importer)
      .filter(file => @offers(file, first_part(dotted), is_by_star))
    if not files.is_empty() { return files.map(file => Name { file, dotted }) }
    if index > 0 { continue }

    // A package whose own file wasn't given often passes on a class, so a unique name is enough.
    owners = others.filter(file => @defined_in(file, dotted).any(meaning => meaning is :class(_)))
    if owners is [only] { return [Name { file: only, dotted }] }
  }

  []
}

// Whether a file defines a name or passes it on, itself or by a star import of one that does.
fn Program.offers(self, file: Size, name: Str, is_by_star: Bool) -> Bool {
  var files = Set.of([file]), next = 0
  while next < files.size {
    owner = copy files.key_at(next)
    module = @files[owner].module
    next += 1
    if (is_by_star or next > 1) and @is_left_out_of_all(owner, name) { continue }
    if not @defined_in(owner, name).is_empty()
        or module.imports.any(imported => first_part(imported.alias) == name)
        or (module.assigned.get(name) else []).any(given => given is not none) {
      return true
    }

    files.extend(@starred[owner])
  }

  false
}

fn Program.files_starred_by(self, importer: Size) -> List<Size> {
  stars = @files[importer].module.imports.filter(imported => imported.alias == "*")
  stars.flat_map(
    imported => @files_named(
      @from_top(imported, importer).origin,
      @files_apart_from(importer),
      importer,
    )
  )
}

fn Program.is_left_out_of_all(self, file: Size, name: Str) -> Bool {
  some(:group(listed)) = @files[file].module.names.get("__all__") else return false
  not @doubtful_names[file].has("__all__")
    and listed.all(item => item is :constant(constant) and constant.text != "'{name}'")
}

// A file that was given twice only counts once.
fn Program.files_apart_from(self, importer: Size) -> List<Size> {
  var found = Map<Str, Size>()
  for file, source in @files {
    if file != importer and not found.has(source.path) { found[source.path] = file }
  }

  found.values()
}

// Returns the file that has the module's name in the importer's own folder, or else those whose
// paths end in the most parts of that name.
fn Program.files_named(self, module: Str, files: [Size], importer: Size) -> List<Size> {
  wanted = module.split('.').list()
  named = files.filter(file => module_name(@files[file].path) == last_part(module))
  if named.size < 2 { return named }

  path = @files[importer].path
  beside = "{path.trim_suffix(last_part(path, '/'))}{wanted.join("/")}"
  if named.first_where(file => @files[file].module_path() == beside) is some(file) { return [file] }

  best = named.map(file => @files[file].parts_shared_with(wanted)).max()
  named.filter(file => @files[file].parts_shared_with(wanted) == best)
}

fn File.module_path(self) -> Str { without_suffix(@path) }

fn without_suffix(path: Str) -> Str { path.trim_suffix("/__init__.py").trim_suffix(".py") }

// The last part of the name by which a file is imported.
pub fn module_name(path: Str) -> Text { last_part(without_suffix(path), '/') }

fn File.parts_shared_with(self, wanted: [Str]) -> Int {
  parts = @module_path().split('/').list()
  var count = 0
  while count < min(parts.size, wanted.size)
      and parts[parts.size - 1 - count] == wanted[wanted.size - 1 - count] {
    count += 1
  }

  count
}

fn last_part(dotted: Str, separator: u8 = '.') -> Str {
  (before, after) = dotted.cut_last(separator)
  after else before
}
