// Works out what a name means at the top level of a file. Which line gave it its meaning last
// isn't followed, so one that has several may mean any of them.
part of program

// `unknown` is something that's assigned, or that isn't in the files that were given.
pub type Definition = functions(List<FunctionId>) | class(ClassId) | unknown

// Returns what a name such as `Dish` or `antennas.Dish` means, if that's certain.
pub fn Program.resolve(self, file: Size, dotted: Str) -> Definition? {
  if @meanings(file, dotted) is [only] and only != :unknown { only } else { none }
}

pub fn Program.meanings(self, file: Size, dotted: Str) -> List<Definition> {
  imports = @files[file].module.imports
  var found = @defined_in(file, dotted)
  for imported in imports {
    if dotted != imported.alias and not dotted.starts_with("{imported.alias}.") { continue }
    exported = @exported("{imported.origin}{dotted[imported.alias.size..]}", importer: file)
    if exported.is_empty() { found.push_unique(:unknown) }
    for meaning in exported { found.push_unique(meaning) }
  }

  for imported in reverse imports {
    if imported.alias == "*" and found.is_empty() {
      found = @exported("{imported.origin}.{dotted}", importer: file)
    }
  }

  if @files[file].module.assigned.has(dotted) { found.push_unique(:unknown) }
  found
}

// Whether a name such as `north` or `station.north` is something that's been imported from a
// module.
pub fn Program.is_imported(self, file: Size, dotted: Str) -> Bool {
  (module, first) = (@files[file].module, dotted.cut('.').0)
  named = module.imports.filter(imported => imported.alias.cut('.').0 == first)
  if not named.is_empty() {
    return not named.any(
      imported => imported.is_module and "{imported.alias}.".starts_with("{dotted}.")
    )
  }

  module.imports.any(imported => imported.alias == "*") and not module.is_variable(first)
}

// The level of a global that may be None or False, whether it's the file's own or is imported.
pub fn Program.constant(self, file: Size, name: Str) -> Level? {
  if @files[file].module.constants.get(name) is some(level) { return level }

  for imported in @files[file].module.imports {
    if imported.is_module or (imported.alias != name and imported.alias != "*") { continue }
    origin = if imported.alias == "*" { "{imported.origin}.{name}" } else { imported.origin }
    (module, some(original)) = origin.cut_last('.') else continue
    for other in @files_named(module, @files_apart_from(file), file) {
      if @files[other].module.constants.get(original) is some(level) { return level }
    }
  }

  none
}

fn Program.defined_in(self, file: Size, name: Str) -> List<Definition> {
  module = @files[file].module
  var found = List<Definition>()
  for index, class in module.classes {
    if class.name == name and not class.is_inner { found.push(:class(ClassId { file, index })) }
  }

  if module.functions[0].inner.get(name) is some(indexes) {
    found.push(:functions(indexes.map(index => FunctionId { file, index })))
  }

  found
}

// `origin` is a module's dotted name, followed by a name inside it.
fn Program.exported(self, origin: Str, importer: Size) -> List<Definition> {
  (module, some(name)) = origin.cut_last('.') else return []
  others = @files_apart_from(importer)
  found = @files_named(module, others, importer).flat_map(file => @offered_by(file, name))
  if not found.is_empty() { return found }

  // A package often passes on a class from one of its modules, so a unique name is enough.
  owners = others.filter(file => @defined_in(file, name).any(meaning => meaning is :class(_)))
  if owners is [only] { @offered_by(only, name) } else { [] }
}

// What another file gets if it imports a name that this one defines.
fn Program.offered_by(self, file: Size, name: Str) -> List<Definition> {
  module = @files[file].module
  var found = @defined_in(file, name)
  if not found.is_empty()
      and (module.assigned.has(name) or module.imports.any(imported => imported.alias == name)) {
    found.push(:unknown)
  }

  found
}

// A file that was given twice only counts once.
fn Program.files_apart_from(self, importer: Size) -> List<Size> {
  var found = Map<Str, Size>()
  for file, source in @files {
    if file != importer and not found.has(source.path) { found[source.path] = file }
  }

  found.values()
}

// Returns the file that has the module's name in the importer's own folder, or else those whose
// paths end in the most parts of that name.
fn Program.files_named(self, module: Str, files: [Size], importer: Size) -> List<Size> {
  wanted = module.split('.').list()
  named = files.filter(file => module_name(@files[file].path) == last_part(module))
  if named.size < 2 { return named }

  path = @files[importer].path
  beside = "{path.trim_suffix(last_part(path, '/'))}{wanted.join("/")}"
  if named.first_where(file => @files[file].module_path() == beside) is some(file) { return [file] }

  best = named.map(file => @files[file].parts_shared_with(wanted)).max()
  named.filter(file => @files[file].parts_shared_with(wanted) == best)
}

fn File.module_path(self) -> Str { without_suffix(@path) }

fn without_suffix(path: Str) -> Str { path.trim_suffix("/__init__.py").trim_suffix(".py") }

// The last part of the name by which a file is imported.
pub fn module_name(path: Str) -> Text { last_part(without_suffix(path), '/') }

fn File.parts_shared_with(self, wanted: [Str]) -> Int {
  parts = @module_path().split('/').list()
  var count = 0
  while count < min(parts.size, wanted.size)
      and parts[parts.size - 1 - count] == wanted[wanted.size - 1 - count] {
    count += 1
  }

  count
}

fn last_part(dotted: Str, separator: u8 = '.') -> Str {
  (before, after) = dotted.cut_last(separator)
  after else before
}
