// Finds the names that come from Python's standard library.
part of program

// What a dotted name gives, if it's sure to be one that's known there. A file that was given hides
// a module of the same name, but a star import of one that wasn't is assumed to hide nothing.
pub fn Program.in_library(self, file: Size, dotted: Str) -> stdlib.Gives? {
  (module, first) = (@files[file].module, first_part(dotted))
  if module.assigned.has(first) or not @defined_in(file, first).is_empty() { return none }

  var meanings = List<stdlib.Gives?>(), starred = stdlib.given_by("builtins.{dotted}")
  for imported in module.imports {
    if first_part(imported.alias) == first {
      meanings.push_unique(@imported_from_library(file, imported, full_name(imported, dotted)))
    } else if imported.alias == "*" {
      files = @files_named(imported.origin, @files_apart_from(file), file)
      starred = if files.any(other => @binds(other, first)) {
        none
      } else {
        @imported_from_library(file, imported, "{imported.origin}.{dotted}") else starred
      }
    }
  }

  match meanings {
    [] => starred
    [only] => only
    else => none
  }
}

// A name as it's written, and as each import that binds it would spell it out.
pub fn Program.spellings(self, file: Size, dotted: Str) -> List<Text> {
  var names: List<Text> = [dotted]
  for imported in @files[file].module.imports {
    if first_part(imported.alias) == first_part(dotted) {
      names.push_unique(full_name(imported, dotted))
    }
  }

  names
}

// Whether a file may replace what a name means, in a way that isn't followed.
pub fn Program.may_patch(self, file: Size, dotted: Str) -> Bool {
  patched = @files[file].module.patched
  module = if dotted == "open" { "builtins" } else { first_part(dotted) }
  patched.has("*") or patched.has("{module}.*") or dotted.split('.').any(part => patched.has(part))
}

fn Program.imported_from_library(
  self,
  file: Size,
  imported: syntax.Import,
  name: Str,
) -> stdlib.Gives? {
  gives = try stdlib.given_by(name)
  is_given = not @files_named(first_part(name), @files_apart_from(file), file).is_empty()
  if imported.is_relative or is_given { none } else { gives }
}
