// Helpers for tests that start from Python source.
import ./program { ClassId, File, Program }
import ./syntax { Python }

pub fn program_of(files: [(Str, Str)]) -> Program {
  given = files.map(((path, _)) => program.module_name(path))
  Program(files.map(((path, source)) => File { path, module: Python.parse(source, given) }))
}

pub fn class_named(program: Program, name: Str) -> ClassId {
  for id, class in program.classes {
    if class.name == name { return id }
  }

  panic("the sample has no such class")
}
