// Helpers for tests that start from Python source.
import ./check
import ./program { ClassId, File, Program }
import ./report
import ./syntax { Python }

pub fn program_of(files: [(Str, Str)]) -> Program {
  given = files.map(((path, _)) => program.module_name(path))
  Program(files.map(((path, source)) => File { path, module: Python.parse(source, given) }))
}

pub fn class_named(program: Program, name: Str) -> ClassId {
  for id, class in program.classes {
    if class.name == name { return id }
  }

  panic("the sample has no such class")
}

// Checks the last file as a script. Returns the report on one line, without its last line.
pub fn report_on(files: [(Str, Str)]) -> Text {
  checked = program_of(files)
  lines = report.write(checked, check.scripts(checked, first: files.size - 1))
  lines[..lines.size - 1].map(line => line.trim()).join("; ")
}
