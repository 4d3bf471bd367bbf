// prereq guide FILE...
// prereq check --classes FILE SCRIPT...
//
// Prints the orders in which the methods of Python classes can be called, or checks scripts
// against those orders.
import cli
import io
import printf
import system
import ./check
import ./guide
import ./program { File, Program }
import ./report
import ./syntax { Python }

// Finds which methods must be called before which.
data Options { command: Command }

type Command =
  | guide(files: Files)  // print the usable call orders of the classes in these Python files
  | check(scripts: Files, Check)  // report the premature calls in these scripts

data Check {
  classes: List<cli.File>,  // a Python file with classes that the scripts use
}

type Files = List<cli.File> where it.size > 0

Options is cli.Cli { command as "COMMAND" }
Check is cli.Cli { classes as "-c --classes FILE" }

type Failure { message: Text }

fn read_program(files: [cli.File]) -> Program {
  given = files.map(file => program.module_name("{file}"))
  Program(files.map(file => read_file(file, given)))
}

fn read_file(file: cli.File, given: [Text]) -> File {
  source = io.read(file.path()) catch e { fail Failure { message: "{e.unquoted()}" } }
  module = Python.parse(source, given) catch e {
    at = if e.line is some(line) { ":{line}" } else { "" }
    fail Failure { message: "{file}{at}: {e.message}" }
  }

  File { path: "{file}", module }
}

fn print(lines: [Text]) {
  text = lines.map(line => "{printf.replace_control_chars(line)}\n").join("")
  io.write_stdout(text) catch e { fail Failure { message: "the output is incomplete: {e}" } }
}

fn run(command: Command) -> u8 {
  match command {
    :guide(files) => {
      print(guide.write(read_program(files)))
      0
    }
    :check(scripts, options) => {
      sources = read_program(options.classes + scripts)
      if sources.classes.is_empty() {
        fail Failure {
          message: "there's no class to check against, so name its file with --classes",
        }
      }

      findings = check.scripts(sources, first: options.classes.size)
      print(report.write(sources, findings))
      findings.verdict().exit_code
    }
  }
}

fn main() -> u8 {
  options = cli.read<Options>("prereq") catch e { return cli.report(e) }
  run(options.command) catch failure {
    io.report(2, "prereq: {system.unquoted_line(failure.message)}")
  }
}
