// Works out what the parameters' defaults are, once the constants are known.
part of program

// A parameter that a caller passes. It's as in syntax.stet, but with its default looked up.
pub data Parameter {
  name: Text,
  default: Level?,
  default_value: DefaultValue,
  is_keyword_only: Bool,
  default_at: Position?,
}

pub type DefaultValue =
  | fixed(Fixed)
  | not_given(Text)  // It is or has this name, which comes from a file that wasn't given.
  | not_worked_out   // It is or has some other name that isn't a known constant.
  | other            // There's no default, or no more is known of it than its level.

// These leave out `self` or `cls`.
pub fn Program.passed_parameters(self, id: FunctionId) -> [Parameter] {
  @parameters[id.file][id.index]
}

fn Program.parameters_in(self, file: Size) -> List<List<Parameter>> {
  @files[file].module.functions.map(function => {
    has_receiver = not (function.kind is :plain | :static_method or function.parameters.is_empty())
    passed = if has_receiver { function.parameters[1..] } else { function.parameters[..] }
    passed.map(parameter => Parameter {
      name: parameter.name,
      default: parameter.default,
      default_value: parameter.written.map(written => @default_value(file, written)) else :other,
      is_keyword_only: parameter.is_keyword_only,
      default_at: parameter.default_at,
    })
  })
}

fn Program.default_value(self, file: Size, written: Written) -> DefaultValue {
  if @fixed(file, written, 0) is some(fixed) { return :fixed(fixed) }

  names = names_in(file, written)
  if names.first_where(name => @leads_to_missing_file([name])) is some(name) {
    return :not_given(name.dotted)
  }

  if names.any(name => @unseen(name.file, name.dotted) is not none) {
    :not_worked_out
  } else {
    :other
  }
}
