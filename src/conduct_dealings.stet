// Finds what a method's code does with its class's modes, interlocks and switches, in any order.
part of conduct

type Dealings {
  compared: Map<Text, List<Constant>>,  // As in a Conduct
  touched: List<Text>,                  // Those, and the others that it needs or changes
  refusing: flags.Refusals,
  unseen_guards: List<uses.Comparison>,  // Where it may refuse an unknown mode
  inputs: Inputs,
}

fn Dealings.cases(self, attribute: Str) -> List<Content> {
  contents.cases_for(@compared.get(attribute) else [])
}

// A method has dealings if its trace shows them, or else if it refuses by an unseen name.
fn dealings_of(
  program: Program,
  request: Request,
  survey: Survey,
  draft: Trace,
  edit catalog: Catalog,
) -> Dealings? {
  class_modes = catalog.modes_of(program, request.class)
  var touched = draft.attributes().keys().filter(name => class_modes.has(name))

  // Other methods, and code that isn't followed, may do anything with the attributes.
  is_shown = not (touched.is_empty() and draft.calls.is_empty() and draft.losses.is_empty())
  is_worth_a_look = if is_shown {
    not class_modes.is_empty()
  } else {
    not class_modes.unseen.is_empty()
  }

  if not is_worth_a_look { return none }

  found = uses.of_method(program, request.class, survey.paths)
  compared = compared_in(program, found, draft, class_modes, edit catalog)
  (refusing, guards) = refusals_and_guards(survey, found, compared, class_modes)
  for name in compared.keys() { touched.push_unique(name) }
  if is_shown or not guards.is_empty() {
    may_refuse = touched.any(name => class_modes.may_refuse(name))
      or not (draft.calls.is_empty() and guards.is_empty())
    inputs = inputs_of(request.function, found, touched, class_modes, may_refuse)
    unseen_guards = guards.filter(test => class_modes.cannot_answer(test))
    Dealings { compared, touched, refusing, unseen_guards, inputs }
  } else {
    none
  }
}

// What a method compares includes what the methods that it calls do.
fn compared_in(
  program: Program,
  found: Uses,
  draft: Trace,
  class_modes: ClassModes,
  edit catalog: Catalog,
) -> Map<Text, List<Constant>> {
  var compared = Map<Text, List<Constant>>()
  for name, constants in found.tested {
    if class_modes.has(name) { compared[name] = constants.keys() }
  }

  for _, call in draft.calls {
    for name, constants in catalog.conduct_of(program, call.request)?.compared else Map() {
      compared.get_or_insert(name, []).extend(constants)
    }
  }

  compared
}

// Returns the answers by which a method refuses, and those of its guards that may meet an unseen
// name. One that's against a parameter counts too, since a caller may pass such a name.
fn refusals_and_guards(
  survey: Survey,
  found: Uses,
  compared: Map<Text, List<Constant>>,
  class_modes: ClassModes,
) -> (flags.Refusals, List<uses.Comparison>) {
  var guards = found.comparisons.filter(
    test => test.against is :unseen(_) or class_modes.unseen.has(test.attribute)
  )
  if compared.is_empty() and guards.is_empty() { return (Map(), []) }

  refusing = flags.refusals(survey)
  guards.retain(test => refusing.has((test.node, true)) or refusing.has((test.node, false)))
  (refusing, guards)
}

// A parameter that's tested only matters if it goes into a second test, or the method `may_refuse`
// a value or change one that another refuses.
fn inputs_of(
  function: FunctionId,
  found: Uses,
  touched: [Text],
  class_modes: ClassModes,
  may_refuse: Bool,
) -> Inputs {
  var inputs = Inputs { by_value: class_modes.deciding_in(function) }
  if may_refuse { inputs.by_value.add_all(found.deciding) }
  for name in touched {
    for source in found.given.get(name) else Set() {
      :parameter(index) = source else continue
      edit positions = if class_modes.may_refuse(name) { inputs.by_value } else { inputs.by_truth }
      positions.add(index)
      if class_modes.modes.has(name) { inputs.stores.push((index, name)) }
    }
  }

  inputs
}
