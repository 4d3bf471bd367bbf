// Gathers what all of a class's code does with each attribute, and then sorts the attributes by it.
part of modes

pub fn of_class(program: Program, id: ClassId, settings: Set<Text>) -> ClassModes {
  class = program.class(id)
  var evidence = Evidence {}
  evidence.add_defaults(program, id)
  for function in class.methods.values() + class.setters.values() + class.deleters.values() {
    arguments = program.passed_parameters(function).map(graph.default_of)
    paths = lower.method_graph(program, Request { class: id, function, arguments }, settings)
    found = uses.of_method(program, id, paths)
    evidence.add_uses(found)
    if not found.tested.is_empty() { evidence.add_guards(program, function, paths, found) }
  }

  evidence.sorted(program, id)
}

// None of this is complete until every method has been added.
type Evidence {
  given: Map<Text, Set<Source>> = Map(),      // What's assigned to each attribute
  tested: Map<Text, Set<Constant>> = Map(),   // Each that's tested, with what it's compared with
  against_not_given: Set<Text> = Set(),       // Those that are compared with such an unseen name
  against_not_worked_out: Set<Text> = Set(),  // The same, for the other kind
  interlocks: Set<Text> = Set(),
  deciding: Map<FunctionId, Set<Size>> = Map(),
}

fn Evidence.add_defaults(edit self, program: Program, id: ClassId) {
  for name, _ in program.class(id).defaults {
    if program.unseen_default(id, name) is some(why) { @given[name] = Set.of([Source.unseen(why)]) }
    constant = program.class_default(id, name) else continue
    @given[name] = Set.of([Source.fixed(:one(constant))])
  }
}

fn Evidence.add_uses(edit self, found: Uses) {
  for name, constants in found.tested { @tested.get_or_insert(name, Set()).add_all(constants) }
  for name, sources in found.given { @given.get_or_insert(name, Set()).add_all(sources) }
  for comparison in found.comparisons {
    match comparison.against {
      :unseen(:not_given) => @against_not_given.add(comparison.attribute)
      :unseen(:not_worked_out) => @against_not_worked_out.add(comparison.attribute)
      else => {}
    }
  }
}

// Second tests come first, since a method may refuse an interlock by way of one.
fn Evidence.add_guards(
  edit self,
  program: Program,
  function: FunctionId,
  take paths: Graph,
  found: Uses,
) {
  var survey = Survey {
    values: Values.without_levels(paths),
    is_doomed: paths.doomed_nodes(),
    paths,
  }

  (dooms, deciding) = second_tests.dooms_of_any_call(program, survey)
  survey.doomed_by_arguments = dooms
  if not deciding.is_empty() { @deciding[function] = deciding }
  @add_interlocks(survey, found.plain_tests)
}

fn Evidence.add_interlocks(edit self, survey: Survey, plain_tests: [(Node, Text)]) {
  if plain_tests.all(((_, name)) => @interlocks.has(name)) { return }

  refusals = flags.refusals(survey)
  for (node, name) in plain_tests {
    if refusals.has((node, true)) and may_find_old_value(survey.paths, node, name) {
      @interlocks.add(name)
    }
  }
}

// A method that only checks what it has just assigned has no interlock.
fn may_find_old_value(paths: Graph, test: Node, attribute: Str) -> Bool {
  var nodes = Set.of([graph.entry]), next = 0
  while next < nodes.size and not nodes.has(test) {
    for edge in paths.edges[nodes.key_at(next)] {
      assigns = edge.operation is :access(access)
        and access.action is :write(_)
        and access.object == graph.self_variable
        and access.attribute == attribute
      if not assigns { nodes.add(edge.to) }
    }

    next += 1
  }

  nodes.has(test)
}

// What a class gives an attribute, as far as that could make it a mode.
type Supply =
  | known   // A constant or an argument, so it's a mode if it's compared with constants
  | unseen  // Just names whose values aren't known, so it would be a mode if they were
  | other   // Nothing of the kind, or else it's a counter. It's never a mode.

fn Evidence.supply_of(self, name: Str, class: program.Class) -> Supply {
  if class.counters.has(name) { return :other }

  sources = @given[name]
  is_given_constant =
    constants_among(sources).any(constant => is_mode_value(constant) or constant.text == "''")
  if is_given_constant or has_argument(sources) { return :known }

  is_given_unseen = sources.has(:unseen(:not_given))
    or (sources.has(:unseen(:not_worked_out)) and @against_not_worked_out.has(name))
  if is_given_unseen { :unseen } else { :other }
}

// Whether it may have True or False, which settles a branch.
fn Evidence.may_be_switch(self, name: Str) -> Bool {
  constants_among(@given[name]).any(constant => constant.text is "True" | "False")
    or (has_argument(@given[name]) and @tested.has(name))
}

fn constants_among(sources: Set<Source>) -> List<Constant> {
  sources.filter_map(source => if source is :fixed(:one(constant)) { constant } else { none })
}

fn has_argument(sources: Set<Source>) -> Bool { sources.any(source => source is :parameter(_)) }

fn Evidence.sorted(self, program: Program, id: ClassId) -> ClassModes {
  var class_modes = ClassModes {
    interlocks: @interlocks,
    deciding: @deciding,
    unseen: Map.of(@against_not_given.keys(), name => (name, Unseen.not_given)),
  }

  for name, sources in @given {
    supply = @supply_of(name, program.class(id))
    compared =
      @tested.get(name).map(all => program.without_equals(all.keys()).filter(is_mode_value)) else []
    if supply != :other and @against_not_worked_out.has(name) {
      _ = class_modes.unseen.get_or_insert(name, :not_worked_out)
    }

    if supply == :known and not compared.is_empty() {
      class_modes.modes[name] =
        Set.of(compared + constants_among(sources).filter(is_mode_value)).keys()
      continue
    }

    // All that keeps it from being a mode is an unseen name, which it's given or compared with.
    if supply != :other and (not compared.is_empty() or class_modes.unseen.has(name)) {
      _ = class_modes.unseen.get_or_insert(name, :not_given)
      class_modes.would_be_modes.add(name)
    }

    if not @interlocks.has(name) and @may_be_switch(name) { class_modes.switches.add(name) }
  }

  class_modes
}
