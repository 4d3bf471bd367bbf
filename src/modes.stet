// Finds the attributes of a class whose values are followed, and not just their levels.
import ./overrides
import ./contents { Possible, State }
import ./contracts { Effect, Request }
import ./flags
import ./graph { Graph, Node }
import ./lower
import ./program { ClassId, FunctionId, Program, Unseen }
import ./syntax { Constant }
import ./trace { Survey }
import ./uses { Source }
import ./values { Values }

pub data Followed {
  // The class gives each a constant or an argument, and compares it with constants. It's listed
  // with both kinds of constant.
  modes: Map<Text, List<Constant>> = Map(),
  interlocks: Set<Text> = Set(),  // Some method refuses to go on if one of these is set.
  switches: Set<Text> = Set(),    // These only matter while they're True or False.
  // These are compared with names whose values aren't known, or would be modes if those were.
  // Neither is a reason to follow them.
  unseen: Map<Text, Unseen> = Map(),
  would_be_modes: Set<Text> = Set(),  // Those of them that aren't modes as it is
  // The methods that may refuse by a second test, with the parameters that decide whether they do
  deciding: Map<FunctionId, Set<Size>> = Map(),
}

pub fn Followed.is_empty(self) -> Bool {
  @modes.is_empty()
    and @interlocks.is_empty()
    and @switches.is_empty()
    and @unseen.is_empty()
    and @deciding.is_empty()
}

pub fn Followed.has(self, attribute: Str) -> Bool {
  @may_refuse(attribute) or @switches.has(attribute)
}

pub fn Followed.may_refuse(self, attribute: Str) -> Bool {
  @modes.has(attribute) or @interlocks.has(attribute)
}

pub fn Followed.all(self) -> List<Text> {
  Set.of(@modes.keys()).union(@interlocks).union(@switches).keys()
}

// Whether an effect may assign a mode or an interlock, or clear any attribute.
pub fn Followed.may_be_upset_by(self, effect: Effect) -> Bool {
  contracts.may_clear(effect) or @is_changed_by(effect)
}

pub fn Followed.is_changed_by(self, effect: Effect) -> Bool {
  effect.any((attribute, _) => @may_refuse(attribute) and contracts.may_assign(effect, attribute))
}

// Whether having one of these values may rule out a branch.
pub fn Followed.may_settle(self, attribute: Str, values: [Possible]) -> Bool {
  not values.is_empty() and (@may_refuse(attribute) or contents.are_truths(values))
}

// What an attribute is known to have, once it's given one of these values.
pub fn Followed.as_value_of(self, attribute: Str, values: [Possible]) -> List<Possible> {
  if not @modes.has(attribute) { return values }

  // Only a constant can be named, and an empty value that isn't one may be a lookup's fallback.
  var known =
    values.filter(value => value.is_old or value.odds != :sure or value.content is :one(_))
  if known.size < values.size { _ = contents.add_all(edit known, contents.unknown()) }
  known
}

// Whether a name's unknown value keeps the answer to a comparison from being known. One that's in
// the given files only counts against a mode, so a counter may be compared with a limit.
pub fn Followed.cannot_answer(self, comparison: uses.Comparison) -> Bool {
  constants: List<Constant> = match comparison.against {
    :unseen(:not_given) => return true
    :unseen(:not_worked_out) =>
      return @modes.has(comparison.attribute) or @would_be_modes.has(comparison.attribute)
    :fixed(:one(constant)) => [constant]
    :fixed(:group(group)) => group
    :own_object | :attribute(_) | :parameter(_) => []
  }

  @would_be_modes.has(comparison.attribute) and constants.any(is_mode_value)
}

// Comparing with "" is asking whether a value is empty.
pub fn is_mode_value(constant: Constant) -> Bool {
  constant.text is not "None" | "True" | "False" | "''"
}

pub fn of_class(program: Program, id: ClassId, settings: Set<Text>) -> Followed {
  class = program.class(id)
  var followed = Followed {}, tested = Map<Text, Set<Constant>>(), given = Map<Text, Set<Source>>()
  var not_worked_out = Set<Text>()  // The attributes that are compared with such names
  for name, _ in class.defaults {
    if program.unseen_default(id, name) is some(why) { given[name] = Set.of([Source.unseen(why)]) }
    constant = program.class_default(id, name) else continue
    given[name] = Set.of([Source.fixed(:one(constant))])
  }

  for function in class.methods.values() + class.setters.values() + class.deleters.values() {
    arguments = program.function(function).passed_parameters().map(graph.default_of)
    paths = lower.method_graph(program, Request { class: id, function, arguments }, settings)
    found = uses.of_method(program, id, paths)
    for name, constants in found.tested { tested.get_or_insert(name, Set()).add_all(constants) }
    for name, sources in found.given { given.get_or_insert(name, Set()).add_all(sources) }
    for comparison in found.comparisons {
      match comparison.against {
        :unseen(:not_given) => followed.unseen[comparison.attribute] = :not_given
        :unseen(:not_worked_out) => not_worked_out.add(comparison.attribute)
        else => {}
      }
    }

    if found.tested.is_empty() { continue }

    var survey = Survey {
      values: Values.without_levels(paths),
      is_doomed: paths.doomed_nodes(),
      paths,
    }

    (dooms, deciding) = overrides.dooms_of_any_call(program, survey)
    survey.doomed_by_arguments = dooms
    if not deciding.is_empty() { followed.deciding[function] = deciding }
    if found.plain_tests.all(((_, name)) => followed.interlocks.has(name)) { continue }

    refusals = flags.refusals(survey)
    for (node, name) in found.plain_tests {
      if refusals.has((node, true)) and may_find_old_value(survey.paths, node, name) {
        followed.interlocks.add(name)
      }
    }
  }

  for name, sources in given {
    constants =
      sources.filter_map(source => if source is :fixed(:one(constant)) { constant } else { none })
    is_given_argument = sources.any(source => source is :parameter(_))
    compared =
      tested.get(name).map(all => program.without_equals(all.keys()).filter(is_mode_value)) else []
    is_given_mode = is_given_argument
      or constants.any(constant => is_mode_value(constant) or constant.text == "''")
    is_counter = class.counters.has(name)
    is_mode = not compared.is_empty() and is_given_mode and not is_counter
    may_be_mode = not is_counter
      and (is_given_mode
        or sources.has(:unseen(:not_given))
        or (sources.has(:unseen(:not_worked_out)) and not_worked_out.has(name)))
    if may_be_mode and not_worked_out.has(name) {
      _ = followed.unseen.get_or_insert(name, :not_worked_out)
    }

    if is_mode {
      followed.modes[name] = Set.of(compared + constants.filter(is_mode_value)).keys()
      continue
    }

    if may_be_mode and (not compared.is_empty() or followed.unseen.has(name)) {
      _ = followed.unseen.get_or_insert(name, :not_given)
      followed.would_be_modes.add(name)
    }

    if not followed.interlocks.has(name)
        and (constants.any(constant => constant.text is "True" | "False")
          or (is_given_argument and tested.has(name))) {
      followed.switches.add(name)
    }
  }

  followed
}

// What an object has before its constructor runs.
pub fn Followed.first_state(self, program: Program, id: ClassId) -> State {
  Map.of(@all(), name => {
    level = program.class(id).defaults.get(name)
      else return (name, [Possible { content: :others(:missing, []) }])
    values = if program.is_set_on_classes(name) {
      contents.unknown()
    } else {
      program.class_default(id, name).map(contents.sure_of) else contents.at_levels([level])
    }

    (name, @as_value_of(name, values))
  })
}

// A method that only checks what it has just assigned has no interlock.
fn may_find_old_value(paths: Graph, test: Node, attribute: Str) -> Bool {
  var nodes = Set.of([graph.entry]), next = 0
  while next < nodes.size and not nodes.has(test) {
    for edge in paths.edges[nodes.key_at(next)] {
      assigns = edge.operation is :access(access)
        and access.action is :write(_)
        and access.object == graph.self_variable
        and access.attribute == attribute
      if not assigns { nodes.add(edge.to) }
    }

    next += 1
  }

  nodes.has(test)
}
