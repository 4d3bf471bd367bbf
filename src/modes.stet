// Finds the attributes of a class whose values are followed, and not just their levels.
part modes_evidence

import ./contents { Possible, State }
import ./contracts { Effect, Request }
import ./flags
import ./graph { Graph, Node }
import ./lower
import ./program { ClassId, FunctionId, Program, Unseen }
import ./second_tests
import ./syntax { Constant }
import ./tracing { Survey }
import ./uses { Source, Uses }
import ./values { Values }

// A class's modes, and the other attributes that are followed in the same way.
pub data ClassModes {
  // The class gives each a constant or an argument, and compares it with constants. It's listed
  // with both kinds of constant.
  modes: Map<Text, List<Constant>> = Map(),
  interlocks: Set<Text> = Set(),  // Some method refuses to go on if one of these is set.
  switches: Set<Text> = Set(),    // These only matter while they're True or False.
  // These are compared with names whose values aren't known, or would be modes if those were.
  // Neither is a reason to follow them.
  unseen: Map<Text, Unseen> = Map(),
  would_be_modes: Set<Text> = Set(),  // Those of them that aren't modes as it is
  // The methods that may refuse by a second test, with the parameters that decide whether they do
  deciding: Map<FunctionId, Set<Size>> = Map(),
}

pub fn ClassModes.is_empty(self) -> Bool {
  @modes.is_empty()
    and @interlocks.is_empty()
    and @switches.is_empty()
    and @unseen.is_empty()
    and @deciding.is_empty()
}

pub fn ClassModes.has(self, attribute: Str) -> Bool {
  @may_refuse(attribute) or @switches.has(attribute)
}

pub fn ClassModes.may_refuse(self, attribute: Str) -> Bool {
  @modes.has(attribute) or @interlocks.has(attribute)
}

pub fn ClassModes.all(self) -> List<Text> {
  Set.of(@modes.keys()).union(@interlocks).union(@switches).keys()
}

pub fn ClassModes.deciding_in(self, function: FunctionId) -> Set<Size> {
  @deciding.get(function) else Set()
}

// Whether an effect may assign a mode or an interlock, or clear any attribute.
pub fn ClassModes.may_be_upset_by(self, effect: Effect) -> Bool {
  contracts.may_clear(effect) or @is_changed_by(effect)
}

pub fn ClassModes.is_changed_by(self, effect: Effect) -> Bool {
  effect.any((attribute, _) => @may_refuse(attribute) and contracts.may_assign(effect, attribute))
}

// Whether having one of these values may rule out a branch.
pub fn ClassModes.may_settle(self, attribute: Str, values: [Possible]) -> Bool {
  not values.is_empty() and (@may_refuse(attribute) or contents.are_truths(values))
}

// What an attribute is known to have, once it's given one of these values.
pub fn ClassModes.as_value_of(self, attribute: Str, values: [Possible]) -> List<Possible> {
  if not @modes.has(attribute) { return values }

  // Only a constant can be named, and an empty value that isn't one may be a lookup's fallback.
  var known =
    values.filter(value => value.is_old or value.odds != :sure or value.content is :one(_))
  if known.size < values.size { _ = contents.add_all(edit known, contents.unknown()) }
  known
}

// Whether a name's unknown value keeps the answer to a comparison from being known. One that's in
// the given files only counts against a mode, so a counter may be compared with a limit.
pub fn ClassModes.cannot_answer(self, comparison: uses.Comparison) -> Bool {
  constants: List<Constant> = match comparison.against {
    :unseen(:not_given) => return true
    :unseen(:not_worked_out) =>
      return @modes.has(comparison.attribute) or @would_be_modes.has(comparison.attribute)
    :fixed(:one(constant)) => [constant]
    :fixed(:group(group)) => group
    :own_object | :attribute(_) | :parameter(_) => []
  }

  @would_be_modes.has(comparison.attribute) and constants.any(is_mode_value)
}

// Comparing with "" is asking whether a value is empty.
pub fn is_mode_value(constant: Constant) -> Bool {
  constant.text is not "None" | "True" | "False" | "''"
}

// What an object has before its constructor runs.
pub fn ClassModes.first_state(self, program: Program, id: ClassId) -> State {
  Map.of(@all(), name => {
    level = program.class(id).defaults.get(name)
      else return (name, [Possible { content: :others(:missing, []) }])
    values = if program.is_set_on_classes(name) {
      contents.unknown()
    } else {
      program.class_default(id, name).map(contents.sure_of) else contents.at_levels([level])
    }

    (name, @as_value_of(name, values))
  })
}
