// Finds the records, which are the objects to which no order of calls matters. It does no harm to
// lose track of one.
import ./contracts { Catalog, Contract, changes_to }
import ./graph { Gap, Place, Node, Range, Value, Variable }
import ./interface
import ./levels { Level, Levels, better, guaranteed, is_spoiled, level_of }
import ./modes { ClassModes }
import ./program { Class, ClassId, Program }
import ./standings { Standing }
import ./tracing { Survey, Trace }

// A place where an object is made, with a range for each of the constructor's parameters.
pub data Making { class: ClassId, arguments: List<Range>, place: Place }

// What a record's methods need. `modes` are the modes and interlocks for which they may refuse.
pub data Needs { levels: Levels = Map(), modes: Set<Text> = Set() }

// Returns each object that some path makes, by the variable that first has it.
pub fn makings_in(program: Program, survey: Survey) -> Map<Variable, Making> {
  var makings = Map<Variable, Making>(), unfinished = Map<Variable, Making>()
  for node in survey.paths.reachable_nodes() {
    for edge in survey.paths.edges[node] {
      if edge.operation is :create(variable, class, place) {
        edit found = if program.class(class).methods.has("__init__") { unfinished } else { makings }
        found[variable] = Making { class, arguments: [], place }
      } else if edge.operation is :access(access)
          and access.action is :call(call)
          and unfinished.swap_remove(access.object) is some(making) {
        constructor = program.class(making.class).methods["__init__"]
        arguments = call.arguments.for_parameters(program.passed_parameters(constructor))
          .map(value => range_of(survey, node, value))
        makings[access.object] = Making { ..making, arguments }
      }
    }
  }

  makings
}

// A constant only counts where it's written out or named.
fn range_of(survey: Survey, node: Node, value: Value) -> Range {
  var range = survey.values.range_if_copies_are_none(node, value)
  match value {
    :known(known) => if known.given is :one_of(_) { range.given = known.given }
    :held(variable) => if survey.paths.named.get(variable) is some(constant) {
      range.given = graph.just(constant).given
    }
  }

  range
}

pub fn gap_of_making(class: Class, place: Place) -> Gap {
  Gap { place, reason: "the {class.name} that a method makes isn't followed" }
}

// Leaves out the gaps that only say that a method makes a record.
pub fn apart_from_made(
  program: Program,
  gaps: [Gap],
  made: [Making],
  edit catalog: Catalog,
) -> List<Gap> {
  gaps.filter(gap => {
    makings = made.filter(making => gap == gap_of_making(program.class(making.class), making.place))
    makings.is_empty() or makings.any(making => needs_of(program, making, edit catalog) is none)
  })
}

// The gaps of an object in a script. If it's a record, `record` has what its methods need.
pub fn gaps_that_matter(
  program: Program,
  trace: Trace,
  record: Needs?,
  edit catalog: Catalog,
) -> List<Gap> {
  harmless = if record is some(needs) { harmless_losses(trace, needs) } else { Set() }
  apart_from_made(program, trace.gaps.difference(harmless).keys(), trace.made.keys(), edit catalog)
}

// The places that only lose a record while it has all that its methods need. A script may itself
// have cleared or changed some of that.
fn harmless_losses(trace: Trace, needs: Needs) -> Set<Gap> {
  losses = Set.of(trace.losses.map(((_, gap)) => gap))
  if not is_ever_spoiled(trace, needs) { return losses }

  var harmful = Set<Gap>()
  changed = after_changes(trace, needs.modes)
  for (node, gap) in trace.losses {
    if changed.has(node) { harmful.add(gap) }
  }

  for attribute, needed in needs.levels {
    changes = trace.changes_at(attribute)
    for (node, gap) in trace.losses {
      if is_spoiled(changes[node], needed) { harmful.add(gap) }
    }
  }

  losses.difference(harmful)
}

// The nodes that may come after a script has assigned one of these attributes.
fn after_changes(trace: Trace, modes: Set<Text>) -> Set<Size> {
  var nodes = Set<Size>(), next = 0
  for links in trace.links {
    for link in links {
      if link.site?.name != "__init__"
          and modes.any(mode => contracts.may_assign(link.effect, mode)) {
        nodes.add(link.to)
      }
    }
  }

  while next < nodes.size {
    nodes.extend(trace.links[nodes.key_at(next)].map(link => link.to))
    next += 1
  }

  nodes
}

// Whether a script may clear or change anything that a record's methods need.
pub fn is_ever_spoiled(trace: Trace, needs: Needs) -> Bool {
  not after_changes(trace, needs.modes).is_empty()
    or trace.links.any(
      links => links.any(
        link => link.site?.name != "__init__"
          and link.effect.any(
            (attribute, changes) => is_spoiled(changes, level_of(needs.levels, attribute))
          )
      )
    )
}

// Returns what a record's methods need, or none if the object isn't a record. One that makes an
// antenna isn't, since that can't be followed.
pub fn needs_of(program: Program, making: Making, edit catalog: Catalog) -> Needs? {
  var made = Set.of([making]), next = 1
  needs = try own_needs(program, making, edit made, edit catalog)
  while next < made.size {
    _ = try own_needs(program, copy made.key_at(next), edit made, edit catalog)
    next += 1
  }

  needs
}

// The same, if all that the object makes is a record. Those are added to `made`.
fn own_needs(
  program: Program,
  making: Making,
  edit made: Set<Making>,
  edit catalog: Catalog,
) -> Needs? {
  class = program.class(making.class)
  if not class.blind_spots().is_empty() { return none }

  var state = copy class.defaults, methods = List<Contract>()
  class_modes = catalog.modes_of(program, making.class)
  var standing = Standing { values: class_modes.first_state(program, making.class) }
  if class.methods.get("__init__") is some(function) {
    request = catalog.finished_request(program, making.class, function, making.arguments)
    constructor = catalog.finished_contract(program, request)
    if not is_followed(program, constructor) { return none }
    made.extend(constructor.made)
    standing = interface.after_constructor(standing, constructor)
    for attribute, changes in constructor.effect_of_returning() else Map() {
      state[attribute] = guaranteed(changes, level_of(state, attribute))
    }
  }

  made.extend(class.factories.keys().map(id => default_making(program, id, making.place)))
  for table in [class.methods, class.setters, class.deleters] {
    for name, function in table {
      if name is "__init__" | "__post_init__" { continue }
      method = catalog.contract_of_any_call(program, making.class, function)
      if not is_followed(program, method) { return none }
      made.extend(method.made)
      methods.push(method)
    }
  }

  // What a named tuple's constructor stores isn't seen, but nothing can change it.
  if class.is_named_tuple() { return Needs {} }

  Needs {
    levels: try needs_in_any_order(state, methods),
    modes: try modes_in_any_order(class_modes, state, standing, methods),
  }
}

fn default_making(program: Program, class: ClassId, place: Place) -> Making {
  function = program.class(class).methods.get("__init__")
    else return Making { class, arguments: [], place }
  parameters = program.passed_parameters(function)
  Making { class, arguments: parameters.map(graph.default_of), place }
}

// Whether all of a method can be followed, apart from the objects that it makes. A refusal can't if
// it isn't known which values it refuses.
fn is_followed(program: Program, method: Contract) -> Bool {
  method.conduct.unknown_modes.is_empty()
    and method.gaps.all(
      gap => method.made.any(
        making => gap == gap_of_making(program.class(making.class), making.place)
      )
    )
}

// Returns all that the methods need, if `state` has that and none of them clears anything.
fn needs_in_any_order(state: Levels, methods: [Contract]) -> Levels? {
  // **No order of calls is premature:** what any method needs is there at first, and stays there
  // however any method ends.
  claim if result is some(needs) {
    every attribute: Text {
      needed = level_of(needs, attribute)
      level_of(state, attribute).meets(needed) and every method in methods {
        method.faults.is_empty()
          and needed.meets(level_of(method.needs, attribute))
          and every ending in method.endings {
            every change in changes_to(ending.effect, attribute) {
              every before: Level {
                not before.meets(needed) or change.apply(before).meets(needed)
              }
            }
          }
      }
    }
  }

  var needs = Map<Text, Level>()
  for method in methods { levels.raise_to(edit needs, method.needs) }
  if needs.any((attribute, needed) => not level_of(state, attribute).meets(needed)) { return none }
  if methods.any(method => clears_anything(method, needs)) { none } else { needs }
}

// Returns what the methods may refuse for, if they accept `standing` and none of them changes it.
fn modes_in_any_order(
  class_modes: ClassModes,
  state: Levels,
  standing: Standing,
  methods: [Contract],
) -> Set<Text>? {
  claim result is none or every method in methods {
    every ending in method.endings { not class_modes.is_changed_by(ending.effect) }
      and every refusal in method.conduct.refusals {
        not (refusal.applies(state) and refusal.may_meet(standing.values_of(refusal.attribute)))
      }
  }

  is_ordered = methods.any(
    method => method.endings.any(ending => class_modes.is_changed_by(ending.effect))
      or method.conduct.refusals.any(
        refusal => refusal.applies(state) and standing.may_be_refused_by(refusal)
      )
  )
  if is_ordered { return none }

  Set.of(methods.flat_map(method => method.conduct.refusals.map(refusal => refusal.attribute)))
}

// Emptying only counts if some method refuses an empty value.
fn clears_anything(method: Contract, needs: Levels) -> Bool {
  not method.faults.is_empty()
    or method.endings.any(
      ending => ending.effect.any(
        (attribute, changes) => is_spoiled(changes, better(:empty, level_of(needs, attribute)))
      )
    )
}
