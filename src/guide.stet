// Writes the guide to each class's usable call orders.
part guide_modes

import ./contents { Possible, State }
import ./contracts { Catalog, Contract, Effect }
import ./interface { Interface, Offer }
import ./levels { Change, Level, Levels, guaranteed, level_of }
import ./modes { ClassModes }
import ./plans { Planner }
import ./program { ClassId, Program }
import ./refusals { Refusal, Wanted }
import ./standings { Standing }
import ./suggest { Suggestion }

table Verb  | label: Str {
  sets      | "sets"
  may_set   | "may set"
  resets    | "resets"
  may_reset | "may reset"
}

pub fn write(program: Program) -> List<Text> {
  var lines = List<Text>(), catalog = Catalog.new()
  for id in program.classes.keys().sorted_by(id => (id.file, id.index)) {
    planner = Planner(program, id, edit catalog)
    if planner.offered.methods.is_empty() { continue }
    if not lines.is_empty() { lines.push("") }
    lines.append(class_lines(program, id, planner, edit catalog))
  }

  if lines.is_empty() { ["There's no class with a public method."] } else { lines }
}

// The guide to one class, as it's being written.
type Page {
  program: read Program,
  planner: read Planner,
  offered: read Interface,
  class_modes: Frozen<ClassModes>,
  start: Levels,
  standing: Standing,
  left_by_calls: List<State>,  // For each of the planner's calls that may be suggested
  lines: List<Text>,
}

fn class_lines(
  program: Program,
  id: ClassId,
  planner: Planner,
  edit catalog: Catalog,
) -> List<Text> {
  class = program.class(id)
  offered = planner.offered
  heading = "class {class.name} ({program.files[id.file].path}:{class.line})"
  var page = Page {
    program,
    planner,
    offered,
    class_modes: catalog.modes_of(program, id),
    start: offered.start(),
    standing: offered.first_standing(),
    left_by_calls: planner.calls.map(
      call => interface.step_by(call.call, call.request, call.contract)?.values else Map()
    ),
    lines: [heading],
  }

  for reason in class.blind_spots() { page.add("warning", [reason]) }
  for constructor in offered.constructors { page.add_constructor(constructor) }
  for method in offered.methods { page.add_method(method, edit catalog) }
  page.lines
}

fn Page.add(edit self, label: Str, items: [Text], separator: Str = ", ") {
  if not items.is_empty() {
    @lines.push("    {"{label}:".pad_end(10)} {items.join(separator)}")
  }
}

fn Page.add_constructor(edit self, constructor: Offer) {
  @lines.extend(["", "  {constructor.call}"])
  @add("needs", @needs_of(constructor, @offered.defaults, Standing {
    values: @offered.first_values,
  }))

  @add("sets", @attributes_that(constructor.contract, :sets))
  @add("may set", @attributes_that(constructor.contract, :may_set))
  @add("not yet", @attributes_that(constructor.contract, :resets))
  @add_warnings(constructor)
}

fn Page.add_method(edit self, method: Offer, edit catalog: Catalog) {
  @lines.extend(["", "  {method.call}"])
  @add_order(method, edit catalog)
  @add("needs", @needs_of(method, @start, @standing))
  for verb in Verb.all { @add(verb.label, @attributes_that(method.contract, verb)) }
  @add("cancels", @canceled_by(method.contract))
  @add_warnings(method)
}

fn Page.add_warnings(edit self, offer: Offer) {
  for fault in offer.contract.faults { @add("warning", [fault.describe(@program)]) }
  for mode in offer.contract.conduct.doubts {
    @add("warning", ["it gives {mode} a value that isn't known, and may then refuse it"])
  }

  for mode in offer.contract.conduct.unknown_modes {
    is_given = @class_modes.unseen.get(mode) == :not_worked_out
    why = if is_given { "aren't worked out" } else { "are in a file that wasn't given" }
    @add("warning", ["it may refuse {mode}, whose values {why}"])
  }

  for gap in offer.contract.gaps {
    @add("warning", ["{gap.reason}, at {@program.locate(gap.place)}"])
  }

  if offer.contract.effect_of_returning() is none { @add("warning", ["it never returns"]) }
}

fn Page.add_order(edit self, method: Offer, edit catalog: Catalog) {
  goal = plans.goal_for(method.request, method.contract)
  has_faults = not method.contract.faults.is_empty()
  suggestion: Suggestion = if has_faults and not goal.is_steered() {
    :impossible
  } else {
    @planner.suggest(@program, @start, @standing, [goal], edit catalog)
  }

  match suggestion {
    :sequence([], _) => @add("order", ["can be called first"])
    :sequence(steps, _) => {
      @add("order", steps.map(step => step.call()) + [method.call], " -> ")
      for doubt in @planner.doubts_about(steps) { @add("warning", [doubt]) }
    }
    :impossible if has_faults => @add("order", ["no order makes it safe"])
    :impossible => @add("order", ["no sequence of calls is sure to supply what it needs"])
    :gave_up => @add("order", ["there were too many sequences to search"])
  }
}

// This leaves out what's there from the start and is never cleared, such as the object's name.
fn Page.needs_of(self, offer: Offer, start: Levels, standing: Standing) -> List<Text> {
  var needs = List<Text>()
  by_attribute = offer.contract.conduct.refusals.group_by(refusal => copy refusal.attribute)
  for attribute in Set.of(offer.contract.needs.keys() + by_attribute.keys()).keys().sorted() {
    needed = level_of(offer.contract.needs, attribute)
    refusal = by_attribute.get(attribute).map(parts => refusals.combined(parts))
    is_met = level_of(start, attribute).meets(needed)
      and not (refusal is some(made) and standing.may_be_refused_by(made))
    is_ever_refused = refusal is some(made) and @offered.methods.any(method => upsets(method, made))
    if is_met and not @is_ever_cleared(attribute, needed) and not is_ever_refused { continue }

    var suppliers = if refusal is some(made) {
      @calls_that_suit(made, needed)
    } else {
      @offered.steps
        .filter(step => step.leaves(attribute, :missing).meets(needed))
        .map(step => step.call())
    }

    if is_met { suppliers.insert(0, "the constructor") }
    source = if refusal?.wanted == :no_value {
      "no value is sure to be accepted"
    } else if suppliers.is_empty() {
      "no method is sure to {if refusal?.wanted == :clear { "clear" } else { "set" }} it"
    } else {
      "from {suppliers.join(" or ")}"
    }

    needs.push("{attribute}{refusal.map(made => as_need(made.wanted)) else ""} [{source}]")
  }

  needs
}

fn Page.is_ever_cleared(self, attribute: Str, needed: Level) -> Bool {
  @offered.methods.any(
    method => method.contract.endings.any(ending => cancels(ending.effect, attribute, needed))
  )
}

fn cancels(effect: Effect, attribute: Str, needed: Level) -> Bool {
  effect.get(attribute) is some(changes) and levels.is_spoiled(changes, needed)
}

// The methods that have to be prepared for again after this call.
fn Page.canceled_by(self, call: Contract) -> List<Text> {
  effect = call.effect_of_returning() else Map()
  left = call.conduct.left_on_returning()
  canceled = @offered.methods.filter(
    method => method.contract.needs.any((attribute, needed) => cancels(effect, attribute, needed))
      or method.contract.conduct.refusals.any(refusal => refusal.is_upset_by(left))
  )
  Set.of(canceled.map(method => method.name)).keys()
}

fn Page.attributes_that(self, call: Contract, verb: Verb) -> List<Text> {
  effect = call.effect_of_returning() else return []
  left = call.conduct.left_on_returning()
  effect.keys().sorted().filter_map(attribute => {
    if @class_modes.modes.has(attribute) and left.get(attribute) is some(values) {
      @mode_that(verb, attribute, outcomes(call, attribute, values), effect[attribute])
    } else if is_done(verb, effect[attribute], @set_level(attribute)) {
      attribute
    } else {
      none
    }
  })
}

// A zero or an empty list counts as set, unless some method refuses it.
fn Page.set_level(self, attribute: Str) -> Level {
  is_refused = @offered.methods.any(method => level_of(method.contract.needs, attribute) == :filled)
  if is_refused { :filled } else { :empty }
}

fn is_done(verb: Verb, changes: [Change], set_level: Level) -> Bool {
  always_sets = guaranteed(changes, :missing).meets(set_level)
  always_resets = changes.all(change => not change.apply(:filled).meets(set_level))
  match verb {
    :sets => always_sets
    :may_set => not always_sets
      and changes.any(change => change is :becomes(level) and level.meets(set_level))
    :resets => always_resets
    :may_reset => not always_resets and levels.is_spoiled(changes, set_level)
  }
}
