// Writes the guide to each class's usable call orders.
import ./contracts { Catalog, Effect }
import ./interface { Interface, Offer }
import ./levels { Change, Level, guaranteed }
import ./plans { Planner }
import ./program { ClassId, Program }
import ./suggest { Levels, Standing, Suggestion, level_of }

table Verb  | label: Str {
  sets      | "sets"
  may_set   | "may set"
  resets    | "resets"
  may_reset | "may reset"
}

pub fn write(program: Program) -> List<Text> {
  var lines = List<Text>(), catalog = Catalog.new()
  for id in program.classes.keys().sorted_by(id => (id.file, id.index)) {
    planner = Planner(program, id, edit catalog)
    if planner.offered.methods.is_empty() { continue }
    if not lines.is_empty() { lines.push("") }
    lines.append(class_lines(program, id, planner, edit catalog))
  }

  if lines.is_empty() { ["There's no class with a public method."] } else { lines }
}

// The guide to one class, as it's being written.
type Page {
  program: read Program,
  planner: read Planner,
  offered: read Interface,
  start: Levels,
  standing: Standing,
  lines: List<Text>,
}

fn class_lines(
  program: Program,
  id: ClassId,
  planner: Planner,
  edit catalog: Catalog,
) -> List<Text> {
  class = program.class(id)
  offered = planner.offered
  heading = "class {class.name} ({program.files[id.file].path}:{class.line})"
  var page = Page {
    program,
    planner,
    offered,
    start: offered.start(),
    standing: offered.first_standing(),
    lines: [heading],
  }

  for reason in class.blind_spots() { page.add("warning", [reason]) }
  for constructor in offered.constructors { page.add_constructor(constructor) }
  for method in offered.methods { page.add_method(method, edit catalog) }
  page.lines
}

fn Page.add(edit self, label: Str, items: [Text], separator: Str = ", ") {
  if not items.is_empty() {
    @lines.push("    {"{label}:".pad_end(10)} {items.join(separator)}")
  }
}

fn Page.add_constructor(edit self, constructor: Offer) {
  @lines.extend(["", "  {constructor.call}"])
  effect = constructor.contract.effect_of_returning() else Map()
  @add("needs", @needs_of(constructor, @offered.defaults))
  @add("sets", @attributes_that(effect, :sets))
  @add("may set", @attributes_that(effect, :may_set))
  @add("not yet", @attributes_that(effect, :resets))
  @add_warnings(constructor)
}

fn Page.add_method(edit self, method: Offer, edit catalog: Catalog) {
  @lines.extend(["", "  {method.call}"])
  effect = method.contract.effect_of_returning() else Map()
  @add_order(method, edit catalog)
  @add("needs", @needs_of(method, @start))
  for verb in Verb.all { @add(verb.label, @attributes_that(effect, verb)) }
  @add("cancels", @canceled_by(effect))
  @add_warnings(method)
}

fn Page.add_warnings(edit self, offer: Offer) {
  for fault in offer.contract.faults { @add("warning", [fault.describe(@program)]) }
  for gap in offer.contract.gaps {
    @add("warning", ["{gap.reason}, at {@program.locate(gap.place)}"])
  }

  if offer.contract.effect_of_returning() is none { @add("warning", ["it never returns"]) }
}

fn Page.add_order(edit self, method: Offer, edit catalog: Catalog) {
  goal = plans.goal_for(method.request, method.contract)
  has_faults = not method.contract.faults.is_empty()
  suggestion: Suggestion = if has_faults and not goal.is_steered() {
    :impossible
  } else {
    @planner.suggest(@program, @start, @standing, [goal], edit catalog)
  }

  match suggestion {
    :sequence([], _) => @add("order", ["can be called first"])
    :sequence(steps, _) => {
      @add("order", steps.map(step => step.call) + [method.call], " -> ")
      for doubt in @planner.doubts_about(steps) { @add("warning", [doubt]) }
    }
    :impossible if has_faults => @add("order", ["no order makes it safe"])
    :impossible => @add("order", ["no sequence of calls is sure to supply what it needs"])
    :gave_up => @add("order", ["there were too many sequences to search"])
  }
}

// This leaves out what's there from the start and is never cleared, such as the object's name.
fn Page.needs_of(self, offer: Offer, start: Levels) -> List<Text> {
  var needs = List<Text>()
  for attribute in offer.contract.needs.keys().sorted() {
    needed = offer.contract.needs[attribute]
    is_ever_cleared = @offered.methods.any(
      method => method.contract.endings.any(ending => cancels(ending.effect, attribute, needed))
    )
    if level_of(start, attribute).meets(needed) and not is_ever_cleared { continue }

    var suppliers = @offered.steps
      .filter(step => step.leaves(attribute, :missing).meets(needed))
      .map(step => step.call)
    if level_of(start, attribute).meets(needed) { suppliers.insert(0, "the constructor") }
    source = if suppliers.is_empty() {
      "no method is sure to set it"
    } else {
      "from {suppliers.join(" or ")}"
    }

    needs.push("{attribute} [{source}]")
  }

  needs
}

fn cancels(effect: Effect, attribute: Str, needed: Level) -> Bool {
  effect.get(attribute) is some(changes) and levels.is_spoiled(changes, needed)
}

// The methods that have to be prepared for again after a call that has this effect.
fn Page.canceled_by(self, effect: Effect) -> List<Text> {
  canceled = @offered.methods.filter(
    method => method.contract.needs.any((attribute, needed) => cancels(effect, attribute, needed))
  )
  Set.of(canceled.map(method => method.name)).keys()
}

fn Page.attributes_that(self, effect: Effect, verb: Verb) -> List<Text> {
  effect.keys()
    .filter(attribute => is_done(verb, effect[attribute], @set_level(attribute)))
    .sorted()
}

// A zero or an empty list counts as set, unless some method refuses it.
fn Page.set_level(self, attribute: Str) -> Level {
  is_refused = @offered.methods.any(method => level_of(method.contract.needs, attribute) == :filled)
  if is_refused { :filled } else { :empty }
}

fn is_done(verb: Verb, changes: [Change], set_level: Level) -> Bool {
  always_sets = guaranteed(changes, :missing).meets(set_level)
  always_resets = changes.all(change => not change.apply(:filled).meets(set_level))
  match verb {
    :sets => always_sets
    :may_set => not always_sets
      and changes.any(change => change is :becomes(level) and level.meets(set_level))
    :resets => always_resets
    :may_reset => not always_resets and levels.is_spoiled(changes, set_level)
  }
}
