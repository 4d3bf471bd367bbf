// Follows the copies that a method makes of its object's attributes, as in `old = self.target`.
// Making one only needs the attribute to exist. What's done with it may need more, and that's
// needed of the attribute as it was when it was copied.
part copies_rules

import ./contracts { changes_to, is_called_for }
import ./graph { Access, Node, Operation, Outcome, Usage, Variable }
import ./holders { Holders }
import ./levels { Change, Level, better, guaranteed, level_of, required_before, unchanged }
import ./liveness
import ./program { Class }
import ./tracing { Demand, Link, Origin, Restore, Survey, Trace }

// A copy, as it is on some path.
type Copy {
  origin: Size,             // Its place in the trace's `origins`
  floor: Level = :null,     // What it's been tested for, or needed at
  is_current: Bool = true,  // The attribute still has this value.
  form: Form = :plain,
}

type Form =
  | plain
  | handed_on  // It's an optional setting that has been an argument or a result.
  | inside     // It's an optional setting that's an item of the holder's value.

type Holder =
  | variable(Variable)
  | attribute(Text)
  // It's been stored in another attribute, which needs it unless the original gets replaced.
  | awaiting_replacement

// That a copy may be held at a node of the trace.
type Fact { node: Size, holder: Holder, copied: Copy }

// A method that checks its own work refuses to go on without a value that it has stored itself.
// That only shows the value to be good on the paths that pass the check.
type Need { origin: Size, level: Level, checks_own_work: Bool }

// One of the links that leave a node gives a copy to an attribute.
type Store { node: Size, link: Size, variable: Variable, attribute: Text, copied: Copy }

type Finder {
  class: read Class,
  survey: read Survey,
  settings: read Set<Text>,
  trace: Trace,
  replaced: Set<Text>,  // The attributes that some path gives a new value
  facts: Set<Fact> = Set(),
  held: Map<(Size, Holder), List<Copy>> = Map(),  // The same facts, by node and holder
  needs: Set<Need> = Set(),
  stores: List<Store> = [],
}

// Adds what a method does through copies to its trace.
pub fn add_to(take trace: Trace, survey: Survey, class: Class, settings: Set<Text>) -> Trace {
  claim (old trace).demands.is_prefix_of(result.demands)
  claim scene_of(old trace, survey, settings).has_no_need_dropped(class, result.demands)

  if trace.origins.is_empty() { return trace }

  var finder = Finder { class, survey, settings, replaced: replaced_in(trace), trace: trace }
  finder.spread()
  proof no_need_is_dropped(finder)
  finder.pass_on_needs()
  finder.add_tests()
  finder.add_resizes()
  finder.add_restores()
  finder.add_nones()
  finder.add_results()
  finder.trace
}

fn Finder.attribute(self, copied: Copy) -> Str { @trace.origins[copied.origin].demand.site.name }

fn Finder.operation(self, node: Size, link: Link) -> read Operation {
  @trace.edge_of(@survey.paths, node, link).operation
}

// The attributes that some path gives a new value.
pub fn replaced_in(trace: Trace) -> Set<Text> {
  var replaced = Set<Text>()
  for links in trace.links {
    for link in links {
      for attribute, changes in link.effect {
        if changes.any(change => change is :becomes(_)) { replaced.add(attribute) }
      }
    }
  }

  replaced
}

fn Finder.spread(edit self) {
  claim @builds_on(old self) and @has_spread()

  for origin in 0..@trace.origins.size {
    invariant @builds_on(old self) and every earlier in 0..origin { @has_started(earlier) }

    made = copy @trace.origins[origin]
    @add(Fact { node: made.next, holder: :variable(made.variable), copied: Copy { origin } })
  }

  var next = 0
  while next < @facts.size {
    invariant @builds_on(old self)
      and every origin in 0..@trace.origins.size { @has_started(origin) }
    invariant next <= @facts.size and every fact in @facts.keys()[..next] { @has_followed(fact) }

    @follow(copy @facts.key_at(next))
    next += 1
  }
}

fn Finder.follow(edit self, fact: Fact) {
  claim @builds_on(old self) and @has_followed(fact)

  used = @after_uses(fact)
  for index in 0..@trace.links[fact.node].size {
    invariant @builds_on(old self)
    invariant every link in @trace.links[fact.node][..index] { @has_carried(used, link) }

    @carry(used, index)
  }
}

// Returns the fact as it is once the code at its node has used the copy.
fn Finder.after_uses(edit self, fact: Fact) -> Fact {
  claim @builds_on(old self)
  claim result.node == fact.node
    and result.holder == fact.holder
    and @accounts_for(result.copied, fact.copied)
  claim @has_used(fact)

  var copied = copy fact.copied
  usages = @survey.paths.usages.get(@trace.graph_node(fact.node)) else return fact
  for done, (variable, usage) in usages {
    invariant @builds_on(old self) and @accounts_for(copied, fact.copied)
    invariant every used in usages[..done] {
      fact.holder != :variable(used.0) or @has_needs_of(fact.copied, used.1)
    }

    if fact.holder == :variable(variable) { @use(edit copied, usage) }
  }

  Fact { ..fact, copied }
}

fn Finder.add(edit self, take fact: Fact) {
  claim @builds_on(old self)
  claim @has_noted(old fact)

  at = @trace.graph_node(fact.node)
  match fact.holder {
    :variable(variable) => if not @survey.values.is_live(at, variable) { return }
    :attribute(_) => {}
    :awaiting_replacement => {
      if not fact.copied.is_current { return }
      if at == Outcome.passed.node() or at == Outcome.failed.node() {
        @need(edit fact.copied, :off)
      }
    }
  }

  if @facts.add(fact) {
    @held.get_or_insert((fact.node, fact.holder), []).push(fact.copied)
  }
}

// Takes a fact across one of the links that leave its node.
fn Finder.carry(edit self, fact: Fact, index: Size) {
  claim @builds_on(old self)
  claim @has_carried(fact, @trace.links[fact.node][index])

  link = copy @trace.links[fact.node][index]
  kept: List<Copy> = match fact.holder {
    :variable(variable) => @carry_variable(fact, variable, index)
    :attribute(name) => left_in_attribute(fact.copied, link.effect.get(name) else [unchanged])
    :awaiting_replacement => [fact.copied]
  }

  spec before = self
  changes = copy link.effect.get(@attribute(fact.copied)) else [unchanged]
  for done, copied in kept {
    invariant @builds_on(before)
    invariant every earlier in kept[..done] {
      every change in changes {
        @has_noted(Fact { ..fact, node: link.to, copied: earlier.after(change) })
      }
    }

    @add_after(Fact { ..fact, node: link.to, copied }, changes)
  }
}

// Adds the fact as it is after each of these changes to the copy's attribute.
fn Finder.add_after(edit self, fact: Fact, changes: [Change]) {
  claim @builds_on(old self)
  claim every change in changes {
    @has_noted(Fact { ..fact, copied: fact.copied.after(change) })
  }

  for done, change in changes {
    invariant @builds_on(old self)
    invariant every earlier in changes[..done] {
      @has_noted(Fact { ..fact, copied: fact.copied.after(earlier) })
    }

    @add(Fact { ..fact, copied: fact.copied.after(change) })
  }
}

// Returns what the variable has left of the copy.
fn Finder.carry_variable(edit self, fact: Fact, variable: Variable, index: Size) -> List<Copy> {
  claim @builds_on(old self)
  claim every stop: Stop {
    if @scene().moves(Stop { node: fact.node, variable }, @trace.links[fact.node][index], stop) {
      (stop.variable == variable and result.has(fact.copied)) or @facts.has(Fact {
        node: stop.node,
        holder: :variable(stop.variable),
        copied: fact.copied,
      })
    }
  }

  to = copy @trace.links[fact.node][index].to
  operation = copy @operation(fact.node, @trace.links[fact.node][index])
  var copied = copy fact.copied
  match operation {
    :assign(other, :held(source)) if source == variable =>
      @add(Fact { node: to, holder: :variable(other), copied })
    :collect(list, item, _, _) if item == variable and @settings.has(@attribute(copied)) =>
      @add(Fact { node: to, holder: :variable(list), copied: Copy { ..copied, form: :inside } })
    :passes(tested, level, otherwise) if tested == variable and copied.form != :inside => {
      if otherwise is some(side)
          and @survey.is_guard(@trace.graph_node(fact.node), @trace.graph_node(to), side) {
        @need(edit copied, level, is_guard: true)
      }

      copied.floor = better(copied.floor, @shown(copied, level))
    }
    :access(access) if access.outcome == :passed and access.values().has(:held(variable)) => @give(
      Store { node: fact.node, link: index, variable, attribute: access.attribute, copied },
      access,
    )
    :let_go(dropped) if dropped == variable => return []
    else => {}
  }

  if liveness.overwritten_by(operation) == variable { [] } else { [copied] }
}

// Returns what an attribute that was given the copy may have left of it, after one of `changes`.
fn left_in_attribute(copied: Copy, changes: [Change]) -> List<Copy> {
  changes.filter_map(change => match change {
    :at_least(floor) => Copy { ..copied, floor: better(copied.floor, floor) }
    :becomes(_) => none
  })
}

fn Finder.use(edit self, edit copied: Copy, usage: Usage) {
  claim @builds_on(old self)
    and @accounts_for(copied, old copied)
    and @has_needs_of(old copied, usage)

  // Handing on an optional setting isn't needing it.
  claim if usage == :hand_on and @is_setting(old copied) { identical(self, old self) }

  match usage {
    :need(level) => @need(edit copied, level)
    :hand_on | :whole if copied.form == :inside => {}
    :hand_on if @settings.has(@attribute(copied)) => copied.form = :handed_on
    :hand_on | :whole => @need(edit copied, :off)
  }
}

// The copy is given to a method or an attribute of some object.
fn Finder.give(edit self, take store: Store, access: Access) {
  claim @builds_on(old self)

  // Storing a copy that may be None needs it, unless the store is followed.
  claim if access.action is :write(_)
      and (old store).copied.form != :handed_on
      and not (old store).copied.floor.meets(:off) {
    @has_need((old store).copied.origin, :off) or @stores.has(old store)
  }

  is_ours = @trace.is_own(store.node, access)
  is_handed_on = store.copied.form == :handed_on
  if not is_ours and (is_handed_on or access.action is :call(_)) { return }

  // A generator or a task would store None at a time that isn't known.
  link = copy @trace.links[store.node][store.link]
  is_followed = access.action is :write(_)
    and link.effect.has(store.attribute)
    and not @class.setters.has(store.attribute)
    and not access.is_delayed
    and store.copied.form != :inside
  original = copy @attribute(store.copied)
  if not is_followed or not (is_handed_on or @replaced.has(original)) {
    return @need(edit store.copied, :off)
  }

  if store.attribute != original {
    @add(Fact { node: link.to, holder: :attribute(store.attribute), copied: store.copied })
    if not is_handed_on {
      @add(Fact { node: link.to, holder: :awaiting_replacement, copied: store.copied })
    }
  }

  @stores.push(store)
}

// `change` is what happens to the attribute.
fn Copy.after(self, change: Change) -> Copy {
  match change {
    :at_least(floor) if @is_current => Copy { ..self, floor: better(@floor, floor) }
    :at_least(_) => self
    :becomes(_) => Copy { ..self, is_current: false }
  }
}

fn Finder.shown(self, copied: Copy, level: Level) -> Level {
  @class.shown_by_test(@attribute(copied), level)
}

fn Finder.need(edit self, edit copied: Copy, level: Level, is_guard: Bool = false) {
  claim @builds_on(old self)
  claim copied == Copy { ..old copied, floor: better(old copied.floor, level) }
  claim is_guard or (old copied).floor.meets(level) or @has_need(copied.origin, level)

  if copied.floor.meets(level) { return }
  copied.floor = level
  attribute = copy @attribute(copied)
  checks_own_work = is_guard and @trace.origins[copied.origin].demand.follows_store
  is_new = @needs.add(Need { origin: copied.origin, level, checks_own_work })
  if not is_new or @class.is_provided_elsewhere(attribute) { return }

  var demand = copy @trace.origins[copied.origin].demand
  demand.needs[attribute] = level
  demand.follows_store = checks_own_work
  @trace.demands.push(demand)
}

// Whether no path may make the copy unless the attribute is this good.
fn Finder.is_needed(self, origin: Size, level: Level) -> Bool {
  claim result == @has_need(origin, level)

  @needs.any(need => need.origin == origin and need.level.meets(level) and not need.checks_own_work)
}

// What's needed of an attribute that holds a copy is needed of the original, which may hold one
// too.
fn Finder.pass_on_needs(edit self) {
  claim @builds_on(old self)

  var next = 0
  while next < @trace.demands.size {
    demand = copy @trace.demands[next]
    next += 1
    for attribute, level in demand.needs {
      var copies = copy @held.get((demand.node, :attribute(attribute))) else continue
      for edit copied in copies { @need(edit copied, level) }
    }
  }
}

// Testing a variable tests the attribute, if they're sure to have the same value.
fn Finder.add_tests(edit self) {
  for (node, holder), copies in @held {
    :variable(variable) = holder else continue
    for index in 0..@trace.links[node].size {
      :passes(tested, level, _) = @operation(node, @trace.links[node][index]) else continue
      attribute = copy @attribute(copies[0])
      if tested == variable
          and @other_levels(node, variable).is_empty()
          and copies.all(copied => copied.is_current and @attribute(copied) == attribute) {
        @trace.links[node][index].effect[attribute] = [:at_least(@shown(copies[0], level))]
      }
    }
  }
}

// Taking items out of a copy takes them out of the attribute, if that may still be the same
// container.
fn Finder.add_resizes(edit self) {
  for (node, holder), copies in @held {
    for index in 0..@trace.links[node].size {
      :access(access) = @operation(node, @trace.links[node][index]) else continue
      if holder != :variable(access.object) or access.action is not :call(_) { continue }
      resize = graph.resize_by(access.attribute) else continue
      for copied in copies {
        attribute = copy @attribute(copied)
        if copied.is_current and resize != :grow and @class.may_be_resized(attribute, resize) {
          @trace.links[node][index].effect[attribute] = [unchanged, :becomes(:empty)]
        }
      }
    }
  }
}

// A copy that's put back leaves its attribute as it was, and isn't a new value.
fn Finder.add_restores(edit self) {
  for store in @stores {
    if store.attribute != @attribute(store.copied) { continue }
    @trace.restores.push(Restore {
      attribute: store.attribute,
      from: @trace.origins[store.copied.origin].demand.node,
      to: @trace.links[store.node][store.link].to,
      change: :at_least(store.copied.floor),
    })

    copies = @held[(store.node, :variable(store.variable))]
    is_only_copy = copies.all(copied => @attribute(copied) == store.attribute)
    if is_only_copy and not @may_be_emptied(store.attribute) {
      changes = @other_levels(store.node, store.variable).map(level => Change.becomes(level))
      @trace.links[store.node][store.link].effect[store.attribute] = changes
    }
  }
}

// A copy of a container is the same container, so a method that uses either may empty both.
fn Finder.may_be_emptied(self, attribute: Str) -> Bool {
  @class.may_be_false(attribute)
    and @trace.demands.any(demand => level_of(demand.needs, attribute).meets(:off))
}

// A copy that goes to another attribute may be None, unless the original was sure to be set. That
// can make further copies unsure, so this repeats until it finds no more.
fn Finder.add_nones(edit self) {
  // **Such a copy is only taken to be set if it's sure to be.**
  claim every store in @stores {
    @restores(store) or @may_store_none(store) or @is_sure(store.copied)
  }

  var sure = @stores.filter(store => store.attribute != @attribute(store.copied))
  loop {
    invariant every store in @stores {
      @restores(store) or @may_store_none(store) or sure.has(store)
    }

    unsure = @take_unsure(edit sure)
    if unsure.is_empty() { return }
    for done, store in unsure {
      invariant every other in @stores {
        @restores(other) or @may_store_none(other) or sure.has(other) or unsure[done..].has(other)
      }

      @trace.links[store.node][store.link].effect[store.attribute].push_unique(:becomes(:null))
    }
  }
}

// Removes the stores whose copy may be None, and returns them.
fn Finder.take_unsure(self, edit stores: List<Store>) -> List<Store> {
  claim every store in old stores { stores.has(store) or result.has(store) }
  claim every store in stores { @is_sure(store.copied) }

  var known = Map<Text, List<Level>>(), unsure = List<Store>()
  for store in replace(edit stores, []) {
    if @may_be_none(store.copied, edit known) { unsure.push(store) } else { stores.push(store) }
  }

  unsure
}

// `known` keeps the answers of `sure_levels`.
fn Finder.may_be_none(self, copied: Copy, edit known: Map<Text, List<Level>>) -> Bool {
  proved require every attribute, sure in known { @are_sure(attribute, sure) }
  claim every attribute, sure in known { @are_sure(attribute, sure) }
  claim result or @is_sure(copied)

  if copied.floor.meets(:off) or @is_needed(copied.origin, :off) { return false }

  attribute = @attribute(copied)
  sure = known.get_or_insert_by(attribute, () => @sure_levels(attribute))
  not sure[@trace.origins[copied.origin].demand.node].meets(:off)
}

// What's guaranteed of an attribute at each node, if the method's needs were met.
fn Finder.sure_levels(self, attribute: Str) -> List<Level> {
  claim @are_sure(attribute, result)

  changes = @trace.changes_at(attribute)
  var start = Level.missing
  for demand in @trace.demands {
    invariant is_called_for(@trace, attribute, start)

    start = better(start, required_before(changes[demand.node], level_of(demand.needs, attribute)))
  }

  changes.map(made => guaranteed(made, start))
}

// Any copy that's returned without being needed is of an optional setting.
fn Finder.add_results(edit self) {
  for (node, holder), copies in @held {
    if holder != :variable(graph.result_variable)
        or @trace.graph_node(node) != Outcome.passed.node() {
      continue
    }

    for copied in copies {
      if copied.form != :inside and not copied.floor.meets(:off) {
        @trace.handed_back.push_unique(copy @attribute(copied))
      }
    }
  }
}

// The levels that a variable may have where it doesn't hold a copy.
fn Finder.other_levels(self, node: Size, variable: Variable) -> List<Level> {
  @survey.values.range_apart_from_copies(@trace.graph_node(node), variable).levels
}
