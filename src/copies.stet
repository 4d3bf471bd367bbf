// Follows the copies that a method makes of its object's attributes, as in `old = self.target`.
// Making one only needs the attribute to exist. What's done with it may need more, and that's
// needed of the attribute as it was when it was copied.
import ./flow
import ./graph { Access, Operation, Variable }
import ./levels { Change, Level, better, guaranteed, required_before, unchanged }
import ./liveness
import ./program { Class }
import ./suggest { level_of }
import ./trace { Demand, Link, Restore, Survey, Trace }

// A copy, as it is on some path.
type Copy {
  origin: Size,             // Its place in the trace's `origins`
  floor: Level = :null,     // What it's been tested for, or needed at
  is_current: Bool = true,  // The attribute still has this value.
}

type Holder =
  | variable(Variable)
  | attribute(Text)
  // It's been stored in another attribute, which needs it unless the original gets replaced.
  | awaiting_replacement

// That a copy may be held at a node of the trace.
type Fact { node: Size, holder: Holder, copied: Copy }

// `is_guard` is set if the method refuses to go on without it.
type Need { origin: Size, level: Level, is_guard: Bool }

// One of the links that leave a node gives a copy to an attribute.
type Store { node: Size, link: Size, variable: Variable, attribute: Text, copied: Copy }

type Finder {
  class: read Class,
  survey: read Survey,
  trace: Trace,
  replaced: Set<Text> = Set(),                 // The attributes that some path gives a new value
  demanded: Map<(Size, Text), Level> = Map(),  // What each node needs of each attribute
  facts: Set<Fact> = Set(),
  held: Map<(Size, Variable), List<Copy>> = Map(),  // The facts about variables, by node
  needs: Set<Need> = Set(),
  stores: List<Store> = [],
}

// Adds what a method does through copies to its trace.
pub fn add_to(take followed: Trace, survey: Survey, class: Class) -> Trace {
  if followed.origins.is_empty() { return followed }

  var finder = Finder { class, survey, trace: followed }
  finder.index_trace()
  finder.spread()
  finder.add_demands()
  finder.add_tests()
  finder.add_restores()
  finder.add_nones()
  finder.trace
}

fn Finder.attribute(self, copied: Copy) -> Str { @trace.origins[copied.origin].demand.site.name }

fn Finder.graph_node(self, node: Size) -> graph.Node { @trace.nodes.key_at(node).0 }

fn Finder.operation(self, node: Size, link: Link) -> read Operation {
  @survey.paths.edges[@graph_node(node)][link.edge].operation
}

fn Finder.index_trace(edit self) {
  for links in @trace.links {
    for link in links {
      for attribute, changes in link.effect {
        if changes.any(change => change is :becomes(_)) { @replaced.add(attribute) }
      }
    }
  }

  for demand in @trace.demands {
    for attribute, level in demand.needs { @demanded[(demand.node, attribute)] = level }
  }
}

fn Finder.spread(edit self) {
  for origin in 0..@trace.origins.size {
    made = copy @trace.origins[origin]
    @add(Fact { node: made.next, holder: :variable(made.variable), copied: Copy { origin } })
  }

  var next = 0
  while next < @facts.size {
    var fact = copy @facts.key_at(next)
    next += 1
    if @needed_at(fact.node, fact.holder) is some(level) { @need(edit fact.copied, level) }
    for index in 0..@trace.links[fact.node].size { @carry(fact, index) }
  }
}

fn Finder.add(edit self, fact: Fact) {
  match fact.holder {
    :variable(variable) => {
      if @survey.values.is_live(@graph_node(fact.node), variable) and @facts.add(fact) {
        @held.get_or_insert((fact.node, variable), []).push(fact.copied)
      }
    }
    :attribute(_) => @facts.add(fact)
    :awaiting_replacement => if fact.copied.is_current { @facts.add(fact) }
  }
}

fn Finder.needed_at(self, node: Size, holder: Holder) -> Level? {
  match holder {
    :variable(_) => none
    :attribute(name) => @demanded.get((node, name))
    :awaiting_replacement => {
      has_returned = [graph.Outcome.passed, :failed].any(end => end.node() == @graph_node(node))
      if has_returned { :off } else { none }
    }
  }
}

// Takes a fact across one of the links that leave its node.
fn Finder.carry(edit self, fact: Fact, index: Size) {
  link = copy @trace.links[fact.node][index]
  kept: List<Copy> = match fact.holder {
    :variable(variable) => @carry_variable(fact, variable, index)
    :attribute(name) => @carry_attribute(fact, name, link)
    :awaiting_replacement => [fact.copied]
  }

  changes = copy link.effect.get(@attribute(fact.copied)) else [unchanged]
  for copied in kept {
    for change in changes {
      @add(Fact { ..fact, node: link.to, copied: copied.after(change) })
    }
  }
}

// Returns what the variable has left of the copy.
fn Finder.carry_variable(edit self, fact: Fact, variable: Variable, index: Size) -> List<Copy> {
  to = copy @trace.links[fact.node][index].to
  operation = copy @operation(fact.node, @trace.links[fact.node][index])
  var copied = copy fact.copied
  match operation {
    :assign(other, :held(source)) if source == variable =>
      @add(Fact { node: to, holder: :variable(other), copied })
    :use(used, level) if used == variable => @need(edit copied, level)
    :passes(tested, level, otherwise) if tested == variable => {
      if otherwise is some(side) and @survey.is_guard(@graph_node(to), side) {
        @need(edit copied, level, is_guard: true)
      }

      copied.floor = better(copied.floor, @shown(copied, level))
    }
    :access(access) if access.action == :write(:held(variable)) and access.outcome == :passed =>
      @store(
        Store { node: fact.node, link: index, variable, attribute: access.attribute, copied },
        access,
      )
    :let_go(dropped) if dropped == variable => return []
    else => {}
  }

  if liveness.overwritten_by(operation) == variable { [] } else { [copied] }
}

// Returns what the attribute that was given the copy may have left of it.
fn Finder.carry_attribute(edit self, fact: Fact, name: Str, link: Link) -> List<Copy> {
  if @operation(fact.node, link) is :access(access)
      and access.attribute == name
      and access.action is :keep(keep) {
    @add(Fact { ..fact, node: link.to, holder: :variable(copy keep.result) })
  }

  (link.effect.get(name) else [unchanged]).filter_map(change => match change {
    :at_least(floor) => Copy { ..fact.copied, floor: better(fact.copied.floor, floor) }
    :becomes(_) => none
  })
}

fn Finder.store(edit self, take store: Store, access: Access) {
  link = copy @trace.links[store.node][store.link]
  original = copy @attribute(store.copied)

  // A generator or a task would store None at a time that isn't known.
  is_followed = link.effect.has(store.attribute)
    and not @class.setters.has(store.attribute)
    and not access.is_delayed
  if not is_followed or not @replaced.has(original) { return @need(edit store.copied, :off) }

  if store.attribute != original {
    @add(Fact { node: link.to, holder: :attribute(store.attribute), copied: store.copied })
    @add(Fact { node: link.to, holder: :awaiting_replacement, copied: store.copied })
  }

  @stores.push(store)
}

// `change` is what happens to the attribute.
fn Copy.after(self, change: Change) -> Copy {
  match change {
    :at_least(floor) if @is_current => Copy { ..self, floor: better(@floor, floor) }
    :at_least(_) => self
    :becomes(_) => Copy { ..self, is_current: false }
  }
}

fn Finder.shown(self, copied: Copy, level: Level) -> Level {
  @class.shown_by_test(@attribute(copied), level)
}

fn Finder.need(edit self, edit copied: Copy, level: Level, is_guard: Bool = false) {
  if copied.floor.meets(level) { return }
  @needs.add(Need { origin: copied.origin, level, is_guard })
  copied.floor = level
}

fn Finder.add_demands(edit self) {
  for need in @needs {
    read = @trace.origins[need.origin].demand
    if @class.is_provided_elsewhere(read.site.name) { continue }
    @trace.demands.push(Demand {
      ..read,
      needs: Map.of_pairs([(read.site.name, need.level)]),
      follows_store: read.follows_store and need.is_guard,
    })
  }
}

// Testing a variable tests the attribute, if they're sure to have the same value.
fn Finder.add_tests(edit self) {
  for (node, variable), copies in @held {
    for index in 0..@trace.links[node].size {
      :passes(tested, level, _) = @operation(node, @trace.links[node][index]) else continue
      attribute = copy @attribute(copies[0])
      if tested == variable
          and @other_levels(node, variable).is_empty()
          and copies.all(copied => copied.is_current and @attribute(copied) == attribute) {
        @trace.links[node][index].effect[attribute] = [:at_least(@shown(copies[0], level))]
      }
    }
  }
}

// A copy that's put back leaves its attribute as it was, and isn't a new value.
fn Finder.add_restores(edit self) {
  for store in @stores {
    if store.attribute != @attribute(store.copied) { continue }
    @trace.restores.push(Restore {
      attribute: store.attribute,
      from: @trace.origins[store.copied.origin].demand.node,
      to: @trace.links[store.node][store.link].to,
      change: :at_least(store.copied.floor),
    })

    if @held[(store.node, store.variable)].all(copied => @attribute(copied) == store.attribute) {
      changes = @other_levels(store.node, store.variable).map(level => Change.becomes(level))
      @trace.links[store.node][store.link].effect[store.attribute] = changes
    }
  }
}

// A copy that goes to another attribute may be None, unless the original was sure to be set. That
// can make further copies unsure, so this repeats until it finds no more.
fn Finder.add_nones(edit self) {
  var sure = @stores.filter(store => store.attribute != @attribute(store.copied))
  loop {
    var known = Map<Text, List<Level>>(), unsure = List<Store>()
    for store in replace(edit sure, []) {
      if @may_be_none(store.copied, edit known) { unsure.push(store) } else { sure.push(store) }
    }

    if unsure.is_empty() { return }
    for store in unsure {
      @trace.links[store.node][store.link].effect[store.attribute].push_unique(:becomes(:null))
    }
  }
}

// `known` keeps the answers of `sure_levels`.
fn Finder.may_be_none(self, copied: Copy, edit known: Map<Text, List<Level>>) -> Bool {
  if copied.floor.meets(:off) or @needs.any(need => need.origin == copied.origin) { return false }

  attribute = @attribute(copied)
  sure = known.get_or_insert_by(attribute, () => @sure_levels(attribute))
  not sure[@trace.origins[copied.origin].demand.node].meets(:off)
}

// What's guaranteed of an attribute at each node, if the method's needs were met.
fn Finder.sure_levels(self, attribute: Str) -> List<Level> {
  changes = flow.changes_at(@trace.arcs(attribute))
  var start = Level.missing
  for demand in @trace.demands {
    start = better(start, required_before(changes[demand.node], level_of(demand.needs, attribute)))
  }

  changes.map(made => guaranteed(made, start))
}

// The levels that a variable may have where it doesn't hold a copy.
fn Finder.other_levels(self, node: Size, variable: Variable) -> List<Level> {
  @survey.values.range_apart_from_copies(@graph_node(node), variable).levels
}
