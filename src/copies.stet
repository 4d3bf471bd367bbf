// Follows the copies that a method makes of its object's attributes, as in `old = self.target`.
// Making one only needs the attribute to exist. What's done with it may need more, and that's
// needed of the attribute as it was when it was copied.
import ./graph { Operation, Variable }
import ./levels { Change, Level, better, unchanged }
import ./liveness
import ./program { Class }
import ./trace { Demand, Link, Survey, Trace }

// A copy, as it is on some path.
type Copy {
  origin: Size,             // Its place in the trace's `origins`
  floor: Level = :null,     // What it's been tested for, or needed at
  is_current: Bool = true,  // The attribute still has this value.
}

// That a variable may hold a copy at a node of the trace.
type Fact { node: Size, variable: Variable, copied: Copy }

// `is_guard` is set if the method refuses to go on without it.
type Need { origin: Size, level: Level, is_guard: Bool }

type Finder {
  class: read Class,
  survey: read Survey,
  trace: Trace,
  facts: Set<Fact> = Set(),
  needs: Set<Need> = Set(),
}

// Adds what a method does through copies to its trace.
pub fn add_to(take followed: Trace, survey: Survey, class: Class) -> Trace {
  var finder = Finder { class, survey, trace: followed }
  finder.spread()
  finder.add_demands()
  finder.add_tests()
  finder.trace
}

fn Finder.attribute(self, copied: Copy) -> Str { @trace.origins[copied.origin].demand.site.name }

fn Finder.graph_node(self, node: Size) -> graph.Node { @trace.nodes.key_at(node).0 }

fn Finder.operation(self, node: Size, link: Link) -> read Operation {
  @survey.paths.edges[@graph_node(node)][link.edge].operation
}

fn Finder.spread(edit self) {
  for origin in 0..@trace.origins.size {
    made = copy @trace.origins[origin]
    @add(Fact { node: made.next, variable: made.variable, copied: Copy { origin } })
  }

  var next = 0
  while next < @facts.size {
    fact = copy @facts.key_at(next)
    next += 1
    for link in copy @trace.links[fact.node] { @carry(fact, link) }
  }
}

fn Finder.add(edit self, fact: Fact) {
  if @survey.values.is_live(@graph_node(fact.node), fact.variable) { @facts.add(fact) }
}

fn Finder.carry(edit self, fact: Fact, link: Link) {
  operation = copy @operation(fact.node, link)
  var moved = Fact { ..fact, node: link.to }
  match operation {
    :assign(variable, :held(source)) if source == fact.variable => @add(Fact { ..moved, variable })
    :use(variable, level) if variable == fact.variable => @need(edit moved.copied, level)
    :passes(variable, level, otherwise) if variable == fact.variable => {
      if otherwise is some(side) and @survey.is_guard(@graph_node(link.to), side) {
        @need(edit moved.copied, level, is_guard: true)
      }

      moved.copied.floor = better(moved.copied.floor, @shown(fact.copied, level))
    }
    :let_go(variable) if variable == fact.variable => return
    else => {}
  }

  if liveness.overwritten_by(operation) == fact.variable { return }
  for change in copy link.effect.get(@attribute(fact.copied)) else [unchanged] {
    @add(Fact { ..moved, copied: moved.copied.after(change) })
  }
}

// `change` is what happens to the attribute.
fn Copy.after(self, change: Change) -> Copy {
  match change {
    :at_least(floor) if @is_current => Copy { ..self, floor: better(@floor, floor) }
    :at_least(_) => self
    :becomes(_) => Copy { ..self, is_current: false }
  }
}

fn Finder.shown(self, copied: Copy, level: Level) -> Level {
  @class.shown_by_test(@attribute(copied), level)
}

fn Finder.need(edit self, edit copied: Copy, level: Level, is_guard: Bool = false) {
  if copied.floor.meets(level) { return }
  @needs.add(Need { origin: copied.origin, level, is_guard })
  copied.floor = level
}

fn Finder.add_demands(edit self) {
  for need in @needs {
    read = @trace.origins[need.origin].demand
    if @class.is_provided_elsewhere(read.site.name) { continue }
    @trace.demands.push(Demand {
      ..read,
      needs: Map.of_pairs([(read.site.name, need.level)]),
      follows_store: read.follows_store and need.is_guard,
    })
  }
}

// Testing a variable tests the attribute, if they're sure to have the same value.
fn Finder.add_tests(edit self) {
  var held = Map<(Size, Variable), List<Copy>>()
  for fact in @facts {
    held.get_or_insert((fact.node, fact.variable), []).push(fact.copied)
  }

  for (node, variable), copies in held {
    for index in 0..@trace.links[node].size {
      :passes(tested, level, _) = @operation(node, @trace.links[node][index]) else continue
      attribute = copy @attribute(copies[0])
      if tested == variable
          and @other_levels(node, variable).is_empty()
          and copies.all(copied => copied.is_current and @attribute(copied) == attribute) {
        @trace.links[node][index].effect[attribute] = [:at_least(@shown(copies[0], level))]
      }
    }
  }
}

// The levels that a variable may have where it doesn't hold a copy.
fn Finder.other_levels(self, node: Size, variable: Variable) -> List<Level> {
  @survey.values.range_apart_from_copies(@graph_node(node), variable).levels
}
