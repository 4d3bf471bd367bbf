// What's claimed of copies, and the terms for proving it.
part of copies

// That a variable holds a copy at a node of the trace.
pub spec data Stop { node: Size, variable: Variable }
pub spec data Trail { stops: List<Stop> }

// The paths of one method. Following its copies doesn't change them.
pub spec data Scene {
  nodes: Set<(Node, Holders)>,
  links: List<List<Link>>,
  origins: List<Origin>,
  survey: Survey,
  settings: Set<Text>,
}

pub spec fn scene_of(trace: Trace, survey: Survey, settings: Set<Text>) -> Scene {
  Scene { nodes: trace.nodes, links: trace.links, origins: trace.origins, survey, settings }
}

// A variable that isn't live is never read again, so what it holds doesn't matter.
spec fn Scene.is_live(self, stop: Stop) -> Bool {
  stop.node < @nodes.size and @survey.values.keeps(@nodes.key_at(stop.node).0, stop.variable)
}

// Whether a link gives the variable at one stop what the variable at another had, without testing
// it.
spec fn Scene.moves(self, from: Stop, link: Link, to: Stop) -> Bool {
  if from.node >= @nodes.size { return false }
  edges = @survey.paths.edges.get(@nodes.key_at(from.node).0) else return false
  edge = edges.get(link.edge) else return false
  to.node == link.to and @is_live(to) and passes_on(edge.operation, from.variable, to.variable)
}

// Whether it may do so without showing the attribute to be at `level` either.
spec fn Scene.carries(
  self,
  attribute: Str,
  level: Level,
  from: Stop,
  link: Link,
  to: Stop,
) -> Bool {
  @moves(from, link, to) and any change in changes_to(link.effect, attribute) {
    not (change is :at_least(floor) and floor.meets(level))
  }
}

spec fn passes_on(operation: Operation, from: Variable, to: Variable) -> Bool {
  match operation {
    :assign(variable, value) => if to == variable { value == :held(from) } else { to == from }
    :passes(variable, _, _) | :let_go(variable) => to == from and variable != from
    else => to == from and liveness.overwritten_by(operation) != from
  }
}

// Whether a copy may go through each stop in turn, from where it's made, without being tested.
pub spec fn Scene.is_untested(self, origin: Origin, level: Level, stops: [Stop]) -> Bool {
  last = stops.last() else return false
  earlier = stops[..stops.size - 1]
  from = earlier.last()
    else return last.node == origin.next and last.variable == origin.variable and @is_live(last)
  @is_untested(origin, level, earlier)
    and from.node < @links.size
    and any link in @links[from.node] { @carries(origin.demand.site.name, level, from, link, last) }
}

// Whether the code at a stop can't take a copy of the attribute that's below `level`.
pub spec fn Scene.uses(self, attribute: Str, level: Level, stop: Stop) -> Bool {
  stop.node < @nodes.size
    and @survey.paths.usages.get(@nodes.key_at(stop.node).0) is some(usages)
    and any used in usages {
      used.0 == stop.variable and level_for(used.1, @settings.has(attribute)).meets(level)
    }
}

spec fn level_for(usage: Usage, is_setting: Bool) -> Level {
  match usage {
    :need(level) => level
    :whole => :off
    :hand_on => if is_setting { :null } else { :off }
  }
}

// Whether the attribute has to be this good where it's copied, whatever the method has stored in
// it.
pub spec fn is_demanded(demands: [Demand], origin: Origin, level: Level) -> Bool {
  any demand in demands {
    demand.node == origin.demand.node
      and level_of(demand.needs, origin.demand.site.name).meets(level)
      and not demand.follows_store
  }
}

// Whether a copy can't be None: it's been tested or needed, or every path to where it's made leaves
// the attribute set, given something that the method needs anyway.
spec fn Finder.is_sure(self, copied: Copy) -> Bool {
  copied.floor.meets(:off)
    or @has_need(copied.origin, :off)
    or (@trace.origins.get(copied.origin) is some(origin) and any start: Level {
      is_called_for(@trace, origin.demand.site.name, start)
        and @leaves(origin.demand.site.name, start, origin.demand.node, :off)
    })
}

// Whether every path to a node leaves the attribute at `level`, if it began at `start`.
spec fn Finder.leaves(self, attribute: Str, start: Level, node: Int, level: Level) -> Bool {
  every change: Change {
    if @trace.may_make(attribute, node, change) { change.apply(start).meets(level) }
  }
}

spec fn Finder.are_sure(self, attribute: Str, sure: [Level]) -> Bool {
  any start: Level {
    is_called_for(@trace, attribute, start)
      and every node, level in sure { @leaves(attribute, start, node, level) }
  }
}

spec fn Finder.restores(self, store: Store) -> Bool {
  @trace.origins.get(store.copied.origin) is some(origin)
    and origin.demand.site.name == store.attribute
}

spec fn Finder.may_store_none(self, store: Store) -> Bool {
  links = @trace.links.get(store.node) else return false
  links.get(store.link) is some(link)
    and changes_to(link.effect, store.attribute).has(:becomes(:null))
}

// The rest is what holds while a Finder works.

spec fn Finder.scene(self) -> Scene { scene_of(@trace, @survey, @settings) }

spec fn Finder.is_setting(self, copied: Copy) -> Bool {
  @trace.origins.get(copied.origin) is some(origin) and @settings.has(origin.demand.site.name)
}

spec fn Finder.has_need(self, origin: Size, level: Level) -> Bool {
  any need in @needs {
    need.origin == origin and need.level.meets(level) and not need.checks_own_work
  }
}

// Whether each need has been passed on to the trace.
spec fn Finder.has_demands(self) -> Bool {
  every need in @needs {
    need.origin < @trace.origins.size
      and (need.checks_own_work
        or @class.is_provided_elsewhere(@trace.origins[need.origin].demand.site.name)
        or is_demanded(@trace.demands, @trace.origins[need.origin], need.level))
  }
}

// Whether it has only added to what it had found.
spec fn Finder.builds_on(self, earlier: Finder) -> Bool {
  identical(@scene(), earlier.scene())
    and identical(@class, earlier.class)
    and (@has_demands() or not earlier.has_demands())
    and every need in earlier.needs { @needs.has(need) }
    and earlier.trace.demands.is_prefix_of(@trace.demands)
    and earlier.facts.keys().is_prefix_of(@facts.keys())
}

spec fn Finder.has_noted(self, fact: Fact) -> Bool {
  :variable(variable) = fact.holder else return true
  not @scene().is_live(Stop { node: fact.node, variable }) or @facts.has(fact)
}

spec fn Copy.may_be_below(self, level: Level) -> Bool {
  @form != :inside and not @floor.meets(level)
}

// Whether a copy that may be below `level` is known to get to a stop, or else is needed anyway.
spec fn Finder.tracks(self, origin: Size, level: Level, stop: Stop) -> Bool {
  @has_need(origin, level) or any fact in @facts {
    fact.node == stop.node
      and fact.holder == :variable(stop.variable)
      and fact.copied.origin == origin
      and fact.copied.may_be_below(level)
  }
}

spec fn Finder.has_carried(self, fact: Fact, link: Link) -> Bool {
  :variable(variable) = fact.holder else return true
  origin = @trace.origins.get(fact.copied.origin) else return true
  every level: Level {
    every to: Stop {
      if fact.copied.may_be_below(level)
          and @scene()
            .carries(origin.demand.site.name, level, Stop { node: fact.node, variable }, link, to) {
        @tracks(fact.copied.origin, level, to)
      }
    }
  }
}

// Whether a copy only counts as better than it did because it's now needed to be.
spec fn Finder.accounts_for(self, copied: Copy, earlier: Copy) -> Bool {
  copied.origin == earlier.origin and every level: Level {
    if earlier.may_be_below(level) {
      copied.may_be_below(level) or @has_need(copied.origin, level)
    }
  }
}

spec fn Finder.has_needs_of(self, copied: Copy, usage: Usage) -> Bool {
  needed = level_for(usage, @is_setting(copied))
  every level: Level {
    if level.meets(:off) and needed.meets(level) and copied.may_be_below(level) {
      @has_need(copied.origin, level)
    }
  }
}

spec fn Finder.has_used(self, fact: Fact) -> Bool {
  :variable(variable) = fact.holder else return true
  origin = @trace.origins.get(fact.copied.origin) else return true
  every level: Level {
    if level.meets(:off)
        and fact.copied.may_be_below(level)
        and @scene().uses(origin.demand.site.name, level, Stop { node: fact.node, variable }) {
      @has_need(fact.copied.origin, level)
    }
  }
}

spec fn Finder.has_followed(self, fact: Fact) -> Bool {
  @has_used(fact)
    and (fact.node >= @trace.links.size
      or every link in @trace.links[fact.node] { @has_carried(fact, link) })
}

spec fn Finder.has_started(self, origin: Size) -> Bool {
  made = @trace.origins.get(origin) else return true
  start = Stop { node: made.next, variable: made.variable }
  not @scene().is_live(start)
    or every level: Level { not level.meets(:off) or @tracks(origin, level, start) }
}

spec fn Finder.has_spread(self) -> Bool {
  every origin in 0..@trace.origins.size { @has_started(origin) }
    and every fact in @facts { @has_followed(fact) }
}

// By induction on the trail, the copy is tracked to its end.
proof fn tracks_to_the_end(finder: Finder, origin: Size, level: Level, stops: [Stop]) {
  require finder.has_spread(), origin < finder.trace.origins.size, level.meets(:off)
  require finder.scene().is_untested(finder.trace.origins[origin], level, stops)

  claim stops.size > 0 and finder.tracks(origin, level, stops[stops.size - 1])

  if stops.size > 1 {
    tracks_to_the_end(finder, origin, level, stops[..stops.size - 1])
  }
}

// **A copy that some path uses untested is needed where it's made.** `class` is the object's.
pub spec fn Scene.has_no_need_dropped(self, class: Class, demands: [Demand]) -> Bool {
  every origin in @origins {
    attribute = origin.demand.site.name
    every level: Level {
      every trail: Trail {
        if level.meets(:off)
            and @is_untested(origin, level, trail.stops)
            and trail.stops.last() is some(end)
            and @uses(attribute, level, end) {
          class.is_provided_elsewhere(attribute) or is_demanded(demands, origin, level)
        }
      }
    }
  }
}

proof fn no_need_is_dropped(finder: Finder) {
  require finder.has_spread(), finder.has_demands()

  claim finder.scene().has_no_need_dropped(finder.class, finder.trace.demands)

  prove every index, origin in finder.trace.origins {
    every level: Level {
      every trail: Trail {
        if level.meets(:off)
            and finder.scene().is_untested(origin, level, trail.stops)
            and trail.stops.last() is some(end)
            and finder.scene().uses(origin.demand.site.name, level, end) {
          finder.has_need(index, level)
        }
      }
    }
  } by {
    tracks_to_the_end(finder, index, level, trail.stops)
  }
}
