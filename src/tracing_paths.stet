// What the paths through a trace do to each attribute.
part of tracing

// Whether one step from a node may go to `arc.to`, and make that change to the attribute.
pub spec fn Trace.has_arc(self, attribute: Str, from: Int, arc: Arc) -> Bool {
  0 <= from < @links.size
    and (any link in @links[from] {
      link.to == arc.to and changes_to(link.effect, attribute).has(arc.change)
    } or any restore in @restores { restores(restore, attribute, from, arc) })
}

spec fn restores(restore: Restore, attribute: Str, from: Int, arc: Arc) -> Bool {
  restore.attribute == attribute
    and restore.from == from
    and restore.to == arc.to
    and restore.change == arc.change
}

// Whether `path` is a chain of such steps that leads from the trace's start to `end`.
pub spec fn Trace.leads_to(self, attribute: Str, path: [Arc], end: Int) -> Bool {
  last = path.last() else return end == 0 and @links.size > 0
  earlier = path[..path.size - 1]
  from = end_of(earlier)
  end == last.to and @has_arc(attribute, from, last) and @leads_to(attribute, earlier, from)
}

// Whether some path from the start to a node, however long, makes this change to the attribute.
pub spec fn Trace.may_make(self, attribute: Str, node: Int, change: Change) -> Bool {
  opaque
  any route: Route {
    @leads_to(attribute, route.arcs, node) and change_of(route.arcs) == change
  }
}

// So what's claimed of each change that may be made holds of each path, taken a step at a time.
pub proof fn is_made_by(trace: Trace, attribute: Str, route: Route, end: Int) {
  require trace.leads_to(attribute, route.arcs, end)

  claim trace.may_make(attribute, end, change_of(route.arcs))
  claim every start: Level {
    change_of(route.arcs).apply(start) == flow.level_after(route.arcs, start)
  }

  prove every start: Level {
    change_of(route.arcs).apply(start) == flow.level_after(route.arcs, start)
  } by {
    flow.change_sums_up_path(route.arcs, start)
  }
}

// Whether `changes` has just what the paths to a node do to the attribute.
pub spec fn Trace.is_summed_up_by(self, attribute: Str, node: Int, changes: [Change]) -> Bool {
  every change: Change { changes.has(change) == @may_make(attribute, node, change) }
}

// Returns the changes for each node.
pub fn Trace.changes_at(self, attribute: Str) -> List<List<Change>> {
  claim result.size == @links.size
  claim every node, changes in result { @is_summed_up_by(attribute, node, changes) }

  arcs = @arcs(attribute)
  proof have_the_same_paths(self, attribute, arcs)
  flow.changes_at(arcs)
}

spec fn Trace.is_drawn_by(self, attribute: Str, arcs: [List<Arc>]) -> Bool {
  arcs.size == @links.size and every from in 0..arcs.size {
    every arc: Arc { arcs[from].has(arc) == @has_arc(attribute, from, arc) }
  }
}

// The trace as it affects one attribute.
fn Trace.arcs(self, attribute: Str) -> List<List<Arc>> {
  claim @is_drawn_by(attribute, result)

  var found = @links.map(links => arcs_of(links, attribute))
  for done, restore in @restores {
    invariant every from in 0..found.size {
      every arc: Arc {
        found[from].has(arc)
          == (any link in @links[from] {
            link.to == arc.to and changes_to(link.effect, attribute).has(arc.change)
          } or any earlier in @restores[..done] { restores(earlier, attribute, from, arc) })
      }
    }

    if restore.attribute == attribute {
      found[restore.from].push(Arc { to: restore.to, change: restore.change })
    }
  }

  found
}

fn arcs_of(links: [Link], attribute: Str) -> List<Arc> {
  claim every arc: Arc {
    result.has(arc) == any link in links {
      link.to == arc.to and changes_to(link.effect, attribute).has(arc.change)
    }
  }

  var arcs = List<Arc>()
  for link in links {
    if link.effect.get(attribute) is some(changes) {
      for change in changes { arcs.push(Arc { to: link.to, change }) }
    } else {
      arcs.push(Arc { to: link.to, change: unchanged })
    }
  }

  arcs
}

proof fn have_the_same_paths(trace: Trace, attribute: Str, arcs: [List<Arc>]) {
  require trace.is_drawn_by(attribute, arcs)

  claim every node in 0..arcs.size {
    every change: Change {
      flow.some_path_makes(arcs, node, change) == trace.may_make(attribute, node, change)
    }
  }

  prove every node in 0..arcs.size {
    every route: Route {
      flow.leads_to(arcs, route.arcs, node) == trace.leads_to(attribute, route.arcs, node)
    }
  } by {
    is_a_path_of_both(trace, attribute, arcs, route.arcs, node)
  }
}

proof fn is_a_path_of_both(trace: Trace, attribute: Str, arcs: [List<Arc>], path: [Arc], end: Int) {
  require trace.is_drawn_by(attribute, arcs)

  claim flow.leads_to(arcs, path, end) == trace.leads_to(attribute, path, end)

  if path.size > 0 {
    earlier = path[..path.size - 1]
    is_a_path_of_both(trace, attribute, arcs, earlier, end_of(earlier))
  }
}

pub spec fn Trace.leaves_alone(self, attribute: Str) -> Bool {
  every links in @links {
    every link in links { not link.effect.has(attribute) }
  } and every restore in @restores { restore.attribute != attribute }
}

// The attributes that the trace changes or needs.
pub fn Trace.attributes(self) -> Set<Text> {
  claim every attribute: Text {
    result.has(attribute)
      or (@leaves_alone(attribute) and every demand in @demands { not demand.needs.has(attribute) })
  }

  var names = Set<Text>()
  for links in @links {
    for link in links { add_keys(edit names, link.effect) }
  }

  for demand in @demands { add_keys(edit names, demand.needs) }
  for restore in @restores { names.add(restore.attribute) }
  names
}

pub fn add_keys<V>(edit names: Set<Text>, map: Map<Text, V>) {
  claim every name: Text { names.has(name) == ((old names).has(name) or map.has(name)) }

  for name, _ in map { names.add(name) }
}

pub proof fn no_path_changes(trace: Trace, attribute: Str) {
  require trace.leaves_alone(attribute)

  claim every node: Int {
    every change: Change {
      if trace.may_make(attribute, node, change) { change == unchanged }
    }
  }

  prove every node: Int {
    every route: Route {
      if trace.leads_to(attribute, route.arcs, node) { change_of(route.arcs) == unchanged }
    }
  } by {
    changes_nothing(trace, attribute, route.arcs, node)
  }
}

proof fn changes_nothing(trace: Trace, attribute: Str, path: [Arc], end: Int) {
  require trace.leaves_alone(attribute), trace.leads_to(attribute, path, end)

  claim change_of(path) == unchanged

  if path.size > 0 {
    earlier = path[..path.size - 1]
    changes_nothing(trace, attribute, earlier, end_of(earlier))
  }
}
