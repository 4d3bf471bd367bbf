// Follows one attribute along every path through a graph. `graph[node]` lists the arcs that leave
// a node, and every path starts at node 0.
import ./levels { Change, Level, unchanged }

pub data Arc { to: Size, change: Change }

pub spec fn end_of(path: [Arc]) -> Size {
  if path.last() is some(arc) { arc.to } else { 0 }
}

// Whether `path` is a chain of the graph's arcs that leads from node 0 to `end`.
pub spec fn leads_to(graph: [List<Arc>], path: [Arc], end: Int) -> Bool {
  last = path.last() else return end == 0 and graph.size > 0
  earlier = path[..path.size - 1]
  from = end_of(earlier)
  end == last.to and from < graph.size and graph[from].has(last) and leads_to(graph, earlier, from)
}

// The attribute's level after taking each arc of `path` in turn.
pub spec fn level_after(path: [Arc], start: Level) -> Level {
  last = path.last() else return start
  last.change.apply(level_after(path[..path.size - 1], start))
}

// The one change that a whole path makes.
pub spec fn change_of(path: [Arc]) -> Change {
  last = path.last() else return unchanged
  change_of(path[..path.size - 1]).then(last.change)
}

// A path of any length, even one that's too long for code to hold.
pub spec data Route { arcs: List<Arc> }

pub spec fn some_path_makes(graph: [List<Arc>], node: Int, change: Change) -> Bool {
  opaque
  any route: Route {
    leads_to(graph, route.arcs, node) and change_of(route.arcs) == change
  }
}

spec fn are_real(graph: [List<Arc>], found: [List<Change>]) -> Bool {
  every node, changes in found {
    every change in changes { some_path_makes(graph, node, change) }
  }
}

spec fn is_found_after(found: [List<Change>], change: Change, arc: Arc) -> Bool {
  arc.to < found.size and found[arc.to].has(change.then(arc.change))
}

spec fn is_followed(graph: [List<Arc>], found: [List<Change>], node: Int, change: Change) -> Bool {
  0 <= node < graph.size and every arc in graph[node] { is_found_after(found, change, arc) }
}

pub spec fn is_complete(graph: [List<Arc>], found: [List<Change>]) -> Bool {
  found.size == graph.size
    and found.size > 0
    and found[0].has(unchanged)
    and every node in 0..found.size {
      every change in found[node] { is_followed(graph, found, node, change) }
    }
}

// Returns, for each node, the changes that the paths to it make. No path is left out, and none is
// made up.
pub fn changes_at(graph: [List<Arc>]) -> List<List<Change>> {
  require graph.size > 0
  claim is_complete(graph, result)
  claim every node, changes in result {
    every change: Change { changes.has(change) == some_path_makes(graph, node, change) }
  }

  proof is_made_by(graph, Route { arcs: [] }, 0, unchanged)
  var found = List.filled(graph.size, List<Change>())
  var pending: List<(Size, Change)> = [(0, unchanged)]
  found[0].push(unchanged)
  while pending.pop() is some((node, change)) {
    invariant are_real(graph, found)
    invariant every waiting in pending { some_path_makes(graph, waiting.0, waiting.1) }
    invariant found.size == graph.size and found[0].has(unchanged)
    invariant every other in 0..found.size {
      every seen in found[other] {
        pending.has((other, seen)) or is_followed(graph, found, other, seen)
      }
    }

    for done, arc in graph[node] {
      invariant are_real(graph, found)
      invariant every waiting in pending { some_path_makes(graph, waiting.0, waiting.1) }
      invariant found.size == graph.size and found[0].has(unchanged)
      invariant every taken in graph[node][..done] { is_found_after(found, change, taken) }
      invariant every other in 0..found.size {
        every seen in found[other] {
          (other == node and seen == change)
            or pending.has((other, seen))
            or is_followed(graph, found, other, seen)
        }
      }

      next = change.then(arc.change)
      proof path_goes_on(graph, node, change, arc)
      if not found[arc.to].has(next) {
        found[arc.to].push(next)
        pending.push((arc.to, next))
      }
    }
  }

  proof none_is_left_out(graph, found)
  found
}

proof fn is_made_by(graph: [List<Arc>], route: Route, node: Int, change: Change) {
  require leads_to(graph, route.arcs, node), change_of(route.arcs) == change

  claim some_path_makes(graph, node, change)
}

proof fn path_goes_on(graph: [List<Arc>], node: Size, change: Change, arc: Arc) {
  require some_path_makes(graph, node, change), node < graph.size, graph[node].has(arc)

  claim some_path_makes(graph, arc.to, change.then(arc.change))

  prove every route: Route {
    if leads_to(graph, route.arcs, node) and change_of(route.arcs) == change {
      some_path_makes(graph, arc.to, change.then(arc.change))
    }
  } by {
    longer = route.arcs + [arc]
    prove longer[..longer.size - 1] == route.arcs
    is_made_by(graph, Route { arcs: longer }, arc.to, change.then(arc.change))
  }
}

proof fn none_is_left_out(graph: [List<Arc>], found: [List<Change>]) {
  require is_complete(graph, found)

  claim every node, changes in found {
    every change: Change {
      if some_path_makes(graph, node, change) { changes.has(change) }
    }
  }

  prove every node in 0..found.size {
    every route: Route {
      if leads_to(graph, route.arcs, node) { found[node].has(change_of(route.arcs)) }
    }
  } by {
    path_is_found(graph, found, route.arcs, node)
  }
}

pub proof fn change_sums_up_path(path: [Arc], start: Level) {
  claim change_of(path).apply(start) == level_after(path, start)

  if path.size > 0 { change_sums_up_path(path[..path.size - 1], start) }
}

proof fn path_is_found(graph: [List<Arc>], found: [List<Change>], path: [Arc], end: Size) {
  require is_complete(graph, found), leads_to(graph, path, end)

  claim end < found.size and found[end].has(change_of(path))

  if path.size > 0 {
    earlier = path[..path.size - 1]
    path_is_found(graph, found, earlier, end_of(earlier))
  }
}

// **What's guaranteed at a node holds on every path to it,** however often the path loops. `found`
// is what `changes_at` returned.
pub proof fn guarantee_holds_on_every_path(
  graph: [List<Arc>],
  found: [List<Change>],
  path: [Arc],
  end: Size,
  start: Level,
) {
  require is_complete(graph, found), leads_to(graph, path, end)

  claim end < found.size and not found[end].is_empty()
  claim level_after(path, start).meets(levels.guaranteed(found[end], start))

  // By induction on the path, its own change is among those that were found at its end.
  path_is_found(graph, found, path, end)
  change_sums_up_path(path, start)
}
