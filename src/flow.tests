type Node = Int where 0 <= it < 5

fn graph_of(arcs: [(Node, Node, Change)]) -> List<List<Arc>> {
  var graph = List.filled(5, List<Arc>())
  for (from, to, change) in arcs { graph[from].push(Arc { to, change }) }
  graph
}

fn level_at(arcs: [(Node, Node, Change)], node: Node) -> Level {
  levels.guaranteed(changes_at(graph_of(arcs))[node], :missing)
}

test "an attribute has to be set on both branches" {
  expect level_at([(0, 1, :becomes(:filled)), (0, 1, :becomes(:filled))], 1) == :filled
  expect level_at([(0, 1, :becomes(:filled)), (0, 1, unchanged)], 1) == :missing
}

test "a clear at the end of a loop reaches its start" {
  expect level_at([(0, 1, :becomes(:filled)), (1, 2, unchanged), (2, 1, :becomes(:null))], 1)
    == :null
}

// Unlike the claims, this doesn't rely on `Change.then` or on their definition of a path.
test "finds just the levels that some path gives" (arcs: List<(Node, Node, Change)>, start: Level) {
  var possible = Set<(Int, Level)>()
  possible.add((0, start))
  for _ in 0..5 * Level.all.size {
    for (from, to, change) in arcs {
      for level in Level.all {
        if possible.has((from, level)) { possible.add((to, change.apply(level))) }
      }
    }
  }

  for node, changes in changes_at(graph_of(arcs)) {
    for level in Level.all {
      expect changes.any(change => change.apply(start) == level) == possible.has((node, level))
    }
  }
}
