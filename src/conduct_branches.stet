// Rules out the branches that a method's modes, interlocks and switches have settled.
part of conduct

// A refused call is assumed to go ahead, so each test that a refusal rests on keeps its other
// answer.
fn Study.start_that_goes_ahead(self, take start: Start, edit catalog: Catalog) -> Start {
  while not @dealings.compared.is_empty() {
    walk = @course.walk(start, edit catalog)
    var more = List<(Node, Bool)>()
    for node, links in @course.trace.links {
      if not walk.passages[node].has(:shut) { continue }
      for index, link in links {
        if walk.passages[node][index] == :open
            and @course.edge(node, link).operation.answer() is some(answer)
            and not start.forced.has((@course.trace.graph_node(node), not answer))
            and @leads_to_refusal(walk, node, link) {
          more.push((@course.trace.graph_node(node), not answer))
        }
      }
    }

    // Only other code can end a loop like `while self.running`.
    is_stuck = more.is_empty()
      and start.unsteady.is_empty()
      and not (any node in 0..@course.trace.nodes.size {
        @is_return(node) and walk.state_at(node) is not none
      })
      and any node in 0..@course.trace.nodes.size { @is_return(node) }
    if more.is_empty() and not is_stuck { break }

    start.forced.extend(more)
    if is_stuck { start.unsteady.extend(@dealings.compared.keys()) }
  }

  start
}

fn Study.without_shut_edges(self, walk: Walk, edit catalog: Catalog) -> Survey? {
  if @dealings.compared.is_empty() and @course.trace.calls.is_empty() { return none }

  var taken = Set<(Node, Size)>(), reached = Set<Node>(), requests = Map<Node, Set<Request>>()
  var is_changed = false
  for node, links in @course.trace.links {
    if walk.state_at(node) is none { continue }
    at = @course.trace.graph_node(node)
    reached.add(at)
    for index, link in links {
      if walk.passages[node][index] == :shut {
        is_changed = true
      } else {
        taken.add((at, link.edge))
      }
    }

    request = walk.request_at(node, edit catalog) else continue
    requests.get_or_insert(at, Set()).add(request)
    is_changed = is_changed or request != @course.trace.calls[node].request
  }

  if not is_changed { return none }

  var paths = copy @course.survey.paths
  for node, edit edges in paths.edges {
    var index = -1
    edges.retain(_ => {
      index += 1
      taken.has((node, index))
    })
  }

  // What counts as refusing stays the same, unless the refusal can't be reached.
  var settled = Survey(paths)
  settled.is_doomed = List.filled_by(
    settled.paths.edges.size,
    node => @course.survey.is_doomed[node] and reached.has(node),
  )
  settled.doomed_by_arguments =
    @course.survey.doomed_by_arguments.map(doomed => doomed.intersection(reached))
  for node, made in requests {
    if made.size == 1 { settled.requests[node] = made.key_at(0) }
  }

  settled
}

// The attributes that it tests, apart from those that only decide whether it refuses.
fn Study.steering(self, start: Start, walk: Walk, edit catalog: Catalog) -> List<Text> {
  guarded = Set.of(@blames(walk, edit catalog).map(blame => blame.reading.attribute))
  @dealings.compared.keys()
    .filter(name => not (guarded.has(name) and @is_only_guard(name, start, walk, edit catalog)))
}

// Whether every value that lets it return takes it the same ways, which miss no use of the object.
fn Study.is_only_guard(
  self,
  attribute: Str,
  start: Start,
  whole: Walk,
  edit catalog: Catalog,
) -> Bool {
  var ways: Set<Size>? = none
  for case in @dealings.cases(attribute) {
    if case.level() == :missing or not @course.class_modes.may_settle(attribute, as_old([case])) {
      continue
    }

    from =
      @start_from(Start { state: copy start.state, unsteady: copy start.unsteady }, attribute, case)
    nodes = @freely_reached(@course.walk(from, edit catalog))
    if not nodes.any(node => @is_return(node)) { continue }
    if ways is some(others) and others != nodes { return false }
    ways = nodes
  }

  taken = ways else return false
  every node in 0..@course.trace.nodes.size {
    taken.has(node)
      or whole.state_at(node) is none
      or @course.trace.links[node].all(
        link => not (@course.edge(node, link).operation is :access(access)
          and @course.trace.is_own(node, access)
          and not (access.attribute == attribute and access.action is :keep(_) | :test(_)))
      )
  }
}

// The nodes that a walk gets to without having been refused.
fn Study.freely_reached(self, walk: Walk) -> Set<Size> {
  var nodes = Set.of<Size>([0]), next = 0
  while next < nodes.size {
    from = copy nodes.key_at(next)
    next += 1
    for index, link in @course.trace.links[from] {
      if walk.passages[from][index] == :open { nodes.add(link.to) }
    }
  }

  nodes
}

fn Study.is_return(self, node: Size) -> Bool {
  at = @course.trace.graph_node(node)
  at == Outcome.passed.node() or at == Outcome.failed.node()
}

fn Study.may_return(self, walk: Walk) -> Bool {
  @freely_reached(walk).any(node => @is_return(node))
}
