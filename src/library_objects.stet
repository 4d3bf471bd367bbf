// Works back from the uses of variables, to find those whose object was made by Python's standard
// library, and so isn't an antenna.
import ./chains { reached_from }
import ./graph { Access, Edge, Graph, Node, Slot, Source, Variable }
import ./liveness
import ./sources { Arrivals }
import ./stdlib

// What a source may give.
pub type Question {
  source: Source,
  item: Slot? = none,        // It's about this item of what the source gives.
  allows_own: Bool = false,  // The script's own objects are followed there, so they do no harm.
  // This is false behind a call like `x.connect()`, where only the script's own object returns
  // itself.
  allows_library: Bool = true,
}

Question is Equal

// A generator or a task may run when a global has some later value.
pub fn question_about(access: Access, node: Node, paths: Graph, is_followed: Bool) -> Question {
  if access.is_delayed and paths.globals.has(access.object) {
    Question { source: :ever(access.object) }
  } else {
    Question { source: :held(node, access.object), allows_own: is_followed }
  }
}

const anything = Question { source: :unknown }

type Inquiry {
  paths: read Graph,
  gives_itself_at: read Set<Node>,
  arrivals: Arrivals,
  callback_starts: Set<Node>,
  assignments: Map<Variable, List<(Node, Size)>> = Map(),
  lists: Set<Variable> = Set(),  // Those that are written out
  exposed: Set<Variable>,
}

// Returns the questions for which some path brings an object of the library's, and none brings one
// that may be an antenna that isn't followed. `gives_itself_at` is as in a Trace.
pub fn among(asked: [Question], paths: Graph, gives_itself_at: Set<Node>) -> Set<Question> {
  if asked.is_empty() { return Set() }

  inquiry = Inquiry(paths, gives_itself_at)
  var questions = Set.of(asked), waiting = Map<Question, List<Question>>(), next = 0
  while next < questions.size {
    question = copy questions.key_at(next)
    next += 1
    for earlier in inquiry.behind(question) {
      questions.add(earlier)
      waiting.get_or_insert(earlier, []).push(question)
    }
  }

  ends = questions.keys().filter(question => question.source == :library)
  known = reached_from(Set.of(ends), waiting)
  known.difference(reached_from(Set.of([anything]), waiting))
}

fn Inquiry.new(paths: Graph, gives_itself_at: Set<Node>) -> Inquiry {
  var inquiry = Inquiry {
    paths,
    gives_itself_at,
    arrivals: sources.arrivals_in(paths),
    callback_starts: Set.of(paths.callback_starts),
    exposed: exposed_in(paths),
  }

  for node in paths.reachable_nodes() {
    for index, edge in paths.edges[node] {
      if edge.operation is :collect(list, _, _, _) { inquiry.lists.add(list) }
      variable = changed_by(edge.operation) else continue
      inquiry.assignments.get_or_insert(variable, []).push((node, index))
    }
  }

  inquiry
}

fn changed_by(operation: graph.Operation) -> Variable? {
  if operation is :collect(list, _, _, _) { list } else { liveness.overwritten_by(operation) }
}

// The variables whose list may gain an item that isn't written out in it, under any of its names.
fn exposed_in(paths: Graph) -> Set<Variable> {
  var used = Set<Variable>(), unpacked = Set<Variable>(), given = copy paths.globals
  for edges in paths.edges {
    for edge in edges {
      match edge.operation {
        :assign(variable, :held(other)) => given.get_or_insert(variable, []).push(other)
        :access(_) | :escape(_, _) => used.extend(liveness.read_by(edge.operation))
        :collect(_, item, _, _) => used.add(item)
        :unpack(_, list, _) => unpacked.add(list)
        else => {}
      }
    }
  }

  // What's unpacked has a variable of its own, which only escapes because antennas aren't followed
  // there.
  reached_from(used.difference(unpacked), given)
}

// The same question about a source through which the script's own objects aren't followed.
fn Question.about(self, take source: Source) -> Question {
  Question { ..self, source, allows_own: false }
}

// Returns the questions whose answers, taken together, answer this one.
fn Inquiry.behind(self, question: Question) -> List<Question> {
  match question.source {
    :unknown => [anything]
    :library => if question.allows_library and question.item is none { [] } else { [anything] }
    :either(others) => others.map(other => question.about(other))
    :items(_) if question.item is none => [anything]
    :items(items) => items.map(item => Question { ..question.about(item), item: none })
    :ever(variable) => {
      assigned = (@assignments.get(variable) else []).flat_map(
        ((from, index)) => @given_by(question, from, @paths.edges[from][index])
      )
      @noted(question, variable) + assigned
    }
    :held(node, variable) => @before(question, node, variable)
  }
}

fn Inquiry.noted(self, question: Question, variable: Variable) -> List<Question> {
  (@paths.sources.get(variable) else []).map(source => question.about(source))
}

fn Inquiry.before(self, question: Question, node: Node, variable: Variable) -> List<Question> {
  // Most variables only get one value, and then there's no need to walk back to where.
  assignments = (@assignments.get(variable) else []).size
  is_simple = not question.allows_own
    and (assignments == 0 or (assignments == 1 and not @paths.sources.has(variable)))
  if is_simple or @may_change_unseen(node, variable) { return [question.about(:ever(variable))] }
  if node == graph.entry { return @noted(question, variable) }

  @arrivals[node].flat_map(((from, index)) => {
    edge = @paths.edges[from][index]
    var earlier = if changed_by(edge.operation) == variable {
      @given_by(question, from, edge)
    } else {
      []
    }

    if liveness.overwritten_by(edge.operation) != variable {
      earlier.push(Question { ..question, source: :held(from, variable) })
    }

    earlier
  })
}

// Whether the edges that lead to a node may not show the variable's last assignment. An import has
// no edge that does, and a callback may run at any time.
fn Inquiry.may_change_unseen(self, node: Node, variable: Variable) -> Bool {
  @paths.unsteady.has(variable)
    or @paths.used_unseen.has(variable)
    or (@paths.globals.has(variable)
      and (@paths.imported.has(variable) or @callback_starts.has(node)))
}

// The questions about what an edge assigns.
fn Inquiry.given_by(self, question: Question, from: Node, edge: Edge) -> List<Question> {
  if edge.truth == false { return [] }
  if question.item is some(slot) and @items_added_by(question, slot, from, edge) is some(items) {
    return items
  }

  is_object = question.item is none
  match edge.operation {
    :assign(_, :held(other)) => [Question { ..question, source: :held(from, other) }]
    :assign(_, :known(range)) if range.source == :unknown and not range.levels.has(:filled) => []
    :assign(_, :known(range)) => [question.about(range.source)]
    :draw(_, list, _) if is_object => [
      Question { ..question, source: :held(from, list), item: :anywhere },
    ]
    :unpack(_, list, slot) if is_object => [
      Question { ..question.about(:held(from, list)), item: slot },
    ]
    :create(_, _, _) if is_object and question.allows_own => []
    :access(access) if is_object and question.allows_own and @gives_itself_at.has(from) => [
      Question {
        source: :held(from, access.object),
        allows_own: true,
        allows_library: question.allows_library and stdlib.returned_by(access.attribute) == :object,
      },
    ]
    :access(access) if access.action is :call(call) => [question.about(call.source)]
    :access(access) if access.action is :keep(keep) => [question.about(keep.range.source)]
    else => [anything]
  }
}

// The same, if the edge starts a list that's written out or adds an item to it.
fn Inquiry.items_added_by(
  self,
  question: Question,
  wanted: Slot,
  from: Node,
  edge: Edge,
) -> List<Question>? {
  match edge.operation {
    :assign(list, :known(range)) if @lists.has(list) or range.levels == [:empty] => {
      if @exposed.has(list) { [anything] } else { [] }
    }
    :collect(_, item, slot, _) => {
      may_match = slot == wanted or slot == :anywhere or wanted == :anywhere
      if may_match {
        [Question { ..question, source: :held(from, item), item: none }]
      } else {
        []
      }
    }
    else => none
  }
}
