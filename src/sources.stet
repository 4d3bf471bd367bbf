// Works back from the uses of variables, to find those that may have an object that the script
// didn't make, as in `(dish if north else get_dish()).track()`.
import ./chains { reached_from }
import ./graph { Graph, Node, Operation, Variable }
import ./holders { Role }
import ./liveness

// Whether a variable may have such an object at a node, or have a list with one among its items.
pub data Question { node: Node, variable: Variable, role: Role = :object }

// What one edge says about a question at its end.
type Answer = yes | no | same_as(List<Question>)

// The edges that lead to each node, by where they start and their place among the edges there
pub type Arrivals = List<List<(Node, Size)>>

type Inquiry {
  paths: read Graph,
  gives_itself_at: read Set<Node>,
  arrivals: Arrivals,
  lists: Set<Variable>,  // The lists that are written out
}

// Returns the questions whose answer is yes. At `gives_itself_at`, a method returns its own object.
pub fn of_unknown_objects(
  paths: Graph,
  gives_itself_at: Set<Node>,
  asked: [Question],
) -> Set<Question> {
  inquiry = Inquiry(paths, gives_itself_at)
  var questions = Set.of(asked), waiting = Map<Question, List<Question>>(), found = Set<Question>()
  var next = 0
  while next < questions.size {
    question = copy questions.key_at(next)
    next += 1
    for (from, edge) in inquiry.arrivals[question.node] {
      match inquiry.answer(question, from, paths.edges[from][edge].operation) {
        :yes => found.add(question)
        :no => {}
        :same_as(earlier) => for other in earlier {
          questions.add(other)
          waiting.get_or_insert(other, []).push(question)
        }
      }
    }

    if question.node == graph.entry and paths.from_outside.has(question.variable) {
      found.add(question)
    }
  }

  reached_from(found, waiting)
}

pub fn arrivals_in(paths: Graph) -> Arrivals {
  var arrivals: Arrivals = List.filled(paths.edges.size, [])
  for node in paths.reachable_nodes() {
    for index, edge in paths.edges[node] { arrivals[edge.to].push((node, index)) }
  }

  arrivals
}

fn Inquiry.new(paths: Graph, gives_itself_at: Set<Node>) -> Inquiry {
  var lists = Set<Variable>()
  for node in paths.reachable_nodes() {
    for edge in paths.edges[node] {
      if edge.operation is :collect(list, _, _, _) { lists.add(list) }
    }
  }

  Inquiry { paths, gives_itself_at, arrivals: arrivals_in(paths), lists }
}

fn Inquiry.answer(self, question: Question, from: Node, operation: Operation) -> Answer {
  before = Question { ..question, node: from }
  is_list = question.role == :list
  if operation is :collect(list, item, _, _) and list == question.variable and is_list {
    return :same_as([before, Question { node: from, variable: item }])
  }

  if liveness.overwritten_by(operation) != question.variable { return :same_as([before]) }
  if @paths.passed_unseen.has(question.variable) { return :yes }

  match operation {
    :assign(_, :held(source)) => :same_as([Question { ..before, variable: source }])
    :assign(list, :known(_)) if is_list and @lists.has(list) => :no
    :assign(_, :known(range)) if not range.levels.has(:filled) => :no
    :create(_, _, _) if not is_list => :no
    :draw(_, iterator, _) if not is_list =>
      :same_as([Question { node: from, variable: iterator, role: :list }])
    :access(access) if @gives_itself_at.has(from) =>
      :same_as([Question { node: from, variable: access.object }])
    else => :yes
  }
}

// The variables that may ever be given what an imported name means.
pub fn of_imported_objects(paths: Graph) -> Set<Variable> {
  var takers = Map<(Variable, Role), List<(Variable, Role)>>()
  for edges in paths.edges {
    for edge in edges {
      for (from, to) in moves_by(edge.operation) { takers.get_or_insert(from, []).push(to) }
    }
  }

  imported = Set.of(paths.imported.map(variable => (variable, Role.object)))
  holders = reached_from(imported, takers)
  Set.of(holders.filter_map(((variable, role)) => if role == :object { variable } else { none }))
}

// Where an operation may take an object from, and where it puts it.
fn moves_by(operation: Operation) -> List<((Variable, Role), (Variable, Role))> {
  match operation {
    :assign(variable, :held(source)) => Role.all.map(role => ((source, role), (variable, role)))
    :collect(list, item, _, _) => [((item, :object), (list, :list))]
    :draw(item, list, _) | :unpack(item, list, _) => [((list, :list), (item, :object))]
    :access(access)
      if access.attribute is "__enter__" | "__aenter__" and access.action is :call(call) => [
        ((access.object, :object), (call.result, :object)),
      ]
    else => []
  }
}
