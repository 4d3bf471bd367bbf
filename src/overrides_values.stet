// Follows a method's arguments, and the constants that it passes to helpers, to their tests.
part of overrides

// What a variable has, if every path gives it an argument or the same constant.
type Known { values: List<Possible>, parameters: Set<Size> = Set(), is_opaque: Bool = false }

type Facts = Frozen<Map<Variable, Known>>

// A value that can't be worked out may be true or false, but counts as not None.
const unknown_value: List<Possible> = [
  Possible { content: :others(:filled, []), odds: :guessed },
  Possible { content: :others(:empty, []), odds: :guessed },
  Possible { content: :one(program.truth(false)), odds: :guessed },
]

fn values_in(range: Range, parameter: Parameter) -> List<Possible> {
  values = match range.given {
    :one_of(given) | :unseen(given, _) => given
    :group(_) => return [Possible { content: :others(:filled, []) }]
    :unknown | :attribute(_) => contents.at_levels(range.levels)
  }

  known = values.filter(possible => possible.odds == :sure)
  if values.all(possible => possible.odds != :guessed) { return known }

  known + unknown_value + usual_values(parameter).flat_map(contents.sure_of)
}

// An unknown value is as good as known to be any of these. A default like None only stands for
// leaving the argument out.
fn usual_values(parameter: Parameter) -> List<Constant> {
  some(:constant(default)) = parameter.written else return []
  if default.text is "True" | "False" { return [program.truth(true), program.truth(false)] }
  if default.level == :filled { [default] } else { [] }
}

type Follower {
  program: read Program,
  survey: read Survey,
  given: [List<Possible>],  // For each parameter
  is_any_call: Bool,
  operands: Set<Variable>,  // These may be wanted after they've been read.
  loop_ends: Set<Node>,     // Where the tests in a `while` lead. A loop is taken to end.
}

// Returns nothing for a method that has no test to put another under, or that raises nothing.
fn tests_in(
  program: Program,
  survey: Survey,
  given: [List<Possible>],
  is_any_call: Bool,
) -> Map<Node, Test> {
  paths = survey.paths
  raises = paths.edges.any(edges => not edges.is_empty() and edges.all(edge => edge.is_error))
  if paths.choices.is_empty() or not raises { return Map() }

  var operands = Set<Variable>(), loop_ends = Set<Node>()
  for _, working in paths.workings { operands.extend(liveness.variables_in(working.operands)) }
  for choice in paths.choices.filter(choice => choice.is_loop) {
    for node in choice.first..choice.body { loop_ends.add(node) }
  }

  follower = Follower { program, survey, given, is_any_call, operands, loop_ends }
  var tests = Map<Node, Test>()
  for node, facts in follower.facts() {
    tests[node] = follower.test_at(node, facts else continue) else continue
  }

  tests
}

fn Follower.facts(self) -> List<Facts?> {
  var known = List.filled<Facts?>(@survey.paths.edges.size, none), pending = Heap<Node>()
  known[graph.entry] = Frozen.of(Map())
  pending.push(graph.entry, (a, b) => a < b)
  while pending.pop((a, b) => a < b) is some(node) {
    before = copy known[node] else panic("a pending node has been reached")
    for edge in @survey.paths.edges[node] {
      arriving = @across(copy before, node, edge) else continue
      both = if known[edge.to] is some(earlier) { @either(earlier, arriving) } else { arriving }
      if known[edge.to] == both { continue }
      known[edge.to] = both
      pending.push(edge.to, (a, b) => a < b)
    }
  }

  known
}

// Some call may take just the path on which a variable still has an argument.
fn Follower.either(self, first: Facts, second: Facts) -> Facts {
  if first == second { return first }

  var both = Map<Variable, Known>()
  for variable, ours in first.value {
    var known = copy ours
    if second.get(variable) is some(theirs) {
      _ = contents.add_all(edit known.values, theirs.values)
      known.parameters.add_all(theirs.parameters)
      known.is_opaque = known.is_opaque or theirs.is_opaque
      if known.values.size == 1 or not known.parameters.is_empty() { both[variable] = known }
    }
  }

  for facts in if @is_any_call { [first, second].list() } else { [] } {
    for variable, known in facts.value {
      if not (both.has(variable) or known.parameters.is_empty()) { both[variable] = known }
    }
  }

  Frozen.of(both)
}

// Returns none if no value takes the edge.
fn Follower.across(self, take facts: Facts, node: Node, edge: Edge) -> Facts? {
  if @taking(facts, node, edge) is some((tested, left)) {
    if left.values.is_empty() { return none }
    if tested is some(variable) and facts.has(variable) {
      facts.edit_value(all => all[variable] = left)
    }
  }

  // An argument that's filled by `append` or the like is no longer as it was passed.
  (variable, known): (Variable, Known?) = match edge.operation {
    :passes(filled, _, none) => (filled, none)
    else =>
      (liveness.overwritten_by(edge.operation) else return facts, @assigned(facts, node, edge))
  }

  if known is none and not facts.has(variable) { return facts }

  var kept = facts.filter(
    (other, _) => other != variable
      and (@operands.has(other) or @survey.values.is_live(edge.to, other))
  )
  if known is some(found) and not @survey.paths.unsteady.has(variable) { kept[variable] = found }
  Frozen.of(kept)
}

fn Follower.assigned(self, facts: Facts, node: Node, edge: Edge) -> Known? {
  worked_out = @worked_out(facts, node)
  :assign(variable, value) = edge.operation else return worked_out

  // The graph begins by assigning each parameter.
  if @survey.paths.parameters.find(variable) is some(index) and @is_start_of(index, node) {
    return Known { values: @given[index], parameters: Set.of([index]) }
  }

  known = @known_of(facts, value) else return worked_out
  if not known.parameters.is_empty() { return known }

  // A flag is given True or False by what it tests.
  flag = worked_out else return known
  Known { ..flag, values: known.values.map(possible => Possible { ..possible, odds: :guessed }) }
}

fn Follower.is_start_of(self, parameter: Size, node: Node) -> Bool {
  var start = graph.entry
  for _ in 0..parameter { start = @survey.paths.edges[start][0].to }
  node == start
}

fn Follower.known_of(self, facts: Facts, value: Value) -> Known? {
  match value {
    :held(variable) if @survey.paths.named.get(variable) is some(constant) => Known {
      values: contents.sure_of(constant),
    }
    :held(variable) => try facts.get(variable)
    :known(Range { given: :one_of(values), .. }) => Known { values }
    :known(_) => none
  }
}

// What's assigned or tested at a node, if that comes from just arguments and constants.
fn Follower.worked_out(self, facts: Facts, node: Node) -> Known? {
  working = try @survey.paths.workings.get(node)
  var operands = List<List<Possible>>(), parameters = Set<Size>(), is_opaque = false
  for operand in working.operands {
    known = try @known_of(facts, operand)
    operands.push(known.values)
    parameters.add_all(known.parameters)
    is_opaque = is_opaque or known.is_opaque
  }

  if working.orders.is_empty() {
    if parameters.is_empty() { return none }
    return Known { values: unknown_value, parameters, is_opaque: true }
  }

  var values = List<Possible>()
  for answer in [true, false] {
    links = List.filled_by(
      working.orders.size,
      at => may_give(answer, operands[at], working.orders[at], operands[at + 1]),
    )
    if links.has(true) and not (answer and links.has(false)) {
      values.push(Possible { content: :one(program.truth(answer)), odds: :guessed })
    }
  }

  if values.size > 1 and parameters.is_empty() { return none }
  Known { values, parameters, is_opaque }
}

fn may_give(answer: Bool, left: [Possible], order: Order, right: [Possible]) -> Bool {
  left.any(first => right.any(second => is_in_order(first, order, second) != not answer))
}

// Only numbers are put in order.
fn is_in_order(first: Possible, order: Order, second: Possible) -> Bool? {
  (:one(a), :one(b)) = (first.content, second.content) else return none
  (left, right) = (try a.text.to_float(), try b.text.to_float())
  if left == right and a.text.trim_suffix(".0") != b.text.trim_suffix(".0") { return none }

  match order {
    :below => left < right
    :at_most => left <= right
    :above => left > right
    :at_least => left >= right
  }
}

// If an edge is one way out of a test of something known, returns the values that take it. It also
// returns the variable that has them, if one does.
fn Follower.taking(self, facts: Facts, node: Node, edge: Edge) -> (Variable?, Known)? {
  if edge.is_error or @loop_ends.has(edge.to) { return none }

  (tested, ask, answer): (Variable?, Ask?, Bool) = match edge.operation {
    :passes(variable, level, some(_)) => (variable, Ask { level }, true)
    :falls_short(variable, level, _) if @is_tested_at(node) => (variable, Ask { level }, false)
    :compares(comparison) => @compared(facts, comparison)
    :access(access) => (none, try ask_of(access), access.outcome == :passed)
    else => return none
  }

  own = if tested is some(variable) { @known_of(facts, :held(variable)) } else { none }
  known = try (own else @worked_out(facts, node))

  // `hasattr` may give either answer.
  asked = ask else return (none, known)
  if asked.level == :null { return (none, known) }
  (tested, Known { ..known, values: answering(known.values, asked, answer) })
}

// A lookup's fallback has an edge like a test's, but no other.
fn Follower.is_tested_at(self, node: Node) -> Bool {
  @survey.paths.edges[node].any(edge => edge.operation is :passes(_, _, some(_)))
}

fn ask_of(access: graph.Access) -> Ask? {
  match access.action {
    :test(test) => test.ask
    :call(call) => call.test
    else => none
  }
}

fn Follower.compared(self, facts: Facts, comparison: graph.Comparison) -> (Variable?, Ask?, Bool) {
  among = match comparison.against {
    :constants(constants) => some(constants)
    :variable(other, relation) => match facts.get(other)?.values else [] {
      [Possible { content: :one(constant), .. }] =>
        lower.constants_passing(@program, relation, :one(constant))
      else => none
    }
  }

  if among is none { return (none, none, comparison.answer) }
  (comparison.variable, Ask { level: :missing, among }, comparison.answer)
}

fn Follower.test_at(self, node: Node, facts: Facts) -> Test? {
  var found: Test? = none
  for edge in @survey.paths.edges[node] {
    (_, known) = @taking(facts, node, edge) else continue
    var test = found else Test {
      position: edge.to,
      ends: [],
      sure_ends: [],
      parameters: known.parameters,
      is_opaque: known.is_opaque,
    }

    if not known.values.is_empty() { test.ends.push(edge.to) }
    if known.values.any(possible => possible.odds == :sure) { test.sure_ends.push(edge.to) }
    found = test
  }

  found
}
