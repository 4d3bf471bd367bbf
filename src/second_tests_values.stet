// Follows a method's arguments, and the constants that it passes to helpers, to their tests.
part of second_tests

// What a variable has, if every path gives it an argument or the same constant.
type Known { values: List<Possible>, parameters: Set<Size> = Set() }

type Facts = Frozen<Map<Variable, Known>>

// What an argument may be. Each of the `known` values counts if it's refused, but the `unknown`
// ones only do if they all are.
type Options { known: List<Possible> = [], unknown: List<Possible> = [] }

fn Options.apart(self) -> List<List<Possible>> {
  known = @known.map(possible => [possible].list())
  if @unknown.is_empty() { known } else { known + [@unknown] }
}

fn values_in(range: Range) -> List<Possible> {
  match range.given {
    :one_of(given) | :unseen(given, _) => given
    :group(_) => contents.sure_of(Constant { text: "(...)", level: :filled, file: none })
    :unknown | :attribute(_) => contents.at_levels(range.levels)
  }
}

fn options_in(values: [Possible], parameter: Parameter) -> Options {
  known = values.filter(possible => possible.odds == :sure)
  if not known.is_empty() and values.all(possible => possible.odds != :guessed) {
    return Options { known }
  }

  // A default like None only stands for leaving the argument out.
  unknown = values.filter(possible => possible.odds != :sure)
  :fixed(:one(default)) = parameter.default_value else return Options { known, unknown }
  if default.text is "True" | "False" {
    return Options {
      known: known + [true, false].flat_map(truth => contents.sure_of(program.truth(truth))),
    }
  }

  Options {
    known: if default.level == :filled { known + contents.sure_of(default) } else { known },
    unknown,
  }
}

type Follower {
  program: read Program,
  survey: read Survey,
  given: [List<Possible>],  // For each parameter
  is_any_call: Bool,
  operands: Set<Variable>,  // These may be wanted after they've been read.
  loop_ends: Set<Node>,     // Where the tests in a `while` lead. A loop is taken to end.
}

// Returns nothing for a method that has no test to put another under, or that raises nothing.
fn tests_in(
  program: Program,
  survey: Survey,
  given: [List<Possible>],
  is_any_call: Bool,
) -> Map<Node, Test> {
  paths = survey.paths
  raises = paths.edges.any(edges => not edges.is_empty() and edges.all(edge => edge.is_error))
  if paths.choices.is_empty() or not raises { return Map() }

  var operands = Set<Variable>(), loop_ends = Set<Node>()
  for _, working in paths.workings { operands.extend(liveness.variables_in(working.operands)) }
  for choice in paths.choices.filter(choice => choice.is_loop) {
    for node in choice.first..choice.body { loop_ends.add(node) }
  }

  follower = Follower { program, survey, given, is_any_call, operands, loop_ends }
  var tests = Map<Node, Test>()
  for node, facts in follower.facts() {
    tests[node] = follower.test_at(node, facts else continue) else continue
  }

  tests
}

fn Follower.facts(self) -> List<Facts?> {
  var known = List.filled<Facts?>(@survey.paths.edges.size, none), pending = Heap<Node>()
  known[graph.entry] = Frozen.of(Map())
  pending.push(graph.entry, (a, b) => a < b)
  while pending.pop((a, b) => a < b) is some(node) {
    before = copy known[node] else panic("a pending node has been reached")
    for edge in @survey.paths.edges[node] {
      arriving = @across(copy before, node, edge) else continue
      both = if known[edge.to] is some(earlier) { @either(earlier, arriving) } else { arriving }
      if known[edge.to] == both { continue }
      known[edge.to] = both
      pending.push(edge.to, (a, b) => a < b)
    }
  }

  known
}

// Some call may take just the path on which a variable still has an argument.
fn Follower.either(self, first: Facts, second: Facts) -> Facts {
  if first == second { return first }

  var both = Map<Variable, Known>()
  for variable, ours in first.value {
    var known = copy ours
    if second.get(variable) is some(theirs) {
      _ = contents.add_all(edit known.values, theirs.values)
      known.parameters.add_all(theirs.parameters)
      if known.values.size == 1 or not known.parameters.is_empty() { both[variable] = known }
    }
  }

  for facts in if @is_any_call { [first, second].list() } else { [] } {
    for variable, known in facts.value {
      if not (both.has(variable) or known.parameters.is_empty()) { both[variable] = known }
    }
  }

  Frozen.of(both)
}

// Returns none if no value takes the edge.
fn Follower.across(self, take facts: Facts, node: Node, edge: Edge) -> Facts? {
  if @taking(facts, node, edge) is some((tested, left)) {
    if left.values.is_empty() { return none }
    if facts.has(tested) { facts.edit_value(all => all[tested] = left) }
  }

  // An argument that's filled by `append` or the like is no longer as it was passed.
  (variable, known): (Variable, Known?) = match edge.operation {
    :passes(filled, _, none) => (filled, none)
    else =>
      (liveness.overwritten_by(edge.operation) else return facts, @assigned(facts, node, edge))
  }

  if known is none and not facts.has(variable) { return facts }

  var kept = facts.filter(
    (other, _) => other != variable
      and (@operands.has(other) or @survey.values.is_live(edge.to, other))
  )
  if known is some(found) and not @survey.paths.unsteady.has(variable) { kept[variable] = found }
  Frozen.of(kept)
}

fn Follower.assigned(self, facts: Facts, node: Node, edge: Edge) -> Known? {
  :assign(variable, value) = edge.operation else return none

  // The graph begins by assigning each parameter.
  if @survey.paths.parameters.find(variable) is some(index) and @is_start_of(index, node) {
    return Known { values: @given[index], parameters: Set.of([index]) }
  }

  known = @known_of(facts, value)
  if known is some(argument) and not argument.parameters.is_empty() { return known }

  working = @survey.paths.workings.get(node) else return known
  truth = edge.truth else return known else @ordered(facts, working)

  // A flag is given its answer by what it tests.
  var flag = known else Known { values: answering(contents.unknown(), contents.is_true, truth) }
  for operand in working.operands {
    if @known_of(facts, operand) is some(tested) { flag.parameters.add_all(tested.parameters) }
  }

  flag
}

fn Follower.is_start_of(self, parameter: Size, node: Node) -> Bool {
  var start = graph.entry
  for _ in 0..parameter { start = @survey.paths.edges[start][0].to }
  node == start
}

fn Follower.known_of(self, facts: Facts, value: Value) -> Known? {
  match value {
    :held(variable) if @survey.paths.named.get(variable) is some(constant) => Known {
      values: contents.sure_of(constant),
    }
    :held(variable) => try facts.get(variable)
    :known(Range { given: :one_of(values), .. }) => Known { values }
    :known(_) => none
  }
}

// The answer to putting arguments and constants in order.
fn Follower.ordered(self, facts: Facts, working: Working) -> Known? {
  if working.orders.is_empty() { return none }

  var operands = List<List<Possible>>(), parameters = Set<Size>()
  for operand in working.operands {
    known = try @known_of(facts, operand)
    operands.push(known.values)
    parameters.add_all(known.parameters)
  }

  var values = List<Possible>()
  for answer in [true, false] {
    links = List.filled_by(
      working.orders.size,
      at => may_give(answer, operands[at], working.orders[at], operands[at + 1]),
    )
    if links.has(true) and not (answer and links.has(false)) {
      values.push(Possible { content: :one(program.truth(answer)) })
    }
  }

  if values.size > 1 and parameters.is_empty() { return none }
  Known { values, parameters }
}

fn may_give(answer: Bool, left: [Possible], order: Order, right: [Possible]) -> Bool {
  left.any(first => right.any(second => is_in_order(first, order, second) != not answer))
}

// Only numbers are put in order.
fn is_in_order(first: Possible, order: Order, second: Possible) -> Bool? {
  (:one(a), :one(b)) = (first.content, second.content) else return none
  (left, right) = (try a.text.to_float(), try b.text.to_float())
  if left == right and a.text.trim_suffix(".0") != b.text.trim_suffix(".0") { return none }

  match order {
    :below => left < right
    :at_most => left <= right
    :above => left > right
    :at_least => left >= right
  }
}

// If an edge is one way out of a test of something known, returns the variable that's tested and
// the values that take it.
fn Follower.taking(self, facts: Facts, node: Node, edge: Edge) -> (Variable, Known)? {
  if edge.is_error or @loop_ends.has(edge.to) { return none }

  (tested, ask, answer): (Variable, Ask, Bool) = match edge.operation {
    :passes(variable, level, some(_)) => (variable, Ask { level }, true)
    :falls_short(variable, level, _) if @is_tested_at(node) => (variable, Ask { level }, false)
    :compares(comparison) => return @compared(facts, comparison)
    else => return none
  }

  known = try @known_of(facts, :held(tested))
  (tested, Known { ..known, values: answering(known.values, ask, answer) })
}

// A lookup's fallback has an edge like a test's, but no other.
fn Follower.is_tested_at(self, node: Node) -> Bool {
  @survey.paths.edges[node].any(edge => edge.operation is :passes(_, _, some(_)))
}

fn Follower.compared(self, facts: Facts, comparison: graph.Comparison) -> (Variable, Known)? {
  var known = try @known_of(facts, :held(comparison.variable))
  among = match comparison.against {
    :constants(constants) => copy constants
    :variable(variable, relation) => {
      other = try facts.get(variable)
      known.parameters.add_all(other.parameters)
      [Possible { content: :one(constant), .. }] =
        other.values else return (comparison.variable, known)
      try lower.constants_passing(@program, relation, :one(constant))
    }
  }

  values = answering(known.values, Ask { level: :missing, among }, comparison.answer)
  (comparison.variable, Known { ..known, values })
}

fn Follower.test_at(self, node: Node, facts: Facts) -> Test? {
  var found: Test? = none
  for edge in @survey.paths.edges[node] {
    (_, known) = @taking(facts, node, edge) else continue
    var test = found else Test { position: edge.to, ends: [], parameters: known.parameters }
    if not known.values.is_empty() { test.ends.push(edge.to) }
    found = test
  }

  found
}
