// Finds where a method's arguments leave it no way on but to raise, as `force` may in
// `if self.transmitting: if not force: raise`. A test of an attribute that leads there is a guard.
part second_tests_values

import ./contents { Ask, Possible, answering }
import ./graph { Choice, Edge, Graph, Node, Outcome, Range, Value, Variable, Working }
import ./liveness
import ./lower
import ./program { Parameter, Program }
import ./syntax { Constant, Order }
import ./tracing { Survey }

// Each argument that may have several values multiplies the ways to make a call.
const max_ways = 256

// Each has the nodes that can only end by raising, for some values that the arguments may have.
pub type Dooms = List<Set<Node>>

// For a call with these arguments. It's judged once for each way to give the `deciding` parameters
// one of their values, and passes every test whose answer that leaves open.
pub fn dooms(
  program: Program,
  survey: Survey,
  parameters: [Parameter],
  arguments: [Range],
  deciding: Set<Size>,
) -> Dooms {
  options = List.filled_by(parameters.size, index => {
    values = values_in(arguments[index])
    if deciding.has(index) {
      options_in(values, parameters[index])
    } else {
      Options { unknown: values }
    }
  })

  ways = every_way(options) else return dooms_of_many_ways(program, survey, options)
  var found: Dooms = []
  for given in ways {
    tests = tests_in(program, survey, given, is_any_call: false)
    if not tests.is_empty() { found.push_unique(Judge(survey, tests).doomed) }
  }

  found
}

// Returns none if several arguments multiply to too many.
fn every_way(options: [Options]) -> List<List<List<Possible>>>? {
  var ways: List<List<List<Possible>>> = [[]]
  for argument in options {
    apart = argument.apart()
    if ways.size > 1 and apart.size > 1 and ways.size > max_ways / apart.size { return none }
    ways = ways.flat_map(way => apart.map(values => way + [values]))
  }

  ways
}

// This is cautious, since each test may take a different one of an argument's known values.
fn dooms_of_many_ways(program: Program, survey: Survey, options: [Options]) -> Dooms {
  given = options.map(argument => if argument.known.is_empty() {
    argument.unknown
  } else {
    argument.known
  })

  var tests = tests_in(program, survey, given, is_any_call: true)
  for _, edit test in tests {
    test.parameters.retain(index => not options[index].known.is_empty())
  }

  Judge(survey, tests).possible_dooms().0
}

// For whatever a call may pass. Also returns the parameters whose values may make a difference.
pub fn dooms_of_any_call(program: Program, survey: Survey) -> (Dooms, Set<Size>) {
  given = survey.paths.parameters.map(_ => contents.unknown())
  tests = tests_in(program, survey, given, is_any_call: true)
  if tests.is_empty() { ([], Set()) } else { Judge(survey, tests).possible_dooms() }
}

// A test of what a method or its helper is passed, with the nodes that it may lead to.
type Test {
  position: Node,  // One of its ends, which shows what statement it's in
  ends: List<Node>,
  parameters: Set<Size>,
}

// The ends that the arguments may choose between.
fn Test.choices(self) -> List<Node> {
  if @parameters.is_empty() { [] } else { @ends }
}

type Judge {
  survey: read Survey,
  tests: read Map<Node, Test>,
  onward: List<List<Node>>,    // Where each node may lead, unless it raises
  arrivals: List<List<Node>>,  // The nodes that lead there
  loops: Set<Node>,
  doomed: Set<Node> = Set(),  // Whichever of their values the arguments have
}

fn Judge.new(survey: Survey, tests: Map<Node, Test>) -> Judge {
  edges = survey.paths.edges
  var judge = Judge {
    survey,
    tests,
    onward: List.filled(edges.size, []),
    arrivals: List.filled(edges.size, []),
    loops: Set.of(survey.paths.endless_loops),
  }

  for node in 0..edges.size {
    for edge in edges[node] {
      if edge.is_error or (tests.get(node) is some(test) and not test.ends.has(edge.to)) {
        continue
      }

      judge.onward[node].push(edge.to)
      judge.arrivals[edge.to].push(node)
    }
  }

  judge.doomed = judge.doomed_among(0, edges.size, _ => [])
  judge
}

// Allows for the arguments taking any of each test's ends. Also returns the deciding parameters.
fn Judge.possible_dooms(self) -> (Dooms, Set<Size>) {
  by_any_values = @doomed_among(0, @onward.size, test => test.choices())
  var found: Dooms = [@doomed, by_any_values], nested = Set<Node>(), deciding = Set<Size>()

  // A call may be refused by one test, and pass the others.
  ends = Set.of(@tests.values().flat_map(test => test.choices()))
  found.append(ends.intersection(@doomed).map(end => @doomed_by(end)))
  for choice in @survey.paths.choices {
    later = @tests.filter((_, test) => test.position >= choice.body)
    if later.is_empty() or not @tests_something_else(choice) { continue }

    sides = @sides_doomed_within(choice)
    nested.extend(sides)
    if sides.any(side => not @survey.is_doomed[side])
        or found.any(doomed => @is_split_by(choice, doomed)) {
      for _, test in later { deciding.add_all(test.parameters) }
    }
  }

  // Where both sides may refuse, some call may still be refused by just one of them.
  (found + nested.map(side => Set.of([side])), deciding)
}

// The nodes from which the arguments may leave no way on, if no test refuses them but at `refusal`.
fn Judge.doomed_by(self, refusal: Node) -> Set<Node> {
  @doomed_among(0, @onward.size, test => {
    test.choices().filter(end => end == refusal or not @doomed.has(end))
  })
}

// The nodes of a condition from which a test of an argument, in the same statement, may leave no
// way on.
fn Judge.sides_doomed_within(self, choice: Choice) -> List<Node> {
  doomed = @doomed_among(choice.first, choice.past, test => {
    if choice.body <= test.position < choice.past { test.choices() } else { [] }
  })

  doomed.keys().filter(node => node < choice.body)
}

// Whether a condition has both a side that's doomed by the arguments, and one that isn't doomed.
fn Judge.is_split_by(self, choice: Choice, doomed: Set<Node>) -> Bool {
  (any node in choice.first..choice.body { doomed.has(node) and not @survey.is_doomed[node] })
    and any node in choice.first..choice.body { not doomed.has(node) }
}

// Whether a condition has a test that the arguments don't answer.
fn Judge.tests_something_else(self, choice: Choice) -> Bool {
  any node in choice.first..choice.body {
    @arrivals[node].any(from => @onward[from].size > 1 and not @tests.has(from))
  }
}

// Returns those of the nodes from `first` to before `past` that can only end by raising, if each
// test may take any of the ends that are `chosen` for it.
fn Judge.doomed_among(self, first: Node, past: Node, chosen: fn(Test) -> List<Node>) -> Set<Node> {
  // A node is safe once any way on is, or each one that's chosen.
  var unsafe_ends = Map<Node, List<Node>>(), safe = Set<Node>(), next = 0
  for node in first..past {
    var ends = if @tests.get(node) is some(test) { chosen(test) } else { [] }
    is_chosen = not ends.is_empty()
    ends.retain(end => not @is_safe_outside(end, first, past))
    is_safe = if is_chosen {
      ends.is_empty()
    } else {
      @onward[node].any(end => @is_safe_outside(end, first, past))
    }

    if is_chosen { unsafe_ends[node] = ends }
    if is_safe
        or @loops.has(node)
        or node == Outcome.passed.node()
        or node == Outcome.failed.node() {
      safe.add(node)
    }
  }

  while next < safe.size {
    end = copy safe.key_at(next)
    next += 1
    for from in @arrivals[end] {
      if edit unsafe_ends.get(from) is some(ends) {
        ends.retain(other => other != end)
        if not ends.is_empty() { continue }
      }

      if first <= from < past { safe.add(from) }
    }
  }

  var doomed = Set<Node>()
  for node in first..past {
    if not safe.has(node) { doomed.add(node) }
  }

  doomed
}

fn Judge.is_safe_outside(self, node: Node, first: Node, past: Node) -> Bool {
  not (first <= node < past or @doomed.has(node))
}
