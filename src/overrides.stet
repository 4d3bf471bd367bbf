// Finds where a method's arguments leave it no way on but to raise, as `force` may in
// `if self.transmitting: if not force: raise`. A test of an attribute that leads there is a guard.
part overrides_values

import ./contents { Ask, Possible, answering }
import ./graph { Choice, Edge, Graph, Node, Outcome, Range, Value, Variable, Working }
import ./liveness
import ./lower
import ./program { Program }
import ./syntax { Constant, Order, Parameter }
import ./trace { Survey }

pub data Dooms {
  // Each has the nodes that can only end by raising, for some values that the arguments may have.
  sets: List<Set<Node>> = [],
  deciding: Set<Size> = Set(),  // The parameters whose values may make a difference to those
}

// For a call with these arguments.
pub fn dooms(
  program: Program,
  survey: Survey,
  parameters: [Parameter],
  arguments: [Range],
) -> Dooms {
  given = List.filled_by(parameters.size, index => values_in(arguments[index], parameters[index]))
  tests = tests_in(program, survey, given, is_any_call: false)
  if tests.is_empty() { Dooms {} } else { Judge(survey, tests).dooms(is_any_call: false) }
}

// For whatever a call may pass.
pub fn dooms_of_any_call(program: Program, survey: Survey, parameters: [Parameter]) -> Dooms {
  given = parameters.map(parameter => {
    default = values_in(graph.default_of(parameter), parameter)
    default
      + values_in(graph.exactly(:filled), parameter)
      + [Possible { content: :one(contents.nothing), odds: :guessed }]
  })

  tests = tests_in(program, survey, given, is_any_call: true)
  if tests.is_empty() { Dooms {} } else { Judge(survey, tests).dooms(is_any_call: true) }
}

// A test of what a method or its helper is passed, with the nodes that it may lead to.
type Test {
  position: Node,  // One of its ends, which shows what statement it's in
  ends: List<Node>,
  sure_ends: List<Node>,  // Those that a known value leads to
  parameters: Set<Size>,
  is_opaque: Bool,  // No value would show which way it goes.
}

type Judge {
  survey: read Survey,
  tests: read Map<Node, Test>,
  onward: List<List<Node>>,            // Where each node may lead, unless it raises
  arrivals: List<List<(Node, Size)>>,  // The edges that lead there, by their node and place
  loops: Set<Node>,
  doomed: Set<Node> = Set(),  // Whichever of their values the arguments have
}

fn Judge.new(survey: Survey, tests: Map<Node, Test>) -> Judge {
  edges = survey.paths.edges
  var judge = Judge {
    survey,
    tests,
    onward: List.filled(edges.size, []),
    arrivals: List.filled(edges.size, []),
    loops: Set.of(survey.paths.endless_loops),
  }

  for node in 0..edges.size {
    for index, edge in edges[node] {
      if edge.is_error or (tests.get(node) is some(test) and not test.ends.has(edge.to)) {
        continue
      }

      judge.onward[node].push(edge.to)
      judge.arrivals[edge.to].push((node, index))
    }
  }

  judge.doomed = judge.doomed_among(0, edges.size, _ => [])
  judge
}

// A value that isn't known only counts against a call where its test is under the first one. Any
// method with an early return would otherwise need whatever makes it return.
fn Judge.dooms(self, is_any_call: Bool) -> Dooms {
  size = @onward.size
  by_known_values = @doomed_among(0, size, test => test.sure_ends)
  by_any_values = @doomed_among(0, size, test => test.ends)
  var found = Dooms { sets: [@doomed, by_known_values] }, nested = Set<Node>()
  for choice in @survey.paths.choices {
    later = @tests.filter((_, test) => test.position >= choice.body)
    if later.is_empty() or not @tests_something_else(choice) { continue }

    sides = @sides_doomed_within(choice)
    nested.extend(sides)
    if sides.any(side => not @survey.is_doomed[side])
        or @is_split_by(choice, by_known_values)
        or @is_split_by(choice, by_any_values) {
      for _, test in later { found.deciding.add_all(test.parameters) }
    }
  }

  // Where both sides may refuse, some call may still be refused by just one of them.
  found.sets.append(if is_any_call { nested.map(side => Set.of([side])) } else { [nested] })
  found
}

// The nodes of a condition from which a test of an argument, in the same statement, may leave no
// way on. One that can't be worked out is taken to be part of a fetch, if there is one.
fn Judge.sides_doomed_within(self, choice: Choice) -> List<Node> {
  fetches = @assigns_what_it_tests(choice)
  doomed = @doomed_among(choice.first, choice.past, test => {
    counts = choice.body <= test.position < choice.past and not (fetches and test.is_opaque)
    if counts { test.ends } else { [] }
  })

  doomed.keys().filter(node => node < choice.body)
}

// Whether a condition has both a side that's doomed by the arguments, and one that isn't doomed.
fn Judge.is_split_by(self, choice: Choice, doomed: Set<Node>) -> Bool {
  (any node in choice.first..choice.body { doomed.has(node) and not @survey.is_doomed[node] })
    and any node in choice.first..choice.body { not doomed.has(node) }
}

// Whether a condition has a test that isn't of an argument.
fn Judge.tests_something_else(self, choice: Choice) -> Bool {
  any node in choice.first..choice.body {
    @arrivals[node].any(((from, _)) => @onward[from].size > 1 and not @tests.has(from))
  }
}

fn Judge.assigns_what_it_tests(self, choice: Choice) -> Bool {
  tested = @accesses_to(choice.first, choice.body).map(access => copy access.attribute)
  @accesses_to(choice.body, choice.past)
    .any(access => access.action is :write(_) and tested.has(access.attribute))
}

// What's done to `self` on the way to these nodes.
fn Judge.accesses_to(self, first: Node, past: Node) -> List<graph.Access> {
  var found = List<graph.Access>()
  for node in first..past {
    for (from, index) in @arrivals[node] {
      :access(access) = @survey.paths.edges[from][index].operation else continue
      if access.object == graph.self_variable { found.push(access) }
    }
  }

  found
}

// Returns those of the nodes from `first` to before `past` that can only end by raising, if each
// test may take any of the ends that are `chosen` for it.
fn Judge.doomed_among(self, first: Node, past: Node, chosen: fn(Test) -> List<Node>) -> Set<Node> {
  // A node is safe once any way on is, or each one that's chosen.
  var unsafe_ends = Map<Node, List<Node>>(), safe = Set<Node>(), next = 0
  for node in first..past {
    var ends = if @tests.get(node) is some(test) { chosen(test) } else { [] }
    is_chosen = not ends.is_empty()
    ends.retain(end => not @is_safe_outside(end, first, past))
    is_safe = if is_chosen {
      ends.is_empty()
    } else {
      @onward[node].any(end => @is_safe_outside(end, first, past))
    }

    if is_chosen { unsafe_ends[node] = ends }
    if is_safe
        or @loops.has(node)
        or node == Outcome.passed.node()
        or node == Outcome.failed.node() {
      safe.add(node)
    }
  }

  while next < safe.size {
    end = copy safe.key_at(next)
    next += 1
    for (from, _) in @arrivals[end] {
      if edit unsafe_ends.get(from) is some(ends) {
        ends.retain(other => other != end)
        if not ends.is_empty() { continue }
      }

      if first <= from < past { safe.add(from) }
    }
  }

  var doomed = Set<Node>()
  for node in first..past {
    if not safe.has(node) { doomed.add(node) }
  }

  doomed
}

fn Judge.is_safe_outside(self, node: Node, first: Node, past: Node) -> Bool {
  not (first <= node < past or @doomed.has(node))
}
