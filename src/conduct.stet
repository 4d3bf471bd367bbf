// Works out what a method needs of its object's modes and interlocks, and what it leaves in those
// and in its switches. That has three stages, and nothing that one gives is changed by the next.
// 1. Dealings are what the method's code does with those attributes, in any order.
// 2. Findings come from walking it, and show which of its branches can be taken.
// 3. The Conduct adds what it refuses, which depends on the levels that those branches need.
part conduct_dealings, conduct_branches, conduct_refusals

import ./contents { Content, Possible, State }
import ./contracts { Catalog, Fault, Request }
import ./copies
import ./delays
import ./flags
import ./graph { Node, Outcome, Reading }
import ./holders { Role }
import ./levels { Level, Levels, level_of }
import ./modes { ClassModes }
import ./program { FunctionId, Program }
import ./refusals { Refusal, Wanted }
import ./syntax { Constant }
import ./tracing { Link, Survey, Trace }
import ./uses { Uses }
import ./walk { Course, Start, Walk }

// What each way of ending may leave in the attributes that a method changes or tests
pub type Endings = Map<(Outcome, Role?), State>

pub data Conduct {
  // Each attribute that it tests, with the constants that it's compared with
  compared: Map<Text, List<Constant>> = Map(),
  refusals: List<Refusal> = [],
  doubts: Set<Text> = Set(),  // The modes that it gives an unknown value, which it may then refuse
  // The attributes that it may refuse whatever they have, by a name whose value isn't known
  unknown_modes: Set<Text> = Set(),
  endings: Endings = Map(),
  unsettles: Set<Text> = Set(),  // The attributes that may go on changing after it has returned
  steered_by: List<Text> = [],   // It may do less if it's known what these attributes have.
  may_return: Bool = true,       // That's without going ahead from a refusal.
  inputs: Inputs = Inputs {},
}

// The parameters whose values make a difference to a method, by their positions.
pub data Inputs {
  by_value: Set<Size> = Set(),
  by_truth: Set<Size> = Set(),      // Those that only do as True or False
  stores: List<(Size, Text)> = [],  // Those that it stores in a mode
}

// For a method that has no findings. Only its second tests can tell one value from another.
pub fn by_second_tests_alone(class_modes: ClassModes, function: FunctionId) -> Conduct {
  Conduct { inputs: Inputs { by_value: class_modes.deciding_in(function) } }
}

// A method that has dealings, ready to be walked from any start.
type Study {
  dealings: Dealings,
  course: Course,
  kept: Set<Text>,  // The attributes that it assigns, and those that are settled
}

pub type Findings {
  study: Study,
  start: Start,  // That of the walk which the rest come from
  may_return: Bool,
  endings: Endings,
  unsettles: Set<Text>,
  steered_by: List<Text>,
  // The method's graph as far as it can be taken, if that leaves anything out
  pub readonly settled: Survey?,
  pub readonly delayed_guards: delays.Guards,
}

// `draft` follows every path of the method. Returns none if the method has no dealings.
pub fn study(
  program: Program,
  request: Request,
  survey: Survey,
  draft: Trace,
  edit catalog: Catalog,
) -> Findings? {
  class_modes = catalog.modes_of(program, request.class)
  method = Study {
    dealings: try dealings_of(program, request, survey, draft, edit catalog),
    course: Course(program, request.class, class_modes, survey, draft),
    kept: copies.replaced_in(draft).union(Set.of(request.settled.map(((name, _)) => name))),
  }

  start = method.start_that_goes_ahead(method.plain_start(request), edit catalog)
  walk = method.course.walk(start, edit catalog)
  (endings, unsettles) = method.endings(start, walk)
  steered_by = if request.settled.is_empty() {
    method.steering(start, walk, edit catalog)
  } else {
    []
  }

  settled = method.without_shut_edges(walk, edit catalog)
  (may_return, delayed_guards) = (method.may_return(walk), method.delayed_guards_in(walk))
  Findings {
    study: method,
    start,
    may_return,
    endings,
    unsettles,
    steered_by,
    settled,
    delayed_guards,
  }
}

// Each attribute may have any of its values, unless the request has settled it.
fn Study.plain_start(self, request: Request) -> Start {
  var state = Map.of(@dealings.touched, name => (name, as_old(@dealings.cases(name))))
  for (name, cases) in request.settled { state[name] = as_old(cases) }
  Start { state }
}

// `needs` has the levels that the method needs. Also returns the faults by which it refuses what it
// has itself assigned.
pub fn Findings.conduct(self, needs: Levels, edit catalog: Catalog) -> (Conduct, List<Fault>) {
  refused = @study.refused(@start, needs, edit catalog)
  conduct = Conduct {
    compared: @study.dealings.compared,
    refusals: refused.refusals,
    doubts: refused.doubts,
    unknown_modes: refused.unknown_modes,
    endings: with_refused_values(@endings, refused.refusals),
    unsettles: @unsettles,
    steered_by: @steered_by,
    may_return: @may_return,
    inputs: @study.dealings.inputs,
  }

  (conduct, refused.faults)
}

// A guard doesn't get rid of a value that it refuses. If it did, a premature call would hide the
// next one. It's only kept by such a call, so it's unlikely.
fn with_refused_values(take endings: Endings, refusals: [Refusal]) -> Endings {
  for refusal in refusals {
    for _, edit state in endings {
      edit left = state.get(refusal.attribute) else continue
      if not left.any(possible => possible.is_old) { continue }
      for possible in as_old(refusal.refused) {
        if not left.has(possible) { left.push_unique(Possible { ..possible, odds: :unlikely }) }
      }
    }
  }

  endings
}

// The modes and interlocks for which it may refuse.
pub fn Conduct.refusable(self) -> List<Text> {
  @refusals.map(refusal => refusal.attribute) + @unknown_modes.keys()
}

// What the paths that return may leave.
pub fn Conduct.left_on_returning(self) -> State {
  returning = @endings.filter((ending, _) => ending.0 != :raised).values()
  Map.of(returning.flat_map(state => state.keys()), name => {
    var left = List<Possible>()
    for state in returning {
      _ = contents.add_all(edit left, state.get(name) else as_old(@cases(name)))
    }

    (name, left)
  })
}

// What it refuses, and what it assigns to modes.
pub fn Conduct.as_shown(self, class_modes: ClassModes) -> Conduct {
  assigned = @left_on_returning().filter(
    (name, left) => class_modes.modes.has(name) and left.any(possible => not possible.is_old)
  )
  Conduct {
    refusals: @refusals,
    doubts: @doubts,
    unknown_modes: @unknown_modes,
    endings: Map.of_pairs([((Outcome.passed, none), assigned)]),
  }
}

// The sets of an attribute's values that the method can tell apart.
pub fn Conduct.cases(self, attribute: Str) -> List<Content> {
  contents.cases_for(@compared.get(attribute) else [])
}

fn as_old(cases: [Content]) -> List<Possible> {
  cases.map(content => Possible { content, is_old: true })
}

// Also returns the attributes that it unsettles.
fn Study.endings(self, start: Start, walk: Walk) -> (Endings, Set<Text>) {
  var endings: Endings = Map(), unsettled = Set<Text>()
  for node in 0..@course.trace.nodes.size {
    (at, holders) = @course.trace.nodes.key_at(node)
    outcome = Outcome.all.first_where(outcome => outcome.node() == at) else continue
    state = walk.state_at(node) else continue
    unsettled.add_all(walk.unsteady_at(node))
    endings[(outcome, holders.role(graph.result_variable))] = state.filter((name, left) => {
      first = start.state[name]
      left.size != first.size or not left.all(possible => first.has(possible))
    })
  }

  (endings, unsettled)
}
