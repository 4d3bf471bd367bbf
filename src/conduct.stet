// Works out what a method needs of its object's modes and interlocks, and what it leaves in those
// and in its switches.
part conduct_refusals, conduct_branches

import ./contents { Content, Possible, State }
import ./contracts { Catalog, Fault, Request }
import ./copies
import ./delays
import ./flags
import ./graph { Node, Outcome, Reading }
import ./holders { Role }
import ./levels { Level }
import ./modes { Followed }
import ./program { Program }
import ./refusals { Refusal, Wanted }
import ./suggest { Levels, level_of }
import ./syntax { Constant }
import ./trace { Link, Survey, Trace }
import ./uses
import ./walk { Course, Start, Walk }

pub data Conduct {
  // Each attribute that it tests, with the constants that it's compared with
  compared: Map<Text, List<Constant>> = Map(),
  refusals: List<Refusal> = [],
  doubts: Set<Text> = Set(),  // The modes that it gives an unknown value, which it may then refuse
  // The attributes that it may refuse whatever they have, by a name whose value isn't known
  unknown_modes: Set<Text> = Set(),
  // What each way of ending may leave in the attributes that it changes or tests
  endings: Map<(Outcome, Role?), State> = Map(),
  unsettles: Set<Text> = Set(),     // The attributes that may go on changing after it has returned
  steered_by: List<Text> = [],      // It may do less if it's known what these attributes have.
  may_return: Bool = true,          // That's without going ahead from a refusal.
  takes: List<Size> = [],           // The parameters whose values make a difference
  takes_truths: List<Size> = [],    // Those that only do as True or False
  stores: List<(Size, Text)> = [],  // Those that it stores in a mode
}

// A method that does something with those attributes, and what's been found of it so far.
pub type Study {
  course: Course,
  start: Start,
  kept: Set<Text>,  // The attributes that it assigns, and those that are settled
  settled: Survey? = none,
  refusing: flags.Refusals,
  unseen_guards: List<uses.Comparison>,  // Where it may refuse an unknown mode
  conduct: Conduct,
  pub readonly delayed_guards: delays.Guards = Map(),
}

// `draft` follows every path of the method. Returns none if it leaves the attributes alone.
pub fn study(
  program: Program,
  request: Request,
  survey: Survey,
  draft: Trace,
  edit catalog: Catalog,
) -> Study? {
  followed = catalog.modes_of(program, request.class)
  var conduct = Conduct {}, touched = draft.attributes().keys().filter(name => followed.has(name))
  leaves_alone = touched.is_empty() and draft.calls.is_empty() and draft.losses.is_empty()
  if followed.is_empty() or (leaves_alone and followed.unseen.is_empty()) { return none }

  found = uses.of_method(program, request.class, survey.paths)
  for name, constants in found.tested {
    if followed.has(name) { conduct.compared[name] = constants.keys() }
  }

  for _, call in draft.calls {
    for name, constants in catalog.conduct_of(program, call.request)?.compared else Map() {
      conduct.compared.get_or_insert(name, []).extend(constants)
    }
  }

  // One that's against a parameter counts too, since a caller may pass an unseen name.
  var guards = found.comparisons.filter(
    test => test.against is :unseen(_) or followed.unseen.has(test.attribute)
  )
  may_refuse = not (conduct.compared.is_empty() and guards.is_empty())
  refusing: flags.Refusals = if may_refuse { flags.refusals(survey) } else { Map() }
  guards.retain(test => refusing.has((test.node, true)) or refusing.has((test.node, false)))
  if leaves_alone and guards.is_empty() { return none }

  for name in conduct.compared.keys() { touched.push_unique(name) }
  if touched.any(name => followed.may_refuse(name))
      or not (draft.calls.is_empty() and guards.is_empty()) {
    conduct.takes = found.deciding.keys()
  }

  for name in touched {
    for source in found.given.get(name) else Set() {
      :parameter(index) = source else continue
      edit takes = if followed.may_refuse(name) { conduct.takes } else { conduct.takes_truths }
      takes.push_unique(index)
      if followed.modes.has(name) { conduct.stores.push((index, name)) }
    }
  }

  var study = Study {
    course: Course(program, request.class, followed, survey, draft),
    start: Start { state: Map.of(touched, name => (name, as_old(conduct.cases(name)))) },
    kept: copies.replaced_in(draft),
    refusing,
    unseen_guards: guards.filter(test => followed.cannot_answer(test)),
    conduct,
  }

  for (name, cases) in request.settled {
    study.start.state[name] = as_old(cases)
    study.kept.add(name)
  }

  study.start = study.start_that_goes_ahead(edit catalog)
  walk = study.course.walk(study.start, edit catalog)
  var summary = Conduct { ..study.conduct, may_return: study.may_return(walk) }
  (summary.endings, summary.unsettles) = study.endings(walk)
  if request.settled.is_empty() { summary.steered_by = study.steering(walk, edit catalog) }
  settled = study.without_shut_edges(walk, edit catalog)
  Study { ..study, conduct: summary, settled, delayed_guards: study.delayed_guards_in(walk) }
}

// The method's graph as far as it can be taken, if that leaves anything out.
pub fn Study.settled_survey(self) -> Survey? { @settled }

// Adds what's been found to the contract, which has what the method needs by level.
pub fn Study.finish(self, edit contract: contracts.Contract, edit catalog: Catalog) {
  var conduct = copy @conduct
  for fault in @add_refusals(edit conduct, contract.needs, edit catalog) {
    contract.faults.push_unique(fault)
  }

  conduct.keep_refused_values()
  contract.conduct = Frozen.of(conduct)
}

// A guard doesn't get rid of a value that it refuses. If it did, a premature call would hide the
// next one. It's only kept by such a call, so it's unlikely.
fn Conduct.keep_refused_values(edit self) {
  for refusal in @refusals {
    for _, edit state in @endings {
      edit left = state.get(refusal.attribute) else continue
      if not left.any(possible => possible.is_old) { continue }
      for possible in as_old(refusal.refused) {
        if not left.has(possible) { left.push_unique(Possible { ..possible, odds: :unlikely }) }
      }
    }
  }
}

// The modes and interlocks for which it may refuse.
pub fn Conduct.refusable(self) -> List<Text> {
  @refusals.map(refusal => refusal.attribute) + @unknown_modes.keys()
}

// What the paths that return may leave.
pub fn Conduct.left_on_returning(self) -> State {
  returning = @endings.filter((ending, _) => ending.0 != :raised).values()
  Map.of(returning.flat_map(state => state.keys()), name => {
    var left = List<Possible>()
    for state in returning {
      _ = contents.add_all(edit left, state.get(name) else as_old(@cases(name)))
    }

    (name, left)
  })
}

// What it refuses, and what it assigns to modes.
pub fn Conduct.as_shown(self, followed: Followed) -> Conduct {
  assigned = @left_on_returning()
    .filter((name, left) => followed.modes.has(name) and left.any(possible => not possible.is_old))
  Conduct {
    refusals: @refusals,
    doubts: @doubts,
    unknown_modes: @unknown_modes,
    endings: Map.of_pairs([((Outcome.passed, none), assigned)]),
  }
}

// The sets of an attribute's values that the method can tell apart.
pub fn Conduct.cases(self, attribute: Str) -> List<Content> {
  contents.cases_for(@compared.get(attribute) else [])
}

fn as_old(cases: [Content]) -> List<Possible> {
  cases.map(content => Possible { content, is_old: true })
}

// Also returns the attributes that it unsettles.
fn Study.endings(self, walk: Walk) -> (Map<(Outcome, Role?), State>, Set<Text>) {
  var endings = Map<(Outcome, Role?), State>(), unsettled = Set<Text>()
  for node in 0..@course.trace.nodes.size {
    (at, holders) = @course.trace.nodes.key_at(node)
    outcome = Outcome.all.first_where(outcome => outcome.node() == at) else continue
    state = walk.state_at(node) else continue
    unsettled.add_all(walk.unsteady_at(node))
    endings[(outcome, holders.role(graph.result_variable))] = state.filter((name, left) => {
      first = @start.state[name]
      left.size != first.size or not left.all(possible => first.has(possible))
    })
  }

  (endings, unsettled)
}
