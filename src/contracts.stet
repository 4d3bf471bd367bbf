// Works out what a method needs of its object, and what it leaves there.
part contracts_summary

import ./conduct { Conduct }
import ./contents { Ask, Content, State }
import ./copies
import ./delays
import ./flags
import ./graph { Gap, Outcome, Place, Range }
import ./holders { Role }
import ./levels { Change, Level, Levels, better, includes, level_of, unchanged }
import ./lower
import ./modes { ClassModes }
import ./program { Class, ClassId, FunctionId, Program }
import ./records { Making }
import ./second_tests
import ./settings
import ./tracing { Demand, Survey, Trace }

// What each path does to each attribute. One that's left out is unchanged.
pub type Effect = Map<Text, List<Change>>

pub spec fn changes_to(effect: Effect, attribute: Str) -> [Change] {
  if effect.get(attribute) is some(changes) { changes } else { [unchanged] }
}

pub fn may_clear(effect: Effect) -> Bool {
  effect.any((_, changes) => levels.is_spoiled(changes, :filled))
}

pub fn may_assign(effect: Effect, attribute: Str) -> Bool {
  effect.get(attribute) is some(changes) and changes.any(change => change is :becomes(_))
}

// One way for a call to end. `returned` is set if it gives back `self`, or a list that has it.
pub data Ending { outcome: Outcome, returned: Role?, effect: Effect = Map() }

// A method uses an attribute that it may have cleared itself, so no order of calls makes it safe.
// If it `is_refusal`, the method refuses a mode or an interlock that it has assigned.
pub data Fault { attribute: Text, place: Place, is_refusal: Bool = false }

pub fn Fault.describe(self, program: Program) -> Text {
  (first, then) = if @is_refusal { ("change", "refuse") } else { ("clear", "use") }
  "it may {first} {@attribute} and then {then} it, at {program.locate(@place)}"
}

pub data Contract {
  needs: Levels = Map(),
  faults: List<Fault> = [],
  endings: List<Ending> = [],
  gaps: List<Gap> = [],
  made: List<Making> = [],        // The objects that it makes, which aren't followed
  later_needs: Levels = Map(),    // What its generators and tasks may need after it has returned
  later_modes: List<Text> = [],   // The modes and interlocks for which they may refuse then
  handed_back: List<Text> = [],   // The optional settings that it may return untested
  may_return_none: Bool = false,  // It may do so even if those were all set.
  conduct: Frozen<Conduct> = Frozen.of(Conduct {}),
}

// A way of calling a method. `class` is the object's, which may have inherited the function.
pub data Request {
  class: ClassId,
  function: FunctionId,
  arguments: List<Range>,  // One for each parameter after `self`
  is_awaited: Bool = true,
  test: Ask? = none,  // What the result is tested for, if the call is a condition
  // The values that some of the object's attributes are known to be among
  settled: List<(Text, List<Content>)> = [],
}

// The contracts that have been asked for. One that's still being worked out is none.
pub type Catalog {
  contracts: Map<Request, Contract?> = Map(),
  settings: Map<ClassId, Set<Text>> = Map(),
  modes: Map<ClassId, Frozen<ClassModes>> = Map(),
}

pub fn Catalog.new() -> Catalog { Catalog {} }

fn Catalog.settings_of(edit self, program: Program, class: ClassId) -> Set<Text> {
  @settings.get_or_insert_by(class, () => settings.of_class(program, class))
}

pub fn Catalog.modes_of(edit self, program: Program, class: ClassId) -> Frozen<ClassModes> {
  if not @modes.has(class) {
    @modes[class] = Frozen.of(modes.of_class(program, class, @settings_of(program, class)))
  }

  @modes[class]
}

// Returns none only if the contract is needed in order to work itself out.
pub fn Catalog.contract(edit self, program: Program, request: Request) -> Contract? {
  if @contracts.get(request) is some(known) { return known }

  @contracts[request] = none
  contract = @work_out(program, request)
  @contracts[request] = contract
  contract
}

// The method's values settle some branches, the rest show which levels it needs, and those decide
// what's left for it to refuse.
fn Catalog.work_out(edit self, program: Program, request: Request) -> Contract {
  class_modes = @modes_of(program, request.class)
  var survey = @survey_for(program, request)
  draft = @follow(program, request.class, edit survey)
  findings = conduct.study(program, request, survey, draft, edit self) else {
    plain = conduct.by_second_tests_alone(class_modes, request.function)
    return sum_up(program, request, survey, draft, Map()).with_conduct(plain, [])
  }

  by_levels = if findings.settled is some(found) {
    var settled = copy found
    retraced = @follow(program, request.class, edit settled)
    sum_up(program, request, settled, retraced, findings.delayed_guards)
  } else {
    sum_up(program, request, survey, draft, findings.delayed_guards)
  }

  (by_values, faults) = findings.conduct(by_levels.needs, edit self)
  by_levels.with_conduct(by_values, faults)
}

// The method's graph, with the nodes from which this request's arguments leave it no way on.
fn Catalog.survey_for(edit self, program: Program, request: Request) -> Survey {
  var survey = Survey(lower.method_graph(program, request, @settings_of(program, request.class)))
  parameters = program.passed_parameters(request.function)
  deciding = @modes_of(program, request.class).deciding_in(request.function)
  survey.doomed_by_arguments =
    second_tests.dooms(program, survey, parameters, request.arguments, deciding)
  survey
}

fn Contract.with_conduct(take self, take conduct: Conduct, faults: [Fault]) -> Contract {
  for fault in faults { @faults.push_unique(fault) }
  @conduct = Frozen.of(conduct)
  self
}

// Returns all of the contract apart from its conduct.
fn sum_up(
  program: Program,
  request: Request,
  survey: Survey,
  trace: Trace,
  guards: delays.Guards,
) -> Contract {
  var contract = contract_of(trace, program.class(request.class))
  contract.gaps.append(delays.gaps(trace, survey.paths, guards))
  contract.made = records.makings_in(program, survey).values() + trace.made.keys()
  (contract.later_needs, contract.later_modes) = delays.left_open(trace, survey.paths, guards)
  if not lower.is_lazy(program.function(request.function), request.is_awaited) {
    results = survey.values.range(Outcome.passed.node(), :held(graph.result_variable))
    contract.may_return_none =
      results.levels.has(:null) or contract.handed_back.any(setting => contract.may_clear(setting))
  }

  contract
}

// Follows `self` through a method, along with its copies and its flags.
fn Catalog.follow(edit self, program: Program, id: ClassId, edit survey: Survey) -> Trace {
  class = program.class(id)
  optional = @settings_of(program, id)
  var draft =
    copies.add_to(tracing.of_method(program, id, survey, edit self), survey, class, optional)
  if survey.paths.flags.is_empty() { return draft }

  showings = flags.showings(draft, survey)
  flags.add_to(edit draft, showings)
  survey.guards = flags.guards(draft, survey)
  if showings.is_empty() and survey.guards.is_empty() { return draft }

  // A clear through a copy puts a flag out of date, but a flag may guard a copy. So the copies are
  // followed again, in a trace that has the same nodes.
  var trace = tracing.of_method(program, id, survey, edit self)
  flags.add_to(edit trace, showings)
  copies.add_to(trace, survey, class, optional)
}

// Adds to a request what's known of the arguments that make a difference.
pub fn Catalog.refined(
  edit self,
  program: Program,
  take request: Request,
  arguments: [graph.Given],
) -> Request? {
  found = try @conduct_of(program, request)
  for index, given in arguments {
    is_truth = given is :one_of(values) and contents.are_truths(values)
    if found.inputs.by_value.has(index) or (is_truth and found.inputs.by_truth.has(index)) {
      request.arguments[index].given = given
    }
  }

  request
}

// Adds to a request what's known of the attributes that its method branches on.
pub fn Catalog.settled(
  edit self,
  program: Program,
  take request: Request,
  state: State,
  unsteady: Set<Text>,
) -> Request? {
  found = try @conduct_of(program, request)
  for name in found.steered_by {
    values = state.get(name) else continue
    if unsteady.has(name) or not @modes_of(program, request.class).may_settle(name, values) {
      continue
    }

    cases = found.cases(name)
    possible =
      cases.filter(case => values.any(value => value.content.shared_with(case) is not none))
    if possible.size < cases.size - 1 { request.settled.push((name, possible)) }
  }

  request
}

pub fn Catalog.conduct_of(edit self, program: Program, request: Request) -> Frozen<Conduct>? {
  if @contracts.get(request) is some(known) { return known?.conduct }
  @contract(program, request)?.conduct
}

// For use when no other contract is being worked out.
pub fn Catalog.finished_contract(edit self, program: Program, request: Request) -> Contract {
  @contract(program, request) else panic("no other contract is being worked out")
}

// So is this. It keeps what's known of just the arguments that make a difference.
pub fn Catalog.finished_request(
  edit self,
  program: Program,
  class: ClassId,
  function: FunctionId,
  arguments: [Range],
) -> Request {
  by_level = Request {
    class,
    function,
    arguments: arguments.map(range => Range { levels: range.levels }),
  }

  @refined(program, by_level, arguments.map(range => range.given))
    else panic("no other contract is being worked out")
}

// Allows for each optional argument being passed or left out.
pub fn Catalog.contract_of_any_call(
  edit self,
  program: Program,
  class: ClassId,
  function: FunctionId,
) -> Contract {
  parameters = program.passed_parameters(function)
  arguments = parameters.map(parameter => {
    (range, default) =
      (graph.usable_or(parameter.default else :filled), graph.default_of(parameter))
    if default.given is :unseen(_, why) { return range.as_unseen(why) }
    if parameter.default != :empty { return range }

    // The levels show that a default of None or False may arrive, but not one that's empty.
    left_out = if default.given is :one_of(values) { values } else { contents.at_levels([:empty]) }
    Range { ..range, given: :one_of(left_out + contents.unknown()) }
  })

  @finished_contract(program, Request { class, function, arguments })
}

// Whether the two only differ in their results, or in what they leave in switches.
pub fn Contract.is_like(self, other: Contract, class_modes: ClassModes) -> Bool {
  @apart_from_result(class_modes) == other.apart_from_result(class_modes)
}

fn Contract.apart_from_result(self, class_modes: ClassModes) -> Contract {
  Contract {
    ..self,
    made: [],
    handed_back: [],
    may_return_none: false,
    conduct: Frozen.of(@conduct.as_shown(class_modes)),
  }
}

fn Contract.may_clear(self, attribute: Str) -> Bool {
  @endings.any(
    ending => ending.effect.get(attribute) is some(changes) and levels.is_spoiled(changes, :off)
  )
}

// Whether an effect has all that each way of returning does.
pub spec fn Contract.returns_within(self, effect: Effect) -> Bool {
  every ending in @endings {
    ending.outcome == :raised or every attribute: Text {
      every change in changes_to(ending.effect, attribute) {
        changes_to(effect, attribute).has(change)
      }
    }
  }
}

// What the paths that return do, or none if the method always raises.
pub fn Contract.effect_of_returning(self) -> Effect? {
  claim (result is none) == every ending in @endings { ending.outcome == :raised }
  claim if result is some(effect) { @returns_within(effect) }

  returning = @endings.filter(ending => ending.outcome != :raised)
  if returning.is_empty() { return none }

  var attributes = Set<Text>(), effect = Map<Text, List<Change>>()
  for ending in returning { tracing.add_keys(edit attributes, ending.effect) }
  for attribute in attributes {
    invariant every name: Text {
      if effect.get(name) is some(changes) {
        every ending in returning {
          every change in changes_to(ending.effect, name) { changes.has(change) }
        }
      } else {
        _rest.has(name) or not attributes.has(name)
      }
    }

    effect[attribute] = changes_in_any(returning, attribute)
  }

  effect
}

fn changes_in_any(endings: [Ending], attribute: Str) -> List<Change> {
  claim every change: Change {
    result.has(change) == any ending in endings { changes_to(ending.effect, attribute).has(change) }
  }

  var changes = List<Change>()
  for ending in endings {
    for change in ending.effect.get(attribute) else [unchanged] { changes.push_unique(change) }
  }

  changes
}
