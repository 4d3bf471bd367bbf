// Finds a sequence that prepares an object for a call, by the methods of its class.
import ./conduct { Conduct }
import ./contents
import ./contracts { Catalog, Contract, Request }
import ./interface { Interface, Offer, Passed }
import ./levels { Levels }
import ./modes { ClassModes }
import ./program { ClassId, Program }
import ./standings { Standing }
import ./suggest { Step, Suggestion }

// Each argument that's stored in a mode multiplies a method's calls by that mode's constants.
const max_calls_of_method = 256

pub type Planner {
  pub readonly offered: Interface,
  // Its methods, and each with the constants that it may store
  pub readonly calls: List<Offer> = [],
  steps: List<Step> = [],
  has_every_call: Bool = true,
}

pub fn Planner.new(program: Program, class: ClassId, edit catalog: Catalog) -> Planner {
  var planner = Planner { offered: interface.of_class(program, class, edit catalog) }
  var written = Set<Text>()
  for method in planner.offered.methods.filter(method => not method.is_property) {
    choices = choices_for(program, method, catalog.modes_of(program, class))
    ways = every_way(choices) else {
      planner.has_every_call = false
      planner.offered.methods.map(wanting => way_to_suit(wanting.contract.conduct, method, choices))
    }

    if written.add(method.call) { planner.calls.push(method) }
    for passed in Set.of(ways).keys().filter(passed => passed != method.passed) {
      call = interface.offer_of(
        program,
        class,
        method.name,
        method.request.function,
        passed,
        edit catalog,
      )
      if written.add(call.call) { planner.calls.push(call) }
    }
  }

  planner.steps =
    planner.calls.filter_map(call => step_at_best(call.call, call.request, call.contract))
  planner
}

// What each parameter may be given, beginning with what the offer itself gives it.
fn choices_for(program: Program, method: Offer, class_modes: ClassModes) -> List<List<Passed>> {
  var choices = method.passed.map(passed => [passed].list())
  for (index, mode) in method.contract.conduct.inputs.stores {
    named = class_modes.modes[mode]
    constants = named + named.flat_map(constant => program.members_beside(constant))
    for constant in constants.sorted_by(constant => constant.text[..]) {
      choices[index].push_unique(:constant(constant))
    }
  }

  choices
}

// Those with fewer constants come first. Returns none if there are too many.
fn every_way(choices: [List<Passed>]) -> List<List<Passed>>? {
  var ways: List<List<Passed>> = [[]]
  for options in choices {
    ways = ways.flat_map(way => options.map(option => way + [option]))
    if ways.size > max_calls_of_method { return none }
  }

  ways.sorted_by(way => way.count(passed => passed is :constant(_)))
}

// Passes constants that the `wanting` method accepts.
fn way_to_suit(wanting: Conduct, method: Offer, choices: [List<Passed>]) -> List<Passed> {
  var way = copy method.passed
  for (index, mode) in method.contract.conduct.inputs.stores {
    refusals = wanting.refusals.filter(refusal => refusal.attribute == mode)
    if refusals.is_empty() { continue }
    way[index] = choices[index].first_where(
      passed => passed is :constant(constant)
        and refusals.all(refusal => refusal.hits(contents.sure_of(constant)).is_empty())
    ) else continue
  }

  way
}

// A fault may be on a branch that's later ruled out.
fn step_at_best(call: Str, request: Request, contract: Contract) -> Step? {
  claim if result is some(step) {
    not contract.conduct.steered_by.is_empty() or interface.is_true_to(step, contract)
  }

  if contract.conduct.steered_by.is_empty() { return interface.step_by(call, request, contract) }

  sure = Frozen.of(Conduct { ..contract.conduct.value, doubts: Set(), unknown_modes: Set() })
  interface.step_by(call, request, Contract { ..contract, faults: [], conduct: sure })
}

// A call that's to be prepared for needn't return.
pub fn goal_for(request: Request, contract: Contract) -> Step {
  Step {
    purpose: :goal,
    needs: contract.needs,
    request,
    refusals: contract.conduct.refusals,
    has_unknown_mode: not contract.conduct.unknown_modes.is_empty(),
    steered_by: contract.conduct.steered_by,
  }
}

pub fn Planner.suggest(
  self,
  program: Program,
  state: Levels,
  standing: Standing,
  goals: [Step],
  edit catalog: Catalog,
) -> Suggestion {
  if goals.any(goal => goal.has_unknown_mode and not goal.is_steered()) { return :impossible }

  found = suggest.suggest(
    @steps,
    state,
    standing,
    goals,
    (step, reached) => settled(program, step, reached, edit catalog),
  )
  if found is :impossible and not @has_every_call { :gave_up } else { found }
}

// Says which of the steps can't be followed in full, so that their needs may not all be known.
pub fn Planner.doubts_about(self, sequence: [Step]) -> List<Text> {
  var doubts = Set<Text>()
  for method in @calls {
    gap = method.contract.gaps.first() else continue
    if sequence.any(step => step.call() == method.call) {
      doubts.add("{method.call} may need more: {gap.reason}")
    }
  }

  doubts.keys()
}

fn settled(program: Program, step: Step, standing: Standing, edit catalog: Catalog) -> Step? {
  whole = try step.request
  request = try catalog.settled(program, whole, standing.values, standing.unsteady)
  contract = catalog.finished_contract(program, request)
  if not (contract.faults.is_empty() and contract.conduct.unknown_modes.is_empty()) { return none }

  var found = match step.purpose {
    :offered(call) => try interface.step_by(call, request, contract)
    :goal => goal_for(request, contract)
  }

  general = try catalog.conduct_of(program, whole)
  for (attribute, cases) in request.settled {
    found.rules_out.push((attribute, general.cases(attribute).filter(case => not cases.has(case))))
  }

  found
}
