// What a class offers to the scripts that use it.
import ./contents
import ./contracts { Catalog, Contract, Effect, Request }
import ./flow { Route }
import ./graph { Outcome, Range, exactly }
import ./levels { Level, Levels, guaranteed, level_of }
import ./program { ClassId, FunctionId, Program }
import ./records
import ./standings { Standing }
import ./suggest { Step }
import ./syntax { Constant }
import ./tracing { Demand, Trace }

// What a call gives a parameter.
pub type Passed = nothing | anything | constant(Constant)

// A call that a script can make. `call` is how it's written, as in "load(path)".
pub data Offer {
  name: Text,
  call: Text,
  is_property: Bool,
  passed: List<Passed>,
  request: Request,
  contract: Contract,
}

pub data Interface {
  constructors: List<Offer>,
  methods: List<Offer>,
  steps: List<Step>,  // The calls that may be suggested
  defaults: Levels,
  first_values: contents.State,  // Those of its modes, interlocks and switches
}

pub fn of_class(program: Program, id: ClassId, edit catalog: Catalog) -> Interface {
  claim every step in result.steps {
    any method in result.methods { is_true_to(step, method.contract) }
  }

  class = program.class(id)
  var interface = Interface {
    constructors: [],
    methods: [],
    steps: [],
    defaults: class.defaults,
    first_values: catalog.modes_of(program, id).first_state(program, id),
  }

  for name, function in class.methods {
    if name == "__init__" {
      interface.constructors = offers(program, id, class.name, function, edit catalog)
    } else if not name.starts_with("_") and program.function(function).kind is :method | :property {
      interface.methods.append(offers(program, id, name, function, edit catalog))
    }
  }

  interface.steps = interface.methods.filter_map(step_for)
  interface
}

// The call with just its required arguments, and then the one with them all if that does more.
fn offers(
  program: Program,
  class: ClassId,
  name: Str,
  id: FunctionId,
  edit catalog: Catalog,
) -> List<Offer> {
  class_modes = catalog.modes_of(program, class)
  var found = List<Offer>()
  for passes_all in [false, true] {
    passed = program.passed_parameters(id)
      .map(parameter => if passes_all or parameter.default is none {
        Passed.anything
      } else {
        :nothing
      })

    offer = offer_of(program, class, name, id, passed, edit catalog)
    if not found.any(other => other.contract.is_like(offer.contract, class_modes)) {
      found.push(offer)
    }
  }

  found
}

pub fn offer_of(
  program: Program,
  class: ClassId,
  name: Str,
  id: FunctionId,
  passed: [Passed],
  edit catalog: Catalog,
) -> Offer {
  function = program.function(id)
  var arguments = List<Range>(), written = List<Text>()
  for index, parameter in program.passed_parameters(id) {
    is_by_name = parameter.is_keyword_only or passed[..index].has(:nothing)
    match passed[index] {
      :nothing => arguments.push(graph.default_of(parameter))
      :anything => {
        arguments.push(exactly(:filled))
        written.push(if is_by_name { "{parameter.name}=..." } else { parameter.name })
      }
      :constant(constant) => {
        arguments.push(graph.just(constant))
        written.push(if is_by_name { "{parameter.name}={constant.text}" } else { constant.text })
      }
    }
  }

  request = catalog.finished_request(program, class, id, arguments)
  var contract = catalog.finished_contract(program, request)
  contract.gaps = records.apart_from_made(program, contract.gaps, contract.made, edit catalog)
  keyword = if function.is_async { "await " } else { "" }
  is_property = function.kind == :property
  call = if is_property { "{name} (a property)" } else { "{keyword}{name}({written.join(", ")})" }
  Offer { name, call, is_property, passed, request, contract }
}

pub spec fn is_true_to(step: Step, contract: Contract) -> Bool {
  contract.faults.is_empty()
    and contract.conduct.unknown_modes.is_empty()
    and identical(step.needs, contract.needs)
    and step.refusals == contract.conduct.refusals
    and contract.returns_within(step.changes)
}

// **A step whose needs are met isn't premature on any path through its method.** Only a check of
// what the method has just stored may still refuse.
pub proof fn step_is_not_premature(
  step: Step,
  contract: Contract,
  trace: Trace,
  demand: Demand,
  attribute: Text,
  route: Route,
  before: Level,
) {
  require is_true_to(step, contract), contract.covers_uses(trace)
  require any listed in trace.demands { identical(listed, demand) }
  require trace.leads_to(attribute, route.arcs, demand.node)
  require before.meets(level_of(step.needs, attribute))

  claim flow.level_after(route.arcs, before).meets(level_of(demand.needs, attribute))
    or (demand.follows_store and flow.change_of(route.arcs) is :becomes(_))

  tracing.is_made_by(trace, attribute, route, demand.node)
}

// **A step allows for every path through its method that returns,** which is what
// `suggest.holds_on_every_path` takes for granted.
pub proof fn step_allows_for_every_path(
  step: Step,
  contract: Contract,
  trace: Trace,
  attribute: Text,
  route: Route,
  end: Size,
  outcome: Outcome,
) {
  require is_true_to(step, contract), contract.covers_endings(trace)
  require trace.leads_to(attribute, route.arcs, end)
  require end < trace.nodes.size, trace.nodes.key_at(end).0 == outcome.node(), outcome != :raised

  claim step.may_make(attribute, flow.change_of(route.arcs))

  tracing.is_made_by(trace, attribute, route, end)
}

// A call is never suggested if it always raises, or can fail even when its needs are met.
fn step_for(offer: Offer) -> Step? {
  claim if result is some(step) { is_true_to(step, offer.contract) }

  if offer.is_property { none } else { step_by(offer.call, offer.request, offer.contract) }
}

pub fn step_by(call: Str, request: Request, contract: Contract) -> Step? {
  claim if result is some(step) { is_true_to(step, contract) }

  conduct = contract.conduct
  is_in_doubt = not (conduct.doubts.is_empty() and conduct.unknown_modes.is_empty())
  if is_in_doubt or not (contract.faults.is_empty() and conduct.may_return) { return none }

  Step {
    purpose: :offered(call),
    needs: contract.needs,
    changes: try contract.effect_of_returning(),
    request,
    refusals: conduct.refusals,
    values: conduct.left_on_returning(),
    unsettles: conduct.unsettles,
    steered_by: conduct.steered_by,
  }
}

// What's guaranteed of a new object, when only the constructor's required arguments are passed.
pub fn Interface.start(self) -> Levels {
  var state = copy @defaults
  constructor = @constructors.first() else return state
  for attribute, changes in constructor.contract.effect_of_returning() else Map() {
    state[attribute] = guaranteed(changes, level_of(state, attribute))
  }

  state
}

// The same, for its modes, interlocks and switches.
pub fn Interface.first_standing(self) -> Standing {
  standing = Standing { values: @first_values }
  constructor = @constructors.first() else return standing
  after_constructor(standing, constructor.contract)
}

pub fn after_constructor(take standing: Standing, constructor: Contract) -> Standing {
  conduct = constructor.conduct
  standing.after(conduct.left_on_returning(), conduct.unsettles)
}
