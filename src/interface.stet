// What a class offers to the scripts that use it.
import ./contracts { Catalog, Contract, Effect, Request }
import ./graph { exactly }
import ./levels { guaranteed }
import ./program { ClassId, FunctionId, Program }
import ./suggest { Levels, Step, level_of }

// A call that a script can make. `call` is how it's written, as in "load(path)".
pub data Offer { name: Text, call: Text, is_property: Bool, contract: Contract }

pub data Interface {
  constructors: List<Offer>,
  methods: List<Offer>,
  steps: List<Step>,  // The calls that may be suggested
  defaults: Levels,
}

pub fn of_class(program: Program, id: ClassId, edit catalog: Catalog) -> Interface {
  class = program.class(id)
  var interface = Interface { constructors: [], methods: [], steps: [], defaults: class.defaults }
  for name, function in class.methods {
    if name == "__init__" {
      interface.constructors = offers(program, id, class.name, function, edit catalog)
    } else if not name.starts_with("_") and program.function(function).kind is :method | :property {
      interface.methods.append(offers(program, id, name, function, edit catalog))
    }
  }

  interface.steps = interface.methods.filter_map(step_for)
  interface
}

// The call with just its required arguments, and then the one with them all if that does more.
fn offers(
  program: Program,
  class: ClassId,
  name: Str,
  id: FunctionId,
  edit catalog: Catalog,
) -> List<Offer> {
  function = program.function(id)
  parameters = function.passed_parameters()
  var found = List<Offer>()
  for passes_all in [false, true] {
    arguments = parameters.map(
      parameter => exactly(if passes_all { :filled } else { parameter.default else :filled })
    )
    contract = catalog.contract(program, Request { class, function: id, arguments })
      else panic("no other contract is being worked out")
    if found.any(offer => offer.contract.apart_from_result() == contract.apart_from_result()) {
      continue
    }

    passed = parameters.filter(parameter => passes_all or parameter.default is none)
    written = passed.map(parameter => if parameter.is_keyword_only {
      "{parameter.name}=..."
    } else {
      parameter.name
    })

    keyword = if function.is_async { "await " } else { "" }
    is_property = function.kind == :property
    call = if is_property { "{name} (a property)" } else { "{keyword}{name}({written.join(", ")})" }
    found.push(Offer { name, call, is_property, contract })
  }

  found
}

// A call is never suggested if it always raises, or can fail even when its needs are met.
fn step_for(offer: Offer) -> Step? {
  if offer.is_property or not offer.contract.faults.is_empty() { return none }
  Step {
    call: offer.call,
    needs: offer.contract.needs,
    changes: try offer.contract.effect_of_returning(),
  }
}

// What's guaranteed of a new object, when only the constructor's required arguments are passed.
pub fn Interface.start(self) -> Levels {
  var state = copy @defaults
  constructor = @constructors.first() else return state
  for attribute, changes in constructor.contract.effect_of_returning() else Map() {
    state[attribute] = guaranteed(changes, level_of(state, attribute))
  }

  state
}
