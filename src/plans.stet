// Finds a sequence that prepares an object for a call, by the methods of its class.
import ./conduct
import ./contracts { Catalog, Contract, Request }
import ./interface { Interface }
import ./program { Program }
import ./suggest { Levels, Standing, Step, Suggestion }

pub type Planner { pub readonly offered: Interface, steps: List<Step> }

pub fn Planner.new(take offered: Interface) -> Planner {
  var steps = List<Step>()
  for method in offered.methods {
    if not method.is_property
        and step_at_best(method.call, method.request, method.contract) is some(step) {
      steps.push(step)
    }
  }

  Planner { offered, steps }
}

// A fault may be on a branch that's later ruled out.
fn step_at_best(call: Str, request: Request, contract: Contract) -> Step? {
  if contract.conduct.steered_by.is_empty() { return interface.step_by(call, request, contract) }

  sure = Frozen.of(conduct.Conduct { ..contract.conduct.value, doubts: Set() })
  interface.step_by(call, request, Contract { ..contract, faults: [], conduct: sure })
}

// A call that's to be prepared for needn't return.
pub fn goal_for(request: Request, contract: Contract) -> Step {
  Step {
    call: "",
    needs: contract.needs,
    request,
    refusals: contract.conduct.refusals,
    steered_by: contract.conduct.steered_by,
  }
}

pub fn Planner.suggest(
  self,
  program: Program,
  state: Levels,
  standing: Standing,
  goals: [Step],
  edit catalog: Catalog,
) -> Suggestion {
  suggest.suggest(
    @steps,
    state,
    standing,
    goals,
    (step, reached) => settled(program, step, reached, edit catalog),
  )
}

fn settled(program: Program, step: Step, standing: Standing, edit catalog: Catalog) -> Step? {
  whole = try step.request
  request = try catalog.settled(program, whole, standing.values, standing.unsteady)
  contract = catalog.finished_contract(program, request)
  if not contract.faults.is_empty() { return none }

  var found = if step.call == "" {
    goal_for(request, contract)
  } else {
    try interface.step_by(step.call, request, contract)
  }

  general = try catalog.conduct_of(program, whole)
  for (attribute, cases) in request.settled {
    found.rules_out.push((attribute, general.cases(attribute).filter(case => not cases.has(case))))
  }

  found
}
