// Writes what was found in the scripts, with a suggestion for each premature call.
import ./check { Call, Findings, Lack }
import ./contracts { Catalog, Request }
import ./plans { Planner }
import ./program { ClassId, Program }
import ./suggest { Step }
import ./tracing { Site }
import ./visits { Clash }

pub fn write(program: Program, findings: Findings) -> List<Text> {
  var lines = List<Text>(), catalog = Catalog.new(), planners = Map<ClassId, Planner>()
  unsafe_calls = findings.calls.filter(call => call.is_unsafe())
  for call in unsafe_calls {
    planner =
      planners.get_or_insert_by(call.class, () => Planner(program, call.class, edit catalog))
    lines.push(
      "{program.locate(call.site.place)}: {program.class(call.class).name}.{call.site.name} is premature"
    )
    for detail in reasons(program, call) + advice(program, planner, call, edit catalog) {
      lines.push("    {detail}")
    }
  }

  for gap in findings.gaps {
    lines.push("{program.locate(gap.place)}: not checked: {gap.reason}")
  }

  unchecked = if findings.gaps.is_empty() {
    ""
  } else {
    ", {findings.gaps.size.with_noun("place", "places")} not checked"
  }

  lines.push(
    "{findings.calls.size.with_noun("call", "calls")} checked, {unsafe_calls.size} premature{unchecked}."
  )
  lines
}

fn reasons(program: Program, call: Call) -> List<Text> {
  clashes = visits.clashes(call.visits, call.state)
  var lines = List<Text>()
  for name in Set.of(call.lacks.keys() + clashes.keys()).keys().sorted() {
    if call.lacks.get(name) is some(lack) { lines.push("{name} {explain(program, lack)}") }
    if clashes.get(name) is some(clash) { lines.push("{name} {explain_clash(program, clash)}") }
  }

  places = call.callers
    + call.visits.filter(visit => visit.is_refused(call.state)).filter_map(visit => visit.caller)
  if not places.is_empty() {
    callers =
      places.sorted_by(place => (place.file, place.line)).map(place => program.locate(place))
    lines.insert(0, "when reached from {Set.of(callers).keys().join(", ")}")
  }

  lines + call.faults.map(fault => fault.describe(program))
}

fn explain_clash(program: Program, clash: Clash) -> Text {
  verb = if clash.is_certain { "is" } else { "may be" }
  arriving = clash.values.filter_map(possible => if possible.content is :one(constant) {
    constant.text
  } else {
    none
  })

  listed = Set.of(arriving).keys().sorted().join(" or ")
  match clash.wanted {
    :one_of(values) => "must be {values.join(" or ")}, but {verb} {listed}"
    :none_of(values) => "must not be {values.join(" or ")}, but {verb} {listed}"
    :no_value => "may be refused, whichever value it has"
    :clear => {
      site = clash.values.filter_map(possible => possible.set_by).first()
      "must be clear, but {verb} set{site.map(known => by_and_at(program, known)) else ""}"
    }
  }
}

fn by_and_at(program: Program, site: Site) -> Text {
  culprit = if site.is_call { " by {site.name}" } else { "" }
  "{culprit} at {program.locate(site.place)}"
}

fn explain(program: Program, lack: Lack) -> Text {
  site = lack.cleared_by
    else return if lack.is_ever_set { "is set on only some paths" } else { "isn't set" }
  verb = if lack.is_ever_set { "may be reset" } else { "is reset" }
  "{verb}{by_and_at(program, site)}"
}

fn advice(program: Program, planner: Planner, call: Call, edit catalog: Catalog) -> List<Text> {
  var goals = List<Step>()
  for request in Set.of(call.visits.map(visit => Request { ..visit.request, settled: [] })) {
    goals.push(plans.goal_for(request, catalog.finished_contract(program, request)))
  }

  if goals.is_empty() { goals.push(Step { purpose: :goal, needs: call.needs }) }

  // A fault may be on a branch that an earlier call can rule out.
  hopeless: List<Text> = ["no earlier call can make it safe"]
  if not call.faults.is_empty() and not goals.all(goal => goal.is_steered()) { return hopeless }
  if call.site.name == "__init__" {
    return if call.faults.is_empty() {
      ["nothing can be called before the constructor"]
    } else {
      hopeless
    }
  }

  match planner.suggest(program, call.state, visits.standing_at(call.visits), goals, edit catalog) {
    :sequence(steps, _) =>
      ["call first: {steps.map(step => step.call()).join(" -> ")}"] + planner.doubts_about(steps)
    :impossible if not call.faults.is_empty() => hopeless
    :impossible => ["no sequence of calls is sure to supply what it needs"]
    :gave_up => ["there were too many sequences to search for a suggestion"]
  }
}
