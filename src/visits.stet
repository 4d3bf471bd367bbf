// Follows the state of a script's object to each of its calls.
import ./conduct { Conduct }
import ./contents { Possible, State }
import ./contracts { Catalog, Request }
import ./graph { Place }
import ./levels { Levels }
import ./program { ClassId, Program }
import ./refusals { Wanted }
import ./standings { Standing }
import ./syntax { Constant }
import ./tracing { Site, Survey, Trace }
import ./unknown_objects
import ./walk { Course, Start }

// One way in which a call is reached.
pub data Visit {
  request: Request,
  conduct: Frozen<Conduct>,
  state: Frozen<State>,
  unsteady: Set<Text>,  // The attributes that other code may have changed
  caller: Place?,
}

// Returns the trace without the links that can't be taken, and with a visit for each call that's
// still reached.
pub fn add_to(
  program: Program,
  class: ClassId,
  survey: Survey,
  draft: Trace,
  script: walk.ScriptVariables,
  edit catalog: Catalog,
) -> Trace {
  class_modes = catalog.modes_of(program, class)
  start = Start {
    state: class_modes.first_state(program, class),
    variables: script.at(draft.graph_node(0)),
    unsteady: unknown_objects.changed_in_callbacks(program, class, survey, draft, edit catalog),
  }

  course = Course(program, class, class_modes, survey, draft, script.wanted)
  walk = course.walk(start, edit catalog)
  var settled = copy draft
  for edit demand in settled.demands {
    state = walk.state_at(demand.node) else {
      demand.faults.clear()
      continue
    }

    request = walk.request_at(demand.node, edit catalog) else continue
    contract = catalog.finished_contract(program, request)
    (demand.needs, demand.faults) = (contract.needs, contract.faults)
    (demand.later_needs, demand.later_modes) = (contract.later_needs, contract.later_modes)
    demand.modes = contract.conduct.refusable()
    settled.gaps.extend(contract.gaps)
    demand.visits.push(Visit {
      request,
      conduct: contract.conduct,
      state,
      unsteady: if demand.is_delayed {
        Set.of(class_modes.all())
      } else {
        walk.unsteady_at(demand.node)
      },
      caller: demand.caller,
    })

    for edit link in settled.links[demand.node] {
      ending = contract.endings.first_where(
        ending => link.ending == (ending.outcome, ending.returned)
      ) else continue
      link.effect = ending.effect
    }
  }

  for node, edit links in settled.links {
    var index = -1
    links.retain(_ => {
      index += 1
      walk.passages[node][index] != :shut
    })
  }

  settled
}

// Whether a mode that the call refuses, or an interlock that's set, may arrive. Any value may be
// refused if it isn't known which are. `levels` has what's guaranteed there.
pub spec fn Visit.may_be_refused(self, levels: Levels) -> Bool {
  opaque
  @conduct.unknown_modes.size > 0 or any refusal in @conduct.refusals {
    refusal.applies(levels)
      and @state.value.get(refusal.attribute) is some(values)
      and refusal.may_meet(values)
  }
}

fn Visit.values(self, attribute: Str) -> [Possible] {
  if @state.value.get(attribute) is some(values) { values } else { [] }
}

pub fn Visit.is_refused(self, levels: Levels) -> Bool {
  @conduct.refusals.any(
    refusal => refusal.applies(levels)
      and not refusal.sure_hits(@values(refusal.attribute)).is_empty()
  )
}

// The attributes for which it may be refused, whether that's sure or not.
pub fn Visit.doubts(self, levels: Levels) -> List<Text> {
  claim if @may_be_refused(levels) { not result.is_empty() }

  var names = @conduct.doubts.keys() + @conduct.unknown_modes.keys()
  for refusal in @conduct.refusals {
    if refusal.applies(levels) and not refusal.hits(@values(refusal.attribute)).is_empty() {
      names.push(refusal.attribute)
    }
  }

  names
}

// What's possible at any one of the visits.
pub fn standing_at(visits: [Visit]) -> Standing {
  var standing = Standing {}
  for visit in visits {
    standing.unsteady.add_all(visit.unsteady)
    for attribute, values in visit.state.value {
      unsigned = values.map(possible => Possible { ..possible, set_by: none })
      _ = contents.add_all(edit standing.values.get_or_insert(attribute, []), unsigned)
    }
  }

  standing
}

// The refused values of one attribute that arrive at a call. It `is_certain` if no other does.
pub data Clash { wanted: Wanted, values: List<Possible>, is_certain: Bool }

pub fn clashes(visits: [Visit], levels: Levels) -> Map<Text, Clash> {
  var found = Map<Text, Clash>(), certain = Map<Text, Int>()
  for visit in visits {
    applying = visit.conduct.refusals.filter(refusal => refusal.applies(levels))
    for name, parts in applying.group_by(refusal => copy refusal.attribute) {
      refusal = refusals.combined(parts)
      hits = refusal.sure_hits(visit.values(name))
      if hits.is_empty() { continue }

      found.get_or_insert(name, Clash {
        wanted: refusal.wanted,
        values: [],
        is_certain: false,
      }).values.extend(hits)

      if refusal.is_certain(visit.values(name)) and hits == refusal.hits(visit.values(name)) {
        certain.increment(name)
      }
    }
  }

  for name, edit clash in found { clash.is_certain = certain.get(name) == visits.size }
  found
}
