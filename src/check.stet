// Follows each object that a script makes, and finds what's guaranteed at each of its calls.
import ./contracts { Catalog, Fault }
import ./delays
import ./graph { Gap, Node, Place, Variable }
import ./holders { Holders, Role }
import ./levels { Change, Level, Levels, better, common, guaranteed, level_of, raise_to, worse }
import ./lower
import ./program { ClassId, Program }
import ./records
import ./suggest { Step }
import ./tracing { Demand, Site, Survey, Trace }
import ./unknown_objects { Watched }
import ./values { Values }
import ./visits { Visit }
import ./walk

// Why an attribute can't be relied on at a call.
pub data Lack { is_ever_set: Bool, cleared_by: Site? }

// A call in a script, over every path that reaches it with an object of this class.
pub data Call {
  site: Site,
  class: ClassId,
  needs: Levels,
  state: Levels = Map(),  // What's guaranteed just before it
  lacks: Map<Text, Lack> = Map(),
  faults: List<Fault>,
  callers: List<Place> = [],  // If it's in a function, the calls that lead to it too early
  visits: List<Visit> = [],
}

pub fn Call.is_unsafe(self) -> Bool {
  not @lacks.is_empty() or not @faults.is_empty() or @visits.any(visit => visit.is_refused(@state))
}

// Whether it isn't premature, though it may be refused for a mode or an interlock.
spec fn Call.hides_refusal(self) -> Bool {
  not @is_unsafe() and any visit in @visits { visit.may_be_refused(@state) }
}

// A call that isn't premature is listed for each mode that isn't known, if it may refuse that.
fn Call.gaps(self) -> List<Gap> {
  claim not result.is_empty() or not @hides_refusal()

  if @is_unsafe() { return [] }
  @visits.flat_map(visit => visit.doubts(@state)).sorted().map(mode => Gap {
    place: @site.place,
    reason: "{mode} isn't known, and {@site.name} may refuse it",
  })
}

// Whether this keeps every lack, need and fault of the other, and guarantees no more than it does.
pub spec fn Call.covers(self, other: Call) -> Bool {
  @site == other.site
    and @class == other.class
    and every fault in other.faults { @faults.has(fault) }
    and every caller in other.callers { @callers.has(caller) }
    and every visit in other.visits {
      any kept in @visits { identical(kept, visit) }
    }
    and every attribute: Text {
      (@lacks.has(attribute) or not other.lacks.has(attribute))
        and level_of(@needs, attribute).meets(level_of(other.needs, attribute))
        and level_of(other.state, attribute).meets(level_of(@state, attribute))
    }
}

pub data Findings { calls: List<Call>, gaps: List<Gap> }

pub table Verdict | exit_code: u8 {
  clean           | 0
  premature       | 1
  incomplete      | 3
}

pub fn Findings.verdict(self) -> Verdict {
  claim (result == :clean) == (@gaps.is_empty() and every call in @calls { not call.is_unsafe() })
  claim (result == :premature) == any call in @calls { call.is_unsafe() }

  if @calls.any(call => call.is_unsafe()) {
    :premature
  } else if @gaps.is_empty() {
    :clean
  } else {
    :incomplete
  }
}

// Checks the program's files from `first` on.
pub fn scripts(program: Program, first: Size) -> Findings {
  // No call or gap that's found in a script is lost on the way to the report.
  claim every findings_in returned found { result.covers(found) }

  // **A script isn't clean if a call may be refused for a mode or an interlock.**
  claim result.gaps.size > 0 or every call in result.calls { not call.hides_refusal() }

  var catalog = Catalog.new(), calls = Map<(Site, ClassId), Call>(), gaps = Set<Gap>()
  watched = unknown_objects.watched_names(program, edit catalog)
  for file in first..program.files.size {
    invariant are_filed(calls)
    invariant every findings_in returned earlier {
      every call in earlier.calls { has_call(calls, call) }
        and every gap in earlier.gaps { gaps.has(gap) }
    }

    found = findings_in(program, file, watched, edit catalog)
    add_calls(edit calls, take found.calls)
    gaps.extend(found.gaps)
  }

  add_doubts(edit gaps, calls)
  in_order(calls, gaps)
}

fn add_doubts(edit gaps: Set<Gap>, calls: Map<(Site, ClassId), Call>) {
  claim every gap in old gaps { gaps.has(gap) }
  claim gaps.size > 0 or every _, call in calls { not call.hides_refusal() }

  for _, call in calls { gaps.extend(call.gaps()) }
}

spec fn Findings.covers(self, other: Findings) -> Bool {
  every call in other.calls {
    any merged in @calls { merged.covers(call) }
  } and every gap in other.gaps { @gaps.has(gap) }
}

fn in_order(calls: Map<(Site, ClassId), Call>, gaps: Set<Gap>) -> Findings {
  claim every _, call in calls {
    any listed in result.calls { identical(listed, call) }
  }

  claim every listed in result.calls {
    any _, call in calls { identical(listed, call) }
  }

  claim result.gaps.size == gaps.size and every gap in gaps { result.gaps.has(gap) }

  Findings {
    calls: calls.values()
      .sorted_by(call => (call.site.place.file, call.site.place.line, call.site.place.column)),
    gaps: gaps.keys().sorted_by(gap => (gap.place.file, gap.place.line, gap.place.column)),
  }
}

fn findings_in(program: Program, file: Size, watched: Watched, edit catalog: Catalog) -> Findings {
  // The findings are those of the last pass.
  claim last follow_objects returned found
    and result.covers(Findings { calls: found.calls.values(), gaps: found.gaps.keys() })

  var survey = Survey(lower.script_graph(program, file)), may_give_none = Set<Node>()
  var found = follow_objects(program, survey, may_give_none, edit catalog)

  // What one object gives may be stored in another, which may then give None in its turn.
  while not may_give_none.has_all(found.may_give_none) {
    // The prover manages without this, but only slowly.
    invariant last follow_objects returned latest and identical(latest, found)

    may_give_none.add_all(found.may_give_none)
    survey.values = Values(survey.paths, may_give_none)
    found = follow_objects(program, survey, may_give_none, edit catalog)
  }

  unknown = unknown_objects.gaps(survey, found.accessed_at, found.gives_itself_at, watched)
  Findings { calls: found.calls.values(), gaps: found.gaps.keys() + unknown }
}

// What's found by following each object that one script makes.
type Objects {
  calls: Map<(Site, ClassId), Call> = Map(),
  gaps: Set<Gap> = Set(),
  accessed_at: Set<Node> = Set(),
  gives_itself_at: Set<Node> = Set(),
  may_give_none: Set<Node> = Set(),
}

// If this finds any more nodes than are `known` to give None, it has to be run again, so it doesn't
// go on to work out the calls.
fn follow_objects(
  program: Program,
  survey: Survey,
  known: Set<Node>,
  edit catalog: Catalog,
) -> Objects {
  claim every calls_in returned made {
    every call in made { has_call(result.calls, call) }
  }

  makings = records.makings_in(program, survey)
  var found = Objects { gaps: survey.paths.gaps }, variables = Map<ClassId, walk.ScriptVariables>()

  // By class, and whether it's a record
  var held_by = Map<(ClassId, Bool), Set<(Variable, Role)>>()
  for edge in survey.paths.reachable_nodes().keys().flat_map(node => survey.paths.edges[node]) {
    invariant are_filed(found.calls)
    invariant every calls_in returned made {
      every call in made { has_call(found.calls, call) }
    }

    :create(variable, class, _) = edge.operation else continue
    var trace =
      tracing.of_object(program, class, survey, (edge.to, Holders(variable)), edit catalog)
    defaults = program.class(class).defaults
    may_be_lost = not (trace.losses.is_empty() and survey.paths.callback_starts.is_empty())
    record = if may_be_lost and makings.get(variable) is some(making) {
      records.needs_of(program, making, edit catalog)
    } else {
      none
    }

    found.gaps.extend(records.gaps_that_matter(program, trace, record, edit catalog))
    found.gaps.extend(delays.gaps(trace, survey.paths))
    stays_record = record is some(needs) and not records.is_ever_spoiled(trace, needs)
    held_by.get_or_insert((class, stays_record), Set()).add_all(trace.held_by)
    found.accessed_at.add_all(trace.accessed_at)
    found.gives_itself_at.add_all(trace.gives_itself_at)
    if not catalog.modes_of(program, class).is_empty() {
      script = variables.get_or_insert_by(
        class,
        () => walk.ScriptVariables(program, class, survey, edit catalog),
      )
      settled = visits.add_to(program, class, survey, trace, script, edit catalog)

      // A generator or a task may only need something for the values that it's passed.
      found.gaps.add_all(settled.gaps.difference(trace.gaps))
      found.gaps.extend(delays.gaps(settled, survey.paths))
      trace = settled
    }

    found.may_give_none.extend(nodes_that_may_give_none(trace, defaults))
    if not known.has_all(found.may_give_none) { continue }
    add_calls(edit found.calls, calls_in(trace, class, defaults))
  }

  for (class, is_record), names in held_by {
    found.gaps.extend(
      unknown_objects.gaps_in_callbacks(program, class, is_record, survey, names, edit catalog)
    )
  }

  found
}

spec fn are_filed(calls: Map<(Site, ClassId), Call>) -> Bool {
  every key, call in calls { key == (call.site, call.class) }
}

spec fn has_call(calls: Map<(Site, ClassId), Call>, call: Call) -> Bool {
  calls.get((call.site, call.class)) is some(merged) and merged.covers(call)
}

fn add_calls(edit calls: Map<(Site, ClassId), Call>, take more: List<Call>) {
  proved require are_filed(calls)
  claim are_filed(calls)
  claim every call in old more { has_call(calls, call) }
  claim every _, earlier in old calls { has_call(calls, earlier) }

  for done, call in take more {
    invariant are_filed(calls) and every added in (old more)[..done] { has_call(calls, added) }
    invariant every _, earlier in old calls { has_call(calls, earlier) }

    add_call(edit calls, call)
  }
}

fn add_call(edit calls: Map<(Site, ClassId), Call>, take call: Call) {
  proved require are_filed(calls)
  claim are_filed(calls)
  claim has_call(calls, old call)
  claim every _, earlier in old calls { has_call(calls, earlier) }

  key = (call.site, call.class)
  if edit calls.get(key) is some(earlier) { earlier.merge(call) } else { calls[key] = call }
}

fn nodes_that_may_give_none(trace: Trace, defaults: Levels) -> List<Node> {
  var nodes = trace.answers.filter(answer => answer.may_be_none).map(answer => answer.node)
  for attribute in Set.of(trace.answers.flat_map(answer => answer.attributes)) {
    changes = trace.changes_at(attribute)
    start = level_of(defaults, attribute)
    for answer in trace.answers {
      if answer.attributes.has(attribute)
          and changes[answer.node].any(change => change.apply(start) == :null) {
        nodes.push(answer.node)
      }
    }
  }

  nodes.map(node => trace.graph_node(node))
}

// Whether a call has what the paths to it do to one attribute: it's found lacking exactly when one
// of them falls short, and none of them leaves it worse than is said to be guaranteed.
pub spec fn Call.judges(self, attribute: Str, trace: Trace, node: Int, start: Level) -> Bool {
  is_short = any change: Change {
    trace.may_make(attribute, node, change)
      and not change.apply(start).meets(level_of(@needs, attribute))
  }

  @lacks.has(attribute) == is_short and every change: Change {
    if trace.may_make(attribute, node, change) {
      change.apply(start).meets(level_of(@state, attribute))
    }
  }
}

spec fn Call.is_for(self, demand: Demand, class: ClassId) -> Bool {
  @site == demand.site
    and @class == class
    and identical(@needs, demand.needs)
    and @faults == demand.faults
    and identical(@visits, demand.visits)
}

// **Each call of the object is checked against every path that leads to it.** `defaults` has what
// the object starts with.
fn calls_in(trace: Trace, class: ClassId, defaults: Levels) -> List<Call> {
  claim every demand in trace.demands {
    not demand.site.is_call or any call in result {
      call.is_for(demand, class) and every attribute: Text {
        call.judges(attribute, trace, demand.node, level_of(defaults, attribute))
      }
    }
  }

  claim result.size == trace.demands.count(demand => demand.site.is_call)

  demands = trace.demands.filter(demand => demand.site.is_call)
  var calls = demands.map(demand => Call {
    site: demand.site,
    class,
    needs: demand.needs,
    faults: demand.faults,
    state: defaults,
    visits: demand.visits,
  })

  attributes = trace.attributes().keys()
  for done, attribute in attributes {
    invariant calls.size == demands.size
    invariant every index, call in calls {
      call.is_for(demands[index], class) and every name: Text {
        if attributes[..done].has(name) {
          call.judges(name, trace, demands[index].node, level_of(defaults, name))
        } else {
          not call.lacks.has(name) and call.state.get(name) == defaults.get(name)
        }
      }
    }

    judge_all(edit calls, demands, trace, attribute, level_of(defaults, attribute))
  }

  prove every name: Text {
    every node: Int {
      every change: Change {
        if not attributes.has(name) and trace.may_make(name, node, change) {
          change == levels.unchanged
        }
      }
    }
  } by {
    tracing.no_path_changes(trace, name)
  }

  calls
}

// Whether a call is as it was, apart from what it says of one attribute.
spec fn Call.only_differs_in(self, attribute: Str, earlier: Call) -> Bool {
  identical(self, Call { ..earlier, state: @state, lacks: @lacks, callers: @callers })
    and every other: Text {
      other == attribute
        or (@state.get(other) == earlier.state.get(other)
          and @lacks.has(other) == earlier.lacks.has(other))
    }
}

// There's a call for each demand.
fn judge_all(edit calls: [Call], demands: [Demand], trace: Trace, attribute: Str, start: Level) {
  proved require calls.size == demands.size, every call in calls { not call.lacks.has(attribute) }
  claim every index, call in calls {
    call.only_differs_in(attribute, (old calls)[index])
      and call.judges(attribute, trace, demands[index].node, start)
  }

  changes = trace.changes_at(attribute)
  var clears = Map<Level, Map<Size, Site>>()
  for index, demand in demands {
    invariant every at, call in calls {
      if at < index {
        call.only_differs_in(attribute, (old calls)[at])
          and call.judges(attribute, trace, demands[at].node, start)
      } else {
        identical(call, (old calls)[at])
      }
    }

    edit call = calls[index]
    call.state[attribute] = guaranteed(changes[demand.node], start)
    needed = level_of(call.needs, attribute)
    if not is_lacking(changes[demand.node], start, needed) { continue }

    cleared_by =
      clears.get_or_insert_by(needed, () => last_clears(trace, attribute, needed)).get(demand.node)
    is_ever_set = changes[demand.node].any(change => change.apply(start).meets(needed))
    call.lacks[attribute] = Lack { is_ever_set, cleared_by }
    if demand.caller is some(caller) { call.callers.push_unique(caller) }
  }
}

fn is_lacking(changes: [Change], start: Level, needed: Level) -> Bool {
  // A call is premature if any path falls short, and only then.
  claim result == any change in changes { not change.apply(start).meets(needed) }

  not guaranteed(changes, start).meets(needed)
}

// For each node that a path reaches with the attribute cleared, finds one place that cleared it.
fn last_clears(trace: Trace, attribute: Str, needed: Level) -> Map<Size, Site> {
  var found = Map<Size, Site>(), pending = List<(Size, Site)>()
  for links in trace.links {
    for link in links {
      changes = link.effect.get(attribute) else continue
      site = link.site else continue
      may_set = changes.any(change => change.apply(:missing).meets(needed))
      if levels.is_spoiled(changes, needed) and not may_set and site.name != "__init__" {
        pending.push((link.to, site))
      }
    }
  }

  while pending.pop() is some((node, site)) {
    if found.has(node) { continue }
    found[node] = site
    for link in trace.links[node] {
      is_kept = link.effect.get(attribute).map(
        changes => changes.any(change => change is :at_least(floor) and not floor.meets(needed))
      )
      if is_kept else true { pending.push((link.to, site)) }
    }
  }

  found
}

// One call in the text can be reached with several objects, or from several callers. What's
// suggested for it has to work for them all.
fn Call.merge(edit self, other: Call) {
  proved require @site == other.site and @class == other.class
  claim @covers(old self) and @covers(other)

  // Nor does it add anything that neither had.
  claim every fault in @faults { (old @faults).has(fault) or other.faults.has(fault) }
  claim every attribute: Text {
    @lacks.has(attribute) == ((old @lacks).has(attribute) or other.lacks.has(attribute))
      and level_of(@needs, attribute)
        == better(level_of(old @needs, attribute), level_of(other.needs, attribute))
      and level_of(@state, attribute)
        == worse(level_of(old @state, attribute), level_of(other.state, attribute))
  }

  @lacks = either_lacks(@lacks, other.lacks)
  @state = common(@state, other.state)
  raise_to(edit @needs, other.needs)
  for caller in other.callers { @callers.push_unique(caller) }
  for fault in other.faults { @faults.push_unique(fault) }
  @visits.extend(other.visits)
}

fn either_lacks(first: Map<Text, Lack>, second: Map<Text, Lack>) -> Map<Text, Lack> {
  claim every attribute: Text {
    result.has(attribute) == (first.has(attribute) or second.has(attribute))
  }

  var lacks = Map<Text, Lack>()
  met = Lack { is_ever_set: true, cleared_by: none }
  for attribute in first.keys() + second.keys() {
    (ours, theirs) = (first.get(attribute) else met, second.get(attribute) else met)
    lacks[attribute] = Lack {
      is_ever_set: ours.is_ever_set or theirs.is_ever_set,
      cleared_by: ours.cleared_by else theirs.cleared_by,
    }
  }

  lacks
}

// **A sequence that's suggested for a merged call works for each call that went into it.**
pub proof fn suggestion_suits_each(merged: Call, call: Call, sequence: [Step]) {
  require merged.covers(call), suggest.is_safe(sequence, merged.state, merged.needs)

  claim suggest.is_safe(sequence, call.state, call.needs)

  prove every at in 0..=sequence.size {
    every attribute: Text {
      suggest.sure_level(sequence[..at], call.state, attribute)
        .meets(suggest.sure_level(sequence[..at], merged.state, attribute))
    }
  }
}
