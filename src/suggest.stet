// Suggests a sequence of calls that supplies what's missing. search.stet proposes one, and it's
// checked here.
import ./contents { Content, Possible, State }
import ./contracts { Request }
import ./levels { Change, Level, Levels, guaranteed, includes, level_of, unchanged }
import ./refusals { Refusal }
import ./search
import ./standings { Standing }

pub type Purpose =
  | offered(Text)  // It may be suggested, and is written like this.
  | goal           // It's the call that's being prepared for, so only what it needs matters.

// A call that a search works with. `changes` has what each path that returns does to an attribute.
pub data Step {
  purpose: Purpose,
  needs: Levels,
  changes: Map<Text, List<Change>> = Map(),
  request: Request? = none,
  refusals: List<Refusal> = [],
  has_unknown_mode: Bool = false,  // It may refuse that, whatever has been assigned.
  values: State = Map(),  // What those paths may leave in the modes, interlocks and switches
  unsettles: Set<Text> = Set(),
  steered_by: List<Text> = [],  // It has to be worked out again for what these attributes have.
  rules_out: List<(Text, List<Content>)> = [],  // Once it has been, the values that it leaves out
}

pub fn Step.call(self) -> Text {
  :offered(call) = @purpose else panic("a goal is never one of the suggested steps")
  call
}

pub fn Step.is_steered(self) -> Bool { not @steered_by.is_empty() }

pub fn Step.assigned_to(self, attribute: Str) -> List<Possible> {
  left = @values.get(attribute) else return []
  left.filter(possible => not possible.is_old and possible.odds != :unlikely)
}

// `goals` has the calls that the sequence prepares for, as they are once it has run.
pub type Suggestion = sequence(List<Step>, goals: List<Step>) | impossible | gave_up

// The level that the step is sure to leave an attribute at.
pub fn Step.leaves(self, attribute: Str, before: Level) -> Level {
  if @changes.get(attribute) is some(changes) { guaranteed(changes, before) } else { before }
}

pub spec fn sure_level(done: [Step], state: Levels, attribute: Str) -> Level {
  last = done.last() else return level_of(state, attribute)
  last.leaves(attribute, sure_level(done[..done.size - 1], state, attribute))
}

pub spec fn supplies(done: [Step], state: Levels, needs: Levels) -> Bool {
  every attribute, needed in needs { sure_level(done, state, attribute).meets(needed) }
}

pub spec fn is_safe(sequence: [Step], state: Levels, goal: Levels) -> Bool {
  supplies(sequence, state, goal)
    and every at in 0..sequence.size { supplies(sequence[..at], state, sequence[at].needs) }
}

// One that's steered is worked out again, but it's still the same call.
pub spec fn stands_for(step: Step, offered: Step) -> Bool {
  identical(offered, step) or (offered.is_steered() and offered.purpose == step.purpose)
}

pub spec fn are_among(sequence: [Step], steps: [Step]) -> Bool {
  every step in sequence {
    any offered in steps { stands_for(step, offered) }
  }
}

fn level_after(done: [Step], state: Levels, attribute: Str) -> Level {
  claim result == sure_level(done, state, attribute)

  var level = level_of(state, attribute)
  for step in done { level = step.leaves(attribute, level) }

  level
}

fn are_met(done: [Step], state: Levels, needs: Levels) -> Bool {
  claim result == supplies(done, state, needs)

  needs.all((attribute, needed) => level_after(done, state, attribute).meets(needed))
}

fn passes_check(sequence: [Step], state: Levels, goal: Levels) -> Bool {
  claim result == is_safe(sequence, state, goal)

  for at, step in sequence {
    if not are_met(sequence[..at], state, step.needs) { return false }
  }

  are_met(sequence, state, goal)
}

// Whether a step can be taken after those that are `done`, which leave this standing.
fn Step.is_accepted(self, standing: Standing, done: [Step], state: Levels) -> Bool {
  // **No value that it refuses may arrive, even as a mode that isn't known.**
  claim not result or every refusal in @refusals {
    not refusal.may_meet(standing.values_of(refusal.attribute))
      or (refusal.unless is some((attribute, level))
        and sure_level(done, state, attribute).meets(level))
  }

  claim not (result and @has_unknown_mode)

  not @has_unknown_mode
    and @refusals.all(
      refusal => not standing.may_be_refused_by(refusal)
        or (refusal.unless is some((attribute, level))
          and level_after(done, state, attribute).meets(level))
    )
    and @rules_out.all(
      ((attribute, cases)) => not standing.unsteady.has(attribute)
        and standing.values_of(attribute)
          .all(possible => cases.all(case => possible.content.shared_with(case) is none))
    )
}

fn are_accepted(sequence: [Step], goals: [Step], state: Levels, take standing: Standing) -> Bool {
  for at, step in sequence {
    if not step.is_accepted(standing, sequence[..at], state) { return false }
    standing = standing.after(step.values, step.unsettles)
  }

  goals.all(goal => goal.is_accepted(standing, sequence, state))
}

fn as_taken(offered: Step, standing: Standing, settle: fn(Step, Standing) -> Step?) -> Step {
  claim stands_for(result, offered)

  if not offered.is_steered() { return offered }
  step = settle(offered, standing) else panic("the search proposed a step that can't be taken")
  Step { ..step, purpose: offered.purpose }
}

// Returns a short sequence of `steps` that leads from `state` and `standing` to where each of the
// `goals` can be called. `settle` works a step out again for a standing, if it can be taken there.
pub fn suggest(
  steps: [Step],
  state: Levels,
  standing: Standing,
  goals: [Step],
  settle: fn(Step, Standing) -> Step?,
) -> Suggestion {
  claim if result is :sequence(sequence, calls) {
    are_among(sequence, steps)
      and are_accepted(sequence, calls, state, standing)
      and calls.size == goals.size
      and every at, call in calls {
        stands_for(call, goals[at]) and is_safe(sequence, state, call.needs)
      }
  }

  route = match search.propose(steps.list() + goals, steps.size, state, standing, settle) {
    :found(route) => route
    :exhausted => return :impossible
    :out_of_room => return :gave_up
  }

  var sequence = List<Step>(), reached = copy standing
  for index in route {
    step = as_taken(steps[index], reached, settle)
    reached = reached.after(step.values, step.unsettles)
    sequence.push(step)
  }

  var calls = List<Step>()
  for goal in goals { calls.push(as_taken(goal, reached, settle)) }
  if not (calls.all(call => passes_check(sequence, state, call.needs))
      and are_accepted(sequence, calls, state, standing)) {
    panic("the search proposed a sequence with a premature step")
  }

  :sequence(sequence, calls)
}

// Whether the step allows for a path that makes this change.
pub spec fn Step.may_make(self, attribute: Str, change: Change) -> Bool {
  includes(if @changes.get(attribute) is some(changes) { changes } else { [unchanged] }, change)
}

// Whether `taken[i]` is something that step i could do to the attribute, for each step.
pub spec fn could_happen(done: [Step], attribute: Str, taken: [Change]) -> Bool {
  taken.size == done.size and every at in 0..done.size { done[at].may_make(attribute, taken[at]) }
}

pub spec fn actual_level(taken: [Change], start: Level) -> Level {
  last = taken.last() else return start
  last.apply(actual_level(taken[..taken.size - 1], start))
}

// **Supplied means supplied whichever path each earlier step takes,** and also if the attribute
// started out better than `state` guarantees.
pub proof fn holds_on_every_path(
  done: [Step],
  state: Levels,
  needs: Levels,
  attribute: Text,
  taken: [Change],
  start: Level,
) {
  require supplies(done, state, needs)
  require could_happen(done, attribute, taken), start.meets(level_of(state, attribute))

  claim actual_level(taken, start).meets(level_of(needs, attribute))

  is_never_worse(done, state, attribute, taken, start)
}

proof fn is_never_worse(
  done: [Step],
  state: Levels,
  attribute: Text,
  taken: [Change],
  start: Level,
) {
  require could_happen(done, attribute, taken), start.meets(level_of(state, attribute))

  claim actual_level(taken, start).meets(sure_level(done, state, attribute))

  if done.size > 0 {
    is_never_worse(done[..done.size - 1], state, attribute, taken[..taken.size - 1], start)
  }
}
