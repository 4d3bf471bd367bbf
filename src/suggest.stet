// Suggests a sequence of calls that supplies what's missing. search.stet proposes one, and it's
// checked here.
import ./levels { Change, Level, better, guaranteed, includes, unchanged, worse }
import ./search

// A level for each attribute. One that's left out is missing.
pub type Levels = Map<Text, Level>

// A call that may be suggested. `changes` has what each path that returns does to an attribute.
pub data Step { call: Text, needs: Levels, changes: Map<Text, List<Change>> }

pub type Suggestion = sequence(List<Step>) | impossible | gave_up

pub fn level_of(state: Levels, attribute: Str) -> Level { state.get(attribute) else :missing }

// Gives each attribute the better of its two levels.
pub fn raise_to(edit state: Levels, more: Levels) {
  claim every attribute: Text {
    level_of(state, attribute) == better(level_of(old state, attribute), level_of(more, attribute))
  }

  for attribute, level in more { state[attribute] = better(level, level_of(state, attribute)) }
}

// What's guaranteed in both states.
pub fn common(first: Levels, second: Levels) -> Levels {
  claim every attribute: Text {
    level_of(result, attribute) == worse(level_of(first, attribute), level_of(second, attribute))
  }

  var both = Map<Text, Level>()
  for attribute, level in first { both[attribute] = worse(level, level_of(second, attribute)) }
  both
}

// The level that the step is sure to leave an attribute at.
pub fn Step.leaves(self, attribute: Str, before: Level) -> Level {
  if @changes.get(attribute) is some(changes) { guaranteed(changes, before) } else { before }
}

pub spec fn sure_level(done: [Step], state: Levels, attribute: Str) -> Level {
  last = done.last() else return level_of(state, attribute)
  last.leaves(attribute, sure_level(done[..done.size - 1], state, attribute))
}

pub spec fn supplies(done: [Step], state: Levels, needs: Levels) -> Bool {
  every attribute, needed in needs { sure_level(done, state, attribute).meets(needed) }
}

pub spec fn is_safe(sequence: [Step], state: Levels, goal: Levels) -> Bool {
  supplies(sequence, state, goal)
    and every at in 0..sequence.size { supplies(sequence[..at], state, sequence[at].needs) }
}

pub spec fn are_among(sequence: [Step], steps: [Step]) -> Bool {
  every step in sequence {
    any offered in steps { identical(offered, step) }
  }
}

fn level_after(done: [Step], state: Levels, attribute: Str) -> Level {
  claim result == sure_level(done, state, attribute)

  var level = level_of(state, attribute)
  for step in done { level = step.leaves(attribute, level) }

  level
}

fn are_met(done: [Step], state: Levels, needs: Levels) -> Bool {
  claim result == supplies(done, state, needs)

  needs.all((attribute, needed) => level_after(done, state, attribute).meets(needed))
}

fn passes_check(sequence: [Step], state: Levels, goal: Levels) -> Bool {
  claim result == is_safe(sequence, state, goal)

  for at, step in sequence {
    if not are_met(sequence[..at], state, step.needs) { return false }
  }

  are_met(sequence, state, goal)
}

// Returns a short sequence of `steps` that leads from `state` to one that meets `goal`.
pub fn suggest(steps: [Step], state: Levels, goal: Levels) -> Suggestion {
  claim if result is :sequence(sequence) { is_safe(sequence, state, goal) }
  claim if result is :sequence(sequence) { are_among(sequence, steps) }

  suggestion = search.propose(steps, state, goal)
  if suggestion is :sequence(sequence) and not passes_check(sequence, state, goal) {
    panic("the search proposed a sequence with a premature step")
  }

  suggestion
}

// Whether the step allows for a path that makes this change.
pub spec fn Step.may_make(self, attribute: Str, change: Change) -> Bool {
  includes(if @changes.get(attribute) is some(changes) { changes } else { [unchanged] }, change)
}

// Whether `taken[i]` is something that step i could do to the attribute, for each step.
pub spec fn could_happen(done: [Step], attribute: Str, taken: [Change]) -> Bool {
  taken.size == done.size and every at in 0..done.size { done[at].may_make(attribute, taken[at]) }
}

pub spec fn actual_level(taken: [Change], start: Level) -> Level {
  last = taken.last() else return start
  last.apply(actual_level(taken[..taken.size - 1], start))
}

// **Supplied means supplied whichever path each earlier step takes,** and also if the attribute
// started out better than `state` guarantees.
pub proof fn holds_on_every_path(
  done: [Step],
  state: Levels,
  needs: Levels,
  attribute: Text,
  taken: [Change],
  start: Level,
) {
  require supplies(done, state, needs)
  require could_happen(done, attribute, taken), start.meets(level_of(state, attribute))

  claim actual_level(taken, start).meets(level_of(needs, attribute))

  is_never_worse(done, state, attribute, taken, start)
}

proof fn is_never_worse(
  done: [Step],
  state: Levels,
  attribute: Text,
  taken: [Change],
  start: Level,
) {
  require could_happen(done, attribute, taken), start.meets(level_of(state, attribute))

  claim actual_level(taken, start).meets(sure_level(done, state, attribute))

  if done.size > 0 {
    is_never_worse(done[..done.size - 1], state, attribute, taken[..taken.size - 1], start)
  }
}
