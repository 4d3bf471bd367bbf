// How usable an attribute's value is, and what code can do to that.

// From worst to best. Code that works with one level works with any higher one.
pub type Level =
  | missing  // It was never assigned, or it was deleted.
  | null     // None
  | off      // False
  | empty    // 0, "", [] and the like
  | filled   // Any true value

pub fn Level.meets(self, needed: Level) -> Bool { Int(self) >= Int(needed) }

// The other claims all rest on this order: what's deleted, None or False is never good enough to
// use.
claim every level: Level {
  level.meets(:null) == (level != :missing)
    and level.meets(:off) == (level is not :missing | :null)
    and level.meets(:empty) == (level is :empty | :filled)
    and level.meets(:filled) == (level == :filled)
    and level.meets(:missing)
}

pub fn worse(a: Level, b: Level) -> Level {
  if a.meets(b) { b } else { a }
}

pub fn better(a: Level, b: Level) -> Level {
  if a.meets(b) { a } else { b }
}

// A level for each attribute. One that's left out is missing.
pub type Levels = Map<Text, Level>

pub fn level_of(state: Levels, attribute: Str) -> Level { state.get(attribute) else :missing }

// Gives each attribute the better of its two levels.
pub fn raise_to(edit state: Levels, more: Levels) {
  claim every attribute: Text {
    level_of(state, attribute) == better(level_of(old state, attribute), level_of(more, attribute))
  }

  for attribute, level in more { state[attribute] = better(level, level_of(state, attribute)) }
}

// What's guaranteed in both states.
pub fn common(first: Levels, second: Levels) -> Levels {
  claim every attribute: Text {
    level_of(result, attribute) == worse(level_of(first, attribute), level_of(second, attribute))
  }

  var both = Map<Text, Level>()
  for attribute, level in first { both[attribute] = worse(level, level_of(second, attribute)) }
  both
}

// What one path through some code does to one attribute.
pub type Change =
  // The path leaves the value alone, but can only be taken if the value is at least this good.
  | at_least(Level)
  | becomes(Level)

pub const unchanged = Change.at_least(:missing)

pub fn Change.apply(self, before: Level) -> Level {
  match self {
    :at_least(floor) => better(before, floor)
    :becomes(level) => level
  }
}

// Returns the one change that has the effect of this one followed by `next`.
pub fn Change.then(self, next: Change) -> Change {
  claim every before: Level { result.apply(before) == next.apply(@apply(before)) }

  match (self, next) {
    (_, :becomes(_)) => next
    (:at_least(level), _) => :at_least(next.apply(level))
    (:becomes(level), _) => :becomes(next.apply(level))
  }
}

// Returns the level that can be relied on after any one of `changes`.
pub fn guaranteed(changes: [Change], before: Level) -> Level {
  claim every change in changes { change.apply(before).meets(result) }
  claim if changes.is_empty() {
    result == :filled
  } else {
    any change in changes { result == change.apply(before) }
  }

  var worst = Level.filled
  for change in changes { worst = worse(worst, change.apply(before)) }

  worst
}

// Whether `changes` allows for a path. One that only tests an attribute leaves it no worse than one
// that doesn't touch it.
pub spec fn includes(changes: [Change], change: Change) -> Bool {
  changes.has(change) or (change is :at_least(_) and changes.has(unchanged))
}

// Whether one of the paths itself leaves the attribute below `needed`, so that no caller can help.
pub fn is_spoiled(changes: [Change], needed: Level) -> Bool {
  changes.any(change => not change.apply(:filled).meets(needed))
}

// Returns the level that an attribute has to start at, to be `needed` after any one of `changes`.
pub fn required_before(changes: [Change], needed: Level) -> Level {
  // Unless the code spoils the attribute itself, that's enough, and nothing less is.
  claim is_spoiled(changes, needed) or every before: Level {
    before.meets(result) == every change in changes { change.apply(before).meets(needed) }
  }

  is_inherited = changes.any(change => change is :at_least(floor) and not floor.meets(needed))
  if is_inherited { needed } else { :missing }
}

// If any path clears an attribute, it makes no difference how well it was supplied before.
pub proof fn clearing_cancels(changes: [Change], cleared: Level, before: Level) {
  require changes.has(:becomes(cleared))

  claim cleared.meets(guaranteed(changes, before))
}

// If any path leaves an attribute alone, the paths that set it count for nothing.
pub proof fn some_paths_are_not_enough(changes: [Change], before: Level) {
  require changes.has(unchanged)

  claim before.meets(guaranteed(changes, before))
}

expect guaranteed([:becomes(:filled)], :missing) == :filled
expect guaranteed([:becomes(:filled), unchanged], :null) == :null
expect guaranteed([:becomes(:filled), :at_least(:filled)], :null) == :filled
expect guaranteed([:becomes(:null), unchanged], :filled) == :null
