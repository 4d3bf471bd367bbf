// Which values an attribute or a variable may have, and what a test shows of them.
import ./levels { Level }
import ./program
import ./syntax { Constant }
import ./tracing { Site }

// A set of values, all at one level.
pub type Content = one(Constant) | others(Level, except: List<Constant>)

pub const nothing = Constant { text: "None", level: :null, file: none }

pub fn Content.level(self) -> Level {
  match self {
    :one(constant) => constant.level
    :others(level, _) => level
  }
}

// In claims, any value at all is a Constant, even one that can't be written out.
pub fn Content.has(self, value: Constant) -> Bool {
  match self {
    :one(constant) => constant == value
    :others(level, except) => value.level == level and not except.has(value)
  }
}

// The values that are in both.
pub fn Content.shared_with(self, other: Content) -> Content? {
  claim every value: Constant {
    (result is some(both) and both.has(value)) == (@has(value) and other.has(value))
  }

  match (self, other) {
    (:one(constant), _) => if other.has(constant) { self } else { none }
    (_, :one(constant)) => if @has(constant) { other } else { none }
    (:others(level, ours), :others(other_level, theirs)) => if level == other_level {
      :others(level, ours + theirs.filter(constant => not ours.has(constant)))
    } else {
      none
    }
  }
}

// Every value is in just one of these, and each of the constants has its own.
pub fn cases_for(constants: [Constant]) -> List<Content> {
  named = Set.of([nothing, program.truth(false), program.truth(true)].list() + constants).keys()
  var cases = named.map(constant => Content.one(constant))
  for level in [Level.missing, :empty, :filled] {
    cases.push(:others(level, named.filter(constant => constant.level == level)))
  }

  cases
}

// A value passes if it's at least `level`, and is among the constants if there are any.
pub data Ask {
  level: Level,
  among: List<Constant>? = none,
  is_partial: Bool = false,  // The code goes on to ask for more, as `isinstance` does.
}

pub const is_true = Ask { level: :filled }

pub fn Ask.is_passed_by(self, value: Constant) -> Bool {
  value.level.meets(@level) and (@among is none or @among is some(among) and among.has(value))
}

// Returns the values for which the test has this answer.
fn Content.answering(self, ask: Ask, answer: Bool) -> List<Content> {
  claim every value: Constant {
    (any part in result { part.has(value) }) == (@has(value) and ask.is_passed_by(value) == answer)
  }

  match self {
    :one(constant) => if ask.is_passed_by(constant) == answer { [self] } else { [] }
    :others(level, except) => {
      if not level.meets(ask.level) {
        return if answer { [] } else { [self] }
      }

      among = ask.among else return if answer { [self] } else { [] }
      passing = among.filter(constant => @has(constant))
      if answer {
        passing.map(constant => Content.one(constant))
      } else {
        [:others(level, except + passing)]
      }
    }
  }
}

pub type Odds =
  | sure      // Some path gives it this value.
  | guessed   // The value can't be worked out, and may be this.
  | unlikely  // It keeps a branch from being ruled out, but no call is reported for it.

pub data Possible {
  content: Content,
  odds: Odds = :sure,
  is_old: Bool = false,  // The attribute had it when the method was called.
  set_by: Site? = none,  // In a script, one of the places that may have assigned it
}

pub fn sure_of(constant: Constant) -> List<Possible> { [Possible { content: :one(constant) }] }

pub fn are_truths(values: [Possible]) -> Bool {
  values.all(value => value.content is :one(constant) and constant.text is "True" | "False")
}

// A value that can't be worked out counts as usable, but may really be None or False.
pub fn unknown(odds: Odds = :guessed) -> List<Possible> {
  [
    Possible { content: :others(:filled, []), odds },
    Possible { content: :others(:empty, []), odds },
    Possible { content: :one(program.truth(false)), odds: :unlikely },
    Possible { content: :one(nothing), odds: :unlikely },
  ]
}

// What's possible for a value of which only some levels are known. One that's just empty has been
// written out, as `[]` is.
pub fn at_levels(levels: [Level]) -> List<Possible> {
  low = levels.filter(level => level != :filled).map(level => Possible {
    content: match level {
      :null => :one(nothing)
      :off => :one(program.truth(false))
      else => :others(level, [])
    },
    odds: if level == :empty and levels.size > 1 { :guessed } else { :sure },
  })

  if levels is [:empty] { low } else { low + unknown() }
}

pub spec fn may_be(values: [Possible], value: Constant, odds: Odds) -> Bool {
  any possible in values { possible.content.has(value) and possible.odds == odds }
}

// Returns what's still possible on one side of a test.
pub fn answering(values: [Possible], ask: Ask, answer: Bool) -> List<Possible> {
  // **A side is only left with nothing if no value can take it.**
  claim every value: Constant {
    every odds: Odds {
      may_be(result, value, odds)
        == (may_be(values, value, odds) and ask.is_passed_by(value) == answer)
    }
  }

  var left = List<Possible>()
  for possible in values {
    add_parts(edit left, possible, possible.content.answering(ask, answer))
  }

  left
}

fn add_parts(edit values: List<Possible>, whole: Possible, parts: [Content]) {
  claim every value: Constant {
    every odds: Odds {
      may_be(values, value, odds)
        == (may_be(old values, value, odds)
          or (odds == whole.odds and any content in parts { content.has(value) }))
    }
  }

  for content in parts { values.push(Possible { ..whole, content }) }
}

// Adds to what's possible, and returns whether there was anything new.
pub fn add_all(edit values: List<Possible>, more: [Possible]) -> Bool {
  var has_grown = false
  for possible in more {
    if add(edit values, possible) { has_grown = true }
  }

  has_grown
}

fn add(edit values: List<Possible>, added: Possible) -> Bool {
  for edit possible in values {
    if possible.odds != added.odds or possible.is_old != added.is_old { continue }
    if possible.content == added.content { return false }

    :others(level, ours) = possible.content else continue
    :others(other_level, theirs) = added.content else continue
    if level != other_level { continue }
    except = ours.filter(constant => theirs.has(constant))
    has_grown = except.size < ours.size
    possible.content = :others(level, except)
    return has_grown
  }

  values.push(added)
  true
}

// What's possible for each of an object's attributes.
pub type State = Map<Text, List<Possible>>

// What's possible after a call. `left` has the old values that it may keep, and the new ones that
// it may assign.
pub fn after(before: [Possible], left: [Possible], site: Site?) -> List<Possible> {
  var values = List<Possible>()
  for kept in left.filter(possible => possible.is_old) {
    for possible in before {
      content = possible.content.shared_with(kept.content) else continue
      values.push(Possible { ..possible, content })
    }
  }

  var joined = List<Possible>()
  assigned = left.filter(possible => not possible.is_old)
  _ = add_all(edit joined, assigned.map(possible => Possible { ..possible, set_by: site }))
  _ = add_all(edit joined, values)
  joined
}
