// What a method refuses of a mode or an interlock, and whether some values run into that.
import ./contents { Content, Possible, State }
import ./levels { Level, Levels, level_of }
import ./syntax { Constant }

// How a method's accepted values are put into words. The values are as they're printed. It
// wants `no_value` if each is refused on some path.
pub type Wanted = clear | one_of(List<Text>) | none_of(List<Text>) | no_value

pub data Refusal {
  attribute: Text,
  refused: List<Content>,
  wanted: Wanted,
  // It's only made after finding another attribute not to be this good.
  unless: (Text, Level)? = none,
}

// All that some refusals of one attribute refuse.
pub fn combined(parts: [Refusal]) -> Refusal {
  Refusal { ..parts[0], refused: parts.flat_map(refusal => refusal.refused) }
}

pub fn Refusal.applies(self, state: Levels) -> Bool {
  not (@unless is some((attribute, level)) and level_of(state, attribute).meets(level))
}

// An interlock that can't be worked out counts as set, so it isn't taken to be 0 or `[]`.
fn Refusal.counts(self, possible: Possible) -> Bool {
  match possible.odds {
    :sure => true
    :guessed => @wanted != :clear or possible.content.level() == :filled
    :unlikely => false
  }
}

// Whether a value that it refuses may be among these.
pub spec fn Refusal.may_meet(self, values: [Possible]) -> Bool {
  any value: Constant {
    any refused in @refused { refused.has(value) } and any possible in values {
      possible.content.has(value)
        and (possible.odds == :sure
          or (possible.odds == :guessed and (@wanted != :clear or value.level == :filled)))
    }
  }
}

// Returns the refused values that may arrive.
pub fn Refusal.hits(self, values: [Possible]) -> List<Possible> {
  claim if @may_meet(values) { not result.is_empty() }

  var found = List<Possible>()
  for possible in values {
    if not @counts(possible) { continue }
    for refused in @refused {
      content = possible.content.shared_with(refused) else continue
      found.push(Possible { ..possible, content })
    }
  }

  found
}

// Whether a call that leaves these values may have assigned one that it refuses.
pub fn Refusal.is_upset_by(self, left: State) -> Bool {
  left.get(@attribute) is some(values) and @hits(values).any(possible => not possible.is_old)
}

// Whether no value that it accepts may arrive.
pub fn Refusal.is_certain(self, values: [Possible]) -> Bool {
  values.all(
    possible => not @counts(possible)
      or @refused.any(refused => possible.content.shared_with(refused) == possible.content)
      or (@wanted == :clear and possible.content.level() == :filled)
  )
}

// The hits that are more than a doubt. Tests may have shown which constants an unknown mode is
// among.
pub fn Refusal.sure_hits(self, values: [Possible]) -> List<Possible> {
  hits = @hits(values)
  is_known =
    @wanted == :clear or (@is_certain(values) and hits.all(possible => possible.content is :one(_)))
  hits.filter(possible => is_known or possible.odds == :sure)
}
