// Finding that an attribute isn't `[]` shows it to be filled, but only where it can't be None or
// False, which aren't `[]` either.
import ./levels { Level, guaranteed, level_of }
import ./program { Class }
import ./trace { Trace }

// `start` gives the level that an attribute is taken to have where the trace starts.
fn add_to(edit followed: Trace, start: fn(Str) -> Level) {
  for attribute, exclusions in followed.exclusions.group_by(found => copy found.demand.site.name) {
    (changes, first) = (followed.changes_at(attribute), start(attribute))
    for found in exclusions {
      if not guaranteed(changes[found.demand.node], first).meets(:empty) { continue }
      followed.links[found.demand.node][found.link].effect[attribute] = [:at_least(:filled)]
      followed.demands.push(found.demand)
    }
  }
}

// A method can't know how an attribute starts, so whatever it relies on becomes a need. That's only
// worth it if the class never seems to clear the attribute, or the method would need more without.
pub fn add_to_method(edit followed: Trace, class: Class) {
  needed = Set.of(
    followed.demands.flat_map(demand => demand.needs.filter((_, level) => level == :filled).keys())
  )
  add_to(edit followed, attribute => {
    is_only_emptied = class.may_be_false(attribute) and not class.is_given(attribute, :nothing)
    if is_only_emptied or needed.has(attribute) { :empty } else { :missing }
  })
}

pub fn add_to_script(edit followed: Trace, class: Class) {
  add_to(edit followed, attribute => level_of(class.defaults, attribute))
}
