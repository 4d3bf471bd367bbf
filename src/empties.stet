// Finding that an attribute isn't `[]` shows it to be filled, but only where it can't be None or
// False, which aren't `[]` either.
import ./levels { Level, guaranteed, level_of }
import ./program { Class }
import ./tracing { Trace }

// `start` gives the level that an attribute is taken to have where the trace starts.
fn add_to(edit trace: Trace, start: fn(Str) -> Level) {
  for attribute, exclusions in trace.exclusions.group_by(found => copy found.demand.site.name) {
    (changes, first) = (trace.changes_at(attribute), start(attribute))
    for found in exclusions {
      if not guaranteed(changes[found.demand.node], first).meets(:empty) { continue }
      trace.links[found.demand.node][found.link].effect[attribute] = [:at_least(:filled)]
      trace.demands.push(found.demand)
    }
  }
}

// A method can't know how an attribute starts, so whatever it relies on becomes a need. That's only
// worth it if the class never seems to clear the attribute, or the method would need more without.
pub fn add_to_method(edit trace: Trace, class: Class) {
  needed = Set.of(
    trace.demands.flat_map(demand => demand.needs.filter((_, level) => level == :filled).keys())
  )
  add_to(edit trace, attribute => {
    is_only_emptied = class.may_be_false(attribute) and not class.is_given(attribute, :nothing)
    if is_only_emptied or needed.has(attribute) { :empty } else { :missing }
  })
}

pub fn add_to_script(edit trace: Trace, class: Class) {
  add_to(edit trace, attribute => level_of(class.defaults, attribute))
}
