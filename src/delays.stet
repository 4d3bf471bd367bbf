// A generator or a task is checked where it's started, but it runs later. This finds the places
// that may clear what it needs in the meantime.
import ./graph { Gap, Graph, Span }
import ./levels { Level, better }
import ./suggest { Levels, level_of }
import ./trace { Link, Trace }

// An attribute may be needed anywhere in the span, or for good if there's none.
data Wait { attribute: Text, level: Level, span: Span? }

pub fn gaps(followed: Trace, paths: Graph) -> List<Gap> {
  var found = Set<Gap>()
  for wait, starts in waits_in(followed, paths) {
    reason = "a generator or a task may need {wait.attribute} after this clears it"
    var nodes = Set.of(starts), next = 0
    while next < nodes.size {
      node = copy nodes.key_at(next)
      next += 1
      for link in followed.links[node] {
        to = followed.nodes.key_at(link.to).0
        if wait.span is some(span) and not (span.first <= to < span.end) { continue }
        nodes.add(link.to)

        // A clear that's itself delayed has been listed already.
        edge = paths.edges[followed.nodes.key_at(node).0][link.edge]
        if wait.is_spoiled_by(link)
            and edge.operation is :access(access) | :special(access)
            and not access.is_delayed {
          found.add(Gap { place: access.place, reason })
        }
      }
    }
  }

  found.keys()
}

// What may still be needed after the method that's traced has returned.
pub fn needs_left_open(followed: Trace, paths: Graph) -> Levels {
  var needs = Map<Text, Level>()
  for wait, _ in waits_in(followed, paths) {
    if wait.span is none {
      needs[wait.attribute] = better(wait.level, level_of(needs, wait.attribute))
    }
  }

  needs
}

fn Wait.is_spoiled_by(self, link: Link) -> Bool {
  link.effect.get(@attribute) is some(changes) and levels.is_spoiled(changes, @level)
}

// Returns the nodes of the trace where each wait starts.
fn waits_in(followed: Trace, paths: Graph) -> Map<Wait, List<Size>> {
  var waits = Map<Wait, List<Size>>()
  for demand in followed.demands {
    var needs = demand.later_needs.entry_list()
    if demand.is_delayed { needs.append(demand.needs.entry_list()) }
    if needs.is_empty() { continue }

    at = followed.nodes.key_at(demand.node).0
    span = paths.spans.first_where(span => span.first <= at < span.made)
    for need in needs {
      waits.get_or_insert(Wait { attribute: need.key, level: need.value, span }, [])
        .push(demand.node)
    }
  }

  waits
}
