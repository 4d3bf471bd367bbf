// A generator or a task is checked where it's started, but it runs later. This finds the places
// that may clear what it needs in the meantime.
import ./contracts
import ./graph { Gap, Graph, Node, Span }
import ./levels { Level, Levels, better, level_of }
import ./tracing { Link, Trace }

// An attribute may be needed anywhere in the span, or for good if there's none. A mode or an
// interlock has no `level`, since any change may spoil it.
data Wait { attribute: Text, level: Level?, span: Span? }

// The tests of modes and interlocks by which a method's own generators and tasks refuse.
pub type Guards = Map<Node, Text>

pub fn gaps(trace: Trace, paths: Graph, guards: Guards = Map()) -> List<Gap> {
  var found = Set<Gap>()
  for wait, starts in waits_in(trace, paths, guards) {
    reason = "a generator or a task may need {wait.attribute} after this clears it"
    var nodes = Set.of(starts), next = 0
    while next < nodes.size {
      node = copy nodes.key_at(next)
      next += 1
      for link in trace.links[node] {
        to = trace.graph_node(link.to)
        if wait.span is some(span) and not (span.first <= to < span.end) { continue }
        nodes.add(link.to)

        // A clear that's itself delayed has been listed already.
        edge = trace.edge_of(paths, node, link)
        if wait.is_spoiled_by(link)
            and edge.operation is :access(access) | :special(access)
            and not access.is_delayed {
          found.add(Gap { place: access.place, reason })
        }
      }
    }
  }

  found.keys()
}

// What may still be needed after the method that's traced has returned, by level and
// among its modes and interlocks.
pub fn left_open(trace: Trace, paths: Graph, guards: Guards) -> (Levels, List<Text>) {
  var needs = Map<Text, Level>(), modes = List<Text>()
  for wait, _ in waits_in(trace, paths, guards) {
    if wait.span is not none { continue }
    if wait.level is some(level) {
      needs[wait.attribute] = better(level, level_of(needs, wait.attribute))
    } else {
      modes.push(wait.attribute)
    }
  }

  (needs, modes)
}

fn Wait.is_spoiled_by(self, link: Link) -> Bool {
  level = @level else return contracts.may_assign(link.effect, @attribute)
  link.effect.get(@attribute) is some(changes) and levels.is_spoiled(changes, level)
}

// Returns the nodes of the trace where each wait starts.
fn waits_in(trace: Trace, paths: Graph, guards: Guards) -> Map<Wait, List<Size>> {
  var starts = List<(Size, Text, Level?)>()
  for demand in trace.demands {
    for name, level in demand.later_needs { starts.push((demand.node, name, level)) }
    for name in demand.later_modes { starts.push((demand.node, name, none)) }
    if not demand.is_delayed { continue }

    for name, level in demand.needs { starts.push((demand.node, name, level)) }
    for name in demand.modes { starts.push((demand.node, name, none)) }
  }

  for node in 0..trace.nodes.size {
    if guards.get(trace.graph_node(node)) is some(name) { starts.push((node, name, none)) }
  }

  var waits = Map<Wait, List<Size>>()
  for (node, attribute, level) in starts {
    at = trace.graph_node(node)
    span = paths.spans.first_where(span => span.first <= at < span.made)
    waits.get_or_insert(Wait { attribute, level, span }, []).push(node)
  }

  waits
}
