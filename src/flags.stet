// Follows the flags in which a method keeps its tests, as in `ready = self.cal is not None`.
// Testing a flag counts as the tests that went into it.
part flags_refusals

import ./chains { reached_from }
import ./contracts { Effect, changes_to }
import ./graph { Edge, Graph, Node, Operation, Variable }
import ./levels {
  Change, Level, Levels, better, common, guaranteed, level_of, raise_to, unchanged, worse,
}
import ./liveness
import ./tracing { Link, Survey, Trace }

// The variables whose value may go on to be tested.
pub fn tested_variables(paths: Graph) -> Set<Variable> {
  var sources = Map<Variable, List<Variable>>(), tested = Set<Variable>()
  for edges in paths.edges {
    for edge in edges {
      match edge.operation {
        :assign(variable, :held(source)) => sources.get_or_insert(variable, []).push(source)
        :passes(variable, _, some(_)) => tested.add(variable)
        else => {}
      }
    }
  }

  reached_from(tested, sources)
}

// One of the links that leave a node tests a flag, and so shows the attributes to be this good.
pub data Showing { node: Size, link: Size, levels: Levels }

pub fn add_to(edit trace: Trace, showings: [Showing]) {
  for showing in showings {
    for attribute, level in showing.levels {
      trace.links[showing.node][showing.link].effect[attribute] = [:at_least(level)]
    }
  }
}

// What a variable's being true, and its being false, shows of the attributes as they are now.
// That's none for an answer that it can't have.
type Meaning { if_true: Levels? = Map(), if_false: Levels? = Map() }

fn Meaning.of(self, truth: Bool) -> Levels? {
  if truth { @if_true } else { @if_false }
}

fn Meaning.given(take self, truth: Bool) -> Meaning {
  if truth { Meaning { ..self, if_false: none } } else { Meaning { ..self, if_true: none } }
}

fn Meaning.map(self, change: fn(Levels) -> Levels) -> Meaning {
  Meaning { if_true: @if_true.map(change), if_false: @if_false.map(change) }
}

// What holds on every path to a node. `tested` has what has been shown so far by the tests that go
// into a flag.
type Knowledge { tested: Levels = Map(), meanings: Map<Variable, Meaning> = Map() }

type Reader {
  trace: read Trace,
  survey: read Survey,
  variables: Set<Variable>,  // Those of the flags
  is_in_flag: List<Bool>,    // For each node of the graph
}

pub fn showings(trace: Trace, survey: Survey) -> List<Showing> {
  reader = Reader(trace, survey)
  var found = List<Showing>()
  for node, known in reader.knowledge() {
    for index, link in trace.links[node] {
      (variable, truth) = answer_on(trace.edge_of(survey.paths, node, link).operation) else continue
      levels = known?.meanings.get(variable)?.of(truth) else continue
      if not levels.is_empty() { found.push(Showing { node, link: index, levels }) }
    }
  }

  found
}

// The variable that an operation tests, if it finds out whether that's true.
fn answer_on(operation: Operation) -> (Variable, Bool)? {
  match operation {
    :passes(variable, :filled, some(_)) => (variable, true)
    :falls_short(variable, _, some(_)) => (variable, false)
    else => none
  }
}

fn Reader.new(trace: Trace, survey: Survey) -> Reader {
  flags = survey.paths.flags
  var is_in_flag = List.filled(survey.paths.edges.size, false)
  for flag in flags {
    for node in flag.first..flag.past { is_in_flag[node] = true }
  }

  Reader { trace, survey, variables: Set.of(flags.map(flag => flag.variable)), is_in_flag }
}

// Returns what's known at each node of the trace.
fn Reader.knowledge(self) -> List<Knowledge?> {
  var known = List.filled<Knowledge?>(@trace.links.size, none)
  var is_stale = List.filled(known.size, false)
  (known[0], is_stale[0]) = (Knowledge {}, true)
  order = @trace.forward_order()
  while is_stale.has(true) {
    for node in order {
      if not replace(edit is_stale[node], false) { continue }
      before = copy known[node] else panic("a stale node has been reached")
      for link in @trace.links[node] {
        arriving = @across(before, node, link)
        both = if known[link.to] is some(earlier) {
          earlier.shared_with(arriving)
        } else {
          arriving
        }

        if known[link.to] != both { (known[link.to], is_stale[link.to]) = (both, true) }
      }
    }
  }

  known
}

fn Reader.across(self, take known: Knowledge, node: Size, link: Link) -> Knowledge {
  edge = @trace.edge_of(@survey.paths, node, link)
  known.note(link.effect)

  // Whatever is stored counts as a clear, since it may be a copy that's None.
  if edge.operation is :access(access) and access.action is :write(_) {
    known.note(Map.of(link.effect.keys(), attribute => (attribute, [Change.becomes(:missing)])))
  }

  if answer_on(edge.operation) is some((variable, truth)) {
    if edit known.meanings.get(variable) is some(meaning) {
      raise_to(edit known.tested, meaning.of(truth) else Map())
      meaning = meaning.given(truth)
    }
  } else if edge.operation is :access(access) and access.action is :call(_) {
    // A container's own methods may fill it or empty it.
    _ = known.meanings.swap_remove(access.object)
  }

  if liveness.overwritten_by(edge.operation) is some(variable) {
    known.meanings[variable] = @meaning_assigned(known, node, edge, variable)
  }

  if not @is_in_flag[edge.to] { known.tested.clear() }
  known.meanings.retain(
    (variable, meaning) => meaning != Meaning {}
      and @survey.values.is_live(edge.to, variable)
      and not @survey.paths.unsteady.has(variable)
  )
  known
}

fn Reader.meaning_assigned(
  self,
  known: Knowledge,
  node: Size,
  edge: Edge,
  variable: Variable,
) -> Meaning {
  var meaning = match edge.operation {
    :assign(_, :held(source)) => known.meanings.get(source) else Meaning {}
    :access(access) if access.action is :keep(_) and @trace.is_own(node, access) => Meaning {
      if_true: Map.of_pairs([(access.attribute, Level.filled)]),
    }
    else => Meaning {}
  }

  if edge.truth is some(truth) { meaning = meaning.given(truth) }
  if not @variables.has(variable) { return meaning }

  meaning.map(levels => {
    var both = copy levels
    raise_to(edit both, known.tested)
    both
  })
}

fn Knowledge.note(edit self, effect: Effect) {
  if effect.is_empty() { return }

  for _, edit meaning in @meanings { meaning = meaning.map(levels => left_after(effect, levels)) }
  @tested = left_after(effect, @tested)
  for attribute, changes in effect {
    if changes is [:at_least(floor)] {
      @tested[attribute] = better(floor, level_of(@tested, attribute))
    }
  }
}

// What an earlier test still shows once the effect has happened.
fn left_after(effect: Effect, shown: Levels) -> Levels {
  // **A test that was made before a clear shows nothing better than the clear leaves.**
  claim every attribute: Text {
    level_of(shown, attribute).meets(level_of(result, attribute))
      and every change in changes_to(effect, attribute) {
        change.apply(level_of(shown, attribute)).meets(level_of(result, attribute))
      }
  }

  var left = Map<Text, Level>()
  for attribute, level in shown {
    left[attribute] = worse(level, guaranteed(effect.get(attribute) else [unchanged], level))
  }

  left
}

// What's known where two paths meet.
fn Knowledge.shared_with(self, other: Knowledge) -> Knowledge {
  var meanings = Map<Variable, Meaning>()
  for variable, ours in @meanings {
    theirs = other.meanings.get(variable) else continue
    meanings[variable] = Meaning {
      if_true: shown_by_both(ours.if_true, theirs.if_true),
      if_false: shown_by_both(ours.if_false, theirs.if_false),
    }
  }

  Knowledge { tested: shown_by_both(@tested, other.tested) else Map(), meanings }
}

fn shown_by_both(first: Levels?, second: Levels?) -> Levels? {
  var both = common(first else return second, second else return first)
  both.retain((_, level) => level != :missing)
  both
}
