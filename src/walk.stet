// Finds the values that an object's modes, interlocks and switches may have at each node of a
// trace, and so which of its links can be taken. Two attributes are never related to each other.
part walk_facts, walk_scripts

import ./chains { reached_from }
import ./conduct
import ./contents { Ask, Possible, State, answering, unknown }
import ./contracts { Catalog, Request }
import ./graph { Access, Edge, Given, Node, Reading, Value, Variable }
import ./levels { Level }
import ./liveness
import ./lower
import ./modes { ClassModes }
import ./program { ClassId, Fixed, Program, Unseen, either_unseen }
import ./syntax { Constant }
import ./tracing { Link, Site, Survey, Trace }

// The paths of one object, which may be walked from several states.
pub type Course {
  pub readonly program: read Program,
  pub readonly class: ClassId,
  pub readonly class_modes: Frozen<ClassModes>,
  pub readonly survey: read Survey,
  pub readonly trace: read Trace,
  is_in_script: Bool,
  wanted: Frozen<Set<Variable>>,  // The only variables that are followed
  ranks: List<Size>,              // Each node's turn
  losses: Set<Size>,
}

pub fn Course.new(
  program: Program,
  class: ClassId,
  take class_modes: Frozen<ClassModes>,
  survey: Survey,
  trace: Trace,
  take wanted: Frozen<Set<Variable>>? = none,  // That's given for a script.
) -> Course {
  var ranks = List.filled<Size>(trace.links.size, 0)
  for rank, node in trace.forward_order() { ranks[node] = rank }
  losses = Set.of(trace.losses.map(((node, _)) => node))
  Course {
    program,
    class,
    class_modes,
    survey,
    trace,
    is_in_script: wanted is not none,
    wanted: wanted else Frozen.of(
      wanted_in(survey.paths, program.class(class), class_modes, is_in_script: false)
    ),
    ranks,
    losses,
  }
}

fn Course.follows(self, variable: Variable) -> Bool { @wanted.has(variable) }

pub fn Course.edge(self, node: Size, link: Link) -> read Edge {
  @trace.edge_of(@survey.paths, node, link)
}

pub data Start {
  state: State,  // An attribute that's left out isn't followed.
  unsteady: Set<Text> = Set(),
  variables: Variables = Frozen.of(Map()),
  focus: Text? = none,  // This attribute is taken not to change in ways that aren't seen.
  passing: Set<Node> = Set(),  // The tests that are taken to pass, unless they're of that one
  forced: Set<(Node, Bool)> = Set(),  // The answers that tests may have, whatever the values
}

// A call that's refused is assumed to go ahead, so a guard's way on is at least `forced`.
pub type Passage = shut | forced | open

pub type Walk {
  course: read Course,
  start: read Start,
  facts: List<Facts?>,
  pub readonly passages: List<List<Passage>>,  // For each link
}

pub fn Course.walk(self, start: Start, edit catalog: Catalog) -> Walk {
  var walk = Walk {
    course: self,
    start,
    facts: List.filled<Facts?>(@ranks.size, none),
    passages: @trace.links.map(links => List.filled(links.size, Passage.shut)),
  }

  walk.facts[0] = Facts {
    state: Frozen.of(start.state),
    variables: start.variables,
    unsteady: start.unsteady,
  }

  var pending = Heap<(Size, Size)>(), is_pending = List.filled(@ranks.size, false)
  pending.push((0, 0), (a, b) => a < b)
  while pending.pop((a, b) => a < b) is some((_, node)) {
    is_pending[node] = false
    before = copy walk.facts[node] else panic("a pending node has been reached")
    for index, link in @trace.links[node] {
      var facts = copy before
      passage = walk.cross(edit facts, node, link, edit catalog)
      if passage == :shut { continue }
      if walk.passages[node][index] != :open { walk.passages[node][index] = passage }
      if walk.arrive(link.to, facts) and not replace(edit is_pending[link.to], true) {
        pending.push((@ranks[link.to], link.to), (a, b) => a < b)
      }
    }
  }

  walk
}

// Returns whether there was anything new.
fn Walk.arrive(edit self, node: Size, take facts: Facts) -> Bool {
  at = @course.trace.graph_node(node)
  facts.forget((variable, _) => not @course.survey.values.is_live(at, variable))
  if edit @facts[node] is some(known) { return known.add(facts) }

  @facts[node] = facts
  true
}

// That's none at a node that no path leads to.
pub fn Walk.state_at(self, node: Size) -> Frozen<State>? { @facts[node]?.state }

// The attributes that other code may have changed by a node.
pub fn Walk.unsteady_at(self, node: Size) -> Set<Text> {
  facts = @facts[node] else return Set()
  if facts.is_lost { Set.of(@course.class_modes.all()) } else { facts.unsteady }
}

fn Walk.cross(self, edit facts: Facts, node: Size, link: Link, edit catalog: Catalog) -> Passage {
  edge = @course.edge(node, link)
  if @course.losses.has(node) { facts.is_lost = true }
  if link.ending is not none { return @call(edit facts, node, link, edit catalog) }

  if edge.operation is :access(access)
      and access.outcome == :failed
      and @start.passing.has(@course.trace.graph_node(node))
      and @start.focus != access.attribute {
    return :shut
  }

  if @test_on(facts, node, edge) is some(test) {
    if facts.narrow(test) { return :open }
    is_forced = @start.forced.has((@course.trace.graph_node(node), test.answer))
    return if is_forced or @goes_ahead(node, edge) { :forced } else { :shut }
  }

  is_ours = edge.operation is :access(access) and @course.trace.is_own(node, access)
  match edge.operation {
    :assign(variable, _) if not @course.follows(variable) => {}
    :assign(variable, value) => {
      var held = @held(facts, node, value)
      if edge.truth is some(truth) {
        held.values = answering(held.values, contents.is_true, truth)
      }

      @bind(edit facts, variable, held)
    }
    :draw(item, iterator, _) => {
      items = facts.variables.get(iterator)?.group else []
      values = if items.is_empty() { unknown() } else { items.flat_map(contents.sure_of) }
      @bind(edit facts, item, Held { values, unseen: facts.variables.get(iterator)?.unseen })
    }
    :access(access) if is_ours and access.outcome == :passed => @access(edit facts, node, access)
    :passes(variable, _, none) => {
      @bind(edit facts, variable, anything)
      facts.forget((_, held) => held.group is not none)
    }
    else => if liveness.overwritten_by(edge.operation) is some(variable) {
      @bind(edit facts, variable, anything)
    }
  }

  if edge.operation is :access(access) and access.action is not :write(_) | :delete {
    @resize(edit facts, access, link)
  }

  :open
}

fn Walk.bind(self, edit facts: Facts, variable: Variable, take held: Held) {
  is_known = @course.follows(variable)
    and held != anything
    and not @course.survey.paths.unsteady.has(variable)
  if is_known or facts.variables.has(variable) {
    facts.variables.edit_value(variables => {
      if is_known { variables[variable] = held } else { _ = variables.swap_remove(variable) }
    })
  }
}

fn Walk.held(self, facts: Facts, node: Size, value: Value) -> Held {
  if value is :held(variable) {
    if facts.variables.get(variable) is some(held) { return held }
    if @course.survey.paths.named.get(variable) is some(constant) { return fixed(:one(constant)) }
  }

  given: Given = if value is :known(range) { range.given } else { :unknown }
  match given {
    :one_of(values) => Held { values }
    :group(constants) => fixed(:group(constants))
    :attribute(reading) => @copy_of(facts, reading)
    :unseen(values, why) => Held { values, unseen: why }
    :unknown => Held {
      unseen: @course.survey.paths.unseen_in(value),
      values: contents.at_levels(
        @course.survey.values.range(@course.trace.graph_node(node), value).levels
      ),
    }
  }
}

fn reading_by(access: Access, follows_store: Bool) -> Reading {
  Reading {
    attribute: access.attribute,
    place: access.place,
    follows_store,
    is_delayed: access.is_delayed,
  }
}

fn Walk.copy_of(self, facts: Facts, origin: Reading) -> Held {
  name = origin.attribute
  values = facts.state.get(name)
    else return @course.program.class_constant(@course.class, name).map(fixed)
      else Held { unseen: @course.program.unseen_in(@course.class, name) }
  Held { values, origin, is_current: true, firmness: @firmness(facts, name, origin.is_delayed) }
}

fn Walk.firmness(self, facts: Facts, attribute: Str, is_delayed: Bool) -> Firmness {
  if @start.focus == attribute { return :firm }
  if is_delayed or facts.is_lost or facts.unsteady.has(attribute) { return :loose }
  if not @course.class_modes.may_settle(attribute, facts.state[attribute]) { return :loose }

  if @course.class_modes.modes.has(attribute) { :firm } else { :resizable }
}

fn Walk.access(self, edit facts: Facts, node: Size, access: Access) {
  name = access.attribute
  if @course.trace.calls.has(node) { facts.is_lost = true }  // Its contract isn't known yet.

  match access.action {
    :keep(keep) =>
      @bind(edit facts, keep.result, @copy_of(facts, reading_by(access, keep.follows_store)))
    :call(call) => @bind(edit facts, call.result, anything)
    :write(value) if facts.state.has(name) => {
      held = @held(facts, node, value)
      values = if held.origin?.attribute == name { held.values } else { held.apart_from_origin() }
      facts.assign(name, @stored(name, values, access), access.is_delayed)
    }
    :delete if facts.state.has(name) =>
      facts.assign(name, [Possible { content: :others(:missing, []) }], access.is_delayed)
    else => {}
  }
}

fn Walk.stored(self, attribute: Str, values: [Possible], access: Access) -> List<Possible> {
  kept = @course.class_modes.as_value_of(attribute, values)
  if not @course.is_in_script { return kept }

  site = Site { place: access.place, name: attribute, is_call: false }
  kept.map(possible => Possible { ..possible, set_by: site })
}

// A container may be filled or emptied, itself or through a copy.
fn Walk.resize(self, edit facts: Facts, access: Access, link: Link) {
  if graph.resize_by(access.attribute) is not none {
    facts.forget((_, held) => held.group is not none)
  }

  for name, changes in link.effect {
    if not facts.state.has(name) or changes.all(change => change is :at_least(_)) { continue }
    var values = List<Possible>()
    for change in changes {
      _ = contents.add_all(edit values, match change {
        :at_least(_) => facts.state[name]
        :becomes(level) => @stored(name, [Possible { content: :others(level, []) }], access)
      })
    }

    facts.assign(name, values, access.is_delayed)
  }
}

// The request for the call at a node, with all that's known there.
pub fn Walk.request_at(self, node: Size, edit catalog: Catalog) -> Request? {
  @request(try @facts[node], node, edit catalog)
}

pub fn Walk.conduct_at(self, node: Size, edit catalog: Catalog) -> Frozen<conduct.Conduct>? {
  catalog.conduct_of(@course.program, try @request_at(node, edit catalog))
}

fn Walk.request(self, facts: Facts, node: Size, edit catalog: Catalog) -> Request? {
  call = try @course.trace.calls.get(node)
  arguments = call.arguments.map(value => @held(facts, node, value).as_argument())
  refined = try catalog.refined(@course.program, call.request, arguments)

  // A generator or a task may run in any state.
  if facts.is_lost or call.access.is_delayed { return refined }
  catalog.settled(@course.program, refined, facts.state, facts.unsteady)
}

fn Walk.call(self, edit facts: Facts, node: Size, link: Link, edit catalog: Catalog) -> Passage {
  access = @course.trace.calls[node].access
  request = @request(facts, node, edit catalog)
  conduct = if request is some(made) { catalog.conduct_of(@course.program, made) } else { none }
  if liveness.overwritten_by(@course.edge(node, link).operation) is some(variable) {
    @bind(edit facts, variable, anything)
  }

  known = conduct else {
    facts.is_lost = true
    return :open
  }

  facts.unsteady.add_all(known.unsettles)
  site = Site { place: access.place, name: access.attribute, is_call: true }

  if link.ending is some(ending) and not known.endings.is_empty() {
    state = known.endings.get(ending) else return :shut
    for name, left in state {
      values = contents.after(
        facts.state.get(name) else continue,
        left,
        if @course.is_in_script { site } else { none },
      )
      if left.all(possible => possible.is_old) {
        facts.state.edit_value(all => all[name] = values)
      } else {
        facts.assign(name, values, access.is_delayed)
      }
    }
  }

  :open
}

// If a link tests an attribute or a copy of one, returns the values that take it, and whether it's
// a comparison with constants.
pub fn Walk.tested_on(self, node: Size, link: Link) -> (Reading, List<Possible>, Bool)? {
  if link.ending is not none { return none }

  test = try @test_on(try @facts[node], node, @course.edge(node, link))
  (
    try test.held.origin,
    test.left_of(test.held.values),
    test.asks.any(ask => ask.among is not none),
  )
}

// What an edge asks of a value, if it's one way out of a test.
fn Walk.test_on(self, facts: Facts, node: Size, edge: Edge) -> Test? {
  answer = try edge.operation.answer()
  match edge.operation {
    :access(access) => {
      :test(test) = access.action else return none
      if not (@course.trace.is_own(node, access) and facts.state.has(access.attribute)) {
        return none
      }

      Test {
        held: @copy_of(facts, reading_by(access, test.follows_store)),
        asks: [test.ask],
        answer,
      }
    }
    :passes(variable, level, _) | :falls_short(variable, level, _) =>
      @test_of(facts, node, variable, [Ask { level }], answer)
    :compares(comparison) => match comparison.against {
      :constants(among) =>
        @test_of(facts, node, comparison.variable, [Ask { level: :missing, among }], answer)
      :variable(other, relation) => {
        is_reversed = relation != :among and @held(facts, node, :held(other)).constants() is none
        (tested, wanted) = if is_reversed {
          (other, comparison.variable)
        } else {
          (comparison.variable, other)
        }

        var asks = List<Ask>()
        for choice in try @held(facts, node, :held(wanted)).constants() {
          asks.push(Ask {
            level: :missing,
            among: try lower.constants_passing(@course.program, relation, choice),
          })
        }

        @test_of(facts, node, tested, asks, answer)
      }
    }
    else => none
  }
}

// A script's own variables settle nothing.
fn Walk.test_of(
  self,
  facts: Facts,
  node: Size,
  variable: Variable,
  take asks: List<Ask>,
  answer: Bool,
) -> Test? {
  if @course.survey.paths.unsteady.has(variable) or not @course.follows(variable) { return none }

  var held = @held(facts, node, :held(variable))
  if @course.is_in_script and held.origin is none { held.firmness = :loose }
  Test { variable, held, asks, answer }
}

// Whether it's the way on from a method's guard.
fn Walk.goes_ahead(self, node: Size, edge: Edge) -> Bool {
  is_doomed = @course.survey.is_doomed
  not @course.is_in_script
    and not is_doomed[edge.to]
    and @course.survey.paths.edges[@course.trace.graph_node(node)].all(
      other => other.is_error or other.to == edge.to or is_doomed[other.to]
    )
}
