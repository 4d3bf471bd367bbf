// Follows one object through a graph, and notes what each edge does to its attributes.
//
// A node of the trace is a node of the graph together with the variables that hold the object
// there. So on each edge it's known for certain whether `dish.reset()` is about this object.
part tracing_nodes, tracing_paths

import ./contents
import ./contracts { Catalog, Effect, Fault, Request, changes_to }
import ./empties
import ./flow { Arc, Route, change_of, end_of }
import ./graph { Access, Edge, Gap, Graph, Node, Outcome, Place, Range, Value, Variable }
import ./holders { Holders, Role }
import ./levels { Change, Level, Levels, better, level_of, unchanged }
import ./liveness
import ./modes { ClassModes }
import ./program { ClassId, Program }
import ./records { Making }
import ./values { Values }
import ./visits { Visit }

// A graph, with what's known of it whichever object is followed.
pub data Survey {
  paths: Graph,
  values: Values,
  is_doomed: List<Bool>,
  // In a method, the nodes that are doomed by each of some values that its arguments may have
  doomed_by_arguments: List<Set<Node>> = [],
  guards: Set<Node> = Set(),  // The tests that go into a flag by which a method refuses
  // A method's calls of which more is known than their levels
  requests: Map<Node, Request> = Map(),
}

pub fn Survey.new(take paths: Graph) -> Survey {
  Survey { values: Values(paths), is_doomed: paths.doomed_nodes(), paths }
}

// Whether failing a test leads only to an exception.
pub fn Survey.refuses(self, passed: Node, otherwise: Node) -> Bool {
  not @is_doomed[passed]
    and (@is_doomed[otherwise]
      or @doomed_by_arguments.any(doomed => doomed.has(otherwise) and not doomed.has(passed)))
}

// The test at a node is a guard if the code refuses by it, at once or by way of a flag.
pub fn Survey.is_guard(self, test: Node, passed: Node, otherwise: Node) -> Bool {
  @refuses(passed, otherwise) or @guards.has(test)
}

// A call of one of the object's methods, or some other use of one of its attributes.
pub data Site { place: Place, name: Text, is_call: Bool }

// `edge` is its place among the edges that leave the graph's node.
pub data Link {
  to: Size,
  edge: Size,
  effect: Effect = Map(),
  site: Site? = none,
  ending: (Outcome, Role?)? = none,  // If it's a call of a method, how that ends
}

// What some code needs of the object. `node` is where it starts, in the trace.
pub data Demand {
  node: Size,
  site: Site,
  caller: Place?,
  needs: Levels,
  faults: List<Fault> = [],
  follows_store: Bool = false,
  is_delayed: Bool = false,     // It's in a generator or a task, so its needs may come later too.
  later_needs: Levels = Map(),  // Those of the generators and tasks that a call starts
  modes: List<Text> = [],       // The modes and interlocks for which a call may refuse
  later_modes: List<Text> = [],
  visits: List<Visit> = [],  // For a script's call, if the class has modes or the like
}

// A place where an attribute is copied to a variable, which holds it at the node `next`. `demand`
// is the one that the attribute exists.
pub data Origin { demand: Demand, next: Size, variable: Variable }

// One of the links that leave the demand's node finds an attribute not to be empty. The demand is
// that it isn't None or False either.
pub data Exclusion { demand: Demand, link: Size }

// A copy is put back, so the attribute at the node `to` is as it was at `from`, whatever came
// between.
pub data Restore { attribute: Text, from: Size, to: Size, change: Change }

// The object gives a script a value at a node. That may be None itself, or be one of `attributes`.
pub data Answer { node: Size, may_be_none: Bool = false, attributes: List<Text> }

// `arguments` has what each parameter gets.
pub data MethodCall { access: Access, request: Request, arguments: List<Value> }

pub data Trace {
  nodes: Set<(Node, Holders)> = Set(),
  links: List<List<Link>> = [],
  demands: List<Demand> = [],
  origins: List<Origin> = [],
  restores: List<Restore> = [],
  exclusions: List<Exclusion> = [],
  answers: List<Answer> = [],
  calls: Map<Size, MethodCall> = Map(),  // By node
  handed_back: List<Text> = [],          // The optional settings that a method may return untested
  gaps: Set<Gap> = Set(),
  losses: Set<(Size, Gap)> = Set(),  // Those of the gaps that only lose track of it, by node
  made: Set<Making> = Set(),  // The objects that the methods which are called on it make
  held_by: Set<(Variable, Role)> = Set(),  // Each variable that's ever assigned the object
  accessed_at: Set<Node> = Set(),  // The graph's nodes where the object is the one that's accessed
  gives_itself_at: Set<Node> = Set(),  // Those of them where a method is sure to return it
}

type Follower {
  program: read Program,
  class: ClassId,
  survey: read Survey,
  class_modes: Frozen<ClassModes>,
  is_in_script: Bool,
  trace: Trace = Trace {},
  node: Size = 0,  // The node of the trace whose edges are being followed
  edge: Size = 0,  // Which of those edges is being followed
  holders: Holders = Holders(graph.self_variable),
}

// Follows `self` through a method.
pub fn of_method(program: Program, class: ClassId, survey: Survey, edit catalog: Catalog) -> Trace {
  var follower = Follower {
    program,
    class,
    survey,
    class_modes: catalog.modes_of(program, class),
    is_in_script: false,
  }

  follower.trace.gaps = survey.paths.gaps
  _ = follower.node_for(graph.entry, Holders(graph.self_variable))
  follower.follow(edit catalog)
  empties.add_to_method(edit follower.trace, program.class(class))
  follower.trace
}

// Follows an object of a script, from a node where just one variable has it.
pub fn of_object(
  program: Program,
  class: ClassId,
  survey: Survey,
  start: (Node, Holders),
  edit catalog: Catalog,
) -> Trace {
  var follower = Follower {
    program,
    class,
    survey,
    class_modes: catalog.modes_of(program, class),
    is_in_script: true,
  }

  _ = follower.node_for(start.0, start.1)
  follower.follow(edit catalog)
  empties.add_to_script(edit follower.trace, program.class(class))
  follower.trace
}

// A trace of no object, which has just the graph's own nodes and edges.
pub fn outline_of(paths: Graph) -> Trace {
  var outline = Trace {}
  for node, edges in paths.edges {
    outline.nodes.add((node, Holders(graph.self_variable).setting(graph.self_variable, none)))
    outline.links.push(List.filled_by(edges.size, edge => Link { to: edges[edge].to, edge }))
  }

  outline
}

fn Follower.follow(edit self, edit catalog: Catalog) {
  while @node < @trace.nodes.size {
    (at, holders) = copy @trace.nodes.key_at(@node)
    @holders = holders
    is_finished_with = @is_in_script and @holders.is_empty()
    if not is_finished_with {
      for index, edge in @survey.paths.edges[at] {
        @edge = index
        @cross(edge, edit catalog)
      }
    }

    @node += 1
  }
}

fn Follower.node_for(edit self, at: Node, take holders: Holders) -> Size {
  holders.retain(variable => @survey.values.is_live(at, variable))
  key = (at, holders)
  if @trace.nodes.position(key) is some(known) { return known }

  @trace.nodes.add(key)
  @trace.links.push([])
  @trace.nodes.size - 1
}

fn Follower.link(edit self, edge: Edge, take holders: Holders, take effect: Effect = Map()) {
  to = @node_for(edge.to, holders)
  site: Site? = if edge.operation is :access(access) and not effect.is_empty() {
    @site_of(access)
  } else {
    none
  }

  if edge.operation is :access(access)
      and access.is_delayed
      and @class_modes.may_be_upset_by(effect) {
    @add_gap(access, "a generator or a task may clear an attribute later, which isn't followed")
  }

  @trace.links[@node].push(Link { to, edge: @edge, effect, site })
}

fn Follower.cross(edit self, edge: Edge, edit catalog: Catalog) {
  match edge.operation {
    :assign(variable, value) => {
      given = @holders.role_of(value)
      if given is some(role) { @trace.held_by.add((variable, role)) }
      @link(edge, @holders.setting(variable, given))
    }
    :create(variable, _, _) | :unpack(variable, _, _) =>
      @link(edge, @holders.setting(variable, none))
    :access(access) => {
      @add_gaps_of(access)
      if @holders.role(access.object) == :object {
        @access(edge, access, edit catalog)
      } else {
        @link(edge, @after_access(access))
      }
    }
    :special(access) => {
      @link(edge, @holders)
      @call_special(edge.to, access, edit catalog)
    }
    :passes(variable, :filled, some(_)) if @holders.role(variable) == :object => {
      @add_gap_of_truth()
      @link(edge, @holders)
    }
    :escape(variable, gap) => {
      if @holders.role(variable) is not none { @lose(gap) }
      @link(edge, @holders)
    }
    :entrust(variables, gap) => {
      if variables.any(variable => @holders.role(variable) is not none) { @lose(gap) }
      @link(edge, @holders)
    }
    :collect(list, item, _, place) => @collect(edge, list, item, place)
    :draw(item, iterator, place) => {
      if @holders.role(iterator) == :object {
        @lose(Gap { place, reason: "looping over the object isn't followed" })
      }

      @link(edge, @holders.setting(item, none))
      if @holders.role(iterator) == :list {
        @link(edge, @holders.setting(iterator, none).setting(item, :object))
      }
    }
    :exhaust(iterator) if @holders.role(iterator) == :list => {}
    :falls_short(variable, level, _)
      if @holders.role(variable) == :object and @always_meets(level) => {}
    :nothing | :passes(_, _, _) | :falls_short(_, _, _) | :compares(_) | :let_go(_) | :exhaust(_) =>
      @link(edge, @holders)
  }
}

fn Follower.collect(edit self, edge: Edge, list: Variable, item: Variable, place: Place) {
  role = @holders.role(item) else return @link(edge, @holders)
  if role == :list or @holders.role(list) is not none {
    @lose(Gap {
      place,
      reason: "the object is in a list twice or in a nested one, which isn't followed",
    })
  }

  @link(edge, if role == :object { @holders.setting(list, :list) } else { @holders })
}

fn Follower.add_gaps_of(edit self, access: Access) {
  if access.values().any(value => @holders.role_of(value) is not none) {
    verb = if access.action is :call(_) { "passed to" } else { "stored in" }
    @lose_at(access, "the object is {verb} {access.attribute}, which isn't followed")
  }

  if @holders.role(access.object) == :list {
    @lose_at(access, "the object is in a list whose {access.attribute} isn't followed")
  }
}

fn Follower.call_special(edit self, to: Node, access: Access, edit catalog: Catalog) {
  role = @holders.role(access.object) else return

  // However a list is shown, it shows its items by __repr__.
  is_item = role == :list and access.attribute is "__str__" | "__format__"
  wanted = if is_item { "__repr__" } else { access.attribute }
  attribute = @program.class(@class).special_method(wanted) else return
  made = Access { ..access, attribute }
  @access(Edge { to, operation: :access(made) }, made, edit catalog)
}

// The object itself is never None, and it's true unless its class says otherwise.
fn Follower.always_meets(self, level: Level) -> Bool {
  level != :filled or @program.class(@class).special_method("__bool__") is none
}

// Where a variable is tested isn't known, so this lists the method that the test runs.
fn Follower.add_gap_of_truth(edit self) {
  name = @program.class(@class).special_method("__bool__") else return
  @lose(Gap {
    place: @program.heading(@program.class(@class).methods[name]),
    reason: "testing the object runs {name}, which isn't followed",
  })
}

fn Follower.add_gap(edit self, access: Access, reason: Str) {
  @trace.gaps.add(Gap { place: access.place, reason })
}

// Code that isn't followed may call the object's methods from here on.
fn Follower.lose(edit self, gap: Gap) {
  @trace.gaps.add(gap)
  @trace.losses.add((@node, gap))
}

fn Follower.lose_at(edit self, access: Access, reason: Str) {
  @lose(Gap { place: access.place, reason })
}

fn Follower.after_access(self, access: Access, returned: Role? = none) -> Holders {
  if access.action is :call(call) { @holders.setting(call.result, returned) } else { @holders }
}

fn Follower.access(edit self, edge: Edge, access: Access, edit catalog: Catalog) {
  @trace.accessed_at.add(@trace.graph_node(@node))
  if @request_for(access) is some((request, arguments)) {
    @trace.calls[@node] = MethodCall { access, request, arguments }
    known = @survey.requests.get(@trace.graph_node(@node)) else request
    return @call(edge, access, known, edit catalog)
  }

  if access.outcome == :raised and not @may_fail(access) { return @leave_out(edge, access) }

  class = @program.class(@class)
  is_method = class.methods.has(access.attribute)
  if access.attribute == "__dict__" or (is_method and access.action is :read(_) | :keep(_)) {
    @lose_at(access, "{access.attribute} is used as a value, which isn't followed")
  }

  is_code = access.attribute == "__class__"
    or (is_method and @program.function(class.methods[access.attribute]).kind != :property)
  if access.action is :write(_) and is_code {
    @add_gap(access, "{access.attribute} is replaced, which isn't followed")
  }

  if access.action is not :write(_) and class.is_left_to_getattr(access.attribute) {
    @add_gap(access, "{access.attribute} comes from __getattr__, which isn't followed")
  }

  if access.outcome != :passed or is_method { return @link(edge, @after_access(access)) }

  (need, changes): (Level, List<Change>) = match access.action {
    :read(level) => (level, [])
    :keep(_) => (:null, [])
    :test(test) =>
      (@needed_by(edge, test), [:at_least(class.shown_by_test(access.attribute, test.ask.level))])
    :write(value) => (:missing, @range(value).levels.map(level => Change.becomes(level)))
    :resize(resize) => (
      :missing,
      if class.may_be_resized(access.attribute, resize) { changes_by(resize) } else { [] },
    )
    :rule_out(_) => (:missing, [])
    :delete => (:null, [:becomes(:missing)])
    :call(_) => (:off, [])
  }

  if need != :missing and not class.is_provided_elsewhere(access.attribute) {
    @trace.demands.push(@demand(access, Map.of_pairs([(access.attribute, need)])))
  }

  if access.action is :rule_out(shape) and class.has_only_shape(access.attribute, shape) {
    demand = @demand(access, Map.of_pairs([(access.attribute, Level.empty)]))
    @trace.exclusions.push(Exclusion { demand, link: @trace.links[@node].size })
  }

  if @is_in_script and access.action is :keep(_) {
    @add_answer(edge, Answer { node: @node, attributes: [access.attribute] })
  } else if access.action is :keep(keep) {
    demand = Demand { ..@demand(access, Map()), follows_store: keep.follows_store }
    @trace.origins.push(Origin {
      demand,
      next: @node_for(edge.to, @holders),
      variable: keep.result,
    })
  }

  var effect = Map<Text, List<Change>>()
  if not changes.is_empty() { effect[access.attribute] = changes }
  @link(edge, @after_access(access), effect)
}

// Storing a value in a plain attribute can't fail, and nor can naming one of the class's constants.
fn Follower.may_fail(self, access: Access) -> Bool {
  match access.action {
    :write(value) => not @program.is_plain_attribute(@class, access.attribute)
      or @survey.values.may_be_unassigned(@trace.graph_node(@node), value)
    :keep(_) => @program.class_constant(@class, access.attribute) is none
    else => true
  }
}

// No path takes this edge. A script's calls beyond it are still on this object, and are counted.
fn Follower.leave_out(edit self, edge: Edge, access: Access) {
  if @is_in_script { _ = @node_for(edge.to, @after_access(access)) }
}

// An answer only matters if the script goes on to do something with it.
fn Follower.add_answer(edit self, edge: Edge, take answer: Answer) {
  variable = liveness.overwritten_by(edge.operation) else return
  if @survey.values.is_live(edge.to, variable) { @trace.answers.push(answer) }
}

fn Follower.range(self, value: Value) -> Range {
  @survey.values.range(@trace.graph_node(@node), value)
}

// The method or property that an access runs, if it runs one.
fn Follower.request_for(self, access: Access) -> (Request, List<Value>)? {
  class = @program.class(@class)
  function = try match access.action {
    :write(_) => class.setters.get(access.attribute)
    :delete => class.deleters.get(access.attribute)
    else => class.methods.get(access.attribute)
  }

  is_property = @program.function(function).kind == :property
  var arguments = graph.Arguments {}, request = Request { class: @class, function, arguments: [] }
  match access.action {
    :write(value) => arguments.positional.push(value)
    :call(call) => {
      arguments = call.arguments
      request.is_awaited = call.is_awaited
      request.test = call.test
    }
    :read(_) | :keep(_) if is_property => {}
    :test(test) if is_property => request.test = test.ask
    :delete => {}
    :read(_) | :keep(_) | :test(_) | :resize(_) | :rule_out(_) => return none
  }

  parameters = @program.passed_parameters(function)
  values = arguments.for_parameters(parameters)
  request.arguments = values.map(value => @range(value))
  (request, values)
}

fn changes_by(resize: graph.Resize) -> List<Change> {
  match resize {
    :grow => [:becomes(:filled)]
    :shrink => [unchanged, :becomes(:empty)]
    :clear => [:becomes(:empty)]
  }
}

// A method needs an attribute to pass a guard. Any test but `hasattr` needs the attribute to exist.
fn Follower.needed_by(self, passing: Edge, test: graph.Test) -> Level {
  is_guard = @survey.is_guard(@trace.graph_node(@node), passing.to, test.otherwise)
  level = test.ask.level
  if is_guard { better(level, :null) } else if level == :null { :missing } else { :null }
}

fn Follower.site_of(self, access: Access) -> Site {
  is_call = access.action is :call(_) or @request_for(access) is not none
  Site { place: access.place, name: access.attribute, is_call }
}

fn Follower.demand(
  self,
  access: Access,
  take needs: Levels,
  take faults: List<Fault> = [],
) -> Demand {
  follows_store = access.action is :test(test) and test.follows_store
  Demand {
    node: @node,
    site: @site_of(access),
    caller: access.caller,
    needs,
    faults,
    follows_store,
    is_delayed: access.is_delayed,
  }
}

fn Follower.call(edit self, edge: Edge, access: Access, request: Request, edit catalog: Catalog) {
  contract = catalog.contract(@program, request) else {
    @add_gap(access, "{access.attribute} calls itself through another name, which isn't followed")
    return @link(edge, @after_access(access))
  }

  @trace.gaps.extend(contract.gaps)
  @trace.made.extend(contract.made)
  if access.attribute is "__exit__" | "__aexit__" and @may_return_true(request, edit catalog) {
    @add_gap(access, "{access.attribute} may swallow an exception, which isn't followed")
  }

  if access.outcome == :passed {
    var needs = copy contract.needs

    if @is_in_script {
      @add_answer(edge, Answer {
        node: @node,
        may_be_none: contract.may_return_none,
        attributes: contract.handed_back,
      })
    } else {
      // A method that calls another through some other name for `self` may use what that returns.
      for setting in contract.handed_back {
        needs[setting] = better(:off, level_of(needs, setting))
      }
    }

    @trace.demands.push(Demand {
      ..@demand(access, needs, contract.faults),
      later_needs: contract.later_needs,
      modes: contract.conduct.refusable(),
      later_modes: contract.later_modes,
    })

    if contract.endings.all(ending => ending.outcome == :raised or ending.returned is not none) {
      @trace.gives_itself_at.add(@trace.graph_node(@node))
    }
  }

  if access.outcome == :raised and contract.endings.all(ending => ending.outcome != :raised) {
    return @leave_out(edge, access)
  }

  for ending in contract.endings {
    if ending.outcome == access.outcome {
      @link(edge, @after_access(access, ending.returned), ending.effect)
      edit links = @trace.links[@node]
      links[links.size - 1].ending = (ending.outcome, ending.returned)
    }
  }
}

fn Follower.may_return_true(self, request: Request, edit catalog: Catalog) -> Bool {
  tested =
    catalog.contract(@program, Request { ..request, test: contents.is_true }) else return true
  tested.endings.any(ending => ending.outcome == :passed)
}
