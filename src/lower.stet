// Turns syntax into a graph of paths.
part lower_statements, lower_expressions, lower_calls, lower_names, lower_inline, lower_flags
part lower_comparisons, lower_library, lower_arguments, lower_decorators

import ./contents { Ask, is_true }
import ./contracts { Request }
import ./flags
import ./graph { Access, Arguments, Edge, Graph, Node, Operation, Outcome, Place, Value, Variable }
import ./graph {
  Flag, Range, Slot, Source, Usage, exactly, just, unused, usable, usable_from, usable_or,
}
import ./levels { Level }
import ./liveness
import ./modes
import ./program { ClassId, Fixed, FunctionId, Parameter, Program, Unseen, either_unseen }
import ./records
import ./stdlib
import ./syntax { Constant, Expression, Member, Position, Statement }

// The ways to jump out of the middle of a block.
type Jump = passed | failed | raised | leave | skip

// Where each Jump goes at the start of a function, given a node for each Outcome. Python refuses a
// `break` outside a loop, so any node does for that.
fn jumps_to(ends: [Node; 3]) -> [Node; 5] { [ends[0], ends[1], ends[2], ends[2], ends[2]] }

// One call of a function.
type Frame {
  target: Target,
  variables: Map<Text, Variable>,
  result: Variable,
  test: Ask? = none,  // What the caller tests the result for, if the call is a condition
  stored: Set<Text> = Set(),  // The attributes that it has assigned so far
  answers: Map<Node, Bool> = Map(),  // Where it returns a written-out answer
}

type Builder {
  program: read Program,
  class: ClassId? = none,       // The class of `self`, in a method's graph
  settings: Set<Text> = Set(),  // That class's optional settings
  graph: Graph = Graph { edges: List.filled(4, List<Edge>()) },
  targeted: Set<Node> = Set(),  // The nodes that some edge leads to
  at: Node = graph.entry,       // Where the code that's being read starts
  jumps: [Node; 5] =
    jumps_to([Outcome.passed.node(), Outcome.failed.node(), Outcome.raised.node()]),
  frames: List<Frame> = [],
  frame: Size = 0,
  globals: Map<(Size, Text), Variable> = Map(),
  variable_count: Size = 2,
  outermost: OutermostCall? = none,
  is_in_script: Bool = false,
  is_delayed: Bool = false,
  called: Set<FunctionId> = Set(),
  // The functions that a script passes on or stores, and at how many places
  callbacks: Map<FunctionId, Int> = Map(),
  threads: Map<FunctionId, List<List<Source>>> = Map(),  // The `args` of those that are a `target`
  // Where an attribute is tested in case its value or its length is, by the flag that it goes into
  supposed_tests: Map<Variable, Node> = Map(),
  shared_calls: Int = 0,           // How many calls have gone to a copy that was made earlier
  copies: Map<Use, Copy> = Map(),  // The latest copy of each function in the outermost call
  // Each frame of a function that's checked by itself, and the first that was opened after it ended
  lone_frames: List<(Size, Size)> = [],
  stand_ins: Map<Keeper, Variable> = Map(),
}

pub fn method_graph(program: Program, request: Request, settings: Set<Text>) -> Graph {
  var builder = Builder { program, class: request.class, settings }
  builder.run_method(request)
  builder.drop_untested_flags()
  builder.graph
}

// Also returns the variables for the parameters whose default is None, in this constructor and in
// those of the bases that it calls.
pub fn constructor_graph(program: Program, class: ClassId) -> (Graph, List<Variable>)? {
  function = try program.class(class).methods.get("__init__")
  arguments = program.passed_parameters(function).map(_ => exactly(:filled))
  var builder = Builder { program, class }, optional = List<Variable>()
  builder.run_method(Request { class, function, arguments })
  for frame in builder.frames {
    called = program.function(frame.target.function)
    for parameter in program.passed_parameters(frame.target.function) {
      if called.name == "__init__" and parameter.default == :null {
        optional.push(frame.variables[parameter.name])
      }
    }
  }

  (builder.graph, optional)
}

fn Builder.run_method(edit self, request: Request) {
  function = @program.function(request.function)
  target = @bound(request.function, :own_object) else panic("any method can be called on an object")
  @open_frame(target, graph.result_variable, request.test)

  for index, parameter in @program.passed_parameters(request.function) {
    variable = @variable(parameter.name)
    @graph.parameters.push(variable)
    @step(:assign(variable, :known(request.arguments[index])))
  }

  @run_body(function, request.is_awaited)
}

pub fn script_graph(program: Program, file: Size) -> Graph {
  var builder = Builder { program, is_in_script: true }

  // What the top level assigns is global, so its frame has no variables of its own.
  id = FunctionId { file, index: 0 }
  builder.frames.push(Frame {
    target: Target { function: id },
    variables: Map(),
    result: graph.result_variable,
  })

  builder.step(:nothing)
  builder.run_body(program.function(id), is_awaited: true)

  // Other code may call these at any time, so nothing is known of the objects that they're given.
  for index in 1..program.files[file].module.functions.size {
    function = FunctionId { file, index }
    if not builder.called.has(function) { builder.run_alone(function) }
  }

  var next = 0
  while next < builder.callbacks.size {
    builder.run_alone(copy builder.callbacks.key_at(next))
    next += 1
  }

  builder.add_globals(id)
  builder.add_sources_of_globals()
  builder.add_sources_of_parameters()
  builder.note_unseen_calls()
  builder.graph
}

// `script` is the script's top level.
fn Builder.add_globals(edit self, script: FunctionId) {
  imported = @program.files[script.file].module.imports.map(imported => imported.alias)
  own = Set.of(@program.function(script).locals).difference(Set.of(imported))
  for (file, name), variable in @globals {
    if file != script.file or not own.has(name) { @graph.from_outside.add(variable) }
    @graph.globals[variable] = []
  }

  for frame in @frames {
    for name, local in frame.variables {
      global = @globals.get((frame.target.function.file, copy name)) else continue
      @graph.globals[global].push(local)
    }
  }
}

// Adds the function's paths as another way to start the graph.
fn Builder.run_alone(edit self, id: FunctionId) {
  function = @program.function(id)
  @class = function.owner.map(index => ClassId { file: id.file, index })
  @at = graph.entry
  @step(:nothing)
  @graph.callback_starts.push(@at)
  @open_frame(
    @bound(id, :own_object) else panic("a class method has a class"),
    @new_variable(),
    none,
  )
  for parameter in function.parameters { @graph.from_outside.add(@variable(parameter.name)) }
  @run_body(function, is_awaited: true)
  @lone_frames.push((@frame, @frames.size))
}

fn Builder.open_frame(edit self, target: Target, result_variable: Variable, test: Ask?) {
  function = @program.function(target.function)
  var variables = Map<Text, Variable>()
  for name in function.locals { variables[name] = @new_variable() }
  for name in function.shared { @graph.unsteady.add(variables[name]) }
  if target.receiver == :own_object and function.parameters.first() is some(first) {
    variables[first.name] = graph.self_variable
  }

  @frames.push(Frame { target, variables, result: result_variable, test })
  @frame = @frames.size - 1
}

// Calling a generator, or a coroutine that isn't awaited, needn't run any of its body.
pub fn is_lazy(function: syntax.Function, is_awaited: Bool) -> Bool {
  function.is_generator or (function.is_async and not is_awaited)
}

fn Builder.run_body(edit self, function: syntax.Function, is_awaited: Bool) {
  if function.unknown_decorators.is_empty() {
    @run_as_written(function, is_awaited)
  } else {
    @run_decorated(function, is_awaited)
  }
}

fn Builder.run_as_written(edit self, function: syntax.Function, is_awaited: Bool) {
  // These may fail, whatever their bodies do.
  if function.is_setter or not function.unknown_decorators.is_empty() { @may_raise() }

  was_delayed = copy @is_delayed
  if is_lazy(function, is_awaited) {
    @link(@target(:passed))
    @is_delayed = true
  }

  @run_block(function.body)
  @give(:literal(:null, contents.nothing))
  @is_delayed = was_delayed
}

fn Builder.file(self) -> Size { @frames[@frame].target.function.file }

// Where the current function starts.
fn Builder.heading(self) -> Position {
  Position { line: @program.function(@frames[@frame].target.function).line, column: 0 }
}

fn Builder.place(self, position: Position) -> Place {
  Place { file: @file(), line: position.line, column: position.column }
}

fn Builder.new_variable(edit self) -> Variable {
  @variable_count += 1
  @variable_count - 1
}

fn Builder.variable(edit self, name: Str) -> Variable {
  if @local(name) is some(local) { return local }

  key = (@file(), copy name)
  if @globals.get(key) is some(global) { return global }

  global = @new_variable()
  @globals[key] = global
  if not @is_in_script or @program.files[@file()].module.shared.has(name) {
    @graph.unsteady.add(global)
  }

  if @may_be_imported_object(name) { @graph.imported.add(global) }
  if @program.constant(@file(), name) is some(level) {
    @graph.constants[global] = level
    if @program.named_constant(@file(), name) is some(:one(constant)) {
      @graph.named[global] = constant
    }
  }

  global
}

fn Builder.variable_for(edit self, value: Value) -> Variable {
  if value is :held(variable) { return variable }

  variable = @new_variable()
  @step(:assign(variable, value))
  variable
}

fn Builder.new_node(edit self) -> Node {
  @graph.edges.push([])
  @graph.edges.size - 1
}

fn Builder.target(self, jump: Jump) -> Node { @jumps[Int(jump)] }

// Adds an edge from the current node, and stays there.
fn Builder.link(edit self, to: Node, take operation: Operation = :nothing, is_error: Bool = false) {
  @graph.edges[@at].push(Edge { to, operation, is_error })
  @targeted.add(to)
}

fn Builder.step(edit self, take operation: Operation) {
  next = @new_node()
  @link(next, operation)
  @at = next
}

// Ends the current path at a node. Any code that follows starts from a node that nothing leads to.
fn Builder.go_to(edit self, to: Node) {
  @link(to)
  @at = @new_node()
}

// Joins the current path to a node, and carries on from there.
fn Builder.join(edit self, node: Node) {
  @link(node)
  @at = node
}

type OpenSpan { first: Node, made: Node, shared_calls: Int }

fn Builder.open_span(edit self) -> OpenSpan {
  @step(:nothing)
  OpenSpan { first: @at, made: @at, shared_calls: @shared_calls }
}

fn Builder.finish_making(edit self, edit span: OpenSpan) {
  @step(:nothing)
  span.made = @at
}

// A span doesn't count in code that may itself be paused, or if it calls a copy that's outside it.
fn Builder.close_span(edit self, span: OpenSpan) {
  if not @is_delayed and @shared_calls == span.shared_calls {
    @graph.spans.push(graph.Span { first: span.first, made: span.made, end: @graph.edges.size })
  }
}

fn Builder.may_raise(edit self, take operation: Operation = :nothing) {
  @link(@target(:raised), operation, is_error: true)
}

fn Builder.add_gap(edit self, position: Position, reason: Str) {
  @graph.gaps.add(graph.Gap { place: @place(position), reason })
}

fn Builder.escape(edit self, value: Value, position: Position, reason: Str) {
  if value is :held(variable) {
    @step(:escape(variable, graph.Gap { place: @place(position), reason }))
  }
}
