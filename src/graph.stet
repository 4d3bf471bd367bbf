// The paths through a method or a script. Each edge does one small thing, and a condition may go
// either way.
import ./contents { Ask, Possible }
import ./levels { Level }
import ./program { ClassId, Parameter, Unseen }
import ./syntax { Constant, Order, Relation, Shape }

pub type Node = Size
pub type Variable = Size

// Every graph has these nodes. Code that's called as a condition ends at `passed` or `failed`, and
// other code ends at `passed` if it returns.
pub const entry: Node = 0
pub type Outcome = passed | failed | raised
pub fn Outcome.node(self) -> Node { Int(self) + 1 }

// In a method's graph, these hold `self` and what the method returns.
pub const self_variable: Variable = 0
pub const result_variable: Variable = 1

// The levels that a value may have, from worst to best, and what more is known of it.
pub data Range { levels: List<Level>, given: Given = :unknown, source: Source = :unknown }

// Where a script's value comes from, as far as that shows whether the standard library made it.
pub type Source =
  | unknown
  | library
  | held(Node, Variable)  // It's the library's if what the variable has at the node is.
  | ever(Variable)        // The same, for all that the variable has at any time
  | either(List<Source>)
  | items(List<Source>)  // A tuple or an iterator that has just these

pub type Given =
  | unknown
  | one_of(List<Possible>)
  | group(List<Constant>)  // A tuple, a list or a set of these
  | attribute(Reading)     // What an attribute of `self` has now
  // It may be a name whose value isn't known, or a group that has one.
  | unseen(List<Possible>, Unseen)

pub data Reading { attribute: Text, place: Place, follows_store: Bool, is_delayed: Bool }

pub fn exactly(level: Level) -> Range { Range { levels: [level] } }

pub fn just(constant: Constant) -> Range {
  Range { levels: [constant.level], given: :one_of(contents.sure_of(constant)) }
}

pub fn group_of(take constants: List<Constant>) -> Range {
  Range { levels: [:filled], given: :group(constants) }
}

// What a parameter gets if it's left out, or a usable value if it can't be.
pub fn default_of(parameter: Parameter) -> Range {
  match parameter.default_value {
    :fixed(:one(constant)) => just(constant)
    :fixed(:group(constants)) => group_of(constants)
    :not_given(_) => exactly(parameter.default else :filled).as_unseen(:not_given)
    :not_worked_out => exactly(parameter.default else :filled).as_unseen(:not_worked_out)
    :other => exactly(parameter.default else :filled)
  }
}

pub fn Range.or_else(self, other: Range) -> Range {
  Range { levels: Level.all.filter(level => @levels.has(level) or other.levels.has(level)) }
}

pub fn Range.as_unseen(self, why: Unseen) -> Range {
  Range { ..self, given: :unseen(contents.at_levels(@levels), why) }
}

pub fn usable_or(level: Level) -> Range { exactly(level).or_else(exactly(:filled)) }

pub type Value = known(Range) | held(Variable)

// A value that can't be worked out, such as what another library returns, counts as usable.
pub const usable = Value.known(exactly(:filled))

pub fn usable_from(take source: Source) -> Value { :known(Range { levels: [:filled], source }) }

pub data Place { file: Size, line: Int, column: Int }

// A place where an object may be used or changed in a way that isn't followed.
pub data Gap { place: Place, reason: Text }

pub data Arguments {
  positional: List<Value> = [],
  keywords: List<(Text, Value)> = [],
  has_spread: Bool = false,
}

pub fn Arguments.all(self) -> List<Value> { @positional + @keywords.map(((_, value)) => value) }

pub fn Arguments.passed_for(self, index: Size, parameter: Parameter) -> Value? {
  by_position = if parameter.is_keyword_only { none } else { @positional.get(index) }
  by_name = @keywords.first_where(((name, _)) => name == parameter.name).map(((_, value)) => value)
  by_position else by_name
}

// Returns the value that each parameter gets.
pub fn Arguments.for_parameters(self, parameters: [Parameter]) -> List<Value> {
  var values = List<Value>()
  for index, parameter in parameters {
    default = default_of(parameter)
    left_out = Value.known(if @has_spread { default.or_else(exactly(:filled)) } else { default })
    values.push(@passed_for(index, parameter) else left_out)
  }

  values
}

// The values that no named parameter gets.
pub fn Arguments.left_over(self, parameters: [Parameter]) -> List<Value> {
  taken = min(parameters.count(parameter => not parameter.is_keyword_only), @positional.size)
  unnamed = @keywords.filter(((name, _)) => not parameters.any(parameter => parameter.name == name))
  copy @positional[taken..] + unnamed.map(((_, value)) => value)
}

// If the call is a condition, `test` is what its result is tested for.
pub data Call {
  arguments: Arguments,
  is_awaited: Bool,
  test: Ask?,
  result: Variable,
  source: Source = :unknown,
}

pub data Test {
  ask: Ask,
  otherwise: Node,  // The side of the whole condition that failing this test counts toward
  toward: Node?,    // The same for passing it, if that's all that's asked
  // The same function has assigned the attribute, and may be checking its own work.
  follows_store: Bool,
}

// One answer to comparing a variable. `otherwise` is what the other answer counts toward.
pub data Comparison { variable: Variable, against: Against, answer: Bool, otherwise: Node }

pub type Against = constants(List<Constant>) | variable(Variable, Relation)

// What a method of a list, a set or a dictionary does to it.
pub type Resize = grow | shrink | clear

pub table resize_by(method: Str) -> Resize? {
  "append" or "appendleft" or "add" or "insert" or "extend" => :grow
  "update" or "setdefault" or "__setitem__" => :grow
  "pop" or "popleft" or "popitem" or "remove" or "discard" or "__delitem__" => :shrink
  "clear"                                   => :clear
  else                                      => none
}

// What code does with a value.
pub type Usage =
  | need(Level)  // It has to be this good, and so does any attribute that's among its items.
  | whole        // It can't be None, but its items may be.
  | hand_on      // It's an argument, a result or an item. Only an optional setting may be None.

// The value is only stored, tested or shown.
pub const unused = Usage.need(:null)

// A read that only needs the attribute to exist, and leaves a copy of it in `result`.
pub data Keep { result: Variable, range: Range, follows_store: Bool }

pub type Action =
  | read(Level)
  | keep(Keep)
  | test(Test)
  | write(Value)
  | resize(Resize)
  | rule_out(Shape)  // It's been found not to be the empty value of this shape.
  | delete
  | call(Call)

// Something that's done to a member of an object. It has an edge for each of its outcomes.
pub data Access {
  object: Variable,
  attribute: Text,
  action: Action,
  outcome: Outcome = :passed,
  place: Place,
  is_delayed: Bool,  // It's in a generator or a task, so it may happen later than the graph shows.
  caller: Place?,    // If it's in a function, the outermost call that leads to it
}

// The values that are handed to the object.
pub fn Access.values(self) -> List<Value> {
  match @action {
    :write(value) => [value]
    :call(call) => call.arguments.all()
    :read(_) | :keep(_) | :test(_) | :resize(_) | :rule_out(_) | :delete => []
  }
}

// Where an item is in its container.
pub type Slot = at(u8) | anywhere | in_dictionary

pub type Operation =
  | nothing
  | assign(Variable, Value)
  // The variable is at least this good. If it was tested, `otherwise` is as in a Test.
  | passes(Variable, Level, otherwise: Node?)
  | falls_short(Variable, Level, otherwise: Node?)  // `otherwise` is what passing counts toward.
  | compares(Comparison)
  // If it holds a copy of an attribute, that's now just a value that may be None.
  | let_go(Variable)
  | create(Variable, ClassId, Place)  // A call of the constructor follows.
  | access(Access)
  | special(Access)  // A call that Python may make, if the object has such a special method
  | collect(list: Variable, item: Variable, Slot, Place)
  | unpack(item: Variable, list: Variable, Slot)
  // A loop takes any one of the items that are left.
  | draw(item: Variable, iterator: Variable, Place)
  | exhaust(iterator: Variable)  // A loop finds that none are left.
  | escape(Variable, Gap)        // The variable's value goes where it can't be followed.
  // A decorator controls code that uses these. It doesn't read them, so only live ones count.
  | entrust(List<Variable>, Gap)

// If it's one way out of a test, whether that's by passing it.
pub fn Operation.answer(self) -> Bool? {
  match self {
    :passes(_, _, some(_)) => true
    :falls_short(_, _, _) => false
    :compares(comparison) => comparison.answer
    :access(access) if access.action is :test(_) and access.outcome != :raised =>
      access.outcome == :passed
    else => none
  }
}

pub data Edge {
  to: Node,
  operation: Operation,
  is_error: Bool = false,  // It's taken when an exception is raised.
  truth: Bool? = none,     // Whether the value that it assigns is true, if that's sure
}

// A condition or a helper, in a method, whose answer is in `variable` at the node `end`. Its nodes
// run from `first` to before `past`. Reaching one of its `sides` counts toward that answer.
pub data Flag {
  variable: Variable,
  first: Node,
  past: Node = 0,
  end: Node,
  sides: Map<Node, Bool> = Map(),
}

// A loop, a `with` or a call like `list(...)`, whose nodes run from `first` to before `end`. Any
// generator or task that's made before the node `made` is finished with once a path leaves it.
pub data Span { first: Node, made: Node, end: Node }

// An `if`, an `elif` or a `while` in a method. Its condition's nodes run from `first` to before
// `body`, and those of the rest of the statement from there to before `past`.
pub data Choice { first: Node, body: Node, past: Node, is_loop: Bool }

// What a condition tests as it is. If it only puts those in order, `orders` has what's between
// them.
pub data Working { operands: List<Value>, orders: List<Order> = [] }

pub data Graph {
  edges: List<List<Edge>>,          // Those that leave each node
  parameters: List<Variable> = [],  // A method's own, after `self`
  endless_loops: List<Node> = [],   // The start of each `while True`
  spans: List<Span> = [],           // One that's inside another comes first.
  gaps: Set<Gap> = Set(),           // Those that concern every object, whichever variable has it
  flags: List<Flag> = [],           // Those whose answer may go on to be tested
  choices: List<Choice> = [],
  // In a method, the nodes of each condition that tests a local variable as it is
  workings: Map<Node, Working> = Map(),
  // The variables that may change without an edge that says so, by a callback or by recursion
  unsteady: Set<Variable> = Set(),
  // What's done at a node with the variables that may hold copies of attributes
  usages: Map<Node, List<(Variable, Usage)>> = Map(),
  // In a script, the variables that other code has given their first value, such as imports
  from_outside: Set<Variable> = Set(),
  // In a script, the variables for imported names, dotted or not, that may mean an object
  imported: Set<Variable> = Set(),
  // The globals that may start out as None or False
  constants: Map<Variable, Level> = Map(),
  named: Map<Variable, Constant> = Map(),  // Those of them that are nothing else
  // Those that have a name whose value isn't known, or a group with one
  unseen: Map<Variable, Unseen> = Map(),
  // In a script, where each function starts that other code may call
  callback_starts: List<Node> = [],
  // Each global, with the locals of the same name. A callback that names it may mean one of those.
  globals: Map<Variable, List<Variable>> = Map(),
  // In a script, what variables may have without an edge that assigns it
  sources: Map<Variable, List<Source>> = Map(),
  // In a script, those that may also be used or assigned where the graph doesn't show
  used_unseen: Set<Variable> = Set(),
  passed_unseen: Set<Variable> = Set(),  // Those of them that are a function's parameters
}

pub fn Graph.unseen_in(self, value: Value) -> Unseen? {
  match value {
    :known(range) => if range.given is :unseen(_, why) { why } else { none }
    :held(variable) => try @unseen.get(variable)
  }
}

// The nodes that some path leads to.
pub fn Graph.reachable_nodes(self) -> Set<Node> {
  var nodes = Set.of([entry]), next = 0
  while next < nodes.size {
    for edge in @edges[nodes.key_at(next)] { nodes.add(edge.to) }
    next += 1
  }

  nodes
}

// Says for each node whether the code from there can only end by raising an exception.
pub fn Graph.doomed_nodes(self) -> List<Bool> {
  var sources = List.filled(@edges.size, List<Node>())
  for node, edges in @edges {
    for edge in edges {
      if not edge.is_error { sources[edge.to].push(node) }
    }
  }

  var is_doomed = List.filled(@edges.size, true)
  var pending = @endless_loops + [Outcome.passed.node(), Outcome.failed.node()]
  while pending.pop() is some(node) {
    if replace(edit is_doomed[node], false) { pending.extend(sources[node]) }
  }

  is_doomed
}
