// Python code, reduced to what matters for the order of calls. syntax.py makes it with Python's
// ast, and rewrites the rarer forms, such as `with` and comprehensions, in terms of these.
import ./levels { Level }

pub data Position { line: Int, column: Int }

// Text, a number, a member of an enumeration, None, True or False. `text` is how it's printed.
// `file` tells apart the members of enumerations that have the same name.
pub data Constant { text: Text, level: Level, file: Size? }

// What's given to a name or is a default, where that's written out.
pub type Written =
  | constant(Constant)
  | group(List<Written>)       // A tuple, a list or a set
  | dotted(Text, file: Size?)  // A name, with its file if it's an inherited field's default

pub type Expression =
  | literal(Level, Constant?)
  | variable(Text)
  | member(Member)
  | invoke(Call)
  | computed(Computed)
  // A list, a tuple or a set. Each item has its position, if that's known.
  | items(List<(Expression, Size?)>, Position)
  | item(Text, Size?)  // What unpacking this variable gives at a position, or at any
  // A dictionary's keys and values, or one value that a definition keeps, such as a default
  | entries(List<Expression>, Position)
  // It can't be None, even as an argument, but its items may be, as in `**options`.
  | whole(Expression)
  | opened(Expression)  // Its parts or items are read, so it can't be False either.
  // The value is shown or compared, for which Python may call these special methods of it.
  | special(Expression, List<Text>, Position)
  | negation(Expression)
  | reaches(Expression, Level)  // Whether the value is at least this good, as in `is not None`
  // The same, where the code goes on to ask for more, as `isinstance` does
  | implies(Expression, Level)
  | compared(Comparison)
  | ordered(List<Expression>, List<Order>, Position)  // As in `0 <= az < 360`
  | size(Expression)  // Its length, which is true just if it is
  | all_of(List<Expression>)  // a and b
  | any_of(List<Expression>)  // a or b
  | choice(Expression, Expression, Expression)  // A condition, and the value for each outcome
  | block(List<Statement>, Expression)  // The value, after the statements have run
  | delayed(List<Statement>)  // A generator expression, whose statements may run later or never
  // A lambda or a `def` that's used as a value, by its place in the module's functions
  | closure(Size)

pub type Relation = same | equal | among             // `is`, `==` and `in`
pub type Order = below | at_most | above | at_least  // `<`, `<=`, `>` and `>=`

// `other` may turn out to be a constant. A value that passes is then at least `level`.
pub data Comparison {
  value: Expression,
  relation: Relation,
  other: Expression,
  level: Level,
  position: Position,
  otherwise: Expression?,  // What it's taken for if `other` isn't plainly constant
}

// What a value is written as. `nothing` is None or False.
pub type Shape = list | tuple | dictionary | text | other | nothing

// An alias is a variable that has been given the attribute, and is written as the attribute itself.
pub data Member { object: Expression, attribute: Text, position: Position, is_alias: Bool }

pub data Argument { keyword: Text?, value: Expression }

pub data Call {
  callee: Expression,
  arguments: List<Argument>,
  has_spread: Bool,  // *args or **kwargs may pass any parameter.
  is_awaited: Bool,
  has_await: Bool,  // That's by an `await`, and not by a `with` or a call like `asyncio.run`.
  position: Position,
  // If it's a lookup, the argument that it gives when it finds nothing. Past the last, that's None.
  fallback: Size?,
}

// Any other operation. It needs each of its parts to be at least `need`, and its result is
// either `lowest` or usable.
pub data Computed {
  parts: List<Expression>,
  need: Level,
  lowest: Level,
  position: Position,
  only_looks: Bool,  // It can neither change a part nor keep it.
  // The standard library made it if it made the first part, as in `path / name`.
  is_like_first: Bool,
}

pub type Statement =
  | run(Expression)
  | bind(Text, Expression)
  | store(Member, Expression)
  | delete(Member)
  // The attribute has been found not to be the empty value of this shape.
  | rule_out(Member, Shape)
  // A comprehension adds an item to the list in this variable.
  | collect(Text, Expression, Position)
  | choose(List<Arm>, List<Statement>)  // if and each elif, and then else
  | repeat(While)
  | iterate(For)
  | attempt(Try)
  | manage(Text, Expression, List<Statement>)  // A `with` gives its manager to this variable.
  | swallow(Position)  // This context manager may swallow an exception of its block.
  | give(Expression)  // return
  | throw  // raise
  | leave  // break
  | skip  // continue
  | pause(Expression)  // yield

pub data Arm { condition: Expression, body: List<Statement> }
pub data While { condition: Expression, body: List<Statement>, otherwise: List<Statement> }

pub data For {
  target: Text,
  source: Expression,
  is_never_empty: Bool,
  position: Position,
  body: List<Statement>,
  otherwise: List<Statement>,
}

pub data Try {
  body: List<Statement>,
  handlers: List<List<Statement>>,
  catches_all: Bool,
  otherwise: List<Statement>,
  cleanup: List<Statement>,
}

pub data Parameter {
  name: Text,
  default: Level?,
  written: Written?,  // Its default, before any name in that has been looked up
  is_keyword_only: Bool,
  default_at: Position?,
}

pub type Kind = plain | method | static_method | class_method | property

pub data Function {
  name: Text,
  line: Int,
  kind: Kind,
  owner: Size?,  // The class that it's written in, by its place in the module's classes
  parameters: List<Parameter>,
  rest: Text?,  // The name of its *args
  locals: List<Text>,
  shared: List<Text>,              // Those that a function inside it may assign
  captured: List<Text>,            // Those that one may use
  inner: Map<Text, List<Size>>,    // The functions that it defines. A name may have several.
  classes: Map<Text, List<Size>>,  // The same for its classes
  body: List<Statement>,
  is_async: Bool,
  is_generator: Bool,
  is_setter: Bool,
  mentions: List<Text>,  // For a plain function, every name that it uses
  unknown_decorators: List<Text>,
}

pub data Class {
  name: Text,
  line: Int,
  is_inner: Bool,  // It's written in another class's body, so its name alone doesn't reach it.
  bases: List<Text>,
  methods: Map<Text, Size>,
  setters: Map<Text, Size>,
  deleters: Map<Text, Size>,
  fields: List<Parameter>?,    // For a dataclass, what its constructor takes and stores
  factories: List<Text>,       // The names in the `default_factory` of those fields
  defaults: Map<Text, Level>,  // What the body of the class assigns
  borrowed: Map<Text, Text>,   // Those of them that may be methods, as in `stop = Base.reset`
  names: Map<Text, Written>,   // Those of them that it only assigns once
  inner: Map<Text, Size>,      // Those of them that are classes
  // Each attribute that a method assigns, with the worst value apart from None that it's given
  stores: Map<Text, Level>,
  // Those that a method apart from the constructor assigns, unless from an argument whose default
  // is None
  reassigned: List<Text>,
  counters: Set<Text>,          // Those that a method works out from their old value
  given_false: Set<Text>,       // Those that a method assigns a plain False
  shapes: List<(Text, Shape)>,  // What its attributes are given, where that's written out
  makers: List<Text>,           // The decorators and the metaclass that may change it
  conditional: Set<Text>,       // The names that its body binds inside an `if` or a `try`
}

// `origin` is a dotted name, which starts with a dot for each folder that it goes up. For a star
// import, `alias` is "*" and `origin` is the module.
pub data Import { alias: Text, origin: Text, is_module: Bool, is_relative: Bool }

pub data Module {
  functions: List<Function>,  // The first is the file's top level.
  classes: List<Class>,
  imports: List<Import>,
  // The globals that may be given something that isn't a literal, with each such value if it's
  // another dotted name
  assigned: Map<Text, List<Text?>>,
  // Those that may be left as None or False, and that no function assigns
  constants: Map<Text, Level>,
  names: Map<Text, Written>,  // Those that it only assigns once
  shared: Set<Text>,          // The globals that a function may assign
  set_on_others: Set<Text>,   // The attributes that it assigns other than through `self`
  set_on_classes: Set<Text>,  // Those of them that it may assign on a class itself
  resized: Set<Text>,         // The last part of each name that it calls `append` or the like on
  // The locals of each function that has another inside it. There, such a name may not mean the
  // global of the same name.
  enclosing_locals: Set<Text>,
  // The globals, its own or a module's, that it may replace by `globals()`, `mock.patch` or the
  // like. "*" stands for any at all, and "socket.*" for any of that module's.
  patched: Set<Text>,
}

// Whether the file assigns a global itself, and doesn't just import or define it.
pub fn Module.is_variable(self, name: Str) -> Bool {
  @functions[0].locals.has(name) or @assigned.has(name)
}

// The names that can't be taken for constants because of this file, whatever they're first given.
pub fn Module.doubtful_names(self) -> Set<Text> {
  @set_on_others.union(@resized).union(@enclosing_locals)
}

pub data Unreadable { line: Int?, message: Text }

pub port Python {
  // `given` has the names of the modules whose files were given.
  parse(source: [u8], given: [Text]) readonly -> Module fails Unreadable
}
