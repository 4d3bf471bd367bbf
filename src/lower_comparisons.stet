// Finds the constants in the code, and what's compared with them.
part of lower

fn unseen_value(why: Unseen) -> Value { :known(exactly(:filled).as_unseen(why)) }

fn Builder.fixed(self, expression: Expression) -> Fixed? {
  match expression {
    :literal(_, constant) => :one(try constant)
    :special(inner, _, _) => @fixed(inner)
    :variable(name) => if @local(name) is none {
      @program.named_constant(@file(), name)
    } else {
      none
    }
    :member(member) => {
      if not @program.may_name_constant(member.attribute) { return none }
      if @class_behind(member.object) is some(class) {
        return @program.class_constant(class, member.attribute)
      }

      name = try dotted(expression)
      if @local(name.cut('.').0) is none { @program.named_constant(@file(), name) } else { none }
    }
    :items(items, _) => {
      var constants = List<Constant>()
      for (item, _) in items {
        :one(constant) = try @fixed(item) else return none
        constants.push(constant)
      }

      :group(constants)
    }
    else => none
  }
}

// Why its value isn't known, if it's such a name or a written-out group that has one.
fn Builder.unseen(self, expression: Expression) -> Unseen? {
  if dotted(expression) is some(name) and @local(name.cut('.').0) is none {
    why = try @program.unseen(@file(), name)

    // A script's own variables are followed, and aren't names for constants.
    is_variable = @is_in_script
      and @file() == @script()
      and @program.files[@file()].module.is_variable(name.cut('.').0)
    return if is_variable and why == :not_worked_out { none } else { why }
  }

  match expression {
    :special(inner, _, _) => @unseen(inner)
    :member(member) => if @class_behind(member.object) is some(class) {
      @program.unseen_in(class, member.attribute)
    } else {
      @unseen(member.object)
    }
    :items(items, _) => {
      var found: Unseen? = none
      for (item, _) in items { found = either_unseen(found, @unseen(item)) }
      found
    }
    else => none
  }
}

// `value` is what the expression gave. An attribute of `self` stays one, since it may be a mode.
fn Builder.noting_unseen(edit self, expression: Expression, value: Value) -> Value {
  if @is_own_attribute(expression) { return value }

  why = @unseen(expression) else return value
  match value {
    :known(range) => :known(range.as_unseen(why))
    :held(variable) => {
      @graph.unseen[variable] = why
      value
    }
  }
}

// The class whose names are reached through `self`, `cls`, `type(self)`, `self.Mode` and the like.
fn Builder.class_behind(self, expression: Expression) -> ClassId? {
  match expression {
    :variable(_) if @is_own_object(expression) => @class
    :variable(name) => if @nested(name) is some(:constructor(class)) { class } else { none }
    :member(member) if member.attribute == "__class__" => @class_behind(member.object)
    :member(member) => @program.inner_class(try @class_behind(member.object), member.attribute)
    :invoke(call)
      if call.callee is :variable("type") and call.arguments is [argument] => if argument.value
            is :computed(shown)
          and shown.parts is [object] {
            @class_behind(object)
          } else {
            none
          }
    else => none
  }
}

// An attribute of `self` is still read, since it may be a mode. So is a global that's None or
// False, so that testing it counts.
fn Builder.constant_value(self, expression: Expression) -> Value? {
  if @is_own_attribute(expression) { return none }

  match try @fixed(expression) {
    :one(constant) if expression is :variable(_) and not constant.level.meets(:empty) => none
    :one(constant) => :known(just(constant))
    :group(constants) => :known(graph.group_of(constants))
  }
}

// Adds to the range of a value that it's an attribute's, if it is.
fn Builder.range_of(self, expression: Expression, take range: Range) -> Range {
  if expression is :member(member) and @is_own_attribute(expression) {
    range.given = :attribute(graph.Reading {
      attribute: member.attribute,
      place: @place(member.position),
      follows_store: @frames[@frame].stored.has(member.attribute),
      is_delayed: @is_delayed,
    })
  }

  range
}

// What a function gets for its *args.
fn Builder.rest_of(self, arguments: Arguments, parameters: [Parameter]) -> Value {
  values = (Arguments { positional: arguments.positional }).left_over(parameters)
  var unseen: Unseen? = none
  for value in values { unseen = either_unseen(unseen, @graph.unseen_in(value)) }
  if unseen is some(why) { return unseen_value(why) }

  var constants = List<Constant>()
  for value in values {
    :known(Range { given: :one_of([contents.Possible { content: :one(constant), .. }]), .. }) =
      value else return usable
    constants.push(constant)
  }

  if arguments.has_spread or constants.is_empty() {
    usable
  } else {
    :known(graph.group_of(constants))
  }
}

// The constants that a value has to be among, to have this relation to a fixed one.
pub fn constants_passing(
  program: Program,
  relation: syntax.Relation,
  fixed: Fixed,
) -> List<Constant>? {
  match (relation, fixed) {
    (:same, :one(constant)) => [constant]
    (:equal, :one(constant)) => program.equal_to(constant)
    (:among, :group(constants)) => constants.flat_map(constant => program.equal_to(constant))
    else => none
  }
}

fn Builder.compare(edit self, comparison: syntax.Comparison, fork: Fork) {
  if comparison.relation != :among
      and not @is_own_attribute(comparison.value)
      and @ask_about(comparison, comparison.value) is some(ask) {
    return @branch(comparison.other, fork, ask)
  }

  if @ask_about(comparison, comparison.other) is some(ask) {
    return @branch(comparison.value, fork, ask)
  }

  if comparison.otherwise is some(condition) {
    unseen = if @is_in_script { none } else { @unseen(comparison.other) }
    why = unseen else return @branch(condition, fork)
    if why == :not_given { return @compare_with_unseen(comparison, why, fork) }

    // What a class's body gives a name may still be cleared from outside, so that's tested too.
    next = @new_node()
    @compare_with_unseen(comparison, why, Fork { ..fork, yes: next })
    @at = next
    return @branch(condition, fork)
  }

  variable = @compared_variable(comparison.value, comparison)
  other = @compared_variable(comparison.other, comparison)
  @may_raise()
  @link_comparison(variable, :variable(other, comparison.relation), fork)
}

// This needs no more of the value than the comparison's `otherwise` would.
fn Builder.compare_with_unseen(edit self, comparison: syntax.Comparison, why: Unseen, fork: Fork) {
  variable = @variable_for(@evaluate(comparison.value, unused))
  other = @variable_for(unseen_value(why))
  @may_raise()
  if comparison.relation != :among {
    next = @new_node()
    ask = Ask { level: comparison.level, is_partial: true }
    @test_variable(variable, Fork { ..fork, yes: next }, ask)
    @at = next
  }

  @link_comparison(variable, :variable(other, comparison.relation), fork)
}

fn Builder.ask_about(self, comparison: syntax.Comparison, side: Expression) -> Ask? {
  among = try constants_passing(@program, comparison.relation, try @fixed(side))
  Ask { level: if among.has(contents.nothing) { :missing } else { comparison.level }, among }
}

// Unlike `==`, an `in` may do anything with its sides.
fn Builder.compared_variable(
  edit self,
  side: Expression,
  comparison: syntax.Comparison,
) -> Variable {
  if comparison.relation != :among { return @variable_for(@evaluate(side, unused)) }

  value = @evaluate(side)
  @escape(value, comparison.position, used_in_other_way)
  @variable_for(value)
}

fn Builder.link_comparison(edit self, variable: Variable, against: graph.Against, fork: Fork) {
  passing = graph.Comparison { variable, against, answer: true, otherwise: fork.last_no }
  @link(fork.yes, :compares(passing))
  @link(fork.no, :compares(graph.Comparison { ..passing, answer: false, otherwise: fork.last_yes }))
}
