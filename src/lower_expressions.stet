part of lower

// Where a condition goes when it's true, and when it's false.
// If it's part of a longer one, `last_yes` and `last_no` are the ends that each answer counts
// toward.
type Fork { yes: Node, no: Node, last_yes: Node, last_no: Node }

fn fork_to(yes: Node, no: Node) -> Fork { Fork { yes, no, last_yes: yes, last_no: no } }

fn Fork.reversed(self) -> Fork {
  Fork { yes: @no, no: @yes, last_yes: @last_no, last_no: @last_yes }
}

fn Fork.toward(self, ask: Ask) -> Node? {
  if ask.is_partial { none } else { @last_yes }
}

fn Builder.evaluate(edit self, expression: Expression, usage: Usage = :need(:off)) -> Value {
  if @callee(expression) is some(callee) {
    for target in callee.targets() { @hand_over(target) }
    if callee is :code(_) { return @noting_unseen(expression, usable) }
  }

  match expression {
    :literal(level, constant) => :known(constant.map(just) else exactly(level))
    :variable(name) => @constant_value(expression)
      else @noting_unseen(expression, @used(:held(@variable(name)), usage))
    :member(member) if member.is_alias => @read_again(member, usage)
    :member(member) => @constant_value(expression)
      else @noting_import(expression, @noting_unseen(expression, @read(member, usage)))
    :invoke(call) => @used(@invoke(call), usage)
    :computed(operation) => @compute(operation)
    :ordered(parts, _, position) => @compute(syntax.Computed {
      parts,
      need: :off,
      lowest: :off,
      position,
      only_looks: false,
      is_like_first: false,
    })
    :items(items, position) => {
      list = @variable_for(@constant_value(expression) else usable)
      for (item, index) in items { @collect(list, item, slot_at(index), position) }
      @noting_unseen(expression, @used(:held(list), usage))
    }
    :item(list, index) => {
      item = @new_variable()
      @step(:unpack(item, @variable(list), slot_at(index)))
      :held(item)
    }
    :entries(parts, position) => @used(@entries(parts, position), usage)
    :whole(inner) => @evaluate(inner, :whole)
    :special(inner, methods, position) => {
      value = @evaluate(inner, usage)
      if value is :held(object) {
        for method in methods { @call_special(object, method, position) }
      }

      value
    }
    :opened(inner) => @open(inner, usage)
    :negation(_) | :reaches(_, _) | :implies(_, _) | :compared(_) =>
      @truth_of(expression, usable_or(:off))
    :size(inner) => if @is_own_attribute(inner) {
      @tested_if_asked(inner, exactly(:filled))
    } else {
      usable
    }
    :all_of(parts) => @first_that_is(false, parts, usage)
    :any_of(parts) => @first_that_is(true, parts, usage)
    :choice(condition, first, second) => @pick(condition, first, second, usage)
    :block(statements, value) => {
      @run_block(statements)
      @evaluate(value, usage)
    }
    :delayed(statements) => {
      (end, was_delayed) = (@new_node(), replace(edit @is_delayed, true))
      @link(end)
      @run_block(statements)
      @join(end)
      @is_delayed = was_delayed
      usable
    }
    :closure(_) => panic("a closure is always a callee")
  }
}

// Works out a value whose parts or items are then read. False has none, but that only counts where
// the class assigns a plain False, since a comparison may give an array.
fn Builder.open(edit self, expression: Expression, usage: Usage = :need(:off)) -> Value {
  given_false = @program.class(@class else return @evaluate(expression, usage)).given_false
  may_be_false = if expression is :member(member) and @getter(member) is none {
    given_false.has(member.attribute)
  } else {
    usage != :whole and not given_false.is_empty()
  }

  @evaluate(expression, if may_be_false { :need(:empty) } else { usage })
}

// Copies of attributes are only followed in methods.
fn Builder.possible_copy(self, value: Value) -> Variable? {
  :held(variable) = value else return none
  if @is_in_script or variable == graph.self_variable { none } else { variable }
}

fn Builder.used(edit self, value: Value, usage: Usage) -> Value {
  if usage != unused and @possible_copy(value) is some(variable) {
    @graph.usages.get_or_insert(@at, []).push((variable, usage))
  }

  value
}

// A function that's used as a value may be called by anything, at any time.
fn Builder.hand_over(edit self, target: Target) {
  function = @program.function(target.function)
  if @is_in_script {
    @callbacks.increment(target.function)
    return
  }

  gap = graph.Gap {
    place: @program.heading(target.function),
    reason: "{function.name} is used as a callback, which isn't followed",
  }

  if target.receiver == :own_object { @step(:escape(graph.self_variable, gap)) }
  for variable in @captured_by(target) {
    _ = @used(:held(variable), :need(:off))
    @step(:escape(variable, gap))
  }
}

const used_in_other_way = "the object is used in a way that isn't followed"

fn Builder.compute(edit self, operation: syntax.Computed) -> Value {
  var range = usable_or(operation.lowest)
  for index, operand in operation.parts {
    value = @evaluate(operand, :need(operation.need))
    if index == 0 and operation.is_like_first { range.source = @source_of(value) }
    if not operation.only_looks { @escape(value, operation.position, used_in_other_way) }
  }

  @may_raise()
  :known(range)
}

// Only the first items are told apart, so that a long table of Nones stays cheap to follow.
const max_slots = 16

fn slot_at(index: Size?) -> Slot {
  if index is some(known) and known < max_slots { :at(u8(known)) } else { :anywhere }
}

fn is_plainly_set(value: Value) -> Bool {
  value is :known(range) and range.levels.all(level => level.meets(:empty))
}

fn Builder.collect(edit self, list: Variable, item: Expression, slot: Slot, position: Position) {
  // In a script, any item that isn't written out may be an object, whether it's followed or not.
  value = @evaluate(item, :hand_on)
  if not is_plainly_set(value) or (@is_in_script and item is not :literal(_, _)) {
    @step(:collect(list, @variable_for(value), slot, @place(position)))
  }
}

// A copy of an attribute is followed into a dictionary, but an object isn't.
fn Builder.entries(edit self, parts: [Expression], position: Position) -> Value {
  dictionary = @variable_for(usable)
  for written in parts {
    value = @evaluate(written, :hand_on)
    if parts.size == 1 { @note_kept(:default(@place(position)), value) }
    @escape(value, position, used_in_other_way)
    if @possible_copy(value) is some(item) {
      @step(:collect(dictionary, item, :in_dictionary, @place(position)))
    }
  }

  @may_raise()
  :held(dictionary)
}

// `a or b` gives the first part that's true, `a and b` the first that's false, and both give the
// last part otherwise.
fn Builder.first_that_is(edit self, truth: Bool, parts: [Expression], usage: Usage) -> Value {
  var flag = @open_flag()
  last = parts[parts.size - 1]
  for written in parts[..parts.size - 1] {
    operand = if written is :implies(inner, :filled) { inner } else { written }
    ask = Ask { level: :filled, is_partial: written is :implies(_, :filled) }
    next = @new_node()
    decided = @new_node()
    fork = if truth { fork_to(decided, next) } else { fork_to(next, decided) }
    if not (truth and @supplies_default(operand, last)) { flag.sides[next] = not truth }
    if operand is :variable(_) | :invoke(_) | :block(_, _) {
      tested = @variable_for(@evaluate(operand, unused))
      @test_variable(tested, fork, ask)
      @at = decided
      flag.sides[decided] = truth
      @assign(flag.variable, :held(tested), truth)
      @link(flag.end, if truth { :nothing } else { :let_go(flag.variable) })
    } else {
      is_boolean = operand is :negation(_) | :reaches(_, _) | :implies(_, _) | :compared(_)
        or operand is :computed(_) | :ordered(_, _, _)
      level: Level = if truth { :filled } else if is_boolean { :off } else { :null }
      @branch(written, fork)
      @at = decided
      @settle(
        edit flag,
        :known(answer_to(operand, @range_of(operand, exactly(level)), truth)),
        truth,
      )
    }

    @at = next
  }

  @settle_by(edit flag, last, usage)
  @close_flag(flag)
}

fn Builder.pick(
  edit self,
  condition: Expression,
  first: Expression,
  second: Expression,
  usage: Usage,
) -> Value {
  var flag = @open_flag()
  otherwise = @enter_if(condition)
  @settle_by(edit flag, first, usage)
  @at = otherwise
  @settle_by(edit flag, second, usage)
  @close_flag(flag)
}

// Carries on where the condition is true, and returns the node where it's false.
fn Builder.enter_if(edit self, condition: Expression) -> Node {
  fork = fork_to(@new_node(), @new_node())
  @branch(condition, fork)
  @at = fork.yes
  fork.no
}

// Tests a value. The caller then has to move to one side of the fork.
fn Builder.branch(edit self, condition: Expression, fork: Fork, ask: Ask = is_true) {
  (is_plain, since) = (ask.level == :filled, @mark())
  match condition {
    :literal(actual, _) if ask.among is none or not actual.meets(ask.level) =>
      @link(if actual.meets(ask.level) { fork.yes } else { fork.no })
    :member(member) => @test_member(member, fork, ask)
    :invoke(call) => @test_call(call, fork, ask)
    :negation(inner) if is_plain => @branch(inner, fork.reversed())
    :reaches(inner, level) if is_plain => @branch(inner, fork, Ask { level })
    :implies(inner, level) if is_plain => @branch(inner, fork, Ask { level, is_partial: true })
    :compared(comparison) if is_plain => @compare(comparison, fork)
    :size(inner) if is_plain => @branch(inner, fork)
    :all_of(parts) if is_plain => {
      for operand in parts {
        next = @new_node()
        @branch(operand, Fork { ..fork, yes: next })
        @at = next
      }

      @link(fork.yes)
    }
    :any_of(parts) if is_plain => {
      for operand in parts {
        next = @new_node()
        @branch(operand, Fork { ..fork, no: next })
        @at = next
      }

      @link(fork.no)
    }
    :choice(selector, first, second) => {
      otherwise = @enter_if(selector)
      @branch(first, fork, ask)
      @at = otherwise
      @branch(second, fork, ask)
    }
    :block(statements, value) => {
      @run_block(statements)
      @branch(value, fork, ask)
    }
    else => @test_variable(@variable_for(@evaluate(condition, unused)), fork, ask)
  }

  @note_working(condition, since)
}

// Both ways are always open, since a value that counts as usable may really be None.
fn Builder.test_variable(edit self, variable: Variable, fork: Fork, ask: Ask) {
  if ask.among is some(constants) {
    if ask.level != :missing {
      next = @new_node()
      @test_variable(
        variable,
        Fork { ..fork, yes: next },
        Ask { level: ask.level, is_partial: true },
      )
      @at = next
    }

    return @link_comparison(variable, :constants(constants), fork)
  }

  @link(fork.yes, :passes(variable, ask.level, fork.last_no))
  @link(fork.no, :falls_short(variable, ask.level, fork.toward(ask)))
}

fn Builder.test_member(edit self, member: Member, fork: Fork, ask: Ask) {
  if @getter(member) is some(getter) {
    _ = @inline(getter, Arguments {}, member.position, Question { fork, ask })
    return
  }

  object = @variable_for(@open(member.object))
  follows_store = @frames[@frame].stored.has(member.attribute)
  test = graph.Test { ask, otherwise: fork.last_no, toward: fork.toward(ask), follows_store }
  @access(object, member.attribute, member.position, :test(test), fork)
}

fn Builder.read(edit self, member: Member, usage: Usage) -> Value {
  if @getter(member) is some(getter) {
    value = @inline(getter, Arguments {}, member.position, none)
    return @used(value, usage)
  }

  follows_store = @frames[@frame].stored.has(member.attribute)
  object = @variable_for(@open(member.object))
  range = Range { ..@usable_range(member), source: @source_of_member(member, object) }
  need: Level = match usage {
    :need(level) => level
    :hand_on if @is_in_script or @settings.has(member.attribute) => :null
    :hand_on | :whole => :off
  }

  if need != :null {
    @access(object, member.attribute, member.position, :read(need))
    return :known(@range_of(:member(member), range))
  }

  keep = graph.Keep { result: @new_variable(), range, follows_store }
  @access(object, member.attribute, member.position, :keep(keep))
  @used(:held(keep.result), usage)
}

// The attribute has been read before, so this can't fail.
fn Builder.read_again(edit self, member: Member, usage: Usage) -> Value {
  nowhere = @new_node()
  handler = replace(edit @jumps[Int(Jump.raised)], nowhere)
  value = @read(member, usage)
  @jumps[Int(Jump.raised)] = handler
  value
}

// `value` is what reading the name gave.
fn Builder.noting_import(edit self, name: Expression, value: Value) -> Value {
  if not (@is_in_script and dotted(name) is some(text) and @may_be_imported_object(text)) {
    return value
  }

  variable = @variable_for(value)
  @graph.imported.add(variable)
  :held(variable)
}

// The levels that an attribute may have if it isn't None. A flag may be False.
fn Builder.usable_range(self, member: Member) -> graph.Range {
  if not @is_own_object(member.object) { return exactly(:filled) }

  class = @program.class(@class else panic("`self` has a class"))
  usable_or(class.shown_by_test(member.attribute, :off))
}

fn Builder.store(edit self, member: Member, value: Value) {
  if @setter(member) is some(setter) {
    _ = @inline(setter, Arguments { positional: [value] }, member.position, none)
  } else {
    @note_store(member, value)
    @touch(member, :write(value))
    @frames[@frame].stored.add(member.attribute)
    @note_change_of_class(member, may_clear: not is_plainly_set(value))
  }
}

fn Builder.delete(edit self, member: Member) {
  if @deleter(member) is some(deleter) {
    _ = @inline(deleter, Arguments {}, member.position, none)
  } else {
    @touch(member, :delete)
    @note_change_of_class(member, may_clear: true)
  }
}

// A change to a class reaches all of its objects, and only one is followed at a time. A script's
// clear is listed as being of an unknown object.
fn Builder.note_change_of_class(edit self, member: Member, may_clear: Bool) {
  name = member.attribute
  for id in @classes_meant_by(member.object) {
    class = @program.class(id)
    was_set = class.defaults.get(name) is some(level) and level.meets(:empty)
    if class.methods.has(name) {
      @add_gap(member.position, "{name} is replaced, which isn't followed")
    } else if may_clear and was_set and not @is_in_script {
      @add_gap(member.position, "the class's own {name} may be cleared, which isn't followed")
    }
  }
}

fn Builder.touch(edit self, member: Member, take action: graph.Action) {
  object = @variable_for(@open(member.object))
  @access(object, member.attribute, member.position, action)
}

// With a fork, the access is a condition.
fn Builder.access(
  edit self,
  object: Variable,
  attribute: Str,
  position: Position,
  take action: graph.Action,
  fork: Fork? = none,
) {
  access = @access_to(object, attribute, position, action)
  @may_raise(:access(Access { ..access, outcome: :raised }))
  sides = fork else return @step(:access(access))
  @link(sides.yes, :access(access))
  @link(sides.no, :access(Access { ..access, outcome: :failed }))
}

fn Builder.call_special(edit self, object: Variable, method: Str, position: Position) {
  arguments = Arguments { has_spread: true }
  call = graph.Call { arguments, is_awaited: true, test: none, result: @new_variable() }
  @step(:special(@access_to(object, method, position, :call(call))))
}

fn Builder.access_to(
  self,
  object: Variable,
  attribute: Str,
  position: Position,
  take action: graph.Action,
) -> Access {
  Access {
    object,
    attribute,
    action,
    place: @place(position),
    is_delayed: @is_delayed,
    caller: @outermost?.place,
  }
}
