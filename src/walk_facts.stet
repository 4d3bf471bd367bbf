// What's known at one node of a walk.
part of walk

// Whether values may change in ways that aren't seen. A container may be filled or emptied by code
// that it's passed to.
type Firmness = firm | resizable | loose

// What a variable has.
pub type Held {
  values: List<Possible> = unknown(),
  group: List<Constant>? = none,  // Its items, if they're constants
  unseen: Unseen? = none,         // It may be a name whose value isn't known, or have one.
  origin: Reading? = none,
  is_current: Bool = false,  // The attribute that it was read from still has this value.
  firmness: Firmness = :resizable,
}

const anything = Held {}

fn fixed(value: Fixed) -> Held {
  match value {
    :one(constant) => Held { values: contents.sure_of(constant) }
    :group(constants) => Held { group: constants }
  }
}

// What it may be, if that's sure to be written out somewhere.
fn Held.constants(self) -> List<Fixed>? {
  if @group is some(constants) { return [:group(constants)] }
  if @origin is not none or @values.is_empty() { return none }

  var found = List<Fixed>()
  for possible in @values {
    :one(constant) = possible.content else return none
    found.push(:one(constant))
  }

  found
}

// An attribute's old value isn't known as the value of anything else.
fn Held.apart_from_origin(self) -> List<Possible> {
  var values = @values.filter(possible => not possible.is_old)
  if values.size < @values.size or values.is_empty() {
    _ = contents.add_all(edit values, unknown())
  } else if @firmness == :loose and @origin is not none {
    _ = contents.add_all(edit values, unknown(:unlikely))
  }

  values
}

fn Held.as_argument(self) -> Given {
  if @group is some(constants) { return :group(constants) }

  values = @apart_from_origin().map(possible => Possible { ..possible, set_by: none })
  if @unseen is some(why) { return :unseen(values, why) }
  if values == unknown() { :unknown } else { :one_of(values) }
}

fn Held.or_else(self, other: Held) -> Held {
  if self == other { return self }

  firmness = if Int(@firmness) > Int(other.firmness) { @firmness } else { other.firmness }
  if @origin is some(ours) and other.origin is some(theirs) and ours.attribute == theirs.attribute {
    var values = copy @values
    _ = contents.add_all(edit values, other.values)
    return Held { ..self, values, firmness, is_current: @is_current and other.is_current }
  }

  var values = @apart_from_origin()
  _ = contents.add_all(edit values, other.apart_from_origin())
  Held {
    values,
    unseen: either_unseen(@unseen, other.unseen),
    firmness: if firmness == :firm { :resizable } else { firmness },
  }
}

// One that's left out isn't known.
pub type Variables = Frozen<Map<Variable, Held>>

type Facts {
  state: Frozen<State>,
  variables: Variables,
  unsteady: Set<Text>,    // The attributes that a generator, a task or a callback may change
  is_lost: Bool = false,  // Code that isn't followed may change any of them.
}

// Allows for another path to the same node. Returns whether there was anything new.
fn Facts.add(edit self, other: Facts) -> Bool {
  var has_grown = (other.is_lost and not @is_lost) or not @unsteady.has_all(other.unsteady)
  @is_lost = @is_lost or other.is_lost
  @unsteady.add_all(other.unsteady)
  for name, more in other.state.value {
    if @state[name] == more { continue }
    var values = copy @state[name]
    if contents.add_all(edit values, more) {
      @state.edit_value(state => state[name] = values)
      has_grown = true
    }
  }

  if @variables == other.variables { return has_grown }

  var variables = Map<Variable, Held>()
  for variable in @variables.keys() + other.variables.keys() {
    held =
      (@variables.get(variable) else anything).or_else(other.variables.get(variable) else anything)
    if held != anything { variables[variable] = held }
  }

  has_grown = has_grown or variables != @variables.value
  @variables = Frozen.of(variables)
  has_grown
}

fn Facts.forget(edit self, is_forgotten: fn(Variable, Held) -> Bool) {
  if @variables.any(is_forgotten) {
    @variables = Frozen.of(@variables.filter((variable, held) => not is_forgotten(variable, held)))
  }
}

fn Facts.assign(edit self, attribute: Str, take values: List<Possible>, is_delayed: Bool) {
  @state.edit_value(state => state[attribute] = values)
  if is_delayed { @unsteady.add(attribute) }
  if not @variables.any((_, held) => held.origin?.attribute == attribute) { return }

  @variables.edit_value(variables => {
    for _, edit held in variables {
      if held.origin?.attribute == attribute { held.is_current = false }
    }
  })
}

// One way out of a test of an attribute or a variable. It asks any one of `asks`.
type Test { variable: Variable? = none, held: Held, asks: List<Ask>, answer: Bool }

fn Test.left_of(self, values: [Possible]) -> List<Possible> {
  var left = List<Possible>()
  for ask in @asks {
    _ = contents.add_all(edit left, answering(values, ask, @answer))
  }

  left
}

// Whether a value that isn't among those that are known may give this answer. Testing an attribute
// that's missing raises an exception, so neither answer is ruled out.
fn Test.may_be_surprised(self) -> Bool {
  values = @held.values
  if @held.firmness == :loose or values.is_empty() { return true }
  if values.any(possible => possible.content.level() == :missing)
      and @asks.any(ask => ask.level != :null) {
    return true
  }

  @held.firmness == :resizable
    and values.any(possible => possible.content is :others(:empty | :filled, _))
    and not @left_of(unknown().filter(possible => possible.odds == :guessed)).is_empty()
}

// Keeps just the values that give the answer. If none can, it changes nothing and returns false.
fn Facts.narrow(edit self, test: Test) -> Bool {
  left = test.left_of(test.held.values)
  if left.is_empty() and not test.may_be_surprised() { return false }

  if test.held.origin is some(origin) and test.held.is_current {
    values = test.left_of(@state[origin.attribute])
    if values != @state[origin.attribute] {
      @state.edit_value(state => state[origin.attribute] = values)
    }
  }

  if test.variable is some(variable) {
    @variables.edit_value(variables => variables[variable] = Held { ..test.held, values: left })
  }

  true
}
