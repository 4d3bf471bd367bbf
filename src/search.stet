// Searches for a short sequence of calls. A sequence isn't proved to work, so use it through
// suggest.stet.
import ./contents { Possible }
import ./levels { Level, Levels, level_of }
import ./refusals { Refusal }
import ./standings { Standing }
import ./suggest { Step }

// Ten independent prerequisites already give a thousand states, and each further one doubles that.
// So the search for the shortest sequence gives way to a greedy one, which may give up in turn.
const max_states_for_shortest = 2_000
const max_states = 200_000

// That an attribute has at least this level, or has no value that's refused.
type Fact = level(Text, Level) | avoids(Refusal)

// `holds` says which facts do, by their positions. `values` has a position among the puzzle's
// `values` for each of its `attributes`.
type State { holds: List<Bool>, values: List<Size> }

// What a step does, in terms of those.
type Move {
  needs: List<Size>,
  supplies: List<Size> = [],
  cancels: List<Size> = [],
  assigns: List<(Size, Size)> = [],
}

// A step, or a call that's to be prepared for. Its move depends on the values of `attributes`.
type Choice {
  step: Size,
  at_best: Move,
  attributes: List<Size>,
  moves: Map<List<Size>, Move?> = Map(),
}

type Puzzle {
  steps: [Step],
  facts: Set<Fact>,
  attributes: Set<Text>,                        // Those whose values matter
  values: Set<(List<Possible>, Bool)> = Set(),  // Each says too whether it's unsteady.
  choices: List<Choice> = [],                   // The goals come last.
  first_goal: Size = 0,
  start: State = State { holds: [], values: [] },
}

type Strategy = shortest | greedy

// A sequence is given by the positions of its steps.
pub type Ending = found(List<Size>) | exhausted | out_of_room

// The calls to prepare for are the steps from `first_goal` on. `settle` is as for `suggest`.
pub fn propose(
  steps: [Step],
  first_goal: Size,
  state: Levels,
  standing: Standing,
  settle: fn(Step, Standing) -> Step?,
) -> Ending {
  var puzzle = puzzle_for(steps, first_goal, state, standing)
  if not puzzle.is_solvable_without_cancels() { return :exhausted }

  var ending = puzzle.explore(:shortest, max_states_for_shortest, settle)
  if ending is :out_of_room { ending = puzzle.explore(:greedy, max_states, settle) }
  :found(route) = ending else return ending
  :found(puzzle.trimmed(route, settle).map(choice => puzzle.choices[choice].step))
}

// Keeps just the steps that supply a goal, or a need of another such step.
fn puzzle_for(steps: [Step], first_goal: Size, state: Levels, standing: Standing) -> Puzzle {
  var puzzle = Puzzle { steps, facts: Set(), attributes: Set() }
  for goal in steps[first_goal..] { puzzle.add_needs(goal) }
  var is_useful = List.filled(first_goal, false), next_fact = 0, next_attribute = 0
  while next_fact < puzzle.facts.size or next_attribute < puzzle.attributes.size {
    is_fact = next_fact < puzzle.facts.size
    for index, step in steps[..first_goal] {
      if is_useful[index] { continue }
      is_useful[index] = if is_fact {
        may_supply(step, puzzle.facts.key_at(next_fact))
      } else {
        step.assigned_to(puzzle.attributes.key_at(next_attribute)).size > 0
      }

      if is_useful[index] { puzzle.add_needs(step) }
    }

    if is_fact { next_fact += 1 } else { next_attribute += 1 }
  }

  for index, step in steps {
    if index == first_goal { puzzle.first_goal = puzzle.choices.size }
    if index >= first_goal or is_useful[index] {
      puzzle.choices.push(puzzle.choice_for(index, step))
    }
  }

  puzzle.start.holds = puzzle.facts.map(fact => match fact {
    :level(attribute, level) => level_of(state, attribute).meets(level)
    :avoids(refusal) => refusal.hits(standing.values_of(refusal.attribute)).is_empty()
  })

  for attribute in puzzle.attributes.keys() {
    value = puzzle.position_of(attribute, standing)
    puzzle.start.values.push(value)
  }

  puzzle
}

fn Puzzle.add_needs(edit self, step: Step) {
  for attribute, needed in step.needs {
    @facts.add(:level(attribute, needed))

    // Once its branches are settled, it may need less.
    for level in Level.all.filter(
      level => step.is_steered() and level != :missing and needed.meets(level)
    ) {
      @facts.add(:level(attribute, level))
    }
  }

  for refusal in step.refusals {
    @facts.add(:avoids(refusal))
    @attributes.add(refusal.attribute)
    if refusal.unless is some((attribute, level)) { @facts.add(:level(attribute, level)) }
  }

  @attributes.extend(step.steered_by)
}

// Whether the step is sure to make a fact hold, in some state.
fn may_supply(step: Step, fact: Fact) -> Bool {
  match fact {
    :level(attribute, level) => if step.is_steered() {
      step.changes.get(attribute) is some(changes)
        and changes.any(change => change.apply(:missing).meets(level))
    } else {
      step.leaves(attribute, :missing).meets(level)
    }
    :avoids(refusal) =>
      step.assigned_to(refusal.attribute).any(possible => refusal.hits([possible]).is_empty())
  }
}

fn Puzzle.choice_for(self, index: Size, step: Step) -> Choice {
  names = Set.of(
    step.refusals.map(refusal => refusal.attribute) + step.steered_by + step.values.keys()
  ).union(step.unsettles)
  attributes: List<Size> = names.keys().filter_map(name => @attributes.position(name))
  var at_best = @move_by_levels(step) else panic("every need is a fact")
  if step.is_steered() {
    at_best.needs.clear()
  } else {
    for refusal in step.refusals.filter(refusal => refusal.unless is none) {
      at_best.needs.push(@facts.position(:avoids(refusal)) else panic("every refusal is a fact"))
    }
  }

  for position in 0..if attributes.is_empty() { 0 } else { @facts.size } {
    if may_supply(step, @facts.key_at(position)) { at_best.supplies.push_unique(position) }
  }

  Choice { step: index, at_best, attributes }
}

// Returns none if it needs something that the search doesn't keep track of.
fn Puzzle.move_by_levels(self, step: Step) -> Move? {
  var move = Move { needs: [] }
  for attribute, level in step.needs {
    move.needs.push(try @facts.position(:level(attribute, level)))
  }

  for attribute, _ in step.changes {
    for level in Level.all {
      fact = @facts.position(:level(attribute, level)) else continue
      if step.leaves(attribute, :missing).meets(level) { move.supplies.push(fact) }
      if not step.leaves(attribute, :filled).meets(level) { move.cancels.push(fact) }
    }
  }

  move
}

fn Puzzle.position_of(edit self, attribute: Str, standing: Standing) -> Size {
  value = (copy standing.values_of(attribute), standing.unsteady.has(attribute))
  @values.add(value)
  @values.position(value) else panic("it's just been added")
}

// Returns none if the step would be refused with these values of its attributes.
fn Puzzle.move_with(
  edit self,
  choice: Size,
  values: [Size],
  settle: fn(Step, Standing) -> Step?,
) -> Move? {
  attributes = copy @choices[choice].attributes
  var before = Standing {}
  for index, attribute in attributes {
    (possible, is_unsteady) = @values.key_at(values[index])
    before.values[@attributes.key_at(attribute)] = possible
    if is_unsteady { before.unsteady.add(@attributes.key_at(attribute)) }
  }

  offered = @steps[@choices[choice].step]
  if not offered.is_steered()
      and offered.refusals.any(
        refusal => refusal.unless is none and before.may_be_refused_by(refusal)
      ) {
    return none
  }

  step = if offered.is_steered() { try settle(offered, before) } else { copy offered }
  var move = try @move_by_levels(step)
  for refusal in step.refusals.filter(refusal => before.may_be_refused_by(refusal)) {
    (attribute, level) = try refusal.unless
    move.needs.push(try @facts.position(:level(attribute, level)))
  }

  after = before.after(step.values, step.unsettles)
  for attribute in attributes {
    name = copy @attributes.key_at(attribute)
    move.assigns.push((attribute, @position_of(name, after)))
  }

  for position in 0..@facts.size {
    if @facts.key_at(position) is :avoids(refusal) and after.values.has(refusal.attribute) {
      edit facts = if after.may_be_refused_by(refusal) { move.cancels } else { move.supplies }
      facts.push(position)
    }
  }

  move
}

// Returns the state after a choice, or none if it can't be made.
fn Puzzle.play(
  edit self,
  choice: Size,
  state: State,
  settle: fn(Step, Standing) -> Step?,
) -> State? {
  if not all_hold(state.holds, @choices[choice].at_best.needs) { return none }
  if @choices[choice].attributes.is_empty() {
    return @choices[choice].at_best.played_from(copy state)
  }

  values = @choices[choice].attributes.map(attribute => state.values[attribute])
  if not @choices[choice].moves.has(values) {
    move = @move_with(choice, values, settle)
    @choices[choice].moves[values] = move
  }

  move = try @choices[choice].moves[values]
  if all_hold(state.holds, move.needs) { move.played_from(copy state) } else { none }
}

fn all_hold(holds: [Bool], facts: [Size]) -> Bool { facts.all(fact => holds[fact]) }

fn Move.helps(self, holds: [Bool]) -> Bool {
  all_hold(holds, @needs) and not all_hold(holds, @supplies)
}

fn Move.played_from(self, take state: State) -> State {
  for fact in @cancels { state.holds[fact] = false }
  for fact in @supplies { state.holds[fact] = true }
  for (attribute, value) in @assigns { state.values[attribute] = value }
  state
}

fn Puzzle.is_solved(edit self, state: State, settle: fn(Step, Standing) -> Step?) -> Bool {
  for goal in @first_goal..@choices.size {
    if @play(goal, state, settle) is none { return false }
  }

  true
}

// This quickly rules out a goal that nothing supplies.
fn Puzzle.is_solvable_without_cancels(self) -> Bool {
  var holds = copy @start.holds
  while @choices[..@first_goal].first_where(choice => choice.at_best.helps(holds)) is some(choice) {
    for fact in choice.at_best.supplies { holds[fact] = true }
  }

  @choices[@first_goal..].all(goal => all_hold(holds, goal.at_best.needs))
}

fn Puzzle.explore(
  edit self,
  strategy: Strategy,
  room: Int,
  settle: fn(Step, Standing) -> Step?,
) -> Ending {
  var states = Set.of([@start])
  var arrivals = Map<Size, (Size, Size)>()  // The state before each one, and the choice from there
  var pending = Heap<(Int, Size)>()
  pending.push((0, 0), (a, b) => a < b)
  while pending.pop((a, b) => a < b) is some((_, current)) {
    state = copy states.key_at(current)
    if @is_solved(state, settle) { return :found(route_to(current, arrivals)) }
    if states.size > room { return :out_of_room }

    for choice in 0..@first_goal {
      if @choices[choice].attributes.is_empty()
          and not @choices[choice].at_best.helps(state.holds) {
        continue
      }

      next = @play(choice, state, settle) else continue
      priority = match strategy {
        :shortest => 0  // Ties go to the older state, so this is breadth first.
        :greedy => next.holds.count(holds => not holds)
      }

      if not states.add(next) { continue }
      arrivals[states.size - 1] = (current, choice)
      pending.push((priority, states.size - 1), (a, b) => a < b)
    }
  }

  :exhausted
}

fn route_to(end: Size, arrivals: Map<Size, (Size, Size)>) -> List<Size> {
  var route = List<Size>(), state = end
  while arrivals.get(state) is some((before, choice)) {
    route.push(choice)
    state = before
  }

  route.reversed()
}

// Drops the choices that a greedy search made for nothing.
fn Puzzle.trimmed(
  edit self,
  take route: List<Size>,
  settle: fn(Step, Standing) -> Step?,
) -> List<Size> {
  for spare in reverse 0..route.size {
    if @is_solved_without(route, spare, settle) { _ = route.remove(spare) }
  }

  route
}

fn Puzzle.is_solved_without(
  edit self,
  route: [Size],
  skipped: Size,
  settle: fn(Step, Standing) -> Step?,
) -> Bool {
  var state = copy @start
  for index, choice in route {
    if index != skipped { state = @play(choice, state, settle) else return false }
  }

  @is_solved(state, settle)
}
