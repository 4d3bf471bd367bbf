// Searches for a short sequence of calls. A sequence isn't proved to work, so use it through
// suggest.stet.
import ./levels { Level }
import ./suggest { Levels, Step, Suggestion, level_of }

// Ten independent prerequisites already give a thousand states, and each further one doubles that.
// So the search for the shortest sequence gives way to a greedy one, which may give up in turn.
const max_states_for_shortest = 2_000
const max_states = 200_000

// That an attribute has at least this level. A state says which facts hold, by their positions.
type Fact = (Text, Level)
type State = List<Bool>

// A step, in terms of facts.
type Move { step: Size, needs: List<Size>, supplies: List<Size>, cancels: List<Size> }

type Puzzle { moves: List<Move>, start: State, goal: List<Size> }
type Strategy = shortest | greedy
type Ending = found(List<Move>) | exhausted | out_of_room

pub fn propose(steps: [Step], state: Levels, goal: Levels) -> Suggestion {
  claim if result is :sequence(sequence) { suggest.are_among(sequence, steps) }

  puzzle = puzzle_for(steps, state, goal)
  if not puzzle.is_solvable_without_cancels() { return :impossible }

  var ending = puzzle.explore(:shortest, max_states_for_shortest)
  if ending is :out_of_room { ending = puzzle.explore(:greedy, max_states) }
  match ending {
    :found(moves) => :sequence(puzzle.trimmed(moves).map(move => steps[move.step]))
    :exhausted => :impossible
    :out_of_room => :gave_up
  }
}

// Keeps just the steps that supply the goal, or a need of another such step.
fn puzzle_for(steps: [Step], state: Levels, goal: Levels) -> Puzzle {
  var facts = Set.of(facts_of(goal)), is_useful = List.filled(steps.size, false), next = 0
  while next < facts.size {
    (attribute, level) = copy facts.key_at(next)
    next += 1
    for index, step in steps {
      if not is_useful[index] and step.leaves(attribute, :missing).meets(level) {
        is_useful[index] = true
        facts.extend(facts_of(step.needs))
      }
    }
  }

  var moves = List<Move>()
  for index, step in steps {
    if is_useful[index] { moves.push(move_for(index, step, facts)) }
  }

  Puzzle {
    moves,
    start: facts.map(((attribute, level)) => level_of(state, attribute).meets(level)),
    goal: positions(goal, facts),
  }
}

fn facts_of(needs: Levels) -> List<Fact> { needs.map((attribute, level) => (attribute, level)) }

fn positions(needs: Levels, facts: Set<Fact>) -> List<Size> {
  facts_of(needs).map(fact => facts.position(fact) else panic("every need is a fact"))
}

fn move_for(index: Size, step: Step, facts: Set<Fact>) -> Move {
  var move = Move { step: index, needs: positions(step.needs, facts), supplies: [], cancels: [] }
  for attribute, _ in step.changes {
    for level in Level.all {
      fact = facts.position((attribute, level)) else continue
      if step.leaves(attribute, :missing).meets(level) { move.supplies.push(fact) }
      if not step.leaves(attribute, :filled).meets(level) { move.cancels.push(fact) }
    }
  }

  move
}

fn all_hold(state: [Bool], facts: [Size]) -> Bool { facts.all(fact => state[fact]) }

fn Move.helps(self, state: [Bool]) -> Bool {
  all_hold(state, @needs) and not all_hold(state, @supplies)
}

fn Move.play(self, edit state: [Bool]) {
  for fact in @cancels { state[fact] = false }
  for fact in @supplies { state[fact] = true }
}

// This quickly rules out a goal that nothing supplies.
fn Puzzle.is_solvable_without_cancels(self) -> Bool {
  var state = copy @start
  while @moves.first_where(move => move.helps(state)) is some(move) {
    for fact in move.supplies { state[fact] = true }
  }

  all_hold(state, @goal)
}

fn Puzzle.explore(self, strategy: Strategy, room: Int) -> Ending {
  var states = Set.of([@start])
  var arrivals = Map<Size, (Size, Size)>()  // The state before each one, and the move from there
  var pending = Heap<(Int, Size)>()
  pending.push((0, 0), (a, b) => a < b)
  while pending.pop((a, b) => a < b) is some((_, current)) {
    state = copy states.key_at(current)
    if all_hold(state, @goal) { return :found(@route_to(current, arrivals)) }
    if states.size > room { return :out_of_room }

    for index, move in @moves {
      if not move.helps(state) { continue }
      var next = copy state
      move.play(edit next)
      if not states.add(next) { continue }
      arrivals[states.size - 1] = (current, index)
      priority = match strategy {
        :shortest => 0  // Ties go to the older state, so this is breadth first.
        :greedy => next.count(holds => not holds)
      }

      pending.push((priority, states.size - 1), (a, b) => a < b)
    }
  }

  :exhausted
}

fn Puzzle.route_to(self, end: Size, arrivals: Map<Size, (Size, Size)>) -> List<Move> {
  var route = List<Move>(), state = end
  while arrivals.get(state) is some((before, move)) {
    route.push(@moves[move])
    state = before
  }

  route.reversed()
}

// Drops the moves that a greedy search made for nothing.
fn Puzzle.trimmed(self, take moves: List<Move>) -> List<Move> {
  for spare in reverse 0..moves.size {
    if @is_solved_without(moves, spare) { _ = moves.remove(spare) }
  }

  moves
}

fn Puzzle.is_solved_without(self, moves: [Move], skipped: Size) -> Bool {
  var state = copy @start
  for index, move in moves {
    if index == skipped { continue }
    if not all_hold(state, move.needs) { return false }
    move.play(edit state)
  }

  all_hold(state, @goal)
}
