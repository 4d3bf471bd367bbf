fn filled(names: Str) -> Levels { Map.of(names.words().list(), name => (name, Level.filled)) }

fn step(call: Str, needs: Str = "", sets: Str = "", clears: Str = "", may_set: Str = "") -> Step {
  var changes = Map<Text, List<Change>>()
  for name in sets.words() { changes[name] = [:becomes(:filled)] }
  for name in clears.words() { changes[name] = [:becomes(:null)] }
  for name in may_set.words() { changes[name] = [:becomes(:filled), unchanged] }
  Step { purpose: :offered(call), needs: filled(needs), changes }
}

fn suggest_by_levels(steps: [Step], state: Levels, needs: Levels) -> Suggestion {
  suggest(steps, state, Standing {}, [Step { purpose: :goal, needs }], (_, _) => none)
}

fn answer(steps: [Step], have: Str, want: Str) -> Text {
  match suggest_by_levels(steps, filled(have), filled(want)) {
    :sequence(sequence, _) => sequence.map(found => found.call()).join(" ")
    :impossible => "impossible"
    :gave_up => "gave up"
  }
}

test "a supplier's own needs come first, unless they're met" {
  steps = [step("load", needs: "link", sets: "table"), step("connect", sets: "link")]
  expect answer(steps, "", "table") == "connect load"
  expect answer(steps, "link", "table") == "load"
  expect answer(steps, "table", "table") == ""
}

test "a method that only may set an attribute isn't a supplier" {
  expect answer([step("try", may_set: "table")], "", "table") == "impossible"
}

test "what a step clears is supplied after it, even if it was there before" {
  steps = [step("aim", sets: "target"), step("load", sets: "table", clears: "target")]
  expect answer(steps, "target", "table target") == "load aim"
}

test "needs that go in a circle, or cancel each other, can't be supplied" {
  circle = [step("a", needs: "y", sets: "x"), step("b", needs: "x", sets: "y")]
  expect answer(circle, "", "x") == "impossible"
  rivals = [step("a", sets: "x", clears: "y"), step("b", sets: "y", clears: "x")]
  expect answer(rivals, "", "x y") == "impossible"
}

test "the check refuses a premature step, a canceled one and a missed goal" {
  connect = step("connect", sets: "link")
  load = step("load", needs: "link", sets: "table")
  drop = step("drop", clears: "link")
  expect passes_check([connect, load], filled(""), filled("table"))
  expect not passes_check([load, connect], filled(""), filled("table"))
  expect not passes_check([connect, drop, load], filled(""), filled("table"))
  expect not passes_check([connect], filled(""), filled("table"))
}

test "forty independent needs are supplied with no spare step" {
  var steps = List<Step>(), want = ""
  for n in 0..40 {
    steps.push(step("slow{n}", needs: "part{n}", sets: "a{n}"))
    steps.push(step("part{n}", sets: "part{n}"))
    steps.push(step("quick{n}", sets: "a{n}"))
    want.add(" a{n}")
  }

  expect answer(steps, "", want).words().count() <= 80
  expect answer(steps.filter(each_step => each_step.needs.is_empty()), "", want).words().count()
    == 40
}

test "a search that's too large says so, and doesn't call the goal impossible" {
  set_time_limit(120s)
  var steps = [step("a", sets: "x", clears: "y"), step("b", sets: "y", clears: "x")].list()
  var want = "x y"
  for n in 0..25 {
    steps.push(step("set{n}", sets: "a{n}"))
    want.add(" a{n}")
  }

  expect answer(steps, "", want) == "gave up"
}

type Role = ignores | needs | sets | may_set | clears | uses_up

fn step_with(roles: [Role; 3]) -> Step {
  var made = step("call")
  for index, role in roles {
    if role is :needs | :uses_up { made.needs["{index}"] = :filled }
    if role is :clears | :uses_up { made.changes["{index}"] = [:becomes(:null)] }
    if role is :sets { made.changes["{index}"] = [:becomes(:filled)] }
    if role is :may_set { made.changes["{index}"] = [unchanged, :becomes(:filled)] }
  }

  made
}

// Plays every sequence, shortest first, on three attributes that are either there or not.
fn fewest_calls(methods: [[Role; 3]], start: [Bool; 3], goal: [Bool; 3]) -> Int? {
  var states = Set.of([start])
  for calls in 0..8 {
    if states.any(state => [0, 1, 2].all(at => state[at] or not goal[at])) { return calls }
    for state in states.keys() {
      for roles in methods {
        if [0, 1, 2].any(at => roles[at] is :needs | :uses_up and not state[at]) { continue }
        var next = copy state
        for at, role in roles {
          if role is :sets { next[at] = true }
          if role is :clears | :uses_up { next[at] = false }
        }

        states.add(next)
      }
    }
  }

  none
}

fn levels_of(is_set: [Bool; 3]) -> Levels {
  filled([0, 1, 2].filter(at => is_set[at]).map(at => "{at}").join(" "))
}

test "a small search finds a shortest sequence whenever there is one" (
  methods: List<[Role; 3]>,
  start: [Bool; 3],
  goal: [Bool; 3],
) {
  fewest = fewest_calls(methods, start, goal)
  match suggest_by_levels(methods.map(step_with), levels_of(start), levels_of(goal)) {
    :sequence(sequence, _) => expect fewest == sequence.size
    other => expect other == :impossible and fewest is none
  }
}
