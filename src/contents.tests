fn text(name: Str) -> Constant { Constant { text: name, level: :filled, file: none } }

const zero = Constant { text: "0", level: :empty, file: none }

fn samples() -> List<Constant> {
  [nothing, program.truth(false), program.truth(true), zero, text("a"), text("b"), text("c")]
}

fn names_in(values: [Possible]) -> Text {
  samples()
    .filter(value => values.any(possible => possible.content.has(value)))
    .map(value => value.text)
    .join(" ")
}

fn among(names: Str) -> Ask { Ask { level: :missing, among: names.words().map(text) } }

test "a test narrows a value that isn't known" {
  expect names_in(answering(unknown(), among("a b"), true)) == "a b"
  expect names_in(answering(unknown(), among("a b"), false)) == "None False True 0 c"
  expect names_in(answering(unknown(), Ask { level: :filled }, false)) == "None False 0"
  expect answering(answering(unknown(), among("a"), false), among("a"), true).is_empty()
}

test "where paths meet, a value is only left out if both left it out" {
  var values = answering(unknown(), among("a b"), false)
  expect add_all(edit values, answering(unknown(), among("b c"), false))
  expect names_in(values) == "None False True 0 a c"
  expect not add_all(edit values, answering(unknown(), among("a b c"), false))
}

test "each value is in just one case" {
  cases = cases_for(each([], [text("a"), text("a")], [zero, nothing, text("b")]))
  expect samples().all(value => cases.count(content => content.has(value)) == 1)
}
