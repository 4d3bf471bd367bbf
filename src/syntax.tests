fn body(source: Str) -> List<Statement> { Python.parse(source, []).functions[0].body }

test "values that are written out get their levels" {
  for (text, level) in [
    ("None", Level.null),
    ("False", :off),
    ("0", :empty),
    ("[]", :empty),
    ("7", :filled),
  ] {
    expect body("x = {text}") is [:bind("x", :literal(found, _))] and found == level
  }
}

test "a function has its parameters and locals" {
  module = Python.parse("def f(a, b=None, *, c=1):\n global g\n g = d = 1", [])
  function = module.functions[1]
  expect module.functions[0].inner.get("f") == [1]
  expect function.parameters.map(parameter => parameter.default) == [none, :null, :filled]
  expect function.locals.has("d") and not function.locals.has("g")
}

test "long chains don't nest" {
  expect body("if a: pass\n" + "elif a: pass\n".repeat(500)) is [:choose(arms, [])]
    and arms.size == 501
  expect body("a" + " + a".repeat(500)) is [:run(:computed(sum))] and sum.parts.size == 501
}

test "code that isn't Python is refused" {
  expect Python.parse("x = 1\ndef f(:", []) fails Unreadable { line: 2, .. }
  expect Python.parse(concat(["x = ", [0]]), []) fails Unreadable { .. }
  expect Python.parse(concat(["x = '", [0xff], "'"]), []) fails Unreadable { .. }
}

test "code that's nested deeply is read or refused, and never crashes the command" {
  depth = each(0..110)
  for source in [
    "a" + ".b()".repeat(depth),
    "f(".repeat(depth) + "0" + ")".repeat(depth),
    "[".repeat(depth) + "0" + " for x in y if z]".repeat(depth),
    List.filled_by(depth, level => " ".repeat(level) + "with a:\n").join("")
      + " ".repeat(depth)
      + "pass",
  ] {
    _ = body(source) catch e {
      expect depth > 15 and e.message != ""
      continue
    }
  }
}

test "a name that's half of a surrogate pair is read" {
  expect body(each(`getattr(d, '\ud800')`, `setattr(d, '\ud800', 1)`)).size == 1
}
