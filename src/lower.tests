import ./samples { program_of }

// Adds the names of the methods that are called on each path that returns. It visits no node more
// than twice.
fn add_paths(paths: Graph, visited: [Node], calls: Str, edit found: Set<Text>) {
  node = visited.last() else return
  if node == Outcome.passed.node() { found.add(calls) }
  for edge in paths.edges[node] {
    if visited.count(earlier => earlier == edge.to) == 2 { continue }
    name = match edge.operation {
      :access(Access { action: :call(_), outcome: :passed | :failed, attribute, .. }) => attribute
      else => ""
    }

    add_paths(paths, copy visited + [edge.to], "{calls}{name}", edit found)
  }
}

fn paths_of(body: Str) -> Text {
  program = program_of([("a.py", body)])
  var found = Set<Text>()
  add_paths(script_graph(program, 0), [graph.entry], "", edit found)
  found.keys().sorted().map(calls => if calls == "" { "-" } else { calls }).join(" ")
}

expect paths_of("o.a(o.b()).c()") == "bac"
expect paths_of("if x: o.a()\nelif o.b(): return\nelse: raise E\no.c()") == "ac b"
expect paths_of("o.a() and o.b() or o.c()") == "ab abc ac"
expect paths_of("o.a() if x else o.b()") == "a b"
expect paths_of("match x:\n case 1: o.a()\n case _: o.b()") == "a b"
expect paths_of("match x:\n case 1: o.a()") == "- a"

test "exiting is raising" {
  expect paths_of("try: sys.exit(1); o.a()\nexcept E: o.b()") == "b exitb"
}

test "a loop may run no times, unless it plainly runs" {
  expect paths_of("for x in y: o.a()") == "- a"
  expect paths_of("[o.a() for x in y]") == "- a"
  expect paths_of("for x in (1, 2): o.a()") == "a aa"
  expect paths_of("while True:\n o.a()\n if x: break") == "a aa"
  expect paths_of("while x:\n if y: break\n o.a()\n continue\nelse: o.b()") == "- a ab b"
}

test "a handler may start after any part of the body" {
  expect paths_of("try: o.a(); o.b()\nexcept E: o.c()\nelse: o.d()") == "abd ac c"
  expect paths_of("with suppress(E): o.a()") == "__enter____exit__ __enter__a__exit__"
}

test "finally runs on each way out, and each goes on its own way" {
  expect paths_of("try:\n if x: return\n o.a()\nfinally: o.b()\no.c()") == "abc b"
  expect paths_of("while True:\n try: break\n finally: o.a()\no.b()") == "ab"
  expect paths_of("try:\n try: raise E\n finally: o.a()\nexcept E: o.b()") == "ab b"
}

expect paths_of("o.a()\nyield\no.b()") == "- a ab"
