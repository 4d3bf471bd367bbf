// These tests run the real main on a simulated machine. Those in subjects/ do so by its helpers
// too.
import server/scenarios { CommandResult, run_command }

const antennas: [u8] = embed "../examples/antennas.py"
const expected_guide: [u8] = embed "../examples/guide.txt"
const morning_pass: [u8] = embed "../examples/morning_pass.py"
const expected_report: [u8] = embed "../examples/report.txt"

fn with_tool(scene: fn()) {
  files: List<(Str, [u8])> = [
    ("examples/antennas.py", antennas),
    ("examples/morning_pass.py", morning_pass),
    ("good.py", "from antennas import Dish\nDish('a').connect('b')"),
    ("unsure.py", "from site import dish\ndish.track(1)"),
    ("empty.py", ""),
    ("echo.py", "class Echo:\n def get(self, default=None): return default"),
    ("broken.py", "x = 1\ndef f(:"),
  ]

  scenarios.run(main, autostart: false, files: files, scene)
}

// Runs a command among these files. `lines` is all that's printed.
pub fn expect_output(files: [(Str, Str)], command: Str, exit_code: u8, lines: [Str]) {
  with_files(files, () => {
    expect run_command(command) == CommandResult { exit_code, stdout: lines.join("\n") + "\n" }
  })
}

fn with_files(files: [(Str, Str)], scene: fn()) {
  contents: List<(Str, [u8])> = files.map(((path, text)) => (path, text.bytes))
  scenarios.run(main, autostart: false, files: contents, scene)
}

// Checks a script that has imported Dish on its first line.
pub fn expect_report(classes: Str, script: Str, exit_code: u8, lines: [Str]) {
  expect_whole_report(classes, "from dish import Dish\n{script}\n", exit_code, lines)
}

pub fn expect_whole_report(classes: Str, source: Str, exit_code: u8, lines: [Str]) {
  files = [("dish.py", classes), ("pass.py", source)]
  expect_output(files, "check --classes dish.py pass.py", exit_code, lines)
}

pub const dish_that_stows = """
  class Dish:
      def __init__(self):
          self.mode = "stowed"
          self.transmitting = False

      def unstow(self):
          if self.mode != "stowed":
              raise RuntimeError("not stowed")
          self.mode = "standby"

      def track(self, sat):
          if self.mode not in ("track", "standby"):
              raise RuntimeError("unstow first")
          point(sat)
          self.mode = "track"

      def transmit(self, watts):
          if self.mode != "track":
              raise RuntimeError("not tracking")
          self.transmitting = True

      def mute(self):
          self.transmitting = False

      def stow(self):
          if self.transmitting:
              raise RuntimeError("mute first")
          self.mode = "stowed"
  """

pub const plain_dish = """
  class Dish:
      def __init__(self):
          self.cal = None
      def load(self):
          self.cal = [1]
      def track(self):
          return self.cal[0]
      def close(self):
          self.cal = None
  """

pub const tracking_dish = """
  class Dish:
      def __init__(self):
          self.cal = None
          self.target = None
      def load(self, path):
          self.cal = read_table(path)
      def track(self, sat):
          self.cal.apply(sat)
          self.target = sat
      def transmit(self):
          send(self.target.frequency)
      def stow(self):
          self.target = None
  """

test "the guide to the example" with scenarios {
  with_tool(() => {
    expect run_command("guide examples/antennas.py")
      == CommandResult { stdout: expected_guide.utf8_lossy() }
    expect run_command("guide empty.py")
      == CommandResult { stdout: "There's no class with a public method.\n" }
  })
}

test "the guide lists a method once if its optional argument only affects the result"
    with scenarios {
  with_tool(() => {
    expect run_command("guide echo.py").stdout.count("get(") == 1
  })
}

test "the guide shows what a method only may set, and one that's at fault" with scenarios {
  classes = """
    class Dish:
        def __init__(self):
            self.cal = None
        def find(self, path):
            if exists(path):
                self.cal = read_table(path)
        def load(self, path):
            self.cal = read_table(path)
        def point(self, el):
            return self.cal.correct(el)
        def recheck(self):
            if drifted():
                self.cal = None
            self.cal.verify()
    """

  expected = """
    class Dish (dish.py:1)

      Dish()
        not yet:   cal

      find(path)
        order:     can be called first
        may set:   cal

      load(path)
        order:     can be called first
        sets:      cal

      point(el)
        order:     load(path) -> point(el)
        needs:     cal [from load(path)]

      recheck()
        order:     no order makes it safe
        needs:     cal [from load(path)]
        may reset: cal
        cancels:   point, recheck
        warning:   it may clear cal and then use it, at dish.py:14
    """

  expect_output([("dish.py", classes)], "guide dish.py", 0, [expected])
}

test "a premature call gives 1, and a clean script gives 0" with scenarios {
  with_tool(() => {
    expect run_command("check --classes examples/antennas.py examples/morning_pass.py")
      == CommandResult { exit_code: 1, stdout: expected_report.utf8_lossy() }
    expect run_command("check -c examples/antennas.py good.py")
      == CommandResult { stdout: "2 calls checked, 0 premature.\n" }
  })
}

// The claims would allow a script to be skipped, since they only cover those that are checked.
test "every script is checked, wherever it comes among the others" with scenarios {
  scripts = each(
    "examples/morning_pass.py good.py empty.py",
    "good.py examples/morning_pass.py empty.py",
    "good.py empty.py examples/morning_pass.py",
  )

  with_tool(() => {
    result = run_command("check -c examples/antennas.py {scripts}")
    expect result.exit_code == 1 and result.stdout.ends_with("8 calls checked, 2 premature.\n")
  })
}

test "each script starts afresh" with scenarios {
  files = [
    ("dish.py", tracking_dish),
    ("am.py", "from dish import Dish\nd = Dish()\nd.load(\"ku.cal\")\nd.track(\"echo\")\n"),
    ("pm.py", "from dish import Dish\nd = Dish()\nd.transmit()\n"),
  ]

  expect_output(files, "check -c dish.py am.py pm.py", 1, [
    "pm.py:3: Dish.transmit is premature",
    "    target isn't set",
    "    call first: load(path) -> track(sat)",
    "5 calls checked, 1 premature.",
  ])
}

test "a script that can't be checked in full gives 3" with scenarios {
  with_tool(() => {
    result = run_command("check -c examples/antennas.py unsure.py")
    expect result.exit_code == 3
      and result.stdout.ends_with("0 calls checked, 0 premature, 1 place not checked.\n")
    expect run_command("check examples/morning_pass.py").exit_code == 2
  })
}

test "input that can't be read gives 2" with scenarios {
  with_tool(() => {
    expect run_command("guide x.py")
      == CommandResult { exit_code: 2, stderr: "prereq: x.py: no such file or folder\n" }
    expect run_command("guide broken.py")
      == CommandResult { exit_code: 2, stderr: "prereq: broken.py:2: invalid syntax\n" }
    expect run_command("guide").exit_code == 2
  })
}

test "a script that isn't Python gives 2, and its line is named" with scenarios {
  script = "from dish import Dish\nd = Dish()\nif windy()\n    d.stow()\n"
  with_files([("dish.py", tracking_dish), ("pass.py", script)], () => {
    result = run_command("check --classes dish.py pass.py")
    expect result.exit_code == 2 and result.stdout == "" and result.stderr.contains("pass.py:3")
  })
}
