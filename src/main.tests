// These tests run the real main on a simulated machine.
import server/scenarios { CommandResult, run_command }

const antennas: [u8] = embed "../examples/antennas.py"
const expected_guide: [u8] = embed "../examples/guide.txt"
const morning_pass: [u8] = embed "../examples/morning_pass.py"
const expected_report: [u8] = embed "../examples/report.txt"

fn with_tool(scene: fn()) {
  files: List<(Str, [u8])> = [
    ("examples/antennas.py", antennas),
    ("examples/morning_pass.py", morning_pass),
    ("good.py", "from antennas import Dish\nDish('a').connect('b')"),
    ("unsure.py", "from site import dish\ndish.track(1)"),
    ("empty.py", ""),
    ("broken.py", "x = 1\ndef f(:"),
  ]

  scenarios.run(main, autostart: false, files: files, scene)
}

test "the guide to the example" with scenarios {
  with_tool(() => {
    expect run_command("guide examples/antennas.py")
      == CommandResult { stdout: expected_guide.utf8_lossy() }
    expect run_command("guide empty.py")
      == CommandResult { stdout: "There's no class with a public method.\n" }
  })
}

test "a premature call gives 1, and a clean script gives 0" with scenarios {
  with_tool(() => {
    expect run_command("check --classes examples/antennas.py examples/morning_pass.py")
      == CommandResult { exit_code: 1, stdout: expected_report.utf8_lossy() }
    expect run_command("check -c examples/antennas.py good.py")
      == CommandResult { stdout: "2 calls checked, 0 premature.\n" }
  })
}

test "a script that can't be checked in full gives 3" with scenarios {
  with_tool(() => {
    result = run_command("check -c examples/antennas.py unsure.py")
    expect result.exit_code == 3
      and result.stdout.ends_with("0 calls checked, 0 premature, 1 place not checked.\n")
    expect run_command("check examples/morning_pass.py").exit_code == 2
  })
}

test "input that can't be read gives 2" with scenarios {
  with_tool(() => {
    expect run_command("guide x.py")
      == CommandResult { exit_code: 2, stderr: "prereq: x.py: no such file or folder\n" }
    expect run_command("guide broken.py")
      == CommandResult { exit_code: 2, stderr: "prereq: broken.py:2: invalid syntax\n" }
    expect run_command("guide").exit_code == 2
  })
}
