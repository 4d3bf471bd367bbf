// These tests run the real main on a simulated machine.
import server/scenarios { CommandResult, run_command }

const antennas: [u8] = embed "../examples/antennas.py"
const expected_guide: [u8] = embed "../examples/guide.txt"

fn with_tool(scene: fn()) {
  files: List<(Str, [u8])> = [
    ("examples/antennas.py", antennas),
    ("empty.py", ""),
    ("broken.py", "x = 1\ndef f(:"),
  ]

  scenarios.run(main, autostart: false, files: files, scene)
}

test "the guide to the example" with scenarios {
  with_tool(() => {
    expect run_command("guide examples/antennas.py")
      == CommandResult { stdout: expected_guide.utf8_lossy() }
    expect run_command("guide empty.py")
      == CommandResult { stdout: "There's no class with a public method.\n" }
  })
}

test "input that can't be read gives 2" with scenarios {
  with_tool(() => {
    expect run_command("guide x.py")
      == CommandResult { exit_code: 2, stderr: "prereq: x.py: no such file or folder\n" }
    expect run_command("guide broken.py")
      == CommandResult { exit_code: 2, stderr: "prereq: broken.py:2: invalid syntax\n" }
    expect run_command("guide").exit_code == 2
  })
}
