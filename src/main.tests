// These tests run the real main on a simulated machine.
import server/scenarios { CommandResult, run_command }

// Runs a test's commands on a machine that has this drawing in the file "in".
fn with_drawing(text: Str, scene: fn()) {
  scenarios.run(main, autostart: false, files: [("in", text)], scene)
}

test "a drawing is read" with scenarios {
  with_drawing("A: round\ngrid\nAA.", () => {
    expect run_command("in") == CommandResult { stdout: "3 by 1 pixels\n" }
    expect run_command("x")
      == CommandResult { exit_code: 2, stderr: "puff: \"x\": no such file or folder\n" }
    expect run_command("--help").stdout.contains("usage")
  })
}

test "a mistake is reported with its place" with scenarios {
  with_drawing("A: round\ngrid\nAB", () => {
    stderr = "puff: in: line 3, column 2: part B isn't declared\n"
    expect run_command("in") == CommandResult { exit_code: 1, stderr }
  })
}

const circular = """
  A antennae: round
  H head: round
  L: flat
  W wings: round
  A in front of H
  H in front of W
  W in front of L
  L in front of H
  grid
  AHLW
  """

test "a circle is refused, and its parts are named" with scenarios {
  with_drawing(circular, () => {
    stderr = "puff: in: the overlaps go round in a circle: "
      + "H (head) in front of W (wings) in front of L in front of H (head)\n"
    expect run_command("in") == CommandResult { exit_code: 1, stderr }
  })
}
