// These tests run the real main on a simulated machine.
import server/scenarios { CommandResult, run_command }

const square = "+---+\n| a |\n+---+\n"

fn with_tool(scene: fn()) {
  scenarios.run(main, autostart: false, files: [("square", square)], scene)
}

fn refused(message: Str) -> CommandResult {
  CommandResult { exit_code: 2, stderr: "carton: {message}\n" }
}

test "the drawing comes from a file or from standard input" with scenarios {
  with_tool(() => {
    expect run_command("square")
      == CommandResult { stdout: "Panels\n  1 a  1 x 1  line 2, column 3\n" }
    expect run_command("", input: square) == run_command("square")
    expect run_command("-", input: square) == run_command("square")
  })
}

test "input that can't be used exits with 2" with scenarios {
  with_tool(() => {
    expect run_command("missing") == refused(`"missing": no such file or folder`)
    expect run_command("", input: "+---+\n|  |") == refused(
      "line 2, column 4: this isn't on the grid: corners are 4 columns and 2 lines apart"
    )
    scenarios.write_file("binary", [u8(255)])
    expect run_command("binary") == refused("the drawing isn't UTF-8 text")
  })
}
