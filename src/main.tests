// These tests run the real main on a simulated machine.
import server/scenarios { CommandResult, run_command }

fn with_tool(scene: fn()) {
  scenarios.run(main, autostart: false, files: [("line.csv", "x,y\n0,0\n3,0\n6,0\n")], scene)
}

fn refusal(message: Str) -> CommandResult {
  CommandResult { exit_code: 2, stderr: "fewer-curves: {message}\n" }
}

test "a stroke is read from a file" with scenarios {
  with_tool(() => {
    expect run_command("line.csv") == CommandResult { stdout: "1 piece\n" }
  })
}

test "input that can't be read is refused" with scenarios {
  with_tool(() => {
    expect run_command("gone.csv") == refusal(`"gone.csv": no such file or folder`)
    expect run_command("", input: "x,y\n") == refusal("the stroke has no samples")
  })
}
