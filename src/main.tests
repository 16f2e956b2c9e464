// These tests run the real main on a simulated machine.
import server/scenarios { CommandResult, run_command, write_file }

fn with_tool(scene: fn()) { scenarios.run(main, autostart: false, scene) }

test "a survey that can't be read is refused with 2" with scenarios {
  with_tool(() => {
    expect run_command("x")
      == CommandResult { exit_code: 2, stderr: "countertop: \"x\": no such file or folder\n" }
    write_file("bad", "mark B A=1000\n1 A=5 B=6\n1 A=7 B=8\n")
    expect run_command("bad")
      == CommandResult { exit_code: 2, stderr: "countertop: line 3: point 1 is listed twice\n" }
  })
}
