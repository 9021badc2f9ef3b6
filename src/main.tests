// These tests run the real main on a simulated machine.
import server/scenarios { CommandResult, run_command }
import ./samples

fn with_tool(scene: fn()) {
  scenarios.run(main, autostart: false, files: [("rules.json", samples.rules_json)], scene)
}

test "the rules are read from a file" with scenarios {
  with_tool(() => {
    expect run_command("--rules rules.json") == CommandResult { stdout: "3 species\n" }
    expect run_command("--rules x")
      == CommandResult { exit_code: 2, stderr: "fishlots: x: no such file or folder\n" }
  })
}
