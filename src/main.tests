// These tests run the real main on a simulated machine.
import server/scenarios { CommandResult, run_command, write_file }
import ./samples { example }

fn with_tool(scene: fn()) {
  scenarios.run(main, autostart: false, files: [("in.json", example()[..])], scene)
}

test "check accepts the example" with scenarios {
  with_tool(() => {
    expect run_command("check in.json") == CommandResult { stdout: "Shipment HL-2027-014\n" }
  })
}

test "a mistake exits with 1, and a file that can't be read with 2" with scenarios {
  with_tool(() => {
    write_file("bad.json", "\{\n  oops")
    expect run_command("check bad.json") == CommandResult {
      exit_code: 1,
      stderr: "papers: the description must be JSON, but has a syntax error at line 2, column 3\n",
    }

    expect run_command("check x")
      == CommandResult { exit_code: 2, stderr: "papers: \"x\": no such file or folder\n" }
  })
}
