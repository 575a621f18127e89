// These tests run the real main on a simulated machine.
import server/scenarios { CommandResult, run_command, start_command }

// Runs a test's commands on a machine where the file "tiles" holds this text.
fn with_tiles(text: Str, scene: fn()) {
  scenarios.run(main, autostart: false, files: [("tiles", text)], scene)
}

fn refusal(message: Str) -> CommandResult {
  CommandResult { exit_code: 1, stderr: "glaze: {message}\n" }
}

test "fit reads the tiles" with scenarios {
  with_tiles("a,b,c,gloss,shrinkage\n100,0,0,1,2\n", () => {
    expect run_command("fit tiles") == CommandResult { stdout: "1 tile of a, b, c\n" }
  })
}

test "each kind of failure has its exit code" with scenarios {
  with_tiles("a,b,c,gloss,shrinkage\n50,40,0,1,2\n", () => {
    expect run_command("fit tiles") == refusal("tiles: line 2: the ingredients total 90%, not 100%")
    expect run_command("fit x")
      == CommandResult { exit_code: 2, stderr: "glaze: \"x\": no such file or folder\n" }
    expect run_command("bake tiles").exit_code == 2
    expect run_command("--help").stdout.contains("usage")
  })
}

test "a reader that goes away ends the tool with 141" with scenarios {
  with_tiles("a,b,c,gloss,shrinkage\n100,0,0,1,2\n0,100,0,1,2\n0,0,100,1,2\n", () => {
    process = start_command("fit tiles")
    process.close_output()
    expect process.wait_for_exit(1m) == 141
  })
}
