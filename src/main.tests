// These tests run the real main on a simulated machine. The scripts in test/ use real processes.
import server/scenarios { CommandResult, run_command }

fn with_tool(scene: fn()) {
  scenarios.run(main, autostart: false, files: [("data/a", "a"), ("plain.sh", "")], scene)
}

test "a mistake in the command line exits with 2" with scenarios {
  with_tool(() => {
    for (line, complaint) in [
      ("data", "too few"),
      ("data plain.sh --max-edits -1", "--max-edits"),
      ("data plain.sh --max-edits 1 --max-edits 9", "twice"),
      ("data plain.sh --scope ../x", "relative path"),
      ("data plain.sh --rehearse", "unknown option"),
    ] {
      result = run_command(line)
      expect result.exit_code == 2 and result.stderr.contains(complaint)
    }

    expect run_command("--help").stdout.contains("--max-deletions")
  })
}

test "a folder or a script that can't be used exits with 2" with scenarios {
  with_tool(() => {
    expect run_command("nowhere plain.sh") == CommandResult {
      exit_code: 2,
      stderr: "rehearse: \"nowhere\": no such file or folder. The real run was not started.\n",
    }

    result = run_command("data plain.sh")
    expect result.exit_code == 2 and result.stderr.contains("has to be executable")
  })
}
