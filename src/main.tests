// The command line and the exit codes.
import server/scenarios { CommandResult, run_command, start_command }
import ./helpers { office }

// Lets a test of any subject run the real main, on a simulated machine with one file, `office`.
pub fn with_tool(scene: fn()) {
  scenarios.run(main, autostart: false, files: [("office", office)], scene)
}

test "a wrong command line or a missing file ends with 2" with scenarios {
  with_tool(() => {
    expect run_command("x")
      == CommandResult { exit_code: 2, stderr: "draws: \"x\": no such file or folder\n" }
    expect run_command("").exit_code == 2
    expect run_command("office --all Ann").exit_code == 2
    expect run_command("--help").stdout.contains("usage")
    for word in ["`exchange`", "people:", "household:", "apart:", "never:", "only:", "away:"] {
      expect run_command("--help").stdout.contains(word)
    }
  })
}

test "a reader that goes away ends the tool with 141" with scenarios {
  with_tool(() => {
    process = start_command("office")
    process.close_output()
    expect process.wait_for_exit(1m) == 141
  })
}

test "--grid with --all or a pair is a wrong command line" with scenarios {
  with_tool(() => {
    for options in ["--grid Ann:Bob", "Ann --grid", "--grid --all", "-a --grid"] {
      found = run_command("- {options}", input: "exchange\npeople: Ann, Bob, Cy\n")
      expect found.exit_code == 2 and found.stdout == ""
      expect found.stderr.contains("give --grid without --all or any pairs")
    }

    expect run_command("--help").stdout.contains("--grid")
  })
}
