// These tests run the real main on a simulated machine.
import random
import server/scenarios { CommandResult, run_command, start_command }
import ./helpers { office, office_exchange, outcome, refused, retyped }
import ./plain_exchange { ExchangeSample }

// The machine has one file, `office`.
pub fn with_tool(scene: fn()) {
  scenarios.run(main, autostart: false, files: [("office", office)], scene)
}

test "a mistake in the list is refused" with scenarios {
  with_tool(() => {
    expect run_command("-", input: "A: x\nB: y,") == refused("line 2: a name is missing")
    expect run_command("-", input: "") == refused("the list has nobody in it")

    spare = "there are 3 tasks for 2 people, but a draw has to give out every task"
    expect run_command("-", input: "A: x, y\nB: z") == refused(spare)
    expect run_command("-", input: "Ann: Bob\nBob: Ann, Anne")
      == refused("{spare}. These have no line of their own: Anne")
  })
}

test "a wrong command line or a missing file ends with 2" with scenarios {
  with_tool(() => {
    expect run_command("x")
      == CommandResult { exit_code: 2, stderr: "draws: \"x\": no such file or folder\n" }
    expect run_command("").exit_code == 2
    expect run_command("office --all Ann").exit_code == 2
    expect run_command("--help").stdout.contains("usage")
    for word in ["`exchange`", "people:", "household:", "apart:", "never:", "only:", "away:"] {
      expect run_command("--help").stdout.contains(word)
    }
  })
}

test "a reader that goes away ends the tool with 141" with scenarios {
  with_tool(() => {
    process = start_command("office")
    process.close_output()
    expect process.wait_for_exit(1m) == 141
  })
}

test "--grid with --all or a pair is a wrong command line" with scenarios {
  with_tool(() => {
    for options in ["--grid Ann:Bob", "Ann --grid", "--grid --all", "-a --grid"] {
      found = run_command("- {options}", input: "exchange\npeople: Ann, Bob, Cy\n")
      expect found.exit_code == 2 and found.stdout == ""
      expect found.stderr.contains("give --grid without --all or any pairs")
    }

    expect run_command("--help").stdout.contains("--grid")
  })
}

const needs_exchange =
  "this line belongs in an exchange, which begins with the word `exchange` alone on a line"

test "an exchange whose first line is mistyped or missing is refused" with scenarios {
  (comment, some(rules)) = office_exchange.cut_text("exchange\n") else panic("it's an exchange")
  with_tool(() => {
    expect run_command("-", input: "{comment}exchange:\n{rules}")
      == refused("line 2: {needs_exchange}")
    expect run_command("-", input: rules) == refused("line 1: {needs_exchange}")
    expect run_command("-", input: "{office}away: Cy") == refused("line 8: {needs_exchange}")
  })
}

test "any line of an exchange is refused anywhere in a plain list" (sample: ExchangeSample) {
  (described, listed) = (sample.as_exchange(), sample.as_plain_list())
  var rng = random.new(sample.seed)
  expect outcome(described[1..]) == "line 1: {needs_exchange}"

  for stray in ["exchange:"] + described[1..] {
    for at in 0..=listed.size {
      var lines = copy listed
      lines.insert(at, retyped(stray, edit rng))
      expect outcome(lines) == "line {at + 1}: {needs_exchange}"
    }
  }
}

const one_draw = "1 person, 1 task\nValid draws: 1\n"

test "a plain list's person may have any name that doesn't read as an exchange's line" {
  words: List<Text> = ["exchange", "people", "household", "apart", "away", "never", "only", "Al"]
  first = each(words)
  last = each(words)
  for (name, is_refused) in [
    ("{last}", words[..5].has(last)),
    ("{first} {last}", last is "never" | "only"),
    ("{first} B {last}", last is "never" | "only"),
    ("{first}{last}", false),
  ] {
    expect outcome(["{name}: x"], :pairs([]))
      == if is_refused { "line 1: {needs_exchange}" } else { one_draw }
    expect outcome(["Bo: {name}"], :pairs([])) == one_draw
  }
}
