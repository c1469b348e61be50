// Telling a plain list from an exchange.
import random
import server/scenarios { run_command }
import ./helpers { office, office_exchange, outcome, refused, retyped }
import ./main { with_tool }
import ./plain_exchange { ExchangeSample }

const needs_exchange =
  "this line belongs in an exchange, which begins with the word `exchange` alone on a line"

test "a list is an exchange just if its first line that counts says so" {
  expect parse("# Ours\n\n EXCHANGE \r\npeople: A, B").choices.tasks_of == [[1], [0]]
  expect parse("exchange:\npeople: A, B") fails :bad_line(1, :needs_exchange)
  expect parse("people: A\nexchange") fails :bad_line(1, :needs_exchange)
  expect parse("Ann: A\nexchange") fails :bad_line(2, :no_colon)
  expect parse("gift exchange\npeople: A") fails :bad_line(1, :no_colon)
}

test "an exchange whose first line is mistyped or missing is refused" with scenarios {
  (comment, some(rules)) = office_exchange.cut_text("exchange\n") else panic("it's an exchange")
  with_tool(() => {
    expect run_command("-", input: "{comment}exchange:\n{rules}")
      == refused("line 2: {needs_exchange}")
    expect run_command("-", input: rules) == refused("line 1: {needs_exchange}")
    expect run_command("-", input: "{office}away: Cy") == refused("line 8: {needs_exchange}")
  })
}

test "any line of an exchange is refused anywhere in a plain list" (sample: ExchangeSample) {
  (described, listed) = (sample.as_exchange(), sample.as_plain_list())
  var rng = random.new(sample.seed)
  expect outcome(described[1..]) == "line 1: {needs_exchange}"

  for stray in ["exchange:"] + described[1..] {
    for at in 0..=listed.size {
      var lines = copy listed
      lines.insert(at, retyped(stray, edit rng))
      expect outcome(lines) == "line {at + 1}: {needs_exchange}"
    }
  }
}

const one_draw = "1 person, 1 task\nValid draws: 1\n"

test "a plain list's person may have any name that doesn't read as an exchange's line" {
  words: List<Text> = ["exchange", "people", "household", "apart", "away", "never", "only", "Al"]
  first = each(words)
  last = each(words)
  for (name, is_refused) in [
    ("{last}", words[..5].has(last)),
    ("{first} {last}", last is "never" | "only"),
    ("{first} B {last}", last is "never" | "only"),
    ("{first}{last}", false),
  ] {
    expect outcome(["{name}: x"], :pairs([]))
      == if is_refused { "line 1: {needs_exchange}" } else { one_draw }
    expect outcome(["Bo: {name}"], :pairs([])) == one_draw
  }
}
