// Random exchanges, and a slow, obvious reading of them. It calls none of the program's code.
import random

// `person` is empty unless the word is `never` or `only`.
pub data Line { person: Text = "", word: Text, names: List<Text> }

pub data ExchangeSample { size: Int where 1 <= it <= 9, rules: Int where 0 <= it <= 9, seed: u32 }

pub fn ExchangeSample.lines(self) -> List<Line> {
  var rng = random.new(@seed), lines = List<Line>()
  for person in 0..@size {
    if lines.is_empty() or rng.below(2) == 0 {
      lines.push(Line { word: ["people", "household"][rng.below(2)], names: [] })
    }

    lines[lines.size - 1].names.push("p{person}")
  }

  for _ in 0..@rules {
    (word, most) = [("apart", 3), ("away", 2), ("never", 3), ("only", 6)][rng.below(4)]
    person: Text = if word is "never" | "only" { "p{rng.below(@size)}" } else { "" }
    names = List.filled_by(rng.below(most) + 1, _ => "p{rng.below(@size)}")
    lines.push(Line { person, word, names })
  }

  rng.shuffle(edit lines)
  lines
}

pub fn text(lines: [Line]) -> Text {
  "exchange\n" + lines.map(line => "{line.person} {line.word}: {line.names.join(", ")}").join("\n")
}

pub fn participants(lines: [Line]) -> List<Text> {
  introduced =
    lines.filter(line => line.word is "people" | "household").flat_map(line => line.names)
  introduced.filter(name => not lines.any(line => line.word == "away" and line.names.has(name)))
}

pub fn choices(lines: [Line], person: Text) -> List<Text> {
  var left = participants(lines).filter(name => name != person), offered = List<Text>()
  for line in lines {
    is_together = line.word is "household" | "apart" and line.names.has(person)
    if is_together or (line.word == "never" and line.person == person) {
      left.retain(name => not line.names.has(name))
    }

    if line.word == "only" and line.person == person { offered.extend(line.names) }
  }

  left.filter(name => offered.is_empty() or offered.has(name))
}

// The plain list of the exchange's allowed pairs.
pub fn plain_text(lines: [Line]) -> Text {
  participants(lines).map(name => "{name}: {choices(lines, name).join(", ")}").join("\n")
}

// The lines that someone would type for the sample, in each of the two forms.
pub fn ExchangeSample.as_exchange(self) -> List<Text> {
  text(@lines()).lines().map(line => "{line}")
}

pub fn ExchangeSample.as_plain_list(self) -> List<Text> {
  plain_text(@lines()).lines().map(line => "{line}")
}
