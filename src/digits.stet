// Writes long numbers in decimal.
import big { Nat }
import ./matrix { Count }

pub fn with_commas(number: Nat) -> Text {
  digits = number.decimal()
  var text = ""
  for at in 0..digits.size {
    if at > 0 and (digits.size - at) % 3 == 0 { text.push(',') }
    text.add(digits[at..at + 1])
  }

  text
}

// Adds what `with_commas` returns. Most numbers are short enough to need no long arithmetic.
pub fn add_with_commas(edit text: Text, number: Nat) {
  if number.to_integer().to_i128() is some(short) and Count.of(short) is some(count) {
    add_count_with_commas(edit text, count)
  } else {
    text.add(with_commas(number))
  }
}

fn add_count_with_commas(edit text: Text, count: Count) {
  (high, low) = split_digits(count)
  if high == 0 { return text.add(low.with_commas()) }

  text.add(high.with_commas())
  text.add((word_base + low).with_commas()[1..])  // The added 1 keeps the leading zeros.
}

pub fn add_digits(edit text: Text, count: Count) {
  (high, low) = split_digits(count)
  if high > 0 {
    text.add_int(high)
    low_digits = max(low, 1).ilog10() + 1
    for _ in low_digits..word_digits { text.push('0') }
  }

  text.add_int(low)
}

// Any count is two Ints of up to this many digits.
const word_digits = 18
const word_base = 10.pow(word_digits)

fn split_digits(count: Count) -> (Int, Int) {
  if count < word_base { return (0, Int(count)) }

  high = count / word_base
  (Int(high), Int(count - high * word_base))
}
