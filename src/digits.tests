test "a long number is grouped as a short one is" (number: Size) {
  expect with_commas(Nat.from_u64(u64(number))) == number.with_commas()
}

expect with_commas(Nat.from_u64(10).pow(21)) == "1,000,000,000,000,000,000,000"

test "a count is written as a long number is" (count: Count, shift: u8) {
  for number in [count, count >> (shift % 118), count - count % word_base + shift] {
    if number > matrix.max_count { continue }

    var digits = "", grouped = ""
    add_digits(edit digits, number)
    add_count_with_commas(edit grouped, number)
    expect digits == "{number}" and grouped == with_commas(big.Integer.from_i128(number).magnitude)
  }
}

test "a pair's draws are written in full on either side of the largest short count" {
  for around in [i128(word_base), matrix.max_count, i128.max_value()] {
    draws = big.Integer.from_i128(around).add_int(each(-1, 0, 1)).magnitude
    var text = ""
    add_with_commas(edit text, draws)
    expect text == with_commas(draws) and text.replace(",", "") == draws.decimal()
  }
}
