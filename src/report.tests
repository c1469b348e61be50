test "a long number is grouped as a short one is" (number: Size) {
  expect with_commas(Nat.from_u64(u64(number))) == number.with_commas()
}

expect with_commas(Nat.from_u64(10).pow(21)) == "1,000,000,000,000,000,000,000"
