test "a long number is grouped as a short one is" (number: Size) {
  expect with_commas(Nat.from_u64(u64(number))) == number.with_commas()
}

expect with_commas(Nat.from_u64(10).pow(21)) == "1,000,000,000,000,000,000,000"

test "an open pair never reads as 0% or 100%" {
  expect describe_chance(:remote) == "<0.01%" and describe_chance(:nearly_certain) == ">99.99%"
  expect describe_chance(:about(1)) == "0.01%" and describe_chance(:about(9_999)) == "99.99%"
}
