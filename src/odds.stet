// How likely a pair is, if every valid draw is as likely as any other.
import big { Nat }

// A probability in hundredths of a percent, which is neither 0% nor 100%.
pub type BasisPoints = Int where 0 < it < 10_000

// `remote` and `nearly_certain` are for open pairs that would round to 0% or 100%.
pub type Chance = impossible | remote | about(BasisPoints) | nearly_certain | forced

// Returns the chance of a pair that's in `count` of the `total` draws.
pub fn chance(count: Nat, total: Nat) -> Chance {
  require count.compare(total) <= 0
  claim (result is :impossible) == (count.value() == 0)
  claim (result is :forced) == (0 < count.value() and count.value() == total.value())

  // A figure is within half a basis point of the truth, and so are 0% and 100% for the two ends.
  claim if result is :about(points) {
    -total.value() <= 2 * (10_000 * count.value() - points * total.value()) < total.value()
  }

  claim if result is :remote { 20_000 * count.value() < total.value() }
  claim if result is :nearly_certain { 20_000 * count.value() >= 19_999 * total.value() }

  if count.is_zero() { return :impossible }
  if count.compare(total) == 0 { return :forced }

  // Adding half of the divisor rounds to the nearest.
  rounded = count.mul(Nat.from_u64(20_000)).add(total).div_rem(total.add(total))
    else panic("the total is above the count")
  points = rounded.quotient.to_u64() else panic("the count is below the total")
  match points {
    0 => :remote
    1..=9_999 => :about(Int(points))
    else => :nearly_certain
  }
}

pub data Fraction { numerator: Nat, denominator: Nat }

// Returns `count / total` in its lowest terms.
pub fn fraction(count: Nat, total: Nat) -> Fraction {
  require not total.is_zero()
  claim result.denominator.value() > 0
  claim result.numerator.value() * total.value() == count.value() * result.denominator.value()

  common = count.gcd(total)
  Fraction { numerator: divide_exactly(count, common), denominator: divide_exactly(total, common) }
}

fn divide_exactly(number: Nat, divisor: Nat) -> Nat {
  claim divisor.value() > 0 and result.value() * divisor.value() == number.value()

  division = number.div_rem(divisor) else panic("a common divisor isn't zero")
  if not division.remainder.is_zero() { panic("a common divisor leaves no remainder") }
  division.quotient
}
