// How likely a pair is, if every valid draw is as likely as any other.
import big { Integer, Nat }
import ./matrix { Count }

// A probability in hundredths of a percent, which is neither 0% nor 100%.
pub type BasisPoints = Int where 0 < it < 10_000

// `remote` and `nearly_certain` are for open pairs that would round to 0% or 100%.
pub type Chance = impossible | remote | about(BasisPoints) | nearly_certain | forced

// All that's printed about a pair. With no draw to pick, there are no odds.
pub data Finding { draws: Nat, odds: Fraction?, chance: Chance }

// Whether this is what to say of a pair that's in `count` of the `total` draws.
pub spec fn Finding.is_exact(self, count: Int, total: Int) -> Bool {
  @draws.value() == count and is_chance_of(@chance, count, total) and match @odds {
    some(odds) =>
      total > 0 and odds.denominator > 0 and odds.numerator * total == count * odds.denominator
    none => total == 0
  }
}

// A figure is within half a basis point of the truth, and so are 0% and 100% for the two ends.
pub spec fn is_chance_of(chance: Chance, count: Int, total: Int) -> Bool {
  is_open = 0 < count < total
  match chance {
    :impossible => count == 0
    :remote => is_open and 20_000 * count < total
    :about(points) => is_open and -total <= 2 * (10_000 * count - points * total) < total
    :nearly_certain => is_open and 20_000 * count >= 19_999 * total
    :forced => 0 < count and count == total
  }
}

pub fn Finding.without_draws() -> Finding {
  claim result.is_exact(0, 0)

  Finding { draws: Nat.zero(), odds: none, chance: :impossible }
}

// The pair is in `count` of its group's `total` draws. The other groups, which can draw in
// `elsewhere` ways, don't change its odds.
pub fn Finding.of(count: Count, total: Count, elsewhere: Nat) -> Finding {
  claim if elsewhere.value() > 0 {
    result.is_exact(count * elsewhere.value(), total * elsewhere.value())
  }

  Finding {
    draws: elsewhere.mul(to_nat(count)),
    odds: fraction(count, total),
    chance: chance(count, total),
  }
}

pub fn to_nat(count: Count) -> Nat {
  claim result.value() == count

  Integer.from_i128(count).magnitude
}

// Returns the chance of a pair that's in `count` of the `total` draws.
pub fn chance(count: Count, total: Count) -> Chance {
  require count <= total
  claim (result is :impossible) == (count == 0)
  claim (result is :forced) == (0 < count and count == total)

  // A figure is within half a basis point of the truth, and so are 0% and 100% for the two ends.
  claim if result is :about(points) { -total <= 2 * (10_000 * count - points * total) < total }

  claim if result is :remote { 20_000 * count < total }
  claim if result is :nearly_certain { 20_000 * count >= 19_999 * total }

  if count == 0 { return :impossible }
  if count == total { return :forced }

  // This is a long division of 20,000 times the count, which may not fit in an i128.
  half_percents = 200 * count / total
  half_points = 100 * half_percents + 100 * (200 * count - half_percents * total) / total
  points = (Int(half_points) + 1) / 2
  match points {
    0 => :remote
    1..=9_999 => :about(points)
    else => :nearly_certain
  }
}

// A whole percentage, which is neither 0% nor 100%.
pub type Percent = Int where 0 < it < 100

// A chance to the nearest 1%. As in a Chance, an open pair is never rounded to either end.
pub type RoughChance = impossible | remote | about(Percent) | nearly_certain | forced

// Whether the figure is within half a percent of the truth, with a tie going up.
spec fn rounds_to(percent: Int, count: Int, total: Int) -> Bool {
  -total <= 2 * (100 * count - percent * total) < total
}

pub spec fn is_rough_chance_of(chance: RoughChance, count: Int, total: Int) -> Bool {
  is_open = 0 < count < total
  match chance {
    :impossible => count == 0
    :remote => is_open and 200 * count < total
    :about(percent) => is_open and rounds_to(percent, count, total)
    :nearly_certain => is_open and 200 * count >= 199 * total
    :forced => 0 < count and count == total
  }
}

// This starts from the exact odds, since rounding `chance` again would take 12.496% up to 13%.
pub fn Finding.rough_chance(self) -> RoughChance {
  claim @odds_round_to(result)

  odds = @odds else return :impossible
  if odds.numerator == 0 { return :impossible }
  if odds.numerator == odds.denominator { return :forced }

  half_percents = Int(200 * odds.numerator / odds.denominator)
  percent = (half_percents + 1) / 2
  match percent {
    0 => :remote
    1..=99 => :about(percent)
    else => :nearly_certain
  }
}

spec fn Finding.odds_round_to(self, chance: RoughChance) -> Bool {
  odds = @odds else return chance is :impossible
  if odds.numerator <= odds.denominator {
    is_rough_chance_of(chance, odds.numerator, odds.denominator)
  }
}

// The odds are a reduced fraction of one group's counts, and the whole list's may be of any size.
pub proof fn odds_round_as_the_counts_do(
  finding: Finding,
  chance: RoughChance,
  count: Int,
  total: Int,
) {
  require finding.odds_round_to(chance)
  claim if finding.is_exact(count, total) { is_rough_chance_of(chance, count, total) }

  if finding.is_exact(count, total) and finding.odds is some(odds) and chance is :about(percent) {
    equal_odds_round_alike(percent, odds, count, total)
  }
}

proof fn equal_odds_round_alike(percent: Int, odds: Fraction, count: Int, total: Int) {
  require total > 0, odds.numerator * total == count * odds.denominator
  require rounds_to(percent, odds.numerator, odds.denominator)
  claim rounds_to(percent, count, total)
}

pub data Fraction { numerator: Count, denominator: Count }

// Returns `count / total` in its lowest terms.
pub fn fraction(count: Count, total: Count) -> Fraction {
  require total > 0
  claim result.denominator > 0
  claim result.numerator * total == count * result.denominator

  common = gcd(count, total)
  Fraction { numerator: divide_exactly(count, common), denominator: divide_exactly(total, common) }
}

fn divide_exactly(number: Count, divisor: Count) -> Count {
  claim divisor > 0 and result * divisor == number

  quotient = number / divisor
  if quotient * divisor != number { panic("a common divisor leaves no remainder") }
  quotient
}

// Euclid's method, which moves to single words as soon as the numbers fit.
fn gcd(first: Count, second: Count) -> Count {
  var larger = max(first, second), smaller = min(first, second)
  while smaller > 0 {
    if u64.of(larger) is some(word) { return word.gcd(u64(smaller)) }
    (larger, smaller) = (smaller, larger % smaller)
  }

  larger
}
