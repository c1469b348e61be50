// How likely a pair is, if every valid draw is as likely as any other.
import big { Integer, Nat }
import ./matrix { Count }

// The two scales that a chance is rounded to. Each is how many of its units make 100%.
pub const basis_points = 10_000
pub const percent = 100

// A probability in a scale's units, which is neither 0% nor 100%.
pub type Share<scale> = Int where 0 < it < scale

// `remote` and `nearly_certain` are for open pairs that would round to 0% or 100%.
pub type Chance<scale> = impossible | remote | about(Share<scale>) | nearly_certain | forced

// Whether the share is within half a unit of the truth, with a tie going up.
spec fn rounds_to<scale>(share: Int, count: Int, total: Int) -> Bool {
  -total <= 2 * (scale * count - share * total) < total
}

pub spec fn is_chance_of<scale>(chance: Chance<scale>, count: Int, total: Int) -> Bool {
  is_open = 0 < count < total
  match chance {
    :impossible => count == 0
    :remote => is_open and rounds_to<scale>(0, count, total)
    :about(share) => is_open and rounds_to<scale>(share, count, total)
    :nearly_certain => is_open and rounds_to<scale>(scale, count, total)
    :forced => 0 < count and count == total
  }
}

// Returns the chance of a pair that's in `count` of the `total` draws.
pub fn chance<scale>(count: Count, total: Count) -> Chance<scale> {
  require scale == percent or scale == basis_points, count <= total
  claim is_chance_of(result, count, total)

  if count == 0 { return :impossible }
  if count == total { return :forced }

  // This is a long division, since twice the scale times the count may not fit in an i128.
  half_percents = 200 * count / total
  remainder = 200 * count - half_percents * total
  half_units = scale / 100 * half_percents + scale / 100 * remainder / total
  share = (Int(half_units) + 1) / 2
  if share == 0 { :remote } else if share < scale { :about(share) } else { :nearly_certain }
}

// All that's printed about a pair. With no draw to pick, there are no odds.
pub data Finding { draws: Nat, odds: Fraction?, chance: Chance<basis_points> }

// Whether this is what to say of a pair that's in `count` of the `total` draws. The scale is
// spelled out, so that changing `basis_points` would break this.
pub spec fn Finding.is_exact(self, count: Int, total: Int) -> Bool {
  @draws.value() == count and is_chance_of<10_000>(@chance, count, total) and match @odds {
    some(odds) =>
      total > 0 and odds.denominator > 0 and odds.numerator * total == count * odds.denominator
    none => total == 0
  }
}

pub fn Finding.without_draws() -> Finding {
  claim result.is_exact(0, 0)

  Finding { draws: Nat.zero(), odds: none, chance: :impossible }
}

// The pair is in `count` of its group's `total` draws. The other groups, which can draw in
// `elsewhere` ways, don't change its odds.
pub fn Finding.of(count: Count, total: Count, elsewhere: Nat) -> Finding {
  claim if elsewhere.value() > 0 {
    result.is_exact(count * elsewhere.value(), total * elsewhere.value())
  }

  Finding {
    draws: elsewhere.mul(to_nat(count)),
    odds: fraction(count, total),
    chance: chance<basis_points>(count, total),
  }
}

pub fn to_nat(count: Count) -> Nat {
  claim result.value() == count

  Integer.from_i128(count).magnitude
}

// This starts from the exact odds, since rounding `chance` again would take 12.496% up to 13%.
pub fn Finding.rough_chance(self) -> Chance<percent> {
  claim @odds_round_to(result)

  odds = @odds else return :impossible
  chance<percent>(odds.numerator, odds.denominator)
}

spec fn Finding.odds_round_to(self, chance: Chance<percent>) -> Bool {
  odds = @odds else return chance is :impossible
  if odds.numerator <= odds.denominator { is_chance_of(chance, odds.numerator, odds.denominator) }
}

// The odds are a reduced fraction of one group's counts, and the whole list's may be of any size.
pub proof fn odds_round_as_the_counts_do(
  finding: Finding,
  chance: Chance<percent>,
  count: Int,
  total: Int,
) {
  require finding.odds_round_to(chance)
  claim if finding.is_exact(count, total) { is_chance_of(chance, count, total) }

  if finding.is_exact(count, total) and finding.odds is some(odds) and chance is :about(share) {
    equal_odds_round_alike(share, odds, count, total)
  }
}

proof fn equal_odds_round_alike(share: Int, odds: Fraction, count: Int, total: Int) {
  require total > 0, odds.numerator * total == count * odds.denominator
  require rounds_to<percent>(share, odds.numerator, odds.denominator)
  claim rounds_to<percent>(share, count, total)
}

pub data Fraction { numerator: Count, denominator: Count }

// Returns `count / total` in its lowest terms.
pub fn fraction(count: Count, total: Count) -> Fraction {
  require total > 0
  claim result.denominator > 0
  claim result.numerator * total == count * result.denominator

  common = gcd(count, total)
  Fraction { numerator: divide_exactly(count, common), denominator: divide_exactly(total, common) }
}

fn divide_exactly(number: Count, divisor: Count) -> Count {
  claim divisor > 0 and result * divisor == number

  quotient = number / divisor
  if quotient * divisor != number { panic("a common divisor leaves no remainder") }
  quotient
}

// Euclid's method, which moves to single words as soon as the numbers fit.
fn gcd(first: Count, second: Count) -> Count {
  var larger = max(first, second), smaller = min(first, second)
  while smaller > 0 {
    if u64.of(larger) is some(word) { return word.gcd(u64(smaller)) }
    (larger, smaller) = (smaller, larger % smaller)
  }

  larger
}
