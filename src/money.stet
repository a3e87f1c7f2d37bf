// Exact money. Amounts have no set limit, so a result that does not fit is a failure.
import ./problems { Problem }

pub type Money = Decimal(2)
pub type Cost = Money where it >= 0, "can't be negative"

pub fn plus(a: Money, b: Money) -> Money { a.checked_add(b) else fail Problem.too_large }

pub fn minus(a: Money, b: Money) -> Money { a.checked_sub(b) else fail Problem.too_large }

// How far `amount` is above `limit`, or 0 if it isn't.
pub fn excess(amount: Money, limit: Money) -> Money { max(minus(amount, limit), 0) }

pub fn times(price: Money, count: Int) -> Money {
  Money.units(price.units.checked_mul(count) else fail Problem.too_large)
}

// Only the whole sum has to fit, so the order of the amounts doesn't matter.
pub fn add_up(amounts: [Money]) -> Money {
  claim if Int.min_value() <= cents(amounts) <= Int.max_value() {
    succeeds and result.units == cents(amounts)
  } else {
    fails :too_large
  }

  var sum: i128 = 0
  for at, amount in amounts {
    // No list is long enough to fill 128 bits.
    invariant sum == cents(amounts[..at]) and at * Int.min_value() <= sum <= at * Int.max_value()

    sum += amount.units
  }

  Money.units(Int.of(sum) else fail Problem.too_large)
}

// Splits an amount in proportion to the weights, of which at least one has to be positive. The
// spare cents go to the parts that rounding cut the most, and on a tie to the earliest.
pub fn split(amount: Cost, weights: [Int]) -> List<Money> {
  proved require every weight in weights { weight >= 0 }
  proved require weights.sum() > 0

  claim result.size == weights.size
  claim cents(result) == amount.units
  claim every part in result { part >= 0 }
  claim every i in 0..weights.size {
    is_within_a_cent(result[i].units, amount.units, weights[i], weights.sum())
  }

  amount.split_by_weights(weights) else never
}

pub spec fn cents(amounts: [Money]) -> Int { amounts.sum(amount => amount.units) }

// Whether `part` is less than one cent away from `amount * weight / whole`.
pub spec fn is_within_a_cent(part: Int, amount: Int, weight: Int, whole: Int) -> Bool {
  (part - 1) * whole < amount * weight < (part + 1) * whole
}
