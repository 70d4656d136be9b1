// Amounts of water, and the one rule by which a part of an amount is rounded.

// A basin's water has to add up to no more than this, so that every total fits in an Int.
pub const max_units = 1_000_000_000_000_000_000

pub type Units = Int where 0 <= it <= max_units
pub type Percent = Decimal(2) where 0 <= it <= 100

// A Percent counts in hundredths, so this is 100%.
const whole = 10_000

// Up to this amount, arithmetic with a Percent fits in an Int, which is much quicker.
const small = 100_000_000_000_000

// That percentage of an amount, to the nearest unit. A half rounds up.
pub spec fn rounded_share(amount: Int, percent: Percent) -> Int {
  (amount * percent.units + 5_000) / 10_000
}

pub fn share(amount: Int, percent: Percent) -> Int {
  require amount >= 0
  claim result == rounded_share(amount, percent)
  claim 0 <= result <= amount

  if amount <= small { return (amount * percent.units + whole / 2) / whole }

  // Dividing first keeps the product from overflowing.
  amount / whole * percent.units + (amount % whole * percent.units + whole / 2) / whole
}

// The least amount of which `left` remains after a loss. It's none if no basin has that much.
pub fn least_before_loss(left: Int, loss: Percent) -> Units? {
  require left >= 0, loss < 100

  if left == 0 or loss == 0 { return Units.of(left) }
  if left <= small { return (left * whole - whole / 2) / (whole - loss.units) + 1 }
  Units.of((i128(left) * whole - whole / 2) / (whole - loss.units) + 1)
}

// For estimates, which leave rounding out.
pub fn fraction(percent: Percent) -> F64 { F64(percent.units) / F64(whole) }

// What rounding adds to a share, from just over -0.5 to 0.5.
pub fn rounded_up_by(amount: Int, percent: Percent) -> F64 {
  0.5 - F64((amount % whole * percent.units + whole / 2) % whole) / F64(whole)
}

test "a share is rounded to the nearest unit" {
  expect share(100, 12.49) == 12
  expect share(100, 12.5) == 13
  expect share(1, 49.99) == 0
  expect share(max_units, 99.99) == 999_900_000_000_000_000
}

test "a share is its exact part and what rounding adds" (amount: u32, percent: Percent) {
  exact = F64(amount) * fraction(percent)
  expect (exact + rounded_up_by(amount, percent) - F64(share(amount, percent))).abs() < 1e-5
}

test "none and all are exact" (amount: Units) {
  expect share(amount, 0) == 0
  expect share(amount, 100) == amount
}

test "one unit less than the least wouldn't be enough" (left: u32, loss: Percent) {
  if loss == 100 { return }
  least = least_before_loss(left, loss) else panic("the amount is small")
  expect least - share(least, loss) == left
  expect least == 0 or least - 1 - share(least - 1, loss) < left
}

test "small and large amounts are rounded alike" (percent: Percent) {
  amount = small + each(-1, 0, 1, 2)
  expect share(amount, percent) == amount.mul_div(percent.units, whole, :half_up)
  if percent == 100 { return }
  least = least_before_loss(amount, percent) else return
  expect least - share(least, percent) == amount
  expect least - 1 - share(least - 1, percent) < amount
}

expect least_before_loss(max_units, 0.01) is none
