import ./meter

// Finds `value`, and returns how many bits a range coder would spend on the answers.
fn bits_to_find(guess: Guess, most: Int, value: Int) -> F64 {
  var witness = meter.holding(value)
  expect guess.find(most, :hold, edit witness) == value and witness.questions <= 128
  witness.bits
}

type Natural = Int where it >= 0

test "any number is found from any guess" (guess: Guess, a: Natural, b: Natural) {
  _ = bits_to_find(guess, max(a, b), min(a, b))
}

test "even a senseless guess finds the extremes" {
  center = each(0.0, -1e300, 1e300, F64.nan(), F64.infinity())
  spread = each(0.0, -1.0, 1e300, F64.nan(), F64.infinity())
  value = each(0, 1, Int.max_value() - 1, Int.max_value())
  _ = bits_to_find(Guess { center, spread }, Int.max_value(), value)
}

// The plain version, which adds up the textbook density in thin slices.
fn plain_share(guess: Guess, value: Int) -> F64 {
  var share = 0.0
  for slice in 0..20 {
    t = (F64(value) - 0.475 + F64(slice) / 20.0 - guess.center) / guess.spread
    share += (1.0 + t * t / 4.0).pow(-2.5)
  }

  share
}

test "a number costs what its share of the distribution is worth" {
  guess = Guess { center: each(-3.0, 0.0, 20.4), spread: each(2.5, 12.0) }
  shares = List.filled_by(41, value => plain_share(guess, value))
  var total = 0.0
  for share in shares { total += share }
  for value, share in shares {
    expect (bits_to_find(guess, 40, value) + (share / total).log2()).abs() < 0.01
  }
}

test "a guess that's always exact costs almost nothing" {
  expect bits_to_find(Guess { center: 500.0, spread: 0.0 }, Int.max_value(), 500) < 0.001
}
