// Finds a number by yes-or-no questions, starting from a guess at it. Each question comes with the
// chance of a yes, so that a range coder spends few bits on a number near the guess.
//
// Like all of the predictions, this uses only + - * / and sqrt on floats. IEEE 754 fixes their
// results exactly, so a file decodes the same way on any machine.
import ./question { Quantity, Witness }
import ./range_coder { Chance, Tape, certain }

// `spread` is how far from `center` the number is on average.
pub data Guess { center: F64, spread: F64 }

// A guess that has always been exact still has to allow for a miss.
const min_spread = 0.03

// Below this share of the distribution, rounding would decide the chances, so they're made even.
const negligible_share = 1e-12

// Returns a number from 0 to `most`, and asks `witness` about it until only one is left. The
// questions stride away from the center until they pass the number, and then halve what remains.
pub inline fn Guess.find(self, most: Int, quantity: Quantity, edit witness: any Witness) -> Int {
  require most >= 0
  claim 0 <= result <= most

  // True answers lead to the exact number, however bad the guess is.
  claim witness.seen() == (old witness).seen()
  claim if witness.seen() is some((event, role)) and 0 <= quantity.value(event, role) <= most {
    result == quantity.value(event, role)
  }

  claim every file: [u8] {
    if witness.tape(file) is some(rest) {
      (old witness).tape(file) is some(tape) and identical((result, rest), @replay(most, tape))
    }
  }

  var low = 0, high = most
  var share_below_low = @share_below(-0.5), share_to_high = @share_below(F64(most) + 0.5)
  var next = @center.ceil().to_int_clamped(0, most), stride = @spread.to_int_clamped(1)
  while low < high {
    invariant if witness.seen() is some((event, role))
        and 0 <= quantity.value(event, role) <= most {
      low <= quantity.value(event, role) <= high
    }

    invariant every file: [u8] {
      if witness.tape(file) is some(rest) {
        (old witness).tape(file) is some(tape)
          and identical(
            @replay(most, tape),
            @replay_between((low, high), (share_below_low, share_to_high), next, stride, rest),
          )
      }
    }

    split = next.clamp(low + 1, high)
    share = @share_below(F64(split) - 0.5)
    chance = chance_of(share_to_high - share, share_to_high - share_below_low)
    if witness.ask(:at_least(quantity, split), chance) {
      low = split
      share_below_low = share
      stride = min(stride, (high - low + 1) / 2)
      next = low + stride
    } else {
      high = split - 1
      share_to_high = share
      stride = min(stride, (high - low + 1) / 2)
      next = split - stride
    }

    stride *= 2
  }

  low
}

pub spec fn Guess.replay(self, most: Int, tape: Tape) -> (Int, Tape) {
  opaque

  require 0 <= most <= Int.max_value()
  claim 0 <= result.0 <= most

  shares = (@share_below(-0.5), @share_below(F64(most) + 0.5))
  next = @center.ceil().to_int_clamped(0, most)
  @replay_between((0, most), shares, next, @spread.to_int_clamped(1), tape)
}

spec fn Guess.replay_between(
  self,
  ends: (Int, Int),
  shares: (F64, F64),
  next: Int,
  stride: Int,
  tape: Tape,
) -> (Int, Tape) {
  decreases ends.1 - ends.0
  claim ends.0 <= result.0 <= max(ends.0, ends.1)

  (low, high) = ends
  if not (0 <= low < high <= Int.max_value()) { return (low, tape) }
  split = min(max(next, low + 1), high)
  share = @share_below(F64(split) - 0.5)
  (is_at_least, rest) = tape.answer(chance_of(shares.1 - share, shares.1 - shares.0))
  if is_at_least {
    step = min(stride, (high - split + 1) / 2)
    @replay_between((split, high), (share, shares.1), split + step, 2 * step, rest)
  } else {
    step = min(stride, (split - low) / 2)
    @replay_between((low, split - 1), (shares.0, share), split - step, 2 * step, rest)
  }
}

// Student's t distribution with four degrees of freedom. A player's errors are mostly small and
// sometimes very large, which suits its long tails.
fn Guess.share_below(self, value: F64) -> F64 {
  distance = value - @center
  width = 2.0 * max(@spread, min_spread)
  u = distance / (width * width + distance * distance).sqrt()
  0.5 + u * (0.75 - 0.25 * u * u)
}

// Rounds `part / whole` to a chance that the range coder can use.
pub fn chance_of(part: F64, whole: F64) -> Chance {
  if whole < negligible_share { return certain / 2 }
  (F64(certain) * part / whole).to_int_clamped(1, certain - 1)
}
