// Estimates that improve as a performance goes on. The decoder learns exactly as the encoder did,
// so none of them is stored.
import ./guess { Guess, chance_of }
import ./question { Quantity, Question, Witness }
import ./range_coder { Tape }

// The mean of recent samples. A starting value counts as `count` samples.
pub data Average { value: F64 = 0.0, count: F64 = 0.0 }

// `memory` is roughly how many samples count as recent.
pub fn Average.add(edit self, sample: F64, memory: F64) {
  @count = min(@count + 1.0, memory)
  @value += (sample - @value) / @count
}

// A long silence, or a key that's left down, counts for only so much.
pub fn Average.add_duration(edit self, duration: F64) {
  @add(min(duration, 100.0 + 8.0 * @value), 16.0)
}

// How often one kind of question is answered yes.
pub type Odds { share: Average }

const odds_memory = 512.0

pub fn Odds.new(share: F64) -> Odds { Odds { share: Average { value: share, count: 4.0 } } }

pub fn Odds.decide(edit self, question: Question, edit witness: any Witness) -> Bool {
  claim every file: [u8] {
    if witness.tape(file) is some(rest) {
      (old witness).tape(file) is some(tape)
        and identical((self, result, rest), (old self).replay(tape))
    }
  }

  answer = witness.ask(question, chance_of(@share.value, 1.0))
  @share.add(if answer { 1.0 } else { 0.0 }, odds_memory)
  answer
}

pub spec fn Odds.replay(self, tape: Tape) -> (Odds, Bool, Tape) {
  opaque

  (answer, rest) = tape.answer(chance_of(@share.value, 1.0))
  var share = @share
  share.add(if answer { 1.0 } else { 0.0 }, odds_memory)
  (Odds { share }, answer, rest)
}

// What's known about a number before it's coded. `base` is a first estimate, each hint is a
// possible correction to it, and errors are expected to be in proportion to `scale`.
pub data Cues<n> { base: F64, hints: [F64; n], scale: F64 = 1.0 }

// Learns how far to trust each hint, by a running least-squares fit, and how large its errors are.
pub type Predictor<n> {
  prior: [F64; n],
  weights: [F64; n],
  hint_products: [[F64; n]; n],
  target_products: [F64; n],
  usual_error: Average,
  recent_error: Average,
}

// A piece is short, so the weights start at `prior` and take this much evidence to move.
const prior_evidence = 25.0
const evidence_kept = 0.998

// Until this many errors have been seen, a huge one may only mean that the unit is a small one.
const settling_samples = 6.0

pub fn Predictor.new(prior: [F64; n], error: F64) -> Predictor<n> {
  Predictor {
    prior,
    weights: prior,
    hint_products: [[0.0; n]; n],
    target_products: [0.0; n],
    usual_error: Average { value: error, count: 2.0 },
    recent_error: Average { value: error, count: 2.0 },
  }
}

// Finds a number from 0 to `most` as `Guess.find` does, and learns from it.
pub fn Predictor.find(
  edit self,
  cues: Cues<n>,
  most: Int,
  quantity: Quantity,
  edit witness: any Witness,
) -> Int {
  require most >= 0
  claim 0 <= result <= most
  claim witness.seen() == (old witness).seen()
  claim if witness.seen() is some((event, role)) and 0 <= quantity.value(event, role) <= most {
    result == quantity.value(event, role)
  }

  claim every file: [u8] {
    if witness.tape(file) is some(rest) {
      (old witness).tape(file) is some(tape)
        and identical((self, result, rest), (old self).replay(cues, most, tape))
    }
  }

  expected = @predict(cues)
  value = expected.find(most, quantity, edit witness)
  @learn(cues, expected, F64(value))
  value
}

pub spec fn Predictor.replay(
  self,
  cues: Cues<n>,
  most: Int,
  tape: Tape,
) -> (Predictor<n>, Int, Tape) {
  opaque

  require 0 <= most <= Int.max_value()
  claim 0 <= result.1 <= most

  expected = @predict(cues)
  (value, rest) = expected.replay(most, tape)
  var after = self
  after.learn(cues, expected, F64(value))
  (after, value, rest)
}

fn Predictor.predict(self, cues: Cues<n>) -> Guess {
  var center = cues.base
  for i in 0..n { center += @weights[i] * cues.hints[i] }

  // A geometric mean falls quickly once the guesses are exact, as they are for a sequenced piece.
  error = (@usual_error.value * @recent_error.value).sqrt()
  Guess { center: max(center, 0.0), spread: cues.scale * error }
}

fn Predictor.learn(edit self, cues: Cues<n>, expected: Guess, value: F64) {
  error = (value - expected.center).abs()
  spread = max(expected.spread, 0.5)

  // One long pause shouldn't make the notes after it look unpredictable.
  counted = min(error, spread * if @usual_error.count < settling_samples { 32.0 } else { 5.0 })
  @usual_error.add(counted / cues.scale, 100.0)
  @recent_error.add(counted / cues.scale, 8.0)

  // Nor should a wild value or a wild hint have much say in the fit.
  var doubt = spread * spread + error * error / 4.0
  for size in cues.hints { doubt += size * size / 64.0 }
  trust = 1.0 / doubt

  // One Gauss-Seidel sweep for each sample is enough to keep up with the solution.
  for i in 0..n {
    weighted = trust * cues.hints[i]
    @target_products[i] = evidence_kept * @target_products[i] + weighted * (value - cues.base)
    var unexplained = @target_products[i] + prior_evidence * (@prior[i] - @weights[i])
    for j in 0..n {
      @hint_products[i][j] = evidence_kept * @hint_products[i][j] + weighted * cues.hints[j]
      unexplained -= @hint_products[i][j] * @weights[j]
    }

    @weights[i] += unexplained / (@hint_products[i][i] + prior_evidence)
  }
}
