import random
import ./meter { Meter }

fn Predictor.show(edit self, cues: Cues<n>, value: Int) {
  var witness = meter.holding(value)
  expect @find(cues, Int.max_value(), :hold, edit witness) == value
}

test "an average is the plain mean at first, and later forgets" {
  var average = Average {}
  for sample in [2.0, 4.0, 9.0] { average.add(sample, 4.0) }
  expect average.value == 5.0
  for _ in 0..40 { average.add(1.0, 4.0) }
  expect average.value < 1.001
}

test "odds move to the share of answers that were yes" {
  var odds = Odds(0.9)
  for i in 0..400 {
    var witness = Meter { role: if i % 4 == 0 { :extra } else { :note(0) } }
    _ = odds.decide(:is_extra, edit witness)
  }

  expect (odds.share.value - 0.25).abs() < 0.01
}

// The value follows the first hint, give or take 2, and has nothing to do with the second.
fn trained() -> Predictor<2> {
  var predictor = Predictor.new([0.0, 0.5], 10.0), rng = random.new(1)
  for _ in 0..600 {
    useful = rng.below(41) - 20
    cues = Cues { base: 100.0, hints: [F64(useful), F64(rng.below(41) - 20)] }
    predictor.show(cues, 98 + useful + rng.below(5))
  }

  predictor
}

test "a predictor learns which hint matters" {
  expected = trained().predict(Cues { base: 100.0, hints: [10.0, -20.0] })
  expect (expected.center - 110.0).abs() < 0.5 and expected.spread < 2.0
}

test "one wild sample doesn't undo what was learned" {
  var predictor = trained()
  predictor.show(Cues { base: 100.0, hints: [each(0.0, 1e12), 5.0] }, each(0, 1_000_000_000))
  expected = predictor.predict(Cues { base: 100.0, hints: [10.0, -20.0] })
  expect (expected.center - 110.0).abs() < 0.5 and expected.spread < 2.0
}
