import random

fn round_trip(answers: [(Chance, Bool)]) -> List<u8> {
  var encoder = Encoder()
  for (chance, answer) in answers { encoder.put(chance, answer) }
  bytes = encoder.finish()

  var decoder = Decoder(bytes)
  for (chance, answer) in answers { expect decoder.get(chance) == answer }
  bytes
}

test "any answers read back, whatever their chances" (answers: List<(Chance, Bool)>) {
  _ = round_trip(answers)
}

test "the output is within two bytes of the answers' information" {
  var rng = random.new(1), answers = List<(Chance, Bool)>(), bits = 0.0
  for _ in 0..20_000 {
    chance = 1 + rng.below(certain - 1)
    answer = rng.below(certain) < chance
    answers.push((chance, answer))
    bits -= (F64(if answer { chance } else { certain - chance }) / F64(certain)).log2()
  }

  expect F64(round_trip(answers).size) <= bits / 8.0 + 2.0
}

test "a range that closes in on a byte's boundary still reads back" {
  var range = Range {}, answers = List<(Chance, Bool)>()
  while range.high - range.low >= certain {
    answer = range.split(20_000) >= 128 * top_place
    answers.push((20_000, answer))
    range = range.narrowed(20_000, answer)
  }

  expect not range.has_settled_byte()
  answers.push((each(1, certain - 1), each(false, true)))
  answers.push((1, true))
  _ = round_trip(answers)
}
