import random
import ./meter { Meter }
import ./player
import ./question { Question }
import ./range_coder { Chance }

fn expect_found(written: Score, played: [(Press, Role)]) {
  var model = Model(written, each(false, true))
  for (press, role) in played.sorted_by(((press, _)) => press.time) {
    var witness = Meter { event: :press(press), role }
    expect model.next(written, edit witness) == (Event.press(press), role)
  }
}

// With so few notes, a random choice of them makes every kind of transition.
const small_piece = "0 1 E4 1\n0 2 C3 2\n0 2 G3 2\n1 0 F4 1\n2 1 G4 1\n3 1 A4 1\nrepeat 0 3 2"

test "any press is found, whichever note it's said to match" (played: List<(Press, u8?)>) {
  written = score.parse(small_piece)
  expect_found(written, played.map(((press, choice)) => {
    (press, if choice is some(n) { Role.note(Int(n) % written.notes.size) } else { Role.extra })
  }))
}

test "against an empty score, every press is an extra" (presses: List<Press>) {
  expect_found(score.parse(""), presses.map(press => (press, Role.extra)))
}

test "every note of a chord of 100 can be matched" {
  written = score.parse(List.filled_by(100, key => "0 1 {key} 1").join("\n"))
  expect_found(written, List.filled_by(100, key => {
    (Press { time: key, key, strength: 64, release: 500 }, Role.note(99 - key))
  }))
}

type Guesser { rng: random.Rng, bias: u8 }

Guesser is Witness {
  fn ask(edit self, _question: Question, _chance: Chance) -> Bool { @rng.below(255) < @bias }
}

test "whatever the answers, events come in time order and match real notes" (
  seed: u8,
  bias: u8,
  has_moves: Bool,
) {
  written = player.minuet()
  var model = Model(written, has_moves), witness = Guesser { rng: random.new(seed), bias }, now = 0
  for _ in 0..40 {
    (event, role) = model.next(written, edit witness)
    expect event.time() >= now and (has_moves or event is :press(_))
    if role is :note(note) { expect note < written.notes.size }
    now = event.time()
  }
}
