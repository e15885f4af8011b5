import ./meter { Meter }
import ./performance { Press }
import ./place
import ./player

// Plays the minuet in strict tempo, and returns the mean costs of a strength and of a release.
fn bits_per_note(strength_of: fn(Note) -> Int, hold_of: fn(Note) -> Int) -> (F64, F64) {
  written = player.minuet()
  var timing = Timing(written), dynamics = Dynamics(written), articulation = Articulation(written)
  var strengths = Meter {}, releases = Meter {}, now = 0
  for index, note in written.notes {
    time = 200 * (note.start + 1)
    press = Press {
      time,
      key: note.key,
      strength: strength_of(note),
      release: time + hold_of(note),
    }

    if time > now {
      reach = place.Reach {
        ..place.leap_to(written, written.chord_of[index]),
        transition: :next_chord,
        ticks: F64(time - now) / 200.0,
      }

      var times = Meter { event: :press(press) }
      now = timing.find(reach, note.voice, now, edit times)
    }

    strengths.event = :press(press)
    releases.event = :press(press)
    strength = dynamics.find(written, index, edit strengths)
    release = articulation.find(written, index, time, timing, edit releases)
    expect strength == press.strength and release == press.release
  }

  (strengths.bits / F64(written.notes.size), releases.bits / F64(written.notes.size))
}

test "each voice's strength is predicted from that voice" {
  (strength_bits, _) = bits_per_note(note => if note.voice == 1 { 100 } else { 40 }, _ => 100)
  expect strength_bits < 1.5
}

test "a crescendo in one voice is followed while another fades" {
  (strength_bits, _) = bits_per_note(
    note => if note.voice == 1 { 60 + note.start / 3 } else { 70 - note.start / 3 },
    _ => 100,
  )

  expect strength_bits < 2.5
}

test "joined eighths and detached longer notes are told apart" {
  (_, release_bits) =
    bits_per_note(_ => 64, note => if note.length == 1 { 210 } else { 100 * note.length })
  expect release_bits < 7.0
}
