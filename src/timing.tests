import random
import ./meter { Meter }
import ./performance { Press }
import ./place { NoteSet }
import ./player

// The mean cost of the last 100 of 200 times, in an uneven rhythm that goes twice through 100
// chords. `tick_time` gives the tempo at each step.
fn bits_per_time(tick_time: fn(Int) -> Int) -> F64 {
  var timing = Timing(player.minuet()), meter = Meter {}, now = 0
  for step in 0..200 {
    if step == 100 { meter = Meter {} }
    ticks = [1, 3, 2, 1, 4][step % 5]
    time = now + ticks * tick_time(step)
    meter.event = :press(Press { time, key: 60, strength: 64, release: time })
    notes = NoteSet { first: 0, bits: 1 }
    reach = Reach { transition: :next_chord, chord: step % 100, notes, ticks: F64(ticks) }
    now = timing.find(reach, 1, now, edit meter)
    expect now == time
  }

  meter.bits / 100.0
}

test "times in strict tempo soon cost under a bit, in any unit" {
  tick_time = each(20, 200, 200_000)
  expect bits_per_time(_ => tick_time) < 1.0
}

test "the tempo is followed as it halves" { expect bits_per_time(step => 200 + step) < 4.0 }

test "a repeat that's shaped like the first time through is cheaper" {
  var rng = random.new(1)
  shape = List.filled_by(200, _ => 170 + rng.below(60))
  expect bits_per_time(step => shape[step % 100]) < bits_per_time(step => shape[step]) - 1.0
}
