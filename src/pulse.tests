import ./place { NoteSet }

// The time that a tick should take, after chords that are written a tick apart come at these times.
fn tick_time_after(times: [Time]) -> F64 {
  notes = NoteSet { first: 0, bits: 1 }
  reach = Reach { transition: :next_chord, chord: 0, notes, ticks: 1.0 }
  var pulse = Pulse()
  for time in times { pulse.add_match(reach, time) }
  pulse.tempo.time_for(1.0)
}

test "a lone pause is kept from the tempo, even if it's the first gap" {
  expect tick_time_after([0, 100, 200, 1200]) == 100.0
  expect tick_time_after([0, 300, 400]) == 100.0
}

test "a second pause in a row is passed on to the tempo, which counts it as double" {
  expect tick_time_after([0, 100, 200, 300, 1300, 2300]).is_near(125.0, 0.001)
}
