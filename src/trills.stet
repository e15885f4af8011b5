// Recognizes presses that go back and forth between a written note's key and a neighboring one.
// Whether they're an ornament or further written notes also depends on the aligner's tempo.
import ./performance { KeyNumber, Press, Time }
import ./score { Note, Score }

// A trill comes back to a key within this many presses, counting those of other voices.
const max_presses_away = 16

// A trill is taken to be written out if the score has this many of its presses after the first.
const presses_compared = 6

pub data Trill {
  note: Size,
  neighbor: KeyNumber,
  period: Time,  // how long it takes to go to the neighbor and come back
  latest: Time,  // when its latest press was
}

// The trill that the first press begins on `note`, if a neighboring key and then its own follow at
// an even pace. A mordent counts as a short one.
pub fn begun_by(upcoming: [Press], note: Size) -> Trill? {
  first = upcoming[0]
  later = upcoming[1..].first_items(max_presses_away)
  away = try later.find_where(press => press.key == first.key)
  period = later[away].time - first.time
  second = try later[..away].first_where(press => {
    (press.key - first.key).abs() <= 2
      and period / 3 < press.time - first.time < period - period / 3
  })

  // The neighbor is struck just once, unless it's also brushed or played with the first press.
  times =
    later[..away].count(press => press.key == second.key and press.time - first.time > period / 6)
  if times > 1 { return none }
  Trill { note, neighbor: second.key, period, latest: first.time }
}

// Whether the first press keeps it going. One that's held, and isn't soon followed by the other
// key, is more likely the next written note.
pub fn Trill.goes_on_with(self, score: Score, upcoming: [Press]) -> Bool {
  press = upcoming[0]
  key = score.notes[@note].key
  if press.time - @latest > @period or (press.key != key and press.key != @neighbor) {
    return false
  }

  press.hold() <= @period or upcoming.first_items(max_presses_away).any(next => {
    next.key == key + @neighbor - press.key and next.time - press.time <= @period
  })
}

// Whether the score has it in even notes, for as long as it's kept up. `upcoming` begins it.
pub fn Trill.is_written_out(self, score: Score, upcoming: [Press]) -> Bool {
  first = score.notes[@note]
  var start = first.start
  for step in 1..=presses_compared {
    key = if step % 2 == 0 { first.key } else { @neighbor }
    is_played = upcoming.first_items(presses_compared / 2 * max_presses_away).any(press => {
      steps = 2.0 * F64(press.time - upcoming[0].time) / F64(@period)
      press.key == key and (steps - F64(step)).abs() < 0.5
    })

    if not is_played { break }
    start = start.checked_add(first.length) else return false
    written = score.notes.get(score.first_like(Note { ..first, start, key })) else return false
    if written.start != start or written.key != key { return false }
  }

  true
}
