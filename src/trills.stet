// Tells the aligner which presses belong to a trill, going back and forth between a written note's
// key and a neighboring one. The same presses may be further written notes, so it depends on a
// reading's place and tempo, and each reading has its own Tracker.
import ./performance { KeyNumber, Press, Time }
import ./place { Place }
import ./score { Note, Score }
import ./tempo { Tempo }

// A trill comes back to a key within this many presses, counting those of other voices.
const max_presses_away = 16

// A trill is taken to be written out if the score has this many of its presses after the first.
const presses_compared = 6

// A note has to last this many of a trill's periods, or the trill is more likely further notes. If
// the score has those very notes, it has to last longer still, as the player may have sped up.
const min_periods = 1.8
const sure_periods = 3.0

// An extra is judged by this many presses before it, if it's in no trill that's being tracked.
const presses_looked_back = 6

pub type ExtraKind =
  | in_trill    // it goes on with the trill on a note that has been matched
  | like_trill  // it only looks like part of one, as when the trill began on the neighboring key
  | stray

// It keeps the latest trill that has been taken for an ornament.
pub type Tracker { trill: Trill? }

pub fn Tracker.new() -> Tracker { Tracker { trill: none } }

// Whether the first press goes on with the trill.
pub fn Tracker.expects(self, score: Score, upcoming: [Press], place: Place, tempo: Tempo) -> Bool {
  @trill is some(trill)
    and trill.goes_on_with(score, upcoming)
    and trill.has_room(score, place, tempo)
}

// Takes the press `at` as an extra, and returns which kind it is.
pub fn Tracker.add_extra(
  edit self,
  score: Score,
  presses: [Press],
  at: Size,
  place: Place,
  tempo: Tempo,
) -> ExtraKind {
  if @expects(score, presses[at..], place, tempo) and edit @trill is some(trill) {
    trill.latest = presses[at].time
    return :in_trill
  }

  if returns_from_neighbor(presses, at) { :like_trill } else { :stray }
}

// Takes the first press as a match for `note`, which may begin a trill. The place and the tempo are
// those after the match.
pub fn Tracker.add_match(
  edit self,
  score: Score,
  upcoming: [Press],
  note: Size,
  place: Place,
  tempo: Tempo,
) {
  if upcoming[0].key != score.notes[note].key { return }
  trill = begun_by(upcoming, note) else return
  is_ornament = trill.has_room(score, place, tempo)
    and (trill.periods(score, tempo) > sure_periods or not trill.is_written_out(score, upcoming))

  // An accompaniment may rock between two keys under a trill.
  is_under_trill =
    @trill is some(other) and other.period < trill.period and other.has_room(score, place, tempo)
  if is_ornament and not is_under_trill { @trill = trill }
}

type Trill {
  note: Size,
  neighbor: KeyNumber,
  period: Time,  // how long it takes to go to the neighbor and come back
  latest: Time,  // when its latest press was
}

// The trill that the first press begins on `note`, if a neighboring key and then its own follow at
// an even pace. A mordent counts as a short one.
fn begun_by(upcoming: [Press], note: Size) -> Trill? {
  first = upcoming[0]
  later = upcoming[1..].first_items(max_presses_away)
  away = try later.find_where(press => press.key == first.key)
  period = later[away].time - first.time
  second = try later[..away].first_where(press => {
    (press.key - first.key).abs() <= 2
      and period / 3 < press.time - first.time < period - period / 3
  })

  // The neighbor is struck just once, unless it's also brushed or played with the first press.
  times =
    later[..away].count(press => press.key == second.key and press.time - first.time > period / 6)
  if times > 1 { return none }
  Trill { note, neighbor: second.key, period, latest: first.time }
}

// How many of its periods its note should last, or 0 if the tempo isn't known.
fn Trill.periods(self, score: Score, tempo: Tempo) -> F64 {
  tempo.time_for(F64(score.notes[@note].length)) / F64(@period)
}

// Whether its note sounds at this place, and is long enough at this tempo.
fn Trill.has_room(self, score: Score, place: Place, tempo: Tempo) -> Bool {
  note = score.notes[@note]
  0 <= score.chords[place.chord].start - note.start < note.length
    and (not tempo.is_known() or @periods(score, tempo) > min_periods)
}

// Whether the first press keeps it going. One that's held, and isn't soon followed by the other
// key, is more likely the next written note.
fn Trill.goes_on_with(self, score: Score, upcoming: [Press]) -> Bool {
  press = upcoming[0]
  key = score.notes[@note].key
  if press.time - @latest > @period or (press.key != key and press.key != @neighbor) {
    return false
  }

  press.hold() <= @period or upcoming.first_items(max_presses_away).any(next => {
    next.key == key + @neighbor - press.key and next.time - press.time <= @period
  })
}

// Whether the score has it in even notes, for as long as it's kept up. `upcoming` begins it.
fn Trill.is_written_out(self, score: Score, upcoming: [Press]) -> Bool {
  first = score.notes[@note]
  var start = first.start
  for step in 1..=presses_compared {
    key = if step % 2 == 0 { first.key } else { @neighbor }
    is_played = upcoming.first_items(presses_compared / 2 * max_presses_away).any(press => {
      steps = 2.0 * F64(press.time - upcoming[0].time) / F64(@period)
      press.key == key and (steps - F64(step)).abs() < 0.5
    })

    if not is_played { break }
    start = start.checked_add(first.length) else return false
    written = score.notes.get(score.first_like(Note { ..first, start, key })) else return false
    if written.start != start or written.key != key { return false }
  }

  true
}

// Whether a press goes back to a key that was just left for a neighboring one.
fn returns_from_neighbor(presses: [Press], at: Size) -> Bool {
  var has_neighbor = false
  for earlier in reverse presses[..at].last_items(presses_looked_back) {
    distance = (earlier.key - presses[at].key).abs()
    if distance == 0 { return has_neighbor }
    if distance <= 2 { has_neighbor = true }
  }

  false
}
