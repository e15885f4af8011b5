// Works out which written note each key press was meant for.
//
// It's a beam search over readings of the performance. Each reading has a place in the score, a
// tempo and a cost, which is roughly the bits needed to describe it. Only the encoder runs this, so
// a poor alignment makes a larger file and never a wrong one, and tuning it doesn't change the
// format.
import ./landmarks { Landmarks }
import ./performance { Press, Time }
import ./place { Move, Place, Reach }
import ./score { Score }
import ./tempo { Tempo }

// What a press is stored as. A matched note may have been played on the wrong key.
pub type Role = note(Size) | extra

pub spec fn Role.is_in(self, score: Score) -> Bool {
  if self is :note(note) { note < score.notes.size } else { true }
}

const extra_cost = 9.0
const trill_cost = 5.0
const passed_note_cost = 3.0

// A late note was charged for when it was passed, and gets some of that back. A leap is only tried
// where the next presses bear it out, and if it cost more, near misses would crowd it from the
// beam.
table move_cost(move: Move) -> F64 {
  :same_chord or :next_chord => 0.0
  :repeat                    => 1.0
  :late                      => -1.0
  :skip                      => 2.0
  :leap                      => 10.0
}

// A finger lands on a neighboring key, or a hand in the wrong octave. Anything else is an extra.
table wrong_key_cost(semitones: Int) -> F64? {
  0     => 0.0
  1..=2 => 8.0
  12    => 10.0
  else  => none
}

// A reading is dropped once it's this far behind the best one, or this many are ahead of it.
const beam_margin = 32.0
const beam_width = 16

// A press that costs more than this suggests that the player has gone somewhere else.
const lost_cost = 4.5

// The search settles on its best reading this often, which bounds its memory.
const presses_per_batch = 4096

type Reading {
  place: Place = Place {},
  cost: F64 = 0.0,
  tempo: Tempo = Tempo {},
  chord_time: Time = 0,  // when its place's chord began
  role: Role = :extra,   // of the latest press
  parent: Size = 0,      // its rank among the readings before that press
}

// Returns the role of each press. They have to be in time order.
pub fn align(score: Score, presses: [Press]) -> List<Role> {
  claim result.size == presses.size

  passages = Landmarks(score)
  var roles = List<Role>.filled(presses.size, :extra)
  var readings: List<Reading> = [Reading {}], beam = Beam {}
  var trail =
    List<(Role, Size)>.filled(min(presses.size, presses_per_batch) * beam_width, (:extra, 0))

  for first in 0..presses.size by presses_per_batch {
    end = min(first + presses_per_batch, presses.size)
    for at in first..end {
      beam.clear()
      for rank, reading in readings { beam.extend(score, presses, at, reading, rank) }
      leader = readings[0]
      if beam.readings[0].cost - leader.cost > lost_cost {
        passages.each_match(score, presses[at..], max(leader.place.chord, 0), chord => {
          beam.offer_matches(score, presses[at], leader, 0, place.leap_to(score, chord))
        })
      }

      swap(edit readings, edit beam.readings)
      for rank, reading in readings {
        trail[(at - first) * beam_width + rank] = (reading.role, reading.parent)
      }
    }

    readings.truncate(1)
    var rank: Size = 0
    for at in reverse first..end { (roles[at], rank) = trail[(at - first) * beam_width + rank] }
  }

  roles
}

// The best readings so far, cheapest first, with at most one for each place.
type Beam { readings: List<Reading> = [], cost_limit: F64 = F64.infinity() }

fn Beam.clear(edit self) {
  @readings.clear()
  @cost_limit = F64.infinity()
}

fn Beam.offer(edit self, reading: Reading) {
  if reading.cost >= @cost_limit { return }
  if @readings.find_where(rival => rival.place == reading.place) is some(at) {
    if @readings[at].cost <= reading.cost { return }
    @readings.remove(at)
  }

  @readings.insert(@readings.partition_point(rival => rival.cost <= reading.cost), reading)
  @cost_limit = @readings[0].cost + beam_margin
  @readings.truncate(min(beam_width, @readings.partition_point(rival => rival.cost <= @cost_limit)))
  if @readings.size == beam_width { @cost_limit = @readings[beam_width - 1].cost }
}

// Offers each way in which `from` could account for the press `at`, short of a leap.
fn Beam.extend(edit self, score: Score, presses: [Press], at: Size, from: Reading, parent: Size) {
  from.place.each_reach(score, reach => @offer_matches(score, presses[at], from, parent, reach))
  cost = from.cost + if is_like_trill(presses, at) { trill_cost } else { extra_cost }
  @offer(Reading { ..from, cost, role: :extra, parent })
}

inline fn Beam.offer_matches(
  edit self,
  score: Score,
  press: Press,
  from: Reading,
  parent: Size,
  reach: Reach,
) {
  for note in copy reach.notes {
    key_cost = wrong_key_cost((score.notes[note].key - press.key).abs()) else continue
    elapsed = F64(press.time - from.chord_time)
    cost = from.cost
      + key_cost
      + move_cost(reach.move)
      + timing_cost(from.tempo, reach, elapsed)
      + passed_note_cost * F64(from.place.notes_passed(score, reach))
    if cost >= @cost_limit { continue }

    place = from.place.after(score, reach, note)
    var next = Reading { ..from, place, cost, role: :note(note), parent }
    if reach.move.changes_chord {
      if from.place.chord >= 0 { next.tempo.observe(reach.ticks, elapsed, 6.0) }
      next.chord_time = press.time
    }

    @offer(next)
  }
}

// How odd it is to make a move `elapsed` after the current chord began. It levels off, so that the
// right key still wins after a long pause.
fn timing_cost(tempo: Tempo, reach: Reach, elapsed: F64) -> F64 {
  if not tempo.is_known() or reach.move is :leap { return 0.0 }
  expected = tempo.time_for(reach.ticks)
  miss = (elapsed - expected) / (0.15 * expected + 0.5 * tempo.usual_gap())
  8.0 * miss * miss / (1.0 + miss * miss)
}

// Whether a press goes back to a key that was just left for a neighboring one.
fn is_like_trill(presses: [Press], at: Size) -> Bool {
  var has_neighbor = false
  for earlier in reverse presses[..at].last_items(6) {
    distance = (earlier.key - presses[at].key).abs()
    if distance == 0 { return has_neighbor }
    if distance <= 2 { has_neighbor = true }
  }

  false
}
