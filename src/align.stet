// Works out which written note each key press was meant for.
//
// It's a beam search over readings of the performance. Each reading has a place in the score, a
// pulse, perhaps a trill, and a cost, which is roughly the bits needed to describe it.
//
// The decoder never runs this, so a poor alignment makes a larger file and never a wrong one. It's
// free to tune, and so are landmarks.stet, pulse.stet, trills.stet, scout.stet and voices.stet. But
// place.stet and tempo.stet are shared with the model, and are part of the file format.
import ./landmarks { Landmarks }
import ./performance { Press }
import ./place { Place, Reach, Transition }
import ./pulse { Pulse }
import ./role { Role }
import ./score { Score }
import ./trills { ExtraKind }

part align_proof

table extra_cost(kind: ExtraKind) -> F64 {
  :in_trill   => 1.5
  :like_trill => 5.0
  :stray      => 9.0
}

// Giving a note to a press that's expected in a trill costs more than leaving it there, so there's
// nothing to gain from a chance match with a later note.
const trill_match_cost = 2.0

const passed_key_cost = 3.0

// A late note was charged for when it was passed, and gets some of that back. A leap is only tried
// where the next presses bear it out.
table transition_cost(transition: Transition) -> F64 {
  :same_chord or :next_chord => 0.0
  :repeat                    => 1.0
  :late                      => -1.0
  :skip                      => 2.0
  :leap                      => 12.0
}

// A leap has to cost more than staying put, or it's a cheap way out of any chord that's rolled or
// incomplete. But no press of it may cost as much as an extra, or the readings that have lost the
// player, and call every press an extra, could crowd it from the beam for good. So it pays this
// much at once, and the rest a little at each match.
const leap_deposit = extra_cost(:stray) - 0.5
const leap_instalment = 4.0

// A finger lands on a neighboring key, or a hand in the wrong octave. Anything else is an extra.
table wrong_key_cost(semitones: Int) -> F64? {
  0     => 0.0
  1..=2 => 8.0
  12    => 10.0
  else  => none
}

// A reading is dropped once it's this far behind the best one, or this many are ahead of it.
const beam_margin = 32.0
const beam_width = 16

// A press that costs more than this suggests that the player has gone somewhere else.
const lost_cost = 4.5

// The search settles on its best reading this often, which bounds its memory.
const presses_per_batch = 4096

// What a reading has paid, and what it has yet to pay for its leaps.
type Cost { paid: F64 = 0.0, debt: F64 = 0.0 }

fn Cost.total(self) -> F64 { @paid + @debt }

// Pays for a transition, or just the deposit if it's a leap, and an instalment of any earlier debt.
fn Cost.pay_for(edit self, transition: Transition, price: F64) {
  payment = min(@debt, leap_instalment) + if transition is :leap { leap_deposit } else { price }
  @paid += payment
  @debt = @debt + price - payment
}

type Reading {
  place: Place = Place {},
  cost: Cost = Cost {},
  pulse: Pulse = Pulse(),
  trills: trills.Tracker = trills.Tracker(),
  role: Role = :extra,  // of the latest press
  parent: Size = 0,     // its rank among the readings before that press
}

// Its cost once it has paid to match the first press to a note of `reach`.
inline fn Reading.cost_after(
  self,
  score: Score,
  upcoming: [Press],
  reach: Reach,
  key_cost: F64,
) -> Cost {
  price =
    transition_cost(reach.transition) + passed_key_cost * F64(@place.keys_passed(score, reach))
  var cost = @cost
  cost.paid += key_cost
  cost.pay_for(reach.transition, price)
  cost.paid += @pulse.cost(reach, upcoming[0].time)
  if @trills.expects(score, upcoming, @place, @pulse.tempo) { cost.paid += trill_match_cost }
  cost
}

// Takes the first press as a match for `note`, by way of `reach`.
inline fn Reading.add_match(edit self, score: Score, upcoming: [Press], reach: Reach, note: Size) {
  @role = :note(note)
  @place = @place.after(score, reach, note)
  @pulse.add_match(reach, upcoming[0].time)
  @trills.add_match(score, upcoming, note, @place, @pulse.tempo)
}

// Takes the press `at` as an extra, and pays for it.
fn Reading.add_extra(edit self, score: Score, presses: [Press], at: Size) {
  @role = :extra
  @cost.paid += extra_cost(@trills.add_extra(score, presses, at, @place, @pulse.tempo))
}

// The role of each press, and the cost of the reading that gave them.
pub data Alignment { roles: List<Role>, cost: F64 }

// The presses have to be in time order.
pub fn align(score: Score, presses: [Press]) -> Alignment {
  claim result.roles.size == presses.size
  claim every at, role in result.roles {
    if role is :note(note) { may_stand_for(score, presses[at], note) }
  }

  // A note is only matched again once the player has gone back, to its own chord or an earlier one.
  claim every later in 0..result.roles.size {
    every earlier in 0..later {
      if result.roles[earlier] is :note(note) and result.roles[earlier] == result.roles[later] {
        any at in earlier + 1..=later { goes_back_for(score, presses, result.roles, at, note) }
      }
    }
  }

  passages = Landmarks(score)
  var roles = List<Role>.filled(presses.size, :extra)
  var readings: List<Reading> = [Reading {}], beam = Beam {}
  var trail =
    List<(Role, Size)>.filled(min(presses.size, presses_per_batch) * beam_width, (:extra, 0))

  // The place before each press, and after the last.
  spec var places = range_list(0, presses.size + 1).map(_ => Place {})
  var first = 0
  while first < presses.size {
    invariant places[0].chord == -1 and places[first] == readings[0].place
    invariant is_route(score, presses, roles, places, 0, first)

    // The readings before each of this batch's presses, and after the latest.
    spec var rounds = [readings][..]
    end = min(first + presses_per_batch, presses.size)
    for at in first..end {
      invariant rounds.size == at - first + 1 and identical(rounds[at - first], readings)
      invariant rounds[0].size == 1 and rounds[0][0].place == places[first]
      invariant every reading in readings { reading.place.is_in(score) }
      invariant every round in 0..at - first {
        all_follow(score, presses[first + round..], rounds[round], rounds[round + 1])
          and is_recorded(trail, round, rounds[round + 1])
      }

      beam.advance(score, passages, presses, at, readings)
      swap(edit readings, edit beam.readings)
      spec rounds = rounds + [readings]
      record(edit trail, at - first, readings)
    }

    readings = [readings[0]]
    var rank: Size = 0
    spec places = places.with_item_at(end, readings[0].place)
    for at in reverse first..end {
      invariant rank < rounds[at - first].size and places[at] == rounds[at - first][rank].place
      invariant is_route(score, presses, roles, places, at, end)

      (roles[at], rank) = trail[(at - first) * beam_width + rank]
      spec places = places.with_item_at(at, rounds[at - first][rank].place)
    }

    first = end
  }

  proof route_is_fair(score, presses, roles, places)
  Alignment { roles, cost: readings[0].cost.total() }
}

// The note is in the score, and the key is its own, within two semitones of it or an octave away.
spec fn may_stand_for(score: Score, press: Press, note: Size) -> Bool {
  score.notes.get(note) is some(written) and (written.key - press.key).abs() is 0 | 1 | 2 | 12
}

// The press `at` is in the chord of `note` or an earlier one. It takes a written repeat, or else it
// and the next few spell out a passage. The note before a repeat may be a late one, from one of the
// three chords before its last.
spec fn goes_back_for(score: Score, presses: [Press], roles: [Role], at: Int, note: Size) -> Bool {
  opaque

  if not (0 <= at < presses.size) { return false }
  chord = matched_chord(score, roles, at) else return false
  if not (score.chord_of.get(note) is some(own) and chord <= own) { return false }
  landmarks.opens_passage(score, chord, presses[at..])
    or (last_matched_chord(score, roles, at) is some(last)
      and any from in last..=last + 3 { place.has_repeat(score, from, chord) })
}

spec fn matched_chord(score: Score, roles: [Role], at: Int) -> Size? {
  if roles.get(at) is some(:note(note)) { score.chord_of.get(note) } else { none }
}

spec fn last_matched_chord(score: Score, roles: [Role], before: Int) -> Size? {
  if before <= 0 { return none }
  matched_chord(score, roles, before - 1) else last_matched_chord(score, roles, before - 1)
}

// Notes each reading's role and parent, so that the best one can be traced back.
fn record(edit trail: [(Role, Size)], round: Size, readings: [Reading]) {
  proved require readings.size <= beam_width
  claim is_recorded(trail, round, readings)
  claim every at in 0..min(round * beam_width, trail.size) { trail[at] == (old trail)[at] }

  for rank, reading in readings {
    trail[round * beam_width + rank] = (reading.role, reading.parent)
  }
}

// The best readings so far, cheapest first, with at most one for each place.
type Beam { readings: List<Reading> = [], cost_limit: F64 = F64.infinity() }

// Fills the beam with the best ways in which `parents` could account for the press `at`.
fn Beam.advance(
  edit self,
  score: Score,
  passages: Landmarks,
  presses: [Press],
  at: Size,
  parents: [Reading],
) {
  require at < presses.size
  proved require every parent in parents { parent.place.is_in(score) }
  claim all_follow(score, presses[at..], parents, @readings)

  @readings.clear()
  @cost_limit = F64.infinity()
  for rank in 0..parents.size { @extend(score, presses, at, parents, rank) }

  // After a jump, a chord's first key may fit by chance, so the rest of the chord has to fit too.
  leader = parents[0]
  if @readings[0].cost.paid - leader.cost.paid > lost_cost
      or not @readings[0].place.is_borne_out(score, presses[at + 1..]) {
    passages.each_match(score, presses[at..], max(leader.place.chord, 0), chord => {
      @offer_matches(score, presses[at..], parents, 0, place.leap_to(score, chord))
    })
  }
}

fn Beam.offer(edit self, reading: Reading) {
  claim @readings.size <= max(beam_width, old @readings.size)
  claim every kept in @readings {
    identical(kept, reading) or any rival in old @readings { identical(kept, rival) }
  }

  if reading.cost.paid >= @cost_limit { return }
  if @readings.find_where(rival => rival.place == reading.place) is some(at) {
    if @readings[at].cost.total() <= reading.cost.total() { return }
    @readings.remove(at)
  }

  rank = @readings.partition_point(rival => rival.cost.paid <= reading.cost.paid)
  @readings.insert(rank, reading)
  @cost_limit = @readings[0].cost.paid + beam_margin
  @readings.truncate(beam_width)
  while @readings[@readings.size - 1].cost.paid > @cost_limit { @readings.pop() }
  if @readings.size == beam_width { @cost_limit = @readings[beam_width - 1].cost.paid }
}

// Offers each way in which one parent could account for the press `at`, short of a leap.
fn Beam.extend(
  edit self,
  score: Score,
  presses: [Press],
  at: Size,
  parents: [Reading],
  parent: Size,
) {
  require at < presses.size and parent < parents.size
  proved require parents[parent].place.is_in(score)
  proved require all_follow(score, presses[at..], parents, @readings)
  claim all_follow(score, presses[at..], parents, @readings)

  from = parents[parent]
  from.place.each_reach(score, reach => {
    @offer_matches(score, presses[at..], parents, parent, reach)
  })

  // No extra costs less than one in a trill.
  if from.cost.paid + extra_cost(:in_trill) >= @cost_limit { return }
  var extra = Reading { ..from, parent }
  extra.add_extra(score, presses, at)
  @offer(extra)
}

inline fn Beam.offer_matches(
  edit self,
  score: Score,
  upcoming: [Press],
  parents: [Reading],
  parent: Size,
  reach: Reach,
) {
  require parent < parents.size
  proved require parents[parent].place.is_in(score) and parents[parent].place.allows(score, reach)
  proved require reach.transition is not :leap
    or landmarks.opens_passage(score, reach.chord, upcoming)
  proved require all_follow(score, upcoming, parents, @readings)
  claim all_follow(score, upcoming, parents, @readings)

  press = upcoming[0]
  from = parents[parent]

  // Most transitions can be ruled out before their notes are looked at.
  if reach.transition is not :leap
      and from.cost.paid + transition_cost(reach.transition) >= @cost_limit {
    return
  }

  for note in copy reach.notes {
    invariant every open: Size {
      if _rest.contains(open) { reach.notes.contains(open) }
    }

    key_cost = wrong_key_cost((score.notes[note].key - press.key).abs()) else continue
    if not is_worth_trying(score, reach, note) { continue }
    cost = from.cost_after(score, upcoming, reach, key_cost)
    if cost.paid >= @cost_limit { continue }
    var next = Reading { ..from, cost, parent }
    next.add_match(score, upcoming, reach, note)

    // Each match is fair, and the claims of `align` are built from this.
    prove follows(score, upcoming, from.place, next.role, next.place)
    @offer(next)
  }
}

// Nothing tells the voices of a unison apart, so they're only tried in order. And a doubling is
// never late: it cost nothing to pass, so it would be a free match for the same key in later
// chords.
fn is_worth_trying(score: Score, reach: Reach, note: Size) -> Bool {
  not score.is_doubling(note)
    or (reach.transition is not :late and not reach.notes.contains(note - 1))
}
