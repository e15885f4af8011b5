// What the model makes of the answers on a tape. question.stet says what replays are for.
part of model

pub spec fn Model.replay(self, score: Score, tape: Tape) -> (Model, (Event, Role), Tape) {
  opaque

  claim result.1.0.time() >= 0

  var model = self, at_press = tape
  if @has_moves {
    (pedalling, found, rest) = @pedalling.replay(@now, @is_mid_chord(), tape)
    if found is some(move) {
      return (Model { ..self, pedalling, now: move.time }, (:move(move), :extra), rest)
    }

    model.pedalling = pedalling
    at_press = rest
  }

  (after, (press, role), after_press) = model.replay_press(score, at_press)
  (after, (:press(press), role), after_press)
}

spec fn Model.replay_press(self, score: Score, tape: Tape) -> (Model, (Press, Role), Tape) {
  opaque

  claim result.1.0.time >= 0

  var model = @with_reaches(score), is_extra = true, rest = tape
  if not score.notes.is_empty() {
    outlook = Int(model.outlook())
    (model.extra_odds[outlook], is_extra, rest) = model.extra_odds[outlook].replay(tape)
  }

  model = model.having_learned_what_followed(is_extra)
  if is_extra {
    (extras, extra, after_extra) = model.extras.replay(model.now, rest)
    return (Model { ..model, extras, now: extra.time }, (extra, :extra), after_extra)
  }

  (after, (press, note), after_match) = model.replay_match(score, rest)
  (after, (press, :note(note)), after_match)
}

spec fn Model.replay_match(self, score: Score, tape: Tape) -> (Model, (Press, Size), Tape) {
  opaque

  require not score.notes.is_empty()
  claim result.1.1 >= 0

  (placed, (reach, index), at_key) = @replay_note(score, tape)
  note = score.notes.get(index) else return (placed, (no_press, index), at_key)
  (keyed, key, at_time) = placed.replay_key(note.key, at_key)
  (timing, time, at_strength) = keyed.timing.replay(reach, note.voice, keyed.now, at_time)
  (dynamics, strength, at_release) = keyed.dynamics.replay(score, index, at_strength)
  (articulation, release, after_press) =
    keyed.articulation.replay(score, index, time, timing, at_release)
  press = Press { time, key, strength, release }
  after = Model { ..keyed, timing, dynamics, articulation }
  (after.having_learned_match(score, reach, index, press), (press, index), after_press)
}

// What a replay uses where the code would panic.
const no_press = Press { time: 0, key: 0, strength: 0, release: 0 }
const no_chord = Chord { start: 0, first: 0, end: 0 }

spec fn Model.replay_note(self, score: Score, tape: Tape) -> (Model, (Reach, Size), Tape) {
  opaque

  require not score.notes.is_empty()
  claim result.1.1 >= 0

  (asked, found, at_note) = @replay_reach(0, tape)
  if found is some(reach) {
    (after, note, rest) = asked.replay_in_chord(reach.notes.first, reach.notes.bits, at_note)
    return (after, (reach, note), rest)
  }

  here = score.chords.get(max(asked.place.chord, 0)) else no_chord
  (note, rest) = guess_at_leap(here).replay(score.notes.size - 1, at_note)
  (asked, (leap_to_note(score, note), note), rest)
}

// Goes on from the reach `at`.
spec fn Model.replay_reach(self, at: Size, tape: Tape) -> (Model, Reach?, Tape) {
  opaque

  decreases @reaches.size - at

  reach = @reaches.get(at) else return (self, none, tape)
  is_chord_done = Int(@place.unplayed[0] == 0)
  (odds, is_reached, rest) = @transition_odds[Int(reach.transition)][is_chord_done].replay(tape)
  var after = self
  after.transition_odds[Int(reach.transition)][is_chord_done] = odds
  if is_reached { (after, reach, rest) } else { after.replay_reach(at + 1, rest) }
}

spec fn Model.replay_in_chord(self, first: Size, bits: u32, tape: Tape) -> (Model, Size, Tape) {
  opaque

  decreases bits

  note = Size.of(first + bits.trailing_zeros()) else return (self, first, tape)
  if bits == 0 { return (self, first, tape) }
  others = bits & (bits - 1)
  if others.count_ones() == 0 { return (self, note, tape) }
  left = min(others.count_ones(), @order_odds.size) - 1
  (odds, is_played, rest) = @order_odds[left][Int(note == first)].replay(tape)
  var after = self
  after.order_odds[left][Int(note == first)] = odds
  if is_played { (after, note, rest) } else { after.replay_in_chord(first, others, rest) }
}

spec fn Model.replay_key(self, written: KeyNumber, tape: Tape) -> (Model, KeyNumber, Tape) {
  opaque

  (right_key_odds, is_right, at_key) = @right_key_odds.replay(tape)
  if is_right { return (Model { ..self, right_key_odds }, written, at_key) }
  (wrong_key, key, rest) =
    @wrong_key.replay(Cues { base: F64(written), hints: [] }, max_key, at_key)
  (Model { ..self, right_key_odds, wrong_key }, key, rest)
}

// A spec function can't itself make an edit that might panic, so these make them on a copy.
fn Model.with_reaches(take self, score: Score) -> Model {
  @list_reaches(score)
  self
}

fn Model.having_learned_what_followed(take self, is_extra: Bool) -> Model {
  @learn_what_followed(is_extra)
  self
}

fn Model.having_learned_match(
  take self,
  score: Score,
  reach: Reach,
  index: Size,
  press: Press,
) -> Model {
  @learn_match(score, reach, index, press)
  self
}
