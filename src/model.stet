// Follows a performance through the score, and works out each event by asking questions about it.
//
// Every prediction and starting value here is part of the file format. So are those in timing.stet,
// touch.stet, extras.stet and pedalling.stet, and what they're built from: learning.stet,
// guess.stet, question.stet, range_coder.stet, place.stet, tempo.stet, and a Score's order of
// notes, chords and jumps. Changing any of that needs a new format version, and versions.tests is
// there to notice. The aligner isn't part of it, as the file says which note each press got.
import ./extras { Extras }
import ./guess { Guess }
import ./learning { Cues, Odds, Predictor }
import ./pedalling { Pedalling }
import ./performance { Event, KeyNumber, Press, Time, max_key }
import ./place { NoteSet, Place, Reach, Transition }
import ./question { Witness }
import ./range_coder { Tape }
import ./role { Role }
import ./score { Chord, Score }
import ./timing { Timing }
import ./touch { Articulation, Dynamics }

part model_replay

// What makes an extra more or less likely next.
table Outlook      | extra_share: F64 {
  plain            | 0.03
  ornament_before  | 0.3  // one came here the last time through
  trill_may_start  | 0.3
  trill_is_due     | 0.85
  note_comes_first | 0.15  // a trill may go on, but a written note is due sooner
}

pub type Model {
  pub readonly has_moves: Bool,  // if not, no question is spent on the pedals
  pub readonly now: Time = 0,
  place: Place = Place {},
  reaches: List<Reach> = [],  // from `place`
  last_note: Size? = none,
  last_led_to_extra: Bool = false,  // the time before
  led_to_extra: List<Bool>,         // for each note, when it was last played

  extra_odds: [Odds; Outlook.all.size] = first_extra_odds(),
  transition_odds: [[Odds; 2]; Transition.all.size] = first_transition_odds(),
  order_odds: [[Odds; 2]; 6] = first_order_odds(),
  right_key_odds: Odds = Odds(0.97),
  wrong_key: Predictor<0> = Predictor.new([], 2.0),

  timing: Timing,
  dynamics: Dynamics,
  articulation: Articulation,
  extras: Extras = Extras(),
  pedalling: Pedalling = Pedalling(),
}

// The chance of a transition once the likelier ones are ruled out, before anything is known of the
// player.
table first_share(transition: Transition) -> F64 {
  :same_chord or :next_chord         => 0.95
  :repeat or :late or :skip or :leap => 0.7
}

fn first_extra_odds() -> [Odds; Outlook.all.size] {
  var odds = [Odds(0.5); Outlook.all.size]
  for outlook in Outlook.all { odds[Int(outlook)] = Odds(outlook.extra_share) }
  odds
}

fn first_transition_odds() -> [[Odds; 2]; Transition.all.size] {
  var odds = [[Odds(0.5); 2]; Transition.all.size]
  for transition in Transition.all { odds[Int(transition)] = [Odds(first_share(transition)); 2] }
  odds
}

// Each of a chord's open notes is as likely as the others.
fn first_order_odds() -> [[Odds; 2]; 6] {
  var odds = [[Odds(0.5); 2]; 6]
  for i in 0..odds.size { odds[i] = [Odds(1.0 / F64(i + 2)); 2] }
  odds
}

pub fn Model.new(score: Score, has_moves: Bool) -> Model {
  claim result.is_for(score) and result.has_moves == has_moves

  Model {
    has_moves,
    led_to_extra: List.filled(score.notes.size, false),
    timing: Timing(score),
    dynamics: Dynamics(score),
    articulation: Articulation(score),
  }
}

// Whether its lists and its place fit this score.
pub spec fn Model.is_for(self, score: Score) -> Bool {
  @led_to_extra.size == score.notes.size
    and (@last_note else -1) < score.notes.size
    and @place.is_in(score)
    and @timing.chord_count() == score.chords.size
    and @dynamics.is_for(score)
    and @articulation.is_for(score)
    and @extras.is_sound()
}

spec fn Model.knows_reaches(self, score: Score) -> Bool {
  every reach in @reaches { @place.allows(score, reach) and reach.notes.bits != 0 }
}

// Works out the next event. A move matches no note, so its role is an extra's.
pub fn Model.next(edit self, score: Score, edit witness: any Witness) -> (Event, Role) {
  proved require @is_for(score)
  claim @is_for(score) and @has_moves == old @has_moves

  // Whatever the answers, a matched note is one of the score's, and time never runs backward.
  claim result.1.is_in(score)
  claim old @now <= result.0.time() and @now == result.0.time()
  claim @has_moves or result.0 is :press(_)

  // True answers lead to the press that was played, whichever note it's said to match.
  claim if (old witness).seen() is some((:press(press), role)) and press.time >= old @now {
    if role.is_in(score) { result == (Event.press(press), role) }
  }

  // And they lead to the move that was made.
  claim if (old witness).seen() is some((:move(move), _)) and move.time >= old @now {
    if @has_moves { result.0 == Event.move(move) }
  }

  // What it finds, and what it learns, depend only on the answers.
  claim every file: [u8] {
    if witness.tape(file) is some(rest) {
      (old witness).tape(file) is some(tape)
        and identical((self, result, rest), (old self).replay(score, tape))
    }
  }

  if @has_moves and @pedalling.find(@now, @is_mid_chord(), edit witness) is some(move) {
    @now = move.time
    return (:move(move), :extra)
  }

  (press, role) = @find_press(score, edit witness)
  (:press(press), role)
}

fn Model.is_mid_chord(self) -> Bool { @place.unplayed[0] != 0 }

fn Model.find_press(edit self, score: Score, edit witness: any Witness) -> (Press, Role) {
  proved require @is_for(score)
  claim @is_for(score) and @has_moves == old @has_moves
  claim result.1.is_in(score)
  claim old @now <= result.0.time and @now == result.0.time
  claim if (old witness).seen() is some((:press(press), role)) and press.time >= old @now {
    if role.is_in(score) { result == (press, role) }
  }

  claim every file: [u8] {
    if witness.tape(file) is some(rest) {
      (old witness).tape(file) is some(tape)
        and identical((self, result, rest), (old self).replay_press(score, tape))
    }
  }

  @list_reaches(score)
  is_extra = score.notes.is_empty() or @extra_odds[Int(@outlook())].decide(:is_extra, edit witness)
  @learn_what_followed(is_extra)
  if is_extra {
    extra = @extras.find(@now, edit witness)
    @now = extra.time
    return (extra, :extra)
  }

  (press, note) = @find_match(score, edit witness)
  (press, :note(note))
}

// Finds a press that's matched to a written note, and which note that is.
fn Model.find_match(edit self, score: Score, edit witness: any Witness) -> (Press, Size) {
  require not score.notes.is_empty()
  proved require @is_for(score) and @knows_reaches(score)
  claim @is_for(score)
  claim result.1 < score.notes.size and old @now <= result.0.time and @now == result.0.time
  claim if (old witness).seen() is some((:press(press), :note(note))) and press.time >= old @now {
    if note < score.notes.size { result == (press, note) }
  }

  claim every file: [u8] {
    if witness.tape(file) is some(rest) {
      (old witness).tape(file) is some(tape)
        and identical((self, result, rest), (old self).replay_match(score, tape))
    }
  }

  (reach, index) = @find_note(score, edit witness)
  note = score.notes[index]
  key = @find_key(note.key, edit witness)
  time = @timing.find(reach, note.voice, @now, edit witness)
  strength = @dynamics.find(score, index, edit witness)
  release = @articulation.find(score, index, time, @timing, edit witness)
  press = Press { time, key, strength, release }
  @learn_match(score, reach, index, press)
  (press, index)
}

inline fn Model.list_reaches(edit self, score: Score) {
  claim if @place.is_in(score) { @knows_reaches(score) }

  @reaches.clear()
  @place.each_reach(score, reach => @reaches.push(reach))
}

inline fn Model.learn_what_followed(edit self, is_extra: Bool) {
  if @last_note.take() is some(note) { @led_to_extra[note] = is_extra }
  @last_led_to_extra = false
}

inline fn Model.learn_match(edit self, score: Score, reach: Reach, index: Size, press: Press) {
  @extras.observe(press, score.notes[index].voice)
  @place = @place.after(score, reach, index)
  @last_note = index
  @last_led_to_extra = @led_to_extra[index]
  @now = press.time
}

fn Model.outlook(self) -> Outlook {
  if @extras.trill_delay(@now) is some(delay) {
    if @reaches.first() is some(reach) and @timing.rough_delay(reach, @now) < delay {
      return :note_comes_first
    }

    return if @extras.is_trilling { :trill_is_due } else { :trill_may_start }
  }

  if @last_led_to_extra { :ornament_before } else { :plain }
}

// Finds which written note was played, and the transition that led to it.
fn Model.find_note(edit self, score: Score, edit witness: any Witness) -> (Reach, Size) {
  require not score.notes.is_empty()
  proved require @place.is_in(score) and @knows_reaches(score)
  claim @place.allows(score, result.0) and result.0.notes.bits != 0
  claim result.0.transition is :leap or result.0.notes.contains(result.1)
  claim result.1 < score.notes.size
  claim witness.seen() == (old witness).seen()
  claim if witness.seen() is some((_, :note(note))) and note < score.notes.size { result.1 == note }
  claim every file: [u8] {
    if witness.tape(file) is some(rest) {
      (old witness).tape(file) is some(tape)
        and identical((self, result, rest), (old self).replay_note(score, tape))
    }
  }

  if @find_reach(edit witness) is some(reach) {
    return (reach, @find_in_chord(reach, edit witness))
  }

  here = score.chords[max(@place.chord, 0)]
  note = guess_at_leap(here).find(score.notes.size - 1, :note, edit witness)
  (leap_to_note(score, note), note)
}

// Finds the likeliest transition that reaches the note, or none if that takes a leap.
fn Model.find_reach(edit self, edit witness: any Witness) -> Reach? {
  claim if result is some(reach) {
    any listed in @reaches { identical(listed, reach) }
  }

  claim witness.seen() == (old witness).seen()
  claim if witness.seen() is some((_, :note(note))) and result is some(reach) {
    reach.notes.contains(note)
  }

  claim every file: [u8] {
    if witness.tape(file) is some(rest) {
      (old witness).tape(file) is some(tape)
        and identical((self, result, rest), (old self).replay_reach(0, tape))
    }
  }

  is_chord_done = @place.unplayed[0] == 0
  for at in 0..@reaches.size {
    invariant every file: [u8] {
      if witness.tape(file) is some(rest) {
        (old witness).tape(file) is some(tape)
          and identical((old self).replay_reach(0, tape), @replay_reach(at, rest))
      }
    }

    reach = @reaches[at]
    edit odds = @transition_odds[Int(reach.transition)][Int(is_chord_done)]
    if odds.decide(:note_among(reach.notes), edit witness) { return reach }
  }

  none
}

fn guess_at_leap(from: Chord) -> Guess { Guess { center: F64(from.first), spread: 200.0 } }

inline fn leap_to_note(score: Score, note: Size) -> Reach {
  place.leap_to(score, score.chord_of[note])
}

// Goes through the open notes from the top down. The top note has its own odds, as a tune often
// leads.
fn Model.find_in_chord(edit self, reach: Reach, edit witness: any Witness) -> Size {
  proved require reach.notes.bits != 0 and reach.notes.first < 1 << 48
  claim reach.notes.contains(result)
  claim witness.seen() == (old witness).seen()
  claim if witness.seen() is some((_, :note(note))) and reach.notes.contains(note) {
    result == note
  }

  claim every file: [u8] {
    if witness.tape(file) is some(rest) {
      (old witness).tape(file) is some(tape)
        and identical(
          (self, result, rest),
          (old self).replay_in_chord(reach.notes.first, reach.notes.bits, tape),
        )
    }
  }

  var open = copy reach.notes
  loop {
    decreases open.bits
    invariant witness.seen() == (old witness).seen()
    invariant if witness.seen() is some((_, :note(played))) and reach.notes.contains(played) {
      open.contains(played)
    }

    invariant open.first == reach.notes.first and open.bits != 0
    invariant every note: Size {
      if open.contains(note) { reach.notes.contains(note) }
    }

    invariant every file: [u8] {
      if witness.tape(file) is some(rest) {
        (old witness).tape(file) is some(tape)
          and identical(
            (old self).replay_in_chord(open.first, reach.notes.bits, tape),
            @replay_in_chord(open.first, open.bits, rest),
          )
      }
    }

    note = open.next() else panic("a reach has at least one note")
    if open.size() == 0 { return note }
    is_top = note == reach.notes.first
    edit odds = @order_odds[min(open.size(), @order_odds.size) - 1][Int(is_top)]
    if odds.decide(:note_among(NoteSet { first: note, bits: 1 }), edit witness) { return note }
  }
}

fn Model.find_key(edit self, written: KeyNumber, edit witness: any Witness) -> KeyNumber {
  claim witness.seen() == (old witness).seen()
  claim if witness.seen() is some((:press(press), _)) { result == press.key }
  claim every file: [u8] {
    if witness.tape(file) is some(rest) {
      (old witness).tape(file) is some(tape)
        and identical((self, result, rest), (old self).replay_key(written, tape))
    }
  }

  if @right_key_odds.decide(:key_is(written), edit witness) { return written }
  cues: Cues<0> = Cues { base: F64(written), hints: [] }
  @wrong_key.find(cues, max_key, :key, edit witness)
}
