// Predicts how hard a written note is struck and how long it's held, from its voice's recent notes.
import ./learning { Average, Cues, Predictor }
import ./performance { Strength, Time, max_strength }
import ./question { Witness }
import ./range_coder { Tape }
import ./score { Note, Score, Ticks, voice_count }
import ./timing { Timing }

// An accent is how much stronger a note was than its voice's level at the time.
type VoiceDynamics {
  level: Average = Average {},
  accents: (F64, F64) = (0.0, 0.0),
  last: Note? = none,
}

pub type Dynamics {
  voices: List<VoiceDynamics>,
  accent_by_note: List<F64>,  // when each was last played
  last_strength: F64 = 64.0,  // in any voice
  last_accent: F64 = 0.0,
  predictor: Predictor<6> = Predictor.new([0.1, 0.1, 0.25, 0.3, 0.3, 0.1], 7.0),
}

pub fn Dynamics.new(score: Score) -> Dynamics {
  Dynamics {
    voices: List.filled(voice_count, VoiceDynamics {}),
    accent_by_note: List.filled(score.notes.size, 0.0),
  }
}

pub spec fn Dynamics.is_for(self, score: Score) -> Bool {
  @voices.size == voice_count and @accent_by_note.size == score.notes.size
}

pub fn Dynamics.find(edit self, score: Score, index: Size, edit witness: any Witness) -> Strength {
  proved require @is_for(score) and index < score.notes.size
  claim @is_for(score)
  claim witness.seen() == (old witness).seen()
  claim if witness.seen() is some((:press(press), _)) { result == press.strength }
  claim every file: [u8] {
    if witness.tape(file) is some(rest) {
      (old witness).tape(file) is some(tape)
        and identical((self, result, rest), (old self).replay(score, index, tape))
    }
  }

  cues = @cues(score, index)
  strength = @predictor.find(cues, max_strength, :strength, edit witness)
  @learn(score, index, cues.base, strength)
  strength
}

pub spec fn Dynamics.replay(
  self,
  score: Score,
  index: Size,
  tape: Tape,
) -> (Dynamics, Strength, Tape) {
  opaque

  claim 0 <= result.1 <= max_strength

  cues = @cues(score, index)
  (predictor, strength, rest) = @predictor.replay(cues, max_strength, tape)
  after = Dynamics { ..self, predictor }.having_learned(score, index, cues.base, strength)
  (after, strength, rest)
}

// A spec function can't itself make an edit that might panic.
fn Dynamics.having_learned(
  take self,
  score: Score,
  index: Size,
  level: F64,
  strength: Strength,
) -> Dynamics {
  @learn(score, index, level, strength)
  self
}

fn Dynamics.cues(self, score: Score, index: Size) -> Cues<6> {
  note = score.notes[index]
  voice = @voices[note.voice]
  level = if voice.last is none { @last_strength } else { voice.level.value }

  // Players tend to lean on higher notes and on longer ones.
  last = voice.last else note
  rise = F64((note.key - last.key).clamp(-12, 12))
  lengthening = 8.0 * F64((note.length - last.length).sign())
  hints = [
    voice.accents.0,
    voice.accents.1,
    @last_accent,
    @accent_by_note[index],
    rise,
    lengthening,
  ]

  Cues { base: level, hints }
}

fn Dynamics.learn(edit self, score: Score, index: Size, level: F64, strength: Strength) {
  note = score.notes[index]
  edit voice = @voices[note.voice]
  accent = if voice.last is none { 0.0 } else { F64(strength) - level }
  voice.level.add(F64(strength), 6.0)
  voice.accents = (accent, voice.accents.0)
  voice.last = note
  @accent_by_note[index] = accent
  @last_strength = F64(strength)
  @last_accent = accent
}

// A note's legato is the time that it's held, over its written length at the current tempo.
type VoiceLegato { usual: Average = Average { value: 0.8, count: 1.0 }, last_surprise: F64 = 0.0 }

// A key that's left down for longer than this says nothing more about the next one.
const max_legato = 4.0

pub type Articulation {
  voices: List<VoiceLegato>,

  // One voice may have its eighths joined and its quarters detached.
  legato_by_length: Map<(u8, Ticks), Average> = Map(),
  surprise_by_note: List<F64>,  // when each was last played
  last: (Note, Time)? = none,   // with its release
  predictor: Predictor<4> = Predictor.new([0.2, 0.1, 0.3, 0.4], 0.15),
}

pub fn Articulation.new(score: Score) -> Articulation {
  Articulation {
    voices: List.filled(voice_count, VoiceLegato {}),
    surprise_by_note: List.filled(score.notes.size, 0.0),
  }
}

pub spec fn Articulation.is_for(self, score: Score) -> Bool {
  @voices.size == voice_count and @surprise_by_note.size == score.notes.size
}

// Finds the release of a note that was pressed at `time`.
pub fn Articulation.find(
  edit self,
  score: Score,
  index: Size,
  time: Time,
  timing: Timing,
  edit witness: any Witness,
) -> Time {
  proved require @is_for(score) and index < score.notes.size
  claim @is_for(score)
  claim result >= time
  claim witness.seen() == (old witness).seen()
  claim if witness.seen() is some((:press(press), _)) and press.time == time {
    result == press.release
  }

  claim every file: [u8] {
    if witness.tape(file) is some(rest) {
      (old witness).tape(file) is some(tape)
        and identical((self, result, rest), (old self).replay(score, index, time, timing, tape))
    }
  }

  cues = @cues(score, index, time, timing)
  hold = @predictor.find(cues, Int.max_value() - time, :hold, edit witness)
  @learn(score, index, time, hold, timing)
  time + hold
}

pub spec fn Articulation.replay(
  self,
  score: Score,
  index: Size,
  time: Time,
  timing: Timing,
  tape: Tape,
) -> (Articulation, Time, Tape) {
  opaque

  require time <= Int.max_value()
  claim time <= result.1 <= Int.max_value()

  cues = @cues(score, index, time, timing)
  (predictor, hold, rest) = @predictor.replay(cues, Int.max_value() - time, tape)
  after = Articulation { ..self, predictor }.having_learned(score, index, time, hold, timing)
  (after, time + hold, rest)
}

fn Articulation.having_learned(
  take self,
  score: Score,
  index: Size,
  time: Time,
  hold: Time,
  timing: Timing,
) -> Articulation {
  @learn(score, index, time, hold, timing)
  self
}

// A grace note has no written length, so it's measured against the usual gap.
fn length_in_tempo(note: Note, timing: Timing) -> F64 {
  in_tempo = timing.current.time_for(F64(note.length))
  if in_tempo > 0.0 { in_tempo } else { timing.usual_gap() }
}

fn Articulation.cues(self, score: Score, index: Size, time: Time, timing: Timing) -> Cues<4> {
  note = score.notes[index]
  voice = @voices[note.voice]
  habit = @legato_by_length.get((note.voice, note.length)) else voice.usual
  length = length_in_tempo(note, timing)
  base = length * habit.value

  // The keys of a chord tend to come up together.
  var to_shared_release = 0.0
  if @last is some((other, release)) and other.start == note.start and other.length == note.length {
    to_shared_release = F64(release - time) - base
  }

  hints = [
    length * voice.usual.value - base,
    length * voice.last_surprise,
    length * @surprise_by_note[index],
    to_shared_release,
  ]

  Cues { base, hints, scale: base + timing.usual_gap() / 4.0 }
}

fn Articulation.learn(
  edit self,
  score: Score,
  index: Size,
  time: Time,
  hold: Time,
  timing: Timing,
) {
  note = score.notes[index]
  edit voice = @voices[note.voice]
  edit habit = @legato_by_length.get_or_insert((note.voice, note.length), Average {
    value: voice.usual.value,
    count: 1.0,
  })

  if timing.current.is_known() {
    legato = min(F64(hold) / length_in_tempo(note, timing), max_legato)
    voice.last_surprise = legato - habit.value
    @surprise_by_note[index] = voice.last_surprise
    voice.usual.add(legato, 16.0)
    habit.add(legato, 16.0)
  }

  @last = (note, time + hold)
}
