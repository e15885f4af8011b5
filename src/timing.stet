// Predicts when a written note will be played, from a running tempo.
import ./learning { Average, Cues, Predictor }
import ./performance { Time }
import ./place { Reach }
import ./question { Witness }
import ./range_coder { Tape }
import ./score { Score, voice_count }
import ./tempo { Tempo }

// This stands in for the gap between chords until one has been heard. It assumes milliseconds, as
// the other starting values do, and any other unit is learned within a few notes.
const first_gap = 300.0

pub type Timing {
  steady: Tempo = Tempo(),
  pub readonly current: Tempo = Tempo(),

  // When the first note of the latest chord went down, and how far its notes lag that on average.
  chord_time: Time? = none,
  chord_lag: Average = Average {},
  lag_by_voice: [Average; voice_count] = [Average {}; voice_count],

  // A stretch is how much longer than the steady tempo a gap took, as a fraction. The list has the
  // one that led to each chord when it was last played, since a repeat tends to be shaped alike.
  last_stretches: (F64, F64) = (0.0, 0.0),
  stretch_by_chord: List<F64>,

  new_chord: Predictor<5> = Predictor.new([0.6, 0.0, 0.1, 0.3, 0.3], 0.08),
  same_chord: [Predictor<1>; 3] = [Predictor.new([0.3], 12.0); 3],  // by the notes left in it
  out_of_tempo: Predictor<0> = Predictor.new([], 0.7),
}

pub fn Timing.new(score: Score) -> Timing {
  Timing { stretch_by_chord: List.filled(score.chords.size, 0.0) }
}

pub spec fn Timing.chord_count(self) -> Int { @stretch_by_chord.size }

pub fn Timing.usual_gap(self) -> F64 {
  if @steady.is_known() { @steady.usual_gap() } else { first_gap }
}

// About how long after `now` the note that a transition leads to is due.
pub fn Timing.rough_delay(self, reach: Reach, now: Time) -> F64 {
  @current.time_for(reach.ticks) - @time_in_chord(now)
}

fn Timing.time_in_chord(self, now: Time) -> F64 { F64(now - (@chord_time else now)) }

// Finds when a note in `voice` was played, by way of `reach`. `now` is the time of the event
// before it, which may be a press or a pedal move.
pub fn Timing.find(
  edit self,
  reach: Reach,
  voice: u8,
  now: Time,
  edit witness: any Witness,
) -> Time {
  proved require reach.chord < @chord_count() and reach.notes.bits != 0
  claim @chord_count() == (old self).chord_count()
  claim result >= now
  claim witness.seen() == (old witness).seen()
  claim if witness.seen() is some((:press(press), _)) and press.time >= now { result == press.time }
  claim every file: [u8] {
    if witness.tape(file) is some(rest) {
      (old witness).tape(file) is some(tape)
        and identical((self, result, rest), (old self).replay(reach, voice, now, tape))
    }
  }

  most = Int.max_value() - now
  delay = match @forecast(reach, voice, now) {
    :same_chord(left, cues) => @same_chord[left].find(cues, most, :delay_after(now), edit witness)
    :out_of_tempo(cues) => @out_of_tempo.find(cues, most, :delay_after(now), edit witness)
    :new_chord(cues) => @new_chord.find(cues, most, :delay_after(now), edit witness)
  }

  @learn(reach, voice, now + delay)
  now + delay
}

pub spec fn Timing.replay(
  self,
  reach: Reach,
  voice: u8,
  now: Time,
  tape: Tape,
) -> (Timing, Time, Tape) {
  opaque

  require now <= Int.max_value()
  claim now <= result.1 <= Int.max_value()

  most = Int.max_value() - now
  var after = self, delay = 0, rest = tape
  match @forecast(reach, voice, now) {
    :same_chord(left, cues) =>
      (after.same_chord[left], delay, rest) = @same_chord[left].replay(cues, most, tape)
    :out_of_tempo(cues) =>
      (after.out_of_tempo, delay, rest) = @out_of_tempo.replay(cues, most, tape)
    :new_chord(cues) => (after.new_chord, delay, rest) = @new_chord.replay(cues, most, tape)
  }

  (after.having_learned(reach, voice, now + delay), now + delay, rest)
}

// A spec function can't itself make an edit that might panic.
fn Timing.having_learned(take self, reach: Reach, voice: u8, time: Time) -> Timing {
  @learn(reach, voice, time)
  self
}

// Which of the predictors suits a note, and what to tell it.
type Forecast = same_chord(NotesLeft, Cues<1>) | out_of_tempo(Cues<0>) | new_chord(Cues<5>)

// How many of a chord's notes are still to come, where 2 stands for any more as well.
type NotesLeft = Int where 0 <= it <= 2

inline fn Timing.forecast(self, reach: Reach, voice: u8, now: Time) -> Forecast {
  usual_gap = @usual_gap()
  elapsed = @time_in_chord(now)

  if reach.transition is :same_chord {
    cues = Cues { base: 0.0, hints: [max(@lag_by_voice[voice].value - elapsed, 0.0)] }
    return :same_chord(min(reach.notes.size(), 3) - 1, cues)
  }

  if reach.transition is :late | :leap or not @steady.is_known() {
    base = if reach.transition is :late { 0.0 } else { usual_gap }
    return :out_of_tempo(Cues { base, hints: [], scale: usual_gap })
  }

  gap = @steady.time_for(reach.ticks)
  hints = [
    @current.time_for(reach.ticks) - gap,
    gap * @last_stretches.0,
    gap * @last_stretches.1,
    gap * @stretch_by_chord[reach.chord],
    @chord_lag.value,
  ]

  :new_chord(Cues { base: gap - elapsed, hints, scale: (gap + usual_gap) / 2.0 })
}

inline fn Timing.learn(edit self, reach: Reach, voice: u8, time: Time) {
  if reach.transition.changes_chord { @begin_chord(reach, time) }
  if reach.transition is not :late and @chord_time is some(began) {
    lag = min(F64(time - began), @usual_gap())
    @chord_lag.add(lag, 16.0)
    if reach.transition is :same_chord or reach.notes.size() > 1 {
      @lag_by_voice[voice].add(lag, 24.0)
    }
  }
}

inline fn Timing.begin_chord(edit self, reach: Reach, time: Time) {
  if @chord_time is some(began) {
    gap = F64(time - began)
    expected = @steady.time_for(reach.ticks)
    if expected > 0.0 {
      stretch = min(gap / expected - 1.0, 1.0)
      @last_stretches = (stretch, @last_stretches.0)
      @stretch_by_chord[reach.chord] = stretch
    }

    @steady.observe(reach.ticks, gap, 16.0)
    @current.observe(reach.ticks, gap, 3.0)
  }

  @chord_time = time
  @chord_lag = Average {}
}
