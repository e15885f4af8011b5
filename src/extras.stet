// Predicts the presses that match no written note: trills, brushed keys and anything improvised.
import ./learning { Average, Cues, Odds, Predictor }
import ./performance { KeyNumber, Press, Time, max_key, max_strength }
import ./question { Witness }
import ./range_coder { Tape }

const middle_c = Press { time: 0, key: 60, strength: 64, release: 100 }

// Each holds what's learned about one kind of extra.
type Predictors {
  delay: Predictor<1> = Predictor.new([0.3], 40.0),
  strength: Predictor<1> = Predictor.new([0.5], 10.0),
  hold: Predictor<1> = Predictor.new([0.5], 40.0),
  usual_gap: Average = Average {},
  usual_hold: Average = Average {},
}

pub type Extras {
  // The latest extra, and the recent press that was nearest to it in pitch. A trill goes back to
  // that one's key.
  last: Press = middle_c,
  partner: Press = middle_c,
  pub readonly is_trilling: Bool = false,
  is_latest_press: Bool = false,

  latest_by_voice: Map<u8, Press> = Map(),
  ornamented_voice: u8? = none,

  goes_back: [Odds; 2] = [Odds(0.3), Odds(0.85)],        // by is_trilling
  key: [Predictor<0>; 2] = [Predictor.new([], 5.0); 2],  // by is_latest_press
  predictors: [Predictors; 2] = [Predictors {}; 2],      // by is_trilling
}

pub fn Extras.new() -> Extras { Extras {} }

pub spec fn Extras.is_sound(self) -> Bool {
  if @ornamented_voice is some(voice) { @latest_by_voice.has(voice) } else { true }
}

// Tells it of a press that was matched to a written note.
pub fn Extras.observe(edit self, press: Press, voice: u8) {
  @latest_by_voice[voice] = press
  @is_latest_press = false
  if @ornamented_voice is none { @ornamented_voice = voice }
}

// How long after `now` a trill's next note is due, or none if it's too late for one.
pub fn Extras.trill_delay(self, now: Time) -> F64? {
  pulse = F64(@last.time - @partner.time)
  delay = pulse - F64(now - @last.time)
  if delay > -pulse / 2.0 { delay } else { none }
}

// Finds an extra press. `now` is the time of the event before it, which may be a press or a pedal
// move.
pub fn Extras.find(edit self, now: Time, edit witness: any Witness) -> Press {
  proved require @is_sound()
  claim @is_sound()
  claim result.time >= now
  claim witness.seen() == (old witness).seen()
  claim if witness.seen() is some((:press(press), _)) and press.time >= now { result == press }
  claim every file: [u8] {
    if witness.tape(file) is some(rest) {
      (old witness).tape(file) is some(tape)
        and identical((self, result, rest), (old self).replay(now, tape))
    }
  }

  key = @find_key(now, edit witness)
  forecast = @forecast(key, now)
  edit kind = @predictors[Int(@is_trilling)]
  time =
    now + kind.delay.find(forecast.delay, Int.max_value() - now, :delay_after(now), edit witness)
  strength = kind.strength.find(forecast.strength, max_strength, :strength, edit witness)
  hold = kind.hold.find(forecast.hold, Int.max_value() - time, :hold, edit witness)
  press = Press { time, key, strength, release: time + hold }
  @learn(forecast, now, press)
  press
}

pub spec fn Extras.replay(self, now: Time, tape: Tape) -> (Extras, Press, Tape) {
  opaque

  require now <= Int.max_value()
  claim result.1.time >= now

  (keyed, key, at_delay) = @replay_key(now, tape)
  var after = keyed
  forecast = after.forecast(key, now)
  kind = after.predictors[Int(after.is_trilling)]
  (delays, delay, at_strength) = kind.delay.replay(forecast.delay, Int.max_value() - now, at_delay)
  time = now + delay
  (strengths, strength, at_hold) =
    kind.strength.replay(forecast.strength, max_strength, at_strength)
  (holds, hold, rest) = kind.hold.replay(forecast.hold, Int.max_value() - time, at_hold)
  after.predictors[Int(after.is_trilling)] = Predictors {
    ..kind,
    delay: delays,
    strength: strengths,
    hold: holds,
  }

  press = Press { time, key, strength, release: time + hold }
  after.learn(forecast, now, press)
  (after, press, rest)
}

// Finds whether a trill goes on, and on which key the extra is.
fn Extras.find_key(edit self, now: Time, edit witness: any Witness) -> KeyNumber {
  proved require @is_sound()
  claim @is_sound()
  claim witness.seen() == (old witness).seen()
  claim if witness.seen() is some((:press(press), _)) { result == press.key }
  claim every file: [u8] {
    if witness.tape(file) is some(rest) {
      (old witness).tape(file) is some(tape)
        and identical((self, result, rest), (old self).replay_key(now, tape))
    }
  }

  @is_trilling = @trill_delay(now) is not none
    and @goes_back[Int(@is_trilling)].decide(:key_is(@partner.key), edit witness)
  if @is_trilling { return @partner.key }
  cues = @key_cues()
  @key[Int(@is_latest_press)].find(cues, max_key, :key, edit witness)
}

spec fn Extras.replay_key(self, now: Time, tape: Tape) -> (Extras, KeyNumber, Tape) {
  opaque

  claim 0 <= result.1 <= max_key

  var after = Extras { ..self, is_trilling: false }, rest = tape
  if @trill_delay(now) is not none {
    was_trilling = Int(@is_trilling)
    (after.goes_back[was_trilling], after.is_trilling, rest) = @goes_back[was_trilling].replay(tape)
  }

  if after.is_trilling { return (after, @partner.key, rest) }
  (keys, key, last) = @key[Int(@is_latest_press)].replay(after.key_cues(), max_key, rest)
  after.key[Int(@is_latest_press)] = keys
  (after, key, last)
}

// What's known of an extra once its key is. `like` is the press that it should resemble, and
// `elapsed` is how much of a trill's pulse has gone by.
type Forecast { like: Press, elapsed: F64, delay: Cues<1>, strength: Cues<1>, hold: Cues<1> }

fn Extras.forecast(edit self, key: KeyNumber, now: Time) -> Forecast {
  like = if @is_trilling { @partner } else { @attach_to_nearest(key) }

  // A trill keeps its own pulse, whatever the other hand plays in between.
  kind = @predictors[Int(@is_trilling)]
  elapsed = if @is_trilling { F64(now - @last.time) } else { 0.0 }
  usual_delay = kind.usual_gap.value - elapsed
  pulse_hint = if @is_trilling and @trill_delay(now) is some(due) { due - usual_delay } else { 0.0 }
  Forecast {
    like,
    elapsed,
    delay: Cues { base: usual_delay, hints: [pulse_hint] },
    strength: Cues { base: F64(like.strength), hints: [F64(@last.strength - like.strength)] },
    hold: Cues { base: kind.usual_hold.value, hints: [F64(like.hold()) - kind.usual_hold.value] },
  }
}

fn Extras.learn(edit self, forecast: Forecast, now: Time, press: Press) {
  edit kind = @predictors[Int(@is_trilling)]
  kind.usual_gap.add_duration(forecast.elapsed + F64(press.time - now))
  kind.usual_hold.add_duration(F64(press.hold()))
  @partner = if @is_trilling { @last } else { forecast.like }
  @last = press
  @is_latest_press = true
}

// A run of extras goes on from the last of them. A new one is likely to be in the same voice as
// the last one was.
fn Extras.key_cues(self) -> Cues<0> {
  var near = @last.key
  if not @is_latest_press and @ornamented_voice is some(voice) {
    near = @latest_by_voice[voice].key
  }

  Cues { base: F64(near), hints: [] }
}

// Returns the recent press that's nearest to `key`, and takes its voice to be the ornamented one.
fn Extras.attach_to_nearest(edit self, key: KeyNumber) -> Press {
  claim if (old self).is_sound() { @is_sound() }

  var nearest = @last
  var distance = if @is_latest_press { (@last.key - key).abs() } else { max_key + 1 }
  for voice, press in @latest_by_voice {
    if (press.key - key).abs() >= distance { continue }
    nearest = press
    distance = (press.key - key).abs()
    @ornamented_voice = voice
  }

  nearest
}
