// Predicts pedal moves: whether one comes next, and then its pedal, its depth and its time.
//
// A score says nothing of the pedals, so it goes by the player's habits. The same questions suit a
// pedal that's just down or up, whose every move is a turn, and one that reports as it travels.
import ./learning { Average, Cues, Odds, Predictor }
import ./performance { Depth, Pedal, PedalMove, Time, max_depth }
import ./question { Witness }
import ./range_coder { Tape }

// Which way a move goes, and whether the pedal's last one went that way too. The figures are
// starting values. A move that repeats a depth counts as going up.
table Stroke | is_down: Bool | is_turn: Bool | first_gap: F64 | first_error: F64 {
  turn_down  | true          | true          | 150.0          | 50.0
  turn_up    | false         | true          | 1000.0         | 80.0
  on_down    | true          | false         | 10.0           | 2.0
  on_up      | false         | false         | 10.0           | 2.0
}

table stroke_of(was_down: Bool, is_down: Bool) -> Stroke {
  false | true  => :turn_down
  true  | false => :turn_up
  true  | true  => :on_down
  false | false => :on_up
}

// Where a pedal's last move left it, and the chance that its next goes down.
table Stance | down_share: F64 {
  up         | 0.97
  nearly_up  | 0.3
  rising     | 0.1
  sinking    | 0.7
  deep       | 0.3
  down       | 0.03
}

// How long it is since the last move, and the chance that another comes before the next press.
table Wait   | move_share: F64 {
  none_since | 0.5  // no press has come since
  in_travel  | 0.5
  early      | 0.1
  soon       | 0.2
  due        | 0.4
  overdue    | 0.2
}

// What's learned about one kind of stroke of one pedal.
type Habit {
  last_depth: Depth,
  is_as_expected: Odds,
  depth: Predictor<2> = Predictor.new([0.0, 0.3], 8.0),

  // A gap is from the pedal's last move, and a delay is from the last event of any kind. Each pair
  // is by whether that event was later than that move.
  usual_gap: Average,
  usual_delay: [Average; 2],
  delay: [Predictor<1>; 2],
}

fn Habit.new(stroke: Stroke) -> Habit {
  Habit {
    last_depth: if stroke.is_down { max_depth } else { 0 },
    is_as_expected: Odds(if stroke.is_turn { 0.7 } else { 0.3 }),
    usual_gap: Average { value: stroke.first_gap },
    usual_delay: [Average { value: min(stroke.first_gap, 100.0) }; 2],
    delay: [Predictor.new([if stroke.is_turn { 0.2 } else { 1.0 }], stroke.first_error); 2],
  }
}

// What's known of one pedal.
type Foot {
  time: Time = 0,
  depth: Depth = 0,
  steps: (F64, F64) = (0.0, 0.0),  // how far its last move and the one before it went
  is_going_down: Bool = false,

  goes_down: [Odds; Stance.all.size] = first_down_odds(),
  habits: [Habit; Stroke.all.size] = first_habits(),
}

fn first_down_odds() -> [Odds; Stance.all.size] {
  var odds = [Odds(0.5); Stance.all.size]
  for stance in Stance.all { odds[Int(stance)] = Odds(stance.down_share) }
  odds
}

fn first_habits() -> [Habit; Stroke.all.size] {
  var habits = [Habit(:turn_down); Stroke.all.size]
  for stroke in Stroke.all { habits[Int(stroke)] = Habit(stroke) }
  habits
}

pub type Pedalling {
  feet: [Foot; Pedal.all.size] = [Foot {}; Pedal.all.size],
  last_pedal: Pedal = :sustain,
  is_latest_event: Bool = false,

  // By the stance of the last pedal, by the wait, and by whether a chord has been left unfinished.
  move_odds: [[[Odds; 2]; Wait.all.size]; Stance.all.size] = [first_move_odds(); Stance.all.size],
  is_sustain: [Odds; Pedal.all.size] = [Odds(0.9), Odds(0.5), Odds(0.5)],  // by the last pedal
  is_soft: [Odds; Pedal.all.size] = [Odds(0.7), Odds(0.2), Odds(0.9)],
}

fn first_move_odds() -> [[Odds; 2]; Wait.all.size] {
  var odds = [[Odds(0.5); 2]; Wait.all.size]
  for wait in Wait.all { odds[Int(wait)] = [Odds(wait.move_share); 2] }
  odds
}

pub fn Pedalling.new() -> Pedalling { Pedalling {} }

// Finds the next event if it's a move, given the time of the event before it.
pub fn Pedalling.find(
  edit self,
  now: Time,
  is_mid_chord: Bool,
  edit witness: any Witness,
) -> PedalMove? {
  claim if result is some(move) { move.time >= now }
  claim witness.seen() == (old witness).seen()
  claim if witness.seen() is some((:press(_), _)) { result is none }
  claim if witness.seen() is some((:move(move), _)) and move.time >= now { result == move }
  claim every file: [u8] {
    if witness.tape(file) is some(rest) {
      (old witness).tape(file) is some(tape)
        and identical((self, result, rest), (old self).replay(now, is_mid_chord, tape))
    }
  }

  (stance, wait) = @outlook(now)
  @is_latest_event =
    @move_odds[Int(stance)][Int(wait)][Int(is_mid_chord)].decide(:is_move, edit witness)
  if not @is_latest_event { return none }

  pedal = @find_pedal(edit witness)
  (time, depth) = @feet[Int(pedal)].find(now, edit witness)
  @last_pedal = pedal
  PedalMove { time, pedal, depth }
}

pub spec fn Pedalling.replay(
  self,
  now: Time,
  is_mid_chord: Bool,
  tape: Tape,
) -> (Pedalling, PedalMove?, Tape) {
  opaque

  require now <= Int.max_value()
  claim if result.1 is some(move) { move.time >= now }

  (stance, wait) = @outlook(now)
  (odds, is_move, at_pedal) = @move_odds[Int(stance)][Int(wait)][Int(is_mid_chord)].replay(tape)
  var asked = Pedalling { ..self, is_latest_event: is_move }
  asked.move_odds[Int(stance)][Int(wait)][Int(is_mid_chord)] = odds
  if not is_move { return (asked, none, at_pedal) }

  (chosen, pedal, at_foot) = asked.replay_pedal(at_pedal)
  (foot, (time, depth), rest) = chosen.feet[Int(pedal)].replay(now, at_foot)
  var after = Pedalling { ..chosen, last_pedal: pedal }
  after.feet[Int(pedal)] = foot
  (after, PedalMove { time, pedal, depth }, rest)
}

fn Pedalling.outlook(self, now: Time) -> (Stance, Wait) {
  foot = @feet[Int(@last_pedal)]
  (foot.stance(), if @is_latest_event { :none_since } else { foot.wait(now) })
}

fn Pedalling.find_pedal(edit self, edit witness: any Witness) -> Pedal {
  claim witness.seen() == (old witness).seen()
  claim if witness.seen() is some((:move(move), _)) { result == move.pedal }
  claim every file: [u8] {
    if witness.tape(file) is some(rest) {
      (old witness).tape(file) is some(tape)
        and identical((self, result, rest), (old self).replay_pedal(tape))
    }
  }

  last = Int(@last_pedal)
  if @is_sustain[last].decide(:pedal_is(:sustain), edit witness) { return :sustain }
  if @is_soft[last].decide(:pedal_is(:soft), edit witness) { :soft } else { :sostenuto }
}

spec fn Pedalling.replay_pedal(self, tape: Tape) -> (Pedalling, Pedal, Tape) {
  opaque

  last = Int(@last_pedal)
  var after = self, is_this = false, rest = tape
  (after.is_sustain[last], is_this, rest) = @is_sustain[last].replay(tape)
  if is_this { return (after, :sustain, rest) }
  (after.is_soft[last], is_this, rest) = @is_soft[last].replay(rest)
  (after, if is_this { :soft } else { :sostenuto }, rest)
}

fn Foot.stance(self) -> Stance {
  if @depth == 0 { return :up }
  if @depth == max_depth { return :down }
  if @is_going_down {
    if @depth < 96 { :sinking } else { :deep }
  } else {
    if @depth < 24 { :nearly_up } else { :rising }
  }
}

fn Foot.wait(self, now: Time) -> Wait {
  elapsed = F64(now - @time)
  if elapsed <= 2.0 * @gap_before(@is_going_down) { return :in_travel }
  share = elapsed / @gap_before(not @is_going_down)
  if share < 0.5 {
    :early
  } else if share < 0.85 {
    :soon
  } else if share < 1.5 {
    :due
  } else {
    :overdue
  }
}

// How long it usually waits before a move that goes down, or one that goes up.
fn Foot.gap_before(self, is_down: Bool) -> F64 {
  @habits[Int(stroke_of(@is_going_down, is_down))].usual_gap.value
}

// Finds the time and the depth of a move of this pedal.
fn Foot.find(edit self, now: Time, edit witness: any Witness) -> (Time, Depth) {
  claim result.0 >= now
  claim witness.seen() == (old witness).seen()
  claim if witness.seen() is some((:move(move), _)) and move.time >= now {
    result == (move.time, move.depth)
  }

  claim every file: [u8] {
    if witness.tape(file) is some(rest) {
      (old witness).tape(file) is some(tape)
        and identical((self, result, rest), (old self).replay(now, tape))
    }
  }

  is_down = @goes_down[Int(@stance())].decide(:at_least(:depth, @depth + 1), edit witness)
  stroke = stroke_of(@is_going_down, is_down)
  forecast = @forecast(stroke, now)
  (delay, depth) = @habits[Int(stroke)].find(forecast, now, edit witness)
  @learn(stroke, forecast, now, now + delay, depth)
  (now + delay, depth)
}

spec fn Foot.replay(self, now: Time, tape: Tape) -> (Foot, (Time, Depth), Tape) {
  opaque

  require now <= Int.max_value()
  claim now <= result.1.0 <= Int.max_value() and 0 <= result.1.1 <= max_depth

  (odds, is_down, at_habit) = @goes_down[Int(@stance())].replay(tape)
  var after = self
  after.goes_down[Int(@stance())] = odds
  stroke = stroke_of(@is_going_down, is_down)
  forecast = after.forecast(stroke, now)
  (habit, (delay, depth), rest) = @habits[Int(stroke)].replay(forecast, now, at_habit)
  after.habits[Int(stroke)] = habit
  after.learn(stroke, forecast, now, now + delay, depth)
  (after, (now + delay, depth), rest)
}

// What's known of a move once its stroke is.
type Forecast { expected: Depth, depth: Cues<2>, is_interrupted: Bool, delay: Cues<1> }

fn Foot.forecast(self, stroke: Stroke, now: Time) -> Forecast {
  habit = @habits[Int(stroke)]

  // A turn goes where the last such turn went, and a pedal in travel keeps its speed.
  ahead = if stroke.is_turn { F64(habit.last_depth) } else { F64(@depth) + @steps.0 }
  expected = ahead.to_int_clamped(0, max_depth)
  hints = if stroke.is_turn { [0.0, 0.0] } else { [@steps.0, @steps.0 - @steps.1] }

  is_interrupted = now > @time
  usual_delay = habit.usual_delay[Int(is_interrupted)].value
  due = max(habit.usual_gap.value - F64(now - @time), 0.0)
  Forecast {
    expected,
    depth: Cues { base: F64(expected), hints },
    is_interrupted,
    delay: Cues { base: usual_delay, hints: [due - usual_delay] },
  }
}

fn Foot.learn(edit self, stroke: Stroke, forecast: Forecast, now: Time, time: Time, depth: Depth) {
  edit habit = @habits[Int(stroke)]
  habit.last_depth = depth
  habit.usual_gap.add_duration(F64(time - @time))
  habit.usual_delay[Int(forecast.is_interrupted)].add_duration(F64(time - now))
  @steps = (F64(depth - @depth), if stroke.is_turn { 0.0 } else { @steps.0 })
  @time = time
  @depth = depth
  @is_going_down = stroke.is_down
}

// Finds how long after `now` a move comes, and its depth.
fn Habit.find(
  edit self,
  forecast: Forecast,
  now: Time,
  edit witness: any Witness,
) -> (Time, Depth) {
  claim now + result.0 <= Int.max_value()
  claim witness.seen() == (old witness).seen()
  claim if witness.seen() is some((:move(move), _)) and move.time >= now {
    result == (move.time - now, move.depth)
  }

  claim every file: [u8] {
    if witness.tape(file) is some(rest) {
      (old witness).tape(file) is some(tape)
        and identical((self, result, rest), (old self).replay(forecast, now, tape))
    }
  }

  most = Int.max_value() - now
  delay =
    @delay[Int(forecast.is_interrupted)].find(forecast.delay, most, :delay_after(now), edit witness)
  if @is_as_expected.decide(:depth_is(forecast.expected), edit witness) {
    return (delay, forecast.expected)
  }

  (delay, @depth.find(forecast.depth, max_depth, :depth, edit witness))
}

spec fn Habit.replay(
  self,
  forecast: Forecast,
  now: Time,
  tape: Tape,
) -> (Habit, (Time, Depth), Tape) {
  opaque

  require now <= Int.max_value()
  claim 0 <= result.1.0 <= Int.max_value() - now and 0 <= result.1.1 <= max_depth

  (delays, delay, at_depth) =
    @delay[Int(forecast.is_interrupted)].replay(forecast.delay, Int.max_value() - now, tape)
  (is_as_expected, is_expected, at_other) = @is_as_expected.replay(at_depth)
  var after = Habit { ..self, is_as_expected }
  after.delay[Int(forecast.is_interrupted)] = delays
  if is_expected { return (after, (delay, forecast.expected), at_other) }
  (depths, depth, rest) = @depth.replay(forecast.depth, max_depth, at_other)
  (Habit { ..after, depth: depths }, (delay, depth), rest)
}
