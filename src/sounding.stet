// Works out when each note stops sounding, for players that know only presses. It's given a
// performance a piece at a time, and gives out each press once its end is beyond doubt.
import ./excerpt { Start }
import ./performance { Event, PedalMove, Press, Time, max_key, presses_of }

const down_depth = 64

// The sound that a press makes. `damped` is when a pedal stopped holding it or its key was struck
// again, once that's known. It may be before the release.
type Sound { press: Press, damped: Time? = none }

type Key {
  down_until: Time = 0,
  is_caught: Bool = false,  // by the sostenuto pedal
  ringing: Int? = none,     // which press from the start on it's sounding, if it's yet to be damped
}

pub type Sounding {
  pub readonly start: Start,  // of the presses to give out
  now: Time = 0,              // of the latest event. More may come with the same time.
  latest: Time = 0,           // of any time or release
  is_sustain_down: Bool = false,
  is_sostenuto_down: Bool = false,
  was_sostenuto_down: Bool = false,  // before `now`
  keys: [Key; max_key + 1] = [Key {}; max_key + 1],
  waiting: Deque<Sound> = Deque(),
  given_out: Int = 0,
}

pub fn Sounding.new(start: Start = :at(0)) -> Sounding {
  claim result.start == start and result.held_back().is_empty()

  Sounding { start }
}

// The presses that it has heard, and has yet to give out.
pub spec fn Sounding.held_back(self) -> [Press] { @waiting.items().map(sound => sound.press) }

// Takes the next events, in time order, and returns the next presses whose ends are known. It has
// to hear those before the start too, since they bear on when later notes end.
pub fn Sounding.hear(edit self, events: [Event], is_last: Bool) -> List<Press> {
  // No press is lost, nothing but a release is changed, and no note ends before its key came up.
  spec played = (old self).held_back() + presses_from(old @start, events)
  claim @start == old @start
  claim result.size <= played.size and @held_back() == played[result.size..]
  claim every at, press in result { lengthens(press, played[at]) }
  claim if is_last { @held_back().is_empty() }

  for at, event in events {
    invariant @held_back() == (old self).held_back() + presses_from(@start, events[..at])

    if event.time() > @now {
      @settle(until: event.time())
      @now = event.time()
    }

    @latest = max(@latest, @now)
    match event {
      :press(press) => @strike(press)
      :move(move) => @move_pedal(move)
    }
  }

  if is_last { @settle(until: none) }
  @give_out(is_last)
}

spec fn presses_from(start: Start, events: [Event]) -> [Press] {
  presses_of(events).filter(press => start is :at(time) and press.time >= time)
}

spec fn lengthens(heard: Press, played: Press) -> Bool {
  heard.time == played.time
    and heard.key == played.key
    and heard.strength == played.strength
    and heard.release >= played.release
}

fn Sounding.strike(edit self, press: Press) {
  claim @held_back()
    == (old self).held_back() + if @start.includes(press.time) { [press] } else { [] }

  edit key = @keys[press.key]
  key.down_until = max(key.down_until, press.release)
  @latest = max(@latest, press.release)

  // An earlier note isn't played, so however long it's held, nothing should wait for its end.
  if not @start.includes(press.time) { return }
  if key.ringing is some(number) { @waiting[number - @given_out].damped = press.time }
  key.ringing = @given_out + @waiting.size
  @waiting.push_back(Sound { press })
}

fn Sounding.move_pedal(edit self, move: PedalMove) {
  match move.pedal {
    :sustain => @is_sustain_down = move.depth >= down_depth
    :sostenuto => @is_sostenuto_down = move.depth >= down_depth
    :soft => {}
  }
}

// Nothing more happens at `now`, so the pedals stay as they are until the next event, if there is
// one. Damps the notes that they don't hold, and whose keys come up before then.
fn Sounding.settle(edit self, until: Time?) {
  claim @held_back() == (old self).held_back()

  for edit key in @keys {
    key.is_caught = @is_sostenuto_down
      and if @was_sostenuto_down { key.is_caught } else { key.down_until > @now }
    if @is_sustain_down or key.is_caught { continue }
    edit sound = @waiting[(key.ringing else continue) - @given_out]
    if until is some(next) and sound.press.release >= next { continue }
    sound.damped = @now
    key.ringing = none
  }

  @was_sostenuto_down = @is_sostenuto_down
}

// A note that's still held when the performance is over ends with it.
fn Sounding.give_out(edit self, is_over: Bool) -> List<Press> {
  spec played = (old self).held_back()
  claim result.size <= played.size and @held_back() == played[result.size..]
  claim every at, press in result { lengthens(press, played[at]) }
  claim if is_over { @held_back().is_empty() }

  var presses = List<Press>()
  while @waiting.first() is some(sound) and (is_over or sound.damped is not none) {
    invariant presses.size <= played.size and @held_back() == played[presses.size..]

    release = max(sound.press.release, sound.damped else @latest)
    presses.push(Press { ..sound.press, release })
    @waiting.pop_front()
    @given_out += 1
  }

  presses
}
