// The part of a performance from some moment on. It's given the performance a piece at a time, and
// gives out what's to be played.
import ./performance { Depth, Event, Pedal, PedalMove, Time, presses_of }

// Where playback starts. A number that's too large to be a Time is later than any line.
pub type Start = at(Time) | after_every_time

pub fn Start.includes(self, time: Time) -> Bool { self is :at(first) and first <= time }

pub Start is FromText {
  misfit = "must be a whole number, 0 or more"

  fn read(text: Str) -> Start? {
    if text.to_int() is some(number) { return :at(try Time.of(number)) }
    digits = text.trim_prefix("+").bytes
    if not digits.is_empty() and digits.all(byte => byte.is_digit()) {
      :after_every_time
    } else {
      none
    }
  }
}

pub Start is Shown {
  fn text(self) -> Text {
    match self {
      :at(time) => "{time}"
      :after_every_time => "{u64(Int.max_value()) + 1}"
    }
  }
}

pub type Excerpt {
  pub readonly start: Start,
  depths: [Depth; 3] = [0; 3],  // where the moves that were left out have put each pedal
  has_begun: Bool = false,
}
  claim if @start is :at(0) {
    every depth in @depths { depth == 0 }
  }

pub fn Excerpt.new(start: Start) -> Excerpt {
  claim result.start == start and not result.has_begun
  claim every depth in result.depths { depth == 0 }

  Excerpt { start }
}

// Takes the next events, in time order, and returns those from the start on. Ahead of the first of
// them go moves that put the pedals where the player had them.
pub fn Excerpt.select(edit self, events: [Event]) -> List<Event> {
  spec own = events.filter(event => old @start is :at(first) and event.time() >= first)
  spec left_out = events.filter(event => old @start is :at(first) and event.time() < first)
  claim @start == old @start and @has_begun == (old @has_begun or not own.is_empty())
  claim every pedal: Pedal {
    @depths[Int(pedal)] == depth_after(left_out, pedal, (old @depths)[Int(pedal)])
  }

  // Every line from the start on is played, and all that's added is moves at the start, once.
  claim result.size >= own.size and result[result.size - own.size..] == own
  claim every added in result[..result.size - own.size] {
    added is :move(move) and @start is :at(first) and opens_at(move, first)
  }

  claim if old @has_begun or own.is_empty() { result == own }
  claim if @start is :at(0) { result == events }

  // Nothing but the sostenuto pedal is early, and no press is lost, added or changed.
  claim every event in result {
    @start is :at(first)
      and (event.time() >= first or (event is :move(move) and opens_at(move, first)))
  }

  claim presses_of(result) == presses_of(own)

  // At each line, a listener who has just joined has every pedal where the player had it.
  claim if @has_begun and not old @has_begun {
    every pedal: Pedal {
      every count in 0..=own.size {
        depth_after(result[..result.size - own.size] + own[..count], pedal, 0)
          == depth_after(left_out + own[..count], pedal, (old @depths)[Int(pedal)])
      }
    }
  }

  :at(time) = @start else return []
  for at, event in events {
    invariant every pedal: Pedal {
      @depths[Int(pedal)] == depth_after(
        events[..at].filter(earlier => earlier.time() < time),
        pedal,
        (old @depths)[Int(pedal)],
      )
    }

    if event is :move(move) and move.time < time { @depths[Int(move.pedal)] = move.depth }
  }

  included = events.filter(event => event.time() >= time)
  if @has_begun or included.is_empty() { return included }
  @has_begun = true
  @opening_moves(time) + included
}

spec fn opens_at(move: PedalMove, start: Time) -> Bool {
  move.time == if move.pedal is :sostenuto { start - 1 } else { start }
}

// Where a pedal stands after some events, if it was at `before`.
spec fn depth_after(events: [Event], pedal: Pedal, before: Int) -> Int {
  last = events.last() else return before
  if last is :move(move) and move.pedal == pedal { return move.depth }
  depth_after(events[..events.size - 1], pedal, before)
}

// A pedal is at 0 until it's moved, so one that's there needs no move. The sostenuto pedal goes
// down a moment early, or it would catch the keys that are struck just at the start.
fn Excerpt.opening_moves(self, time: Time) -> List<Event> {
  claim every event in result {
    event is :move(move) and opens_at(move, time) and move.depth > 0
  }

  claim every pedal: Pedal { depth_after(result, pedal, 0) == @depths[Int(pedal)] }

  [(Pedal.sostenuto, time - 1), (Pedal.sustain, time), (Pedal.soft, time)]
    .filter(((pedal, _)) => @depths[Int(pedal)] > 0)
    .map(((pedal, at)) => Event.move(PedalMove { time: at, pedal, depth: @depths[Int(pedal)] }))
}
