// The part of a performance from some moment on. It's given the performance a piece at a time, and
// gives out what's to be played.
import ./performance { Depth, Event, Pedal, PedalMove, Time }

// Where playback starts. A number that's too large to be a Time is later than any line.
pub type Start = at(Time) | after_every_time

pub fn Start.includes(self, time: Time) -> Bool { self is :at(first) and first <= time }

pub Start is FromText {
  misfit = "must be a whole number, 0 or more"

  fn read(text: Str) -> Start? {
    if text.to_int() is some(number) { return :at(try Time.of(number)) }
    digits = text.trim_prefix("+").bytes
    if not digits.is_empty() and digits.all(byte => byte.is_digit()) {
      :after_every_time
    } else {
      none
    }
  }
}

pub Start is Shown {
  fn text(self) -> Text {
    match self {
      :at(time) => "{time}"
      :after_every_time => "{u64(Int.max_value()) + 1}"
    }
  }
}

pub type Excerpt {
  pub readonly start: Start,
  depths: [Depth; 3] = [0; 3],  // where the moves that were left out have put each pedal
  has_begun: Bool = false,
}

pub fn Excerpt.new(start: Start) -> Excerpt { Excerpt { start } }

// Takes the next events, in time order, and returns those from the start on. Ahead of the first of
// them go moves that put the pedals where the player had them.
pub fn Excerpt.select(edit self, events: [Event]) -> List<Event> {
  :at(time) = @start else return []
  for event in events {
    if event is :move(move) and move.time < time { @depths[Int(move.pedal)] = move.depth }
  }

  included = events.filter(event => event.time() >= time)
  if @has_begun or included.is_empty() { return included }
  @has_begun = true
  @opening_moves(time) + included
}

// A pedal is at 0 until it's moved, so one that's there needs no move.
fn Excerpt.opening_moves(self, time: Time) -> List<Event> {
  Pedal.all
    .filter(pedal => @depths[Int(pedal)] > 0)
    .map(pedal => Event.move(PedalMove { time, pedal, depth: @depths[Int(pedal)] }))
}
