// A performance is a list of key presses and pedal moves. As text, each is a line, either
// TIME KEY STRENGTH RELEASE or TIME PEDAL DEPTH.
import ./rows { BadRow, Rows, rows_in }

// These are MIDI's keys, and the strengths of MIDI 2.0, which include the older 0 to 127.
pub const max_key = 127
pub const max_strength = 65_535

pub type KeyNumber = Int where 0 <= it <= max_key
pub type Strength = Int where 0 <= it <= max_strength

// A time is in whatever unit the recording uses.
pub type Time = Int where it >= 0

pub data Press { time: Time, key: KeyNumber, strength: Strength, release: Time }
  where time <= release

// How long the key stays down.
pub fn Press.hold(self) -> Time { @release - @time }

pub const max_depth = 127

pub type Pedal = sustain | sostenuto | soft
pub type Depth = Int where 0 <= it <= max_depth

pub data PedalMove { time: Time, pedal: Pedal, depth: Depth }

// One line of a performance.
pub type Event = press(Press) | move(PedalMove)

pub fn Event.time(self) -> Time {
  match self {
    :press(press) => press.time
    :move(move) => move.time
  }
}

pub fn presses_of(events: [Event]) -> List<Press> {
  claim result.map(press => Event.press(press)) == events.filter(event => event is :press(_))

  events.filter_map(event => if event is :press(press) { press } else { none })
}

pub fn events_of(presses: [Press]) -> List<Event> { presses.map(press => Event.press(press)) }

// Returns the events in order of time. Those with the same time stay in the order of their lines.
pub fn parse(text: [u8]) -> List<Event> {
  claim if succeeds { is_in_time_order(result) }
  claim succeeds == (parse_lines(text) succeeds)
  claim if succeeds {
    keeps_ties(result, parse_lines(text), (a, b) => a.time() < b.time())
  }

  var events = parse_lines(text)
  events.sort_by_int(event => event.time())
  events
}

// Each row gives one event, with just what's written there.
fn parse_lines(text: [u8]) -> List<Event> {
  spec written = rows_in(text)
  claim succeeds == every row in written { is_event(row) }
  claim if succeeds {
    result.size == written.size and every at, event in result { spells(written[at], event) }
  }

  var events = List<Event>(), lines = Rows(text)
  while lines.advance() {
    invariant events.size <= written.size and lines.remaining() == written[events.size..]
    invariant every at, event in events { spells(written[at], event) and is_event(written[at]) }

    events.push(parse_event(lines.words) catch mistake { fail lines.locate(mistake) })
  }

  events
}

spec fn spells(row: [[u8]], event: Event) -> Bool {
  match event {
    :press(press) => spells_press(row, press)
    :move(move) => spells_move(row, move)
  }
}

spec fn is_event(row: [[u8]]) -> Bool { is_press(row) or is_move(row) }

fn parse_event(words: [[u8]]) -> Event {
  claim succeeds == is_event(words)
  claim if succeeds { spells(words, result) }

  if is_meant_as_move(words) { :move(parse_move(words)) } else { :press(parse_press(words)) }
}

// So that a mistake is described as one in the right kind of line.
fn is_meant_as_move(words: [[u8]]) -> Bool {
  second = words.get(1) else return false
  pedal_named(second) is not none or (words.size == 3 and second.to_int() is none)
}

spec fn spells_press(row: [[u8]], press: Press) -> Bool {
  row.size == 4
    and parsed_int(row[0]) == press.time
    and parsed_int(row[1]) == press.key
    and parsed_int(row[2]) == press.strength
    and parsed_int(row[3]) == press.release
}

spec fn is_press(row: [[u8]]) -> Bool {
  row.size == 4
    and parsed_int(row[0]) is some(time)
    and parsed_int(row[3]) is some(release)
    and 0 <= time <= release < 1 << 63
    and parsed_int(row[1]) is some(key)
    and 0 <= key <= 127
    and parsed_int(row[2]) is some(strength)
    and 0 <= strength <= 65_535
}

fn parse_press(words: [[u8]]) -> Press {
  claim succeeds == is_press(words)
  claim if succeeds { spells_press(words, result) }

  if words.size != 4 {
    fail BadRow { problem: "expected TIME KEY STRENGTH RELEASE" }
  }

  time = rows.number(words[0], "time")
  key = rows.number(words[1], "key", max_key)
  strength = rows.number(words[2], "strength", max_strength)
  release = rows.number(words[3], "release")
  if release < time {
    fail BadRow { problem: "the key is released before it's pressed" }
  }

  Press { time, key, strength, release }
}

spec fn spells_move(row: [[u8]], move: PedalMove) -> Bool {
  row.size == 3
    and parsed_int(row[0]) == move.time
    and row[1] == word_for(move.pedal)
    and parsed_int(row[2]) == move.depth
}

spec fn word_for(pedal: Pedal) -> [u8] {
  match pedal {
    :sustain => "sustain".bytes
    :sostenuto => "sostenuto".bytes
    :soft => "soft".bytes
  }
}

spec fn is_move(row: [[u8]]) -> Bool {
  row.size == 3
    and parsed_int(row[0]) is some(time)
    and 0 <= time < 1 << 63
    and (any pedal in Pedal.all { row[1] == word_for(pedal) })
    and parsed_int(row[2]) is some(depth)
    and 0 <= depth <= 127
}

fn parse_move(words: [[u8]]) -> PedalMove {
  claim succeeds == is_move(words)
  claim if succeeds { spells_move(words, result) }

  if words.size != 3 { fail BadRow { problem: "expected TIME PEDAL DEPTH" } }
  time = rows.number(words[0], "time")
  pedal = pedal_named(words[1])
    else fail BadRow { problem: "the pedal must be sustain, sostenuto or soft" }
  PedalMove { time, pedal, depth: rows.number(words[2], "depth", max_depth) }
}

fn pedal_named(word: [u8]) -> Pedal? { Pedal.all.first_where(pedal => pedal.name.bytes == word) }

pub fn is_in_time_order(events: [Event]) -> Bool {
  every i in 1..events.size { events[i - 1].time() <= events[i].time() }
}

pub Event is Shown {
  fn text(self) -> Text {
    match self {
      :press(press) => "{press.time} {press.key} {press.strength} {press.release}"
      :move(move) => "{move.time} {move.pedal.name} {move.depth}"
    }
  }
}

pub fn format(events: [Event]) -> Text {
  claim result == events.flat_map(line_for)

  var text = ""
  for event in events { text.add("{event}\n") }
  text
}

spec fn line_for(event: Event) -> [u8] {
  match event {
    :press(press) => "{press.time} {press.key} {press.strength} {press.release}\n".bytes
    :move(move) => "{move.time} ".bytes + word_for(move.pedal) + " {move.depth}\n".bytes
  }
}
