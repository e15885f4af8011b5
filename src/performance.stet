// A performance is a list of key presses. As text, each is a line: TIME KEY STRENGTH RELEASE.
import ./rows { BadRow, Rows, rows_in }

// These are MIDI's keys, and the strengths of MIDI 2.0, which include the older 0 to 127.
pub const max_key = 127
pub const max_strength = 65_535

pub type KeyNumber = Int where 0 <= it <= max_key
pub type Strength = Int where 0 <= it <= max_strength

// A time is in whatever unit the recording uses.
pub type Time = Int where it >= 0

pub data Press { time: Time, key: KeyNumber, strength: Strength, release: Time }
  where time <= release

// How long the key stays down.
pub fn Press.hold(self) -> Time { @release - @time }

pub const max_depth = 127

pub type Pedal = sustain | sostenuto | soft
pub type Depth = Int where 0 <= it <= max_depth

pub data PedalMove { time: Time, pedal: Pedal, depth: Depth }

// One line of a performance.
pub type Event = press(Press) | move(PedalMove)

pub fn Event.time(self) -> Time {
  match self {
    :press(press) => press.time
    :move(move) => move.time
  }
}

// Returns the presses in order of time. Those with the same time stay in the order of their lines.
pub fn parse(text: [u8]) -> List<Press> {
  claim if succeeds { is_in_time_order(result) }
  claim succeeds == (parse_lines(text) succeeds)
  claim if succeeds {
    keeps_ties(result, parse_lines(text), (a, b) => a.time < b.time)
  }

  var presses = parse_lines(text)
  presses.sort_by_int(press => press.time)
  presses
}

// Each row gives one press, with just the numbers that are written there.
fn parse_lines(text: [u8]) -> List<Press> {
  spec written = rows_in(text)
  claim succeeds == every row in written { is_press(row) }
  claim if succeeds {
    result.size == written.size and every at, press in result { spells(written[at], press) }
  }

  var presses = List<Press>(), lines = Rows(text)
  while lines.advance() {
    invariant presses.size <= written.size and lines.remaining() == written[presses.size..]
    invariant every at, press in presses { spells(written[at], press) and is_press(written[at]) }

    presses.push(parse_press(lines.words) catch mistake { fail lines.locate(mistake) })
  }

  presses
}

spec fn spells(row: [[u8]], press: Press) -> Bool {
  row.size == 4
    and parsed_int(row[0]) == press.time
    and parsed_int(row[1]) == press.key
    and parsed_int(row[2]) == press.strength
    and parsed_int(row[3]) == press.release
}

spec fn is_press(row: [[u8]]) -> Bool {
  row.size == 4
    and parsed_int(row[0]) is some(time)
    and parsed_int(row[3]) is some(release)
    and 0 <= time <= release < 1 << 63
    and parsed_int(row[1]) is some(key)
    and 0 <= key <= 127
    and parsed_int(row[2]) is some(strength)
    and 0 <= strength <= 65_535
}

fn parse_press(words: [[u8]]) -> Press {
  claim succeeds == is_press(words)
  claim if succeeds { spells(words, result) }

  if words.size != 4 {
    fail BadRow { problem: "expected TIME KEY STRENGTH RELEASE" }
  }

  time = rows.number(words[0], "time")
  key = rows.number(words[1], "key", max_key)
  strength = rows.number(words[2], "strength", max_strength)
  release = rows.number(words[3], "release")
  if release < time {
    fail BadRow { problem: "the key is released before it's pressed" }
  }

  Press { time, key, strength, release }
}

pub fn is_in_time_order(presses: [Press]) -> Bool {
  every i in 1..presses.size { presses[i - 1].time <= presses[i].time }
}

Press is Shown {
  fn text(self) -> Text { "{@time} {@key} {@strength} {@release}" }
}

pub fn format(presses: [Press]) -> Text {
  claim result == presses.flat_map(
    press => "{press.time} {press.key} {press.strength} {press.release}\n".bytes
  )

  var text = ""
  for press in presses { text.add("{press}\n") }
  text
}
