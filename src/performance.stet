// A performance is a list of key presses. As text, each is a line: TIME KEY STRENGTH RELEASE.
import ./rows { BadRow }

// These are MIDI's keys, and the strengths of MIDI 2.0, which include the older 0 to 127.
pub const max_key = 127
pub const max_strength = 65_535

pub type KeyNumber = Int where 0 <= it <= max_key
pub type Strength = Int where 0 <= it <= max_strength

// A time is in whatever unit the recording uses.
pub type Time = Int where it >= 0

pub data Press { time: Time, key: KeyNumber, strength: Strength, release: Time }
  where time <= release

// How long the key stays down.
pub fn Press.hold(self) -> Time { @release - @time }

// Returns the presses in order of time. Those with the same time stay in the order of their lines.
pub fn parse(text: [u8]) -> List<Press> {
  claim if succeeds { is_in_time_order(result) }

  var presses = List<Press>()
  rows.each_row(text, words => presses.push(parse_press(words)))
  presses.sort_by_int(press => press.time)
  presses
}

fn parse_press(words: [[u8]]) -> Press {
  if words.size != 4 {
    fail BadRow { problem: "expected TIME KEY STRENGTH RELEASE" }
  }

  time = rows.number(words[0], "time")
  key = rows.number(words[1], "key", max_key)
  strength = rows.number(words[2], "strength", max_strength)
  release = rows.number(words[3], "release")
  if release < time {
    fail BadRow { problem: "the key is released before it's pressed" }
  }

  Press { time, key, strength, release }
}

pub fn is_in_time_order(presses: [Press]) -> Bool {
  every i in 1..presses.size { presses[i - 1].time <= presses[i].time }
}

Press is Shown {
  fn text(self) -> Text { "{@time} {@key} {@strength} {@release}" }
}

pub fn format(presses: [Press]) -> Text {
  var text = ""
  for press in presses { text.add("{press}\n") }
  text
}
