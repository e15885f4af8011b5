import ./performance { Pedal }
import ./player { crowded_take }

// The plain version, which looks at every moment in turn, and follows the rules word for word.
fn is_down(events: [Event], pedal: Pedal, time: Int) -> Bool {
  var depth = 0
  for event in events {
    if event is :move(move) and move.pedal == pedal and move.time <= time { depth = move.depth }
  }

  depth >= 64
}

fn is_held(events: [Event], key: Int, time: Int) -> Bool {
  if is_down(events, :sustain, time) { return true }
  if not is_down(events, :sostenuto, time) { return false }
  var since = time
  while is_down(events, :sostenuto, since - 1) { since -= 1 }
  presses_of(events).any(press => press.key == key and press.time <= since < press.release)
}

fn plain_sounding(events: [Event]) -> List<Press> {
  presses = presses_of(events)
  latest = (events.map(event => event.time()) + presses.map(press => press.release)).max() else 0
  List.filled_by(presses.size, at => {
    press = presses[at]
    var end = copy press.release
    while end < latest and is_held(events, press.key, end) { end += 1 }
    if presses[at + 1..].first_where(next => next.key == press.key) is some(next) {
      end = max(min(end, next.time), press.release)
    }

    Press { ..press, release: end }
  })
}

test "the ends are the plain version's, however the events are cut into blocks" (seed: u32) {
  for take_number in 0..20 {
    events = crowded_take(Int(seed) * 20 + take_number)
    var sounding = Sounding(), heard = List<Press>()
    for block in events.chunks(1 + take_number) { heard.extend(sounding.hear(block, false)) }
    heard.extend(sounding.hear([], true))
    expect heard == plain_sounding(events)
    expect Sounding().hear(events, true) == heard
  }
}

// An end is in doubt if it depends on whether every pedal comes up now, or the sustain pedal goes
// down and stays there.
fn presses_beyond_doubt(events: [Event], first: Int = 0) -> List<Press> {
  time = (events.last() else return []).time()
  lifted =
    plain_sounding(events + Pedal.all.map(pedal => Event.move(PedalMove { time, pedal, depth: 0 })))
  held = plain_sounding(
    events
      + [time, time + 9].map(at => Event.move(PedalMove { time: at, pedal: :sustain, depth: 127 }))
  )

  skipped = lifted.count(press => press.time < first)
  var known = skipped
  while known < lifted.size and lifted[known] == held[known] { known += 1 }
  copy lifted[skipped..known]
}

test "a press is given out as soon as its end is beyond doubt, and no sooner" (seed: u32) {
  events = crowded_take(seed)
  var sounding = Sounding(), heard = List<Press>()
  for at, event in events {
    heard.extend(sounding.hear([event], false))
    expect heard == presses_beyond_doubt(events[..at + 1])
  }
}

test "starting partway changes no end, and no press waits for one that's left out" (seed: u32) {
  events = crowded_take(seed)
  for first in 0..(events.last()?.time() else 0) + 2 {
    var sounding = Sounding(:at(first)), heard = List<Press>()
    for at, event in events {
      heard.extend(sounding.hear([event], false))
      expect heard == presses_beyond_doubt(events[..at + 1], first)
    }

    heard.extend(sounding.hear([], true))
    expect heard == plain_sounding(events).filter(press => press.time >= first)
  }
}

test "with no moves, nothing changes" (presses: List<Press>) {
  played = presses.sorted_by(press => press.time)
  expect Sounding().hear(performance.events_of(played), true) == played
}

// The performance has a comma after each line.
fn ends(lines: Str) -> Text {
  events = performance.parse(lines.replace(",", "\n"))
  Sounding().hear(events, true).map(press => "{press.release}").join(" ")
}

test ends {
  "0 60 1 5, 5 sustain 64, 9 sustain 63"                                => "9"  // down as the key comes up
  "0 sustain 127, 1 60 1 2, 4 sustain 0, 4 sustain 99, 9 soft 0"        => "9"
  "0 soft 127, 1 60 1 2, 9 soft 0"                                      => "2"
  "0 60 1 3, 3 sostenuto 127, 3 62 1 4, 9 sostenuto 0"                  => "3 9"
  "0 sustain 127, 1 60 1 2, 3 sostenuto 127, 5 sustain 0, 9 soft 0"     => "5"  // its key was up
  "0 sostenuto 127, 1 60 1 5, 3 sostenuto 0, 3 sostenuto 127, 9 soft 0" => "5"
  "0 60 1 8, 1 60 1 2, 4 sostenuto 127, 5 60 1 6, 9 soft 0"             => "8 2 9"
  "0 sustain 127, 1 60 1 2, 1 60 1 3, 4 62 1 9223372036854775807"       => "2 9223372036854775807 9223372036854775807"
}
