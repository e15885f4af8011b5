import ./performance { Press }
import ./player { crowded_take }
import ./sounding { Sounding }

// Each press from `first` on, with the depth of each pedal as a player of these lines strikes it.
fn presses_with_pedals(events: [Event], first: Int) -> List<(Press, List<Int>)> {
  var depths: List<Int> = [0, 0, 0], struck = List<(Press, List<Int>)>()
  for event in events {
    match event {
      :move(move) => depths[Int(move.pedal)] = move.depth
      :press(press) => if press.time >= first { struck.push((press, depths)) }
    }
  }

  struck
}

test "from any time, in blocks of any size, each press comes with the pedals that it had" (
  seed: u32,
) {
  events = crowded_take(seed)
  for time in 0..(events.last()?.time() else 0) + 2 {
    played = Excerpt(:at(time)).select(events)
    expect presses_with_pedals(played, 0) == presses_with_pedals(events, time)

    // All that's added is a move for each pedal at most, ahead of the performance's own lines.
    own = events.filter(event => event.time() >= time)
    added = played[..played.size - own.size]
    expect played[added.size..] == own
    expect added.all(
      event => event is :move(move) and move.time == time - Int(move.pedal is :sostenuto)
    )
    expect added.size <= if time == 0 or own.is_empty() { 0 } else { 3 }

    for block_size in [1, 2, 7] {
      var excerpt = Excerpt(:at(time)), pieces = List<Event>()
      for block in events.chunks(block_size) { pieces.extend(excerpt.select(block)) }
      pieces.extend(excerpt.select([]))
      expect pieces == played
    }
  }
}

test "no note sounds longer than it did in the whole take" (seed: u32) {
  for take_number in 0..20 {
    events = crowded_take(Int(seed) * 20 + take_number)
    whole = Sounding().hear(events, true)
    for time in 0..(events.last()?.time() else 0) + 2 {
      played = Excerpt(:at(time)).select(events)
      expect performance.is_in_time_order(played)

      heard = Sounding().hear(played, true)
      own = whole.filter(press => press.time >= time)
      expect heard.size == own.size
      for at, press in heard { expect press.release <= own[at].release }
    }
  }
}

// The performance, and what's played of it, have commas between their lines.
fn from_five(lines: Str) -> Text {
  events = performance.parse(lines.replace(",", "\n"))
  Excerpt(:at(5)).select(events).map(event => "{event}").join(", ")
}

test from_five {
  "4 60 1 9, 5 62 1 6"                      => "5 62 1 6"  // the first key is still down
  "1 sustain 127, 2 sustain 30, 7 60 1 8"   => "5 sustain 30, 7 60 1 8"
  "1 sustain 127, 4 sustain 0, 7 60 1 8"    => "7 60 1 8"
  "5 sustain 127, 7 60 1 8"                 => "5 sustain 127, 7 60 1 8"
  "1 sustain 127, 5 60 1 8, 5 sustain 0"    => "5 sustain 127, 5 60 1 8, 5 sustain 0"
  "1 soft 1, 2 sostenuto 99, 7 sustain 127" => "4 sostenuto 99, 5 soft 1, 7 sustain 127"
  "1 sustain 9, 4 sostenuto 1, 5 60 1 8"    => "4 sostenuto 1, 5 sustain 9, 5 60 1 8"
  "1 sustain 127, 4 60 1 9"                 => ""
}
