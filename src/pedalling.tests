import ./meter { Meter }
import ./performance { Event }

// Finds each event in turn, and returns what all but the first `skipped` of them cost.
fn bits_for(events: [Event], skipped: Int = 0) -> F64 {
  var pedalling = Pedalling(), meter = Meter {}, now = 0
  for at, event in events {
    if at == skipped { meter.bits = 0.0 }
    meter.event = event
    found = pedalling.find(now, false, edit meter)
    if event is :move(move) { expect found == move } else { expect found is none }
    now = event.time()
  }

  meter.bits
}

fn sustain(time: Time, depth: Depth) -> Event { :move(PedalMove { time, pedal: :sustain, depth }) }

test "any move is found, and no press is taken for one" (events: List<Event>) {
  _ = bits_for(events.sorted_by(event => event.time()))
}

test "once it's learned, an even change of pedal costs under a bit a move" {
  moves = List.filled_by(200, at => sustain(at / 2 * 900 + at % 2 * 120, at % 2 * 127))
  expect bits_for(moves, skipped: 100) < 100.0
}

test "once it's learned, a pedal that travels at an even speed costs under three bits a move" {
  moves = List.filled_by(320, at => {
    depth = 16 * (at % 8) + 15
    sustain(at / 8 * 500 + at % 8 * 10, if at / 8 % 2 == 0 { depth } else { 127 - depth })
  })

  expect bits_for(moves, skipped: 160) < 3.0 * 160.0
}
