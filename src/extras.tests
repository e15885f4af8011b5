import ./meter { Meter }

fn bits_for(presses: [Press]) -> F64 {
  var extras = Extras {}, meter = Meter {}, now = 0
  for press in presses {
    meter.event = :press(press)
    expect extras.find(now, edit meter) == press
    now = press.time
  }

  meter.bits
}

test "any press can be an extra" (presses: List<Press>) {
  _ = bits_for(presses.sorted_by(press => press.time))
}

test "once an even trill is under way, each note costs less than a byte" {
  trill = List.filled_by(40, i => {
    Press { time: 70 * i, key: 72 + i % 2 * 2, strength: 60, release: 70 * i + 50 }
  })

  expect bits_for(trill) - bits_for(trill[..20]) < 20.0 * 8.0
}
