import ./rows { BadLine }

test "comments, blank lines, tabs, CR LF and a byte-order mark are passed over" {
  expect parse("\u{feff}# take 1\r\n\r\n 5\t60  70 9 # late\r\n6 61 0 6") == [
    :press(Press { time: 5, key: 60, strength: 70, release: 9 }),
    :press(Press { time: 6, key: 61, strength: 0, release: 6 }),
  ]
  expect parse("").is_empty()
}

test "a comment ends at a carriage return, and doesn't swallow the presses after it" {
  expect format(parse("# c\r0 60 64 10\r5 61 64 20\r")) == "0 60 64 10\n5 61 64 20\n"
  expect format(parse("0 60 64 10 # c\r5 61 64 20\n")) == "0 60 64 10\n5 61 64 20\n"
}

test "lines are counted alike however they end" {
  text = "# c\n\n0 60 64 10\n5 61\n".replace("\n", each("\n", "\r\n", "\r"))
  expect parse(text) fails BadLine { line: 4, .. }
}

test "presses are sorted by time, and ties keep their order" {
  expect format(parse("9 60 1 9\n2 64 1 3\n2 62 1 3\n")) == "2 64 1 3\n2 62 1 3\n9 60 1 9\n"
}

test "moves are sorted among the presses, and ties keep their order whatever their kind" {
  text = "5 soft 0\n5 60 1 9\n5 sostenuto 127 # held\n5 soft 0\n2 sustain 64\n"
  expect format(parse(text)) == "2 sustain 64\n5 soft 0\n5 60 1 9\n5 sostenuto 127\n5 soft 0\n"
}

test "what's printed reads back" (events: List<Event>) {
  expect parse(format(events)) == events.sorted_by(event => event.time())
}

test "a mistake is reported with its line" {
  (row, problem) = each(
    ("1 60 70", "expected TIME KEY STRENGTH RELEASE"),
    ("1 60 70 2 3", "expected TIME KEY STRENGTH RELEASE"),
    ("-1 60 70 2", "the time must be a whole number from 0 to 9223372036854775807"),
    ("1 60 70 2.5", "the release must be a whole number from 0 to 9223372036854775807"),
    ("1 128 70 2", "the key must be a whole number from 0 to 127"),
    ("1 60 65536 2", "the strength must be a whole number from 0 to 65535"),
    ("3 60 70 2", "the key is released before it's pressed"),
    ("1 C4 70 2", "the key must be a whole number from 0 to 127"),
    ("1 sustain", "expected TIME PEDAL DEPTH"),
    ("1 sustain 127 2", "expected TIME PEDAL DEPTH"),
    ("-1 soft 127", "the time must be a whole number from 0 to 9223372036854775807"),
    ("1 Sustain 127", "the pedal must be sustain, sostenuto or soft"),
    ("1 sostenuto 128", "the depth must be a whole number from 0 to 127"),
    ("1 sustain -1", "the depth must be a whole number from 0 to 127"),
    ("1 sustain down", "the depth must be a whole number from 0 to 127"),
  )

  _ = parse("0 60 70 1\n\n{row}") catch e {
    expect e == BadLine { line: 3, problem }
    return
  }

  expect false
}
