import ./rows { BadLine }

test "comments, blank lines, tabs, CR LF and a byte-order mark are passed over" {
  expect parse("\u{feff}# take 1\r\n\r\n 5\t60  70 9 # late\r\n6 61 0 6") == [
    :press(Press { time: 5, key: 60, strength: 70, release: 9 }),
    :press(Press { time: 6, key: 61, strength: 0, release: 6 }),
  ]
  expect parse("").is_empty()
}

test "a comment ends at a carriage return, and doesn't swallow the presses after it" {
  expect format(parse("# c\r0 60 64 10\r5 61 64 20\r")) == "0 60 64 10\n5 61 64 20\n"
  expect format(parse("0 60 64 10 # c\r5 61 64 20\n")) == "0 60 64 10\n5 61 64 20\n"
}

test "lines are counted alike however they end" {
  text = "# c\n\n0 60 64 10\n5 61\n".replace("\n", each("\n", "\r\n", "\r"))
  expect parse(text) fails BadLine { line: 4, .. }
}

test "presses are sorted by time, and ties keep their order" {
  expect format(parse("9 60 1 9\n2 64 1 3\n2 62 1 3\n")) == "2 64 1 3\n2 62 1 3\n9 60 1 9\n"
}

test "what's printed reads back" (presses: List<Press>) {
  expect parse(format(events_of(presses))) == events_of(presses.sorted_by(press => press.time))
}

test "a mistake is reported with its line" {
  (row, problem) = each(
    ("1 60 70", "expected TIME KEY STRENGTH RELEASE"),
    ("1 60 70 2 3", "expected TIME KEY STRENGTH RELEASE"),
    ("-1 60 70 2", "the time must be a whole number from 0 to 9223372036854775807"),
    ("1 60 70 2.5", "the release must be a whole number from 0 to 9223372036854775807"),
    ("1 128 70 2", "the key must be a whole number from 0 to 127"),
    ("1 60 65536 2", "the strength must be a whole number from 0 to 65535"),
    ("3 60 70 2", "the key is released before it's pressed"),
  )

  _ = parse("0 60 70 1\n\n{row}") catch e {
    expect e == BadLine { line: 3, problem }
    return
  }

  expect false
}
