import ./rows { BadLine }

test parse_key {
  "60"   => 60
  "C4"   => 60
  "F#4"  => 66
  "Bb3"  => 58
  "Cb4"  => 59
  "F##4" => 67
  "Ebb4" => 62
  "A0"   => 21
  "G9"   => 127
  "G#9"  => none
  "128"  => none
  "H4"   => none
  "C"    => none
  "C44"  => none
}

test "notes that start together form a chord, from the top down" {
  score = parse("4 2 D4 1\n0 4 C3 2\n0 4 E4 1\n")
  expect score.notes.map(note => Int(note.key)) == [64, 48, 62]
  expect score.chord_of == [0, 0, 1]
  expect score.chords
    == [Chord { start: 0, first: 0, end: 2 }, Chord { start: 4, first: 2, end: 3 }]
}

test "a repeat leads back to its start, and past its first ending" {
  score = parse("1 1 C4 1\n2 2 D4 1\n4 3 E4 1\n8 1 F4 1\nrepeat 0 8 4")
  expect score.chords[2].jumps == [Jump { chord: 0, ticks: 5.0 }]
  expect score.chords[1].jumps == [Jump { chord: 3, ticks: 2.0 }]
  expect score.chords[0].jumps.is_empty() and score.chords[3].jumps.is_empty()
}

test "a repeat before or after all the notes leads nowhere" {
  expect parse("5 1 C4 1\nrepeat 0 2\nrepeat 8 9").chords[0].jumps.is_empty()
}

const original = "0 2 C4 1\n2 2 D4 1\nrepeat 0 4"

test "the fingerprint ignores how the score is typed" {
  retyped = "# the same\nrepeat 0 4\n2  2 62 1\n\n0 2 B#3 1\n"
  line_end = each("\n", "\r\n", "\r")
  expect parse(retyped.replace("\n", line_end)).fingerprint == parse(original).fingerprint
}

test "the fingerprint changes with any part of a note or a repeat" {
  (before, after) = each(
    ("2 2 D4 1", "3 2 D4 1"),
    ("2 2 D4 1", "2 1 D4 1"),
    ("2 2 D4 1", "2 2 E4 1"),
    ("2 2 D4 1", "2 2 D4 2"),
    ("2 2 D4 1", ""),
    ("2 2 D4 1", "2 2 D4 1\n2 2 D4 1"),
    ("repeat 0 4", "repeat 1 4"),
    ("repeat 0 4", "repeat 0 5"),
    ("repeat 0 4", "repeat 0 4 2"),
    ("repeat 0 4", ""),
  )

  expect parse(original.replace(before, after)).fingerprint != parse(original).fingerprint
}

test "a mistake is reported with its line" {
  row = each(
    "0 1 C4",
    "0 -1 C4 1",
    "0 1 X4 1",
    "0 1 C4 256",
    "repeat 0",
    "repeat 4 4",
    "repeat 0 4 0",
    "repeat 0 4 4",
  )

  expect parse("0 1 C4 1\n{row}") fails BadLine { line: 2, .. }
}
