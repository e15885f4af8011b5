// Notes 0 and 1 are a chord, and 2 to 7 are single notes. Note 3 is a first ending.
const piece = """
  0 1 E4 1
  0 1 C3 2
  1 1 F4 1
  2 1 G4 1
  3 1 A4 1
  4 1 B4 1
  5 1 C5 1
  6 1 D5 1
  repeat 0 3 2
  """

// Plays the notes, each by its likeliest transition, and lists what can be reached after them.
fn reachable_after(notes: [Size]) -> Text {
  written = score.parse(piece)
  var place = Place {}
  for note in notes {
    reaches = reaches_from(written, place)
    reach = reaches.first_where(each => each.notes.contains(note)) else panic("out of reach")
    place = place.after(written, reach, note)
  }

  reaches_from(written, place)
    .map(reach => "{reach.transition.name} {(copy reach.notes).list()}")
    .join(", ")
}

fn reaches_from(written: Score, place: Place) -> List<Reach> {
  var reaches = List<Reach>()
  place.each_reach(written, reach => reaches.push(reach))
  reaches
}

test reachable_after {
  []              => "next_chord [0, 1], skip [2], skip [3], skip [4]"
  [1]             => "same_chord [0], next_chord [2], skip [3], skip [4], skip [5]"
  [0, 2]          => "next_chord [3], repeat [4], late [1], skip [4], skip [5], skip [6]"
  [0, 2, 1, 3]    => "next_chord [4], repeat [0, 1], skip [5], skip [6], skip [7]"
  [0, 3, 0]       => "same_chord [1], next_chord [2], skip [3], skip [4], skip [5]"
  [0, 1, 2, 4, 7] => "late [6], late [5]"
  [4, 5, 6, 7]    => ""
}

test "nothing can be reached in an empty score" {
  expect reaches_from(score.parse(""), Place {}).is_empty()
}
