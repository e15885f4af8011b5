// Reads the text that scores and performances are written in: a row of words on each line, with
// blank lines and comments between them.

// A mistake in a row, before it's known which line the row is on.
pub data BadRow { problem: Text }

pub data BadLine { line: Int, problem: Text }

// Calls `handle` with the words of each line that has any. A word that begins with # starts a
// comment, so the sharp in F#4 doesn't.
pub fn each_row(text: [u8], handle: fn([[u8]]) fails BadRow) fails BadLine {
  var words = List<[u8]>(), line_number = 0
  for line in (text.strip_prefix("\u{feff}") else text).split('\n') {
    line_number += 1
    words.clear()
    for word in line.words() {
      if word.starts_with("#") { break }
      words.push(word)
    }

    if words.is_empty() { continue }
    handle(words) catch e { fail BadLine { line: line_number, problem: e.problem } }
  }
}

// Reads a whole number from 0 to `most`. `name` is what a message calls it.
pub fn number(word: [u8], name: Str, most: Int = Int.max_value()) -> Int fails BadRow {
  claim if succeeds { 0 <= result <= most }

  if word.to_int() is some(value) and 0 <= value <= most { return value }
  fail BadRow { problem: "the {name} must be a whole number from 0 to {most}" }
}
