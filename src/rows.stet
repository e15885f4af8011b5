// Reads the text that scores and performances are written in: a row of words on each line, with
// blank lines and comments between them.

// A mistake in a row, before it's known which line the row is on.
pub data BadRow { problem: Text }

pub data BadLine { line: Int, problem: Text }

const line_ends = ascii_set("\r\n")

// Calls `handle` with the words of each line that has any. A word that begins with # starts a
// comment, so the sharp in F#4 doesn't.
pub fn each_row(text: [u8], handle: fn([[u8]]) fails BadRow) fails BadLine {
  body = text.strip_prefix("\u{feff}") else text
  var words = List<[u8]>(), start = 0
  while start <= body.size {
    end = start + body[start..].find_in_or_end(line_ends)
    words.clear()
    for word in body[start..end].words() {
      if word.starts_with("#") { break }
      words.push(word)
    }

    if not words.is_empty() {
      handle(words) catch e {
        fail BadLine { line: line_number(body, start), problem: e.problem }
      }
    }

    start = end + 1
  }
}

// A line ends in LF, in CR, or in the two together.
fn line_number(text: [u8], at: Size) -> Int {
  1 + text[..at].replace("\r\n", "\n").count(byte => line_ends.has(byte))
}

// Reads a whole number from 0 to `most`. `name` is what a message calls it.
pub fn number(word: [u8], name: Str, most: Int = Int.max_value()) -> Int fails BadRow {
  claim if succeeds { 0 <= result <= most }

  if word.to_int() is some(value) and 0 <= value <= most { return value }
  fail BadRow { problem: "the {name} must be a whole number from 0 to {most}" }
}
