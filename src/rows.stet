// Reads the text that scores and performances are written in: a row of words on each line, with
// blank lines and comments between them.

// A mistake in a row, before it's known which line the row is on.
pub data BadRow { problem: Text }

pub data BadLine { line: Int, problem: Text }

// The words of each line that has any. A word that begins with # starts a comment, so the sharp in
// F#4 doesn't.
pub spec fn rows_in(text: [u8]) -> [[[u8]]] {
  rows_of_lines(text.strip_prefix(byte_order_mark) else text)
}

spec fn rows_of_lines(text: [u8]) -> [[[u8]]] {
  text.split_where(byte => byte is '\n' | '\r').map(before_comment).filter(row => row.size > 0)
}

spec fn before_comment(line: [u8]) -> [[u8]] {
  words = line.word_list()
  words[..words.find_where(word => word.starts_with("#")) else words.size]
}

const byte_order_mark = "\u{feff}"
const line_ends = ascii_set("\r\n")

// Goes through a text a row at a time.
pub type Rows {
  text: [u8],
  line_start: Size = 0,  // of the latest row
  next_line: Size = 0,
  pub readonly words: List<[u8]> = [],  // of the latest row
}

pub fn Rows.new(text: [u8]) -> Rows {
  claim result.remaining() == rows_in(text)

  Rows { text: text.strip_prefix(byte_order_mark) else text }
}

pub spec fn Rows.remaining(self) -> [[[u8]]] {
  if @next_line > @text.size { [] } else { rows_of_lines(@text[@next_line..]) }
}

// Moves to the next row, or returns false if there's none.
pub fn Rows.advance(edit self) -> Bool {
  claim (old self).remaining() == if result { [@words] + @remaining() } else { [] }

  while @next_line <= @text.size {
    invariant @text == old @text and @remaining() == (old self).remaining()

    @line_start = @next_line
    rest = @text[@line_start..]
    size = rest.find_in_or_end(line_ends)
    @next_line += size + 1
    read_words(rest[..size], edit @words)
    proof first_line_splits_off(rest, size)
    if not @words.is_empty() { return true }
  }

  false
}

proof fn first_line_splits_off(text: [u8], size: Int) {
  require size == (text.find_where(byte => byte is '\n' | '\r') else text.size)

  spec row = before_comment(text[..size])
  claim rows_of_lines(text)
    == (if row.size > 0 { [row] } else { [] })
      + (if size < text.size { rows_of_lines(text[size + 1..]) } else { [] })
}

fn read_words(line: [u8], edit words: List<[u8]>) {
  from line

  claim words == before_comment(line)

  words.clear()
  for word in line.words() {
    invariant words + _rest.remaining() == line.word_list()
    invariant every kept in words { not kept.starts_with("#") }

    if word.starts_with("#") { break }
    words.push(word)
  }
}

// Says which line a mistake in the latest row is on.
pub fn Rows.locate(self, mistake: BadRow) -> BadLine {
  BadLine { line: line_number(@text, @line_start), problem: mistake.problem }
}

// A line ends in LF, in CR, or in the two together.
fn line_number(text: [u8], at: Size) -> Int {
  1 + text[..at].replace("\r\n", "\n").count(byte => line_ends.has(byte))
}

// Reads a whole number from 0 to `most`. `name` is what a message calls it.
pub fn number(word: [u8], name: Str, most: Int = Int.max_value()) -> Int fails BadRow {
  claim succeeds == (parsed_int(word) is some(value) and 0 <= value <= most)
  claim if succeeds { 0 <= result <= most and parsed_int(word) == result }

  if word.to_int() is some(value) and 0 <= value <= most { return value }
  fail BadRow { problem: "the {name} must be a whole number from 0 to {most}" }
}
