// The written score. As text, it has a line for each note and each repeat, in any order:
//
//   START LENGTH KEY VOICE
//   repeat START END [FIRST_ENDING]
import sha256
import ./performance { KeyNumber, max_key }
import ./rows { BadRow, Rows, rows_in }

// Written time, in any unit that makes every note a whole number.
pub type Ticks = Int where it >= 0

pub const voice_count = 256
pub const fingerprint_size = 16

pub data Note { start: Ticks, length: Ticks, key: KeyNumber, voice: u8 }

// At `end` the player may go back to `start`, and at `first_ending` they may go on from `end`.
pub data Repeat { start: Ticks, end: Ticks, first_ending: Ticks? }

// The notes that start together, which are `notes[first..end]`.
pub data Chord { start: Ticks, first: Size, end: Size, jumps: List<Jump> = [] }

// A chord that a repeat lets the player go to next, and the written time until it sounds.
pub data Jump { chord: Size, ticks: F64 }

// A file's notes are coded by way of these lists, so their order is part of the file format.
pub type Score {
  pub readonly notes: List<Note>,  // by start, and then from the highest key down
  pub readonly chords: List<Chord>,
  pub readonly chord_of: List<Size>,  // for each note
  pub readonly fingerprint: [u8; fingerprint_size],
  repeats: List<Repeat>,
}
  // Every note is in just one chord, which is the one that `chord_of` gives.
  claim divides_notes(@chords, @chord_of) and @chord_of.size == @notes.size
  claim jumps_land(@chords)

spec fn divides_notes(chords: [Chord], chord_of: [Size]) -> Bool {
  (every note, at in chord_of {
    at < chords.size and chords[at].first <= note < chords[at].end
  })
    and every at, chord in chords {
      chord.first < chord.end <= chord_of.size
        and every note in chord.first..chord.end { chord_of[note] == at }
    }
}

spec fn jumps_land(chords: [Chord]) -> Bool {
  every chord in chords {
    every jump in chord.jumps { jump.chord < chords.size }
  }
}

pub fn Score.new(take notes: List<Note>, take repeats: List<Repeat>) -> Score {
  claim is_permutation(result.notes, old notes)

  notes.sort_by(note => (note.start, -note.key, note.voice, note.length))
  repeats.sort_by(repeat => (repeat.start, repeat.end, repeat.first_ending else repeat.end))

  var chords = List<Chord>(), chord_of = List<Size>()
  for at, note in notes {
    invariant divides_notes(chords, chord_of) and chord_of.size == at and jumps_land(chords)
    invariant if chords.last() is some(last) { last.end == at }

    if edit chords.last() is some(last) and last.start == note.start {
      last.end += 1
    } else {
      chords.push(Chord { start: note.start, first: at, end: at + 1 })
    }

    chord_of.push(chords.size - 1)
  }

  for repeat in repeats {
    add_jump(edit chords, repeat.end, repeat.start)
    if repeat.first_ending is some(ending) { add_jump(edit chords, ending, repeat.end) }
  }

  fingerprint = fingerprint_of(notes, repeats)
  Score { notes, chords, chord_of, fingerprint, repeats }
}

// A score of just these voices, with the same repeats. Files are coded against it, so what it holds
// is part of their format.
pub fn Score.only(self, voices: [u8]) -> Score {
  claim is_permutation(result.notes, @notes.filter(note => voices.has(note.voice)))

  Score(@notes.filter(note => voices.has(note.voice)), @repeats)
}

// The first note that has the start and the key of `note`, if any has.
pub fn Score.first_like(self, note: Note) -> Size {
  @notes.partition_point(other => (other.start, -other.key) < (note.start, -note.key))
}

// Whether a note has the start and the key of the one before it, as when two voices meet. There's
// only the one key to press, so such a note usually has no press of its own.
pub fn Score.is_doubling(self, note: Size) -> Bool {
  note > 0
    and @notes[note].key == @notes[note - 1].key
    and @notes[note].start == @notes[note - 1].start
}

// Links the last chord before `from` to the first one at or after `to`, if there are such chords.
fn add_jump(edit chords: [Chord], from: Ticks, to: Ticks) {
  claim if jumps_land(old chords) { jumps_land(chords) }
  claim every at, chord in chords {
    chord.first == (old chords)[at].first and chord.end == (old chords)[at].end
  }

  source = chords.partition_point(chord => chord.start < from) - 1
  target = chords.partition_point(chord => chord.start < to)
  if source < 0 or target == chords.size { return }
  ticks = F64(from - chords[source].start) + F64(chords[target].start - to)
  chords[source].jumps.push(Jump { chord: target, ticks })
}

// Covers every note and repeat, but not the comments, spelling or order of the score's lines.
fn fingerprint_of(notes: [Note], repeats: [Repeat]) -> [u8; fingerprint_size] {
  var bytes = List<u8>()
  bytes.put_le64(u64(notes.size))
  for note in notes {
    bytes.put_le64(u64(note.start))
    bytes.put_le64(u64(note.length))
    bytes.extend([u8(note.key), note.voice])
  }

  for repeat in repeats {
    bytes.put_le64(u64(repeat.start))
    bytes.put_le64(u64(repeat.end))
    bytes.put_le64(u64(repeat.first_ending else repeat.end))
  }

  digest = sha256.sha256(bytes)
  var fingerprint = [u8(0); fingerprint_size]
  fingerprint.copy_from(digest[..fingerprint_size])
  fingerprint
}

pub fn parse(text: [u8]) -> Score {
  // No note is passed over, which would let a different score pass for this one.
  claim if succeeds {
    result.notes.size == rows_in(text).count(row => not is_repeat(row))
  }

  var notes = List<Note>(), repeats = List<Repeat>(), lines = Rows(text)
  while lines.advance() {
    invariant notes.size + lines.remaining().count(row => not is_repeat(row))
      == rows_in(text).count(row => not is_repeat(row))

    words = lines.words
    {
      if words[0] == "repeat".bytes {
        repeats.push(parse_repeat(words[1..]))
      } else {
        notes.push(parse_note(words))
      }
    } catch mistake {
      fail lines.locate(mistake)
    }
  }

  Score(notes, repeats)
}

spec fn is_repeat(row: [[u8]]) -> Bool { row.first() == "repeat".bytes }

fn parse_note(words: [[u8]]) -> Note {
  if words.size != 4 { fail BadRow { problem: "expected START LENGTH KEY VOICE" } }
  start = rows.number(words[0], "start")
  length = rows.number(words[1], "length")
  key = parse_key(words[2])
    else fail BadRow { problem: "the key must be from 0 to {max_key}, or a name such as F#4" }
  Note { start, length, key, voice: u8(rows.number(words[3], "voice", voice_count - 1)) }
}

fn parse_repeat(words: [[u8]]) -> Repeat {
  if words.size is not 2 | 3 {
    fail BadRow { problem: "expected repeat START END [FIRST_ENDING]" }
  }

  start = rows.number(words[0], "start")
  end = rows.number(words[1], "end")
  if end <= start { fail BadRow { problem: "a repeat must end after it starts" } }
  if words.size == 2 { return Repeat { start, end, first_ending: none } }

  ending = rows.number(words[2], "first ending")
  if ending <= start or ending >= end {
    fail BadRow { problem: "a first ending must begin inside its repeat" }
  }

  Repeat { start, end, first_ending: ending }
}

table semitones_above_c(letter: u8) -> Int? {
  'C'  => 0
  'D'  => 2
  'E'  => 4
  'F'  => 5
  'G'  => 7
  'A'  => 9
  'B'  => 11
  else => none
}

// Reads a MIDI number, or a name such as C4 (which is 60), F#4 or Bb3.
fn parse_key(word: [u8]) -> KeyNumber? {
  if word.to_int() is some(number) { return KeyNumber.of(number) }
  if word.size < 2 { return none }
  natural = try semitones_above_c(word[0])
  octave = try word[word.size - 1].to_digit(10)
  accidental = match try word[1..word.size - 1].utf8() {
    "bb" => -2
    "b" => -1
    "" => 0
    "#" => 1
    "##" => 2
    else => return none
  }

  KeyNumber.of(12 * (Int(octave) + 1) + natural + accidental)
}
