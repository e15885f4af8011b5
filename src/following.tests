// How well the commands follow a player through a score. These run the real main, as main.tests
// does, and so cover the aligner, the scout and the choice of voices together.
import server/scenarios { CommandResult, run_command, write_file }
import ./main { coded_bytes, with_take }
import ./performance
import ./player { Footwork, Style, bar_ticks }
import ./score { Note, Score }

fn as_text(notes: [Note]) -> Text {
  notes.map(note => "{note.start} {note.length} {note.key} {note.voice}\n").join("")
}

// The notes of a voice that has one on every beat from `first` on.
fn on_each_beat(keys: [Int], voice: u8, first: Int = 0) -> List<Note> {
  List.filled_by(keys.size, at => Note { start: first + at, length: 1, key: keys[at], voice })
}

// The line that `align` should print for a press that plays `note`.
fn own_line(time: Int, note: Note, hold: Int = 500) -> Text {
  "{time} {note.key} 64 {time + hold}  # note {as_text([note])}"
}

// A report is itself a performance, so `align` should print just what it's given.
fn expect_report(score_text: Str, report: Str) {
  with_take(score_text, report, () => {
    expect run_command("align score -", input: report) == CommandResult { stdout: report }
  })
}

// Plays some voices of a score in strict time, with each chord rolled upward by `roll_ms` a key,
// and expects `align` to give every press its own note. The score has a comma after each line.
fn expect_own_notes(notes: Str, voices: [u8], tick_ms: Int, roll_ms: Int = 0) {
  text = notes.replace(",", "\n")
  written = score.parse(text)
  var lines = List<(Int, Text)>()
  for chord in written.chords {
    sounded = written.notes[chord.first..chord.end].filter(note => voices.has(note.voice))
    for rank, note in sounded.reversed() {
      time = 1000 + note.start * tick_ms + rank * roll_ms
      lines.push((time, own_line(time, note, hold: note.length * tick_ms - 10)))
    }
  }

  expect_report(text, lines.sorted_by(line => line.0).map(line => line.1).join(""))
}

// Every voice is played.

test "a repeat is followed to its second ending, through a wrong key and an extra" with scenarios {
  report = """
    0 60 70 450  # note 0 1 60 1
    500 62 70 950  # note 1 1 62 1
    1000 64 70 1450  # note 2 1 64 1
    1500 66 70 1950  # note 3 1 66 1
    2000 67 70 2450  # note 4 1 67 1
    2500 60 70 2950  # note 0 1 60 1
    3000 62 70 3450  # note 1 1 62 1
    3500 63 70 3950  # wrong key for 2 1 64 1
    3520 90 12 3540  # extra
    4000 66 70 4450  # note 3 1 66 1
    4500 70 70 5450  # note 5 2 70 1
    5500 72 70 5950  # note 7 1 72 1

    """
  notes = "0 1 C4 1\n1 1 D4 1\n2 1 E4 1\n3 1 F#4 1\n4 1 G4 1\n5 2 Bb4 1\n7 1 C5 1\n"
  expect_report("{notes}repeat 0 5 4\n", report)
}

test "a shared note goes to the lowest-numbered voice, and a second press to the next"
    with scenarios {
  notes =
    "0 1 C4 2\n0 1 C4 1\n0 1 C3 3\n1 1 D4 1\n1 1 B3 2\n1 1 G2 3\n2 1 C4 1\n2 1 C4 2\n2 1 C3 3\n"
  report = """
    0 48 60 550  # note 0 1 48 3
    0 60 70 550  # note 0 1 60 1
    600 43 60 1150  # note 1 1 43 3
    600 59 64 1150  # note 1 1 59 2
    600 62 70 1150  # note 1 1 62 1
    1200 48 60 1750  # note 2 1 48 3
    1200 60 70 1750  # note 2 1 60 1
    1200 60 64 1750  # note 2 1 60 2

    """
  expect_report(notes, report)
}

const quick_chords = """
  0 6 67 3, 0 6 76 3, 0 6 79 1, 0 24 24 2, 0 24 31 2, 0 24 36 2, 6 6 74 3, 6 6 83 3, 6 6 86 1,
  12 6 77 3, 12 6 86 3, 12 6 89 1, 18 6 77 3, 18 6 86 3, 18 6 89 1, 24 12 77 3, 24 12 86 3,
  24 12 89 1, 24 24 24 2, 24 24 31 2, 24 24 36 2, 36 12 77 3, 36 12 86 3, 36 12 89 1, 48 12 77 3,
  48 12 86 3, 48 12 89 1, 48 24 24 2, 48 24 31 2, 48 24 36 2, 60 12 77 3, 60 12 86 3, 60 12 89 1,
  72 24 24 2, 72 24 31 2, 72 24 36 2, 72 24 74 3, 72 24 83 3, 72 24 86 1
  """

test "chords that are rolled into one another get their own notes" with scenarios {
  expect_own_notes(quick_chords, [1, 2, 3], 20, roll_ms: 35)
}

test "a trill on a tune's first note uses up none of the notes after it" with scenarios {
  keys = [
    77, 74, 76, 77, 74, 77, 76, 74, 74, 72, 74, 76, 74, 72, 71, 72, 74, 72, 71, 69, 71, 65, 71,
  ]
  rest = on_each_beat(keys, 1, first: 2)
  trill = List.filled_by(15, at => {
    role = if at == 0 { "note 0 2 74 1" } else { "extra" }
    "{80 * at} {74 + at % 2 * 2} 64 {80 * at + 70}  # {role}\n"
  })

  report = (trill + rest.map(note => own_line(600 * note.start, note))).join("")
  expect_report("0 2 74 1\n{as_text(rest)}", report)
}

// 320 chords of six keys, each one of the seven triads of C major. No run of six comes twice.
fn triads() -> List<Note> {
  var notes = List<Note>(), x = 1
  for start in 0..320 {
    x = x * 75 % 65_537
    for i in 0..6 {
      key = player.white_key(21 + x % 7 + 2 * (i % 3) + 14 * (i / 3))
      notes.push(Note { start, length: 1, key, voice: if i < 3 { 1 } else { 2 } })
    }
  }

  notes
}

test "after a cut among full chords, the place is found again" with scenarios {
  notes = triads()
  lines = notes[..80 * 6].map(note => own_line(600 * note.start, note))
    + notes[160 * 6..].map(note => own_line(600 * (note.start - 80), note))
  with_take(as_text(notes), lines.join(""), () => {
    report = run_command("align score take").stdout
    expect report.starts_with(lines[..80 * 6].join(""))
    expect report.ends_with(lines[86 * 6..].join(""))
    expect coded_bytes().size < 400
  })
}

test "pedalling changes no press's note, with both hands or one" with scenarios {
  written = player.compose(1, 8)
  style = Style { slips: 0.03, trills: 0.2, left_out: each([], [1], [2, 3]) }
  practice = player.play(written, [(0, 8 * bar_ticks)], style, 1)
  dry = performance.format(practice.events())
  pedalled = performance.format(practice.pedalled(written, Footwork { travel_ms: 100.0 }, 1))
  with_take(as_text(written.notes), pedalled, () => {
    report = run_command("align score -", input: pedalled).stdout
    expect report.lines().filter(line => not line.ends_with("  # pedal"))
      == run_command("align score -", input: dry).stdout.lines()
    expect performance.format(performance.parse(report)) == pedalled
    expect run_command("decode score coded") == CommandResult { stdout: pedalled }
  })
}

// Some voices are left out.

const tune_over_broken_chords = """
  0 2 60 2, 0 8 72 1, 2 2 67 2, 4 2 64 2, 6 2 67 2, 8 2 60 2, 8 4 76 1, 10 2 67 2, 12 2 64 2,
  12 4 79 1, 14 2 67 2, 16 2 62 2, 16 6 71 1, 18 2 67 2, 20 2 65 2, 22 1 72 1, 22 2 67 2,
  23 1 74 1, 24 2 60 2, 24 4 72 1, 26 2 67 2, 28 2 64 2, 30 2 67 2, 32 2 60 2, 32 8 81 1,
  34 2 69 2, 36 2 65 2, 38 2 69 2, 40 2 60 2, 40 4 79 1, 42 2 67 2, 44 2 64 2, 44 4 84 1,
  46 2 67 2, 48 2 59 2, 48 4 79 1, 50 2 67 2, 52 2 62 2, 52 2 77 1, 54 1 76 1, 54 2 67 2,
  55 1 77 1, 56 2 60 2, 56 4 76 1, 58 2 67 2, 60 2 64 2, 62 2 67 2
  """

test "a tune without its broken chords gets its own notes" with scenarios {
  expect_own_notes(tune_over_broken_chords, [1], 125)
}

const hymn = """
  0 1 48 4, 0 1 55 3, 0 1 64 2, 0 1 76 1, 1 1 48 4, 1 1 55 3, 1 1 64 2, 1 1 76 1, 2 1 50 4,
  2 1 57 3, 2 1 65 2, 2 1 77 1, 3 1 52 4, 3 1 55 3, 3 1 60 2, 3 1 79 1, 4 1 52 4, 4 1 55 3,
  4 1 60 2, 4 1 79 1, 5 1 50 4, 5 1 57 3, 5 1 65 2, 5 1 77 1, 6 1 48 4, 6 1 55 3, 6 1 64 2,
  6 1 76 1, 7 1 43 4, 7 1 55 3, 7 1 59 2, 7 1 74 1, 8 1 45 4, 8 1 52 3, 8 1 60 2, 8 1 72 1,
  9 1 45 4, 9 1 52 3, 9 1 60 2, 9 1 72 1, 10 1 43 4, 10 1 55 3, 10 1 59 2, 10 1 74 1, 11 1 48 4,
  11 1 55 3, 11 1 64 2, 11 1 76 1
  """

test "the bass of a hymn gets its own notes" with scenarios { expect_own_notes(hymn, [4], 600) }

test "the alto of a hymn gets its own notes when the fermatas are held" with scenarios {
  soprano = on_each_beat([74, 77, 74, 74, 71, 72, 74, 76, 77, 76, 72, 74, 71, 72, 74, 77], 1)
  alto = on_each_beat([64, 65, 65, 64, 67, 64, 64, 62, 62, 62, 65, 62, 64, 62, 64, 62], 2)
  tenor = on_each_beat([62, 60, 62, 64, 64, 62, 62, 60, 59, 60, 60, 57, 59, 62, 59, 57], 3)
  bass = on_each_beat([48, 45, 45, 48, 50, 53, 52, 52, 52, 53, 53, 53, 53, 53, 50, 52], 4)
  report = alto.map(note => own_line(600 * note.start + 1200 * (note.start / 4), note)).join("")
  expect_report(as_text(soprano + alto + tenor + bass), report)
}

const runs_over_bass = """
  0 1 72 1, 0 8 48 2, 1 1 74 1, 2 1 76 1, 3 1 77 1, 4 1 79 1, 5 1 81 1, 6 1 83 1, 7 1 84 1,
  8 1 86 1, 8 8 43 2, 9 1 84 1, 10 1 83 1, 11 1 81 1, 12 1 79 1, 13 1 77 1, 14 1 76 1, 15 1 74 1,
  16 1 72 1, 16 8 45 2, 17 1 74 1, 18 1 76 1, 19 1 77 1, 20 1 79 1, 21 1 81 1, 22 1 83 1,
  23 1 84 1, 24 1 86 1, 24 8 40 2, 25 1 84 1, 26 1 83 1, 27 1 81 1, 28 1 79 1, 29 1 77 1,
  30 1 76 1, 31 1 74 1, 32 1 72 1, 32 8 41 2, 33 1 74 1, 34 1 76 1, 35 1 77 1, 36 1 79 1,
  37 1 81 1, 38 1 83 1, 39 1 84 1, 40 1 86 1, 40 8 36 2, 41 1 84 1, 42 1 83 1, 43 1 81 1,
  44 1 79 1, 45 1 77 1, 46 1 76 1, 47 1 74 1, 48 1 72 1, 48 8 41 2, 49 1 74 1, 50 1 76 1,
  51 1 77 1, 52 1 79 1, 53 1 81 1, 54 1 83 1, 55 1 84 1, 56 1 86 1, 56 8 43 2, 57 1 84 1,
  58 1 83 1, 59 1 81 1, 60 1 79 1, 61 1 77 1, 62 1 76 1, 63 1 74 1
  """

test "long bass notes without the runs above them get their own notes" with scenarios {
  expect_own_notes(runs_over_bass, [2], 120)
}

const repeated_chords = """
  0 24 26 2, 0 24 33 2, 0 24 38 2, 0 24 71 3, 0 24 79 3, 0 24 83 1, 24 6 77 3, 24 6 86 3,
  24 6 89 1, 24 24 26 2, 24 24 33 2, 24 24 38 2, 30 6 77 3, 30 6 86 3, 30 6 89 1, 36 6 77 3,
  36 6 86 3, 36 6 89 1, 42 6 77 3, 42 6 86 3, 42 6 89 1, 48 24 26 2, 48 24 33 2, 48 24 38 2,
  48 24 77 3, 48 24 86 3, 48 24 89 1, 72 6 76 3, 72 6 84 3, 72 6 88 1, 72 24 26 2, 72 24 33 2,
  72 24 38 2, 78 6 77 3, 78 6 86 3, 78 6 89 1, 84 6 76 3, 84 6 84 3, 84 6 88 1, 90 6 69 3,
  90 6 77 3, 90 6 81 1
  """

test "right-hand chords alone get their own notes" with scenarios {
  expect_own_notes(repeated_chords, [1, 3], 20)
}

type Texture = tune | hands | hymn | chords
type Bar = Int where 0 <= it < 8

fn Texture.compose(self, seed: Int) -> Score {
  match self {
    :tune => player.compose(seed, 16)
    :hands => player.compose_hands(seed, 16)
    :hymn => player.compose_hymn(seed, 16)
    :chords => player.compose_chords(seed, 16, 6)
  }
}

// How many presses get the notes that were meant. A shared note may be given to any of its voices.
fn own_notes(score_name: Str, meant: [Note]) -> Int {
  var count = 0
  for at, line in run_command("align {score_name} take").stdout.lines() {
    if line.contains("# note {meant[at].start} {meant[at].length} {meant[at].key} ") { count += 1 }
  }

  count
}

test "whichever voices are played, they get their own notes and a file as small as theirs" (
  texture: Texture,
  seed: u8,
  is_left_out: [Bool; 6],
  from: Bar,
) with scenarios {
  written = texture.compose(seed)
  left_out = [u8(1), 2, 3, 4, 5, 6].filter(voice => is_left_out[voice - 1])
  practice = player.play(written, [(from * bar_ticks, 16 * bar_ticks)], Style { left_out }, seed)
  if practice.presses.is_empty() { return }
  input = performance.format(practice.events())
  with_take(as_text(written.notes), input, () => {
    expect run_command("decode score coded").stdout == input
    whole_size = coded_bytes().size
    write_file("own", as_text(written.notes.filter(note => not left_out.has(note.voice))))
    expect run_command("encode own take -o coded") == CommandResult {}
    expect 100 * coded_bytes().size + 800 >= 98 * whole_size

    // A passage in the middle of one voice may be just like another, even in its own score.
    meant =
      practice.meant.map(note => written.notes[note else panic("clean playing has no extras")])
    right = own_notes("score", meant)
    expect 100 * right >= 95 * meant.size or (from > 0 and right >= own_notes("own", meant))
  })
}
