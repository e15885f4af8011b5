import ./player { Style, Take, bar_ticks }
import ./score { Note }

// Aligns presses such as "0:60 500:62", which are times and keys, to a scale of six even notes.
fn against_scale(played: Str) -> Text {
  written = score.parse("0 1 60 1\n1 1 62 1\n2 1 64 1\n3 1 65 1\n4 1 67 1\n5 1 69 1\nrepeat 0 3")
  lines = played.words().map(word => "{word.replace(":", " ")} 64 99999")
  align(written, performance.presses_of(performance.parse(lines.join("\n")))).roles
    .map(role => if role is :note(note) { "{note}" } else { "x" })
    .join(" ")
}

test "a repeat may be skipped or taken" {
  expect against_scale("0:60 500:62 1000:64 1500:65 2000:67 2500:69") == "0 1 2 3 4 5"
  expect against_scale("0:60 500:62 1000:64 1500:60 2000:62 2500:64 3000:65") == "0 1 2 0 1 2 3"
}

test "a wrong key is matched to the note that it stands for" {
  expect against_scale("0:60 500:62 1000:64 1500:66 2000:67 2500:69") == "0 1 2 3 4 5"
}

test "a key that's a tone or an octave off is matched, and any other is an extra" {
  (off, role) = each((-2, "4"), (12, "4"), (-12, "4"), (5, "x"), (11, "x"), (13, "x"), (24, "x"))
  expect against_scale("0:60 500:62 1000:64 1500:65 2000:{67 + off} 2500:69") == "0 1 2 3 {role} 5"
}

test "a key that's struck again doesn't match its note again" {
  roles = against_scale("0:60 500:62 1000:64 1500:65 2000:67 2500:69 3000:69 3500:69")
  expect roles == "0 1 2 3 4 5 x x"
}

test "a missed note is passed over" {
  expect against_scale("0:60 500:62 1500:65 2000:67 2500:69") == "0 1 3 4 5"
}

test "an ornament's notes are extras, even on the key of the next written note" {
  expect against_scale("0:60 500:62 1000:64 1070:65 1140:64 1500:65 2000:67") == "0 1 2 x x 3 4"
}

test "a long pause doesn't lose the place" {
  expect against_scale("0:60 500:62 1000:64 60000:65 60500:67") == "0 1 2 3 4"
}

test "presses that are nothing like the score are extras" {
  expect against_scale("0:20 500:100 1000:30") == "x x x"
  expect against_scale("") == ""
}

fn accuracy(written: Score, played: Take) -> F64 {
  share_as_meant(align(written, played.presses).roles, played.meant)
}

// The share of presses whose role is the one that the player meant.
fn share_as_meant(roles: [Role], notes: [Size?]) -> F64 {
  var right = 0
  for at, role in roles {
    meant: Role = if notes[at] is some(note) { :note(note) } else { :extra }
    if role == meant { right += 1 }
  }

  F64(right) / F64(roles.size)
}

test "clean playing is aligned exactly, through first and second endings" {
  seed = each(0..4)
  written = player.compose(seed, 16)
  played = player.play(written, player.route(16, each(false, true)), Style {}, seed)
  expect accuracy(written, played) == 1.0
}

test "playing with many slips and trills is still aligned" {
  seed = each(0..4)
  written = player.compose(seed, 16)
  style = Style { slips: 0.03, trills: 0.3 }
  played = player.play(written, player.route(16, each(false, true)), style, seed)
  expect accuracy(written, played) > 0.97
}

test "the place is kept from one batch to the next" {
  written = player.compose(1, 280)
  played = player.play(written, [(0, 280 * bar_ticks)], Style {}, 1)
  expect played.presses.size > presses_per_batch and accuracy(written, played) == 1.0
}

test "a cut, a fresh start and a beginning in the middle are followed" {
  seed = each(0..4)
  written = player.compose(seed, 16)
  bars = each([(0, 3), (10, 16)], [(0, 12), (9, 16)], [(11, 16), (2, 6)])
  spans = bars.map(((from, to)) => (from * bar_ticks, to * bar_ticks))
  expect accuracy(written, player.play(written, spans, Style {}, seed)) > 0.97
}

test "a cut is followed in a piece of full chords" {
  (size, seed, slips) = each((4, 20, 0.02), (8, 2, 0.0))
  written = player.compose_chords(seed, 32, size)
  spans = [(0, 4 * bar_ticks), (18 * bar_ticks, 32 * bar_ticks)]
  expect accuracy(written, player.play(written, spans, Style { slips }, seed)) > 0.97
}

type ChordSize = Int where 1 <= it <= 10
type Bar = Int where 0 <= it < 24
type SlipPercent = Int where 0 <= it <= 20

// What comes first may be rough, and may be from another piece altogether. The same key in the
// next chord is sometimes taken for a note, so this doesn't ask that every one is right.
test "whatever came before, the player is found again after a jump" (
  chord_size: ChordSize?,
  seed: u8,
  was_same_piece: Bool,
  slip_percent: SlipPercent,
  from: Bar,
  to: Bar,
) {
  written = compose_either(seed, chord_size)
  earlier = compose_either(if was_same_piece { seed } else { 256 }, chord_size)
  style = Style { slips: F64(slip_percent) / 100.0 }
  before = player.play(earlier, [(0, from * bar_ticks)], style, seed).presses
  after = player.play(written, [(to * bar_ticks, (to + 8) * bar_ticks)], Style {}, seed)
  delay = before.last()?.time else 0
  delayed = after.presses.map(press => {
    Press { ..press, time: press.time + delay, release: press.release + delay }
  })

  expect share_as_meant(align(written, before + delayed).roles[before.size..], after.meant) > 0.7
}

// A piece of 32 bars, which is a tune and its accompaniment unless it has a size of chord.
fn compose_either(seed: Int, chord_size: ChordSize?) -> Score {
  size = chord_size else return player.compose(seed, 32)
  player.compose_chords(seed, 32, size)
}

type FullSize = Int where 6 <= it <= 16
type Beat = Int where 0 <= it < 280

// With no beats before the jump, the take starts partway. A sequencer's chords go down in order of
// key, and a smaller one is the start of a larger.
test "six chords after any jump, each press has its own note, however few chords the piece has" (
  seed: u8,
  size: FullSize,
  has_mixed_sizes: Bool,
  is_sequenced: Bool,
  from: Beat,
  to: Beat,
) {
  written = player.compose_triads(seed, 80, if has_mixed_sizes { [size, size + 1] } else { [size] })
  style = if is_sequenced { Style { expression: 0.0, roll_ms: 1.0 } } else { Style {} }
  spans = [(0, 12 * from), (12 * to, 12 * (to + 20))]
  played = player.play(written, spans, style, seed)
  settled = written.chords[from].first + written.chords[to + 6].first - written.chords[to].first
  roles = align(written, played.presses).roles
  expect share_as_meant(roles[settled..], played.meant[settled..]) == 1.0
}

type Step = Int where -2 <= it <= 2
type Neighbor = Int where -2 <= it <= 2 and it != 0
type Beats = Int where 1 <= it <= 4
type TrillMs = Int where 50 <= it <= 120

// Each is a step from the note before, and may be trilled with a neighboring key.
data TuneNote { step: Step, beats: Beats, trill: Neighbor? }
type Tune = List<TuneNote> where it.size <= 30

// The tune keeps to five keys, so that most of a trill's presses fit some note that's to come.
// Nothing in the presses says where one trill ends if another follows at once, so none does.
test "in any tune, a trill's first press gets its note, and the rest are extras" (
  tune: Tune,
  trill_ms: TrillMs,
) {
  var notes = List<Note>(), played = Take { presses: [], meant: [] }
  var start = 0, key = 74, was_trilled = false
  for at, next in tune {
    key = (key + next.step).clamp(72, 76)
    notes.push(Note { start, length: next.beats, key, voice: 1 })
    neighbor = if was_trilled { 0 } else { next.trill else 0 }
    was_trilled = neighbor != 0
    gap = if was_trilled { trill_ms } else { 600 * next.beats }
    for i in 0..600 * next.beats / gap {
      time = 600 * start + i * gap
      release = time + gap - 10
      played.presses.push(Press { time, key: key + i % 2 * neighbor, strength: 64, release })
      played.meant.push(if i == 0 { at } else { none })
    }

    start += next.beats
  }

  expect tune.is_empty() or accuracy(Score(notes, []), played) == 1.0
}

type TrillNotes = Int where 3 <= it <= 40

test "a trill that's written out is matched note for note, even at the start" (
  seed: u8,
  count: TrillNotes,
  is_first: Bool,
) {
  trill =
    List.filled_by(count, at => Note { start: 3 * at, length: 3, key: 74 + at % 2 * 2, voice: 1 })
  tune = player.compose(seed, 2).notes.filter(note => note.voice == 1)
  (first, second, delay) = if is_first {
    (trill, tune, 3 * count)
  } else {
    (tune, trill, 2 * bar_ticks)
  }

  written = Score(first + second.map(note => Note { ..note, start: note.start + delay }), [])
  expect accuracy(written, player.play(written, [(0, 5 * bar_ticks)], Style {}, seed)) == 1.0
}

// At the old tempo, a step to the next key and back is as quick as an ornament.
test "a tune that's suddenly three times as fast isn't taken for trills" {
  seed = each(0..40)
  written = player.compose_hymn(seed, 12).only([2])
  played = player.play(written, [(0, 12 * bar_ticks)], Style { expression: 0.0 }, seed)
  presses = played.presses.map(press => {
    time = min(press.time, 8000 + press.time / 3)
    Press { ..press, time, release: time + 100 }
  })

  expect accuracy(written, Take { ..played, presses }) == 1.0
}

type RollMs = Int where 0 <= it <= 35

// Each is hard to account for where it is, and the same chords are written all over the piece.
test "chords that are played once through, thinned or rolled, aren't matched twice" (
  seed: u8,
  has_left_hand: Bool,
  roll_ms: RollMs,
) {
  written = player.compose_hands(seed, 16)
  style = if has_left_hand {
    Style { tick_ms: 20.0, expression: 0.0, roll_ms: F64(roll_ms) }
  } else {
    Style { left_out: [2] }
  }

  played = player.play(written, [(0, 16 * bar_ticks)], style, seed)
  roles = align(written, played.presses).roles
  matched = roles.filter(role => role is not :extra)
  expect Set.of(matched).size == matched.size
  expect share_as_meant(roles, played.meant) > 0.9
}

// The first few presses happen to fit the opening chords, a few milliseconds apart.
test "a tempo that came from chance matches doesn't outlast them" {
  written = player.compose_chords(4, 32, 10)
  played = player.play(written, [(5 * bar_ticks, 13 * bar_ticks)], Style {}, 4)
  expect share_as_meant(align(written, played.presses).roles[20..], played.meant[20..]) == 1.0
}

test "a tune that several voices have in unison is matched, with one press for each key" {
  voices = each(2, 4)
  tune = player.compose(1, 16).notes.filter(note => note.voice == 1)
  written = Score(tune.flat_map(note => in_unison(note, voices)), [])
  played = player.play(Score(tune, []), [(0, 16 * bar_ticks)], Style {}, 1)
  expect align(written, played.presses).roles
    == List.filled_by(tune.size, at => Role.note(at * voices))
}

fn in_unison(note: Note, voices: Int) -> List<Note> {
  List.filled_by(voices, at => Note { ..note, voice: note.voice + u8(16 * at) })
}

type VoiceCount = Int where 1 <= it <= 3

test "the player is followed, however many voices share each note" (
  chord_size: ChordSize?,
  seed: u8,
  counts: [VoiceCount; 3],
  is_sequenced: Bool,
  from: Bar,
) {
  voices = counts.map(count => Int(count))
  expect unison_accuracy(compose_either(seed, chord_size), voices, is_sequenced, from, seed) > 0.7
}

test "spare voices don't crowd the beam, or set a false tempo" {
  (size, seed, voices, is_sequenced, from) =
    each((4, 0, [2, 2, 2], false, 0), (6, 0, [2, 2, 1], false, 0), (3, 79, [3, 2, 2], true, 14))

  expect unison_accuracy(compose_either(seed, size), voices, is_sequenced, from, seed) > 0.9
}

// Each chord is six presses, but they have only two keys, which fit all over the piece.
test "doubled keys don't make a passage distinctive" {
  expect unison_accuracy(compose_either(4, 2), [3], true, 11, 4) > 0.9
}

// Gives each note to as many voices as `voices` says in turn, and plays eight bars. A sequencer
// presses a key once for each voice. A press is right if it's matched to any of them.
fn unison_accuracy(plain: Score, voices: [Int], is_sequenced: Bool, from: Bar, seed: Int) -> F64 {
  var notes = List<Note>()
  for at, note in plain.notes { notes.extend(in_unison(note, voices[at % voices.size])) }
  written = Score(notes, [])
  source = if is_sequenced { written } else { plain }
  played = player.play(source, [(from * bar_ticks, (from + 8) * bar_ticks)], Style {}, seed)

  var right = 0
  for at, role in align(written, played.presses).roles {
    :note(index) = role else continue
    found = written.notes[index]
    meant = source.notes[played.meant[at] else panic("clean playing has no extras")]
    if found.start == meant.start and found.key == meant.key { right += 1 }
  }

  F64(right) / F64(played.presses.size)
}
