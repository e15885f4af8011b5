import ./player { Style, bar_ticks }
import ./score { Note }

// The voice that each press is given to, or 0 for an extra.
fn voices_given(written: Score, presses: [Press]) -> List<Int> {
  follow(written, presses)
    .roles_in(written)
    .map(role => if role is :note(note) { Int(written.notes[note].voice) } else { 0 })
}

test "a note that's shared with a voice that's left out still goes to the lowest-numbered" {
  bass = [48, 50, 52, 55, 53, 52, 50, 48]
  tenor = [55, 57, 55, 55, 57, 60, 59, 55]
  written =
    score.parse(List.filled_by(8, at => "{at} 1 {bass[at]} 4\n{at} 1 {tenor[at]} 3").join("\n"))
  presses =
    List.filled_by(8, at => Press { time: 500 * at, key: bass[at], strength: 64, release: 9999 })
  expect follow(written, presses).voices == [4]
  expect voices_given(written, presses) == [4, 4, 4, 3, 4, 4, 4, 4]
}

test "one voice takes or skips a repeat" {
  written = player.compose(each(0..4), 16)
  played = player.play(written, player.route(16, each(false, true)), Style { left_out: [1, 3] }, 1)
  meant = played.meant.map(note => Role.note(note else panic("clean playing has no extras")))
  expect follow(written, played.presses).roles_in(written) == meant
}

test "a take with both hands is followed against the whole score" {
  written = each(player.compose(1, 16), player.compose_hymn(1, 16), player.compose_hands(1, 16))
  style = each(Style {}, Style { slips: 0.03, trills: 0.3 }, Style { roll_ms: 35.0 })
  bars = each(3, 16)
  expect follow(written, player.play(written, [(0, bars * bar_ticks)], style, 1).presses).voices
    is none
}

test "voices that join in for only a few bars keep their notes" {
  written = player.compose_hymn(1, 24)
  sounded = written.notes.filter(note => note.voice <= 2 or note.start / bar_ticks is 10..=13)
  played = player.play(Score(sounded, []), [(0, 24 * bar_ticks)], Style {}, 1)
  expect not voices_given(written, played.presses).has(0)
}

// Against the whole score, its first presses happen to fit a chord elsewhere, with every voice.
test "a passage that fits by chance doesn't bring back a voice" {
  written = player.compose_chords(252, 16, 6)
  played = player.play(written, [(4 * bar_ticks, 16 * bar_ticks)], Style { left_out: [5] }, 252)
  expect follow(written, played.presses).voices == [1, 2, 3, 4, 6]
}

type Choice = Int where 1 <= it <= 15
type PhraseBeats = Int where 3 <= it <= 8
type PauseBeats = Int where 1 <= it <= 200

fn play_hymn(written: Score, choice: Choice, pauses: [(Int, F64)], seed: Int) -> List<Press> {
  (_, left_out) = player.hymn_voices(choice)
  player.play(written, [(0, 8 * bar_ticks)], Style { left_out, pauses }, seed).presses
}

test "fermatas change neither the voices that are followed nor any press's note" (
  seed: u8,
  choice: Choice,
  phrase: PhraseBeats,
  pause: PauseBeats,
) {
  written = player.compose_hymn(seed, 8)
  pauses = List.filled_by(32 / phrase, at => (12 * phrase * (at + 1), 480.0 * F64(pause)))
  expect follow(written, play_hymn(written, choice, pauses, seed))
    == follow(written, play_hymn(written, choice, [], seed))
}

type Beat = Int where 1 <= it < 64

test "one pause, wherever it is, doesn't change which voices are followed" (
  seed: u8,
  is_hymn: Bool,
  is_tune: Bool,
  beat: Beat,
  pause: PauseBeats,
) {
  written = if is_hymn { player.compose_hymn(seed, 4) } else { player.compose(seed, 4) }
  left_out = [u8(1), 2, 3, 4].filter(other => other != if is_tune { 1 } else { 2 })
  style = Style { left_out, pauses: [(3 * beat, 480.0 * F64(pause))] }
  paused = player.play(written, [(0, 4 * bar_ticks)], style, seed).presses
  steady = player.play(written, [(0, 4 * bar_ticks)], Style { left_out }, seed).presses
  expect follow(written, paused).voices == follow(written, steady).voices
}

type Few = Int where 0 <= it <= 3

// With so few keys and starts, most notes are shared.
test "in the whole score, each role is a note with the same start and key, and none are merged" (
  notes: List<(Few, Few, Few)>,
  voices: List<Few>,
) {
  written =
    Score(notes.map(((start, key, voice)) => Note { start, length: 1, key, voice: u8(voice) }), [])
  chosen = voices.map(voice => u8(voice))
  played = written.only(chosen)
  every_note = List.filled_by(played.notes.size, note => Role.note(note))
  roles = Following { voices: chosen, roles: every_note }.roles_in(written)
  expect Set.of(roles).size == roles.size
  for at, role in roles {
    :note(note) = role else panic("a match stays one")
    expect written.notes[note].start == played.notes[at].start
    expect written.notes[note].key == played.notes[at].key
  }
}
