import ./player { Style, bar_ticks }
import ./score { Note }

fn scouted(written: Score, bars: [(Int, Int)], style: Style) -> List<u8>? {
  spans = bars.map(((from, to)) => (from * bar_ticks, to * bar_ticks))
  voices_played(written, player.play(written, spans, style, 1).presses)
}

test "each choice of a hymn's voices is told apart, though they meet and cross" {
  (played, left_out) = player.hymn_voices(each(1..15))
  expect scouted(player.compose_hymn(1, 8), [(0, 8)], Style { left_out }) == played
}

test "one hand is found through slips, trills, rolls and jumps, in any unit of time" {
  style = each(Style { slips: 0.03, trills: 0.3 }, Style { roll_ms: 35.0 }, Style { tick_ms: 4e4 })
  bars = [(9, 13), (2, 6), (4, 8)]
  expect scouted(player.compose_hands(1, 16), bars, Style { ..style, left_out: [2] }) == [1, 3]
}

test "a slow tune is found though most of its presses are a trill" {
  tune = [(0, 4, 71), (4, 8, 74), (12, 4, 72), (16, 8, 76), (24, 8, 72)].map(
    ((start, length, key)) => Note { start, length, key, voice: 1 }
  )
  under =
    List.filled_by(32, at => Note { start: at, length: 1, key: [59, 65, 62, 65][at % 4], voice: 2 })
  trill = List.filled_by(16, at => (75 * at, 71 + at % 2))
  presses = (trill + tune[1..].map(note => (300 * note.start, note.key))).map(
    ((time, key)) => Press { time, key, strength: 64, release: time + 60 }
  )
  expect voices_played(Score(tune + under, []), presses) == [1]
}

test "four notes that are played twice are enough" {
  expect scouted(player.compose_hymn(1, 1), [(0, 1), (0, 1)], Style { left_out: [1, 2, 3] }) == [4]
}

test "nothing is proposed if every voice is played, or none" {
  written = player.compose(1, 8)
  expect scouted(written, [(0, 8)], Style { slips: 0.03 }) is none
  expect scouted(written, [], Style {}) is none
  presses = performance.presses_of(performance.parse("0 60 64 9\n10 62 64 19"))
  expect voices_played(score.parse(""), presses) is none
}

test "one voice of a round is taken for just one" {
  tune = player.compose(1, 16).notes.filter(note => note.voice == 1)
  echo = tune.map(note => Note { ..note, start: note.start + 2 * bar_ticks, voice: 2 })
  expect scouted(Score(tune + echo, []), [(0, 16)], Style { left_out: [2] }) == [1]
}
