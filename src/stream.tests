import random
import ./align
import ./performance { Pedal, PedalMove, Press, events_of, presses_of }
import ./player { Footwork, Style, bar_ticks }
import ./score { Note, Repeat }

fn minuet_take(style: Style, is_pedalled: Bool = false) -> List<Event> {
  played = player.play(player.minuet(), [(0, 96), (0, 192)], Style { ..style, tick_ms: 230.0 }, 1)
  if is_pedalled {
    played.pedalled(player.minuet(), Footwork { ticks: 6 }, 1)
  } else {
    played.events()
  }
}

const rough = Style { slips: 0.02, trills: 0.1 }
const rough_tune = Style { ..rough, left_out: [2, 3] }

test "only a take that leaves out voices needs version 2, and its header names the rest" {
  expect encode(player.minuet(), minuet_take(rough))[3] == 1
  coded = encode(player.minuet(), minuet_take(rough_tune))
  expect coded[3] == 2 and coded[20..22] == [1, 1]
}

test "only a take with moves needs version 3, or 4 if it leaves out voices" {
  expect encode(player.minuet(), minuet_take(rough, is_pedalled: true))[3] == 3
  coded = encode(player.minuet(), minuet_take(rough_tune, is_pedalled: true))
  expect coded[3] == 4 and coded[20..22] == [1, 1]
}

// Drawn events would seldom all be presses, so each list is also tried without its moves.
fn with_or_without_moves(played: [Event]) -> List<Event> {
  events = played.sorted_by(event => event.time())
  each(events, events_of(presses_of(events)))
}

test "any events come back exactly, against any score" (
  notes: List<Note>,
  repeats: List<Repeat>,
  played: List<Event>,
) {
  written = Score(notes, repeats)
  events = with_or_without_moves(played)
  expect decode(written, encode(written, events)) == events
}

test "any events come back exactly, whichever voices are said to be played" (
  notes: List<Note>,
  chosen: List<u8>,
  played: List<Event>,
) {
  written = Score(notes, [])
  voices = Set.of(chosen).keys().first_items(voice_count - 1)
  events = with_or_without_moves(played)
  var matched = Deque.of(align.align(written.only(voices), presses_of(events)).roles)
  var roles = List<Role>()
  for event in events {
    roles.push(
      if event is :press(_) { matched.pop_front() else panic("each has one") } else { :extra }
    )
  }

  expect decode(written, write_file(written, copy voices, events, roles)) == events
}

type Extreme = zero | one | huge | most

fn Extreme.value(self) -> Int { [0, 1, 1 << 53, Int.max_value()][Int(self)] }

// With one key throughout, the presses are matched, and so reach the tempo and the touch.
test "extreme numbers come back exactly" (
  spans: List<(Extreme, Extreme)>,
  played: List<(Extreme, Extreme, u16)>,
  moved: List<(Extreme, PedalMove)>,
) {
  notes = spans.map(((a, b)) => Note { start: a.value(), length: b.value(), key: 60, voice: 255 })
  written = Score(notes, [Repeat { start: 0, end: Int.max_value(), first_ending: none }])
  presses = played.map(((a, b, strength)) => {
    Press { time: a.value(), key: 60, strength: Int(strength), release: max(a.value(), b.value()) }
  })

  moves = moved.map(((time, move)) => Event.move(PedalMove { ..move, time: time.value() }))
  events = with_or_without_moves(events_of(presses) + moves)
  expect decode(written, encode(written, events)) == events
}

// A block's header leaves it 2 KB for each event, and nothing proves that that's enough.
test "a full block of the wildest events fits with room to spare" {
  period = each(1, 8)
  are_moves = each(false, true)
  var rng = random.new(1), time = 0
  events = List.filled_by(first_block_events + block_events, at => {
    // The model gets used to exact guesses, so that each miss costs all that it can.
    is_wild = at % period == 0
    time += if is_wild { rng.below(1 << 52) } else { 0 }
    if are_moves {
      return Event.move(PedalMove { time, pedal: Pedal.all[rng.below(3)], depth: rng.below(128) })
    }

    hold = if is_wild { rng.below(1 << 62) } else { 0 }
    :press(Press { time, key: rng.below(128), strength: rng.below(65_536), release: time + hold })
  })

  coded = encode(player.minuet(), events)
  expect decode(player.minuet(), coded) == events and coded.size < 200 * events.size
}

test "a performance may end at, or either side of, a block's edge" {
  written = player.compose(1, 80)
  played = player.play(written, [(0, 80 * bar_ticks)], rough, 1)
  whole = each(played.events(), played.pedalled(written, Footwork {}, 1))
  events = whole[..each(0, 1, 63, 64, 65, 1087, 1088, 1089)]
  expect decode(written, encode(written, events)) == events
}

test "a score that differs by one note is refused" {
  coded =
    encode(player.minuet(), minuet_take(each(rough, rough_tune), each(false, true))[..each(0, 100)])
  var notes = copy player.minuet().notes
  notes[notes.size - 1].length += 1
  repeats = [(0, 96), (96, 192)].map(((start, end)) => Repeat { start, end, first_ending: none })
  expect decode(Score(notes, repeats), coded) fails :different_score
}

test "given a byte at a time, the first events are out before a third of the file is in" {
  written = player.minuet()
  events = minuet_take(rough, each(false, true))
  coded = encode(written, events)
  var decoder = Decoder(written), heard = List<Event>()
  for at, byte in coded {
    expect decoder.finish() fails :cut_short
    decoder.add([byte])
    while decoder.next_block() is some(block) { heard.extend(block) }
    if at == coded.size / 3 { expect heard == events[..64] }
  }

  decoder.finish()
  expect heard == events
}

test "a header that names voices may arrive a byte at a time" {
  written = player.minuet()
  events = minuet_take(rough_tune, each(false, true))
  var decoder = Decoder(written), heard = List<Event>()
  for byte in encode(written, events) {
    expect decoder.finish() fails :cut_short
    decoder.add([byte])
    while decoder.next_block() is some(block) { heard.extend(block) }
  }

  decoder.finish()
  expect heard == events
}

test "damage to any byte is reported, and no wrong event is let out first" {
  written = player.minuet()
  events = minuet_take(each(rough, rough_tune), each(false, true))[..70]
  coded = encode(written, events)
  for at in 0..coded.size {
    var damaged = copy coded, decoder = Decoder(written), heard = List<Event>()
    damaged[at] ^= u8(1) << (at % 8)
    decoder.add(damaged)
    while (decoder.next_block() catch _ { none }) is some(block) { heard.extend(block) }
    expect heard.size < events.size and heard == events[..heard.size]
    expect decoder.finish() fails _
  }
}

test "a block that's dropped, repeated or taken from another performance is reported" {
  written = player.minuet()
  presses = List.filled_by(1100, at => Press { time: at, key: 60, strength: 64, release: at })
  coded = encode(written, events_of(presses))
  other = encode(written, events_of([Press { ..presses[0], strength: 65 }] + presses[1..]))
  second = end_of_block(coded, fingerprint_end)
  third = end_of_block(coded, second)
  spliced = each(
    concat([coded[..second], coded[third..]]),
    concat([coded[..third], coded[second..]]),
    concat([coded[..second], other[end_of_block(other, fingerprint_end)..]]),
  )

  expect decode(written, spliced) fails :damaged
}

fn end_of_block(coded: [u8], start: Size) -> Size {
  start + 8 + Int((coded.le32(start) else panic("a block begins with its sizes")) >> count_bits)
}

test "other files, other versions and trailing bytes are refused" {
  written = player.minuet()
  var coded = encode(written, [])
  expect decode(written, "0 60") fails :not_coded
  expect decode(written, coded + [0]) fails :trailing_bytes
  coded[3] = each(0, 5)
  expect decode(written, coded) fails :other_version
}

fn bits_per_press(written: Score, presses: [Press]) -> F64 {
  8.0 * F64(encode(written, events_of(presses)).size) / F64(presses.size)
}

// A piece of 40 bars, played without its repeat.
fn piece_take(style: Style) -> (Score, List<Press>) {
  written = player.compose(1, 40)
  (written, player.play(written, player.route(40, takes_repeat: false), style, 1).presses)
}

// The simulated player's own randomness is about 17 bits a press.
test "files are small, and the score is what makes them so" {
  (written, clean) = piece_take(Style {})
  expect bits_per_press(written, clean) < 19.0
  expect bits_per_press(written, piece_take(rough).1) < 20.0
  expect bits_per_press(written, piece_take(Style { expression: 0.0 }).1) < 3.5
  expect 25.0 < bits_per_press(each(score.parse(""), player.compose(2, 40)), clean) < 32.0
}

test "a long silence near the start doesn't spoil the predictions after it" {
  (piece, presses) = piece_take(Style {})
  written = each(piece, score.parse(""))
  from = each(0, 1100, 1600, 9000)
  delayed = presses.map(press => {
    silence = if press.time < from { 0 } else { 1_000_000_000 }
    Press { ..press, time: press.time + silence, release: press.release + silence }
  })

  expect bits_per_press(written, delayed) < bits_per_press(written, presses) + 0.5
}

// What the moves add to a take's file, in bits for each.
fn bits_per_move(written: Score, footwork: Footwork, bars: Int, seed: Int) -> F64 {
  played = player.play(written, [(0, bars * bar_ticks)], Style {}, seed)
  events = played.pedalled(written, footwork, seed)
  added = encode(written, events).size - encode(written, played.events()).size
  8.0 * F64(added) / F64(events.size - played.presses.size)
}

test "ordinary pedalling adds under 16 bits a move, and far fewer if it's reported as it travels" {
  written = each(player.compose(1, 24), player.compose_hymn(1, 24))
  footwork = Footwork { ticks: each(12, 48), is_late: each(true, false) }
  expect bits_per_move(written, footwork, 24, 1) < 13.0
  expect bits_per_move(written, Footwork { ..footwork, travel_ms: 100.0 }, 24, 1) < 7.0
}

test "however many moves come first, the first of them are out within 200 bytes" {
  moves =
    List.filled_by(3000, at => Event.move(PedalMove { time: at, pedal: :soft, depth: at % 128 }))
  events = moves + [:press(Press { time: 3000, key: 60, strength: 64, release: 3100 })]
  written = player.minuet()
  var decoder = Decoder(written)
  decoder.add(encode(written, events).first_items(200))
  expect decoder.next_block() == moves[..64]
}

// Lets same_bytes.tests code a take with matches of its own choosing.
pub fn encode_with_roles(
  written: Score,
  voices: List<u8>?,
  events: [Event],
  roles: [Role],
) -> List<u8> {
  write_file(written, voices, events, roles)
}
