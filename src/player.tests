// A simulated composer and player, for tests. The player says which note each press was meant for.
import random { Rng }
import ./performance { Event, Pedal, PedalMove, Press, events_of }
import ./score { Note, Repeat, Score }

const minuet_text: [u8] = embed "../samples/minuet.score"

pub fn minuet() -> Score { score.parse(minuet_text) }

pub const bar_ticks = 48

// A wandering tune over block or broken chords. Its first half is repeated, with a first ending.
pub fn compose(seed: Int, bars: Int) -> Score {
  var rng = random.new(seed), notes = List<Note>(), degree = 44
  for beat in 0..bars * bar_ticks by 24 {
    length = [3, 4, 6, 6, 12, 24][rng.below(6)]
    for start in beat..beat + 24 by length {
      degree = (degree + rng.below(5) - 2).clamp(38, 50)
      notes.push(Note { start, length, key: white_key(degree), voice: 1 })
    }

    root = 24 + rng.below(7)
    is_broken = rng.chance(0.5)
    for i, above in [0, 4, 2, 7] {
      key = white_key(root + above)
      if is_broken {
        notes.push(Note { start: beat + 6 * i, length: 6, key, voice: 2 })
      } else {
        notes.push(Note { start: beat, length: 24, key, voice: if i == 0 { 2 } else { 3 } })
      }
    }
  }

  end = bars / 2 * bar_ticks
  Score(notes, [Repeat { start: 0, end, first_ending: end - bar_ticks }])
}

// The spans to play of a piece from `compose`, with its repeat or without.
pub fn route(bars: Int, takes_repeat: Bool) -> List<(Int, Int)> {
  end = bars / 2 * bar_ticks
  var spans: List<(Int, Int)> = [(0, end - bar_ticks), (end, bars * bar_ticks)]
  if takes_repeat { spans.insert(0, (0, end)) }
  spans
}

// A block chord of `size` keys on every beat. It moves up a tritone halfway through.
pub fn compose_chords(seed: Int, bars: Int, size: Int) -> Score {
  var rng = random.new(seed), notes = List<Note>()
  for start in 0..bars * bar_ticks by 12 {
    shift = if start < bars / 2 * bar_ticks { 0 } else { 6 }
    var degree = 21 + rng.below(7)
    for voice in reverse 1..=size {
      notes.push(Note { start, length: 12, key: white_key(degree) + shift, voice: u8(voice) })
      degree += 2 + rng.below(2)
    }
  }

  Score(notes, [])
}

// A chord on every beat, of a few triads in a few sizes. No run of six chords comes twice.
pub fn compose_triads(seed: Int, bars: Int, sizes: [Int]) -> Score {
  var rng = random.new(seed), chords = List<(Int, Int)>(), runs = Set<List<(Int, Int)>>()
  while chords.size < 4 * bars {
    chords.push((rng.below(5), sizes[rng.below(sizes.size)]))
    run = copy chords.last_items(6)
    if runs.has(run) { chords.pop() } else { runs.add(run) }
  }

  var notes = List<Note>()
  for beat, (root, size) in chords {
    for i in 0..size {
      key = white_key(14 + root + 2 * (i % 3) + 7 * (i / 3))
      notes.push(Note { start: 12 * beat, length: 12, key, voice: if i < 3 { 2 } else { 3 } })
    }
  }

  Score(notes, [])
}

// Chords of three keys in each hand. The left is voice 2, and changes only every other bar.
pub fn compose_hands(seed: Int, bars: Int) -> Score {
  var rng = random.new(seed), notes = List<Note>(), degree = 44, root = 14
  for beat in 0..bars * bar_ticks by 24 {
    length = [6, 12, 24][rng.below(3)]
    for start in beat..beat + 24 by length {
      degree = (degree + rng.below(9) - 4).clamp(38, 52)
      for below in [0, 2, 5] {
        key = white_key(degree - below)
        notes.push(Note { start, length, key, voice: if below == 0 { 1 } else { 3 } })
      }
    }

    if beat % (2 * bar_ticks) == 0 { root = 14 + rng.below(5) }
    for above in [0, 4, 7] {
      notes.push(Note { start: beat, length: 24, key: white_key(root + above), voice: 2 })
    }
  }

  Score(notes, [])
}

// Four voices, which move a step or two on most beats, and sometimes meet or cross.
pub fn compose_hymn(seed: Int, bars: Int) -> Score {
  var rng = random.new(seed), notes = List<Note>()
  for at, middle in [44, 39, 34, 28] {
    var degree = middle
    for start in 0..bars * bar_ticks by 12 {
      degree = (degree + rng.below(5) - 2).clamp(middle - 3, middle + 3)
      notes.push(Note { start, length: 12, key: white_key(degree), voice: u8(at + 1) })
    }
  }

  Score(notes, [])
}

// The bits of `choice` say which of a hymn's four voices are played, and which are left out.
pub fn hymn_voices(choice: Int) -> (List<u8>, List<u8>) {
  voices = [u8(1), 2, 3, 4]
  played = voices.filter(voice => (choice >> (voice - 1)) & 1 == 1)
  left_out = voices.filter(voice => not played.has(voice))
  (played, left_out)
}

pub fn white_key(degree: Int) -> Int { degree / 7 * 12 + [0, 2, 4, 5, 7, 9, 11][degree % 7] }

pub data Style {
  tick_ms: F64 = 40.0,
  expression: F64 = 1.0,          // 0 plays like a machine
  slips: F64 = 0.0,               // the chance of each of a wrong, a missed and a brushed note
  trills: F64 = 0.0,              // the chance of one on a long note of the tune
  roll_ms: F64 = 0.0,             // from each key of a chord to the one above it
  left_out: List<u8> = [],        // voices
  pauses: List<(Int, F64)> = [],  // each is a tick, and how many ms to wait before it
}

pub data Take { presses: List<Press>, meant: List<Size?> }

pub fn Take.events(self) -> List<Event> { events_of(@presses) }

type Player { style: Style, rng: Rng, played: List<(Press, Size?)> = [] }

// Plays each span of written time in turn.
pub fn play(written: Score, spans: [(Int, Int)], style: Style, seed: Int) -> Take {
  var player = Player { style, rng: random.new(seed) }
  var now = 1000.0, drift = 0.0, swell = 0.0
  for (from, to) in spans {
    var tick = from
    for chord in written.chords {
      if chord.start < from or chord.start >= to { continue }
      drift = 0.95 * drift + player.noise(0.04)
      swell = 0.95 * swell + player.noise(3.0)
      tick_ms = style.tick_ms * drift.exp()
      now += F64(chord.start - tick) * tick_ms
      now += style.pauses.filter(((at, _)) => tick < at <= chord.start).sum(((_, ms)) => ms)
      tick = chord.start
      for index in chord.first..chord.end {
        if style.left_out.has(written.notes[index].voice) { continue }
        roll = style.roll_ms * F64(chord.end - 1 - index)
        player.play_note(written.notes[index], index, now + roll, tick_ms, 58.0 + swell)
      }
    }

    now += F64(to - tick) * style.tick_ms
  }

  player.played.sort_by(((press, _)) => press.time)
  Take { presses: player.played.map(each => each.0), meant: player.played.map(each => each.1) }
}

fn Player.noise(edit self, size: F64) -> F64 { @rng.normal() * size * @style.expression }

// The tune is louder than the rest, more joined up, and a little early.
fn Player.play_note(edit self, note: Note, index: Size, beat: F64, tick_ms: F64, level: F64) {
  is_tune = note.voice == 1
  time = beat + @noise(8.0) - if is_tune { 15.0 * @style.expression } else { 0.0 }
  strength = level + if is_tune { 14.0 } else { 0.0 }
  length = F64(note.length) * tick_ms
  hold = length * if is_tune { 1.0 } else { 0.75 }
  neighbor = note.key + [-2, -1, 1, 2][@rng.below(4)]

  if @rng.chance(@style.slips) { return }
  if @rng.chance(@style.slips) { @press(time + 10.0, neighbor, 25.0, 40.0, none) }
  if is_tune and length > 400.0 and @rng.chance(@style.trills) {
    for i in 0..(length / 75.0).to_int_clamped() {
      meant: Size? = if i == 0 { index } else { none }
      @press(time + 75.0 * F64(i) + @noise(5.0), note.key + i % 2 * 2, strength, 60.0, meant)
    }
  } else {
    @press(time, if @rng.chance(@style.slips) { neighbor } else { note.key }, strength, hold, index)
  }
}

fn Player.press(edit self, at: F64, key: Int, level: F64, hold: F64, meant: Size?) {
  time = at.to_int_clamped(0)
  strength = (level + @noise(4.0)).to_int_clamped(1, 127)
  release = time + (hold * @noise(0.12).exp()).to_int_clamped(0)
  @played.push((Press { time, key, strength, release }, meant))
}

pub data Footwork {
  ticks: Int = 24,       // of written time, from one change of pedal to the next
  is_late: Bool = true,  // it comes up just after the new chord, and not just before it
  travel_ms: F64 = 0.0,  // if it reports a depth every 10 ms on its way, and not just 0 or 127
}

// Adds the moves of a sustain pedal that's changed with the harmony.
pub fn Take.pedalled(self, written: Score, footwork: Footwork, seed: Int) -> List<Event> {
  var rng = random.new(seed), events = @events(), harmony = -1, free_at = 0.0
  for at, press in @presses {
    start = written.notes[@meant[at] else continue].start
    if start / footwork.ticks == harmony { continue }
    up = F64(press.time) + 20.0 * rng.normal() + if footwork.is_late { 30.0 } else { -100.0 }
    if harmony >= 0 {
      free_at = move_pedal(edit events, max(up, free_at), false, footwork, edit rng)
    }

    down = max(up + 140.0 + 30.0 * rng.normal(), free_at)
    free_at = move_pedal(edit events, down, true, footwork, edit rng)
    harmony = start / footwork.ticks
  }

  events.sorted_by(event => event.time())
}

// Takes the pedal all the way down or up, slowly at each end. Returns when it can move again.
fn move_pedal(
  edit events: List<Event>,
  at: F64,
  is_down: Bool,
  footwork: Footwork,
  edit rng: Rng,
) -> F64 {
  reports = (footwork.travel_ms / 10.0 * (0.2 * rng.normal()).exp()).to_int_clamped(1)
  for done in 1..=reports {
    share = F64(done) / F64(reports)
    wobble = if done < reports { 1.5 * rng.normal() } else { 0.0 }
    gone = (127.0 * share * share * (3.0 - 2.0 * share) + wobble).to_int_clamped(0, 127)
    time = at.to_int_clamped(0) + 10 * (done - 1)
    events.push(:move(PedalMove {
      time,
      pedal: :sustain,
      depth: if is_down { gone } else { 127 - gone },
    }))
  }

  at + 10.0 * F64(reports)
}

// With so few keys and times, most events meet another.
pub fn crowded_take(seed: Int) -> List<Event> {
  var rng = random.new(seed), time = 0
  List.filled_by(rng.below(24), at => {
    time += [0, 0, 1, 2][rng.below(4)]
    if rng.chance(0.5) {
      key = [0, 60, 127][rng.below(3)]
      return Event.press(Press { time, key, strength: at, release: time + rng.below(7) })
    }

    :move(PedalMove { time, pedal: Pedal.all[rng.below(3)], depth: [0, 63, 64, 127][rng.below(4)] })
  })
}
