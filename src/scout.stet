// Works out which of a score's voices a take plays, as when it's of one hand alone.
//
// It lays short snippets of the take over the score, at each place and tempo at which two of their
// presses fall on notes, and keeps the best fit. Unlike the aligner, it can pass any number of
// notes. What it finds is only a proposal, so a mistake here can't lose a press.
import ./performance { KeyNumber, Press, Time, max_key }
import ./score { Score, Ticks, voice_count }

// A snippet is as long as the take allows. A shorter one would fit too many places.
const max_snippet_presses = 48
const min_snippet_presses = 6
const max_snippets = 64

// From each note that a snippet may begin on, this many tempos are tried.
const tempos_tried = 16

// A fit counts the presses that fall on notes. One that's this good ends the search for a snippet.
const sure_fit = 32.0

// A fit may be chance unless it's better than this, or than a quarter of the take.
const chance_fit = 4.0

// Music repeats itself, so a place has to fit this much better than one that was tried before it.
// Another tempo at the same place only has to fit better.
const clear_lead = 1.0

// A press that ends a pause counts for only this much, as its time says nothing for the fit.
const fit_after_pause = 0.5

// A voice's next note is looked for among this many on its key, as other voices may have it sooner.
const notes_tried = 4

// Voices may have the same tune, as in a round. So one that has been left out so far counts for
// less.
const doubt = 0.8

// The search gives up after this many steps and one for each note, however ill the take fits.
const spare_steps = 4_000_000

// What became of a voice's notes, where the snippets fell.
type Tally { heard: Int = 0, missed: Int = 0 }

// For each voice.
type Tallies = [Tally; voice_count]

const no_tallies: Tallies = [Tally {}; voice_count]

fn Tally.balance(self) -> Int { @heard - @missed }
fn Tally.share_heard(self) -> F64 { F64(@heard) / F64(@heard + @missed) }

// Such a voice is still heard now and then, on a slip or on a note that it shares.
fn Tally.is_left_out(self) -> Bool { @missed > 2 * @heard }

// The voices that are played, in order. It's none unless another is seen to be left out.
pub fn voices_played(score: Score, presses: [Press]) -> List<u8>? {
  claim if result is some(voices) { voices.size < voice_count }

  var scout = Scout(score), tallies = no_tallies
  starts = max(presses.size - min_snippet_presses, 0) + 1
  snippets = min(starts, max_snippets)
  for turn in 0..snippets {
    // The steps may run out, so a large prime scatters the turns over the take.
    first = starts * (turn * 103 % snippets) / snippets
    notes = scout.locate(presses, first, tallies) else continue
    add_up(score, notes, edit tallies)
  }

  var played = List<u8>(), is_any_left_out = false
  for voice, tally in tallies {
    invariant played.size + Int(is_any_left_out) <= voice

    if tally.is_left_out() {
      is_any_left_out = true
    } else if tally.heard > 0 {
      played.push(u8(voice))
    }
  }

  if is_any_left_out and not played.is_empty() { played } else { none }
}

type Scout {
  score: read Score,
  notes_by_key: List<List<Size>>,  // in order, without doublings
  previous_starts: List<Int>,      // for each note, that of the chord before it in its voice, or -1
  steps_left: Int,
}

fn Scout.new(score: Score) -> Scout {
  var notes_by_key = List.filled(max_key + 1, List<Size>())
  var previous_starts = List<Int>(), last_two = [(-1, -1); voice_count]
  for at, note in score.notes {
    edit starts = last_two[note.voice]
    if starts.1 < note.start { starts = (starts.1, note.start) }
    previous_starts.push(starts.0)
    if not score.is_doubling(at) {
      notes_by_key[note.key].push(at)
      continue
    }

    // A shared note may be played for any of its voices.
    edit shared_start =
      previous_starts[notes_by_key[note.key].last() else panic("it doubles a note")]
    shared_start = min(shared_start, starts.0)
  }

  Scout { score, notes_by_key, previous_starts, steps_left: spare_steps + score.notes.size }
}

// Some presses in a row, and the usual gap between them. `pivot` is the first press that comes
// about that long after the opening one, and the note that it's put on sets the tempo.
type Snippet { presses: [Press], usual_gap: F64, pivot: Press }

fn Snippet.of(presses: [Press], usual_gap: F64) -> Snippet? {
  if usual_gap <= 0.0 { return none }
  pivot = try presses.first_where(press => F64(press.time - presses[0].time) > 0.9 * usual_gap)
  Snippet { presses, usual_gap, pivot }
}

// The notes that a snippet falls on, in order, and how well it fits there.
type Placing { notes: List<Size>, fit: F64 }

// The notes that the snippet from the press `at` most likely plays, in order.
fn Scout.locate(edit self, all_presses: [Press], at: Size, so_far: Tallies) -> List<Size>? {
  presses = all_presses[at..].first_items(max_snippet_presses)
  opening = try presses.first()
  var best: List<Size>? = none, to_beat = min(chance_fit, F64(all_presses.size) / 4.0)
  var scratch = List<Size>()

  // It looks as far through the score as the snippet is through the take, and then to either side.
  places = @notes_by_key[opening.key].size
  middle = places * at / all_presses.size

  // The longest gaps may be pauses. Only the score can tell, so it's tried without them too.
  with_pauses = usual_gap(presses, F64.infinity())
  for usual in [with_pauses, usual_gap(presses, 0.9 * with_pauses)] {
    snippet = Snippet.of(presses, usual) else continue
    for turn in 0..places {
      offset = if turn % 2 == 0 { turn / 2 } else { -(turn + 1) / 2 }
      first = @notes_by_key[opening.key][(middle + offset).floor_mod(places)]
      if @try_tempos(snippet, first, to_beat, so_far, edit scratch) is some(placing) {
        (best, to_beat) = (placing.notes, placing.fit + clear_lead)
      }

      if to_beat > sure_fit or @steps_left <= 0 { return best }
    }
  }

  best
}

// The best placing of a snippet that begins on the note `first`, if any fits better than `to_beat`.
// `notes` is only room to work in.
fn Scout.try_tempos(
  edit self,
  snippet: Snippet,
  first: Size,
  to_beat: F64,
  so_far: Tallies,
  edit notes: List<Size>,
) -> Placing? {
  start = @score.notes[first].start
  pivots = @notes_by_key[snippet.pivot.key]
  later = pivots.partition_point(note => @score.notes[note].start <= start)
  var best: Placing? = none
  for note in pivots[later..].first_items(tempos_tried) {
    if @steps_left <= 0 { break }
    least = best?.fit else to_beat
    pace = F64(snippet.pivot.time - snippet.presses[0].time) / F64(@score.notes[note].start - start)
    timely = @trace(snippet, first, pace, edit notes)
    @steps_left -= notes.size
    if timely <= least { continue }

    // A chance fit wanders from voice to voice, and plays less than half of any.
    notes.sort()
    fit = timely * (2.0 * share_played(@score, notes, so_far) - 1.0)
    (from, to) = span_of(@score, notes)
    @steps_left -= to - from
    if fit > least { best = Placing { notes, fit } }
  }

  @steps_left -= 1
  best
}

// The gaps below `limit`, averaged over time, so that those within a chord hardly count.
fn usual_gap(snippet: [Press], limit: F64) -> F64 {
  var total = 0.0, squares = 0.0
  for at in 1..snippet.size {
    gap = F64(snippet[at].time - snippet[at - 1].time)
    if gap >= limit { continue }
    total += gap
    squares += gap * gap
  }

  if total > 0.0 { squares / total } else { 0.0 }
}

// Follows a snippet from the note `first` until too many presses stray, and lists the notes that
// the others fall on. Returns their number, less something for each that's early or late. A pace is
// the played time of a tick.
fn Scout.trace(self, snippet: Snippet, first: Size, pace: F64, edit notes: List<Size>) -> F64 {
  notes.clear()
  notes.push(first)
  var timeline = Timeline(snippet.presses[0].time, @score.notes[first].start, pace)
  var evidence = Evidence {}
  for press in snippet.presses[1..] {
    if evidence.is_against() { break }
    match @landing(press, timeline, snippet.usual_gap) {
      :near(note, miss) => {
        if notes.has(note) { continue }
        notes.push(note)
        evidence.add_note(miss, is_next: @is_next_in_voice(note, timeline.reached))
        timeline.advance(press.time, @score.notes[note].start, snippet.usual_gap)
      }
      :after_pause(note) => {
        notes.push(note)
        evidence.timely += fit_after_pause
        timeline.resume(press.time, @score.notes[note].start)
      }
      :nowhere => evidence.add_stray(press.key)
    }
  }

  evidence.timely
}

// What a trace has found for its placing and against it. The opening press is on time.
type Evidence { timely: F64 = 1.0, strays: Int = 0, stray_key: KeyNumber? = none }

fn Evidence.is_against(self) -> Bool { F64(@strays) > 1.0 + @timely / 2.0 }

// At a fast enough tempo every press falls on a note, but it passes others in the same voice.
fn Evidence.add_note(edit self, miss: F64, is_next: Bool) {
  if is_next { @timely += 1.0 - miss * miss } else { @strays += 1 }
}

// A trill strays to the same key over and over, which counts just once.
fn Evidence.add_stray(edit self, key: KeyNumber) {
  if key != @stray_key { @strays += 1 }
  @stray_key = key
}

// A press's time, and the start of the note that it fell on.
type Point { time: Time, tick: Ticks }

// How a trace lays played time over written time.
type Timeline {
  first: Point,
  latest: Point,
  pace: F64,
  reached: Ticks,     // the furthest start of any of its notes
  paused: F64 = 0.0,  // played time that doesn't count toward the pace
}

fn Timeline.new(time: Time, tick: Ticks, pace: F64) -> Timeline {
  Timeline { first: Point { time, tick }, latest: Point { time, tick }, pace, reached: tick }
}

fn Timeline.tick_due(self, time: Time) -> F64 {
  F64(@latest.tick) + F64(time - @latest.time) / @pace
}

// Goes on to a note that was played in tempo. The pace is the average since the first note.
fn Timeline.advance(edit self, time: Time, tick: Ticks, usual_gap: F64) {
  @latest = Point { time, tick }
  @reached = max(@reached, tick)
  elapsed = F64(time - @first.time) - @paused
  ticks = F64(tick - @first.tick)
  if elapsed > usual_gap and ticks > 0.0 { @pace = elapsed / ticks }
}

// Goes on to a note that ends a pause.
fn Timeline.resume(edit self, time: Time, tick: Ticks) {
  @paused += (@tick_due(time) - F64(tick)) * @pace
  @latest = Point { time, tick }
  @reached = tick
}

// Where a press falls. A miss is how much of its leeway it's off by.
type Landing = near(note: Size, miss: F64) | after_pause(Size) | nowhere

fn Scout.landing(self, press: Press, timeline: Timeline, usual_gap: F64) -> Landing {
  due = timeline.tick_due(press.time)
  leeway = (0.3 * F64(press.time - timeline.latest.time) + 0.4 * usual_gap) / timeline.pace
  near = @note_near(press.key, due, leeway)

  // If no voice's next note is due now, but one was due earlier, the player has paused.
  if not (near is some((note, _)) and @is_next_in_voice(note, timeline.reached))
      and @next_in_voice(press.key, timeline.reached) is some(overdue)
      and F64(@score.notes[overdue].start) < due {
    return :after_pause(overdue)
  }

  if near is some((note, miss)) { :near(note, miss) } else { :nowhere }
}

// The note on `key` that starts nearest to the tick `due`, and how much of `leeway` it's off by.
fn Scout.note_near(self, key: KeyNumber, due: F64, leeway: F64) -> (Size, F64)? {
  notes = @notes_by_key[key]
  later = notes.partition_point(note => F64(@score.notes[note].start) < due)
  either_side = notes[max(later - 1, 0)..].first_items(2)
  nearest = try either_side.min_by(note => (F64(@score.notes[note].start) - due).abs())
  miss = (F64(@score.notes[nearest].start) - due).abs() / leeway
  if miss < 1.0 { (nearest, miss) } else { none }
}

// The first note on `key` that's the next in its voice after the tick `reached`.
fn Scout.next_in_voice(self, key: KeyNumber, reached: Ticks) -> Size? {
  notes = @notes_by_key[key]
  later = notes[notes.partition_point(note => @score.notes[note].start <= reached)..]
  later.first_items(notes_tried).first_where(note => @is_next_in_voice(note, reached))
}

// Whether going to `note` from the tick `reached` passes no other note of its voice.
fn Scout.is_next_in_voice(self, note: Size, reached: Ticks) -> Bool {
  @previous_starts[note] <= reached
}

// The notes of the chords from the first of `notes` to the last.
fn span_of(score: Score, notes: [Size]) -> (Size, Size) {
  first = score.chords[score.chord_of[notes[0]]]
  last = score.chords[score.chord_of[notes[notes.size - 1]]]
  (first.first, last.end)
}

// Tallies the span of the notes that were heard. A shared note is heard for each of its voices.
fn tally_span(score: Score, heard: [Size]) -> Tallies {
  (first, end) = span_of(score, heard)
  var here = no_tallies, is_heard = false
  for note in first..end {
    if not score.is_doubling(note) { is_heard = heard.has(note) }
    edit tally = here[score.notes[note].voice]
    if is_heard { tally.heard += 1 } else { tally.missed += 1 }
  }

  here
}

// How fully the voices of the notes that were heard are played in their span, from 0 to 1.
fn share_played(score: Score, heard: [Size], so_far: Tallies) -> F64 {
  here = tally_span(score, heard)
  var total = 0.0
  for note in heard {
    voice = likeliest_voice(score, note, here)
    total += here[voice].share_heard() * if so_far[voice].is_left_out() { doubt } else { 1.0 }
  }

  total / F64(heard.size)
}

// Adds their span to the take's tallies, where a shared note is heard for just one of its voices.
fn add_up(score: Score, heard: [Size], edit tallies: Tallies) {
  here = tally_span(score, heard)
  for note in heard { tallies[likeliest_voice(score, note, here)].heard += 1 }
  for voice, tally in here { tallies[voice].missed += tally.missed }
}

// Of the voices that share a note, the one that's most in evidence.
fn likeliest_voice(score: Score, note: Size, here: Tallies) -> u8 {
  var likeliest = score.notes[note].voice
  for doubling in note + 1..score.notes.size {
    if not score.is_doubling(doubling) { break }
    voice = score.notes[doubling].voice
    if here[voice].balance() > here[likeliest].balance() { likeliest = voice }
  }

  likeliest
}
