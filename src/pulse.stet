// How a reading keeps time in the aligner, and what it costs for a press to be early or late.
//
// A pause is discounted twice, here and in `Tempo.observe`. That one is part of the file format, so
// it can't be tuned, and it only limits how far a gap drags the tempo. That suits the model, which
// loses a few bits by a dragged tempo. But the aligner would give later presses the wrong notes, so
// it's stricter, and keeps a lone pause from the tempo altogether. Tempo's own limits still apply
// to the gaps that are passed on.
import ./performance { Time }
import ./place { Reach }
import ./tempo { Tempo }

// The tempo goes by about this many of the latest gaps.
const tempo_memory = 6.0

// A gap that's over this many times as long as another, for the same written time, is a pause.
const pause_ratio = 2.0

// However long a chord is held, that costs less than missing a note. Otherwise a fermata would be
// read as a skip to a later note on the same key.
const pause_cost = 4.5

// A tempo from just one gap may have come from a pause, and then a late note seems on time. So a
// pause then has to cost less than a missed note that's made up for.
const early_pause_cost = 3.5

// A leap that comes this many usual gaps after the last chord starts the tempo afresh. The old one
// may have come from chance matches, and one that's far too fast keeps finding more to bear it out.
const stale_tempo_gaps = 8.0

pub type Pulse {
  pub readonly tempo: Tempo = Tempo(),
  chord_time: Time? = none,  // when the current chord began
  has_paused: Bool = false,  // just before that chord
}

pub fn Pulse.new() -> Pulse { Pulse {} }

// How odd it is to play a note of `reach` at `time`. It levels off, so that the right key still
// wins after a long pause.
pub fn Pulse.cost(self, reach: Reach, time: Time) -> F64 {
  began = @chord_time else return 0.0
  if not @tempo.is_known() or reach.transition is :leap { return 0.0 }
  expected = @tempo.time_for(reach.ticks)
  miss = (F64(time - began) - expected) / (0.15 * expected + 0.5 * @tempo.usual_gap())
  cost = 8.0 * miss * miss / (1.0 + miss * miss)
  if reach.transition is not :next_chord | :repeat { return cost }
  if @tempo.is_from_one_gap() { return min(cost, early_pause_cost) }
  if miss > 0.0 { min(cost, pause_cost) } else { cost }
}

// Notes that a note of `reach` was played at `time`.
pub fn Pulse.add_match(edit self, reach: Reach, time: Time) {
  if not reach.transition.changes_chord { return }
  if @chord_time is some(began) {
    gap = F64(time - began)
    if reach.transition is :leap and gap > stale_tempo_gaps * @tempo.usual_gap() {
      @tempo = Tempo()
    }

    @add_gap(reach.ticks, gap)
  }

  @chord_time = time
}

// Notes that `ticks` took `gap`. A pause isn't a change of tempo, unless another follows at once.
fn Pulse.add_gap(edit self, ticks: F64, gap: F64) {
  expected = @tempo.time_for(ticks)

  // The first gap had nothing to be judged by, so it's only now that it can be seen to be a pause.
  if @tempo.is_from_one_gap() and gap < expected / pause_ratio { @tempo = Tempo() }
  is_pause = expected > 0.0 and gap > pause_ratio * expected
  if @has_paused or not is_pause { @tempo.observe(ticks, gap, tempo_memory) }
  @has_paused = is_pause
}
