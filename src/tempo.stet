// A running tempo: how much played time a tick of written time has taken lately.
//
// The model uses this as well as the aligner, so its numbers and its arithmetic are part of the
// file format. To change how the aligner keeps time, change pulse.stet.
import ./learning { Average }

pub type Tempo { gap: Average, ticks: Average }

// The first few gaps are believed whatever they are, since there's nothing to judge them by.
const settling_samples = 2.0

// If a tempo that's based on no more gaps than this proves far too slow, it came from a pause.
const doubtful_samples = 3.0

pub fn Tempo.new() -> Tempo { Tempo { gap: Average {}, ticks: Average {} } }

pub fn Tempo.is_known(self) -> Bool { @gap.count > 0.0 }
pub fn Tempo.is_from_one_gap(self) -> Bool { @gap.count == 1.0 }

// The usual played time from one chord to the next, or 0 if it isn't known yet.
pub fn Tempo.usual_gap(self) -> F64 { @gap.value }

// The played time that `ticks` should take, or 0 if it isn't known yet.
pub fn Tempo.time_for(self, ticks: F64) -> F64 {
  if @is_known() { ticks * @gap.value / @ticks.value } else { 0.0 }
}

// Notes that `ticks` took `gap`. A pause or a stumble isn't a change of tempo, so a gap counts for
// no more than double what was expected, and no less than half.
pub fn Tempo.observe(edit self, ticks: F64, gap: F64, memory: F64) {
  if ticks <= 0.0 or gap <= 0.0 { return }
  expected = @time_for(ticks)
  if @gap.count <= doubtful_samples and gap < expected / 4.0 { self = Tempo() }
  counted = if @gap.count < settling_samples {
    gap
  } else {
    gap.clamp(expected / 2.0, expected * 2.0)
  }

  @gap.add(max(counted, 1.0), memory)
  @ticks.add(ticks, memory)
}

test "it follows a change of tempo, but is hardly moved by a pause" {
  var tempo = Tempo()
  expect not tempo.is_known()
  for ticks in [2.0, 1.0, 1.0, 4.0, 2.0] { tempo.observe(ticks, 100.0 * ticks, 5.0) }
  expect tempo.time_for(3.0).is_near(300.0, 0.001)

  tempo.observe(2.0, 60_000.0, 5.0)
  expect tempo.time_for(3.0).is_near(360.0, 0.001)

  for _ in 0..40 { tempo.observe(1.0, 10.0, 5.0) }
  expect (tempo.time_for(3.0) - 30.0).abs() < 1.0
}
