// Where the player is in the score, and which written notes they can reach from there.
//
// The model uses this as well as the aligner, so it's part of the file format: which notes can be
// reached, by which transition, in what order and after how many ticks. Changing that, even to help
// the aligner, would stop old files from decoding. Only the last section is free to tune.
import ./performance { Press }
import ./score { Chord, Score }

// How the player gets from their place to a note.
pub table Transition | changes_chord: Bool {
  same_chord         | false
  next_chord         | true
  repeat             | true   // by a repeat sign, or past a first ending
  late               | false  // back to a note that an earlier chord still lacks
  skip               | true   // over a chord or a few
  leap               | true   // anywhere else, as in a cut or a fresh start
}

const chords_kept = 4
const max_chords_skipped = 3

// Notes past these limits can still be reached, by a leap.
const max_jumps = 4
const max_chord_notes = 32

// Some of one chord's notes. Bit i stands for the note `first + i`.
pub data NoteSet { first: Size, bits: u32 }

pub NoteSet is Iterator {
  fn next(edit self) -> Size? {
    claim @first == old @first
    claim if result is some(note) { (old self).contains(note) }
    claim every note: Size {
      if result != note { @contains(note) == (old self).contains(note) }
    }

    claim if result is some(note) { not @contains(note) }

    if @bits == 0 { return none }
    note = @first + @bits.trailing_zeros()
    @bits &= @bits - 1
    note
  }
}

pub fn NoteSet.size(self) -> Int { @bits.count_ones() }

pub fn NoteSet.contains(self, note: Size) -> Bool {
  0 <= note - @first < max_chord_notes and (@bits >> (note - @first)) & 1 == 1
}

fn bits_of(chord: Chord) -> u32 {
  u32((1 << min(chord.end - chord.first, max_chord_notes)) - 1)
}

// A transition to one chord, with the notes that are open there and the written time until it.
pub data Reach { transition: Transition, chord: Size, notes: NoteSet, ticks: F64 = 0.0 }

inline fn whole_chord(score: Score, transition: Transition, chord: Size, ticks: F64) -> Reach {
  written = score.chords[chord]
  notes = NoteSet { first: written.first, bits: bits_of(written) }
  Reach { transition, chord, notes, ticks }
}

pub inline fn leap_to(score: Score, chord: Size) -> Reach { whole_chord(score, :leap, chord, 0.0) }

pub data Place {
  chord: Int = -1,                                  // -1 before the first note
  unplayed: [u32; chords_kept] = [0; chords_kept],  // in this chord, the one before, and so on
}

pub inline fn just_before(chord: Size) -> Place { Place { chord: chord - 1 } }

// Whether all that it lists as unplayed are notes of the right chords.
pub spec fn Place.is_in(self, score: Score) -> Bool {
  -1 <= @chord < score.chords.size and every steps in 0..chords_kept {
    @unplayed[steps]
      <= if score.chords.get(@chord - steps) is some(chord) { bits_of(chord) } else { 0 }
  }
}

// Whether a note can still be played without a repeat or a leap.
pub spec fn Place.awaits(self, score: Score, note: Size) -> Bool {
  chord = score.chord_of.get(note) else return false
  if chord > @chord { return true }
  @chord - chord < chords_kept
    and NoteSet { first: score.chords[chord].first, bits: @unplayed[@chord - chord] }.contains(note)
}

pub spec fn has_repeat(score: Score, from: Int, to: Int) -> Bool {
  score.chords.get(from) is some(chord) and any jump in chord.jumps { jump.chord == to }
}

// Whether a reach holds notes of its own chord, and its transition does lead there.
pub spec fn Place.allows(self, score: Score, reach: Reach) -> Bool {
  chord = score.chords.get(reach.chord) else return false
  steps = @chord - reach.chord
  reach.notes.first == chord.first
    and reach.notes.bits <= bits_of(chord)
    and match reach.transition {
      :same_chord | :late => 0 <= steps < chords_kept and reach.notes.bits == @unplayed[steps]
      :next_chord | :skip => steps < 0
      :repeat => has_repeat(score, @chord, reach.chord)
      :leap => true
    }
}

// Visits each transition but a leap, likeliest first.
pub inline fn Place.each_reach(self, score: Score, visit: fn(Reach)) {
  if @unplayed[0] != 0 { visit(@back(score, 0)) }
  if @chord + 1 < score.chords.size { visit(@ahead(score, 1)) }
  if @chord >= 0 {
    for jump in score.chords[@chord].jumps.first_items(max_jumps) {
      visit(whole_chord(score, :repeat, jump.chord, jump.ticks))
    }
  }

  for steps in 1..chords_kept {
    if @unplayed[steps] != 0 { visit(@back(score, steps)) }
  }

  for steps in 2..min(max_chords_skipped + 2, score.chords.size - @chord) {
    visit(@ahead(score, steps))
  }
}

inline fn Place.back(self, score: Score, steps: Int) -> Reach {
  chord = @chord - steps
  notes = NoteSet { first: score.chords[chord].first, bits: @unplayed[steps] }
  Reach { transition: if steps == 0 { :same_chord } else { :late }, chord, notes }
}

inline fn Place.ahead(self, score: Score, steps: Int) -> Reach {
  ticks = score.chords[@chord + steps].start - score.chords[max(@chord, 0)].start
  whole_chord(score, if steps == 1 { :next_chord } else { :skip }, @chord + steps, F64(ticks))
}

// The place once `note` has been played, by way of `reach`.
pub inline fn Place.after(self, score: Score, reach: Reach, note: Size) -> Place {
  claim if @is_in(score) and @allows(score, reach) { result.is_in(score) }
  claim if @is_in(score) and @allows(score, reach) and reach.notes.contains(note) {
    @leads_to(score, reach, note, result)
  }

  var next = if reach.transition is :repeat | :leap { just_before(reach.chord) } else { self }
  spec start = next
  while next.chord < reach.chord {
    invariant if @is_in(score) and @allows(score, reach) {
      next.is_in(score) and start.includes(score, next)
    }

    next.chord += 1
    for i in reverse 1..chords_kept { next.unplayed[i] = next.unplayed[i - 1] }
    next.unplayed[0] = bits_of(score.chords[next.chord])
  }

  if reach.notes.contains(note) {
    next.unplayed[next.chord - reach.chord] &= ~(u32(1) << (note - reach.notes.first))
  }

  next
}

// The note is used up. Only a repeat or a leap makes any note playable again, and then only those
// from its own chord on.
pub spec fn Place.leads_to(self, score: Score, reach: Reach, note: Size, next: Place) -> Bool {
  score.chord_of.get(note) == reach.chord
    and 0 <= next.chord - reach.chord < chords_kept
    and not next.awaits(score, note)
    and if reach.transition is :repeat | :leap {
      just_before(reach.chord).includes(score, next)
    } else {
      @awaits(score, note) and @includes(score, next)
    }
}

pub spec fn Place.includes(self, score: Score, next: Place) -> Bool {
  every note in 0..score.notes.size {
    if next.awaits(score, note) { @awaits(score, note) }
  }
}

// Only the aligner uses the rest, so it isn't part of the file format.

// How many keys a transition leaves unplayed behind it, not counting a section that it jumps over.
pub fn Place.keys_passed(self, score: Score, reach: Reach) -> Int {
  if reach.transition is :same_chord | :late { return 0 }
  var passed = if @chord < 0 { 0 } else { keys_in(score, @back(score, 0).notes) }
  if reach.transition is :skip {
    for steps in 1..reach.chord - @chord { passed += keys_in(score, @ahead(score, steps).notes) }
  }

  passed
}

// Whether the keys that its chord still lacks are among the next presses.
pub fn Place.is_borne_out(self, score: Score, upcoming: [Press]) -> Bool {
  if @chord < 0 { return true }
  lacking = @back(score, 0).notes
  next = upcoming.first_items(lacking.size())
  (copy lacking).all(note => {
    score.is_doubling(note) or next.any(press => press.key == score.notes[note].key)
  })
}

fn keys_in(score: Score, notes: NoteSet) -> Int {
  var keys = 0
  for note in copy notes {
    if not score.is_doubling(note) { keys += 1 }
  }

  keys
}
