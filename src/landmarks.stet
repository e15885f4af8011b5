// Finds where in the score a passage is, so that the aligner can follow a cut or a fresh start.
//
// Each chord is filed under the keys of its passage, which is the fewest whole chords from there on
// that have enough keys. The hash is a sum, as a chord's keys may go down in any order. A player
// presses a doubled key once and a sequencer may press it twice, so both ways are filed.
//
// A piece with few different chords has each passage at many places. Those are told apart by
// the run of passages that follows.
import random
import ./performance { Press, max_key }
import ./score { Score }

const min_passage_keys = 6
const max_passage_notes = 48

type PassageSize = Int where min_passage_keys <= it <= max_passage_notes

// Music repeats itself, so only this many places before the player's are tried, and as many after.
const nearest_count = 3

// This many passages have at least as many chords, however full those are.
const run_passages = 6

// The presses may divide into passages in many ways, so the search for a run takes only so many
// steps.
const max_run_steps = 32

type Hash = u32

const key_hashes: List<Hash> = random_hashes(max_key + 1)

fn random_hashes(count: Size) -> List<Hash> {
  var rng = random.new(0)
  List.filled_by(count, _ => u32.wrap(rng.next()))
}

// It runs from the start of `chord` up to the note `end`, and takes `size` presses.
type Passage { hash: Hash, size: PassageSize, chord: Size, end: Size }

// The hashes of `passages[first]` and of the passages after it, or 0 where there are no more.
type Run { hashes: [Hash; run_passages], first: Size }

pub type Landmarks {
  passages: List<Passage> = [],           // by hash, and then by chord
  passage_sizes: List<PassageSize> = [],  // in presses
  runs: List<Run> = [],                   // by hashes, and then by chord
}

pub fn Landmarks.new(score: Score) -> Landmarks {
  var landmarks = Landmarks {}
  for chord in 0..score.chords.size {
    played = passage_at(score, chord, with_doublings: false) else continue
    landmarks.add(played)
    if passage_at(score, chord, with_doublings: true) is some(sequenced) and sequenced != played {
      landmarks.add(sequenced)
    }
  }

  landmarks.passages.sort_by(passage => (passage.hash, passage.chord))
  landmarks.runs = runs_from(score, landmarks.passages)
  landmarks
}

fn Landmarks.add(edit self, passage: Passage) {
  @passages.push(passage)
  @passage_sizes.push_unique(passage.size)
}

fn passage_at(score: Score, chord: Size, with_doublings: Bool) -> Passage? {
  first = (try score.chords.get(chord)).first
  var hash = Hash(0), keys = 0, size = 0
  for note in first..min(first + max_passage_notes, score.notes.size) {
    if not score.is_doubling(note) { keys += 1 }
    if with_doublings or not score.is_doubling(note) {
      hash = hash +% key_hashes[score.notes[note].key]
      size += 1
    }

    end = score.chords[score.chord_of[note]].end
    if keys >= min_passage_keys and note + 1 == end { return Passage { hash, size, chord, end } }
  }

  none
}

// Only a passage that's written at more places than are tried needs a run.
fn runs_from(score: Score, passages: [Passage]) -> List<Run> {
  var runs = List<Run>(), first = 0
  for alike in passages.chunks_by(passage => passage.hash) {
    if alike.size > nearest_count {
      for at, passage in alike {
        played = hashes_from(score, passage, with_doublings: false)
        sequenced = hashes_from(score, passage, with_doublings: true)
        runs.push(Run { hashes: played, first: first + at })
        if sequenced != played { runs.push(Run { hashes: sequenced, first: first + at }) }
      }
    }

    first += alike.size
  }

  runs.sort_by(run => run.hashes[..])
  runs
}

fn hashes_from(score: Score, first: Passage, with_doublings: Bool) -> [Hash; run_passages] {
  var hashes = [Hash(0); run_passages], passage = first
  for edit hash in hashes {
    hash = passage.hash
    passage = passage_at(score, score.chord_of[passage.end - 1] + 1, with_doublings) else break
  }

  hashes
}

fn hash_of(presses: [Press]) -> Hash {
  var hash = Hash(0)
  for press in presses { hash = hash +% key_hashes[press.key] }
  hash
}

// Visits chords from which the score has the same keys as `upcoming` begins with: first those that
// go on agreeing for longest, and then those near `chord`. `score` has to be the one that the
// landmarks were made from.
pub inline fn Landmarks.each_match(
  self,
  score: Score,
  upcoming: [Press],
  chord: Size,
  visit: fn(Size),
) {
  var steps_left: Size = max_run_steps
  (runs, _) = @longest_runs(@runs, 0, upcoming, edit steps_left)
  for run in nearest(runs, runs.partition_point(run => @passages[run.first].chord < chord)) {
    passage = @passages[run.first]
    if has_its_keys(score, passage, upcoming) { visit(passage.chord) }
  }

  for size in @passage_sizes {
    if size > upcoming.size { continue }
    hash = hash_of(upcoming[..size])
    middle = @passages.partition_point(passage => (passage.hash, passage.chord) < (hash, chord))
    for passage in nearest(@passages, middle) {
      if passage.hash == hash and has_its_keys(score, passage, upcoming) { visit(passage.chord) }
    }
  }
}

fn nearest<T>(items: [T], middle: Size) -> [T] {
  items[max(middle - nearest_count, 0)..min(middle + nearest_count, items.size)]
}

// Of runs whose first `agreed` passages have been played, returns those that go on to agree with
// the most of `rest`, and how many presses that is. It returns none of them if they part from the
// presses while they're still too many to try.
fn Landmarks.longest_runs(
  self,
  runs: [Run],
  agreed: Size,
  rest: [Press],
  edit steps_left: Size,
) -> ([Run], Int) {
  if agreed == run_passages { return (runs, 0) }
  var longest = if runs.size <= nearest_count { runs } else { runs[..0] }, most = 0
  for size in @passage_sizes {
    if size > rest.size or steps_left == 0 { continue }
    hash = hash_of(rest[..size])
    later = runs[runs.partition_point(run => run.hashes[agreed] < hash)..]
    if later.first()?.hashes[agreed] != hash { continue }
    steps_left -= 1
    alike = later[..later.partition_point(run => run.hashes[agreed] == hash)]
    (found, presses) = @longest_runs(alike, agreed + 1, rest[size..], edit steps_left)
    if size + presses > most { (longest, most) = (found, size + presses) }
  }

  (longest, most)
}

// Whether the next six presses or more have just the keys that are written from `chord` on.
pub spec fn opens_passage(score: Score, chord: Int, upcoming: [Press]) -> Bool {
  opaque

  score.chords.get(chord) is some(written) and any size in 6..=upcoming.size {
    any end in written.first..=score.notes.size {
      are_same_keys(score, written.first, end, upcoming[..size])
    }
  }
}

// Each of the notes `first..end` has a press, though a doubling needn't, and no press is left over.
spec fn are_same_keys(score: Score, first: Int, end: Int, presses: [Press]) -> Bool {
  every key in 0..=max_key {
    times_needed(score, first, end, key)
      <= presses.count(press => press.key == key)
      <= score.notes[first..end].count(note => note.key == key)
  }
}

spec fn times_needed(score: Score, first: Int, end: Int, key: Int) -> Int {
  range_list(first, end).count(note => score.notes[note].key == key and not score.is_doubling(note))
}

// Different keys may have the same hash.
fn has_its_keys(score: Score, passage: Passage, upcoming: [Press]) -> Bool {
  claim if result { opens_passage(score, passage.chord, upcoming) }

  if passage.size > upcoming.size { return false }
  first = score.chords[passage.chord].first
  notes = score.notes[first..passage.end]
  var needed = [u8(0); max_key + 1], written = [u8(0); max_key + 1]
  for at, note in notes {
    invariant every key in 0..=max_key {
      needed[key] == times_needed(score, first, first + at, key)
        and written[key] == notes[..at].count(each => each.key == key)
    }

    written[note.key] += 1
    if not score.is_doubling(first + at) { needed[note.key] += 1 }
  }

  presses = upcoming[..passage.size]
  var played = [u8(0); max_key + 1]
  for at, press in presses {
    invariant every key in 0..=max_key {
      played[key] == presses[..at].count(each => each.key == key)
    }

    played[press.key] += 1
  }

  every key in 0..=max_key { needed[key] <= played[key] <= written[key] }
}
