// Finds where in the score a passage is, so that the aligner can follow a cut or a fresh start.
//
// Each chord is filed under the keys of the shortest run of whole chords that begins with it and is
// long enough to be distinctive. The hash is a sum, as a chord's keys may go down in any order. A
// player presses a doubled key once and a sequencer may press it twice, so both ways are filed.
import random
import ./performance { Press, max_key }
import ./score { Score }

const min_passage_keys = 6
const max_passage_notes = 48

type PassageSize = Int where min_passage_keys <= it <= max_passage_notes

// Music repeats itself, so only this many places before the player's are tried, and as many after.
const nearest_count = 3

const key_hashes: List<u64> = random_words(max_key + 1)

fn random_words(count: Size) -> List<u64> {
  var rng = random.new(0)
  List.filled_by(count, _ => rng.next())
}

// It runs from the start of `chord` up to the note `end`.
type Passage { hash: u64, chord: Size, end: Size }

pub type Landmarks {
  passages: List<Passage> = [],           // by hash, and then by chord
  passage_sizes: List<PassageSize> = [],  // in presses
}

pub fn Landmarks.new(score: Score) -> Landmarks {
  var landmarks = Landmarks {}
  for chord in 0..score.chords.size { landmarks.file(score, chord) }
  landmarks.passages.sort_by(passage => (passage.hash, passage.chord))
  landmarks
}

fn Landmarks.file(edit self, score: Score, chord: Size) {
  first = score.chords[chord].first
  var hash_of_notes = u64(0), hash_of_keys = u64(0), keys = 0
  for note in first..min(first + max_passage_notes, score.notes.size) {
    key_hash = key_hashes[score.notes[note].key]
    hash_of_notes = hash_of_notes +% key_hash
    if not score.is_doubling(note) {
      hash_of_keys = hash_of_keys +% key_hash
      keys += 1
    }

    end = score.chords[score.chord_of[note]].end
    if keys < min_passage_keys or note + 1 < end { continue }
    @add(Passage { hash: hash_of_keys, chord, end }, keys)
    if keys < end - first {
      @add(Passage { hash: hash_of_notes, chord, end }, end - first)
    }

    return
  }
}

fn Landmarks.add(edit self, passage: Passage, size: PassageSize) {
  @passages.push(passage)
  @passage_sizes.push_unique(size)
}

fn hash_of(presses: [Press]) -> u64 {
  var hash = u64(0)
  for press in presses { hash = hash +% key_hashes[press.key] }
  hash
}

// Visits the chords near `chord` from which the score has the same keys as `upcoming` begins with.
// `score` has to be the one that the landmarks were made from.
pub inline fn Landmarks.each_match(
  self,
  score: Score,
  upcoming: [Press],
  chord: Size,
  visit: fn(Size),
) {
  for size in @passage_sizes {
    if size > upcoming.size { continue }
    hash = hash_of(upcoming[..size])
    middle = @passages.partition_point(passage => (passage.hash, passage.chord) < (hash, chord))
    for at in max(middle - nearest_count, 0)..min(middle + nearest_count, @passages.size) {
      passage = @passages[at]
      if passage.hash == hash and has_its_keys(score, passage, upcoming, size) {
        visit(passage.chord)
      }
    }
  }
}

// Whether the next six presses or more have just the keys that are written from `chord` on.
pub spec fn opens_passage(score: Score, chord: Int, upcoming: [Press]) -> Bool {
  opaque

  score.chords.get(chord) is some(written) and any size in 6..=upcoming.size {
    any end in written.first..=score.notes.size {
      are_same_keys(score, written.first, end, upcoming[..size])
    }
  }
}

// Each of the notes `first..end` has a press, though a doubling needn't, and no press is left over.
spec fn are_same_keys(score: Score, first: Int, end: Int, presses: [Press]) -> Bool {
  every key in 0..=max_key {
    times_needed(score, first, end, key)
      <= presses.count(press => press.key == key)
      <= score.notes[first..end].count(note => note.key == key)
  }
}

spec fn times_needed(score: Score, first: Int, end: Int, key: Int) -> Int {
  range_list(first, end).count(note => score.notes[note].key == key and not score.is_doubling(note))
}

// Different keys may have the same hash.
fn has_its_keys(score: Score, passage: Passage, upcoming: [Press], size: PassageSize) -> Bool {
  claim if result { opens_passage(score, passage.chord, upcoming) }

  first = score.chords[passage.chord].first
  notes = score.notes[first..passage.end]
  var needed = [u8(0); max_key + 1], written = [u8(0); max_key + 1]
  for at, note in notes {
    invariant every key in 0..=max_key {
      needed[key] == times_needed(score, first, first + at, key)
        and written[key] == notes[..at].count(each => each.key == key)
    }

    written[note.key] += 1
    if not score.is_doubling(first + at) { needed[note.key] += 1 }
  }

  presses = upcoming[..size]
  var played = [u8(0); max_key + 1]
  for at, press in presses {
    invariant every key in 0..=max_key {
      played[key] == presses[..at].count(each => each.key == key)
    }

    played[press.key] += 1
  }

  every key in 0..=max_key { needed[key] <= played[key] <= written[key] }
}
