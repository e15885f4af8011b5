// Finds where in the score a passage is, so that the aligner can follow a cut or a fresh start.
//
// Each chord is filed under the keys of the shortest run of whole chords that begins with it and is
// long enough to be distinctive. The hash is a sum, as a chord's keys may go down in any order.
import random
import ./performance { Press, max_key }
import ./score { Note, Score }

const min_passage_notes = 6
const max_passage_notes = 24

type PassageSize = Int where min_passage_notes <= it <= max_passage_notes

// Music repeats itself, so only this many places before the player's are tried, and as many after.
const nearest_count = 3

const key_hashes: List<u64> = random_words(max_key + 1)

fn random_words(count: Size) -> List<u64> {
  var rng = random.new(0)
  List.filled_by(count, _ => rng.next())
}

pub type Landmarks {
  chords_by_hash: List<(u64, Size)>,  // sorted
  passage_sizes: List<PassageSize>,
}

pub fn Landmarks.new(score: Score) -> Landmarks {
  var chords_by_hash = List<(u64, Size)>(), passage_sizes = List<PassageSize>()
  for index, chord in score.chords {
    last_chord = score.chord_of.get(chord.first + min_passage_notes - 1) else break
    passage = score.notes[chord.first..score.chords[last_chord].end]
    if passage.size > max_passage_notes { continue }
    chords_by_hash.push((hash_of(passage, note => note.key), index))
    passage_sizes.push_unique(passage.size)
  }

  chords_by_hash.sort()
  Landmarks { chords_by_hash, passage_sizes }
}

fn hash_of<T>(passage: [T], key_of: fn(T) -> Int) -> u64 {
  var hash = u64(0)
  for item in passage { hash = hash +% key_hashes[key_of(item)] }
  hash
}

// Visits the chords near `chord` from which the score has the same keys as `upcoming` begins with.
// `score` has to be the one that the landmarks were made from.
pub inline fn Landmarks.each_match(
  self,
  score: Score,
  upcoming: [Press],
  chord: Size,
  visit: fn(Size),
) {
  for size in @passage_sizes {
    if size > upcoming.size { continue }
    hash = hash_of(upcoming[..size], press => press.key)
    middle = @chords_by_hash.partition_point(entry => entry < (hash, chord))
    for at in max(middle - nearest_count, 0)..min(middle + nearest_count, @chords_by_hash.size) {
      (filed_under, found) = @chords_by_hash[at]
      if filed_under == hash and has_same_keys(score, found, upcoming, size) { visit(found) }
    }
  }
}

// Whether the next six presses or more have just the keys that are written from `chord` on.
pub spec fn opens_passage(score: Score, chord: Int, upcoming: [Press]) -> Bool {
  opaque

  score.chords.get(chord) is some(written)
    and any size in 6..=min(upcoming.size, score.notes.size - written.first) {
      are_same_keys(score.notes[written.first..written.first + size], upcoming[..size])
    }
}

spec fn are_same_keys(notes: [Note], presses: [Press]) -> Bool {
  every key in 0..=max_key {
    notes.count(note => note.key == key) == presses.count(press => press.key == key)
  }
}

// Different keys may have the same hash.
fn has_same_keys(score: Score, chord: Size, upcoming: [Press], size: PassageSize) -> Bool {
  claim if result { opens_passage(score, chord, upcoming) }

  first = score.chords[chord].first
  notes = score.notes.slice(first, first + size) else return false
  presses = upcoming[..size]
  var surplus = [i8(0); max_key + 1]
  for at in 0..size {
    invariant every key in 0..=max_key {
      surplus[key]
        == notes[..at].count(note => note.key == key)
          - presses[..at].count(press => press.key == key)
    }

    surplus[notes[at].key] += 1
    surplus[presses[at].key] -= 1
  }

  surplus.all(count => count == 0)
}
