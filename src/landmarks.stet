// Finds where in the score a passage is, so that the aligner can follow a cut or a fresh start.
//
// Each chord is filed under the keys of the shortest run of whole chords that begins with it and is
// long enough to be distinctive. The hash is a sum, as a chord's keys may go down in any order.
import random
import ./performance { Press, max_key }
import ./score { Score }

const min_passage_notes = 6
const max_passage_notes = 24

// Music repeats itself, so only this many places before the player's are tried, and as many after.
const nearest_count = 3

const key_hashes: List<u64> = random_words(max_key + 1)

fn random_words(count: Size) -> List<u64> {
  var rng = random.new(0)
  List.filled_by(count, _ => rng.next())
}

pub type Landmarks {
  chords_by_hash: List<(u64, Size)>,  // sorted
  passage_sizes: List<Size>,
}

pub fn Landmarks.new(score: Score) -> Landmarks {
  var chords_by_hash = List<(u64, Size)>(), passage_sizes = List<Size>()
  for index, chord in score.chords {
    last_chord = score.chord_of.get(chord.first + min_passage_notes - 1) else break
    passage = score.notes[chord.first..score.chords[last_chord].end]
    if passage.size > max_passage_notes { continue }
    chords_by_hash.push((hash_of(passage, note => note.key), index))
    passage_sizes.push_unique(passage.size)
  }

  chords_by_hash.sort()
  Landmarks { chords_by_hash, passage_sizes }
}

fn hash_of<T>(passage: [T], key_of: fn(T) -> Int) -> u64 {
  var hash = u64(0)
  for item in passage { hash = hash +% key_hashes[key_of(item)] }
  hash
}

// Visits the chords near `chord` from which the score has the same keys as `upcoming` begins with.
pub fn Landmarks.each_match(self, upcoming: [Press], chord: Size, visit: fn(Size)) {
  for size in @passage_sizes {
    if size > upcoming.size { continue }
    hash = hash_of(upcoming[..size], press => press.key)
    middle = @chords_by_hash.partition_point(entry => entry < (hash, chord))
    for at in max(middle - nearest_count, 0)..min(middle + nearest_count, @chords_by_hash.size) {
      if @chords_by_hash[at].0 == hash { visit(@chords_by_hash[at].1) }
    }
  }
}
