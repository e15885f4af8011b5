// Files that earlier builds wrote. If one of these tests fails, the format has changed, and the
// files that people already have can't be played. So never write these files again: undo the
// change. They only decode, so tuning the aligner can't fail them.
import codec
import sha256
import ./performance
import ./player
import ./score
import ./stream

const samples = embed "../samples/"

pub fn sample(path: Str) -> [u8] {
  (samples.first_where(file => file.0 == path) else panic("no such file")).1
}

test "a file that version 1 wrote still decodes" {
  expect stream.decode(player.minuet(), sample("minuet.rub"))
    == performance.parse(sample("minuet.presses"))
}

// Decodes PIECE.TAKE.rub against the minuet, or else against the PIECE.score beside it. Returns its
// version, its number of lines, and how the SHA-256 of their text begins. The last two are expected
// to be those of the text that was encoded.
fn decode_pinned(name: Str) -> (u8, Int, Text) {
  (piece, _) = name.cut('.')
  written = if piece.ends_with("/minuet") {
    player.minuet()
  } else {
    score.parse(sample("{piece}.score"))
  }

  coded = sample("{name}.rub")
  events = stream.decode(written, coded)
  (coded[3], events.size, codec.hex(sha256.sha256(performance.format(events))[..8]))
}

// The rough take has slips, trills, pauses and leaps, and the tune has slips, trills and a repeat.
// The fine units are microseconds and 16-bit strengths.
test decode_pinned {
  "version-1/piece.silent"          => (1, 0, "e3b0c44298fc1c14")   // a header and an empty block
  "version-1/piece.one-block"       => (1, 64, "db463196eea30d0e")  // a full block, an empty one
  "version-1/piece.rough"           => (1, 2783, "183784dd173a37f2")
  "version-1/piece.sequenced"       => (1, 414, "c56b04e31841d815")  // exact times and strengths
  "version-1/piece.fine-units"      => (1, 256, "cfa4069ccb48d9b9")
  "version-1/crowded.every-repeat"  => (1, 566, "cd97c5e9dd361b23")
  "version-1/extreme.limits"        => (1, 61, "75609989eea44c95")
  "version-1/empty.improvised"      => (1, 148, "72e905166b179e7a")
  "version-2/minuet.tune"           => (2, 198, "dbca62d907f325bd")  // voice 1
  "version-2/minuet.left-hand"      => (2, 112, "232395ce6cfb5461")  // voices 2 and 3
  "version-3-4/minuet.three-pedals" => (3, 534, "2e4c82e5fcf01737")
  "version-3-4/minuet.travelling"   => (3, 1530, "dfb38d14b99ac0a7")
  "version-3-4/minuet.left-hand"    => (4, 268, "e959bbbbdaff9e51")
  "version-3-4/minuet.limits"       => (3, 80, "448650d45f63f166")
}
