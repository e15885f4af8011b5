// Files that version 1 wrote. If one of these tests fails, the format has changed, and the files
// that people already have can't be played. So never write these files again: undo the change.
import codec
import sha256
import ./performance
import ./player
import ./score
import ./stream

const minuet_presses: [u8] = embed "../samples/minuet.presses"
const minuet_coded: [u8] = embed "../samples/minuet.rub"

test "a file that version 1 wrote still decodes" {
  expect stream.decode(player.minuet(), minuet_coded) == performance.parse(minuet_presses)
}

const pinned = embed "../samples/version-1/"

fn pinned_file(name: Str) -> [u8] {
  (pinned.first_where(file => file.0 == name) else panic("no such file")).1
}

// Decodes SCORE.TAKE.rub against SCORE.score. Returns the number of presses, and how the SHA-256 of
// their text begins. The expected values come from the text that was encoded.
fn decode_pinned(name: Str) -> (Int, Text) {
  written = score.parse(pinned_file("{name.cut('.').0}.score"))
  presses = stream.decode(written, pinned_file("{name}.rub"))
  (presses.size, codec.hex(sha256.sha256(performance.format(presses))[..8]))
}

test decode_pinned {
  "piece.silent"         => (0, "e3b0c44298fc1c14")     // a header and an empty block
  "piece.one-block"      => (64, "db463196eea30d0e")    // a full block, then an empty one
  "piece.rough"          => (2783, "183784dd173a37f2")  // slips, trills, pauses and leaps
  "piece.sequenced"      => (414, "c56b04e31841d815")   // exact times and strengths
  "piece.fine-units"     => (256, "cfa4069ccb48d9b9")   // microseconds, and 16-bit strengths
  "crowded.every-repeat" => (566, "cd97c5e9dd361b23")
  "extreme.limits"       => (61, "75609989eea44c95")
  "empty.improvised"     => (148, "72e905166b179e7a")
}
