// Files that version 2 wrote, for takes that leave out some voices. As with version 1, never write
// them again: if this test fails, undo the change.
import codec
import sha256
import ./performance
import ./player
import ./stream

const pinned = embed "../samples/version-2/"

// Returns the number of presses in a take of the minuet, and how the SHA-256 of their text begins.
// The expected values come from the text that was encoded.
fn decode_minuet(name: Str) -> (Int, Text) {
  (_, coded) = pinned.first_where(file => file.0 == "minuet.{name}.rub") else panic("no such file")
  presses = stream.decode(player.minuet(), coded)
  (presses.size, codec.hex(sha256.sha256(performance.format(presses))[..8]))
}

test decode_minuet {
  "tune"      => (198, "dbca62d907f325bd")  // voice 1, with slips, trills and a repeat
  "left-hand" => (112, "232395ce6cfb5461")  // voices 2 and 3
}

// This one also fails if the aligner is changed.
test "one hand with no moves is coded to the bytes that it had before there were pedals" {
  for (_, coded) in pinned {
    expect stream.encode(player.minuet(), stream.decode(player.minuet(), coded)) == coded
  }
}
