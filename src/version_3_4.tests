// Files that versions 3 and 4 wrote, for takes with pedal moves. As with version 1, never write
// them again: if this test fails, undo the change.
import codec
import sha256
import ./performance
import ./player
import ./stream

const pinned = embed "../samples/version-3-4/"

// Returns the version of a take of the minuet, its number of lines, and how the SHA-256 of their
// text begins. The last two come from the text that was encoded.
fn decode_minuet(name: Str) -> (u8, Int, Text) {
  (_, coded) = pinned.first_where(file => file.0 == "minuet.{name}.rub") else panic("no such file")
  events = stream.decode(player.minuet(), coded)
  (coded[3], events.size, codec.hex(sha256.sha256(performance.format(events))[..8]))
}

test decode_minuet {
  "three-pedals" => (3, 534, "2e4c82e5fcf01737")
  "travelling"   => (3, 1530, "dfb38d14b99ac0a7")
  "left-hand"    => (4, 268, "e959bbbbdaff9e51")
  "limits"       => (3, 80, "448650d45f63f166")
}
