// Today's encoder writes the same bytes as those that wrote the samples. That pins the aligner's
// matches as well as the format, so these tests are there to notice a change, and not to forbid it.
//
// If one fails and versions.tests still passes, old files are safe, and it's most likely that a
// match has changed. If that was meant, put the old match back in the test, as the first one does.
// Never write the samples again.
import ./performance
import ./player
import ./score { Note }
import ./stream
import ./versions { sample }
import ./voices

// When the sample was written, one press of a trill was taken for a wrong key.
test "both hands are coded to the sample's bytes, but for one match that has changed" {
  written = player.minuet()
  events = performance.parse(sample("minuet.presses"))
  var roles = voices.follow_events(written, events).roles
  press = events.find_where(event => event.time() == 64_200) else panic("it's in the sample")
  expect roles[press] is :extra

  roles[press] = :note(written.first_like(Note { start: 156, length: 2, key: 74, voice: 1 }))
  expect stream.encode_with_roles(written, none, events, roles) == sample("minuet.rub")
}

test "one hand is coded to its sample's bytes" {
  coded = sample("version-2/minuet.{each("tune", "left-hand")}.rub")
  expect stream.encode(player.minuet(), stream.decode(player.minuet(), coded)) == coded
}
