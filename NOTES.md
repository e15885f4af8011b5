# Notes

## Open questions for the owner
- **Which files does the seller have?** The spec names no formats, so scores and performances are plain text lists. MIDI or MusicXML would need converting first, and pedals aren't stored.
- **Is a "release" the time at which the key comes up?** It's taken to be, so a release before its own press is refused as a mistake in the list.
- **Does the order of an unsorted list matter?** It's taken not to. Playback needs time order, so presses come back sorted by time, and those with the same time keep their order.

## Rules that must always hold
1. Every key press comes back with its exact key, time, strength and release, however badly it matches the score.
2. Each press is either matched to one written note or stored as an extra.
3. Decoding against a different score is refused.
4. Playback can begin before the rest of the file has arrived or been decoded.
5. A damaged or unfinished file is reported, and never played as wrong notes.
6. A performance that follows the score makes a small file, even with wrong notes, ornaments and skipped repeats.
7. Encoding never destroys a score or a performance, and never leaves half a file.
