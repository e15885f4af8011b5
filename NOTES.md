# Notes

## Open questions for the owner
None.

## Rules that must always hold
1. Every key press comes back with its exact key, time, strength and release, however badly it matches the score.
2. Each press is either matched to one written note or stored as an extra.
3. Decoding against a different score is refused.
4. Playback can begin before the rest of the file has arrived or been decoded, however many pedal moves there are.
5. A damaged or unfinished file is reported, and never played as wrong notes. What's printed from it is the start of the true list, with no line missing and no note's end guessed.
6. A performance that follows the score makes a small file, even with wrong notes, ornaments and skipped repeats.
7. Encoding never overwrites the score or the performance that it's reading, however that was opened, and never leaves half a file.
8. A file that has been written keeps decoding to the same presses and moves in later builds.
9. A refused performance leaves whatever was at `--out` just as it was.
10. A take of one hand or one voice is matched to its own notes, and makes a small file. A pause doesn't change which voices are followed.
11. Every pedal move comes back exactly, and each press is played back with the pedals just where the player had them.
12. Pedalling never changes which note a press is matched to.
13. `--sounding` loses no press, changes nothing but releases, and ends no note before its key came up.
14. `--from TIME` leaves out what comes before TIME, and from TIME on, no press is lost, added or changed. The rules above hold for the part that's played.
15. No note sounds longer with `--from` than it did in the whole take.

## Other rules
- Two scores are the same if they have the same notes and repeats. Comments, the order of lines and the spelling of keys don't count, but voice numbers and the size of a tick do.
- A written note may be matched once each time that its passage is played. It counts as played again once the player goes back to its chord or an earlier one, by a written repeat or by playing six or more keys that are just those written from there on. If a take leaves out some voices, only the notes of the others count.
- Where voices share a note, one press is enough for them all, and it's matched to the lowest-numbered voice, even one that the take leaves out. A further press in the same chord is matched to the next, up to one for each voice that's played.
- Only the top 32 notes of a chord can be matched, counting each voice of a shared note, and none that the take leaves out. Presses of the rest are extras.
- Once a take is found to leave out a voice, no press is matched to a note that only that voice has. A voice is kept if giving it up would lose more matches than it gains, unless it has six or fewer.
- A wrong key is matched only if it's within two semitones of the written one, or an octave from it. Otherwise it's an extra.
- In an ornament, one press stands for the written note, and the rest are extras. In a trill that starts on the written key, it's the first.
- A line of a score or a performance ends in LF, CR LF or a carriage return alone, and a comment ends with its line. No other character ends a line.
- An empty score is allowed. `align` accepts a performance with no presses, even one that has moves, and a file that was written with none still decodes.
- `encode` replaces an existing file at `--out`. It can't tell if that's the file which another program is piping in.
- If a file goes wrong partway, `decode` prints the good blocks before that point, and then fails. Damage to the fingerprint is reported as a different score, and damage to a block's length may be reported as a file that's cut short.
- With times in milliseconds, ordinary pedalling adds under 16 bits a move. A take with no moves is coded to the same bytes as before there were pedals, unless its matches have changed.
- For `--sounding`, the order of lines with the same time doesn't change what a pedal holds. So the sostenuto pedal catches a key that's pressed just as it goes down, but not one that's released just then, and going up and down at the same time catches nothing new.
- Of two presses of one key at the same time, the later line is the next press, so the earlier one ends at its own release. Where presses of one key overlap, the key is down while any of them is.
- In a file with moves, a note's end is known once a line with a later time than that, the next press of its key or the file's last block has been decoded. Until then a pedal might still go down. A file with no moves says so in its header, so its presses never wait.
- The moves that open playback with `--from` come in the order sostenuto, sustain, soft. There's one for each pedal whose last move before TIME left it at any depth but 0, even if it moves again before the next press. They're printed with the first line at TIME or later, so if there's none, or the file goes wrong before it, nothing is printed.
- With `--sounding --from`, each note ends just when it would without `--from`, and a note from before TIME keeps no press waiting.
- TIME is spelled as a time in a performance is, but may be of any size.
