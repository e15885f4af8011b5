# Notes

## Open questions for the owner
None.

## Rules that must always hold
1. Every key press and every pedal move comes back exactly, however badly the performance matches the score. Each press is played back with the pedals just where the player had them.
2. Each press is either matched to one written note or stored as an extra, and pedalling never changes which.
3. Decoding against a different score is refused.
4. Playback can begin before the rest of the file has arrived or been decoded, however many pedal moves there are.
5. A damaged or unfinished file is reported, and never played as wrong notes. What's printed from it is the start of the true list, with no line missing and no note's end guessed.
6. A performance that follows the score makes a small file, even with wrong notes, ornaments and skipped repeats. So does a take of one hand or one voice, which is matched to its own notes. A pause doesn't change which voices are followed.
7. Encoding never overwrites the score or the performance that it's reading, however that was opened. It never leaves half a file, and if it refuses an input, whatever was at `--out` stays just as it was.
8. A file that has been written keeps decoding to the same presses and moves in later builds.
9. `--sounding` loses no press, changes nothing but releases, and ends no note before its key came up.
10. `--from TIME` leaves out what comes before TIME. From TIME on, no press is lost, added or changed, and no note sounds longer than it did in the whole take. The rules above hold for the part that's played.

## Other rules
### Reading the files
- Two scores are the same if they have the same notes and repeats. Comments, the order of lines and the spelling of keys don't count, but voice numbers and the size of a tick do.
- A line of a score or a performance ends in LF, CR LF or a carriage return alone, and a comment ends with its line. No other character ends a line.
- An empty score is allowed. `align` accepts a performance with no presses, even one that has moves.

### Matching
- Where voices share a note, one press is enough for them all, and it's matched to the lowest-numbered voice, even one that the take leaves out. A further press in the same chord is matched to the next, up to one for each voice that's played.
- Only the top 32 notes of a chord can be matched, counting each voice of a shared note, and none that the take leaves out. Presses of the rest are extras.
- Once a take is found to leave out a voice, no press is matched to a note that only that voice has, and such notes aren't part of the passage that a player spells out by going back. A voice is kept if giving it up would lose more matches than it gains, unless it has six or fewer.
- In an ornament, one press stands for the written note, and the rest are extras. In a trill that starts on the written key, it's the first.

### Encoding and decoding
- `encode` can't tell if the file at `--out` is the one that another program is piping in, and replaces it like any other.
- With times in milliseconds, ordinary pedalling adds under 16 bits a move.
- If a file goes wrong partway, `decode` prints the good blocks before that point, and then fails. Damage to the fingerprint is reported as a different score, and damage to a block's length may be reported as a file that's cut short.

### `--sounding` and `--from`
- The order of lines with the same time doesn't change what a pedal holds. So the sostenuto pedal catches a key that's pressed just as it goes down, but not one that's released just then, and going up and down at the same time catches nothing new.
- Of two presses of one key at the same time, the later line is the next press, so the earlier one ends at its own release. Where presses of one key overlap, the key is down while any of them is.
- In a file with moves, a note's end is known once a line with a later time than that, the next press of its key or the file's last block has been decoded. Until then a pedal might still go down. In a file with no moves, no press waits.
- The moves that open playback with `--from` come in the order sostenuto, sustain, soft, and a pedal gets one even if it moves again before the next press. They're printed with the first line at TIME or later, so if the file goes wrong before that line, nothing is printed.
- TIME is spelled as a time in a performance is, but may be of any size.
