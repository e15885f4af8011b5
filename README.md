# rubato
Stores a keyboard performance, exactly, as its departures from the written score.

It aligns the key presses to the score's notes, allowing for wrong and missed notes, ornaments, skipped repeats, cuts and fresh starts, and for takes of one hand or one voice. It predicts each time from a running tempo, and each strength and release from the same voice's recent notes, and range-codes the differences. Decoding prints the presses a block at a time, so playback can begin once the first 64 have arrived, which is about 200 bytes.

## Running it
    stet build -o tmp/rubato
    tmp/rubato encode samples/minuet.score samples/minuet.presses -o tmp/minuet.rub
    tmp/rubato decode samples/minuet.score tmp/minuet.rub
    tmp/rubato align samples/minuet.score samples/minuet.presses

`align` prints each press with the note that it matches, or `extra`. A `-` in place of the performance or the coded file reads standard input. The exit code is 1 for an input that's refused, and 2 for a wrong command line or a file that can't be read or written.

`encode` refuses a performance with no presses, and leaves `--out` alone. But **a list that stops halfway can't be told from a short take.** If a program that's piped in fails partway, what it had printed replaces the file at `--out`, so check that it succeeded before you give up the old file.

## The files
A **performance** has a line for each press. Keys are MIDI numbers, and strengths run from 0 to 65,535. Times are whole numbers in any unit, though a finer one takes more space. A release is the time at which the key comes up. Presses come back in time order, without the comments, and those with the same time keep their order.

    # TIME KEY STRENGTH RELEASE
    986 74 79 1046
    994 62 50 1741

A **score** has a line for each note and each repeat, in any order. Starts and lengths are whole ticks of any size. A key is a number or a name, where C4 is 60, and a voice is a number from 0 to 255.

    # START LENGTH KEY VOICE
    0 2 D5 1
    0 4 F#3 2
    # repeat START END [FIRST_ENDING]
    repeat 0 96 90

Write a da capo as a repeat too, with its "to coda" sign as the first ending. The **coded file** is described at the top of src/stream.stet.

## Size and speed
The sample's 364 presses take 6,462 bytes as text, 2,280 with `xz -9`, and 936 coded. A longer piece takes 18 or 19 bits a press, or 30 against a score that it has nothing to do with. These performances are by a simulated player, and no real recording has been tried.

A million presses take about 6 seconds and 170 MB to encode, and 1 second to decode. A take that leaves out voices is aligned twice, and a million presses in two voices of five took 17 seconds and 290 MB.

## One hand, or one voice
Give it the whole score, and it works out which voices are played. The file names them, which takes a byte for each and one more, and is otherwise as small as against a score of just those. Builds from before this feature can't read such a file.

These are bits a press, averaged over 16 simulated takes of 80 bars with human timing and no slips. In each row, 100% of presses got their own notes, to the nearest tenth.

| Take | Against the whole score | Against just its voices |
|-|-:|-:|
| A tune without its accompaniment | 18.15 | 18.13 |
| The accompaniment without its tune | 19.06 | 19.02 |
| A slow tune without its broken chords | 20.47 | 20.42 |
| Right-hand chords | 18.21 | 18.19 |
| The bass of a hymn | 19.78 | 19.73 |
| The top two voices of a hymn | 19.16 | 19.12 |
| Some 70 long bass notes without their runs | 28.08 | 27.86 |

## Where following gives up
Every press still comes back exactly in these cases, but some are extras or get the wrong notes, and the file is larger.
- **Another key or octave** isn't followed, and takes about 31 bits a press.
- **A change of hands partway.** One choice of voices covers the whole take. An accompaniment that the tune joins halfway had 69% of its presses right, at 23 bits each.
- **Part of a voice.** Hands are told apart only by the score's voice numbers, so give each hand its own.
- **Music that's just like other music in the piece.** One voice of a round may be taken for another, and two of its voices may be followed only in part. After a cut or a start mid-piece, a hand that repeats one figure may be placed at another bar that has it.
- **Very few notes.** After a cut or a start mid-piece, it takes six keys to find the place, and the first few may be matched to the wrong bar. A single chord, or a handful of notes with a jump among them, may not show which voices are played.
- **Chords rolled into one another.** At 35 ms a key, with chords as little as 120 ms apart, about 96.5% of presses get their own notes. Now and then the place is lost for a few chords.

## What's proved, checked and tested
**Proved**
- **Every press comes back.** If encoding finishes, its file holds exactly the presses that it was given, whatever the score, whichever voices were chosen and however the presses were aligned. The decoder gives out just what a file holds, however its bytes are cut up as they arrive, and never refuses a sound one. Neither proof rests on the read-back check below.
- **No press is lost in reading.** Each line of a performance that isn't blank or a comment gives one press, with the numbers written there. A list is refused only if one of those lines isn't a valid press. Sorting loses none, and keeps ties in order. Each press is printed as a line of its four numbers.
- **Each press is an extra or matches one note of the score,** whose key is the same, within two semitones or an octave away. A note is matched again only after the player goes back to its chord or an earlier one, by taking a written repeat or by playing six or more keys that spell out the passage there. For a take that leaves out voices, this is proved of a score that has just the notes of the others, and that it has the same repeats is only tested. Calling every press an extra would meet this, so that presses are matched at all is only tested.
- **A different score is refused.** A coded file carries its score's fingerprint, and the decoder gives no presses if its own score's differs. A score has a note for each of its note lines. That those notes and the repeats are read rightly, and that different scores have different fingerprints (128 bits of SHA-256), is only tested.
- **Playback can start early.** The decoder never holds back a block whose bytes have all arrived.
- **A block's presses are given out only once its checksum has matched.** That's a CRC-32 of the file so far and of the decoded presses. Random damage has about one chance in four billion of passing it, and it doesn't stop forgery. A file that's cut short, wherever that is, is never taken for a whole one.
- **No bytes can crash or hang the decoding of a block,** short of running out of memory. One count of bytes is assumed to stay below 2^63.
- `encode` codes the score and presses that it parsed, writes no file but `--out`, and succeeds only if that was saved. It never saves a performance with no presses, and writes nothing if it refuses an input. `decode` uses the score that it parsed, prints only what the decoder gave out, and succeeds only once the file has ended properly.

The proofs cover calls that return, and take the standard library's claims as given. They're about one build reading its own files, and not about files from an earlier one. src/stream_format.stet says what it means for a file to hold some presses, and `stet prove --list-claims` lists the claims.

**Checked on every run**
- `encode` also decodes its own output and compares every press before it saves anything, in case of a fault in the machine.

**Only tested**
- That files which were already written still decode. samples/version-1 has files that reach each part of the model, samples/version-2 has takes of one hand, and they must never be written again.
- That encoding always finishes without a crash. It would stop, and save nothing, if a block took over 2 KB a press. The wildest that we could make take under 200 bytes.
- That the commands pass on all of their input, that every coded byte is handed to the file, and that `decode` prints every block as it gets it.
- Which voices are found to be played, how well presses are aligned, what `align` prints, how small the files are, and the line numbers in messages.
- That saving is all or nothing, and never overwrites an input.
