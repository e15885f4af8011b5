# rubato
rubato stores a keyboard performance in a small file, and gives it back exactly. It's for someone who keeps many recordings of the same piece, such as a seller of sheet music. A recording here is a list of key presses and pedal moves, and not sound.

The file is small because it holds only how the player departed from the written score, so you need the same score to decode it. rubato matches each press to a written note, allowing for wrong and missed notes, ornaments, fermatas, skipped repeats, cuts and fresh starts, and for takes of one hand or one voice. A press that matches no note is called an *extra*, and is kept just as exactly. It then predicts each time from a running tempo, each strength and release from the same voice's recent notes, and each pedal move from the player's habits, and range-codes the differences.

## An example
Run these from the top of the project. They build the program, and encode a performance of a minuet against its score.

    $ stet build -o tmp/rubato
    $ tmp/rubato encode samples/minuet.score samples/minuet.presses -o tmp/minuet.rub
    $ wc -c < tmp/minuet.rub
    932

`decode` prints the performance again. Each line here is a press, with its time, key, strength and release.

    $ tmp/rubato decode samples/minuet.score tmp/minuet.rub | head -n 3
    986 74 79 1046
    994 62 50 1741
    998 59 62 1675

`align` shows which note each press was matched to, by the note's start, length, key and voice. The fifth press here is part of a trill.

    $ tmp/rubato align samples/minuet.score samples/minuet.presses | head -n 5
    986 74 79 1046  # note 0 2 74 1
    994 62 50 1741  # note 0 4 62 3
    998 59 62 1675  # note 0 4 59 3
    999 55 55 1684  # note 0 4 55 2
    1067 76 76 1130  # extra

## The files
A **performance**, or take, has a line for each press and each pedal move. Keys are MIDI numbers, and strengths run from 0 to 65,535. Times are whole numbers in any unit, though a finer one takes more space. A release is the time at which the key comes up. A pedal is `sustain`, `sostenuto` or `soft`, and its depth runs from 0 to 127. Lines come back in time order, without the comments, and those with the same time keep their order, whatever their kind.

    # TIME KEY STRENGTH RELEASE
    986 74 79 1046
    994 62 50 1741
    # TIME PEDAL DEPTH
    1250 sustain 127

A **score** has a line for each note and each repeat, in any order. Starts and lengths are whole ticks of any size. A key is a number or a name, where C4 is 60, and a voice is a number from 0 to 255.

    # START LENGTH KEY VOICE
    0 2 D5 1
    0 4 F#3 2
    # repeat START END [FIRST_ENDING]
    repeat 0 96 90

Write a da capo as a repeat too, with its "to coda" sign as the first ending.

The **coded file** is binary, and is cut into blocks that can each be checked and played as they arrive. Its layout is described at the top of src/stream.stet. There are four versions of it, and a take is written in the earliest that can hold it. An old build that knows only version 1 can't read a take that leaves out voices, and one that knows only versions 1 and 2 can't read a take with pedal moves.

## The commands
- `rubato encode SCORE PERFORMANCE --out CODED` saves the coded file, and replaces any that's there. `-o` is short for `--out`.
- `rubato decode SCORE CODED` prints the performance, a block at a time. It refuses a score that isn't the one that the file was coded against.
- `rubato align SCORE PERFORMANCE` prints each press with `note` or `wrong key for` and the note that it matches, or with `extra`. It prints each move with `pedal`.

A `-` in place of the performance or the coded file reads standard input. The exit code is 1 for an input that's refused, and 2 for a wrong command line or a file that can't be read or written.

`encode` refuses a performance with no presses, even if it has moves, and leaves `--out` alone. But **a list that stops halfway can't be told from a short take.** If a program that's piped in fails partway, what it had printed replaces the file at `--out`, so check that it succeeded before you give up the old file.

### Playing without pedals
`decode --sounding` is for a player that knows only presses. It prints just the presses, in the same order, with each release replaced by the time at which the note stops sounding.
- A pedal is down at a depth of 64 or more, and is up before its first move. At any time, it stands where its last move at or before that time left it.
- A key is down from its press's time until just before its release.
- The sustain pedal holds every key while it's down. The sostenuto pedal holds the keys that were down when it went down, until it comes up, even if they're struck again. The soft pedal holds none.
- A note ends at the first time, from its release on, at which no pedal holds its key. If there's none, it ends at the latest time or release in the performance.
- If the next press of its key comes sooner, it ends then, but never before its own release.

Each press is printed as soon as its end, and those of the presses before it, are known. So a note that's held for long keeps the ones after it waiting, and if the file goes wrong partway, those that were waiting aren't printed. For a file with no moves, the option changes nothing. With `--from`, the notes end just as they would without it, and none waits for a note from before TIME.

### Starting partway
`decode --from TIME` starts playback partway, with or without `--sounding`. TIME is a whole number in the performance's own unit. The lines at TIME or later are printed unshifted, and a key that was struck earlier isn't struck again. A TIME after the last line prints nothing. The file is still decoded and checked from its beginning.

A pedal that the player had left at any depth but 0 is set first, by a move at TIME such as `1490 sustain 127`, so that the passage is pedalled as it was played. The sostenuto pedal's move is at TIME − 1, whatever its depth, so that it catches no key that's struck at TIME. It's the one line that may be earlier than TIME. **Keys that this pedal caught before TIME aren't held,** so if one is struck again, its note may end sooner than it did in the whole take. `--sounding --from` has no such limit.

## Size and speed
The sample's 364 presses take 6,462 bytes as text, 2,280 with `xz -9`, and 932 coded. A longer piece takes 18 or 19 bits a press, or 30 against a score that it has nothing to do with. These performances are by a simulated player, and no real recording has been tried.

Playback can begin once the first block has arrived, which holds 64 lines. That's about 200 bytes, but only with times in milliseconds and strengths up to 127. In microseconds it takes about 370 bytes or more, and finer strengths add to that.

A million presses take about 6 seconds and 200 MB to encode, and 1 second to decode. A take that leaves out voices is aligned twice, and a million presses in two voices of five took 17 seconds and 290 MB.

### Pedals
These are the bits that each move adds to a file, with times in milliseconds, averaged over 16 simulated takes of 80 bars. The simulated pedal takes about 100 ms to travel, so one that reports on the way makes about ten moves each time.

| The sustain pedal is changed | Just down or up | A new depth every 10 ms |
|-|-:|-:|
| Just after each beat | 8.4 | 5.9 |
| Just after each bar begins | 9.7 | 6.2 |
| Just before each bar | 10.8 | 6.1 |
| Just before every other bar | 11.7 | 6.5 |

Pedalling at random times took 10 to 14 bits a move, and 17 or 18 if each move also went to a random depth. A take with only a handful of moves can take over 16 too, as there's little to learn from.

### One hand, or one voice
Give rubato the whole score, and it works out which voices are played. The file names them, which takes a byte for each and one more, and is otherwise as small as against a score of just those.

These are bits a press, averaged over 16 simulated takes of 80 bars with human timing and no slips. In each row, 100% of presses got their own notes, to the nearest tenth.

| Take | Against the whole score | Against just its voices |
|-|-:|-:|
| A tune without its accompaniment | 18.15 | 18.13 |
| The accompaniment without its tune | 19.06 | 19.02 |
| A slow tune without its broken chords | 20.47 | 20.42 |
| Right-hand chords | 18.21 | 18.19 |
| The bass of a hymn | 19.78 | 19.73 |
| The top two voices of a hymn | 19.16 | 19.12 |
| Some 70 long bass notes without their runs | 28.08 | 27.86 |

## Where following gives up
Every press still comes back exactly in these cases, but some are extras or get the wrong notes, and the file is larger.
- **A take in another key or octave isn't followed,** and takes about 31 bits a press.
- **A change of hands partway is followed badly,** because one choice of voices covers the whole take. An accompaniment that the tune joins halfway had 69% of its presses right, at 23 bits each. A take of one hand and then the other has only about half of its presses right, and can do worse: the sample minuet, played that way, has about one in eight.
- **A one-hand take of thousands of presses can lose a voice that plays only briefly.** In one with 4,500 notes in the tune and eight in an inner voice, all eight are extras.
- **Part of a voice can't be left out.** Hands are told apart only by the score's voice numbers, so give each hand its own.
- **Music that's just like other music in the piece may be mistaken for it.** One voice of a round may be taken for another, and two of its voices may be followed only in part. After a cut or a start mid-piece, a hand that repeats one figure may be placed at another bar that has it.
- **A few notes may not be enough to go on.** After a cut or a start mid-piece, it takes six keys to find the place, and the first few may be matched to the wrong bar. If those keys are written at many places, it takes up to six such passages, or six chords if they're full ones. A slip among them makes it take longer. Where even those come twice, it tries the three nearest such places on each side of where the player was. A single chord, a handful of notes with a jump among them, or a few bars that are mostly trills may not show which voices are played.
- **A missed note among repeated ones may go unnoticed.** One more beat's wait is taken for a pause, so the presses that follow on that key may each get the note before their own.
- **A trill may run into more of its own keys.** If the next note is trilled on one of them too, only the timing says where it begins, and another press of its trill may get the note. The same can happen if a trill is held past its written length, and the next notes are on its keys.
- **Chords that are rolled into one another can be mixed up.** At 35 ms a key, with chords as little as 120 ms apart, about 96.5% of presses get their own notes. Now and then the place is lost for a few chords.

## What's proved, checked and tested
A proved rule holds for every input, and `stet prove` checks the proofs. A tested rule has only been tried on some inputs, by `stet test --scripts`.

### Proved
- **Every press and every move comes back.** If encoding finishes, its file holds exactly the presses and moves that it was given, in the same order, however badly they match the score. The decoder gives out just what a file holds, however its bytes arrive, and never refuses a sound one.
- **No line is lost in reading.** Each line of a performance that isn't blank or a comment gives one press or move, with just what's written there. A list is refused only if one of those lines is invalid. Sorting loses none, and keeps ties in order. `decode` writes each line in the same form.
- **Pedalling changes no match.** The same voices are chosen, and each press gets the same note, as without the moves.
- **`--sounding` loses no press, changes nothing but releases, and ends no note before its key came up.** Leaving every release alone would meet this, so that the ends are the right ones is only tested.
- **`--from` loses, adds and changes no press from TIME on, and plays no earlier one.** Without `--sounding`, every line from TIME on is kept, in order, and all that's added is the opening moves, at TIME − 1 for the sostenuto pedal and at TIME for the others. Those put each pedal at the depth where the player had left it. From 0, nothing changes.
- **Each press is an extra or matches one note of the score,** whose key is the same, within two semitones or an octave away. A note is matched again only after the player goes back to its chord or an earlier one, by a repeat or by playing six or more keys that spell out the passage there. Calling every press an extra would meet this, so that presses are matched at all is only tested.
- **A score with a different fingerprint is refused,** before anything is played. A coded file carries its score's fingerprint, which is 128 bits of SHA-256. That any change to a note or a repeat changes the fingerprint is only tested.
- **The decoder never holds back a block whose bytes have all arrived.** That the first block is short, so that playback starts early, is only tested.
- **A block's lines are given out only once its checksum has matched.** That's a CRC-32 of the file so far and of the decoded presses and moves. Random damage has about one chance in four billion of passing it, and it doesn't stop forgery. A file that's cut short, wherever that is, is never taken for a whole one.
- **No bytes can crash or hang the decoding of a block,** short of running out of memory. One count of bytes is assumed to stay below 2^63.
- **`encode` writes no file but `--out`,** and succeeds only if that was saved. It codes the score and the performance that it read, never saves one with no presses, and writes nothing if it refuses an input.
- **`decode` succeeds only once the file has ended properly.** It uses the score that it read, and prints only what `--from` or `--sounding` made of the decoder's lines.

These rules share two gaps.
- **They're proved of the steps inside the commands, and most of what joins those steps is only tested.** That includes that a command passes on all of its input and its options, that `encode` uses the alignment and saves every coded byte, and that `align` prints the alignment. It also includes that `decode` prints each block once and at once, and remembers the pedals and the waiting notes from one block to the next.
- **They take the score as it was read.** It's proved to have a note for each note line. That those notes are the right ones, which of them form a chord, and where the repeats lead are only tested, also in a take that leaves out voices.

The proofs cover calls that return, and take the standard library's claims as given. They're about one build reading its own files, and not about files from an earlier one. src/stream_format.stet says what it means for a file to hold a performance, and `stet prove --list-claims` lists the claims.

### Checked on every run
`encode` also decodes its own output and compares every press and move before it saves anything, in case of a fault in the machine. The proof that every press comes back doesn't rest on this.

### Only tested
- Files that were already written still decode. samples/version-1 has files that reach each part of the model, samples/version-2 has takes of one hand, and samples/version-3-4 has takes with pedals. They must never be written again.
- Given the same matches, the encoder still writes the same bytes for three of the samples, none of which has pedal moves.
- `--sounding` gives each note the right end, prints it as soon as that's known and no sooner, and doesn't crash. It's compared with a plain version that looks at every moment in turn.
- `--from` reads its TIME rightly and makes no note sound longer. With `--sounding`, it changes no note's end and keeps no press waiting for an earlier note.
- Encoding always finishes without a crash. It would stop, and save nothing, if a block took over 2 KB a line. The wildest that we could make take under 200 bytes.
- The right voices are found, presses get their own notes, files are small, and messages give the right line numbers.
- Saving is all or nothing, and never overwrites an input. A standard input that's partly read, or open for writing too, is recognized by way of /dev/stdin, so the system has to have that.

## Changing the program
NOTES.md lists the rules that must always hold. The commands are in src/main.stet. The top of src/model.stet says which modules are part of the file format, and the top of src/align.stet says which are free to tune. A change has to pass `stet prove --thorough` and `stet test --thorough --scripts`.
