# rubato
Stores a keyboard performance, exactly, as its departures from the written score.

It aligns the key presses to the score's notes, allowing for wrong and missed notes, ornaments, skipped repeats, cuts and fresh starts. It predicts each time from a running tempo, and each strength and release from the same voice's recent notes, and range-codes the differences. Decoding prints the presses a block at a time, so playback can begin once the first 64 have arrived, which is about 200 bytes.

## Running it
    stet build -o tmp/rubato
    tmp/rubato encode samples/minuet.score samples/minuet.presses -o tmp/minuet.rub
    tmp/rubato decode samples/minuet.score tmp/minuet.rub
    tmp/rubato align samples/minuet.score samples/minuet.presses

`align` prints each press with the note that it matches, or `extra`. A `-` in place of the performance or the coded file reads standard input. The exit code is 1 for an input that's refused, and 2 for a wrong command line or a file that can't be read or written.

## The files
A **performance** has a line for each press. Keys are MIDI numbers, and strengths run from 0 to 65,535. Times are whole numbers in any unit, though a finer one takes more space. Presses come back in time order, without the comments.

    # TIME KEY STRENGTH RELEASE
    986 74 79 1046
    994 62 50 1741

A **score** has a line for each note and each repeat, in any order. Starts and lengths are whole ticks of any size. A key is a number or a name, where C4 is 60, and a voice is a number from 0 to 255.

    # START LENGTH KEY VOICE
    0 2 D5 1
    0 4 F#3 2
    # repeat START END [FIRST_ENDING]
    repeat 0 96 90

Write a da capo as a repeat too, with its "to coda" sign as the first ending. The **coded file** is described at the top of src/stream.stet.

## Size and speed
The sample's 364 presses take 6,462 bytes as text, 2,280 with `xz -9`, and 936 coded. A longer piece takes 18 or 19 bits a press, or 30 against a score that it has nothing to do with. These performances are by a simulated player, and no real recording has been tried.

A million presses take about 5 seconds and 170 MB to encode, and 1 second to decode.

## What's proved, checked and tested
**Proved**
- The range coder reads back any answers that it stored, given the same chances.
- True answers lead to the exact number, however bad its prediction was.
- Each step of the model gives one press, no earlier than the last, that's either an extra or matched to one of the score's notes.
- A coded file carries its score's fingerprint, and the decoder gives no presses if its own score's differs. That different scores have different fingerprints rests on 128 bits of SHA-256, and is only tested.

**Checked on every run**
- The whole round trip isn't proved, so `encode` decodes its own output and compares every press before it saves anything.
- `decode` checks a CRC of each block, and of the presses that it holds, before it prints them.

**Only tested**
- Reading and printing the text files, how well presses are aligned, and how small the files are.
- That playback starts early, that damage is reported, and that no input crashes the program.
- That saving is all or nothing, and never overwrites an input.
