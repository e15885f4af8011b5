# Reviews

## 2027-01-08, at cce97ce
Two bugs, and neither changes or loses a press that's coded.

### 1. One voice of a hymn is called extras when the player holds the fermatas
This is the alto of 16 chords, with no slips, at 600 ms a beat. Every fourth chord lasts two beats longer.

    voice() { v=$1; shift; t=0; for k; do echo "$t 1 $k $v"; t=$((t + 1)); done; }
    { voice 1 74 77 74 74 71 72 74 76 77 76 72 74 71 72 74 77
      voice 2 64 65 65 64 67 64 64 62 62 62 65 62 64 62 64 62
      voice 3 62 60 62 64 64 62 62 60 59 60 60 57 59 62 59 57
      voice 4 48 45 45 48 50 53 52 52 52 53 53 53 53 53 50 52; } > hymn.score
    awk '$4 == 2 { t = 600 * $1 + 1200 * int($1 / 4); print t, $3, 64, t + 500 }' hymn.score > alto
    tmp/main align hymn.score alto

**Right:** each press gets its own note, by rule 10 of NOTES.md. README.md doesn't list pauses under "Where following gives up". All 16 get theirs without the fermatas, or against a score of just the alto, and with the same fermatas all four voices together are matched too.

**Seen:** 1 of 16 gets its own note, 11 are extras, and 4 go to other notes. The file takes 96 bytes, where a score of just the alto gives 75.

Of 400 such takes of random hymns, 43 had under a fifth of their presses right. It's rarer in longer takes, but as complete: of 80 takes of 80 bars, with human timing and four more beats at every eighth chord, at least 3 had under 1% right, at 31 bits a press in place of 24. Long bass notes without their runs fail alike: in 12 of 40 takes of eight notes with one pause of 10 seconds, and in 1 of 40 takes of 16 notes with three wrong keys.

### 2. `encode` can overwrite the performance that it's reading from standard input
    cp samples/minuet.presses take
    (read title; tmp/main encode samples/minuet.score - -o take) < take

The same happens if the file is open for writing too, as with `- -o take <> take`.

**Right:** `--out names an input`, exit code 2, and `take` unchanged, as with a plain `< take`. That's rule 7, and NOTES.md excepts only a file that another program pipes in.

**Seen:** exit code 0, and `take` is replaced by the coded file. The presses that were read can be decoded from it, but the comments and the lines already taken by the shell are gone.

### Known gaps, for the owner to decide
- **`--from` can give the sostenuto pedal the wrong keys.** Take the lines `0 36 70 200`, `100 sostenuto 127`, `1000 72 70 1100` and `5000 sostenuto 0`. `--from 1000` puts the pedal down just as key 72 is struck, so by README.md's rules that note rings until 5000, and not 1100. With key 36 in place of 72, and `--from 500`, a note that rang until 5000 stops at 1100. `--sounding --from` is right in both. This is the open question in NOTES.md.
- **A pipe that stops early replaces a good file.** `head -100 samples/minuet.presses | tmp/main encode samples/minuet.score - -o good.rub` leaves 98 presses of 364, and succeeds. `cat take | tmp/main encode samples/minuet.score - -o take` replaces the text.
- **A start mid-piece may be placed at a bar that's like it.** The minuet's tune from bar 9 had 72% of its presses right, and an accompaniment of repeated chords as few as none. Its file stayed small.

### Tried, with nothing found
- 4,000 random scores and takes, with ties, all three pedals, times up to 2^63 - 1 and lengths at a block's edge. `decode`, `--from`, `--sounding` and the two together agreed with a separate model. Every copy that was cut short or had a bit flipped was refused, after printing only true lines.
- Odd spellings of TIME, line ends and comments; scores that differ by one field; two files joined; a file that arrives slowly; links at `--out`; a full disk; and the commands piped into each other.
- Following both hands and each alone through repeats, endings, a da capo, cuts, fresh starts, changes of tempo, ornaments, slips and other units of time.
- Twelve awkward inputs of up to 600,000 lines, such as one huge chord, all ties and 300,000 repeats. None took over about 2 seconds.
