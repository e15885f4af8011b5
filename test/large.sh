#!/bin/sh
# Runs a million presses, which is some 30 hours of playing, through each command: against their own
# score, against a score that they have nothing to do with, and against one that's all one key.
set -eu

awk 'BEGIN {
  srand(1)
  for (tick = 0; tick < 500000; tick++) {
    now += 200 + 20 * sin(tick / 30)
    for (voice = 1; voice <= 2; voice++) {
      key = 90 - 24 * voice + int(12 * rand())
      print tick, 1, key, voice > "own.score"
      print tick, 1, 90 - 24 * voice + int(12 * rand()), voice > "unrelated.score"
      print tick, 1, 70, voice > "one-key.score"
      time = int(now + 15 * voice + 15 * rand())
      print time, key + (rand() < 0.01), 80 - 15 * voice + int(10 * rand()), time + 150 + int(40 * rand())
    }
  }
}' > played

for score in own unrelated one-key; do
  "$PROGRAM" encode $score.score played -o $score.rub
  "$PROGRAM" decode $score.score $score.rub > decoded
  cmp played decoded
done

# The random parts of a press above hold over 12 bits, so this leaves little to spare.
[ "$(wc -c < own.rub)" -lt 1900000 ]

"$PROGRAM" align own.score played > aligned
[ "$(grep -c '# note' aligned)" -gt 985000 ]
