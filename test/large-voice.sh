#!/bin/sh
# Runs one voice of a score of a million notes through each command. The take begins a third of the
# way in, and its file has to be as small as against a score of just that voice.
set -eu

awk 'BEGIN {
  srand(1)
  for (tick = 0; tick < 250000; tick++) {
    now += 200 + 20 * sin(tick / 30)
    for (voice = 1; voice <= 4; voice++) {
      key = 80 - 8 * voice + int(12 * rand())
      print tick, 1, key, voice > "whole.score"
      if (voice != 3) continue
      print tick, 1, key, voice > "own.score"
      time = int(now + 15 * rand())
      if (tick >= 80000) print time, key, 60 + int(10 * rand()), time + 150 + int(40 * rand())
    }
  }
}' > played

"$PROGRAM" encode whole.score played -o whole.rub
"$PROGRAM" decode whole.score whole.rub > decoded
cmp played decoded

"$PROGRAM" encode own.score played -o own.rub
[ "$(wc -c < whole.rub)" -le $(($(wc -c < own.rub) + 2)) ]

"$PROGRAM" align whole.score played > aligned
[ "$(grep -c '# note' aligned)" -gt 169900 ]
