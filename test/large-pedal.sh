#!/bin/sh
# Runs a million lines through each command. Most are moves of a sustain pedal that reports as it
# travels. The first note is caught by the sostenuto pedal for good, so `--sounding` has to keep
# every press until the end.
set -eu

awk 'BEGIN {
  srand(1)
  print 0, 20, 64, 10
  print 5, "sostenuto", 127
  for (tick = 0; tick < 200000; tick++) {
    now = 1000 + 250 * tick + int(20 * rand())
    key = 60 + int(24 * rand())
    print tick, 1, key, 1 > "score"
    print now, key, 60 + int(10 * rand()), now + 100 + int(40 * rand())
    if (tick % 4 != 0) continue
    now += int(40 * rand())
    for (step = 1; step <= 16; step++) {
      print now + 10 * step, "sustain", (step == 16 ? 127 : 15 * (step < 8 ? 8 - step : step - 8))
    }
  }
}' > played
grep -v ' s' played > dry

"$PROGRAM" encode score played -o played.rub
"$PROGRAM" decode score played.rub > decoded
cmp played decoded

"$PROGRAM" encode score dry -o dry.rub
[ $((8 * ($(wc -c < played.rub) - $(wc -c < dry.rub)))) -lt $((3 * 800000)) ]

"$PROGRAM" align score played | grep -v '# pedal$' > aligned
"$PROGRAM" align score dry | cmp - aligned

"$PROGRAM" decode score played.rub --sounding > sounding
paste -d ' ' dry sounding | awk '$1 != $5 || $2 != $6 || $3 != $7 || $4 > $8 || NF != 8 { exit 1 }'
[ "$(head -n 1 sounding)" = "0 20 64 $(tail -n 1 sounding | cut -d ' ' -f 4)" ]

# Playback from halfway, which falls between two changes of the sustain pedal.
from=25000600
"$PROGRAM" decode score played.rub --from $from > excerpt
{
  echo "$((from - 1)) sostenuto 127"
  echo "$from sustain 127"
  awk -v from=$from '$1 >= from' played
} | cmp - excerpt

"$PROGRAM" decode score played.rub --sounding --from $from > excerpt
awk -v from=$from '$1 >= from' sounding | cmp - excerpt
