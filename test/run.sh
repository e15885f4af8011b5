#!/bin/sh
# Tries the built program, $PROGRAM, on the sample, with real pipes and redirections.
set -eu
samples=$(dirname "$0")/../samples
score=$samples/minuet.score
grep -v '^#' "$samples/minuet.presses" > played

"$PROGRAM" encode "$score" played -o coded
"$PROGRAM" decode "$score" coded > decoded
cmp played decoded

sed 's/^12 2 E5 1/12 2 Eb5 1/' "$score" > other
code=0
"$PROGRAM" decode other coded > out 2> err || code=$?
if [ $code != 1 ] || [ -s out ] || ! grep -qF 'different score' err; then
  echo "a different score wasn't refused: exit code $code. $(cat err)"
  exit 1
fi

# The first presses come out of a pipe before the end of the file has gone into it.
mkfifo download playback
timeout 60 "$PROGRAM" decode "$score" - < download > playback &
decoder=$!
exec 3> download 4< playback
head -c 300 coded >&3
read -r first_press <&4
tail -c +301 coded >&3
exec 3>&-
{ echo "$first_press"; cat <&4; } > streamed
wait "$decoder"
cmp played streamed
