#!/bin/sh
# Tries the built program, $PROGRAM, on the sample, with real pipes and redirections.
set -eu
samples=$(dirname "$0")/../samples
score=$samples/minuet.score
grep -v '^#' "$samples/minuet.presses" > played

expect_refusal() {
  expected_code=$1
  message=$2
  shift 2
  code=0
  "$PROGRAM" "$@" > out 2> err || code=$?
  if [ "$code" != "$expected_code" ] || [ -s out ] || ! grep -qF -- "$message" err; then
    echo "$*: expected exit code $expected_code and '$message', but got $code: $(cat err)"
    exit 1
  fi
}

"$PROGRAM" encode "$score" played -o coded
"$PROGRAM" decode "$score" coded > decoded
cmp played decoded

sed 's/^12 2 E5 1/12 2 Eb5 1/' "$score" > other
expect_refusal 1 'different score' decode other coded
expect_refusal 2 'names an input' encode "$score" - -o played < played
(read -r title; expect_refusal 2 'names an input' encode "$score" - -o played) < played
expect_refusal 2 'names an input' encode "$score" - -o played <> played
ln played hard-link
ln -s played soft-link
for link in hard-link soft-link; do
  expect_refusal 2 'names an input' encode "$score" played -o $link
  expect_refusal 2 'names an input' encode "$score" $link -o played
done
cmp played decoded

# The first presses come out of a pipe before the end of the file has gone into it.
mkfifo download playback
timeout 60 "$PROGRAM" decode "$score" - < download > playback &
decoder=$!
exec 3> download 4< playback
head -c 300 coded >&3
read -r first_press <&4
tail -c +301 coded >&3
exec 3>&-
{ echo "$first_press"; cat <&4; } > streamed
wait "$decoder"
cmp played streamed
