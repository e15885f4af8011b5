#!/bin/sh
# Gives `encode` its inputs in each way that a shell can, with each kind of name at --out. It has to
# refuse just when --out is a file that it's reading, and otherwise code the lines that are left.
set -eu
samples=$(dirname "$0")/../samples
grep -v '^#' "$samples/minuet.presses" > presses
cp "$samples/minuet.score" piece
{ echo '# Minuet, take 1'; cat presses; } > original
touch input
ln input hard-link
ln -s input soft-link

encode() { "$PROGRAM" encode "$@" -o "$out"; }

# Runs a command that reads the file `input`, which starts as a copy of $1.
try() {
  for out in input ./input "$PWD/input" hard-link soft-link new existing; do
    cat "$1" > input
    rm -f new
    echo old > existing
    code=0
    (eval "$2") > printed 2> err || code=$?
    case $out in
      new | existing) [ $code = 0 ] && "$PROGRAM" decode piece "$out" | cmp -s - presses ;;
      *) [ $code = 2 ] && grep -qF -- '--out names an input' err ;;
    esac && cmp -s "$1" input && [ ! -s printed ] || {
      echo "$2, with --out $out: exit code $code. $(cat err)"
      exit 1
    }
  done
}

for name in input hard-link soft-link; do
  try original "encode piece $name"
  try piece "encode $name presses"
  for opening in '<' '<>'; do
    try original "encode piece - $opening $name"
    try original "{ read -r title; encode piece -; } $opening $name"
    try original "exec 3$opening $name; read -r title <&3; encode piece - <&3"
    try original "encode piece /dev/stdin $opening $name"
    try piece "encode /dev/stdin presses $opening $name"
  done
done

# What the shell has read is left out, and a standard input that isn't read may be replaced.
out=input
{ echo 'Minuet in G'; cat presses; } > titled
{ read -r title; encode piece -; } < titled
"$PROGRAM" decode piece input | cmp - presses
encode piece presses <> input

# A device that's both read and written, as a terminal may be, has nothing to lose.
out=/dev/null
encode piece - <> /dev/null 2>&1 | grep -qF 'no presses'
