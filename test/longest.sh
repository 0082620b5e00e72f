#!/bin/sh
# Compiles the longest animation, and keeps time through it.
set -eu
project=$(dirname "$0")/..

printf 'size 80 24\nsprite a\n|hi\nplace a 1 1\nmove a to 79 24 over 100000\n' > longest.anim
"$PROGRAM" compile longest.anim "$project/terminals/xterm.term" -o longest.out 2> report
grep -q '^100,000 frames in' report

"$PROGRAM" compile longest.anim "$project/terminals/xterm.term" --keep-time --baud 300 --pace \
  -o longest.out 2> report
grep -q '^Skipped 2 of 100,000 frames, and ends 0.0 s late.$' report
# That's three bytes a frame.
test "$(wc -c < longest.out)" -eq 300000
