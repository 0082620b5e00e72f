#!/bin/sh
# Compiles the largest screen and a long animation, and has an endless one refused.
set -eu
project=$(dirname "$0")/..

# Prints a script whose one sprite is noise that fills the banner, and shakes diagonally.
shaking_noise() {
  awk -v width="$1" -v height="$2" -v shakes="$3" 'BEGIN {
    print "size", width, height
    print "sprite noise red"
    for (row = 0; row <= height; row++) {
      printf "|"
      for (column = 0; column <= width; column++) printf "%c", 97 + int(rand() * 26)
      print ""
    }
    print "place noise 1 1\nwait 1\nrepeat", shakes
    print "move noise by -1 -1\nwait 1\nmove noise by 1 1\nwait 1\nend"
  }'
}

sed 's/^size .*/size 1000 1000/' "$project/terminals/xterm.term" > huge.term
shaking_noise 1000 1000 1 > huge.anim
"$PROGRAM" compile huge.anim huge.term -o huge.out 2> report
grep -q '^3 frames in' report
# Only the first frame is drawn in full.
test "$(wc -c < huge.out)" -lt 1050000

shaking_noise 80 24 500 > long.anim
"$PROGRAM" compile long.anim "$project/terminals/xterm.term" -o long.out 2> report
grep -q '^1,001 frames in' report
test "$(wc -c < long.out)" -lt 400000

# Even moving these sprites 100,000 times, with nothing drawn, would take minutes.
awk 'BEGIN {
  print "size 1000 1000"
  for (n = 0; n < 50000; n++) print "sprite s" n "\n|x\nplace s" n " 1 1"
  print "repeat 100000"
  for (n = 0; n < 50000; n++) print "move s" n " by 1 1 over 2"
  print "wait 1\nend"
}' > endless.anim
status=0
timeout 20 "$PROGRAM" compile endless.anim huge.term 2> report || status=$?
test "$status" -eq 1
grep -q 'at most 100,000 frames' report
