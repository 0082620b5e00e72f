#!/bin/sh
# Gives the built program names that a shell can pass: a very long one, and ones that aren't UTF-8.
set -eu
project=$(dirname "$0")/..
terminal=$project/terminals/xterm.term

# Linux passes at most 128 KiB in one argument. The last frame shows this name's end.
name=$(awk 'BEGIN { for (n = 0; n < 131068; n++) printf "x"; print "Ada" }')
printf 'size 8 1\nsprite a\n|<{name}>\nplace a 1 1\nwait 1\nmove a by -131067 0\n' > hello.anim
"$PROGRAM" frames hello.anim --name "$name" > shown
printf 'frame 1\n|<xxxxxxx|\nframe 2\n|xxAda>  |\n' | cmp - shown
"$PROGRAM" compile hello.anim "$terminal" --name "$name" -o compiled 2> report
grep -q 'Ada>' compiled
"$PROGRAM" play hello.anim "$terminal" --name "$name" > played
cmp compiled played

"$PROGRAM" play hello.anim "$terminal" --name "$(printf 'Jos\351')" > played
"$PROGRAM" play hello.anim "$terminal" --name 'Jos?' | cmp - played
grep -q '<Jos?>' played

# Each byte of this one becomes a ?.
broken=$(head -c 131071 /dev/zero | LC_ALL=C tr '\0' '\377')
"$PROGRAM" frames hello.anim --name "$broken" > shown
printf 'frame 1\n|<???????|\nframe 2\n|?????>  |\n' | cmp - shown
