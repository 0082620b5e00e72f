# Reviews

## 2027-01-09, at 82222e7

Two bugs, both in how `play` treats a signal that was ignored when it started. None was found in
the streams, the report, `--keep-time` or `--name`.

### Bugs

Both were seen under `sh` in an 80 by 24 window of tmux 3.3a, with this w.anim:

    size 40 1
    sprite a
    |Welcome, {name}!
    place a 1 1
    move a to 21 1 over 20

Left alone, it ends with `Welcome, Ada!` at column 21, and the cursor at the start of row 2. That's
the right answer for both, since NOTES.md says "A signal that was ignored when `play` started …
stays ignored". Login scripts often ignore these keys, and an ignored Ctrl-C does no harm.

**1. An ignored Ctrl-\\ replaces the banner with a stack dump.** Run this, and press Ctrl-\\ once
while it plays:

    sh -c "trap '' QUIT; ./marquee play w.anim terminals/xterm.term --name Ada"

It printed 25 lines on standard error, from `waits: stack 1, 1 sleep (0 s)` to
`closure (src/interrupt.stet:53)`. They scrolled the banner away, and the remaining frames didn't
bring it back. The exit code was 0.

Without the `trap`, it ends by the signal, as NOTES.md says, but fills the screen with the same dump
first. Nothing promises otherwise there, though a viewer wouldn't expect it.

**2. An ignored Ctrl-Z or Ctrl-\\ turns echo back on for a moment, so keys land in the banner.** Run
this, and hold Ctrl-Z down briefly while it plays (8 presses, 30 ms apart):

    sh -c "trap '' TSTP; ./marquee play w.anim terminals/xterm.term --name Ada"; echo rc=$?

It ended with letters missing, and the cursor in the wrong column:

    ^Z^Z^Z^Z^Z^Z          lcome, Ada!
                rc=0

Two presses are enough to leave a `^Z`. Ctrl-\\ does the same under `trap '' QUIT`, even with
`2>/dev/null`. Echo was also on 40 ms after an ignored SIGXCPU.

### For the owner to decide

README.md or NOTES.md names or allows each of these, but they could hurt a user.

- **Should `play` check the window's size?** In a 100 by 30 window with xterm.term, a row of 80 `=`
  and the `Welcome, Ada!` below it came out on one line. README.md's login script uses that file for
  every viewer, whatever their window.
- **Should `play` turn `opost` off itself?** On an ordinary tty, credits.anim with vt100.term and
  `--drop-colors` left rows such as `Grace              Afound.....first bugkeeps the lights on`.
- **Should `play` redraw after Ctrl-Z and `fg`?** It goes on as if the shell had written nothing.
  The rest of w.anim showed no greeting.
- **Should every name get a banner?** This is NOTES.md's open question. A name that ends in a stray
  carriage return is refused too.
- **Should characters be refused if terminals disagree on their width?** With `--name AꟋB` (U+A7CB,
  which is newer than this tmux), the screen had `Welcome, AB!`. U+3248 is accepted too, and the C
  library gives it two cells.
- **Should the work before a banner starts be limited?** `play` shows nothing until it has compiled.
  Blinking a full 80 by 24 picture for 5,000 frames took 27 s, and a script may have 20 times as
  many. Two frames at 1000 by 1000 took 26 s and 800 MB. A 128 KiB name, in a row with 1,000
  `{name}`s, took 750 MB.
- **Should `--keep-time` be able to drop a whole message?** At 300 baud, a notice with `wait 10`
  after a 35-byte first frame was never sent. `hold` is meant for that, but a login script may add
  the option to banners that were written without it.

### What was tried

- About 330,000 random scripts on random terminals, with and without names, `--keep-time` and
  `--pace`. The 280,000 that compiled matched a newly written renderer, schedule and emulator in
  every cell, color, skip and flag, and no frame cost more than its reported redraw. The rest were
  refused for too few commands or for the corner. Nothing crashed.
- Some 40 odd names, through all three commands: empty, like an option or a path, `{name}`, controls,
  bad UTF-8 and other alphabets. Every character in Unicode's first two planes was tried in a name.
- A script and a terminal file cut off at every byte, scripts from pipes, marquee's own output as a
  script, `-o` through a link or onto an input, and full or closed output.
- Signals on a real tty, both ignored and not.
- Compile times for dense banners on four terminals, at 80 by 24 and 200 by 60.
