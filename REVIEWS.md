# Reviews

## 2027-01-09, at 82222e7

Two bugs, both in how `play` treats a signal that was ignored when it started. None was found in
the streams, the report, `--keep-time` or `--name`.

### Bugs

Both were seen under `sh` in an 80 by 24 window of tmux 3.3a, with this w.anim:

    size 40 1
    sprite a
    |Welcome, {name}!
    place a 1 1
    move a to 21 1 over 20

Left alone, it ends with `Welcome, Ada!` at column 21, and the cursor at the start of row 2. That's
the right answer for both, since NOTES.md says "A signal that was ignored when `play` started …
stays ignored". Login scripts often ignore these keys, and an ignored Ctrl-C does no harm.

**1. An ignored Ctrl-\\ replaces the banner with a stack dump.** Run this, and press Ctrl-\\ once
while it plays:

    sh -c "trap '' QUIT; ./marquee play w.anim terminals/xterm.term --name Ada"

It printed 25 lines on standard error, from `waits: stack 1, 1 sleep (0 s)` to
`closure (src/interrupt.stet:53)`. They scrolled the banner away, and the remaining frames didn't
bring it back. The exit code was 0.

Without the `trap`, it ends by the signal, as NOTES.md says, but fills the screen with the same dump
first. Nothing promises otherwise there, though a viewer wouldn't expect it.

**2. An ignored Ctrl-Z or Ctrl-\\ turns echo back on for a moment, so keys land in the banner.** Run
this, and hold Ctrl-Z down briefly while it plays (8 presses, 30 ms apart):

    sh -c "trap '' TSTP; ./marquee play w.anim terminals/xterm.term --name Ada"; echo rc=$?

It ended with letters missing, and the cursor in the wrong column:

    ^Z^Z^Z^Z^Z^Z          lcome, Ada!
                rc=0

Two presses are enough to leave a `^Z`. Ctrl-\\ does the same under `trap '' QUIT`, even with
`2>/dev/null`. Echo was also on 40 ms after an ignored SIGXCPU.

### For the owner to decide

README.md or NOTES.md names or allows each of these, but they could hurt a user.

- **Should `play` check the window's size?** In a 100 by 30 window with xterm.term, a row of 80 `=`
  and the `Welcome, Ada!` below it came out on one line. README.md's login script uses that file for
  every viewer, whatever their window.
- **Should `play` turn `opost` off itself?** On an ordinary tty, credits.anim with vt100.term and
  `--drop-colors` left rows such as `Grace              Afound.....first bugkeeps the lights on`.
- **Should `play` redraw after Ctrl-Z and `fg`?** It goes on as if the shell had written nothing.
  The rest of w.anim showed no greeting.
- **Should every name get a banner?** This is NOTES.md's open question. A name that ends in a stray
  carriage return is refused too.
- **Should characters be refused if terminals disagree on their width?** With `--name AꟋB` (U+A7CB,
  which is newer than this tmux), the screen had `Welcome, AB!`. U+3248 is accepted too, and the C
  library gives it two cells.
- **Should the work before a banner starts be limited?** `play` shows nothing until it has compiled.
  Blinking a full 80 by 24 picture for 5,000 frames took 27 s, and a script may have 20 times as
  many. Two frames at 1000 by 1000 took 26 s and 800 MB. A 128 KiB name, in a row with 1,000
  `{name}`s, took 750 MB.
- **Should `--keep-time` be able to drop a whole message?** At 300 baud, a notice with `wait 10`
  after a 35-byte first frame was never sent. `hold` is meant for that, but a login script may add
  the option to banners that were written without it.

### What was tried

- About 330,000 random scripts on random terminals, with and without names, `--keep-time` and
  `--pace`. The 280,000 that compiled matched a newly written renderer, schedule and emulator in
  every cell, color, skip and flag, and no frame cost more than its reported redraw. The rest were
  refused for too few commands or for the corner. Nothing crashed.
- Some 40 odd names, through all three commands: empty, like an option or a path, `{name}`, controls,
  bad UTF-8 and other alphabets. Every character in Unicode's first two planes was tried in a name.
- A script and a terminal file cut off at every byte, scripts from pipes, marquee's own output as a
  script, `-o` through a link or onto an input, and full or closed output.
- Signals on a real tty, both ignored and not.
- Compile times for dense banners on four terminals, at 80 by 24 and 200 by 60.

## 2027-01-09, a second review, at 0ffd37e

Two more bugs, both in how `play` handles a tty's echo. None was found in the streams or the report.
The code is as it was at the review above, so its bugs and questions still stand.

### Bugs

Both were seen in an 80 by 24 window of tmux 3.3a, with bash 5.2 or dash as the viewer's shell.

**1. When a script runs `play`, SIGTERM or Ctrl-Z can leave the viewer's tty with no echo.** Make
this login.sh executable:

    #!/bin/sh
    ./marquee play examples/welcome.anim terminals/xterm.term
    echo "You have mail."

The right answer is a shell that shows what's typed. Rule 10 in NOTES.md says "However `play` ends,
the tty's settings are as they were, unless a signal that it doesn't catch kills it", and it catches
SIGTERM. NOTES.md also says "Ctrl-Z turns echo back on until `fg`".

| At the prompt | Shell | Left with no echo |
|-|-|-|
| `timeout 2 ./login.sh`, with Ctrl-S at 1 s and Ctrl-Q at 2.5 s | bash or dash | 5 of 5 runs in each |
| `timeout 1 ./login.sh`, with no keys | bash | 4 of 30 |
| `timeout 1 ./login.sh`, with no keys | dash | 3 of 30 |
| `./login.sh`, and Ctrl-Z | dash | 28 of 50 |
| `./login.sh`, and Ctrl-\\ | dash | 2 of 50 |

After `timeout`, `stty -a` showed `-icanon -echo`, and the viewer had to type later commands blind.
The prompt had also landed inside the banner. After Ctrl-Z, `fg` mended the tty once the banner had
ended, but `bg` or `kill %1` left it that way. A `#!/bin/bash` script fails too.

It didn't happen with Ctrl-C (100 runs of the script), or when the shell or `timeout` ran `play`
directly (130 runs).

**2. In bash, `fg` doesn't turn echo off if `play` was running in the background.** This one is
small. Press Ctrl-Z during this, and then type `bg` and `fg`, or else start it with `&` and type `fg`:

    ./marquee play examples/welcome.anim terminals/xterm.term

Echo should be off, since `play` is in the foreground with a tty for its output, and it is off after
just Ctrl-Z and `fg`. It stayed on, and typed letters landed in the banner. After `&` and `fg`, so
did `^C`.

The first review's bug 2 also needs no `trap`. Where no shell has job control, as when `play` is a
tmux window's own command, holding Ctrl-Z left `^Z^Z^Z^Z^Z^Z              e, Ada!` from its w.anim.

### For the owner to decide

- **Should Backspace work on keys that are typed during a banner?** They're kept, but with line
  editing off. Typing `lz`, Backspace, `s` and Enter gave a script's next `read` the four bytes
  `lz\x7fs`. Ctrl-D arrives as the byte 4, and two typed lines arrive in one read.
- **Should a terminal's file be refused if it has `\033`?** That's how `printf` spells Escape, but
  here it's `\0` and then `33`. Unless the file also has `fill \0`, it's accepted with no warning.
  xterm.term, spelled that way and without its `fill`, showed `33[@33[@33[@…` and exited with 0.

### What was tried

- About 7,800 random banners in tmux, at seven sizes from 2 by 2 to 132 by 43, with random parts of
  xterm.term and sometimes `repeat`. All 62,816 frames matched a new renderer in text and in color,
  which the tests don't compare there.
- `play` under scripts, `timeout` and job control, twice at once on one tty, through a hangup, on 19
  sets of `stty` settings, and with 23 signals. Its timing was within 20 ms from 7 to 30,000 fps.
- About 50 oddly written scripts and 40 terminal files: line ends, odd spaces, escapes, byte fields
  at their limits, and 100,000 nested repeats. No error message let a control character through.
- Repeated and misspelled options. Output to a socket and a non-blocking pipe, and `-o` to a tty, a
  named pipe, a hard link of an input and a file over the size limit.
- Compile times for a flipbook, 10,000 sprites, a 20,000-column ticker and 100,000 still frames. The
  slowest took 12 s, and none took 20 MB.
