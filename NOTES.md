# Notes

## Open questions about the spec
- Is it acceptable that typed keys land in the banner under a second shell, as after `su`? `play`
  can't tell one from a script that has `set -m`, where turning echo off could leave the viewer
  without it. For now, the shell comes first, and the tty is left alone in both.

## Rules that must always hold
1. Playing the stream on the described terminal shows every frame, cell for cell, whatever was on
   the screen before. The frames are the script's, each once and in order. `--keep-time` may skip
   some, but never the first, the last or a held one. On a tty that turns `\n` into `\r\n`, `play`'s
   stream is what reaches the terminal, and all of these rules are about that.
2. The stream has nothing in it but text and the commands that the terminal declares, each padded to
   its `length`.
3. No frame costs more bytes than a simple redraw, and that's the figure in the report. It's the
   shortest of these that the terminal can do: any one of its wipes, followed by writing each row as
   far as its last character, or writing over every cell. Its moves and colors count too. For `play`
   on such a tty, that leaves out the commands that the tty would change.
4. A frame that's sent is flagged exactly when the line can't carry it in one frame's time.
5. Nobody's banner or name can slip a control byte to the terminal of whoever views it, even through
   a message. Every message is printable ASCII.
6. A banner that can't be compiled is refused with the reason, and no part of a stream is written. A
   script that's refused puts nothing on standard output, whichever the command.
7. A move without `over` leaves the sprite just where a `place` at its destination would.
8. A script is refused for its length exactly when it would show over 100,000 frames, and before any
   frame is drawn.
9. An interrupted `play` has sent only the stream's first frames, each whole, and then an ending
   made of declared commands. If it has sent nothing, it sends no ending. Only a second Ctrl-C
   overrides this.
10. However `play` ends, the tty's settings are as they were, unless a signal that it doesn't catch
    kills it. When a key or SIGTERM ends or suspends a script that runs `play`, the viewer's shell
    gets the tty as it was. That comes before keeping typed keys out of the banner.
11. With `--keep-time`, no frame begins before it's due. Unless it's held or the last, none begins
    after its time is over.
12. A banner with no heavy frame gives the same stream with `--keep-time` as without it.
13. A banner that's refused without `--keep-time` is refused with it, for the same reason.
14. A name changes only the rows that have `{name}` in them. The number of frames, and each sprite's
    place and color in them, stay the same.
15. Without `--name`, `{name}` is six ordinary characters. A script that has none in its rows is
    shown as it is, whatever the name holds.
16. A name is never refused for its characters. Each that can't be shown, and each byte that isn't
    part of valid UTF-8, becomes one `?`, and all else works as if it had been given that way.

## Other rules
- A terminal's file spells each command out, and that gives its length. `length N` makes a slow one
  longer. A file with any `length` needs a `fill`, even if nothing has to be padded.
- A character's width is the one that Unicode 17 gives it, with the ambiguous ones as one cell. A
  code that has no character is refused, but one for private use is accepted.
- A name's character becomes `?` just if a sprite couldn't show it on that terminal. That includes
  line separators, direction marks, and the private codes U+10FE80 to U+10FEFF.
- The argument after `--name` is the name, even if it looks like an option.
- "Cell for cell" is strict, so a banner that's too large, or has a color or a character that the
  terminal lacks, is refused. With `--drop-colors`, the frames themselves are rendered without the
  missing colors.
- A frame is too heavy if it has more bytes than the line carries in one frame's time, at ten bits a
  byte. A pause after it doesn't excuse it. The stream is still written, and the exit code is 0.
- A plain stream plays as fast as the line goes, and its pauses vanish. `--pace` adds idle bytes
  between frames. It's off unless asked for, and they don't count toward a frame's cost.
- A screen or a banner is at most 1000 by 1000, since several copies of it are kept in memory.
- A `place`, a `hide` or another `move` ends a move that's under way. Moving a hidden sprite is a
  mistake, and so is moving one more than a billion cells from the banner.
- A move with `over` shows its sprite in the cell nearest to a straight line at an even speed. A tie
  goes to the cell that's further along.
- Frames are numbered from 1, and each frame of a `wait` counts, though it costs nothing.
- A terminal's wipes are `clear`, `erase_all`, and `erase_below` from the top left. If its moves
  can't reach the rows after one, a simple redraw may write every cell after it, and so wrap to
  them.
- The first frame resets the color, and blanks all of the screen that's outside the banner.
- A stream ends in the default color, with the cursor at the start of the row below the banner. If
  the banner reaches the last row, the cursor goes to the start of that one, so nothing scrolls. If
  the terminal's moves can't get there, the cursor stays where the last frame left it.
- With `margin wrap`, a character in the screen's bottom right corner needs `insert_chars`, since
  writing it there would scroll. Without that command, or a move to the cell beside the corner, the
  banner is refused. A simple redraw that has to blank that corner does so by the shortest of
  `erase_right`, `erase_below`, `erase_chars` and `insert_chars`.
- On a tty with `opost` and `onlcr`, `play` uses a line feed only after an unpadded `\r` that the
  terminal declares. It does without each spelling that has any other `\n`, or a `:byte` field that
  might be one, unless the banner needs it. If the stream then has a `\n` with no `\r` before it,
  `play` exits with 2. A banner that `compile` refuses is refused as usual, with 1.
- `play` looks at the tty's settings once, when it starts.
- A command has to begin with a control byte, so that it can't be mistaken for text.
- Without `--keep-time`, a heavy frame delays the later ones. With or without it, so does a stall of
  over 20 ms in `play`'s output, as after Ctrl-S. None is skipped or hurried to make up that delay.
- With `--keep-time`, a frame is skipped exactly when the line is busy as it falls due and for all
  of its time, unless it's held or the last. That goes for a frame that changes nothing, too. One
  whose time is less than a byte is still sent if the line is free as it falls due.
- A held frame's time is as many bytes as it would have been after a `wait`. Whatever it's late by
  moves the rest of the schedule back for good.
- The report's last line under `--keep-time` has commas in its counts of frames, as the totals do,
  and none in its seconds.
- An interrupted `play` waits for stalled output for as long as it takes, and another SIGTERM
  doesn't hurry it. A Ctrl-C after either signal stops it, in about 200 ms.
- A signal that was ignored when `play` started, as Ctrl-C is after a script's `&`, does nothing at
  all. Nor does Ctrl-Z if `play` is the session's first process, since no shell could resume it.
- `play` turns echo and line editing off only if its standard output is the tty, it's in the
  foreground, and it's the session's first process or leads a job of that one's. Keys that are typed
  meanwhile are kept for the next program. SIGHUP, SIGQUIT and SIGXCPU turn echo back on, and end it
  with no ending. SIGHUP and SIGQUIT can take two seconds if output is stalled in the middle of a
  write, and may then say that it was lost. SIGQUIT may then exit with 131, and not by the signal.
- Ctrl-Z turns echo back on until `fg`, and sends no ending.
