# Notes

## Rules that must always hold
1. Playing the stream on the described terminal shows the script's frames, each once and in order,
   cell for cell, whatever was on the screen before. Only `--keep-time` skips any. On a tty that
   turns `\n` into `\r\n`, `play`'s stream is what reaches the terminal, and all of these rules are
   about that.
2. Nobody's banner or name can slip a control byte to the terminal of whoever views it. The stream
   has nothing in it but text and the commands that the terminal declares, each padded to its
   `length`, and every message is printable ASCII.
3. No frame costs more bytes than the shortest simple redraw that the terminal can do, and that's
   the figure in the report. For `play` on such a tty, that leaves out the commands that the tty
   would change.
4. A frame that's sent is flagged exactly when the line can't carry it in one frame's time.
5. A banner that can't be shown is refused with the reason, whichever the command, and no part of
   its output is written. A script is refused for its length exactly when it would show over 100,000
   frames, and before any frame is drawn.
6. A move without `over` leaves the sprite just where a `place` at its destination would.
7. `--keep-time` never skips the first frame, the last or a held one. No frame begins before it's
   due, and only a held one or the last begins after its time is over. A banner with no heavy frame
   gives the same stream as without the option, and one that's refused without it is refused with
   it, for the same reason.
8. A name changes only the rows that have `{name}` in them, and never the number of frames, or a
   sprite's place or color. It's never refused. Each character that can't be shown, and each byte
   that isn't part of valid UTF-8, becomes one `?`, and all else works as if it had been given that
   way.
9. An interrupted `play` has sent only the stream's first frames, each whole, and then an ending
   made of declared commands. If it has sent nothing, it sends no ending. Only a second Ctrl-C
   overrides this.
10. However `play` ends, the tty's settings are as they were, unless a signal that it doesn't catch
    kills it. When a key or SIGTERM ends or suspends a script that runs `play`, the viewer's shell
    gets the tty as it was. That comes before keeping typed keys out of the banner.

## Other rules

### Scripts and names
- A `place`, a `hide` or another `move` ends a move that's under way. Moving a hidden sprite is a
  mistake, and so is moving one more than a billion cells from the banner.
- A move with `over` shows its sprite in the cell nearest to a straight line at an even speed. A tie
  goes to the cell that's further along.
- Frames are numbered from 1, and each frame of a `wait` counts, though it costs nothing.
- A character's width is the one that Unicode 17 gives it, with the ambiguous ones as one cell. A
  code that has no character is refused, but one for private use is accepted.
- A name's character becomes `?` just if a sprite couldn't show it on that terminal. That includes
  line separators, direction marks, and the private codes U+10FE80 to U+10FEFF.

### Terminals and streams
- A command has to begin with a control byte, so that it can't be mistaken for text.
- A file with any `length` needs a `fill`, even if nothing has to be padded.
- "Cell for cell" is strict, so a banner that's too large, or has a color or a character that the
  terminal lacks, is refused. With `--drop-colors`, the frames themselves are rendered without the
  missing colors.
- If a terminal's moves can't reach the rows after a wipe, a simple redraw may write every cell
  after it, and so wrap to them.
- The first frame resets the color, and blanks all of the screen that's outside the banner.
- A stream ends with the cursor at the start of the row below the banner, or of the last row if the
  banner reaches it. If the terminal's moves can't get there, it stays where the last frame left it.
- With `margin wrap`, a character in the screen's bottom right corner needs `insert_chars`, since
  writing it there would scroll. Without that command, or a move to the cell beside the corner, the
  banner is refused. A simple redraw that has to blank that corner does so by the shortest of
  `erase_right`, `erase_below`, `erase_chars` and `insert_chars`.

### Time
- A frame is too heavy if it has more bytes than the line carries in one frame's time, at ten bits a
  byte. A pause after it doesn't excuse it. The stream is still written, and the exit code is 0.
- A stall of over 20 ms in `play`'s output, as after Ctrl-S, delays the later frames. None is
  skipped or hurried to make up for that, or for a heavy frame without `--keep-time`.
- `--keep-time` skips a frame that changes nothing by the same rule as any other. One whose time is
  less than a byte is still sent if the line is free as it falls due.
- A held frame's time is as many bytes as it would have been after a `wait`.
- The report's last line under `--keep-time` has commas in its counts of frames, as the totals do,
  and none in its seconds.

### Ttys and signals
- `play` looks at the tty's settings once, when it starts.
- On a tty with `opost` and `onlcr`, `play` uses a line feed only after an unpadded `\r` that the
  terminal declares. It does without each spelling that has any other `\n`, or a `:byte` field that
  might be one, unless the banner needs it. If the stream then has a `\n` with no `\r` before it,
  `play` exits with 2. A banner that `compile` refuses is refused as usual, with 1.
- `play` turns echo and line editing off only if its standard output is the tty, it's in the
  foreground, and it's the session's first process or leads a job of that one's. Keys that are typed
  meanwhile are kept for the next program.
- A second SIGTERM doesn't hurry a `play` whose output is stalled. A Ctrl-C after either signal
  stops it, in about 200 ms.
- SIGHUP, SIGQUIT and SIGXCPU turn echo back on, and end `play` with no ending. SIGHUP and SIGQUIT
  can take two seconds if output is stalled in the middle of a write, and may then say that it was
  lost.
- Ctrl-Z turns echo back on until `fg`, and sends no ending. It does nothing if `play` is the
  session's first process, since no shell could resume it.
