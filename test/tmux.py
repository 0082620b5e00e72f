#!/usr/bin/env python3
"""Plays banners in a real terminal emulator, and compares its text after each frame.

It also looks at the screen that Ctrl-C leaves, with a shell's prompt on it."""
import os
import random
import re
import shlex
import shutil
import subprocess
import sys
import termios
import time
import tty
from pathlib import Path

from harness import PROGRAM, PROJECT, XTERM

# The text is pushed further than the rest of its row is long.
LEAP = """size 80 1
sprite label
|Today's message from the crew:
sprite text
|Welcome aboard, traveler!
place label 1 1
place text 31 1
wait 1
move text by 30 0
"""

HELLO = "size 20 3\nfps 1\nsprite a red\n|hello\nplace a 1 1\nwait 30\n"


def run(*command):
    return subprocess.run(command, check=True, capture_output=True)


def tmux(*arguments):
    return run("tmux", "-u", "-S", "socket", "-f", os.devnull, *arguments).stdout.decode()


def saved(name, text):
    Path(name).write_text(text)
    return Path(name)


def random_script(rng, width, height):
    """Sprites that fill much of a small screen, and jump by any distance."""
    lines = [f"size {width} {height}"]
    for name in "abc":
        lines.append(f"sprite {name} {rng.choice(['default', 'red', 'blue'])}")
        for _ in range(rng.randint(1, height)):
            lines.append("|" + "".join(rng.choices("abcdefg█  ", k=rng.randint(5, width + 5))))
        lines.append(f"place {name} {rng.randint(-3, width // 2)} {rng.randint(-1, height // 2)}")
    for _ in range(6):
        across = rng.choice([0, rng.randint(-width, width) * 2 // 3])
        down = rng.choice([0, rng.randint(-height, height) * 2 // 3])
        lines.append("wait 1")
        for name in rng.sample("abc", rng.randint(1, 3)):
            lines.append(f"move {name} by {across} {down}")
    return "\n".join(lines)


def random_terminal(rng, width, height):
    """xterm.term, often without some of its commands, so that the dearer ones are used too."""
    share = rng.choice([0.6, 1])
    lines = [f"size {width} {height}"]
    for line in XTERM.read_text().splitlines():
        is_needed = line.startswith(("baud ", "margin ", "charset ", "goto ", "color "))
        if is_needed or (not line.startswith("size ") and rng.random() < share):
            lines.append(line)
    return "\n".join(lines)


def frames_of(script):
    sketches = re.split(r"^frame \d+\n", run(PROGRAM, "frames", script).stdout.decode(), flags=re.M)
    return ["\n".join(row[1:-1].rstrip() for row in sketch.splitlines()) for sketch in sketches[1:]]


def updates_of(script, terminal, options):
    """Yields each frame's bytes, or None if it's skipped."""
    result = run(PROGRAM, "compile", script, terminal, "--drop-colors", "--verbose", *options)
    start = 0
    for size in re.findall(r"^frame \d+: ([\d,]+|skipped)", result.stderr.decode(), flags=re.M):
        if size == "skipped":
            assert "--keep-time" in options
            yield None
            continue
        end = start + int(size.replace(",", ""))
        yield result.stdout[start:end]
        start = end


def open_window(width, height):
    """Returns the line to a new window, which becomes the one that `wait_for` looks at."""
    path = tmux("new-window", "-P", "-F", "#{pane_tty}", "sleep 120").strip()
    tmux("resize-window", "-x", str(width), "-y", str(height))
    line = os.open(path, os.O_WRONLY | os.O_NOCTTY)
    tty.setraw(line)
    return line


def wait_for(frame, name):
    deadline = time.monotonic() + 10
    while (shown := tmux("capture-pane", "-p")).rstrip() != frame.rstrip():
        if time.monotonic() > deadline:
            sys.exit(f"{name}: expected\n{frame}\nbut tmux shows\n{shown}")
        time.sleep(0.01)


def play(line, script, terminal, *options):
    frames, updates = frames_of(script), list(updates_of(script, terminal, options))
    assert len(frames) == len(updates) > 0
    for number, (frame, update) in enumerate(zip(frames, updates), 1):
        if update is None:
            continue
        os.write(line, update)
        wait_for(frame, f"{script.name} on {terminal.name}, frame {number}")


def play_on_an_ordinary_tty(script, terminal):
    """Runs `play` from a script, on a tty that turns \\n into \\r\\n."""
    command = [PROGRAM, "play", script, terminal, "--drop-colors"]
    tmux("new-window", f"read go; {shlex.join(map(str, command))}; touch played; sleep 120")
    tmux("resize-window", "-x", "80", "-y", "24")
    type_in("Enter")
    wait_until("the end of the banner", Path("played").exists, patience=60)
    wait_for(frames_of(script)[-1], f"{script.name} on {terminal.name}, with opost")


def type_in(*keys):
    tmux("send-keys", *keys)


def wait_until(name, is_so, patience=10):
    deadline = time.monotonic() + patience
    while not is_so():
        if time.monotonic() > deadline:
            sys.exit(f"{name}: tmux shows\n{tmux('capture-pane', '-p', '-e')}")
        time.sleep(0.01)


def start_in_shell(script, *options):
    """Runs `play` in a new window. Its shell doesn't mend a tty's settings, as bash would."""
    path = tmux("new-window", "-P", "-F", "#{pane_tty}", "env ENV= PS1='> ' sh -i").strip()
    tmux("resize-window", "-x", "80", "-y", "24")
    wait_for(">", "the shell")
    command = [PROGRAM, "play", script.resolve(), XTERM, *options]
    type_in(shlex.join(map(str, command)), "Enter")
    return os.open(path, os.O_RDONLY | os.O_NOCTTY)


def echoes(line):
    return bool(termios.tcgetattr(line)[3] & termios.ECHO)


def expect_prompt_below(frame, height, line):
    """The shell starts a new line after a Ctrl-C, so one row is left blank."""
    wait_for(frame + "\n" * (height - frame.count("\n") + 1) + ">", "after Ctrl-C")
    prompt = tmux("capture-pane", "-p", "-e", "-S", str(height + 1), "-E", str(height + 1))
    assert prompt.strip() == ">" and echoes(line), repr(prompt)


def interrupt_a_pause():
    line = start_in_shell(saved("hello.anim", HELLO))
    wait_for("hello", "hello.anim")
    type_in("C-c")
    expect_prompt_below("hello", 3, line)
    assert tmux("capture-pane", "-p", "-e").startswith("\x1b[31mhello")


def interrupt_a_heavy_frame():
    script = PROJECT / "examples/welcome.anim"
    line = start_in_shell(script, "--baud", "300")
    wait_until("the first frame", lambda: tmux("capture-pane", "-p").startswith("   ."))
    type_in("C-c")
    expect_prompt_below(frames_of(script)[0], 14, line)


if not shutil.which("tmux"):
    Path(os.environ["SKIP_FILE"]).write_text("tmux isn't installed")
    sys.exit(0)

tmux("new-session", "-d", "sleep 120")
try:
    line = open_window(80, 24)
    scripts = sorted(PROJECT.glob("examples/*.anim")) + [saved("leap.anim", LEAP)]
    for script in scripts:
        for terminal in ["xterm.term", "vt100.term"]:
            play(line, script, PROJECT / "terminals" / terminal)
            play(line, script, PROJECT / "terminals" / terminal, "--keep-time")

    line = open_window(20, 8)
    for seed in range(300):
        rng = random.Random(seed)
        script = saved(f"{seed}.anim", random_script(rng, 20, 8))
        play(line, script, saved(f"{seed}.term", random_terminal(rng, 20, 8)))

    play_on_an_ordinary_tty(PROJECT / "examples/credits.anim", PROJECT / "terminals/vt100.term")
    interrupt_a_pause()
    interrupt_a_heavy_frame()
finally:
    tmux("kill-server")
