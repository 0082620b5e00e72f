#!/usr/bin/env python3
"""Plays banners in a real terminal emulator, and compares its text after each frame."""
import os
import re
import shutil
import subprocess
import sys
import time
import tty
from pathlib import Path

PROJECT = Path(__file__).resolve().parent.parent
PROGRAM = os.environ["PROGRAM"]

# The text is pushed further than the rest of its row is long.
LEAP = """size 80 1
sprite label
|Today's message from the crew:
sprite text
|Welcome aboard, traveler!
place label 1 1
place text 31 1
wait 1
move text by 30 0
"""


def run(*command):
    return subprocess.run(command, check=True, capture_output=True)


def tmux(*arguments):
    return run("tmux", "-S", "socket", "-f", os.devnull, *arguments).stdout.decode()


def saved(name, text):
    Path(name).write_text(text)
    return Path(name)


def frames_of(script):
    sketches = re.split(r"^frame \d+\n", run(PROGRAM, "frames", script).stdout.decode(), flags=re.M)
    return ["\n".join(row[1:-1].rstrip() for row in sketch.splitlines()) for sketch in sketches[1:]]


def updates_of(script, terminal):
    result = run(PROGRAM, "compile", script, terminal, "--drop-colors", "--verbose")
    start = 0
    for size in re.findall(r"^frame \d+: ([\d,]+)", result.stderr.decode(), flags=re.M):
        end = start + int(size.replace(",", ""))
        yield result.stdout[start:end]
        start = end


def wait_for(frame, name):
    deadline = time.monotonic() + 10
    while (shown := tmux("capture-pane", "-p")).rstrip() != frame.rstrip():
        if time.monotonic() > deadline:
            sys.exit(f"{name}: expected\n{frame}\nbut tmux shows\n{shown}")
        time.sleep(0.01)


def play(line, script, terminal):
    frames, updates = frames_of(script), list(updates_of(script, terminal))
    assert len(frames) == len(updates) > 0
    for number, (frame, update) in enumerate(zip(frames, updates), 1):
        os.write(line, update)
        wait_for(frame, f"{script.name} on {terminal.name}, frame {number}")


if not shutil.which("tmux"):
    Path(os.environ["SKIP_FILE"]).write_text("tmux isn't installed")
    sys.exit(0)

tmux("new-session", "-d", "-x", "80", "-y", "24", "sleep 120")
try:
    line = os.open(tmux("display", "-p", "#{pane_tty}").strip(), os.O_WRONLY | os.O_NOCTTY)
    tty.setraw(line)
    scripts = sorted(PROJECT.glob("examples/*.anim")) + [saved("leap.anim", LEAP)]
    for script in scripts:
        for terminal in ["xterm.term", "vt100.term"]:
            play(line, script, PROJECT / "terminals" / terminal)
finally:
    tmux("kill-server")
