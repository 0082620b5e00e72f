#!/usr/bin/env python3
"""Runs the built program as a login does: on an ordinary tty, under a viewer's shell."""
import contextlib
import itertools
import os
import shlex
import signal
import termios
import time
from pathlib import Path

from harness import PROGRAM, XTERM, Tty, run_tests

# Neither edits lines itself, so the tty's settings at a prompt are those that a command would get.
SH = ["sh", "-i"]
BASH = ["bash", "--norc", "--noediting", "-i"]
PROMPT = b"ready> "

# It writes in every frame, for a minute.
Path("moving.anim").write_text(
    "size 20 1\nsprite a\n|hello\nplace a 1 1\n"
    "repeat 300\nwait 1\nmove a by 1 0\nwait 1\nmove a by -1 0\nend\n"
)
PLAY = shlex.join([PROGRAM, "play", "moving.anim", str(XTERM)])

# It writes once, and then pauses for a minute.
Path("paused.anim").write_text("size 20 3\nfps 1\nsprite a red\n|hello\nplace a 1 1\nwait 60\n")
PLAY_PAUSED = PLAY.replace("moving.anim", "paused.anim")


def write_login_script(text):
    Path("login.sh").write_text(text + "\n")
    Path("login.sh").chmod(0o755)


class Viewer(Tty):
    """Someone who has logged in, and is at their shell's prompt."""

    def __init__(self, shell):
        super().__init__(shell, env={"PATH": os.environ["PATH"], "PS1": PROMPT, "HISTFILE": ""})

    def __enter__(self):
        self.read_until(PROMPT)
        return self

    def __exit__(self, *_):
        """Ends all that the shell started, since a banner can outlive its script."""
        for pid in [int(entry.name) for entry in Path("/proc").glob("[0-9]*")]:
            with contextlib.suppress(ProcessLookupError):
                if os.getsid(pid) == self.process.pid:
                    os.kill(pid, signal.SIGKILL)
        self.process.wait()
        os.close(self.keyboard)
        os.close(self.line)

    def wait_for_echo(self, is_on):
        deadline = time.monotonic() + 10
        while bool(termios.tcgetattr(self.line)[3] & termios.ECHO) != is_on:
            assert time.monotonic() < deadline, f"echo stayed {'off' if is_on else 'on'}"
            time.sleep(0.01)


def test_a_script_that_times_out_after_ctrl_s_leaves_the_echo_on():
    write_login_script(f"#!/bin/sh\n{PLAY}\necho You have mail.")
    for shell in [SH, BASH]:
        with Viewer(shell) as viewer:
            viewer.type("timeout 2 ./login.sh\r")
            viewer.read_until(b"hello")
            viewer.type("\x13")
            time.sleep(2.5)
            viewer.type("\x11")
            viewer.read_until(PROMPT)
            assert viewer.has_settings_back(), shell


# Each is a script's first line, and the way that it runs `play`.
SCRIPTS = [
    ("#!/bin/sh", PLAY),
    ("#!/usr/bin/env bash", PLAY),
    ("#!/bin/sh", f"({PLAY}; true)"),
    ("#!/bin/sh", f"true | {PLAY}"),
    ("#!/bin/sh", f"{PLAY} & wait"),
    ("#!/bin/sh", f"exec {PLAY}"),
    ("#!/bin/sh -m", PLAY),
]

STOPS = {
    "Ctrl-C": lambda viewer, _script: viewer.type("\x03"),
    "Ctrl-\\": lambda viewer, _script: viewer.type("\x1c"),
    "Ctrl-Z": lambda viewer, _script: viewer.type("\x1a"),
    "SIGTERM to the job": lambda _viewer, script: os.killpg(script, signal.SIGTERM),
    "SIGTERM to the script alone": lambda _viewer, script: os.kill(script, signal.SIGTERM),
}


def test_however_a_script_runs_play_and_is_stopped_the_shell_gets_the_tty_as_it_was():
    failures = []
    for shell, (first_line, command), stop in itertools.product([SH, BASH], SCRIPTS, STOPS):
        write_login_script(f"{first_line}\necho $$ > pid\n{command}\necho You have mail.")
        with Viewer(shell) as viewer:
            viewer.type("./login.sh\r")
            viewer.read_until(b"hello")
            STOPS[stop](viewer, int(Path("pid").read_text()))
            viewer.read_until(PROMPT)
            if not viewer.has_settings_back():
                failures.append(f"{shell[0]}, {first_line}, {command.replace(PLAY, 'play')}, {stop}")
    assert not failures, "\n".join(failures)


def test_typing_is_hidden_just_when_the_login_shell_waits_for_play_itself():
    write_login_script(f"#!/bin/sh\n{PLAY}\necho You have mail.")
    commands = {PLAY: True, f"exec {PLAY}": True, f'sh -c "exec {PLAY}"': True, "./login.sh": False}
    for shell, (command, is_hidden) in itertools.product([SH, BASH], commands.items()):
        with Viewer(shell) as viewer:
            viewer.type(f"{command}\r")
            viewer.read_until(b"hello")
            assert viewer.has_settings_back() != is_hidden, (shell, command)


def test_ctrl_z_turns_echo_on_until_fg():
    with Viewer(SH) as viewer:  # It doesn't mend a tty's settings, as bash would.
        viewer.type(f"{PLAY_PAUSED}\r")
        viewer.read_until(b"hello")
        for _ in range(2):
            viewer.type("\x1a")
            viewer.read_until(PROMPT)
            viewer.wait_for_echo(True)
            viewer.type("fg\r")
            viewer.wait_for_echo(False)
        viewer.type("\x03")
        viewer.wait_for_echo(True)


def test_a_background_job_plays_and_leaves_the_tty_alone():
    with Viewer(SH) as viewer:
        viewer.type(f"{PLAY_PAUSED} & wait\r")  # The wait keeps a prompt out of the banner.
        viewer.read_until(b"hello")
        assert viewer.has_settings_back()


def test_ignored_keys_leave_the_banner_alone():
    Path("still.anim").write_text("size 20 1\nsprite a\n|hello\nplace a 1 1\nwait 20\n")
    play = PLAY.replace("moving.anim", "still.anim")
    for keys in ["\x1c", "\x1a" * 8]:
        with Viewer(SH) as viewer:
            viewer.type(f"sh -c \"trap '' QUIT TSTP; exec {play}\"; echo rc=$?\r")
            viewer.read_until(b"hello")
            for key in keys:
                viewer.type(key)
                time.sleep(0.03)
            shown = viewer.read_until(PROMPT)
            assert shown == b"\x1bErc=0\r\n", shown


def test_ctrl_backslash_ends_play_with_no_dump():
    with Viewer(SH) as viewer:
        viewer.type(f"ulimit -c 0; {PLAY} 2> logged; echo rc=$?\r")
        viewer.read_until(b"hello")
        viewer.type("\x1c")
        assert viewer.read_until(PROMPT).endswith(b"rc=131\r\n")
        logged = Path("logged").read_text()
        assert logged in ["", "Quit\n"], logged  # The shell may say so there.


run_tests(globals())
