#!/usr/bin/env python3
"""Interrupts the built program with real signals, and with keys that are typed at a tty."""
import os
import random
import select
import signal
import subprocess
import termios
import time
from pathlib import Path

from harness import PROGRAM, SIGNALS, XTERM, Tty, ignore_only, run_tests

# This is generous, for a busy machine. Whatever isn't stopped goes on for much longer.
PROMPTLY = 5

HELLO = "size 20 3\nfps 1\nsprite a red\n|hello\nplace a 1 1\n"
Path("hello.anim").write_text(HELLO + "wait 1\n")
Path("brief.anim").write_text(HELLO + "wait 3\n")
Path("paused.anim").write_text(HELLO + "wait 60\nhide a\n")

# Its first frame is more than a tty holds.
rng = random.Random(0)
NOISE = "size 400 200\nfps 1\nsprite a red\n"
NOISE += "".join("|" + "".join(rng.choices("abcdefgh", k=400)) + "\n" for _ in range(200))
NOISE += "place a 1 1\n"
Path("noise.anim").write_text(NOISE + "wait 1\n")
Path("slow.anim").write_text(NOISE + "wait 100000\n")
Path("large.term").write_text(XTERM.read_text().replace("size 80 24", "size 400 200"))
FLOOD = ["noise.anim", "large.term", "--baud", "1000000000"]


def compiled(*arguments):
    return subprocess.run([PROGRAM, "compile", *arguments], check=True, capture_output=True).stdout


def start(*arguments, ignored=()):
    return subprocess.Popen(
        [PROGRAM, "play", *arguments],
        stdout=subprocess.PIPE,
        stderr=subprocess.PIPE,
        preexec_fn=lambda: ignore_only(ignored),
    )


def wait_for_output(line):
    assert select.select([line], [], [], 60)[0]


def outcome(player):
    printed, logged = player.communicate(timeout=PROMPTLY)
    assert logged == b"", logged
    return player.returncode, printed


def test_compiling_stops_with_nothing_written():
    for kind in [signal.SIGINT, signal.SIGTERM, signal.SIGQUIT]:
        player = start("slow.anim", "large.term")
        time.sleep(0.3)
        player.send_signal(kind)
        assert outcome(player) == (-kind, b"")


def test_a_signal_that_is_passed_on_twice_still_ends_tidily():
    for kind in [signal.SIGINT, signal.SIGTERM]:
        player = start("paused.anim", XTERM, "--baud", "10")
        wait_for_output(player.stdout)
        player.send_signal(kind)
        player.send_signal(kind)
        assert outcome(player) == (-kind, compiled("hello.anim", XTERM))


def test_a_pipeline_that_ctrl_c_has_closed_gets_no_message():
    player = start("paused.anim", XTERM, "--baud", "10")
    wait_for_output(player.stdout)
    player.stdout.close()
    player.send_signal(signal.SIGINT)
    assert player.wait(timeout=PROMPTLY) == -signal.SIGINT
    assert player.stderr.read() == b""


class Playing(Tty):
    """A tty with `play` in its foreground, which has begun to write."""

    def __init__(self, *arguments, ignored=()):
        super().__init__([PROGRAM, "play", *arguments], ignored, takes_input=False)
        wait_for_output(self.keyboard)

    def expect_end(self, code):
        assert self.process.wait(timeout=PROMPTLY) == code
        assert self.has_settings_back()


def test_nothing_that_is_typed_gets_into_the_stream():
    tty = Playing("paused.anim", XTERM, "--baud", "10")
    shown = tty.read()
    tty.type("x\r")
    shown += tty.read()
    tty.type("\x03")
    tty.expect_end(-signal.SIGINT)
    shown += tty.read()
    assert shown == compiled("hello.anim", XTERM), shown


def test_what_is_typed_ahead_is_kept_for_the_next_program():
    tty = Playing("hello.anim", XTERM)
    tty.type("mail\r")
    tty.expect_end(0)
    assert select.select([tty.line], [], [], PROMPTLY)[0]
    assert os.read(tty.line, 100) == b"mail\n"


def test_the_settings_are_restored_however_play_ends():
    Playing("hello.anim", XTERM).expect_end(0)

    for kind in [signal.SIGTERM, signal.SIGHUP, signal.SIGQUIT]:
        tty = Playing("paused.anim", XTERM)
        tty.process.send_signal(kind)
        tty.expect_end(-kind)


def test_no_ignored_signal_does_anything_to_a_pipe():
    players = {kind: start("brief.anim", XTERM, ignored=[kind]) for kind in SIGNALS}
    expected = (0, compiled("brief.anim", XTERM))
    for kind, player in players.items():
        wait_for_output(player.stdout)
        player.send_signal(kind)
    for kind, player in players.items():
        assert outcome(player) == expected, kind


def test_no_ignored_signal_does_anything_to_a_tty():
    # No shell could resume this `play`, so the system ignores Ctrl-Z for it in any case.
    for ignored, sent in [(SIGNALS, SIGNALS), ([], [signal.SIGTSTP])]:
        tty = Playing("paused.anim", XTERM, ignored=ignored)
        shown, settings = tty.read(), termios.tcgetattr(tty.line)
        for kind in sent:
            tty.process.send_signal(kind)
            deadline = time.monotonic() + 0.03
            while time.monotonic() < deadline:
                assert termios.tcgetattr(tty.line) == settings, kind
        shown += tty.read()
        assert tty.process.poll() is None
        tty.process.kill()
        assert shown.endswith(b"hello") and compiled("hello.anim", XTERM).startswith(shown), shown


def test_sigquit_ends_play_with_no_message():
    stream = compiled("paused.anim", XTERM)
    for _ in range(50):  # One way to end by this signal fails now and then.
        player = start("paused.anim", XTERM, "--baud", "10")
        wait_for_output(player.stdout)
        player.send_signal(signal.SIGQUIT)
        code, printed = outcome(player)
        assert code == -signal.SIGQUIT and stream.startswith(printed) and b"hello" not in printed

    tty = Playing("paused.anim", XTERM)
    tty.process.send_signal(signal.SIGQUIT)
    tty.expect_end(-signal.SIGQUIT)
    assert stream.startswith(tty.read())


def test_sigquit_ends_a_stalled_play_with_no_dump():
    tty = Playing(*FLOOD)
    time.sleep(0.5)
    tty.process.send_signal(signal.SIGQUIT)

    # The runtime can't always end by the signal in the middle of a write. A shell sees 131 either way.
    code = tty.process.wait(timeout=PROMPTLY)
    assert code in [-signal.SIGQUIT, 131]
    tty.expect_end(code)
    shown = tty.read().removesuffix(b"The program couldn't write its standard output.\r\n")
    assert compiled(*FLOOD).startswith(shown)


def test_a_stalled_frame_is_finished():
    tty = Playing(*FLOOD)
    for _ in range(2):
        tty.process.send_signal(signal.SIGTERM)
        time.sleep(3)  # The runtime's usual time for cleaning up is five seconds.
    assert tty.process.poll() is None
    assert tty.read() == compiled(*FLOOD)
    tty.expect_end(-signal.SIGTERM)


def test_a_second_ctrl_c_stops_a_stalled_frame():
    for gap in [0.1, 0.5]:
        tty = Playing(*FLOOD)
        tty.process.send_signal(signal.SIGINT)  # The key would also empty the stalled line.
        time.sleep(gap)
        assert tty.process.poll() is None
        tty.process.send_signal(signal.SIGINT)
        tty.process.wait(timeout=1.5)
        tty.expect_end(-signal.SIGINT)
        assert compiled(*FLOOD).startswith(tty.read())


run_tests(globals())
