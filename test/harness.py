"""What the Python scripts share. It has no #! line, so it isn't run as one of them."""
import fcntl
import os
import resource
import select
import signal
import subprocess
import termios
import time
from pathlib import Path

PROJECT = Path(__file__).resolve().parent.parent
PROGRAM = os.environ["PROGRAM"]
XTERM = PROJECT / "terminals/xterm.term"

# These are all that can be ignored.
SIGNALS = sorted(signal.valid_signals() - {signal.SIGKILL, signal.SIGSTOP})


def ignore_only(ignored):
    """Has a new process ignore just these signals, whatever it inherited, and dump no core."""
    resource.setrlimit(resource.RLIMIT_CORE, (0, 0))
    for kind in SIGNALS:
        signal.signal(kind, signal.SIG_IGN if kind in ignored else signal.SIG_DFL)


class Tty:
    """An ordinary tty, with a command as its session's first process."""

    def __init__(self, command, ignored=(), env=None, takes_input=True):
        self.keyboard, self.line = os.openpty()
        self.settings = termios.tcgetattr(self.line)
        self.unread = b""
        self.process = subprocess.Popen(
            command,
            env=env,
            stdin=self.line if takes_input else subprocess.DEVNULL,
            stdout=self.line,
            stderr=self.line,
            start_new_session=True,
            preexec_fn=lambda: self.attach(ignored),
        )

    def attach(self, ignored):
        fcntl.ioctl(1, termios.TIOCSCTTY, 0)
        ignore_only(ignored)

    def type(self, keys):
        os.write(self.keyboard, keys.encode())

    def read(self):
        """Returns what the terminal gets before the line goes quiet."""
        shown, self.unread = self.unread, b""
        while select.select([self.keyboard], [], [], 0.2)[0]:
            shown += os.read(self.keyboard, 4096)
        return shown

    def read_until(self, text):
        """Returns what the terminal gets before the text."""
        deadline = time.monotonic() + 20
        while text not in self.unread:
            assert time.monotonic() < deadline, (text, self.unread)
            if select.select([self.keyboard], [], [], 0.1)[0]:
                self.unread += os.read(self.keyboard, 4096)
        before, _, self.unread = self.unread.partition(text)
        return before

    def has_settings_back(self):
        return termios.tcgetattr(self.line) == self.settings


def run_tests(names):
    """Takes a script's globals, and runs its tests in order."""
    for name, test in list(names.items()):
        if name.startswith("test_"):
            test()
