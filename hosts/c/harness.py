"""Starts the simulated printer for the tests, on pipes or a terminal, and reads what it writes."""

import os
import pty
import select
import subprocess
import termios
import unittest
from subprocess import PIPE

PRINTER = os.environ["PRINTER"]
ENTER, CTRL_C, CTRL_D = "\r", "\x03", "\x04"
CLEAR_SCREEN, SAVE_CURSOR, RESTORE_CURSOR = "\x1b[H\x1b[J", "\x1b7", "\x1b8"

# How many seconds a test waits for a running printer.
PATIENCE = 30


def encoded(keys):
    return keys if isinstance(keys, bytes) else keys.encode()


class Reader:
    """Hands out what comes from a pipe or a terminal a piece at a time, and skips none of it."""

    def __init__(self, source):
        self.source, self.waiting = source, b""

    def read_more(self):
        """Returns false if the source has ended."""
        assert select.select([self.source], [], [], PATIENCE)[0], f"nothing came after {self.waiting!r}"
        more = self.source.read(4096)
        self.waiting += more
        return bool(more)

    def read_through(self, ending):
        while ending.encode() not in self.waiting:
            assert self.read_more(), f"it ended after {self.waiting!r}"
        before, _, self.waiting = self.waiting.partition(ending.encode())
        return before.decode() + ending

    def read_line(self):
        return self.read_through("\n").rstrip("\r\n")

    def read_to_end(self):
        while self.read_more():
            pass
        rest, self.waiting = self.waiting, b""
        return rest.decode()


class Terminal(Reader):
    """A new terminal, which can be any of a printer's streams. Reading it gives what's sent to its screen."""

    def __init__(self, translations=None):
        """If there are translations, just those of ICRNL, INLCR and IGNCR are set."""
        self.typists_end, self.printers_end = [open(end, "r+b", buffering=0) for end in pty.openpty()]
        super().__init__(self.typists_end)
        if translations is not None:
            settings = termios.tcgetattr(self)
            settings[0] = settings[0] & ~(termios.ICRNL | termios.INLCR | termios.IGNCR) | translations
            termios.tcsetattr(self, termios.TCSANOW, settings)
        self.first_settings = termios.tcgetattr(self)

    def fileno(self):
        return self.printers_end.fileno()

    def read_to_end(self):
        """Call this once the printer has ended. A terminal outlives it, so this writes a mark to stop at."""
        self.printers_end.write(b"END")
        return self.read_through("END").removesuffix("END")

    def close(self):
        self.typists_end.close()
        self.printers_end.close()


class RunningPrinter(subprocess.Popen):
    """A printer that's typed on with `send` and read from `output`, whether those are pipes or a terminal."""

    def __init__(self, command, stdin=PIPE, stdout=PIPE, **options):
        super().__init__(command, bufsize=0, stdin=stdin, stdout=stdout, **options)
        self.terminal = next((stream for stream in [stdin, stdout] if isinstance(stream, Terminal)), None)
        self.keyboard = self.terminal.typists_end if stdin is self.terminal else self.stdin
        self.output = self.terminal if stdout is self.terminal else Reader(self.stdout)

    def send(self, keys):
        self.keyboard.write(encoded(keys))


class RunningTest(unittest.TestCase):
    """Whatever these methods open or start is closed or killed when the test ends."""

    def open_terminal(self, translations=None):
        terminal = Terminal(translations)
        self.addCleanup(terminal.close)
        return terminal

    def start(self, *arguments, program=PRINTER, **options):
        """Takes Popen's options. Standard input and output are pipes, unless those say otherwise."""
        printer = RunningPrinter([program, *arguments], **options)
        self.addCleanup(printer.__exit__, None, None, None)
        self.addCleanup(printer.kill)
        return printer

    def start_on_terminal(self, *arguments, **options):
        """Starts a printer that has a new terminal for all of its streams, unless the options say otherwise."""
        streams = dict.fromkeys(["stdin", "stdout", "stderr"], self.open_terminal())
        return self.start(*arguments, **streams | options)

    def start_tracing(self, translations=None, **options):
        """Starts a printer that's typed on from a terminal and traces to a pipe, and waits until it's ready."""
        printer = self.start("--trace", stdin=self.open_terminal(translations), **options)
        self.assertEqual(printer.output.read_line(), "display: ")
        return printer

    def assert_ends(self, printer, status):
        """Checks that the printer ends with this status, and leaves any terminal as it found it."""
        self.assertEqual(printer.wait(timeout=PATIENCE), status)
        if printer.terminal:
            self.assertEqual(termios.tcgetattr(printer.terminal), printer.terminal.first_settings)
