"""Watches the simulated printer while it runs, and as it ends."""

import itertools
import os
import pty
import resource
import select
import signal
import subprocess
import termios
import time
import unittest

import model
from model import CLEAR, PRINT

PRINTER = os.environ["PRINTER"]
SCARCE_PRINTER = os.environ["SCARCE_PRINTER"]  # See test/scarce.c.
ENTER, CTRL_C, CTRL_D = "\r", "\x03", "\x04"
CLEAR_SCREEN = "\x1b[H\x1b[J"


class RunningTest(unittest.TestCase):
    def start(self, command, **options):
        printer = subprocess.Popen(command, bufsize=0, **options)
        self.addCleanup(printer.__exit__, None, None, None)
        self.addCleanup(printer.kill)
        return printer

    def open_terminal(self):
        """Returns the typist's end of a new terminal, and then the printer's."""
        ends = [open(end, "r+b", buffering=0) for end in pty.openpty()]
        for end in ends:
            self.addCleanup(end.close)
        return ends

    def read_through(self, source, ending):
        """Reads no further than the ending, and returns all that it read."""
        seen = b""
        while not seen.endswith(ending.encode()):
            self.assertTrue(select.select([source], [], [], 30)[0], f"nothing came after {seen!r}")
            byte = source.read(1)
            self.assertTrue(byte, f"it ended after {seen!r}")
            seen += byte
        return seen.decode()

    def read_line(self, source):
        return self.read_through(source, "\n").rstrip("\r\n")


class OutputTest(RunningTest):
    def test_a_label_comes_out_as_soon_as_it_is_printed(self):
        printer = self.start([PRINTER], stdin=subprocess.PIPE, stdout=subprocess.PIPE)
        for keys, label in [("rlacl", "김치"), ("wjs", "김치전")]:
            printer.stdin.write((keys + PRINT).encode())
            self.assertEqual(self.read_line(printer.stdout), "label: " + label)

    def test_cr_prints_at_once_and_its_lf_can_come_much_later(self):
        printer = self.start([PRINTER], stdin=subprocess.PIPE, stdout=subprocess.PIPE)
        printer.stdin.write("김치\r".encode())
        self.assertEqual(self.read_line(printer.stdout), "label: 김치")
        time.sleep(0.3)
        self.assertEqual(printer.communicate(b"\n", timeout=30)[0], b"")

    def test_a_trace_comes_out_at_each_key(self):
        printer = self.start([PRINTER, "--trace"], stdin=subprocess.PIPE, stdout=subprocess.PIPE)
        for key, shown in [("", ""), ("r", "[ㄱ]"), ("k", "[가]")]:
            printer.stdin.write(key.encode())
            self.assertEqual(self.read_line(printer.stdout), "display: " + shown)

    def test_it_stops_at_the_first_label_that_it_cannot_write(self):
        with open(os.devnull) as unwritable:
            printer = self.start([PRINTER], stdin=subprocess.PIPE, stdout=unwritable, stderr=subprocess.PIPE)
        printer.stdin.write(("rlacl" + PRINT).encode())
        self.assertEqual(printer.wait(timeout=30), 1)
        self.assertEqual(printer.stderr.read(), b"printer: Bad file descriptor\n")

    def test_labels_are_still_printed_when_nothing_reads_the_warnings(self):
        printer = self.start([PRINTER], stdin=subprocess.PIPE, stdout=subprocess.PIPE, stderr=subprocess.PIPE)
        printer.stderr.close()
        printer.stdin.write(("rlacl" + model.NO_KEY + PRINT).encode())
        printer.stdin.close()
        self.assertEqual(self.read_line(printer.stdout), "label: 김치")
        self.assertEqual(printer.wait(timeout=30), 0)


class EndingTest(RunningTest):
    def screen_after_failure(self, printer, typist, terminal):
        """Waits for the printer to fail, and returns what's left on the screen."""
        self.assertEqual(printer.wait(timeout=30), 1)
        terminal.write(b"END")
        return self.read_through(typist, "END").removesuffix("END").split(CLEAR_SCREEN)[-1]

    def test_it_says_so_when_it_runs_out_of_memory(self):
        typist, terminal = self.open_terminal()
        printer = self.start([SCARCE_PRINTER], stdin=terminal, stdout=terminal, stderr=terminal,
                             env={"ALLOCATIONS": "0"})
        self.read_through(typist, "Display: ")
        typist.write(("1" + ENTER).encode())
        self.assertEqual(self.screen_after_failure(printer, typist, terminal), "printer: out of memory\r\n")

    def test_whichever_allocation_fails_the_reason_stays_on_the_screen(self):
        # Each step's last key needs memory: for a label, and for a longer one.
        steps = ["1" + ENTER, "2" * 32 + ENTER]
        for allowed in range(len(steps)):
            with self.subTest(allowed=allowed):
                typist, terminal = self.open_terminal()
                settings = termios.tcgetattr(terminal)
                printer = self.start([SCARCE_PRINTER], stdin=terminal, stdout=terminal, stderr=terminal,
                                     env={"ALLOCATIONS": str(allowed)})
                for key in "".join(steps[:allowed + 1]):
                    self.read_through(typist, "Display: ")
                    typist.write(key.encode())
                self.assertEqual(self.screen_after_failure(printer, typist, terminal), "printer: out of memory\r\n")
                self.assertEqual(termios.tcgetattr(terminal), settings)

    def test_the_reason_stays_on_the_screen_when_the_keypad_cannot_be_read(self):
        typist, terminal = self.open_terminal()
        settings = termios.tcgetattr(terminal)
        unreadable = os.open(os.ttyname(terminal.fileno()), os.O_WRONLY | os.O_NOCTTY)
        self.addCleanup(os.close, unreadable)
        printer = self.start([PRINTER], stdin=unreadable, stdout=terminal, stderr=terminal)
        self.assertEqual(self.screen_after_failure(printer, typist, terminal), "printer: Bad file descriptor\r\n")
        self.assertEqual(termios.tcgetattr(terminal), settings)

    def test_the_terminal_still_echoes_after_the_printer_is_killed(self):
        typist, terminal = self.open_terminal()
        printer = self.start([PRINTER], stdin=terminal, stdout=terminal)
        self.read_through(typist, "Display: ")
        printer.terminate()
        printer.wait(timeout=30)
        self.assertTrue(termios.tcgetattr(terminal)[3] & termios.ECHO)

    def test_each_signal_ends_it_and_leaves_the_terminal_as_it_was(self):
        resource.setrlimit(resource.RLIMIT_CORE, (0, 0))  # SIGQUIT would leave a core file.
        for sent in [signal.SIGHUP, signal.SIGINT, signal.SIGQUIT, signal.SIGPIPE, signal.SIGTERM]:
            for options in [[], ["--trace"]]:
                with self.subTest(sent.name, options=options):
                    typist, terminal = self.open_terminal()
                    settings = termios.tcgetattr(terminal)
                    printer = self.start([PRINTER, *options], stdin=terminal, stdout=terminal,
                                         preexec_fn=lambda: signal.signal(sent, signal.SIG_DFL))
                    self.read_through(typist, "isplay: ")
                    printer.send_signal(sent)
                    self.assertEqual(printer.wait(timeout=30), -sent)
                    self.assertEqual(termios.tcgetattr(terminal), settings)

    def test_a_signal_that_was_ignored_stays_ignored(self):
        typist, terminal = self.open_terminal()
        printer = self.start([PRINTER], stdin=terminal, stdout=terminal,
                             preexec_fn=lambda: signal.signal(signal.SIGHUP, signal.SIG_IGN))
        self.read_through(typist, "Display: ")
        printer.send_signal(signal.SIGHUP)
        typist.write(b"rk")
        self.read_through(typist, "가")


class KeypadTest(RunningTest):
    """The keys come from a terminal, and there's no panel."""

    def label_for(self, keys, typist, printer):
        """Types these keys and prints them, on a printer whose trace goes to a pipe."""
        typist.write((keys + ENTER).encode())
        self.read_through(printer.stdout, "label: ")
        return self.read_line(printer.stdout)

    def start_tracing(self, translations):
        """Starts a printer on a terminal that has just these of ICRNL, INLCR and IGNCR set."""
        typist, terminal = self.open_terminal()
        settings = termios.tcgetattr(terminal)
        settings[0] = settings[0] & ~(termios.ICRNL | termios.INLCR | termios.IGNCR) | translations
        termios.tcsetattr(terminal, termios.TCSANOW, settings)
        printer = self.start([PRINTER, "--trace"], stdin=terminal, stdout=subprocess.PIPE)
        self.read_line(printer.stdout)
        return typist, printer

    def test_cr_lf_and_cr_are_each_one_print_with_or_without_icrnl(self):
        cases = [("\r", ["김치"]), ("\r\n", ["김치"]), ("\r\r", ["김치"] * 2), ("\n\r", ["김치"] * 2),
                 (f"\r\n{CLEAR}깍두기\r\n", ["김치", "깍두기"])]
        for translations, (rest, wanted) in itertools.product([termios.ICRNL, 0], cases):
            with self.subTest(translations=translations, rest=rest):
                typist, printer = self.start_tracing(translations)
                typist.write(("김치" + rest + CTRL_D).encode())
                lines = printer.communicate(timeout=30)[0].decode().splitlines()
                self.assertEqual([line[7:] for line in lines if line.startswith("label: ")], wanted)

    def test_line_endings_follow_the_model_however_the_terminal_translates_them(self):
        data = "".join(CLEAR + "1" + "".join(each) for each in itertools.product("\r\n1\0", repeat=4)).encode()
        modeled = model.Printer()
        wanted = [line for key in model.keys_in(data) for line in modeled.lines_after(key)]
        for flags in itertools.product([0, termios.ICRNL], [0, termios.INLCR], [0, termios.IGNCR]):
            with self.subTest(flags=flags):
                typist, printer = self.start_tracing(sum(flags))
                typist.write(data + CTRL_D.encode())
                self.assertEqual(printer.communicate(timeout=30)[0], "".join(line + "\n" for line in wanted).encode())

    def test_clear_works_when_the_labels_go_to_a_pipe(self):
        typist, terminal = self.open_terminal()
        printer = self.start([PRINTER], stdin=terminal, stdout=subprocess.PIPE)
        for keys, label in [("rlacl", "김치"), (CLEAR + "an", "무")]:
            typist.write((keys + ENTER).encode())
            self.assertEqual(self.read_line(printer.stdout), "label: " + label)

    def test_drawn_keys_follow_the_model_wherever_the_output_goes(self):
        keys = model.drawn_keys(1_000, 2, letters=60, marks=6, backspaces=20, prints=8, clears=2, edits=15,
                                doubles=10, keyless=1)
        controls = "\x11\x13\x16\x17\x1a\x1c"  # A terminal has uses of its own for these.
        for is_traced, is_piped, quit_key in [(False, True, CTRL_C), (True, True, CTRL_D), (True, False, CTRL_C)]:
            with self.subTest(is_traced=is_traced, is_piped=is_piped):
                typist, terminal = self.open_terminal()
                settings = termios.tcgetattr(terminal)
                printer = self.start([PRINTER, "--trace"] if is_traced else [PRINTER], stdin=terminal,
                                     stdout=subprocess.PIPE if is_piped else terminal, stderr=subprocess.STDOUT)
                output = printer.stdout if is_piped else typist
                if is_traced:
                    self.assertEqual(self.read_line(output), "display: ")

                # The first label shows that the printer has started.
                wanted = model.Printer()
                for count, key in enumerate("1" + PRINT + keys):
                    stray = controls[count % len(controls)] if count >= 2 else ""
                    typist.write((stray + model.sent(key).replace(PRINT, ENTER)).encode())
                    for line in wanted.lines_after(key, is_traced):
                        self.assertEqual(self.read_line(output), line)

                typist.write(quit_key.encode())
                self.assertEqual(printer.wait(timeout=30), 0)
                self.assertEqual(termios.tcgetattr(terminal), settings)

    def test_keys_are_echoed_when_the_output_goes_elsewhere(self):
        typist, terminal = self.open_terminal()
        printer = self.start([PRINTER, "--trace"], stdin=terminal, stdout=subprocess.PIPE)
        self.read_line(printer.stdout)
        typist.write(b"rk")
        self.assertEqual(self.read_through(typist, "k"), "rk")
        typist.write((ENTER + "1").encode())
        self.assertEqual(self.read_through(typist, "1"), "\r\n1")

    def test_the_terminal_is_restored_when_the_pipe_closes(self):
        typist, terminal = self.open_terminal()
        settings = termios.tcgetattr(terminal)
        printer = self.start([PRINTER], stdin=terminal, stdout=subprocess.PIPE)
        printer.stdout.close()
        typist.write(("rk" + ENTER).encode())
        self.assertEqual(printer.wait(timeout=30), -signal.SIGPIPE)
        self.assertEqual(termios.tcgetattr(terminal), settings)

    def test_no_key_is_lost_after_alt_and_a_bracket(self):
        typist, terminal = self.open_terminal()
        printer = self.start([PRINTER, "--trace"], stdin=terminal, stdout=subprocess.PIPE)
        self.read_line(printer.stdout)
        typist.write(b"\x1b[")  # This is also how an arrow begins.
        time.sleep(1)
        self.assertEqual(self.label_for("300dnjs", typist, printer), "300원")

    def test_a_key_that_comes_after_a_pause_is_typed_whatever_came_before(self):
        # These are the ways to stop partway through an arrow, a function key or a character.
        starts = [b"\x1b" + bytes(rest) for size in range(4) for rest in itertools.product(b"[O1", repeat=size)]
        starts += [b"\x1b\x1b", b"\x1b\x1b[", b"\x1b[1;5", "ㄱ".encode()[:1], "ㄱ".encode()[:2]]

        # Each has a printer of its own, so that they can all pause together.
        printers = []
        for start in starts:
            typist, terminal = self.open_terminal()
            printer = self.start([PRINTER, "--trace"], stdin=terminal, stdout=subprocess.PIPE,
                                 stderr=subprocess.STDOUT)
            self.read_line(printer.stdout)
            printers.append((start, typist, printer))

        for keys, wanted in [("3 rk", "3 가"), ("rk", "가"), ("ㄱㅏ", "가"), ("[$", "[$"), ("$3", "$3")]:
            for start, typist, _ in printers:
                typist.write(start)
            time.sleep(1)
            for start, typist, printer in printers:
                with self.subTest(start=start, keys=keys):
                    # The start may have typed something too, and the last mark ensures a label.
                    label = self.label_for(keys + ".", typist, printer)
                    self.assertEqual(label[-len(wanted) - 1:], wanted + ".")
                typist.write(CLEAR.encode())


if __name__ == "__main__":
    unittest.main()
