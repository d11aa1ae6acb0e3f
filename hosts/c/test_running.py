"""Watches the simulated printer while it runs, and as it ends."""

import itertools
import os
import resource
import signal
import termios
import time
import unittest
from subprocess import PIPE, STDOUT

import model
from harness import CLEAR_SCREEN, CTRL_C, CTRL_D, ENTER, RunningTest, encoded
from model import CLEAR, PRINT

SCARCE_PRINTER = os.environ["SCARCE_PRINTER"]  # See test/scarce.c.


class OutputTest(RunningTest):
    def test_a_label_comes_out_as_soon_as_it_is_printed(self):
        printer = self.start()
        for keys, label in [("rlacl", "김치"), ("wjs", "김치전")]:
            printer.send(keys + PRINT)
            self.assertEqual(printer.output.read_line(), "label: " + label)

    def test_cr_prints_at_once_and_its_lf_can_come_much_later(self):
        printer = self.start()
        printer.send("김치\r")
        self.assertEqual(printer.output.read_line(), "label: 김치")
        time.sleep(0.3)
        printer.send("\n")
        printer.stdin.close()
        self.assertEqual(printer.output.read_to_end(), "")
        self.assert_ends(printer, 0)

    def test_a_trace_comes_out_at_each_key(self):
        printer = self.start("--trace")
        for key, shown in [("", ""), ("r", "[ㄱ]"), ("k", "[가]")]:
            printer.send(key)
            self.assertEqual(printer.output.read_line(), "display: " + shown)

    def test_it_stops_at_the_first_label_that_it_cannot_write(self):
        with open(os.devnull) as unwritable:
            printer = self.start(stdout=unwritable, stderr=PIPE)
        printer.send("rlacl" + PRINT)
        self.assert_ends(printer, 1)
        self.assertEqual(printer.stderr.read(), b"printer: Bad file descriptor\n")

    def test_labels_are_still_printed_when_nothing_reads_the_warnings(self):
        printer = self.start(stderr=PIPE)
        printer.stderr.close()
        printer.send("rlacl" + model.DROPPED_TEXT + PRINT)
        printer.stdin.close()
        self.assertEqual(printer.output.read_line(), "label: 김치")
        self.assert_ends(printer, 0)


class EndingTest(RunningTest):
    def assert_fails(self, printer, reason):
        """Checks that the printer fails, and that just its reason is left on the screen."""
        self.assert_ends(printer, 1)
        self.assertEqual(printer.terminal.read_to_end().split(CLEAR_SCREEN)[-1], f"printer: {reason}\r\n")

    def test_whichever_allocation_fails_the_reason_stays_on_the_screen(self):
        # Each step's last key needs memory: for a label, and for a longer one.
        steps = ["1" + ENTER, "2" * 32 + ENTER]
        for allowed in range(len(steps)):
            with self.subTest(allowed=allowed):
                printer = self.start_on_terminal(program=SCARCE_PRINTER, env={"ALLOCATIONS": str(allowed)})
                for key in "".join(steps[:allowed + 1]):
                    printer.output.read_through("Display: ")
                    printer.send(key)
                self.assert_fails(printer, "out of memory")

    def test_the_reason_stays_on_the_screen_when_the_keypad_cannot_be_read(self):
        terminal = self.open_terminal()
        unreadable = os.open(os.ttyname(terminal.fileno()), os.O_WRONLY | os.O_NOCTTY)
        self.addCleanup(os.close, unreadable)
        self.assert_fails(self.start(stdin=unreadable, stdout=terminal, stderr=terminal), "Bad file descriptor")

    def test_each_signal_ends_it_and_leaves_the_terminal_as_it_was(self):
        resource.setrlimit(resource.RLIMIT_CORE, (0, 0))  # SIGQUIT would leave a core file.
        for sent in [signal.SIGHUP, signal.SIGINT, signal.SIGQUIT, signal.SIGPIPE, signal.SIGTERM]:
            for options in [[], ["--trace"]]:
                with self.subTest(sent.name, options=options):
                    printer = self.start_on_terminal(*options, preexec_fn=lambda: signal.signal(sent, signal.SIG_DFL))
                    printer.output.read_through("isplay: ")
                    printer.send_signal(sent)
                    self.assert_ends(printer, -sent)

    def test_a_signal_that_was_ignored_stays_ignored(self):
        printer = self.start_on_terminal(preexec_fn=lambda: signal.signal(signal.SIGHUP, signal.SIG_IGN))
        printer.output.read_through("Display: ")
        printer.send_signal(signal.SIGHUP)
        printer.send("rk")
        printer.output.read_through("가")


class KeypadTest(RunningTest):
    """The keys come from a terminal, and there's no panel."""

    def label_for(self, keys, printer):
        """Types these keys and prints them, on a printer that's tracing."""
        printer.send(keys + ENTER)
        printer.output.read_through("label: ")
        return printer.output.read_line()

    def trace_for(self, keys, translations):
        """Types these keys on a new printer and quits it, and returns the trace and any warnings for them."""
        printer = self.start_tracing(translations, stderr=STDOUT)
        printer.send(encoded(keys) + encoded(CTRL_D))
        trace = printer.output.read_to_end()
        self.assert_ends(printer, 0)
        return trace

    def test_cr_lf_and_cr_are_each_one_print_with_or_without_icrnl(self):
        cases = [("\r", ["김치"]), ("\r\n", ["김치"]), ("\r\r", ["김치"] * 2), ("\n\r", ["김치"] * 2),
                 (f"\r\n{CLEAR}깍두기\r\n", ["김치", "깍두기"])]
        for translations, (rest, wanted) in itertools.product([termios.ICRNL, 0], cases):
            with self.subTest(translations=translations, rest=rest):
                lines = self.trace_for("김치" + rest, translations).splitlines()
                self.assertEqual([line[7:] for line in lines if line.startswith("label: ")], wanted)

    def test_line_endings_follow_the_model_however_the_terminal_translates_them(self):
        data = "".join(CLEAR + "1" + "".join(each) for each in itertools.product("\r\n1\0", repeat=4)).encode()

        # The keypad puts back a line ending that cuts an arrow or a character short.
        for start, endings in itertools.product([b"\x1b", b"\x1b[", "ㄱ".encode()[:2]], [b"\r\n", b"\n\n", b"\n\r"]):
            data += (CLEAR + "1").encode() + start + endings

        modeled = model.Printer()
        wanted = "".join(line + "\n" for key in model.keys_in(data) for line in modeled.lines_after(key))
        for flags in itertools.product([0, termios.ICRNL], [0, termios.INLCR], [0, termios.IGNCR]):
            with self.subTest(flags=flags):
                self.assertEqual(self.trace_for(data, sum(flags)), wanted)

    def test_clear_works_when_the_labels_go_to_a_pipe(self):
        printer = self.start(stdin=self.open_terminal())
        for keys, label in [("rlacl", "김치"), (CLEAR + "an", "무")]:
            printer.send(keys + ENTER)
            self.assertEqual(printer.output.read_line(), "label: " + label)

    def test_drawn_keys_follow_the_model_wherever_the_output_goes(self):
        keys = model.drawn_keys(1_000, 2, letters=60, marks=6, backspaces=20, prints=8, clears=2, edits=15,
                                doubles=10, keyless=1)
        controls = "\x11\x13\x16\x17\x1a\x1c"  # A terminal has uses of its own for these.
        for is_traced, is_piped, quit_key in [(False, True, CTRL_C), (True, True, CTRL_D), (True, False, CTRL_C)]:
            with self.subTest(is_traced=is_traced, is_piped=is_piped):
                options = ["--trace"] if is_traced else []
                streams = dict(stdout=PIPE, stderr=STDOUT) if is_piped else {}
                printer = self.start_on_terminal(*options, **streams)
                if is_traced:
                    self.assertEqual(printer.output.read_line(), "display: ")

                # The first label shows that the printer has started.
                wanted = model.Printer()
                for count, key in enumerate("1" + PRINT + keys):
                    stray = controls[count % len(controls)] if count >= 2 else ""
                    printer.send(stray + model.sent(key).replace(PRINT, ENTER))
                    for line in wanted.lines_after(key, is_traced):
                        self.assertEqual(printer.output.read_line(), line)

                printer.send(quit_key)
                self.assert_ends(printer, 0)

    def test_keys_are_echoed_when_the_output_goes_elsewhere(self):
        printer = self.start_tracing()
        printer.send("rk")
        self.assertEqual(printer.terminal.read_through("k"), "rk")
        printer.send(ENTER + "1")
        self.assertEqual(printer.terminal.read_through("1"), "\r\n1")

    def test_the_terminal_is_restored_when_the_pipe_closes(self):
        printer = self.start(stdin=self.open_terminal())
        printer.stdout.close()
        printer.send("rk" + ENTER)
        self.assert_ends(printer, -signal.SIGPIPE)

    def test_no_key_is_lost_after_alt_and_a_bracket(self):
        printer = self.start_tracing()
        printer.send("\x1b[")  # This is also how an arrow begins.
        time.sleep(1)
        self.assertEqual(self.label_for("300dnjs", printer), "300원")

    def test_a_key_that_comes_after_a_pause_is_typed_whatever_came_before(self):
        # These are the ways to stop partway through an arrow, a function key or a character.
        starts = [b"\x1b" + bytes(rest) for size in range(4) for rest in itertools.product(b"[O1", repeat=size)]
        starts += [b"\x1b\x1b", b"\x1b\x1b[", b"\x1b[1;5", "ㄱ".encode()[:1], "ㄱ".encode()[:2]]

        # Each has a printer of its own, so that they can all pause together.
        printers = [(start, self.start_tracing(stderr=STDOUT)) for start in starts]

        for keys, wanted in [("3 rk", "3 가"), ("rk", "가"), ("ㄱㅏ", "가"), ("[$", "[$"), ("$3", "$3")]:
            for start, printer in printers:
                printer.send(start)
            time.sleep(1)
            for start, printer in printers:
                with self.subTest(start=start, keys=keys):
                    # The start may have typed something too, and the last mark ensures a label.
                    label = self.label_for(keys + ".", printer)
                    self.assertEqual(label[-len(wanted) - 1:], wanted + ".")
                printer.send(CLEAR)


if __name__ == "__main__":
    unittest.main()
