"""Types on the simulated printer, whose path is in PRINTER."""

import os
import pty
import random
import select
import subprocess
import termios
import unicodedata
import unittest

PRINTER = os.environ["PRINTER"]
BACKSPACE, PRINT, CLEAR = "\x7f", "\n", "\x15"
COMPOUND_VOWELS = {
    "WA": "O-A", "WAE": "O-AE", "OE": "O-I", "WEO": "U-EO", "WE": "U-E", "WI": "U-I", "YI": "EU-I",
}


def run(keys, *options):
    data = keys if isinstance(keys, bytes) else keys.encode()
    done = subprocess.run([PRINTER, *options], input=data, stdout=subprocess.PIPE, check=True, timeout=60)
    return done.stdout.decode().splitlines()


def labels(keys):
    return [line.removeprefix("label: ") for line in run(keys)]


def keys_for(syllable):
    """Spells a syllable by Unicode's own names, such as HANGUL JONGSEONG RIEUL-KIYEOK."""
    names = [unicodedata.name(jamo).split()[-1] for jamo in unicodedata.normalize("NFD", syllable)]
    parts = "-".join(COMPOUND_VOWELS.get(name, name) for name in names).split("-")
    return "".join(unicodedata.lookup("HANGUL LETTER " + part) for part in parts)


SPELLINGS = {chr(code): keys_for(chr(code)) for code in range(0xAC00, 0xD7A4)}


class PrinterTest(unittest.TestCase):
    def test_the_display_follows_each_key(self):
        shown = ["", "[ㄱ]", "[가]", "[간]", "가[나]", "가[ㄴ]", "가", "", ""]
        self.assertEqual(run("ㄱㅏㄴㅏ" + BACKSPACE * 4, "--trace"), ["display: " + text for text in shown])

    def test_only_the_second_of_a_pair_moves(self):
        self.assertEqual(labels("ㄷㅏㄹㄱㅣ\n"), ["달기"])

    def test_a_latin_keyboard_has_the_two_set_layout(self):
        self.assertEqual(labels("qwertyuiopasdfghjklzxcvbnm".replace("", " ").strip() + PRINT),
                         [" ".join("ㅂㅈㄷㄱㅅㅛㅕㅑㅐㅔㅁㄴㅇㄹㅎㅗㅓㅏㅣㅋㅌㅊㅍㅠㅜㅡ")])
        self.assertEqual(labels("QWERTYUIOPASDFGHJKLZXCVBNM".replace("", " ").strip() + PRINT),
                         [" ".join("ㅃㅉㄸㄲㅆㅛㅕㅑㅒㅖㅁㄴㅇㄹㅎㅗㅓㅏㅣㅋㅌㅊㅍㅠㅜㅡ")])

    def test_digits_and_spaces_come_after_the_syllable(self):
        self.assertEqual(labels("Rkrenrl 1/6 3,000dnjs\n"), ["깍두기 1/6 3,000원"])

    def test_the_text_stays_until_it_is_cleared(self):
        self.assertEqual(labels("rlacl\n\nwjs\nr" + CLEAR + "\nan\n"), ["김치", "김치", "김치전", "무"])

    def test_input_that_has_no_key_is_ignored(self):
        self.assertEqual(labels("r\0\té한😀ㅘ".encode() + b"\xff\xe3\x84k\n\xe3"), ["가"])

    def test_arrows_and_function_keys_type_nothing(self):
        self.assertEqual(labels("r\x1b[A\x1b[1;5C\x1bOP\x1b[3~\x1bk\n\x1b"), ["가"])

    def test_a_terminal_shows_each_key_at_once_and_is_restored(self):
        ours, theirs = pty.openpty()
        settings = termios.tcgetattr(theirs)
        printer = subprocess.Popen([PRINTER], stdin=theirs, stdout=theirs)
        self.addCleanup(printer.kill)

        def press(keys, expected):
            os.write(ours, keys.encode())
            seen = b""
            while expected.encode() not in seen:
                self.assertTrue(select.select([ours], [], [], 30)[0], seen)
                seen += os.read(ours, 4096)

        press("", "Display: ")
        press("ekfr", "Display: \x1b[4m닭\x1b[0m")
        press("l", "Display: 달\x1b[4m기\x1b[0m")
        press("\r", "Label 1: \x1b[7m 달기 \x1b[0m")
        os.write(ours, b"\x03")
        self.assertEqual(printer.wait(timeout=30), 0)
        self.assertEqual(termios.tcgetattr(theirs), settings)

    def test_a_label_is_what_was_on_the_display(self):
        keys = list("rsefaqtRTEdwgkohjnplm 1") + [BACKSPACE] * 4 + [PRINT] * 4 + [CLEAR]
        pressed = random.Random(1).choices(keys, k=50_000)
        lines = iter(run("".join(pressed), "--trace"))
        display = next(lines)
        for key in pressed:
            shown = display.removeprefix("display: ").replace("[", "").replace("]", "")
            if key == PRINT and shown:
                self.assertEqual(next(lines), "label: " + shown)
            display = next(lines)
            self.assertTrue(display.startswith("display: "))
            if key == PRINT:
                self.assertEqual(display, "display: " + shown)

    def test_every_syllable_can_be_typed_before_every_initial(self):
        followers = "가까나다따라마바빠사싸아자짜차카타파하"
        text = "".join(syllable + follower for syllable in SPELLINGS for follower in followers)
        [label] = labels("".join(SPELLINGS[syllable] for syllable in text) + PRINT)
        self.assertEqual(len(label), len(text))
        for at, (printed, wanted) in enumerate(zip(label, text)):
            self.assertEqual(printed, wanted, at)


if __name__ == "__main__":
    unittest.main()
