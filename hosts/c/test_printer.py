"""Types on the simulated printer, whose path is in PRINTER, through a pipe."""

import itertools
import random
import string
import subprocess
import unittest
from subprocess import PIPE, STDOUT

import model
from harness import CTRL_C, CTRL_D, PRINTER, encoded
from model import BACKSPACE, CLEAR, DELETE, EDITS, END, HOME, LEFT, LETTERS, MARKS, PRINT, REOPEN, RIGHT
from model import DOUBLE, PARTNERS, SPELLINGS, sent, warning


def run(keys, *options, stderr=PIPE, status=0):
    """Pipes these keys to a new printer, checks its exit status, and returns what it wrote to each stream."""
    done = subprocess.run([PRINTER, *options], input=encoded(keys), stdout=PIPE, stderr=stderr, timeout=60)
    assert done.returncode == status, (done.returncode, (done.stderr or done.stdout)[-4000:])
    return done.stdout.decode(), (done.stderr or b"").decode()


def written(keys, *options):
    """Returns the lines of both streams, in the order that they were written."""
    return run(keys, *options, stderr=STDOUT)[0].splitlines()


def trace(keys):
    return written(keys, "--trace")


def labels(keys):
    """Returns each label's text. A warning, or any other line, fails the test."""
    lines = written(keys)
    for line in lines:
        assert line.startswith("label: "), line
    return [line.removeprefix("label: ") for line in lines]


class PrinterTest(unittest.TestCase):
    def assert_prints(self, keys, texts, *, warned):
        """Checks the labels on standard output, and which Prints standard error warns of."""
        self.assertEqual(run(keys), ("".join(f"label: {text}\n" for text in texts),
                                     "".join(warning(number) + "\n" for number in warned)))

    def assert_follows_the_model(self, keys, data=None):
        """Checks the display after each key, and each label and warning."""
        lines = iter(trace(data or sent(keys)))
        self.assertEqual(next(lines), "display: ")
        printer = model.Printer()
        for count, key in enumerate(keys, 1):
            wanted = printer.lines_after(key)
            self.assertEqual([next(lines, None) for _ in wanted], wanted,
                             f"at key {count}, the last of {keys[max(count - 12, 0):count]!r}")
        self.assertEqual(list(lines), [])


class StartAndEndTest(PrinterTest):
    def test_any_option_but_one_trace_gets_the_usage(self):
        for options in [["--help"], ["--trace", "--trace"]]:
            self.assertEqual(run("김치\n", *options, status=2), ("", "usage: printer [--trace]\n"))

    def test_nothing_is_read_after_ctrl_d_or_ctrl_c(self):
        self.assert_prints(f"김치\n{CTRL_D}무\n", ["김치"], warned=[])
        self.assert_prints(f"김치{CTRL_C}\n", [], warned=[])


class TypingTest(PrinterTest):
    """Letters, marks and Backspace."""

    def test_the_display_follows_each_key(self):
        shown = ["", "[ㄱ]", "[가]", "[간]", "가[나]", "[간]", "[가]", "[ㄱ]", "", ""]
        self.assertEqual(trace("ㄱㅏㄴㅏ" + BACKSPACE * 5), ["display: " + text for text in shown])

    def test_only_the_second_of_a_pair_moves(self):
        self.assertEqual(labels("ㄷㅏㄹㄱㅣ\n"), ["달기"])

    def test_backspace_undoes_a_stray_vowel(self):
        self.assertEqual(labels("ㄱㅣㅁㅏ" + BACKSPACE + "ㅊㅣ\n"), ["김치"])

    def test_digits_and_spaces_come_after_the_syllable(self):
        self.assertEqual(labels("Rkrenrl 1/6 3,000dnjs\n"), ["깍두기 1/6 3,000원"])

    def test_every_syllable_can_be_typed_before_every_initial(self):
        followers = "가까나다따라마바빠사싸아자짜차카타파하"
        text = "".join(syllable + follower for syllable in SPELLINGS for follower in followers)
        # Each label begins with the last syllable of the one before, so that no pair is missed.
        parts = [text[at:at + 64] for at in range(0, len(text), 63)]
        printed = labels("".join("".join(map(SPELLINGS.get, part)) + PRINT + CLEAR for part in parts))
        self.assertEqual(len(printed), len(parts))
        for label, wanted in zip(printed, parts):
            self.assertEqual(label, wanted)


class DoubleTest(PrinterTest):
    def test_tab_is_double(self):
        names = ["r\tkrenrl", "aufclqhr\tdma", "rlaclw\tlro", "rp\tfksakfdl"]
        self.assertEqual(labels("".join(name + PRINT + CLEAR for name in names)),
                         ["깍두기", "멸치볶음", "김치찌개", "계란말이"])
        lines = trace("ㄷㅡㄹㄱ" + DOUBLE * 2 + "ㅐ" + BACKSPACE * 2)
        shown = ["[듥]", "들[ㄲ]", "들[ㄲ]", "들[깨]", "들[ㄲ]", "[들]"]
        self.assertEqual(lines[4:], ["display: " + text for text in shown])

    def test_a_tab_between_columns_doubles_only_an_unfinished_syllable(self):
        self.assert_prints(f"{CLEAR}rnr\t3000\n{CLEAR}국\t3000\n", ["굮3000", "국3000"], warned=[])

    def test_every_syllable_can_be_typed_with_the_plain_letters_and_double(self):
        without_shift = str.maketrans({partner: plain + DOUBLE for plain, partner in PARTNERS.items()})
        # These end in each kind of block, and the last leaves just one place.
        for start in ["", "ㄱ", "ㅗ", "가", "각", "갈", "갑", "닭", "0" * 63]:
            with self.subTest(start=start):
                first = "".join(model.KEYS.get(each, each) for each in start)
                keys = "".join(first + spelling + PRINT + CLEAR for spelling in SPELLINGS.values())
                self.assertEqual(labels(keys.translate(without_shift)), [start + each for each in SPELLINGS])


class EditingTest(PrinterTest):
    """The cursor keys, Delete and Reopen."""

    def test_a_label_can_be_mended_and_printed_again(self):
        keys = "qocnrlacl 1/6\n" + HOME + DELETE * 2 + "dufan\n"
        self.assertEqual(labels(sent(keys)), ["배추김치 1/6", "열무김치 1/6"])
        self.assertEqual(trace(sent(keys))[-3:],
                         ["display: 열[무]|김치 1/6", "label: 열무김치 1/6", "display: 열무|김치 1/6"])

    def test_ctrl_r_reopens_a_syllable(self):
        lines = trace(sent("ekfrkfql" + LEFT * 2 + REOPEN + "r" + END + BACKSPACE))
        shown = ["달갈|비", "달|갈비", "[달]|갈비", "[닭]|갈비", "닭갈비", "닭갈"]
        self.assertEqual(lines[9:], ["display: " + text for text in shown])

    def test_a_pasted_name_goes_in_whole(self):
        self.assertEqual(labels("김치 1/6\n"), ["김치 1/6"])
        lines = trace("된장1" + REOPEN + BACKSPACE + REOPEN + BACKSPACE * 4)
        shown = ["된장1", "된장", "된[장]", "된[자]", "된[ㅈ]", "된", ""]
        self.assertEqual(lines[4:], ["display: " + text for text in shown])

    def test_every_syllable_can_be_pasted_reopened_and_taken_apart(self):
        self.assert_follows_the_model(
            "".join("가" + syllable + REOPEN + BACKSPACE * len(keys) + CLEAR for syllable, keys in SPELLINGS.items()))


class PrintingTest(PrinterTest):
    """Print, its line endings and Clear."""

    def test_the_text_stays_until_it_is_cleared(self):
        self.assertEqual(labels("rlacl\n\nwjs\nr" + CLEAR + "\nan\n"), ["김치", "김치", "김치전", "무"])

    def test_cr_lf_and_cr_are_each_one_print(self):
        for ending, count in [("\r", 1), ("\r\n", 1), ("\r\r", 2), ("\n\r", 2)]:
            self.assertEqual(labels("김치" + ending), ["김치"] * count, repr(ending))
        self.assertEqual(labels(f"김치\r\n{CLEAR}깍두기\r\n"), ["김치", "깍두기"])

    def test_an_lf_is_a_print_of_its_own_unless_the_byte_before_it_is_cr(self):
        self.assert_prints("김치\r\ufeff\n", ["김치", "김치"], warned=[])
        self.assert_prints("김치\x1bOM\n", ["김치", "김치"], warned=[])

    def test_a_label_is_what_was_on_the_display(self):
        keys = list("rsefaqtRTEdwgkohjnplm 1") + [BACKSPACE] * 4 + [PRINT] * 4 + [CLEAR, DOUBLE] + list(EDITS)
        pressed = random.Random(1).choices(keys, k=50_000)
        lines = iter(trace(sent(pressed)))
        display, has_left_out, print_count = next(lines), False, 0
        for key in pressed:
            has_left_out &= key != CLEAR
            print_count += key == PRINT
            if key == PRINT and has_left_out:
                self.assertEqual(next(lines), warning(print_count))
            shown = display.removeprefix("display: ").replace("[", "").replace("]", "")
            with_cursor, shown = shown, shown.replace("|", "")
            if key == PRINT and shown:
                self.assertEqual(next(lines), "label: " + shown)
            display = next(lines)
            if display == "full":
                self.assertEqual(len(shown), 64)
                display, has_left_out = next(lines), True
            self.assertTrue(display.startswith("display: "))
            if key == PRINT:
                self.assertEqual(display, "display: " + with_cursor)


class FullLabelTest(PrinterTest):
    def test_the_trace_says_when_a_key_does_not_fit(self):
        zeros = "0" * 63
        keys = zeros + "ㄱㅏㄴㅏ ㅈ" + REOPEN + "ㅈ\n"
        self.assertEqual(trace(keys)[66:], [
            f"display: {zeros}[간]", *["full", f"display: {zeros}[간]"] * 3, f"display: {zeros}[간]",
            f"display: {zeros}[갅]", warning(1), f"label: {zeros}갅", f"display: {zeros}갅",
        ])
        self.assertEqual(written(keys), [warning(1), f"label: {zeros}갅"])

    def test_the_trace_says_when_a_partner_does_not_fit(self):
        zeros = "0" * 63
        self.assertEqual(trace(zeros + "ㅊㅣㅈ" + DOUBLE + BACKSPACE + "ㄱ" + DOUBLE)[66:], [
            f"display: {zeros}[칮]", "full", f"display: {zeros}[칮]", f"display: {zeros}[치]",
            f"display: {zeros}[칙]", f"display: {zeros}[칚]",
        ])

    def test_a_syllable_that_does_not_fit_leaves_the_one_before_it_alone(self):
        zeros = "0" * 63
        self.assertEqual(written(f"{zeros}ㄱㅜㄱㄷ{DOUBLE}ㅓㄱ\n{CLEAR}{zeros}ㄱㅗㅃㅏ\n"),
                         [warning(1), f"label: {zeros}국", warning(2), f"label: {zeros}고"])

    def test_a_long_label_can_be_erased_and_typed_again(self):
        # Most of these keys don't fit, and Backspace goes on past the start.
        self.assert_follows_the_model(("ㄷㅏㄹㄱ" * 300 + PRINT + BACKSPACE * 310 + PRINT) * 2)


class CharacterTest(PrinterTest):
    """Which characters are keys."""

    def test_a_latin_keyboard_has_the_two_set_layout(self):
        self.assertEqual(labels("qwertyuiopasdfghjklzxcvbnm".replace("", " ").strip() + PRINT),
                         [" ".join("ㅂㅈㄷㄱㅅㅛㅕㅑㅐㅔㅁㄴㅇㄹㅎㅗㅓㅏㅣㅋㅌㅊㅍㅠㅜㅡ")])
        self.assertEqual(labels("QWERTYUIOPASDFGHJKLZXCVBNM".replace("", " ").strip() + PRINT),
                         [" ".join("ㅃㅉㄸㄲㅆㅛㅕㅑㅒㅖㅁㄴㅇㄹㅎㅗㅓㅏㅣㅋㅌㅊㅍㅠㅜㅡ")])

    def test_latin_letters_are_keys_even_in_capitals_or_after_a_number(self):
        self.assert_prints(f"{CLEAR}RLACL\n{CLEAR}500g\n", ["낌치", "500ㅎ"], warned=[])

    def test_ctrl_h_is_backspace_too(self):
        self.assertEqual(labels("ekfr\b\n"), ["달"])

    def test_input_that_has_no_key_types_nothing(self):
        self.assertEqual(written("r\0\vé₩😀ㅘ".encode() + b"\xff\xe3\x84k\n\xe3"), [warning(1), "label: 가"])

    def test_no_other_character_in_unicode_is_a_key(self):
        keys = set(LETTERS + MARKS + string.ascii_letters + BACKSPACE + PRINT + CLEAR + REOPEN + "\r\b\x03\x04")
        keys.update(SPELLINGS, DOUBLE)
        codes = itertools.chain(range(0xD800), range(0xE000, 0x110000))
        others = "".join(chr(code) for code in codes if chr(code) not in keys)
        self.assertEqual(trace("r" + others + "k"), ["display: ", "display: [ㄱ]", "display: [가]"])

    def test_the_printer_still_works_after_any_bytes(self):
        # Ctrl-C and Ctrl-D are left out, since they quit.
        pieces = [bytes([byte]) for byte in range(256) if byte not in b"\x03\x04"]
        pieces += [letter.encode()[:size] for letter in LETTERS for size in (1, 2, 3)]
        pieces += [b"\x1b", b"\x1b[", b"\x1bO"] * 10
        noise = b"".join(random.Random(1).choices(pieces, k=500_000))
        lines = written(noise + (CLEAR + "rlacl" + PRINT).encode())
        texts = [line.removeprefix("label: ") for line in lines if not line.startswith(warning(""))]
        self.assertLessEqual(set("".join(texts)), set(model.BLOCKS.values()) | set(MARKS))
        self.assertEqual(lines[-1], "label: 김치")


class EscapeSequenceTest(PrinterTest):
    def test_each_usual_form_of_a_cursor_key_works(self):
        shown = {LEFT: "1|234", RIGHT: "123|4", HOME: "|1234", END: "1234", DELETE: "12|4"}
        for key, forms in model.SEQUENCES.items():
            for form in forms:
                lines = trace("1234" + sent(LEFT * 2) + form)
                self.assertEqual(lines[6:], ["display: 12|34", "display: " + shown[key]], repr(form))

    def test_the_number_pad_works_in_application_mode(self):
        self.assert_prints("1\x1bOn\x1bOu\x1bOM", ["1.5"], warned=[])

    def test_other_arrows_and_function_keys_type_nothing(self):
        self.assertEqual(labels("r\x1b[A\x1b[1;5C\x1bOP\x1b[2~\x1bk\n\x1b"), ["가"])

    def test_the_linux_consoles_function_keys_type_nothing(self):
        self.assertEqual(labels("r\x1b[[A\x1b[[Ek\n"), ["가"])

    def test_no_letter_is_lost_after_rxvts_shifted_keys(self):
        self.assertEqual(labels("r\x1b[3$k\x1b[23$s\n"), ["간"])

    def test_no_other_sequence_is_a_key(self):
        # Among these are Ctrl-Left, Shift-Delete, F5 to F8 and the Linux console's F3 and F4.
        middles = ["", "[", "[3", "1;5", "3;2", "1" * 300 + "3", *map(str, range(40))]
        others = {f"\x1b{start}{middle}{chr(last)}" for start in "[O" for middle in middles
                  for last in [ord("$"), *range(ord("@"), ord("~") + 1)] if middle or chr(last) != "["}
        others -= set(itertools.chain(model.NUMBER_PAD, *model.SEQUENCES.values()))
        self.assertEqual(trace("r" + "".join(sorted(others)) + "k"),
                         ["display: ", "display: [ㄱ]", "display: [가]"])


class WarningTest(PrinterTest):
    """The warning that some input was left out."""

    def test_each_print_warns_of_a_dropped_character_until_clear(self):
        self.assert_prints(f"김치 1½ 3×4\n\n{CLEAR}무\n", ["김치 1 34", "김치 1 34", "무"], warned=[1, 2])

    def test_the_warning_waits_for_a_print_and_only_clear_takes_it_away(self):
        self.assert_prints("김치½", [], warned=[])
        self.assert_prints(f"½{CLEAR}무\n", ["무"], warned=[])
        self.assert_prints(f"무½{BACKSPACE}파\n", ["파"], warned=[1])

    def test_an_empty_print_counts_and_a_stray_byte_warns(self):
        decomposed = "\u1100\u1175\u11b7\u110e\u1175"
        self.assert_prints(f"{decomposed}\n{CLEAR}\ufeff김치\x1b[A\n".encode() + b"\xff\n",
                           ["김치", "김치"], warned=[1, 3])

    def test_a_price_that_is_cut_short_is_warned_of(self):
        self.assert_prints("가" * 60 + " 12000\n", ["가" * 60 + " 120"], warned=[1])

    def test_each_character_beyond_ascii_is_printed_or_warned_of(self):
        codes = itertools.chain(range(0x80, 0xD800), range(0xE000, 0x10000), range(0x10000, 0x110000, 0xFF))
        pasted = [chr(code) for code in codes if code != 0xFEFF]
        lines = written("".join(CLEAR + character + PRINT for character in pasted))
        self.assertEqual(len(lines), len(pasted))
        for number, (character, line) in enumerate(zip(pasted, lines), 1):
            has_key = character in LETTERS or character in SPELLINGS
            self.assertEqual(line, "label: " + character if has_key else warning(number))

    def test_a_line_is_warned_of_exactly_when_its_label_differs_from_it(self):
        # This knows nothing of why a label might differ, and doesn't use the model's printer.
        draw = random.Random(1)
        characters, weights = "김치닭쌀꽤 1,/½×\u1100", [40] * 9 + [1] * 3
        for spell in [str, lambda each: SPELLINGS.get(each, each)]:
            texts = ["1" + "".join(draw.choices(characters, weights, k=draw.randrange(70))) for _ in range(2_000)]
            lines = iter(written("".join(CLEAR + "".join(map(spell, text)) + PRINT for text in texts)))
            for number, text in enumerate(texts, 1):
                line = next(lines)
                if line == warning(number):
                    self.assertNotEqual(next(lines), "label: " + text)
                else:
                    self.assertEqual(line, "label: " + text)
            self.assertEqual(list(lines), [])


class ModelTest(PrinterTest):
    """Keys of every kind together, against model.py."""

    def test_every_key_follows_the_model_in_every_kind_of_block(self):
        blocks = ["", "ㄱ", "ㅗ", "ㅗㅏ", "ㄱㅗ", "ㄱㅗㅏ", "ㄱㅗㄹ", "ㄱㅗㄲ", "ㄱㅗㅏㄹㄱ"]
        keys = LETTERS + MARKS + BACKSPACE + PRINT + CLEAR + DOUBLE + EDITS
        self.assert_follows_the_model(
            "".join("ㅁㅜ " + block + key + PRINT + CLEAR for block in blocks for key in keys))

    def test_every_short_run_of_keys_follows_the_model(self):
        # These letters make a compound vowel and a paired final.
        keys = ["ㄹ", "ㄱ", "ㅗ", "ㅏ", "1", BACKSPACE, PRINT, CLEAR]
        for start, length in [("", 5), ("ㅂㅏㅂ 2ㄷㅏ", 4)]:
            with self.subTest(start=start):
                runs = itertools.product(keys, repeat=length)
                self.assert_follows_the_model("".join(start + "".join(each) + CLEAR for each in runs))

    def test_every_short_run_of_edits_follows_the_model(self):
        runs = itertools.product("ㄱㅏ1" + BACKSPACE + PRINT + EDITS, repeat=4)
        self.assert_follows_the_model("".join("ㄷㅏㄹㄱㅗㅏ" + "".join(each) + CLEAR for each in runs))

    def test_every_short_run_with_double_follows_the_model(self):
        keys = "ㄱㅅㅈㅗㅐ" + DOUBLE + BACKSPACE + LEFT + REOPEN
        for start in ["", "ㄷㅏㄹ"]:
            with self.subTest(start=start):
                runs = itertools.product(keys, repeat=4)
                self.assert_follows_the_model("".join(start + "".join(each) + DOUBLE + CLEAR for each in runs))

    def test_drawn_keys_follow_the_model(self):
        typists = {
            "short labels": dict(letters=20, marks=3, backspaces=4, prints=3, clears=1, edits=0),
            "many corrections": dict(letters=10, marks=1, backspaces=10, prints=1, clears=0.1, edits=0),
            "long labels": dict(letters=400, marks=40, backspaces=100, prints=10, clears=1, edits=0),
            "much mending": dict(letters=20, marks=2, backspaces=6, prints=1, clears=0.5, edits=12, syllables=3),
            "mending full labels": dict(letters=40, marks=4, backspaces=8, prints=1, clears=0, edits=12, syllables=3),
            "much doubling": dict(letters=20, marks=1, backspaces=6, prints=1, clears=0.5, edits=4, doubles=10),
            "doubling full labels": dict(letters=40, marks=1, backspaces=8, prints=1, clears=0, edits=4, doubles=20),
        }
        for seed, (name, weights) in enumerate(typists.items()):
            with self.subTest(name):
                self.assert_follows_the_model(model.drawn_keys(30_000, seed, **weights))

    def test_drawn_bytes_follow_the_model(self):
        # Clear and Print are common, so that one warning seldom hides the lack of another.
        kinds = [
            [bytes([byte]) for byte in range(128) if byte not in b"\x03\x04"],
            [bytes([byte]) for byte in range(128, 256)],
            [each.encode()[:size] for each in "ㄱㅏ김ㅘé₩😀\x85\u1100\ufeff" for size in (1, 2, 3, 4)],
            [b"\xc0\x8a", b"\xe0\x80\xb1", b"\xed\xa0\x80", b"\xf0\x8f\xbb\xbf", "\ufeff".encode()],
            [b"\x1b", b"\x1b[", b"\x1bO", b"\x1b[A", b"\x1b[1;5"],
            [form.encode() for forms in model.SEQUENCES.values() for form in forms],
            [form.encode() for form in model.NUMBER_PAD],
            [b"\r", b"\n", b"\r\n"],
            [CLEAR.encode()],
        ]
        draw = random.Random(1)
        data = b"".join(draw.choice(kind) for kind in draw.choices(kinds, [8, 1, 2, 1, 3, 2, 2, 6, 4], k=100_000))
        self.assert_follows_the_model(model.keys_in(data), data)


if __name__ == "__main__":
    unittest.main()
