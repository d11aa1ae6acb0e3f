"""Types on the simulated printer through a terminal, and checks each panel that it draws."""

import re
import time
import unicodedata
import unittest

import model
from harness import CLEAR_SCREEN, CTRL_C, CTRL_D, ENTER, RESTORE_CURSOR, SAVE_CURSOR, RunningTest
from model import BACKSPACE, CLEAR, DOUBLE, DROPPED_TEXT, HOME, LEFT, PRINT, REOPEN, RIGHT

UNDERLINE, REVERSE, NORMAL = "\x1b[4m", "\x1b[7m", "\x1b[0m"


def width(text):
    return sum(2 if unicodedata.east_asian_width(character) == "W" else 1 for character in text)


def panel(text="", building="", label_count=0, label="", *, after="", was_full=False, has_left_out=False):
    """Returns what should be drawn below the legend."""
    whole = text + building + after
    pieces = [*text, *(UNDERLINE + each + NORMAL for each in building), *after, ""]
    cursor = len(text + building)
    pieces[cursor] = SAVE_CURSOR + pieces[cursor]
    if too_far := [at for at in range(len(whole)) if width(whole[:at + 1]) > 68]:
        pieces.insert(too_far[0], "\r\n" + " " * 11)
    printed = f"\r\n\r\n  Label {label_count}: {REVERSE} {label} {NORMAL}" if label_count else ""
    full = "\r\n  The label is full." if was_full else ""
    left_out = "\r\n  Some input was left out." if has_left_out else ""
    return f"  Display: {''.join(pieces)}{full}{left_out}{printed}{RESTORE_CURSOR}"


def screen(drawn):
    """Returns the characters that an 80-column terminal shows, by row and column, and its cursor's place."""
    cells, row, column, cursor = {}, 0, 0, None
    for piece in re.findall("\x1b[78]|\x1b\\[\\d+m|\r\n|.", drawn):
        if piece == SAVE_CURSOR:
            cursor = row, min(column, 79)
        elif piece == "\r\n":
            row, column = row + 1, 0
        elif not piece.startswith("\x1b"):
            if column + width(piece) > 80:
                row, column = row + 1, 0
            cells[row, column] = piece
            column += width(piece)
    return cells, cursor


class PanelTest(RunningTest):
    def setUp(self):
        self.printer = self.start_on_terminal()
        first = self.printer.output.read_through(RESTORE_CURSOR)
        self.assertTrue(first.startswith(CLEAR_SCREEN) and first.endswith(panel()), first)
        self.legend = first.removeprefix(CLEAR_SCREEN).removesuffix(panel())

    def press(self, key):
        """Returns what's drawn below the legend. An echo, or any other stray byte, fails the test."""
        self.printer.send(model.sent(key))
        drawn = self.printer.output.read_through(RESTORE_CURSOR)
        self.assertTrue(drawn.startswith(CLEAR_SCREEN + self.legend), drawn)
        return drawn.removeprefix(CLEAR_SCREEN + self.legend)

    def type(self, keys):
        """Presses one key at a time, and returns the last panel."""
        return [self.press(key) for key in keys][-1]

    def quit(self, key=CTRL_D):
        self.printer.send(key)
        self.assert_ends(self.printer, 0)
        self.assertEqual(self.printer.output.read_to_end(), CLEAR_SCREEN)

    def test_a_terminal_shows_each_key_at_once_and_is_restored(self):
        self.assertEqual(self.type("ekfr"), panel("", "닭"))
        self.assertEqual(self.press("l"), panel("달", "기"))
        self.assertEqual(self.press(ENTER), panel("달기", "", 1, "달기"))
        self.quit(CTRL_C)

    def test_each_label_replaces_the_last(self):
        self.assertEqual(self.press(ENTER), panel())
        self.assertEqual(self.type("rlacl" + ENTER), panel("김치", "", 1, "김치"))
        self.assertEqual(self.press(ENTER), panel("김치", "", 2, "김치"))
        self.assertEqual(self.type("wjs"), panel("김치", "전", 2, "김치"))
        self.assertEqual(self.press(ENTER), panel("김치전", "", 3, "김치전"))
        self.assertEqual(self.type(CLEAR + ENTER), panel("", "", 3, "김치전"))
        self.assertEqual(self.type("an" + ENTER), panel("무", "", 4, "무"))
        self.quit()

    def test_backspace_changes_the_display_and_not_the_printed_label(self):
        self.type("an" + ENTER + "rhkfr")
        for building in ["괄", "과", "고", "ㄱ", ""]:
            self.assertEqual(self.press(BACKSPACE), panel("무", building, 1, "무"))
        for _ in range(2):
            self.assertEqual(self.press(BACKSPACE), panel("", "", 1, "무"))
        self.assertEqual(self.type("ekfr\b" + ENTER), panel("달", "", 2, "달"))
        self.quit()

    def test_it_says_that_the_label_is_full_until_the_next_key(self):
        zeros = "0" * 63
        self.assertEqual(self.type(zeros + "rks"), panel(zeros, "간"))
        self.assertEqual(self.press("k"), panel(zeros, "간", was_full=True, has_left_out=True))
        self.assertEqual(self.press(DROPPED_TEXT + "w"), panel(zeros, "간", was_full=True, has_left_out=True))
        self.assertEqual(self.press(REOPEN), panel(zeros, "간", has_left_out=True))
        self.assertEqual(self.press("w"), panel(zeros, "갅", has_left_out=True))
        self.quit()

    def test_it_says_at_once_that_a_character_was_dropped_and_until_clear(self):
        self.assertEqual(self.type("r" + DROPPED_TEXT), panel("", "ㄱ", has_left_out=True))
        self.assertEqual(self.type("k" + ENTER), panel("가", "", 1, "가", has_left_out=True))
        self.assertEqual(self.press(CLEAR), panel("", "", 1, "가"))
        self.assertEqual(self.press("\ufeffr"), panel("", "ㄱ", 1, "가"))
        self.quit()

    def test_it_says_that_a_price_was_cut_short_until_clear(self):
        cut = "가" * 60 + " 120"
        self.assertEqual(self.type(cut + "00" + ENTER), panel(cut, "", 1, cut, has_left_out=True))
        self.assertEqual(self.press(LEFT), panel(cut[:-1], "", 1, cut, after="0", has_left_out=True))
        self.assertEqual(self.press(CLEAR), panel("", "", 1, cut))
        self.quit()

    def test_tab_is_double_as_the_legend_says(self):
        self.assertIn("Tab is Double", self.legend)
        self.assertLess(max(map(width, self.legend.splitlines())), 80)
        self.assertEqual(self.type("clw" + DOUBLE), panel("치", "ㅉ"))
        zeros = "0" * 63
        self.assertEqual(self.type(CLEAR + zeros + "clw" + DOUBLE), panel(zeros, "칮", was_full=True, has_left_out=True))
        self.quit()

    def test_the_cursor_is_in_its_true_place_however_long_the_label_is(self):
        syllables = "".join(chr(0xB000 + 7 * count) for count in range(64))
        for text in [syllables, "1" + syllables[1:], syllables[:34], "1" + syllables[:34]]:
            # The end comes first, then every other place, and then a key that may not fit.
            cells, cursor = screen(self.legend + self.type(CLEAR + text + ENTER))
            first_row = self.legend.count("\n")
            places = [min(place for place in cells if place[0] >= first_row and cells[place] == character)
                      for character in text]
            self.assertEqual(places, sorted(places))
            self.assertEqual(cursor, (places[-1][0], places[-1][1] + 2))
            for key, place in zip(HOME + RIGHT * 63, places):
                self.assertEqual(screen(self.legend + self.press(key)), (cells, place))
            last_row, _ = max(screen(self.legend + self.press("2"))[0])
            self.assertLess(last_row, 24)
        self.quit()

    def test_a_control_character_that_has_no_key_is_ignored(self):
        keys = CTRL_C + CTRL_D + ENTER + PRINT + CLEAR + REOPEN + DOUBLE + "\b"
        for control in [chr(code) for code in range(32) if chr(code) not in keys]:
            self.type(CLEAR + "r")
            self.assertEqual(self.press(control + "k"), panel("", "가"), repr(control))
        self.quit()

    def test_up_and_down_type_nothing(self):
        self.press("r")
        self.assertEqual(self.press("\x1b[A" + "\x1bOB" + "k"), panel("", "가"))
        self.quit()

    def test_no_key_is_lost_after_escape_is_pressed_by_itself(self):
        # These two keys would begin an arrow, if they came at the same moment as the Escape.
        self.press("d")
        for key, wanted in [("O", panel("", "얘")), ("[", panel("얘["))]:
            self.printer.send("\x1b")
            time.sleep(1)
            self.assertEqual(self.press(key), wanted)
        self.quit()

    def test_the_legend_shows_what_each_key_types(self):
        legend = dict(re.findall("([a-zA-Z])([ㄱ-ㅣ])", self.legend))
        self.assertEqual(sorted(legend.values()), sorted(model.LETTERS))
        for key, letter in legend.items():
            self.assertEqual(self.type(CLEAR + key), panel("", letter))
        self.quit()

    def test_drawn_keys_follow_the_model(self):
        keys = model.drawn_keys(5_000, 1, letters=60, marks=6, backspaces=20, prints=8, clears=1, edits=15,
                                syllables=10, doubles=10, keyless=1)
        printer, label_count, last_label = model.Printer(), 0, ""
        for count, key in enumerate(keys, 1):
            if key == DROPPED_TEXT and printer.has_left_out:
                self.printer.send(key)  # There's nothing new to draw.
                continue
            if label := printer.press(key):
                label_count, last_label = label_count + 1, label
            wanted = panel(printer.text, printer.building, label_count, last_label,
                           after=printer.after, was_full=printer.is_refusing, has_left_out=printer.has_left_out)
            self.assertEqual(self.press(ENTER if key == PRINT else key), wanted, f"at key {count}")
        self.quit()


if __name__ == "__main__":
    unittest.main()
