"""A plain model of the whole printer, written from SPEC.md and NOTES.md for the tests to compare with.

It shares no tables with the library, since it spells each block by Unicode's own names.
"""

import random
import re
import string
import unicodedata

BACKSPACE, PRINT, CLEAR, REOPEN, DOUBLE = "\x7f", "\n", "\x15", "\x12", "\t"

# Each of these stands for a key that a terminal sends as several bytes. See `sent`.
LEFT, RIGHT, HOME, END, DELETE = "←→⇤⇥⌦"
SEQUENCES = {
    LEFT: ["\x1b[D", "\x1bOD"],
    RIGHT: ["\x1b[C", "\x1bOC"],
    HOME: ["\x1b[H", "\x1bOH", "\x1b[1~", "\x1b[7~"],
    END: ["\x1b[F", "\x1bOF", "\x1b[4~", "\x1b[8~"],
    DELETE: ["\x1b[3~"],
}
NUMBER_PAD = {"\x1bO" + last: key for last, key in zip("jklmnopqrstuvwxyM", "*+,-./0123456789" + PRINT)}
EDITS = LEFT + RIGHT + HOME + END + DELETE + REOPEN

# This stands for any character or stray byte that's left out because the keypad has no key for it.
DROPPED_TEXT = "½"

CONSONANTS = "ㄱㄲㄴㄷㄸㄹㅁㅂㅃㅅㅆㅇㅈㅉㅊㅋㅌㅍㅎ"
VOWELS = "ㅏㅐㅑㅒㅓㅔㅕㅖㅗㅛㅜㅠㅡㅣ"
LETTERS = CONSONANTS + VOWELS
PARTNERS = dict(zip("ㄱㄷㅂㅅㅈㅐㅔ", "ㄲㄸㅃㅆㅉㅒㅖ"))
MARKS = " " + string.digits + string.punctuation
LAYOUT = dict(zip("qwertyuiopasdfghjklzxcvbnm", "ㅂㅈㄷㄱㅅㅛㅕㅑㅐㅔㅁㄴㅇㄹㅎㅗㅓㅏㅣㅋㅌㅊㅍㅠㅜㅡ"))
LAYOUT.update({latin.upper(): PARTNERS.get(letter, letter) for latin, letter in LAYOUT.items()})

COMPOUND_VOWELS = {
    "WA": "O-A", "WAE": "O-AE", "OE": "O-I", "WEO": "U-EO", "WE": "U-E", "WI": "U-I", "YI": "EU-I",
}


def keys_for(block):
    """Spells a block by Unicode's own names, such as HANGUL JONGSEONG RIEUL-KIYEOK."""
    names = [unicodedata.name(jamo).split()[-1] for jamo in unicodedata.normalize("NFD", block)]
    parts = "-".join(COMPOUND_VOWELS.get(name, name) for name in names).split("-")
    return "".join(unicodedata.lookup("HANGUL LETTER " + part) for part in parts)


SPELLINGS = {chr(code): keys_for(chr(code)) for code in range(0xAC00, 0xD7A4)}

# The block that each run of keys types: nothing, a lone letter or a syllable.
BLOCKS = {"": ""}
BLOCKS.update({keys_for(letter): letter for letter in LETTERS + "ㅘㅙㅚㅝㅞㅟㅢ"})
BLOCKS.update({keys: syllable for syllable, keys in SPELLINGS.items()})
KEYS = {block: keys for keys, block in BLOCKS.items()}


def sent(keys):
    """Returns what a terminal sends for these keys."""
    return "".join(SEQUENCES.get(key, [key])[0] for key in keys)


def keys_in(data):
    """Returns the keys that these bytes stand for, if they come without a pause."""
    keys = {key: key for key in [*LETTERS, *MARKS, *SPELLINGS, BACKSPACE, PRINT, CLEAR, REOPEN, DOUBLE]}
    keys |= LAYOUT | NUMBER_PAD | {"\b": BACKSPACE, "\r": PRINT, "\r\n": PRINT}
    keys |= {form: key for key, forms in SEQUENCES.items() for form in forms}
    pieces = re.findall(r"\x1b[\[O]\[?[ -#%-?]*[$@-~]?|\r\n|.", data.decode(errors="replace"), re.DOTALL)
    return "".join(keys.get(piece, "" if piece.isascii() or piece == "\ufeff" else DROPPED_TEXT) for piece in pieces)


def warning(print_number):
    return f"printer: some input was left out of Print {print_number}"


class Printer:
    def __init__(self):
        self.text = ""  # What's finished before the cursor.
        self.keys = ""  # The keys of the unfinished block.
        self.history = []  # What those two were before each letter of the run.
        self.after = ""  # What's after the cursor.
        self.is_refusing = False  # Any key that doesn't end this is refused, so it's also when "full" is shown.
        self.has_left_out = False
        self.print_count = 0

    @property
    def building(self):
        return BLOCKS[self.keys]

    @property
    def whole(self):
        return self.text + self.building + self.after

    def trace(self):
        """Returns the lines that the trace has for the last key, after any label."""
        building = f"[{self.building}]" if self.building else ""
        after = "|" + self.after if self.after else ""
        return ["full"] * self.is_refusing + ["display: " + self.text + building + after]

    def lines_after(self, key, is_traced=True):
        """Presses a key, and returns what's written without the panel, to either stream."""
        label = self.press(key)
        lines = [warning(self.print_count)] if key == PRINT and self.has_left_out else []
        lines += ["label: " + label] if label else []
        return lines + (self.trace() if is_traced and key != DROPPED_TEXT else [])

    def press(self, key):
        """Returns the label that this key prints, if it prints one."""
        if key == DROPPED_TEXT:
            self.has_left_out = True
            return None
        self.has_left_out &= key != CLEAR
        self.print_count += key == PRINT
        if self.is_refusing and key not in BACKSPACE + EDITS + PRINT + CLEAR:
            return None
        before = self.text, self.keys, self.history
        self.obey(key)
        self.is_refusing = len(self.whole) > 64
        if self.is_refusing:
            self.text, self.keys, self.history = before
            self.has_left_out = True
        return self.whole if key == PRINT and self.whole else None

    def obey(self, key):
        if key in LETTERS:
            self.type_letter(key)
        elif key == BACKSPACE and self.history:
            self.text, self.keys = self.history.pop()
        elif key == DOUBLE:
            if partner := PARTNERS.get(self.keys[-1:]):
                (self.text, self.keys), self.history = self.history[-1], self.history[:-1]
                self.type_letter(partner)
        elif key == REOPEN:
            if not self.keys and self.text[-1:] in KEYS:
                self.text, letters = self.text[:-1], KEYS[self.text[-1:]]
                for letter in letters:
                    self.type_letter(letter)
        else:
            self.text, self.keys, self.history = self.text + self.building, "", []
            self.edit_finished_text(key)

    def edit_finished_text(self, key):
        if key in MARKS or key in SPELLINGS:
            self.text += key
        elif key == BACKSPACE:
            self.text = self.text[:-1]
        elif key == CLEAR:
            self.text, self.after = "", ""
        elif key == DELETE:
            self.after = self.after[1:]
        elif key in SEQUENCES:
            cursor = {LEFT: max(len(self.text) - 1, 0), RIGHT: len(self.text) + 1, HOME: 0, END: 64}[key]
            self.text, self.after = self.whole[:cursor], self.whole[cursor:]
        elif key != PRINT:
            raise ValueError(f"the keypad has no {key!r}")

    def type_letter(self, letter):
        self.history = self.history + [(self.text, self.keys)]
        keys = self.keys + letter
        if keys not in BLOCKS:
            # A new block begins at this letter, or at the consonant just before a vowel.
            start = -2 if letter in VOWELS and keys[-2] in CONSONANTS else -1
            self.text += BLOCKS[keys[:start]]
            keys = keys[start:]
        self.keys = keys


def drawn_keys(count, seed, *, letters, marks, backspaces, prints, clears, edits, syllables=0, doubles=0,
               keyless=0):
    """Draws keys at random, with a weight for each kind. Half of the letters are vowels."""
    kinds = [CONSONANTS, VOWELS, MARKS, BACKSPACE, PRINT, CLEAR, EDITS, list(SPELLINGS), DOUBLE, DROPPED_TEXT]
    weights = [letters / 2, letters / 2, marks, backspaces, prints, clears, edits, syllables, doubles, keyless]
    draw = random.Random(seed)
    return "".join(draw.choice(kind) for kind in draw.choices(kinds, weights, k=count))
