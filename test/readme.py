#!/usr/bin/env python3
"""Runs README.md's commands and examples just as they're written, in a copy of the package."""

import itertools
import re
import shutil
import subprocess
import tempfile
import unittest
from pathlib import Path

README = Path("README.md").read_text(encoding="utf-8")
[COMMANDS, PRINT_NAMES] = re.findall(r"^```sh\n(.*?)^```", README, re.DOTALL | re.MULTILINE)
[LABEL_EXAMPLE, COMPOSER_EXAMPLE] = re.findall(r"^```c\n(.*?)^```", README, re.DOTALL | re.MULTILINE)


class ReadmeTest(unittest.TestCase):
    @classmethod
    def setUpClass(cls):
        cls.folder = Path(tempfile.mkdtemp())
        cls.addClassCleanup(shutil.rmtree, cls.folder)
        left_out = shutil.ignore_patterns(".git", "dist", "out", "tmp")
        shutil.copytree(".", cls.folder, ignore=left_out, dirs_exist_ok=True)

        release, cls.compile, cls.print_label, cls.trace = COMMANDS.splitlines()
        cls.shell(release)
        cls.shell(cls.compile)

    @classmethod
    def shell(cls, command, typed=""):
        done = subprocess.run(command, shell=True, cwd=cls.folder, input=typed, stdout=subprocess.PIPE,
                              encoding="utf-8", check=True, timeout=600)
        return done.stdout.splitlines()

    def test_the_first_command_prints_the_label_in_its_comment(self):
        self.assertEqual(self.shell(self.print_label), [self.print_label.split("# ")[1]])

    def test_the_second_command_shows_the_display_after_each_key(self):
        self.assertEqual(self.shell(self.trace), [
            "display: ", "display: [ㄷ]", "display: [다]", "display: [달]", "display: [닭]", "display: 달[기]",
            "label: 달기", "display: 달기",
        ])

    def test_a_file_of_names_prints_a_label_for_each(self):
        wanted = ["label: 김치", "label: 깍두기", "printer: some input was left out of Print 4", "label: 무 1", "label: 파"]
        for ending, last in itertools.product(["\n", "\r\n"], [[], [""]]):
            names = ending.join(["\ufeff김치", "깍두기", "", "무 1½", "파", *last])
            (self.folder / "names.txt").write_bytes(names.encode())
            self.assertEqual(self.shell(PRINT_NAMES.strip() + " 2>&1"), wanted, repr(names))

    def test_a_last_line_with_no_ending_is_not_printed(self):
        self.assertEqual(self.shell("out/printer", "김치\n\x15깍두기"), ["label: 김치"])

    def test_each_row_of_keys_gives_what_the_table_says(self):
        rows = re.findall(r"^\| ([ㄱ-ㅣ].*)\|(.*)\|(.*)\|$", README, re.MULTILINE)
        self.assertTrue(rows)
        for keys, finished, building in rows:
            typed = keys.replace("Backspace", "\b").replace("Double", "\t").replace(" ", "")
            lines = self.shell("out/printer --trace", typed)
            self.assertEqual(lines[-1], f"display: {finished.strip()}[{building.strip()}]")

    def assert_prints(self, example, characters):
        """Checks that an example prints these characters' code points, and that its comments say so."""
        (self.folder / "example.c").write_text(example, encoding="utf-8")
        command = self.compile.replace("hosts/c/*.c", "example.c").replace("out/printer", "out/example")
        self.shell(command + " -Wall -Wextra -Werror")

        printed = self.shell("out/example")
        self.assertEqual(printed, [f"U+{ord(character):X}" for character in characters])
        self.assertEqual(re.findall(r"// (U\+\w+), (.)", example), list(zip(printed, characters)))

    def test_the_label_example_prints_what_its_comment_says(self):
        self.assert_prints(LABEL_EXAMPLE, "닭")

    def test_the_composer_example_prints_what_its_comments_say(self):
        self.assert_prints(COMPOSER_EXAMPLE, "달기")


if __name__ == "__main__":
    unittest.main()
