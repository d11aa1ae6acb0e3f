# Notes

## Open questions about the spec
- **Which keypad is it?** We assume the standard two-set (두벌식) letters: 19 consonants, with ㄲ ㄸ ㅃ ㅆ ㅉ as keys of their own, and 14 vowels, with ㅐ ㅒ ㅔ ㅖ as keys of their own. A phone-style keypad would have to turn its strokes into those letters first.
- **Does Backspace move a consonant back?** We assume not, as on a PC. 닭 and ㅣ make 달기, and Backspace then leaves 달ㄱ, since 달 has already gone to the firmware as finished text. So one stray ㅣ and a Backspace turn 닭갈비 into 달ㄱ갈비. To get 닭 back, the library would have to be able to take back text that it has finished.
- **Which processor does the printer have?** Stet builds only for 64-bit ones, so the library can't yet run on a 32-bit microcontroller.
- **How long can a label be?** We assume there's no limit. The sample firmware's text grows until memory runs out, and then it stops and says so. A real printer would refuse keys at the label's edge.
- **Should the simulated keypad take whole syllables?** We assume not, since a real keypad sends letters. They're ignored without a warning, so pasting `김치 1/6`, or typing it with the computer's keyboard set to Korean, leaves only ` 1/6`. It could split them into letters instead.

## Rules that must always hold
1. Every letter that I press shows up once, in the order that I pressed it.
2. Each letter lands in the block where I expect it. Compound vowels and paired finals form as I go, and a vowel after a final takes only its last consonant: 닭 and ㅣ make 달기.
3. Backspace in an unfinished syllable takes away just the last letter that I pressed.
4. Print puts exactly what's on the screen onto the label, even midway through a syllable.
5. No key, in any order, makes the library crash the printer.

## Other rules
- A letter that can't form a block stands alone, as a compatibility jamo (U+3131 to U+3163), so ㅋㅋ and ㅠㅠ can be typed.
- Two lone vowels join if they make a compound (ㅗ and ㅏ make ㅘ). Two lone consonants never join, so ㄱ, ㅅ and ㅏ make ㄱ사.
- A consonant that's typed after a lone vowel begins a new block: ㅏ and ㄱ don't make 가.
- Pressing a consonant twice doesn't double it, or 먹고 couldn't be typed. A doubled consonant is one letter, so it moves whole (볶 and ㅏ make 보까), and one Backspace removes it.
- Finished text is never reopened. Backspace deletes it a whole character at a time, and a vowel takes no consonant from it.
- In the sample firmware, Print ends the syllable and leaves the text on the display for the next jar. It prints nothing if the display is empty. A space, a digit or a punctuation mark ends the syllable too, and input that has no key is ignored.
- The simulated printer writes each label at once, and stops with a message if it can't. On a terminal it takes each key as it's pressed, with or without the panel, and echoes keys only if its output goes elsewhere.
- The simulated keypad ignores arrows and function keys. `[` or `O` just after Escape is taken to begin one of those. On a terminal, a pause of 0.1 s ends it, and whatever comes later is typed, even the rest of an arrow that a slow link held up.
