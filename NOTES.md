# Notes

## Rules that must always hold
A *run* is the letters that I type in a row, with only Backspaces and Doubles among them. Any other key ends it, unless that key is refused, or is a Reopen with nothing to reopen.

1. Every letter that the label accepts shows up once, at the cursor, in the order that I pressed it. If I double it, its partner shows up in its place.
2. Each letter lands in the block where I expect it, and never joins text outside the run. Compound vowels and paired finals form as I go, and a vowel after a final takes only its last consonant: 닭 and ㅣ make 달기.
3. Backspace in an unfinished syllable takes away just its last letter. If a label accepts a letter and I then press Backspace, everything goes on as though I'd never pressed it, so 닭, ㅣ and Backspace leave 닭, unfinished.
4. Typing, Double, Backspace and Reopen never change the text after the cursor.
5. A key that's refused changes nothing, with one exception: once a key doesn't fit, no more typing changes my label until I edit, print or clear it.
6. Print puts exactly what's on the screen onto the label, wherever the cursor is, and even midway through a syllable.
7. No key, in any order, makes the library crash the printer.
8. I can type every one of the 11,172 syllables on a label with the 26 plain letters and Double.
9. If any of my input was left out, the simulated printer warns me by the time that label is printed, and otherwise it never warns me.

## Other rules of typing
- The keypad has the standard two-set (두벌식) letters: 19 consonants, with ㄲ ㄸ ㅃ ㅆ ㅉ as keys of their own, and 14 vowels, with ㅐ ㅒ ㅔ ㅖ as keys of their own. On a label, even a whole syllable is just another character, and goes in as finished text.
- The control characters that a label refuses are U+0000 to U+001F and U+007F to U+009F. The numbers that aren't characters are the surrogates and those above U+10FFFF.
- A letter that can't form a block stands alone, as a compatibility jamo (U+3131 to U+3163), so ㅋㅋ and ㅠㅠ can be typed. A consonant after a lone vowel begins a new block, so ㅏ and ㄱ don't make 가.
- Two lone vowels join if they make a compound (ㅗ and ㅏ make ㅘ). Two lone consonants never join, so ㄱ, ㅅ and ㅏ make ㄱ사, and Reopen works on ㅘ but not on ㄳ.
- Pressing a consonant twice doesn't double it, or 먹고 couldn't be typed. ㄲ and the other partners are each one letter, whether their own key or Double made them, so they move whole (볶 and ㅏ make 보까), and one Backspace removes them.
- Double works on whichever letter is last, also after Backspace or Reopen. A partner has no partner of its own, so a second Double does nothing.

## Other rules of the simulated printer
- It prints nothing if the display is empty.
- Its keypad has the letters, whole syllables, digits, ASCII's punctuation and the space. Input that has no key types nothing, doesn't count as a key, and has no line in the trace.
- Input is *left out* if it's a key that's refused as full, or a character or a stray byte beyond ASCII that has no key. Byte order marks (U+FEFF, wherever it comes), ASCII's control characters and escape sequences don't count. A character that's cut short counts once the next byte shows that it was.
- From then until Clear, the panel shows its warning. Without the panel, every Print until Clear writes its warning before its label, even if the display is empty, and N counts every Print from 1. A warning never stops a label or changes the exit status, even if it can't be written.
- When a key doesn't fit, the trace has a line `full` before the display's line, and the panel says that the label is full until the next key.
- The trace shows the cursor as `|`, only when text follows it. The panel shows the cursor in its true place on an 80 by 24 terminal, where a long label takes two rows, and its legend says that Tab is Double.
- It writes each label at once, and stops with a message if it can't. On a terminal it takes each key as it's pressed, with or without the panel, and echoes keys only if its output goes elsewhere.
- Ctrl-C quits as Ctrl-D does, with status 0, also through a pipe. Given any arguments but one `--trace`, it writes its usage to standard error and exits with status 2.
- On a terminal or through a pipe, CR prints at once, and an LF belongs to it if that's the very next byte, however late.
- The number pad works in either of a terminal's modes. In application mode, Escape `O` and then `j` to `y` type `*+,-./0123456789` in that order, and Escape `O` `M` is Print.
- The terminal's Left, Right, Home, End and Delete work in their usual forms, also through a pipe. They're ignored if they're sent with Shift, Ctrl or Alt in their code, as are the other arrows and function keys. `[` or `O` just after Escape is taken to begin one of those. On a terminal, a pause of 0.1 s ends it, and whatever comes later is typed, even the rest of an arrow that a slow link held up.
