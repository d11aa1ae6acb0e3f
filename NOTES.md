# Notes

## Open questions about the spec
None.

## Rules that must always hold
1. Every letter that the label accepts shows up once, at the cursor, in the order that I pressed it. If I double it, its partner shows up in its place.
2. Each letter lands in the block where I expect it. Compound vowels and paired finals form as I go, and a vowel after a final takes only its last consonant: 닭 and ㅣ make 달기.
3. Backspace in an unfinished syllable takes away just its last letter.
4. If a label accepts a letter and I then press Backspace, everything goes on as though I'd never pressed it.
5. Typing, Double, Backspace and Reopen never change the text after the cursor, and a key that's refused changes nothing, except that the label remembers if it was refused as full.
6. Print puts exactly what's on the screen onto the label, wherever the cursor is, and even midway through a syllable.
7. No key, in any order, makes the library crash the printer.
8. I can type every one of the 11,172 syllables on a label with the 26 plain letters and Double.
9. If any of my input was left out, the simulated printer warns me by the time that label is printed, and otherwise it never warns me.
10. Once a key doesn't fit, no more typing changes my label until I edit, print or clear it.

## Editing a label
- Typing inserts at the cursor, and the unfinished syllable is just before it.
- Left and Right move by one character, Home and End go to the ends, and Delete removes the character after the cursor. Each first ends the unfinished syllable as it stands, and does only that if it can go no further.
- Print ends the syllable, and leaves the text and the cursor in place for the next jar. Clear empties everything.
- A *run* is the letters typed in a row, with only Backspaces and Doubles among them. Any other key ends it, unless that key is refused, or is a Reopen with nothing to reopen. Text outside the run never joins with what's typed.
- Backspace takes away the run's last letter and brings back what was there before it, so 닭, ㅣ and Backspace leave 닭, unfinished. With no letters of a run left, it deletes the whole character before the cursor, if there is one.
- Double swaps the unfinished character's last letter for its partner: ㄱ for ㄲ, ㄷ for ㄸ, ㅂ for ㅃ, ㅅ for ㅆ, ㅈ for ㅉ, ㅐ for ㅒ and ㅔ for ㅖ. The partner lands where it would have if it had been typed instead, so 복 becomes 볶 and 칮 becomes 치ㅉ. It's one letter of the run, so one Backspace removes it.
- Double works on whichever letter is last, also after Backspace or Reopen. It changes nothing if nothing is unfinished, or if the last letter isn't one of those seven, so a second Double does nothing.
- Reopen makes the character before the cursor unfinished again, as a new run of just its letters. It works on any syllable or lone letter that the keypad can type, so on ㅘ but not on ㄳ. On anything else, at the label's start, or while a syllable is unfinished, it leaves the text and the run as they are.
- Any character but the 33 letters goes in as finished text, even a whole syllable. A control character (U+0000 to U+001F, or U+007F to U+009F), a surrogate or a number above U+10FFFF is refused as a bad key, even when the label is full.
- A label holds 64 characters, counting the unfinished one. A key that would make 65 is refused as full, but a letter that joins the unfinished block still fits. A character is one code point, so a combining mark counts as one.
- A Double whose partner would be a 65th character is refused as full, and the plain letter stays. If the 64th character is 칮, it stays 칮, and one Backspace makes it 치.
- Once a label has refused a key as full, it refuses every letter, other character and Double as full too, even a Double with nothing to swap. Backspace, Delete, Left, Right, Home, End, Reopen, Print and Clear each end the refusing, even if they do nothing else. A bad key is still refused as a bad key, and neither starts nor ends it.

## Other rules
- The keypad has the standard two-set (두벌식) letters: 19 consonants, with ㄲ ㄸ ㅃ ㅆ ㅉ as keys of their own, and 14 vowels, with ㅐ ㅒ ㅔ ㅖ as keys of their own.
- A letter that can't form a block stands alone, as a compatibility jamo (U+3131 to U+3163), so ㅋㅋ and ㅠㅠ can be typed.
- Two lone vowels join if they make a compound (ㅗ and ㅏ make ㅘ). Two lone consonants never join, so ㄱ, ㅅ and ㅏ make ㄱ사.
- A consonant that's typed after a lone vowel begins a new block: ㅏ and ㄱ don't make 가.
- Pressing a consonant twice doesn't double it, or 먹고 couldn't be typed. A doubled consonant is one letter, so it moves whole (볶 and ㅏ make 보까), and one Backspace removes it.
- A composer, unlike a label, has no Double, and never takes back finished text: 닭, ㅣ and Backspace leave 달ㄱ.
- The sample firmware prints nothing if the display is empty.
- The simulated keypad has the letters, whole syllables, digits, ASCII's punctuation and the space. Ctrl-R is Reopen. Tab is Double, also through a pipe or in pasted text, and the panel's legend says so. Input that has no key types nothing, doesn't count as a key, and has no line in the trace.
- Input is *left out* if it's a key that's refused as full, or a character or a stray byte beyond ASCII that has no key. Byte order marks (U+FEFF, wherever it comes), ASCII's control characters and escape sequences don't count. A character that's cut short counts once the next byte shows that it was.
- From then until Clear, the panel shows `Some input was left out.` Without the panel, every Print until Clear writes `printer: some input was left out of Print N` to standard error, before its label, and even if the display is empty. N counts every Print from 1. The label and the exit status stay the same, even if the warning can't be written.
- The trace shows the cursor as `|`, only when text follows it, and writes a line `full` before the display line when a key doesn't fit. The panel says so until the next key, and shows the cursor in its true place on an 80 by 24 terminal, where a long label takes two rows.
- The simulated printer writes each label at once, and stops with a message if it can't. On a terminal it takes each key as it's pressed, with or without the panel, and echoes keys only if its output goes elsewhere.
- CR, LF and CR LF are each one Print, on a terminal or through a pipe. CR prints at once, and an LF belongs to it if that's the very next byte, however late.
- The number pad works in a terminal's application mode too: Escape `O` and then `j` to `y` type `*+,-./0123456789` in that order, and Escape `O` `M` is Print.
- The terminal's Left, Right, Home, End and Delete work in their usual forms, also through a pipe. They're ignored if they're sent with Shift, Ctrl or Alt in their code, as are the other arrows and function keys. `[` or `O` just after Escape is taken to begin one of those. On a terminal, a pause of 0.1 s ends it, and whatever comes later is typed, even the rest of an arrow that a slow link held up.
