# Reviews

## 2027-01-06, at d892698 (the Double key)
**No bug found.**

### For the owner to decide
Each of these follows README.md or NOTES.md as they stand, but could put wrong text on a jar.

1. **On a full label, a Double that was meant for a refused letter changes the letter before it.** Type 63 characters, then ㄱ ㅜ ㄱ for 국, and then 떡 as ㄷ Double ㅓ ㄱ. The ㄷ is refused, so Double swaps 국's last ㄱ, and Print prints 굮. With ㄸ's own key, it prints 국. That Double also takes "The label is full." off the panel, and one Backspace doesn't undo it, since that leaves 구. README.md now gives this as a limit, beside the letters that join the last block, as when 치 and 전 print 칮, or 고 and 빠 print 과. Should a Double straight after a refused key be refused too?
2. **The simulated printer drops pasted or piped characters that it has no key for, and says nothing.** `배추·무 ₩5,000 1½ 5℃ 3×4` prints `배추무 5,000 1 5 34`. `김치 1/6` prints ` 1/6` if its syllables are decomposed (NFD), and loses its name in EUC-KR too. Latin letters are keys, so `김치 500g` prints `김치 500ㅎ`. The library itself takes any of those characters as finished text. Should the printer take them, or say that it dropped them?
3. **A file of names prints each one after all those before it.** README.md mentions `out/printer < names.txt`, but Print keeps the text, so the lines `김치` and `깍두기` print `김치` and then `김치깍두기`, unless each line begins with Ctrl-U. Once the label is full, later names are lost with no warning, and a last line with no newline isn't printed. Is a plain list meant to work?
4. **A tab between columns is Double.** `ㄱㅜㄱ`, a tab and `3000` print `굮3000`. After the whole syllable `국` it does nothing, and they print `국3000`.
5. **The library builds only for 64-bit processors,** as README.md says, and Stet has no target for a microcontroller. Does the real printer have such a processor? There was none to try here.

### What was tried
- **The released C library, against a new model** that lays out the whole run again at each key: 3.6 million label keys of every kind, 795,000 of them refused as full, and a million composer keys. The text, the cursor, the unfinished character and each answer always agreed.
- **Every syllable and lone letter,** typed with the plain letters and Double on an empty label and as the 64th character with text after the cursor, and then reopened, doubled and taken apart.
- **Every key number up to 0x220000,** and a sample of the rest up to 2^32. Also a label that's begun in dirty memory, one that's copied in the middle of a run, and a caller in C++.
- **The printer through a pipe:** CR LF, a byte order mark, a character cut short, escape sequences, its own output, unreadable input, a full disk and closed files. Three million labels took 2.6 s.
- **The panel in tmux at 80 by 24:** the ticket's cases 1 and 7, printing twice, keys that it doesn't have, and a full label with the cursor at the row's break.
- **README.md's "What's proved",** read against the claims. Each sentence holds.

## 2027-01-06, at 2350a58 (a second look: firmware's conditions, and odd terminals)
**No bug found.**

### For the owner to decide
These are in addition to the five above, which still stand.

1. **A pasted line that's too long is printed cut short, and the panel is left with no warning.** Paste 60 syllables, ` 12000` and a newline. The label ends in ` 120`, and the newline, as the next key, takes "The label is full." away at once. Without the newline the notice stays. NOTES.md allows this, but README.md's Limits gives the panel as a place that tells you. Should the notice outlast Print?
2. **Firmware that reads the label from an interrupt can see text that was never typed.** While `press` turns `김치 2500` into `김치 12500`, a handler that calls `text` sees `김치 2550`, `김치 2250` and `김치 1250`. README.md asks for one call at a time, but only at the end of "What's proved". Does the real printer redraw or print from an interrupt? If so, it needs its own copy of the text.
3. **A label that's restored from bad memory stops the printer.** If its bytes are all 0xFF, as in erased flash, `text` gives a size of 2^64 - 1 and `press` traps. README.md names this gap too. Will the firmware keep a label while the power is off? If so, it's safer to save the text and press it in again, with `finish` after each character.
4. **On some terminals Print comes twice, or not at all.** `김치` with a CR LF, pasted in tmux, prints two labels. Enter does nothing after `stty -icrnl`. The number pad's digits and Enter do nothing if a program left the terminal in its application mode (`tput smkx`). Through a pipe, lines that end in a lone CR print nothing.
5. **Caps Lock acts as Shift on the simulated keypad,** so 김치's keys, as `RLACL`, print `낌치`. A terminal sends the same bytes for both. Should the legend warn of it?

### What was tried
- **Both versions of the released x86-64 code.** The library chooses one at startup, and firmware that runs no constructors gets the one for older processors. A million mixed keys on a label and a composer gave the same answers in each.
- **The same keys in firmware's conditions:** with the state against unmapped pages on either side, and in four threads with a label each. They used 312 bytes of stack, counting the caller's, which is within what hangul.h says. The first 5,000 also agreed with an interrupt after every instruction that wrote just below the stack pointer.
- **Other builds.** The releases for arm64 Linux and macOS need nothing from a C library, though they couldn't be run here. Stet builds no library for RISC-V. The printer works as C99 to C2x, static, with LTO, and with short enums or unsigned chars. With `-fshort-wchar` its keypad drops lone letters that are sent as UTF-8. out/c/hangul_try.c doesn't link, so name the files as README.md does, and not as `out/c/*.c`.
- **The ticket:** all eight cases, key by key. 500,000 keys without Double gave the same trace as the printer from before the ticket (9d7af00).
- **Every key of 41 terminfo entries,** through a pipe. The xterm, tmux, screen, rxvt and Linux families work. VT52's keys type letters, and Mach's, Sun's and cons25's consoles have a few keys that are misread or ignored.
- **The panel in tmux:** at 40 columns and at 10 rows, and with Ctrl-Z, Ctrl-S and other control keys. If another process stops it, it no longer takes keys one at a time after `fg`.
- **Text that looks like something else.** In the trace, a typed `[가]` or `1|2` can't be told from an unfinished 가 or a cursor. The printer drops a piped ㅘ, though it can print one. The library accepts invisible characters such as U+200B, U+2028 and U+202E, as NOTES.md says.
