# Reviews

## 2027-01-06, at d892698 (the Double key)
**No bug found.**

### For the owner to decide
Each of these follows README.md or NOTES.md as they stand, but could put wrong text on a jar.

1. **On a full label, a Double that was meant for a refused letter changes the letter before it.** Type 63 characters, then ㄱ ㅜ ㄱ for 국, and then 떡 as ㄷ Double ㅓ ㄱ. The ㄷ is refused, so Double swaps 국's last ㄱ, and Print prints 굮. With ㄸ's own key, it prints 국. That Double also takes "The label is full." off the panel, and one Backspace doesn't undo it, since that leaves 구. README.md now gives this as a limit, beside the letters that join the last block, as when 치 and 전 print 칮, or 고 and 빠 print 과. Should a Double straight after a refused key be refused too?
2. **The simulated printer drops pasted or piped characters that it has no key for, and says nothing.** `배추·무 ₩5,000 1½ 5℃ 3×4` prints `배추무 5,000 1 5 34`. `김치 1/6` prints ` 1/6` if its syllables are decomposed (NFD), and loses its name in EUC-KR too. Latin letters are keys, so `김치 500g` prints `김치 500ㅎ`. The library itself takes any of those characters as finished text. Should the printer take them, or say that it dropped them?
3. **A file of names prints each one after all those before it.** README.md mentions `out/printer < names.txt`, but Print keeps the text, so the lines `김치` and `깍두기` print `김치` and then `김치깍두기`, unless each line begins with Ctrl-U. Once the label is full, later names are lost with no warning, and a last line with no newline isn't printed. Is a plain list meant to work?
4. **A tab between columns is Double.** `ㄱㅜㄱ`, a tab and `3000` print `굮3000`. After the whole syllable `국` it does nothing, and they print `국3000`.
5. **The library builds only for 64-bit processors,** as README.md says, and Stet has no target for a microcontroller. Does the real printer have such a processor? There was none to try here.

### What was tried
- **The released C library, against a new model** that lays out the whole run again at each key: 3.6 million label keys of every kind, 795,000 of them refused as full, and a million composer keys. The text, the cursor, the unfinished character and each answer always agreed.
- **Every syllable and lone letter,** typed with the plain letters and Double on an empty label and as the 64th character with text after the cursor, and then reopened, doubled and taken apart.
- **Every key number up to 0x220000,** and a sample of the rest up to 2^32. Also a label that's begun in dirty memory, one that's copied in the middle of a run, and a caller in C++.
- **The printer through a pipe:** CR LF, a byte order mark, a character cut short, escape sequences, its own output, unreadable input, a full disk and closed files. Three million labels took 2.6 s.
- **The panel in tmux at 80 by 24:** the ticket's cases 1 and 7, printing twice, keys that it doesn't have, and a full label with the cursor at the row's break.
- **README.md's "What's proved",** read against the claims. Each sentence holds.
