# hangul
Korean typing for a label printer's C firmware. Pass it one letter or backspace at a time, and it gives back any finished text and the syllable that's still being built, as Unicode code points.

| Keys | Finished | Being built |
|-|-|-|
| ㄱ ㅏ ㄴ | | 간 |
| ㄱ ㅏ ㄴ ㅏ | 가 | 나 |
| ㄷ ㅏ ㄹ ㄱ ㅣ | 달 | 기 |
| ㄱ ㅗ ㅏ Backspace | | 고 |

A label is 280 bytes and a composer is four. The library's code is about 19 KB, and it needs no heap or C library. It builds only for 64-bit processors. NOTES.md says which keypad it assumes, and what happens to lone letters.

## Try it
This builds the library, and a printer that's simulated in a UTF-8 terminal:

```sh
stet release hangul.stet --lib c --freestanding -o out/c
cc -O2 -Iout/c hosts/c/*.c out/c/hangul_rt.c out/c/libhangul.a -o out/printer
echo 'aufclqhRdma 1/6' | out/printer     # label: 멸치볶음 1/6
echo 'ㄷㅏㄹㄱㅣ' | out/printer --trace   # shows the display after each key
```

Run `out/printer` by itself to type on it, with your keyboard set to English. It draws the two-set layout. Enter prints, Ctrl-U clears and Ctrl-D quits.

## Call it from C
```c
#include <stdio.h>
#include "hangul.h"

int main(void) {
  hangul_Composer composer;
  hangul_Composer_new(&composer);

  const uint32_t keys[] = {U'ㄷ', U'ㅏ', U'ㄹ', U'ㄱ', U'ㅣ'};
  for (int i = 0; i < 5; i++) {
    hangul_UpdateOrRefusal update = hangul_Composer_press(&composer, keys[i]);
    if (update.kind != hangul_UpdateOrRefusal_ok) return 1;  // It wasn't a letter.
    if (update.ok.finished.is_some) printf("U+%X\n", update.ok.finished.value);  // U+B2EC, 달
  }

  // Before you print, collect the syllable that's still being built.
  hangul_CharOrNone last = hangul_Composer_finish(&composer);
  if (last.is_some) printf("U+%X\n", last.value);  // U+AE30, 기
}
```

Compile it as above, in place of `hosts/c/*.c`. The firmware keeps the finished text, and shows the unfinished syllable after it. hosts/c/firmware.c is a whole caller to start from.

| `hangul_Composer_…` | What it does |
|-|-|
| `new` | Starts with nothing typed. There's nothing to free. |
| `press` | Types a letter, and returns `finished` and `building`. It refuses anything but the keypad's 33 letters. |
| `backspace` | Takes away the last letter, and returns `building`. If `took_letter` is false, delete the last character of your own text, if it has one. |
| `finish` | Ends the syllable and returns it. Call it before you print, or add a space or a digit. |
| `building` | Returns the unfinished syllable, for redrawing the display. |

## What's proved
These hold for every key, whatever was typed before. They're stated on the exports in hangul.stet, in terms of spelling.stet, which says which keys type each character.

- `press` accepts exactly the 33 letters. A key that's refused leaves the syllable as it was.
- No letter is lost, repeated or reordered: what `press` returns spells the old syllable and then the new letter.
- A vowel after a final takes just its last consonant. Any other letter joins the block if some block is typed that way, and otherwise the block is finished as it stood.
- `backspace` takes just the last letter of an unfinished syllable, and says when there was none.
- `finish` returns exactly the syllable that was last reported, and leaves nothing behind.
- Only Hangul comes out: a whole syllable, or a lone consonant or vowel.
- No call panics or runs forever.

Two more, in proved.stet, are about several keys:

- Typing the keys of any syllable, after anything at all, builds that syllable and finishes just what was shown before it.
- If a letter finished nothing, one `backspace` brings back exactly what was shown before it.

The proofs are about the Stet source, and stop at the exports. They don't cover the compiler, the C that it generates, or what the firmware does with the answers.

They all assume a composer that `new` made, that nothing else has written over, and that gets one call at a time, counting calls from interrupts. Nothing checks that, and a damaged composer can give wrong characters or crash. hangul.h says how much stack each call needs.

## What's only tested
`stet test --scripts` runs all of these. It needs `python3`, `size`, and a `cc` that has the address and undefined-behavior sanitizers.

- **That the proofs' spellings are really Korean's.** Every key is tried in each of the 11,213 states against a separate model, and all 11,172 syllables are typed from C, spelled by their names in Unicode's database.
- **All of the C in hosts/c/,** so also that the display keeps every letter and that the label matches it. test/hosts.sh types on the printer through a pipe and a terminal, and after each key compares the display and any label with hosts/c/model.py. It also feeds it random bytes and input that has no key, and then does it all again under the sanitizers. Other tests stop the printer with signals, failed reads and writes and a lack of memory, and check what it says and that the terminal is restored. The terminal's bytes are compared, and not how a screen draws them.
- **The four bytes, the code's size, and doing without a heap or a C library.** test/bare.sh links and runs a caller that has neither, and allows the library 20 KB. It's skipped unless the machine is x86-64 Linux.
- **This page's commands, its first table and its C example.** test/readme.py runs them as they're written here.
