# hangul
Korean typing for a label printer's C firmware. A *label* keeps up to 64 characters and a cursor, so the firmware only passes it keys and reads back what to show, as Unicode code points. A *composer* keeps just the syllable that's being built, for firmware that has its own text.

| Keys | Finished | Being built |
|-|-|-|
| ㄱ ㅏ ㄴ | | 간 |
| ㄱ ㅏ ㄴ ㅏ | 가 | 나 |
| ㄷ ㅏ ㄹ ㄱ ㅣ | 달 | 기 |
| ㄱ ㅗ ㅏ Backspace | | 고 |
| ㅂ ㅗ ㄱ Double | | 볶 |
| ㅊ ㅣ ㅈ Double | 치 | ㅉ |

Double is for a keypad that has no Shift, and only a label has it. With it, the 26 plain letters type every syllable.

A label is 288 bytes and a composer is four. The library's code is about 19 KB, and it needs no heap or C library. It builds only for 64-bit processors. NOTES.md describes the two-set keypad, each key's rules, and what happens to lone letters.

## Try it
This builds the library, and a printer that's simulated in a UTF-8 terminal:

```sh
stet release hangul.stet --lib c --freestanding -o out/c
cc -O2 -Iout/c hosts/c/*.c out/c/hangul_rt.c out/c/libhangul.a -o out/printer
echo 'aufclqhRdma 1/6' | out/printer     # label: 멸치볶음 1/6
echo 'ㄷㅏㄹㄱㅣ' | out/printer --trace   # shows the display after each key
```

Run `out/printer` by itself to type on it, with your keyboard set to English. It draws the two-set layout. Tab is Double, so ㄱ and Tab make ㄲ. Left, Right, Home, End, Delete and Backspace edit the label, and Ctrl-R reopens the syllable before the cursor. Enter prints, Ctrl-U clears and Ctrl-D quits. The number pad works in either of a terminal's modes, and you can paste a name too.

The simulated keypad has no keys for characters such as ½ and ×, or for decomposed syllables. If it drops any, or a key doesn't fit on the label, the panel shows `Some input was left out.` until Clear. Without the panel, each Print until Clear writes `printer: some input was left out of Print N` to standard error, where N counts every Print from 1. The label is still printed, and the exit status is still 0.

Print keeps the text for the next jar, so a file of names needs a Clear between them, or each is added to the one before. This prints a label for each line of names.txt, by putting Ctrl-U in front of it:

```sh
awk '{ print "\025" $0 }' names.txt | out/printer
```

The printer only prints a line when it ends, so the last line needs its line ending too, which awk adds if it's missing. For awk, the lines have to end in LF or CR LF. A warning's N is then the line's number. Latin letters and tabs are keys here too, so `500g` prints `500ㅎ`.

## Keep a label from C
```c
#include <stdio.h>
#include "hangul.h"

int main(void) {
  hangul_Label label;
  hangul_Label_new(&label);

  for (const uint32_t *key = U"달갈비"; *key; key++) {
    hangul_NothingOrLabelRefusal answer = hangul_Label_press(&label, *key);
    if (answer.kind != hangul_NothingOrLabelRefusal_ok) return 1;  // answer.failed says why.
  }

  // Mend the first syllable.
  hangul_Label_home(&label);
  hangul_Label_right(&label);
  hangul_Label_reopen(&label);
  if (hangul_Label_press(&label, U'ㄱ').kind != hangul_NothingOrLabelRefusal_ok) return 1;

  hangul_Label_finish(&label);
  hangul_CharSlice text = hangul_Label_text(&label);
  printf("U+%X\n", text.data[0]);  // U+B2ED, 닭
}
```

Compile it as above, in place of `hosts/c/*.c`. hosts/c/firmware.c is a whole caller to start from.

| `hangul_Label_…` | What it does |
|-|-|
| `new` | Starts with an empty label. There's nothing to free. |
| `press` | Types a letter at the cursor, or inserts any other character as finished text. It refuses a control character or a number that isn't a character as `bad_key`, and a key that would make 65 characters as `full`. |
| `double` | Swaps the unfinished character's last letter for its partner: ㄱ ㄷ ㅂ ㅅ ㅈ ㅐ ㅔ become ㄲ ㄸ ㅃ ㅆ ㅉ ㅒ ㅖ, so a keypad needs no Shift. With no such letter it changes nothing. It refuses as `full` if the partner would make 65 characters. |
| `backspace` | Undoes the last of the letters that were typed in a row, even if it moved a consonant. With none left, it deletes the character before the cursor. |
| `reopen` | Makes the syllable or lone letter before the cursor unfinished again. |
| `left`, `right`, `home`, `end` | End the syllable, and move the cursor. |
| `delete` | Ends the syllable, and removes the character after the cursor. |
| `finish` | Ends the syllable. For Print, call it and print `text`. |
| `clear` | Empties the label. |
| `text` | Returns all of the characters, including the unfinished one. It points into the label, so read it again after each key. |
| `cursor` | Returns the number of characters before the cursor. |
| `unfinished` | Returns the index of the unfinished character, if there is one. |

Once a label has refused a key as `full`, it's *refusing*: `press` and `double` refuse everything as `full` too, so that the rest of a syllable that didn't fit can't change the one before it. Each of the calls from `backspace` to `clear` in the table ends that, even if it does nothing else. A bad key is still refused as `bad_key`, and neither starts nor ends it.

## Compose a syllable from C
```c
#include <stdio.h>
#include "hangul.h"

int main(void) {
  hangul_Composer composer;
  hangul_Composer_new(&composer);

  const uint32_t keys[] = {U'ㄷ', U'ㅏ', U'ㄹ', U'ㄱ', U'ㅣ'};
  for (int i = 0; i < 5; i++) {
    hangul_UpdateOrRefusal update = hangul_Composer_press(&composer, keys[i]);
    if (update.kind != hangul_UpdateOrRefusal_ok) return 1;  // It wasn't a letter.
    if (update.ok.finished.is_some) printf("U+%X\n", update.ok.finished.value);  // U+B2EC, 달
  }

  // Before you print, collect the syllable that's still being built.
  hangul_CharOrNone last = hangul_Composer_finish(&composer);
  if (last.is_some) printf("U+%X\n", last.value);  // U+AE30, 기
}
```

Here the firmware keeps the finished text, and shows the unfinished syllable after it.

| `hangul_Composer_…` | What it does |
|-|-|
| `new` | Starts with nothing typed. There's nothing to free. |
| `press` | Types a letter, and returns `finished` and `building`. It refuses anything but the keypad's 33 letters. |
| `backspace` | Takes away the last letter, and returns `building`. If `took_letter` is false, delete the last character of your own text, if it has one. |
| `finish` | Ends the syllable and returns it. Call it before you print, or add a space or a digit. |
| `building` | Returns the unfinished syllable, for redrawing the display. |

## Limits
- The first letter of a 65th syllable can change the 64th, since a letter that joins the unfinished block still fits until a key is refused. If the 64th is 치, typing 전 makes it 칮 before ㅓ and ㄴ are refused. One Backspace takes it back.
- Clear takes the panel's warning away, even if it's pasted straight after the Print. So give a list of names through a pipe, where the warnings stay.
- The simulated printer takes CR, LF and CR LF as one Print each. But some terminals paste CR LF as CR CR, which can't be told from two Enters, and so prints two labels. So does a CR LF that reaches a terminal before the printer has started, if the terminal has already made it into LF LF.

## What's proved
These hold for every key, whatever was typed before. A *block* is one syllable, or a letter that stands alone. The *run* is the letters that were just typed in a row, and its last block is the unfinished one.

Of a label:

- A letter is added once to the end of the run, and changes nothing outside it. It joins the unfinished block if the two make one block, and otherwise begins a new one. A vowel after a final consonant takes just the last consonant with it, so 닭 and ㅣ make 달기.
- Any other character that's accepted goes in as it is, and ends the run.
- `press` refuses only a bad key, one that would make 65 characters, or any key while the label is refusing. It always refuses those, and says `bad_key` for the first kind and `full` for the others.
- Once a key or a `double` is refused as full, no number of keys and Doubles after it changes the text, the cursor or the run.
- Only a refusal as full starts the refusing, and only a label with 64 characters can be refusing. `backspace`, `reopen`, `delete`, the cursor keys, `finish` and `clear` always end it.
- `double` swaps just the run's last letter for its partner, such as ㄱ for ㄲ, and changes nothing outside the run. With no run, or a last letter that has no partner, it changes nothing.
- The partner stays in its block if it fits there, as in 볶. Otherwise it stands alone after it, as in 치ㅉ, and `double` is refused only if that would make 65 characters, or the label is refusing.
- Wherever ㄲ ㄸ ㅃ ㅆ ㅉ ㅒ or ㅖ would be accepted, its plain letter and then `double` are too, and leave the label in exactly the same state. If there's no room for the partner, those two keys can still change the unfinished block (see Limits).
- If a letter is accepted, `backspace` then leaves the label in exactly the state that it had before the letter.
- `backspace` takes just the run's last letter, or with no run, the whole character before the cursor.
- `reopen` makes a run of just the character before the cursor, if the keypad can type it and nothing is unfinished. Otherwise it leaves the text, the cursor and the run as they were.
- `finish` ends the run, and leaves the text and the cursor as they were. The cursor keys, `delete` and `clear` do just what the label's table above says.
- `press`, `double`, `backspace` and `reopen` never change the text after the cursor. A bad key changes nothing, and one that's refused as full leaves the text, the cursor and the run as they were.
- No call panics or runs forever.

Of a composer:

- `press` accepts exactly the 33 letters. A key that's refused leaves the syllable as it was.
- No letter is lost, repeated or reordered: what `press` returns spells the old syllable and then the new letter.
- A vowel after a final consonant takes just the last consonant with it. Any other letter joins the unfinished block if the two make one block, and otherwise that block is finished as it stood.
- `backspace` takes just the last letter of an unfinished syllable, and says when there was none.
- `finish` returns exactly the syllable that was last reported, and leaves nothing behind.
- Only Hangul comes out: a whole syllable, or a lone consonant or vowel.
- Typing the keys of any syllable, after anything at all, builds that syllable and finishes just what was shown before it.
- If a letter finished nothing, one `backspace` brings back exactly what was shown before it.
- No call panics or runs forever.

The claims are on the exports in label.stet and hangul.stet, and those about several keys in a row are in proved.stet. They rely on spelling.stet to say which keys type each character and which letters are partners. That it has those right is only tested.

The proofs are about the Stet source, and stop at the exports. They don't cover the compiler, the C that it generates, or what the firmware does with the answers.

They all assume a label or a composer that `new` made, that nothing else has written over, and that gets one call at a time, counting calls from interrupts. Nothing checks that, and damaged memory can give wrong characters or crash. hangul.h says how much stack each call needs.

## What's only tested
`stet test --scripts` runs all of these. It needs `python3`, `size`, and a `cc` that has the address and undefined-behavior sanitizers.

- **That the proofs' spellings are really Korean's.** Every key is tried in each of a composer's 11,213 states against a separate model, generated keys are tried on a label against another, and all 11,172 syllables are typed and reopened on a label from C, spelled by their names in Unicode's database.
- **That the 26 plain letters and Double type every syllable.** All 11,172 are typed that way on an empty label, after each kind of block and in a label's last place.
- **All of the C in hosts/c/,** so also that the display shows the text and the cursor, that Print puts just that text on the label, that a warning comes exactly when input was left out, and that each line ending is one Print. test/hosts.sh types on the printer through a pipe and a terminal, and after each key compares the display and any label or warning with hosts/c/model.py. It also feeds it random bytes, input that has no key, and line endings under each of a terminal's translations, and then does it all again under the sanitizers. Other tests stop the printer with signals, failed reads and writes and a lack of memory, and check what it says and that the terminal is restored. The terminal's bytes are compared, and the cursor's place is checked on a model of an 80 by 24 screen, but not on a real one.
- **The sizes of the state and the code, and doing without a heap or a C library.** test/bare.sh links and runs a caller that has neither, and allows the library 20 KB. It's skipped unless the machine is x86-64 Linux.
- **This page's commands, its first table and its C examples.** test/readme.py runs them as they're written here.
