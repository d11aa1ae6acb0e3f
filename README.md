# hangul
This library lets a shopkeeper type Korean on a label printer's keypad. The printer's C firmware passes it one key at a time, and it puts the letters together into Hangul syllables, which it gives back as Unicode code points. It comes with a simulated printer that you can try in a terminal.

These examples show how the letters become syllables:

| Keys | Finished | Being built |
|-|-|-|
| ㄱ ㅏ ㄴ | | 간 |
| ㄱ ㅏ ㄴ ㅏ | 가 | 나 |
| ㄷ ㅏ ㄹ ㄱ ㅣ | 달 | 기 |
| ㄱ ㅗ ㅏ Backspace | | 고 |
| ㅂ ㅗ ㄱ Double | | 볶 |
| ㅊ ㅣ ㅈ Double | 치 | ㅉ |

The Double key is for a keypad that has no Shift. With it, the 26 plain letters type every syllable.

## Try it
Run these commands in this folder, in a UTF-8 terminal. You need `stet` and a C compiler. The first two build the library and the simulated printer, and the last two type a label on it.

```sh
stet release hangul.stet --lib c --freestanding -o out/c
cc -O2 -Iout/c hosts/c/*.c out/c/hangul_rt.c out/c/libhangul.a -o out/printer
echo 'aufclqhRdma 1/6' | out/printer     # label: 멸치볶음 1/6
echo 'ㄷㅏㄹㄱㅣ' | out/printer --trace   # shows the display after each key
```

To type for yourself, set your keyboard to English and run `out/printer`. It draws a panel that shows the standard two-set layout and your label. Enter prints, Ctrl-U clears and Ctrl-D quits. Tab is Double, so ㄱ and Tab make ㄲ. Left, Right, Home, End, Delete and Backspace edit the label, and Ctrl-R reopens the syllable before the cursor. You can also paste a name.

## Print a list of names
Print keeps the text for the next jar, so a list needs a Clear before each name. Put one name on each line of names.txt, and this command prints a label for each, with Ctrl-U in front of it:

```sh
awk '{ print "\025" $0 }' names.txt | out/printer
```

If a name doesn't fit, or has a character that the keypad can't type, the printer leaves that part out, and still prints the label. It also writes `printer: some input was left out of Print N` to standard error, and here N is the name's line number.

## Keep a label from C
A *label* keeps up to 64 characters and a cursor, so your firmware only passes it keys and reads back what to show. It takes 288 bytes. The library's code is about 19 KB, and it needs no heap or C library.

```c
#include <stdio.h>
#include "hangul.h"

int main(void) {
  hangul_Label label;
  hangul_Label_new(&label);

  for (const uint32_t *key = U"달갈비"; *key; key++) {
    hangul_NothingOrLabelRefusal answer = hangul_Label_press(&label, *key);
    if (answer.kind != hangul_NothingOrLabelRefusal_ok) return 1;  // answer.failed says why.
  }

  // Mend the first syllable.
  hangul_Label_home(&label);
  hangul_Label_right(&label);
  hangul_Label_reopen(&label);
  if (hangul_Label_press(&label, U'ㄱ').kind != hangul_NothingOrLabelRefusal_ok) return 1;

  hangul_Label_finish(&label);
  hangul_CharSlice text = hangul_Label_text(&label);
  printf("U+%X\n", text.data[0]);  // U+B2ED, 닭
}
```

To compile this example, name its file in place of `hosts/c/*.c` in the `cc` command above. For a whole caller to start from, see hosts/c/firmware.c.

| `hangul_Label_…` | What it does |
|-|-|
| `new` | Starts with an empty label. There's nothing to free. |
| `press` | Types a letter at the cursor, or inserts any other character as finished text. It refuses a control character or a number that isn't a character as `bad_key`, and a key that would make 65 characters as `full`. |
| `double` | Swaps the unfinished character's last letter for its partner: ㄱ ㄷ ㅂ ㅅ ㅈ ㅐ ㅔ become ㄲ ㄸ ㅃ ㅆ ㅉ ㅒ ㅖ, so a keypad needs no Shift. With no such letter it changes nothing. It refuses as `full` if the partner would make 65 characters. |
| `backspace` | Undoes the last of the letters that were typed in a row, even if it moved a consonant. With none left, it deletes the character before the cursor. |
| `reopen` | Makes the syllable or lone letter before the cursor unfinished again. |
| `left`, `right` | End the syllable, and move the cursor by one character if they can. |
| `home`, `end` | End the syllable, and move the cursor to the label's start or end. |
| `delete` | Ends the syllable, and removes the character after the cursor, if there is one. |
| `finish` | Ends the syllable. For Print, call it and print `text`. |
| `clear` | Empties the label. |
| `text` | Returns all of the characters, including the unfinished one. It points into the label, so read it again after each key. |
| `cursor` | Returns the number of characters before the cursor. |
| `unfinished` | Returns the index of the unfinished character, if there is one. It's just before the cursor. |

Once a label has refused a key as `full`, it's *refusing*: `press` and `double` refuse everything as `full` too, so that the rest of a syllable that didn't fit can't change the one before it. Each of the calls from `backspace` to `clear` in the table ends that, even if it does nothing else. A bad key is still refused as `bad_key`, and neither starts nor ends it.

## Compose a syllable from C
If your firmware keeps its own text, use a *composer*, which takes four bytes. It keeps just the syllable that's being built, and you show that after your finished text.

```c
#include <stdio.h>
#include "hangul.h"

int main(void) {
  hangul_Composer composer;
  hangul_Composer_new(&composer);

  const uint32_t keys[] = {U'ㄷ', U'ㅏ', U'ㄹ', U'ㄱ', U'ㅣ'};
  for (int i = 0; i < 5; i++) {
    hangul_UpdateOrRefusal update = hangul_Composer_press(&composer, keys[i]);
    if (update.kind != hangul_UpdateOrRefusal_ok) return 1;  // It wasn't a letter.
    if (update.ok.finished.is_some) printf("U+%X\n", update.ok.finished.value);  // U+B2EC, 달
  }

  // Before you print, collect the syllable that's still being built.
  hangul_CharOrNone last = hangul_Composer_finish(&composer);
  if (last.is_some) printf("U+%X\n", last.value);  // U+AE30, 기
}
```

| `hangul_Composer_…` | What it does |
|-|-|
| `new` | Starts with nothing typed. There's nothing to free. |
| `press` | Types a letter, and returns `finished` and `building`. It refuses anything but the keypad's 33 letters. |
| `backspace` | Takes away the last letter, and returns `building`. It never takes back finished text, so 닭, ㅣ and Backspace leave 달ㄱ. If `took_letter` is false, delete the last character of your own text, if it has one. |
| `finish` | Ends the syllable and returns it. Call it before you print, or add a space or a digit. |
| `building` | Returns the unfinished syllable, for redrawing the display. |

## Limits
The library has these limits:

- It builds only for 64-bit processors. The header that it generates, hangul.h, says how much stack each call needs.
- A label takes one call at a time, so reading it from an interrupt can show text that was never typed. A composer takes one call at a time too.
- A label that's restored from damaged memory can crash, since nothing checks it. Firmware should save the text and press it in again, with `finish` after each character. Damage to a label or a composer can also give wrong characters.
- The limit of 64 counts characters, and not the tape's width. A character is one code point, so a combining mark counts as one.
- The first letter of a 65th syllable can change the 64th, since a letter that joins the unfinished block still fits until a key is refused. If the 64th is 치, typing 전 makes it 칮 before ㅓ and ㄴ are refused. One Backspace takes it back.
- A composer has no Double.

The simulated printer has these limits too:

- It can't type Latin letters, though the library takes them. They're its Korean keys, so `500g` prints `500ㅎ`, with no warning.
- Its Caps Lock acts as Shift, so 김치's keys, as `RLACL`, print `낌치`.
- A tab in pasted or piped text is Double, so `rnr`, a tab and `3000` print `굮3000`, and not `국3000`.
- It has no keys for characters such as ½ and ×, or for decomposed syllables. It leaves them out, and warns you.
- When that happens, or a key doesn't fit, the panel shows `Some input was left out.` But Clear takes that warning away, even if it's pasted straight after the Print. So give a list of names through a pipe, where the warnings stay.
- It only prints a line when the line ends, so the last one needs its line ending too. The awk command above adds one if it's missing, but it needs lines that end in LF or CR LF.
- It takes CR, LF and CR LF as one Print each. But some terminals paste CR LF as CR CR, which can't be told from two Enters, and so prints two labels. So does a CR LF that reaches a terminal before the printer has started, if the terminal has already made it into LF LF.

## What's proved
`stet prove` proves that the rules below hold for every key, whatever was typed before. A *block* is one syllable, or a letter that stands alone. The *run* is the letters that were just typed in a row, and its last block is the unfinished one.

These are proved of a label:

- A letter is added once to the end of the run, and changes nothing outside it. It joins the unfinished block if the two make one block, and otherwise begins a new one. A vowel after a final consonant takes just the last consonant with it, so 닭 and ㅣ make 달기.
- Any other character that's accepted goes in as it is, and ends the run.
- `press` refuses only a bad key, one that would make 65 characters, or any key while the label is refusing. It always refuses those, and says `bad_key` for the first kind and `full` for the others.
- Once a key or a `double` is refused as full, no number of keys and Doubles after it changes the text, the cursor or the run.
- Only a refusal as full starts the refusing, and only a label with 64 characters can be refusing. `backspace`, `reopen`, `delete`, the cursor keys, `finish` and `clear` always end it.
- `double` swaps just the run's last letter for its partner, such as ㄱ for ㄲ, and changes nothing outside the run. With no run, or a last letter that has no partner, it changes nothing.
- The partner stays in its block if it fits there, as in 볶. Otherwise it stands alone after it, as in 치ㅉ, and `double` is refused only if that would make 65 characters, or the label is refusing.
- Wherever ㄲ ㄸ ㅃ ㅆ ㅉ ㅒ or ㅖ would be accepted, its plain letter and then `double` are too, and leave the label in exactly the same state. If there's no room for the partner, those two keys can still change the unfinished block (see Limits).
- If a letter is accepted, `backspace` then leaves the label in exactly the state that it had before the letter.
- `backspace` takes just the run's last letter, or with no run, the whole character before the cursor.
- `reopen` makes a run of just the character before the cursor, if the keypad can type it and nothing is unfinished. Otherwise it leaves the text, the cursor and the run as they were.
- `finish` ends the run, and leaves the text and the cursor as they were. The cursor keys, `delete` and `clear` do just what the label's table above says.
- `press`, `double`, `backspace` and `reopen` never change the text after the cursor. A bad key changes nothing, and one that's refused as full leaves the text, the cursor and the run as they were.
- No call panics or runs forever.

These are proved of a composer:

- `press` accepts exactly the 33 letters. A key that's refused leaves the syllable as it was.
- No letter is lost, repeated or reordered: what `press` returns spells the old syllable and then the new letter.
- A vowel after a final consonant takes just the last consonant with it. Any other letter joins the unfinished block if the two make one block, and otherwise that block is finished as it stood.
- `backspace` takes just the last letter of an unfinished syllable, and says when there was none.
- `finish` returns exactly the syllable that was last reported, and leaves nothing behind.
- Only Hangul comes out: a whole syllable, or a lone consonant or vowel.
- Typing the keys of any syllable, after anything at all, builds that syllable and finishes just what was shown before it.
- If a letter finished nothing, one `backspace` brings back exactly what was shown before it.
- No call panics or runs forever.

The claims are on the exports in label.stet and hangul.stet, and those about several keys in a row are in proved.stet. They rely on spelling.stet to say which keys type each character and which letters are partners. That it has those right is only tested.

The proofs are about the Stet source, and stop at the exports. They don't cover the compiler, the C that it generates, or what the firmware does with the answers.

They all assume a label or a composer that `new` made, that nothing else has written over, and that gets one call at a time (see Limits).

## What's only tested
`stet test --scripts` runs all of these tests. It needs `python3`, `size`, and a `cc` that has the address and undefined-behavior sanitizers.

- **The spellings that the proofs rely on are really Korean's.** Every key is tried in each of a composer's 11,213 states against a separate model, and generated keys are tried on a label against another. All 11,172 syllables are typed and reopened on a label from C, spelled by their names in Unicode's database.
- **The 26 plain letters and Double type every syllable.** All 11,172 are typed that way on an empty label, after each kind of block and in a label's last place.
- **The firmware and the simulated printer do as this page and NOTES.md say.** None of their C is proved. So it's only tested that the display shows the text and the cursor, that Print puts just that text on the label, that a warning comes exactly when input was left out, and that each line ending is one Print. test/hosts.sh types keys and random bytes through a pipe and a terminal, compares what comes out with a model, and then does it all again under the sanitizers. The cursor's place is checked on a model of an 80 by 24 screen, but not on a real one.
- **The simulated printer restores the terminal when it's stopped.** The tests stop it with signals, failed reads and writes and a lack of memory, and check what it says.
- **A label that's copied by assignment in C carries on by itself.** test/copy.c tries one that's refusing.
- **The state and the code have the sizes that this page gives, and need no heap or C library.** test/bare.sh links and runs a caller that has neither, and allows the library 20 KB. It's skipped unless the machine is x86-64 Linux.
- **This page's commands, its first table and its C examples work.** test/readme.py runs them as they're written here.

## Where things are
- hangul.stet has the composer, and label.stet has the label. They're built on block.stet, letters.stet and line.stet.
- In hosts/c/, firmware.c is the part that a real printer would have. main.c runs it, with keys from keypad.c and terminal.c, and with output from output.c, panel.c and text.c. The Python files there test the whole printer.
- spelling.stet, model.tests and hosts/c/model.py check the code by being separate from it. Keep them separate from it, and from each other.
- NOTES.md has the rules that must always hold, and the smaller ones that this page leaves out.
