// What a typist can rely on over several keys. Each law is a function that calls the real exports,
// and is only here for its claims.

import ./hangul { Composer }
import ./spelling {
  is_consonant_key, is_syllable, is_vowel_key, keys_decide_the_character, keys_of,
}

// Otherwise a law could hold by panicking.
must not panic

// A wrong letter that joined the block is undone by one Backspace.
pub fn press_then_backspace(edit composer: Composer, key: u32) -> Bool {
  claim result

  shown = composer.building()
  update = composer.press(key) catch _ { return composer.building() == shown }
  if update.finished is not none { return true }

  undo = composer.backspace()
  proof keys_decide_the_character(undo.building, shown)
  undo.took_letter and undo.building == shown
}

// Any syllable can be typed after anything, and what was on the screen stays as it was, even if the
// syllable's first consonant joins it for a moment. This returns the text that was finished.
pub fn type_syllable(edit composer: Composer, syllable: Char, keys: [u32]) -> List<Char> {
  proved require is_syllable(syllable) and keys.map(key => Int(key)) == keys_of(syllable)
  claim succeeds and composer.building() == syllable
  claim succeeds and result == if (old composer).building() is some(shown) { [shown] } else { [] }

  var text = begin_syllable(edit composer, keys[0], keys[1])
  for at in 2..keys.size {
    invariant keys_of(composer.building()) == keys_of(syllable)[..at]

    finished = continue_syllable(edit composer, syllable, at, keys[at])
    if finished is some(it) { text.push(it) }
  }

  proof keys_decide_the_character(composer.building(), syllable)
  text
}

fn begin_syllable(edit composer: Composer, consonant: u32, vowel: u32) -> List<Char> {
  proved require is_consonant_key(consonant) and is_vowel_key(vowel)
  claim succeeds and keys_of(composer.building()) == [Int(consonant), Int(vowel)]
  claim succeeds and result == if (old composer).building() is some(shown) { [shown] } else { [] }

  spec before = composer.building()
  var text = List<Char>()
  if composer.press(consonant).finished is some(finished) { text.push(finished) }
  update = composer.press(vowel)
  proof keys_decide_the_character(update.finished, before)
  if update.finished is some(finished) { text.push(finished) }
  text
}

fn continue_syllable(edit composer: Composer, syllable: Char, at: Int, key: u32) -> Char? {
  spec keys = keys_of(syllable)

  proved require is_syllable(syllable) and 2 <= at < keys.size and key == keys[at]
  proved require keys_of(composer.building()) == keys[..at]
  claim succeeds and keys_of(composer.building()) == keys[..at + 1] and result is none

  proof spelling.each_start_is_a_block(syllable, at + 1)
  prove keys[..at] + [Int(key)] == keys[..at + 1]
  prove not (is_vowel_key(key) and spelling.has_final(composer.building()))
  composer.press(key).finished
}
