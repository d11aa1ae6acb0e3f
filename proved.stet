// What a typist can rely on over several keys. Each law is a function that calls the real exports,
// and is only here for its claims. Its name begins with whose law it is, a label's or a composer's.
// A law that returns a Bool returns whether it holds, and claims that it always does.

import ./block { partner_joins_only_where_plain_does }
import ./hangul { Composer, Label }
import ./label { LabelRefusal, parts_decide_the_label }
import ./spelling {
  is_consonant_key, is_syllable, is_vowel_key, keys_decide_the_character, keys_of, keys_of_all,
}

// Otherwise a law could hold by panicking.
must not panic

// ---- The laws of a label ----

// A letter and a Backspace leave all of a label's state as it was, so no later key can tell. If the
// letter is refused, this fails as `press` did, and the text, cursor and run are as they were.
pub fn label_backspace_undoes_a_letter(edit label: Label, key: u32) {
  proved require spelling.is_letter_key(key)
  claim if succeeds { label == old label } else { label.has_parts_of(old label) }

  spec run = label.run()
  label.press(key)

  // Backspace will remove a block only if the letter added one.
  spec typed = label.run()
  proof spelling.keys_of_the_last_two(run)
  proof spelling.keys_of_the_last_two(typed)
  prove if run.size > 0 { typed[..run.size - 1] == run[..run.size - 1] }
  prove if typed.size == run.size { not spelling.last_letter_added_a_block(typed) }
  prove if typed.size > run.size { spelling.last_letter_added_a_block(typed) }

  label.backspace()

  // So the run has its old size and its old keys, and only its last character could differ.
  prove label.run().size == run.size
  prove if run.size > 0 { label.run()[..run.size - 1] == run[..run.size - 1] }
  proof spelling.keys_of_the_last_two(label.run())
  prove keys_of_all(label.run()) == keys_of_all(run)
  prove keys_of(label.run().last()) == keys_of(run.last())
  proof keys_decide_the_character(label.run().last(), run.last())
  prove label.run() == run
  proof parts_decide_the_label(label, old label)
}

// A keypad loses nothing by having no Shift. Wherever a partner's own key fits, its plain letter
// and Double leave all of a label's state just as that key does, so no later key can tell.
pub fn label_double_stands_in_for_shift(label: Label, plain: u32, partner: u32) -> Bool {
  proved require spelling.partner_key(plain) == Int(partner)
  claim result

  var shifted = copy label, doubled = copy label
  shifted.press(partner) catch _ { return true }

  // The partner fitted, so the plain letter does too.
  spec run = label.run()
  proof if run.last() is some(last) { partner_joins_only_where_plain_does(last, plain) }
  prove spelling.is_letter_key(plain) and spelling.is_letter_key(partner)
  prove is_vowel_key(plain) == is_vowel_key(partner)
  doubled.press(plain) catch _ { return false }

  // Double will add a block only if the plain letter joined one that the partner can't.
  spec typed = doubled.run()
  spec keys = keys_of(typed.last())
  spec swapped = keys[..keys.size - 1] + [Int(partner)]
  proof spelling.keys_of_the_last_two(run)
  proof spelling.keys_of_the_last_two(typed)
  prove spelling.doubled_keys(typed.last()) == swapped
  prove keys_of_all(typed)[..keys_of_all(typed).size - 1] == keys_of_all(run)
  prove if typed.size > run.size { swapped == keys_of(shifted.run().last()) }
  prove if typed.size > run.size { spelling.is_block(swapped) }
  prove if typed.size == run.size { swapped == keys_of(run.last()) + [Int(partner)] }
  prove if typed.size == run.size and run.last() is some(last) {
    spelling.is_block(swapped) == spelling.joins(last, partner)
  }

  doubled.double() catch _ { return false }

  // So both runs have the same keys and the same size, and only their last two characters could
  // differ.
  spec a = doubled.run()
  spec b = shifted.run()
  prove keys_of_all(a) == keys_of_all(b)
  prove a.size == b.size
  prove keys_of(a.last()) == keys_of(b.last())
  proof keys_decide_the_character(a.last(), b.last())
  proof spelling.keys_of_the_last_two(a)
  proof spelling.keys_of_the_last_two(b)
  prove if a.size >= 2 { a[..a.size - 2] == b[..b.size - 2] }
  prove if a.size >= 2 { keys_of(a[a.size - 2]) == keys_of(b[b.size - 2]) }
  proof if a.size >= 2 { keys_decide_the_character(a[a.size - 2], b[b.size - 2]) }
  prove a == b
  proof parts_decide_the_label(doubled, shifted)
  doubled == shifted
}

// A key that types, and doesn't edit, print or clear.
pub type Typing = press(u32) | double

// Once a key doesn't fit, no amount of typing changes the label's text, cursor or run. This returns
// why the first key was refused, if it was.
pub fn label_keeps_its_text_once_a_key_does_not_fit(
  edit label: Label,
  first: Typing,
  later: [Typing],
) -> LabelRefusal? {
  claim if result is some(:full) { label.has_parts_of(old label) }

  refusal = refusal_of(edit label, first)
  if refusal is not some(:full) { return refusal }

  spec refused = label
  for key in later {
    invariant label == refused

    _ = refusal_of(edit label, key)
  }

  refusal
}

// Types one key, and returns why it was refused, if it was.
fn refusal_of(edit label: Label, typing: Typing) -> LabelRefusal? {
  match typing {
    :press(key) => label.press(key) catch refusal { return refusal }
    :double => label.double() catch refusal { return refusal }
  }

  none
}

// ---- The laws of a composer ----

// If a letter finished nothing, one Backspace brings back what was shown before it. A key that's
// refused leaves that as it was.
pub fn composer_backspace_undoes_a_joined_letter(edit composer: Composer, key: u32) -> Bool {
  claim result

  shown = composer.building()
  update = composer.press(key) catch _ { return composer.building() == shown }
  if update.finished is not none { return true }

  undo = composer.backspace()
  proof keys_decide_the_character(undo.building, shown)
  undo.took_letter and undo.building == shown
}

// Any syllable can be typed after anything, and what was on the screen stays as it was, even if the
// syllable's first consonant joins it for a moment. This returns the text that was finished.
pub fn composer_types_any_syllable(
  edit composer: Composer,
  syllable: Char,
  keys: [u32],
) -> List<Char> {
  proved require is_syllable(syllable) and keys.map(key => Int(key)) == keys_of(syllable)
  claim succeeds and composer.building() == syllable
  claim succeeds and result == if (old composer).building() is some(shown) { [shown] } else { [] }

  var text = begin_syllable(edit composer, keys[0], keys[1])
  for at in 2..keys.size {
    invariant keys_of(composer.building()) == keys_of(syllable)[..at]

    finished = continue_syllable(edit composer, syllable, at, keys[at])
    if finished is some(it) { text.push(it) }
  }

  proof keys_decide_the_character(composer.building(), syllable)
  text
}

// Types a syllable's first two keys, and returns the text that they finished.
fn begin_syllable(edit composer: Composer, consonant: u32, vowel: u32) -> List<Char> {
  proved require is_consonant_key(consonant) and is_vowel_key(vowel)
  claim succeeds and keys_of(composer.building()) == [Int(consonant), Int(vowel)]
  claim succeeds and result == if (old composer).building() is some(shown) { [shown] } else { [] }

  spec before = composer.building()
  var text = List<Char>()
  if composer.press(consonant).finished is some(finished) { text.push(finished) }
  update = composer.press(vowel)
  proof keys_decide_the_character(update.finished, before)
  if update.finished is some(finished) { text.push(finished) }
  text
}

// Types one of a syllable's later keys, and returns what it finished, which is always nothing.
fn continue_syllable(edit composer: Composer, syllable: Char, at: Int, key: u32) -> Char? {
  spec keys = keys_of(syllable)

  proved require is_syllable(syllable) and 2 <= at < keys.size and key == keys[at]
  proved require keys_of(composer.building()) == keys[..at]
  claim succeeds and keys_of(composer.building()) == keys[..at + 1] and result is none

  proof spelling.each_start_is_a_block(syllable, at + 1)
  prove keys[..at] + [Int(key)] == keys[..at + 1]
  prove not (is_vowel_key(key) and spelling.has_final(composer.building()))
  composer.press(key).finished
}
