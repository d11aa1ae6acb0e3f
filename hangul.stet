// Turns the letters of a Korean keypad into Hangul syllables. A Label keeps all of the text. With a
// Composer, the caller keeps the finished text, and shows the syllable that's being built after it.

import ./block { Block }
import ./label
import ./letters { Letter }
import ./spelling { has_final, is_block, is_consonant_key, is_hangul, is_vowel_key, keys_of }

// A panic would stop the whole printer.
must not panic
must terminate

pub type Label = label.Label

// The syllable that's being built. It owns no memory, so there's nothing to free.
pub type Composer { block: Block }

// What a letter did.
pub data Update {
  // Add this to the end of your text. It won't be reported again.
  finished: Char?,
  // Show this after your text, in place of the last one.
  building: Char,
}

// What a backspace did.
pub data Undo {
  // If this is false, nothing was being built, so delete the last character of your own text.
  took_letter: Bool,
  // Show this after your text, in place of the last one.
  building: Char?,
}

pub type Refusal = not_a_letter

export fn Composer.new() -> Composer {
  claim result.building() is none

  Composer { block: :empty }
}

// Returns the syllable or lone letter that's being built, if there is one.
export fn Composer.building(self) -> Char? {
  // The other claims see the composer through this function, so it mustn't hide a letter.
  claim keys_of(result) == @block.keys()
  claim if result is some(shown) { is_hangul(shown) }

  @block.symbol()
}

// Types a letter, given as its code point, such as 0x3131 for ㄱ. Anything but the keypad's 33
// letters is refused, and changes nothing.
export fn Composer.press(edit self, key: u32) -> Update fails Refusal {
  spec before = keys_of(old @building())

  claim succeeds == (is_consonant_key(key) or is_vowel_key(key))
  claim if succeeds { @building() == result.building } else { @building() == old @building() }

  // No letter is lost, repeated or moved past another.
  claim if succeeds {
    keys_of(result.finished) + keys_of(result.building) == before + [Int(key)]
  }

  // A vowel after a final takes just its last consonant. Any other letter joins the block if some
  // block is typed that way, and otherwise begins a new one.
  claim if succeeds {
    if is_vowel_key(key) and has_final(old @building()) {
      keys_of(result.building) == [before[before.size - 1], Int(key)]
    } else if result.finished is not none {
      result.finished == old @building() and not is_block(before + [Int(key)])
    }
  }

  // Whatever the block was, a vowel is never parted from the consonant that was pressed before it.
  claim if succeeds
      and is_vowel_key(key)
      and before.last() is some(last)
      and is_consonant_key(last) {
    keys_of(result.building) == [last, Int(key)]
  }

  // Nothing but Hangul reaches the label.
  claim if succeeds and result.finished is some(finished) { is_hangul(finished) }

  letter = Letter.of(key) else fail :not_a_letter
  (finished, building) = @block.followed_by(letter)
  @block = building
  Update {
    finished: finished.symbol(),
    building: building.symbol() else panic("the new letter is in the block"),
  }
}

// Takes the last letter that was pressed out of the unfinished syllable. Finished text is never
// changed.
export fn Composer.backspace(edit self) -> Undo {
  spec before = keys_of(old @building())

  claim result.took_letter == (old @building() is not none)
  claim result.building == @building()
  claim keys_of(result.building) == before[..max(before.size - 1, 0)]

  took_letter = @block is not :empty
  @block = @block.without_last_letter()
  Undo { took_letter, building: @building() }
}

// Ends the unfinished syllable just as it's shown, and returns it to be added to your text. Call
// this before you print, or add a space, a digit or anything else of your own.
export fn Composer.finish(edit self) -> Char? {
  claim result == old @building() and @building() is none

  shown = @building()
  @block = :empty
  shown
}
