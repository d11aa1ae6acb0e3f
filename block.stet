// The block that's being built, and what the next letter does to it.

import ./letters { Consonant, Final, Letter, Vowel }
import ./spelling

pub type Block =
  | empty
  | lone_consonant(Consonant)        // ㄱ
  | lone_vowel(Vowel)                // ㅏ
  | open(Consonant, Vowel)           // 가
  | closed(Consonant, Vowel, Final)  // 간

// Returns the keys that were pressed to build this block.
pub spec fn Block.keys(self) -> [Int] {
  match self {
    :empty => []
    :lone_consonant(consonant) => [Int(consonant.symbol)]
    :lone_vowel(vowel) => vowel.keys()
    :open(initial, vowel) => [Int(initial.symbol)] + vowel.keys()
    :closed(initial, vowel, final) => [Int(initial.symbol)] + vowel.keys() + final.keys()
  }
}

// Returns the character that shows this block.
pub fn Block.symbol(self) -> Char? {
  claim spelling.keys_of(result) == @keys()
  claim spelling.has_final(result) == (self is :closed(_, _, _))
  claim if result is some(shown) { spelling.is_hangul(shown) }

  match self {
    :empty => none
    :lone_consonant(consonant) => consonant.symbol
    :lone_vowel(vowel) => vowel.symbol
    :open(initial, vowel) => letters.syllable(initial, vowel, none)
    :closed(initial, vowel, final) => letters.syllable(initial, vowel, final)
  }
}

// Returns the block that this character shows, if the keypad can type it.
pub fn Block.of(symbol: Char) -> Block? {
  claim (result is not none) == spelling.is_hangul(symbol)
  claim if result is some(block) { block.symbol() == symbol }

  if letters.parts_of(symbol) is some((initial, vowel, ending)) {
    final = ending else return :open(initial, vowel)
    return :closed(initial, vowel, final)
  }

  // Unicode has the lone vowels in a row, in the table's order.
  if symbol is 'ㅏ'..='ㅣ' { return :lone_vowel(Vowel.all[Int(symbol) - Int('ㅏ')]) }

  letter = try Letter.of(u32(Int(symbol)))
  if letter is :consonant(consonant) { :lone_consonant(consonant) } else { none }
}

// Returns the block that this letter finishes, which may be empty, and the one that's being built.
pub fn Block.followed_by(self, letter: Letter) -> (Block, Block) {
  proved require if letter is :vowel(vowel) { vowel.parts is none }
  claim result.0.keys() + result.1.keys() == @keys() + [letter.key()]

  if @extended(letter) is some(longer) { return (:empty, longer) }

  match letter {
    :consonant(consonant) => (self, :lone_consonant(consonant))
    :vowel(vowel) => @split_for(vowel)
  }
}

// Returns this block with one more letter, if the letter fits in it.
pub fn Block.extended(self, letter: Letter) -> Block? {
  proved require if letter is :vowel(vowel) { vowel.parts is none }
  claim if result is some(longer) { longer.keys() == @keys() + [letter.key()] }
  claim (result is not none) == (@symbol() is some(shown) and spelling.joins(shown, letter.key()))

  longer = match (self, letter) {
    (:lone_consonant(initial), :vowel(vowel)) => Block.open(initial, vowel)
    (:lone_vowel(vowel), :vowel(next)) => :lone_vowel(try vowel.joined(next))
    (:open(initial, vowel), :vowel(next)) => :open(initial, try vowel.joined(next))
    (:open(initial, vowel), :consonant(next)) => :closed(initial, vowel, try Final.of(next))
    (:closed(initial, vowel, final), :consonant(next)) if final.second is none =>
      :closed(initial, vowel, try Final.of(final.first, next))
    else => none
  }

  prove if longer is some(it) { spelling.keys_of(it.symbol()) == @keys() + [letter.key()] }
  longer
}

// Begins a new block with a vowel, which takes this block's last consonant if it has a final.
fn Block.split_for(self, vowel: Vowel) -> (Block, Block) {
  :closed(_, _, final) = self else return (self, :lone_vowel(vowel))
  (@without_last_letter(), :open(final.second else final.first, vowel))
}

// Returns the letter of this block's last key.
pub fn Block.last_letter(self) -> Letter? {
  claim if result is some(letter) { @keys().last() == letter.key() } else { self is :empty }

  match self {
    :empty => none
    :lone_consonant(consonant) => :consonant(consonant)
    :lone_vowel(vowel) | :open(_, vowel) =>
      :vowel(if vowel.parts is some((_, second)) { second } else { vowel })
    :closed(_, _, final) => :consonant(final.second else final.first)
  }
}

// Returns this block as it was before its last key was pressed.
pub fn Block.without_last_letter(self) -> Block {
  claim result.keys() == @keys()[..max(@keys().size - 1, 0)]

  match self {
    :empty | :lone_consonant(_) => :empty
    :lone_vowel(vowel) => if vowel.parts is some((first, _)) { :lone_vowel(first) } else { :empty }
    :open(initial, vowel) => if vowel.parts is some((first, _)) {
      :open(initial, first)
    } else {
      :lone_consonant(initial)
    }
    :closed(initial, vowel, final) => {
      if final.second is none { return :open(initial, vowel) }
      :closed(initial, vowel, Final.of(final.first) else panic("a pair begins with a final"))
    }
  }
}

// Proves that if a partner such as ㄲ can join a block, its plain letter can too. So a lone letter
// that's doubled never belongs in the block before it.
pub proof fn partner_joins_only_where_plain_does(shown: Char, key: Int) {
  require spelling.is_hangul(shown)
  claim if spelling.partner_key(key) is some(partner) and spelling.joins(shown, partner) {
    spelling.joins(shown, key)
  }

  if spelling.partner_key(key) is none { return }
  block = Block.of(shown) else return
  plain = Letter.of(u32(key)) else return
  partner = letters.partner_of(plain) else return
  prove if block.extended(partner) is not none { block.extended(plain) is not none }
}
