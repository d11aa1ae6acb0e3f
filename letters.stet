// The letters of Hangul, and the places in a block that they can fill.
//
// Unicode numbers a syllable by the positions of its initial, vowel and final, so the rows of these
// tables have to stay in Unicode's order.

import ./spelling

// Each consonant has a key, and can begin a syllable.
pub table Consonant | symbol: Char {
  g                 | 'ㄱ'
  gg                | 'ㄲ'
  n                 | 'ㄴ'
  d                 | 'ㄷ'
  dd                | 'ㄸ'
  r                 | 'ㄹ'
  m                 | 'ㅁ'
  b                 | 'ㅂ'
  bb                | 'ㅃ'
  s                 | 'ㅅ'
  ss                | 'ㅆ'
  ng                | 'ㅇ'
  j                 | 'ㅈ'
  jj                | 'ㅉ'
  ch                | 'ㅊ'
  k                 | 'ㅋ'
  t                 | 'ㅌ'
  p                 | 'ㅍ'
  h                 | 'ㅎ'
}

// A compound vowel has no key of its own, and is typed as its two parts.
pub table Vowel | symbol: Char | parts: (Vowel, Vowel)? {
  a             | 'ㅏ'         | none
  ae            | 'ㅐ'         | none
  ya            | 'ㅑ'         | none
  yae           | 'ㅒ'         | none
  eo            | 'ㅓ'         | none
  e             | 'ㅔ'         | none
  yeo           | 'ㅕ'         | none
  ye            | 'ㅖ'         | none
  o             | 'ㅗ'         | none
  wa            | 'ㅘ'         | (:o, :a)
  wae           | 'ㅙ'         | (:o, :ae)
  oe            | 'ㅚ'         | (:o, :i)
  yo            | 'ㅛ'         | none
  u             | 'ㅜ'         | none
  wo            | 'ㅝ'         | (:u, :eo)
  we            | 'ㅞ'         | (:u, :e)
  wi            | 'ㅟ'         | (:u, :i)
  yu            | 'ㅠ'         | none
  eu            | 'ㅡ'         | none
  ui            | 'ㅢ'         | (:eu, :i)
  i             | 'ㅣ'         | none
}

// What can end a syllable: one consonant, or a pair. ㄸ, ㅃ and ㅉ never do.
pub table Final | first: Consonant | second: Consonant? {
  g             | :g               | none
  gg            | :gg              | none
  gs            | :g               | :s
  n             | :n               | none
  nj            | :n               | :j
  nh            | :n               | :h
  d             | :d               | none
  r             | :r               | none
  rg            | :r               | :g
  rm            | :r               | :m
  rb            | :r               | :b
  rs            | :r               | :s
  rt            | :r               | :t
  rp            | :r               | :p
  rh            | :r               | :h
  m             | :m               | none
  b             | :b               | none
  bs            | :b               | :s
  s             | :s               | none
  ss            | :ss              | none
  ng            | :ng              | none
  j             | :j               | none
  ch            | :ch              | none
  k             | :k               | none
  t             | :t               | none
  p             | :p               | none
  h             | :h               | none
}

pub type Letter = consonant(Consonant) | vowel(Vowel)

pub spec fn Letter.key(self) -> Int {
  match self {
    :consonant(consonant) => Int(consonant.symbol)
    :vowel(vowel) => Int(vowel.symbol)
  }
}

pub spec fn Vowel.keys(self) -> [Int] {
  (first, second) = @parts else return [Int(@symbol)]
  [Int(first.symbol), Int(second.symbol)]
}

pub spec fn Final.keys(self) -> [Int] {
  second = @second else return [Int(@first.symbol)]
  [Int(@first.symbol), Int(second.symbol)]
}

// Returns the letter with this code point, if the keypad has a key for it.
pub fn Letter.of(code: u32) -> Letter? {
  claim (result is :consonant(_)) == spelling.is_consonant_key(code)
  claim (result is :vowel(_)) == spelling.is_vowel_key(code)
  claim if result is some(letter) { letter.key() == code }

  for consonant in Consonant.all {
    if Int(consonant.symbol) == code { return :consonant(consonant) }
  }

  for vowel in Vowel.all {
    if Int(vowel.symbol) == code and vowel.parts is none { return :vowel(vowel) }
  }

  none
}

// Returns the letter that Double swaps this one for, if it has one.
pub table partner_of(letter: Letter) -> Letter? {
  :consonant(:g) => :consonant(:gg)
  :consonant(:d) => :consonant(:dd)
  :consonant(:b) => :consonant(:bb)
  :consonant(:s) => :consonant(:ss)
  :consonant(:j) => :consonant(:jj)
  :vowel(:ae)    => :vowel(:yae)
  :vowel(:e)     => :vowel(:ye)
  else           => none
}

// Returns the compound vowel that this one makes with the next, if there is one.
pub fn Vowel.joined(self, next: Vowel) -> Vowel? {
  Vowel.all.first_where(vowel => vowel.parts == (self, next))
}

// Returns the final that's made of these consonants, if there is one.
pub fn Final.of(first: Consonant, second: Consonant? = none) -> Final? {
  Final.all.first_where(final => final.first == first and final.second == second)
}

const first_syllable = 0xAC00
const vowel_count = 21
const ending_count = 28  // A syllable has one of the 27 finals, or none.

// Returns the precomposed syllable, by the formula in section 3.12 of the Unicode Standard.
pub fn syllable(initial: Consonant, vowel: Vowel, final: Final?) -> Char {
  claim spelling.has_final(result) == (final is not none)
  claim spelling.keys_of(result)
    == [Int(initial.symbol)] + vowel.keys() + (if final is some(it) { it.keys() } else { [] })

  ending = if final is some(it) { Int(it) + 1 } else { 0 }
  code = first_syllable + (Int(initial) * vowel_count + Int(vowel)) * ending_count + ending
  Char.of(u32(code)) else panic("every syllable is a character")
}

// Returns the initial, the vowel and the final of a precomposed syllable.
pub fn parts_of(symbol: Char) -> (Consonant, Vowel, Final?)? {
  claim (result is not none) == spelling.is_syllable(symbol)
  claim if result is some((initial, vowel, final)) { syllable(initial, vowel, final) == symbol }

  if symbol is not '가'..='힣' { return none }

  number = Int(symbol) - first_syllable
  ending = number % ending_count
  (
    Consonant.all[number / ending_count / vowel_count],
    Vowel.all[number / ending_count % vowel_count],
    if ending == 0 { none } else { Final.all[ending - 1] },
  )
}
