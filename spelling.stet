// Says which keys type each character, for the library's claims. It works backward from the code
// points that the caller sees, and has to stay independent of the tables in letters.stet.

// Unicode orders the syllables by initial, then by vowel and then by final.
const first_syllable = 0xAC00
const per_vowel = 28  // A syllable has no final, or one of 27.
const per_initial = 21 * per_vowel

pub spec fn is_consonant_key(key: Int) -> Bool {
  any n in 0..19 { initial_keys(n) == [key] }
}

pub spec fn is_vowel_key(key: Int) -> Bool {
  0x314F <= key <= 0x3163 and vowel_keys(key - 0x314F).size == 1
}

pub spec fn is_letter_key(key: Int) -> Bool { is_consonant_key(key) or is_vowel_key(key) }

pub spec fn is_syllable(c: Char) -> Bool { '가' <= c <= '힣' }

// Says whether this is a whole syllable, or a consonant or a vowel that can stand alone.
pub spec fn is_hangul(c: Char) -> Bool {
  is_syllable(c) or is_consonant_key(Int(c)) or 'ㅏ' <= c <= 'ㅣ'
}

pub spec fn has_final(shown: Char?) -> Bool {
  shown is some(c) and '가' <= c <= '힣' and (Int(c) - first_syllable) % per_vowel != 0
}

// Returns the keys that type this character, in order.
pub spec fn keys_of(shown: Char?) -> [Int] {
  c = shown else return []
  if 'ㅏ' <= c <= 'ㅣ' { return vowel_keys(Int(c) - 0x314F) }
  if not ('가' <= c <= '힣') { return [Int(c)] }

  n = Int(c) - first_syllable
  initial_keys(n / per_initial)
    + vowel_keys(n % per_initial / per_vowel)
    + final_keys(n % per_vowel)
}

// Says whether these keys type a single character.
pub spec fn is_block(keys: [Int]) -> Bool {
  any c: Char { keys_of(c) == keys }
}

// Returns the keys that type these characters, in order.
pub spec fn keys_of_all(text: [Char]) -> [Int] {
  opaque
  last = text.last() else return []
  keys_of_all(text[..text.size - 1]) + keys_of(last)
}

// Says whether this character and one more key type a single character.
pub spec fn joins(c: Char, key: Int) -> Bool {
  opaque
  is_block(keys_of(c) + [key])
}

// Says whether typing can leave these two side by side. A lone letter is only there if it couldn't
// join the first, or take its final.
pub spec fn can_follow(first: Char, second: Char) -> Bool {
  is_syllable(second)
    or not (joins(first, keys_of(second)[0]) or ('ㅏ' <= second <= 'ㅣ' and has_final(first)))
}

// Returns the keys of the block that's being built, once this letter is typed after that one.
pub spec fn keys_after(unfinished: Char?, key: Int) -> [Int] {
  c = unfinished else return [key]
  keys = keys_of(c)
  if joins(c, key) { return keys + [key] }
  if is_vowel_key(key) and has_final(c) { [keys[keys.size - 1], key] } else { [key] }
}

// Says whether a run's last character is only there for its last letter. Either that's its only
// one, or it's a vowel that took a consonant from the character before.
pub spec fn last_letter_added_a_block(run: [Char]) -> Bool {
  keys = keys_of(run.last())
  keys.size == 1
    or (run.size >= 2
      and keys.size == 2
      and is_consonant_key(keys[0])
      and joins(run[run.size - 2], keys[0]))
}

// Returns the key that Double puts in this one's place, if it's one of the seven plain ones.
pub spec fn partner_key(key: Int) -> Int? {
  if key == Int('ㄱ') { return Int('ㄲ') }
  if key == Int('ㄷ') { return Int('ㄸ') }
  if key == Int('ㅂ') { return Int('ㅃ') }
  if key == Int('ㅅ') { return Int('ㅆ') }
  if key == Int('ㅈ') { return Int('ㅉ') }
  if key == Int('ㅐ') { return Int('ㅒ') }
  if key == Int('ㅔ') { return Int('ㅖ') }
  none
}

// Returns this character's keys with the last swapped for its partner, if it has one.
pub spec fn doubled_keys(shown: Char?) -> [Int]? {
  keys = keys_of(shown)
  partner = try partner_key(try keys.last())
  keys[..keys.size - 1] + [partner]
}

// Proves that no two characters are typed by the same keys. So a claim about a character's keys
// says exactly which character it is.
pub proof fn keys_decide_the_character(a: Char?, b: Char?) {
  claim if keys_of(a) == keys_of(b) { a == b }
}

// A key changes no more than the last two characters of a run, so its proof only has to look at
// those.
pub proof fn keys_of_the_last_two(text: [Char]) {
  spec size = text.size

  claim if size == 0 { keys_of_all(text) == [] }
  claim if size >= 1 {
    keys_of_all(text) == keys_of_all(text[..size - 1]) + keys_of(text[size - 1])
  }

  claim if size >= 2 {
    keys_of_all(text[..size - 1]) == keys_of_all(text[..size - 2]) + keys_of(text[size - 2])
  }
}

// On the way to a syllable, the keys so far always type a block.
pub proof fn each_start_is_a_block(syllable: Char, count: Int) {
  require is_syllable(syllable) and 2 <= count <= keys_of(syllable).size
  claim is_block(keys_of(syllable)[..count])
  decreases keys_of(syllable).size

  keys = keys_of(syllable)
  if count == keys.size { return }
  prove keys_of(one_key_short(syllable)) == keys[..keys.size - 1]
  each_start_is_a_block(one_key_short(syllable), count)
}

// Returns the syllable that's on the screen before the last of this one's three to five keys. That
// key is the final's if there is one, and otherwise the second half of a compound vowel.
spec fn one_key_short(syllable: Char) -> Char {
  n = Int(syllable) - first_syllable
  vowel = n % per_initial / per_vowel
  final = n % per_vowel
  steps_back = if final == 0 {
    per_vowel * (vowel - first_half_of_vowel(vowel))
  } else {
    final - final_without_last_key(final)
  }

  Char.of(u32.wrap(Int(syllable) - steps_back)) else syllable
}

// Takes and returns a row of `vowel_keys`. It only has to be right for the compounds.
spec fn first_half_of_vowel(n: Int) -> Int {
  match n {
    9..=11 => 8    // ㅘ, ㅙ and ㅚ begin with ㅗ.
    14..=16 => 13  // ㅝ, ㅞ and ㅟ begin with ㅜ.
    else => 18     // ㅢ begins with ㅡ.
  }
}

// Takes and returns a row of `final_keys`.
spec fn final_without_last_key(n: Int) -> Int {
  match n {
    3 => 1       // ㄳ begins with ㄱ.
    5 | 6 => 4   // ㄵ and ㄶ begin with ㄴ.
    9..=15 => 8  // ㄺ to ㅀ begin with ㄹ.
    18 => 17     // ㅄ begins with ㅂ.
    else => 0    // A single consonant leaves no final.
  }
}

spec fn one(key: Char) -> [Int] { [Int(key)] }
spec fn two(first: Char, second: Char) -> [Int] { [Int(first), Int(second)] }

spec fn initial_keys(n: Int) -> [Int] {
  match n {
    0 => one('ㄱ')
    1 => one('ㄲ')
    2 => one('ㄴ')
    3 => one('ㄷ')
    4 => one('ㄸ')
    5 => one('ㄹ')
    6 => one('ㅁ')
    7 => one('ㅂ')
    8 => one('ㅃ')
    9 => one('ㅅ')
    10 => one('ㅆ')
    11 => one('ㅇ')
    12 => one('ㅈ')
    13 => one('ㅉ')
    14 => one('ㅊ')
    15 => one('ㅋ')
    16 => one('ㅌ')
    17 => one('ㅍ')
    else => one('ㅎ')
  }
}

spec fn vowel_keys(n: Int) -> [Int] {
  match n {
    0 => one('ㅏ')
    1 => one('ㅐ')
    2 => one('ㅑ')
    3 => one('ㅒ')
    4 => one('ㅓ')
    5 => one('ㅔ')
    6 => one('ㅕ')
    7 => one('ㅖ')
    8 => one('ㅗ')
    9 => two('ㅗ', 'ㅏ')
    10 => two('ㅗ', 'ㅐ')
    11 => two('ㅗ', 'ㅣ')
    12 => one('ㅛ')
    13 => one('ㅜ')
    14 => two('ㅜ', 'ㅓ')
    15 => two('ㅜ', 'ㅔ')
    16 => two('ㅜ', 'ㅣ')
    17 => one('ㅠ')
    18 => one('ㅡ')
    19 => two('ㅡ', 'ㅣ')
    else => one('ㅣ')
  }
}

spec fn final_keys(n: Int) -> [Int] {
  match n {
    0 => []
    1 => one('ㄱ')
    2 => one('ㄲ')
    3 => two('ㄱ', 'ㅅ')
    4 => one('ㄴ')
    5 => two('ㄴ', 'ㅈ')
    6 => two('ㄴ', 'ㅎ')
    7 => one('ㄷ')
    8 => one('ㄹ')
    9 => two('ㄹ', 'ㄱ')
    10 => two('ㄹ', 'ㅁ')
    11 => two('ㄹ', 'ㅂ')
    12 => two('ㄹ', 'ㅅ')
    13 => two('ㄹ', 'ㅌ')
    14 => two('ㄹ', 'ㅍ')
    15 => two('ㄹ', 'ㅎ')
    16 => one('ㅁ')
    17 => one('ㅂ')
    18 => two('ㅂ', 'ㅅ')
    19 => one('ㅅ')
    20 => one('ㅆ')
    21 => one('ㅇ')
    22 => one('ㅈ')
    23 => one('ㅊ')
    24 => one('ㅋ')
    25 => one('ㅌ')
    26 => one('ㅍ')
    else => one('ㅎ')
  }
}
