// Slow, plain models to compare the library with. They share no code or tables with it, and work
// differently: they see all of the keys at once, so they never have to move a consonant.
//
// `Typist` models a composer and the text that it finishes, for hangul.tests. `Editor` models a
// whole label, including when it refuses a key, for label.tests.
//
// In all of the tests, these signs stand for keys: ⌫ is Backspace, ⌦ is Delete, ← and → are Left
// and Right, ⇤ and ⇥ are Home and End, ↺ is Reopen, ² is Double, ⎙ is Print and ⌧ is Clear.

import unicode

// How each part of a block is typed, in the order of Unicode's conjoining jamo.
pub const initials = spellings("ㄱ ㄲ ㄴ ㄷ ㄸ ㄹ ㅁ ㅂ ㅃ ㅅ ㅆ ㅇ ㅈ ㅉ ㅊ ㅋ ㅌ ㅍ ㅎ")

pub const vowels =
  spellings("ㅏ ㅐ ㅑ ㅒ ㅓ ㅔ ㅕ ㅖ ㅗ ㅗㅏ ㅗㅐ ㅗㅣ ㅛ ㅜ ㅜㅓ ㅜㅔ ㅜㅣ ㅠ ㅡ ㅡㅣ ㅣ")

pub const finals = spellings(
  "ㄱ ㄲ ㄱㅅ ㄴ ㄴㅈ ㄴㅎ ㄷ ㄹ ㄹㄱ ㄹㅁ ㄹㅂ ㄹㅅ ㄹㅌ ㄹㅍ ㄹㅎ ㅁ ㅂ ㅂㅅ ㅅ ㅆ ㅇ ㅈ ㅊ ㅋ ㅌ ㅍ ㅎ"
)

fn spellings(words: Str) -> List<List<Char>> { words.words().map(word => word.char_list()) }

pub data Block { symbol: Char, keys: List<Char> }

// Lays keys out as blocks.
pub fn lay_out(keys: [Char]) -> List<Block> {
  var blocks = List<Block>(), at = 0
  while at < keys.size {
    block = first_block(keys[at..])
    at += block.keys.size
    blocks.push(block)
  }

  blocks
}

fn first_block(keys: [Char]) -> Block {
  if longest(vowels, keys) is some(vowel) {
    return Block { symbol: char(0x314F + vowel), keys: vowels[vowel] }
  }

  initial = longest(initials, keys) else panic("a key is a vowel or a consonant")
  vowel = longest(vowels, keys[1..]) else return Block { symbol: keys[0], keys: [keys[0]] }
  var jamo = "{char(0x1100 + initial)}{char(0x1161 + vowel)}", size = 1 + vowels[vowel].size

  // The consonant just before the next vowel belongs to that vowel.
  rest = keys[size..]
  spare = if rest.find_where(key => key >= 'ㅏ') is some(at) {
    rest[..max(at - 1, 0)]
  } else {
    rest
  }

  if longest(finals, spare) is some(final) {
    jamo.push_char(char(0x11A8 + final))
    size += finals[final].size
  }

  [symbol] = unicode.nfc(jamo).char_list() else panic("the jamo make one syllable")
  Block { symbol, keys: copy keys[..size] }
}

// Returns the position of the longest part that the keys begin with.
fn longest(parts: [List<Char>], keys: [Char]) -> Int? {
  // A pair is listed after its first half.
  parts.find_last_where(part => keys.first_items(part.size) == part)
}

// Returns the keys that type this character, or nothing if the keypad can't.
pub fn keys_for(symbol: Char) -> List<Char> {
  if initials.has([symbol]) { return [symbol] }
  if symbol is 'ㅏ'..='ㅣ' { return vowels[Int(symbol) - 0x314F] }
  if symbol is not '가'..='힣' { return [] }

  jamo = unicode.nfd("{symbol}").char_list().map(each => Int(each))
  var keys = initials[jamo[0] - 0x1100] + vowels[jamo[1] - 0x1161]
  if jamo.size == 3 { keys += finals[jamo[2] - 0x11A8] }
  keys
}

fn char(code: Int) -> Char { Char.of(u32(code)) else panic("not a character") }

// The finished text, and the keys of the unfinished block.
pub data Typist { text: Text = "", keys: List<Char> = [] }

pub fn Typist.press(edit self, key: Char) {
  blocks = lay_out(@keys + [key])
  for block in blocks[..blocks.size - 1] { @text.push_char(block.symbol) }
  @keys = blocks[blocks.size - 1].keys
}

pub fn Typist.backspace(edit self) {
  if @keys.pop() is none { _ = @text.pop() }
}

pub fn Typist.finish(edit self) {
  for block in lay_out(@keys) { @text.push_char(block.symbol) }
  @keys.clear()
}

// Returns the text, with the unfinished block in brackets.
pub fn Typist.shown(self) -> Text {
  @text + lay_out(@keys).map(block => "[{block.symbol}]").join("")
}

// A whole label. It keeps the run's keys, and lays them out again whenever it's looked at.
pub data Editor {
  before: List<Char> = [],
  run: List<Char> = [],
  after: List<Char> = [],
  is_refusing: Bool = false,
}

pub const editing_keys = "⌫⌦←→⇤⇥↺⎙⌧".char_list()

// Returns false if the key is refused as full. Once one is, so is all typing, until an editing key.
pub fn Editor.pass(edit self, key: Char) -> Bool {
  if @is_refusing and not editing_keys.has(key) { return false }

  var fits = true
  match key {
    '⌫' => @backspace()
    '⌦' => @delete()
    '←' => @move(-1)
    '→' => @move(1)
    '⇤' => @move(-64)
    '⇥' => @move(64)
    '↺' => @reopen()
    '²' => fits = @double()
    '⎙' => @end_run()
    '⌧' => self = Editor {}
    else => fits = @press(key)
  }

  @is_refusing = not fits
  fits
}

// Returns false if the character doesn't fit.
fn Editor.press(edit self, key: Char) -> Bool {
  var next = copy self
  if initials.has([key]) or vowels.has([key]) {
    next.run.push(key)
  } else {
    next.end_run()
    next.before.push(key)
  }

  if next.text().size > 64 { return false }
  self = next
  true
}

fn Editor.backspace(edit self) {
  if @run.pop() is none { _ = @before.pop() }
}

// Returns false if the partner doesn't fit.
fn Editor.double(edit self) -> Bool {
  last = @run.last() else return true
  at = "ㄱㄷㅂㅅㅈㅐㅔ".char_list().find(last) else return true
  var next = copy self
  next.run[next.run.size - 1] = "ㄲㄸㅃㅆㅉㅒㅖ".char_list()[at]
  if next.text().size > 64 { return false }
  self = next
  true
}

fn Editor.reopen(edit self) {
  if not @run.is_empty() { return }
  @run = keys_for(@before.last() else return)
  if not @run.is_empty() { _ = @before.pop() }
}

// Moves the cursor by up to this many characters, to the left if it's negative.
fn Editor.move(edit self, steps: Int) {
  @end_run()
  for _ in 0..steps.abs() {
    if steps < 0 and @before.pop() is some(passed) { @after.insert(0, passed) }
    if steps > 0 and not @after.is_empty() { @before.push(@after.remove(0)) }
  }
}

fn Editor.delete(edit self) {
  @end_run()
  if not @after.is_empty() { _ = @after.remove(0) }
}

fn Editor.end_run(edit self) {
  @before += symbols(@run)
  @run.clear()
}

fn Editor.text(self) -> List<Char> { @before + symbols(@run) + @after }

// Returns the text, with the unfinished block in brackets, and | for a cursor that text follows.
pub fn Editor.shown(self) -> Text {
  var run = symbols(@run)
  unfinished = if run.pop() is some(last) { "[{last}]" } else { "" }
  cursor = if @after.is_empty() { "" } else { "|" }
  joined(@before + run) + unfinished + cursor + joined(@after)
}

fn symbols(keys: [Char]) -> List<Char> { lay_out(keys).map(block => block.symbol) }

fn joined(characters: [Char]) -> Text { characters.map(each => "{each}").join("") }
