// A whole label, with a cursor. The firmware passes it keys, and reads back what to show.

import ./block { Block, partner_joins_only_where_plain_does }
import ./letters { Letter }
import ./line { Line }
import ./spelling {
  can_follow, is_block, is_hangul, is_letter_key, joins, keys_after, keys_of, keys_of_all,
}

must not panic
must terminate

// A label's text and its cursor. It owns no memory, so there's nothing to free.
pub type Label {
  line: Line,
  // The run is the text from here to the cursor, which was typed as letters in a row. Its last
  // character is the unfinished one, and it's empty if there is none.
  run_start: Size,
  position: Size,
  // A label starts refusing when a key doesn't fit, and stops when it's edited, finished or
  // cleared. Until then it refuses all typing as full. What's typed belongs with the key that
  // didn't fit, so it mustn't join the block before it.
  is_refusing: Bool,
} where run_start <= position <= line.size
  // A label that has room never refuses a key as full.
  claim if @is_refusing { @line.size == 64 }
  // The run is always laid out as typing would leave it. So its characters are enough to tell where
  // a consonant came from, and Backspace needs no history.
  claim every at in @run_start..@position { is_hangul(@line.text()[at]) }
  claim every at in @run_start + 1..@position { can_follow(@line.text()[at - 1], @line.text()[at]) }

// Why a label refused a key.
pub type LabelRefusal = bad_key | full

// The claims see a label as three parts: what's before the run, the run, and what's after it.
pub spec fn Label.before_run(self) -> [Char] { @text()[..@run_start] }
pub spec fn Label.run(self) -> [Char] { @text()[@run_start..@cursor()] }
pub spec fn Label.after_cursor(self) -> [Char] { @text()[@cursor()..] }

// Says whether two labels have the same text, cursor and run.
pub spec fn Label.has_parts_of(self, other: Label) -> Bool {
  @before_run() == other.before_run()
    and @run() == other.run()
    and @after_cursor() == other.after_cursor()
}

// Proves that two labels are equal if they have the same text, cursor and run, and both or neither
// are refusing. So claims about those leave none of a label's state out.
pub proof fn parts_decide_the_label(a: Label, b: Label) {
  require a.has_parts_of(b) and a.is_refusing == b.is_refusing
  claim a == b
}

// Says whether the label has this text and this cursor, with nothing unfinished, and isn't
// refusing.
spec fn Label.rests_at(self, text: [Char], cursor: Int) -> Bool {
  @text() == text and @cursor() == cursor and @run().is_empty() and not @is_refusing
}

export fn Label.new() -> Label {
  claim result.rests_at([], 0)

  Label { line: Line.new(), run_start: 0, position: 0, is_refusing: false }
}

// Returns all of the text, including the unfinished character. Read it again after each key.
export fn Label.text(self) -> [Char] {
  claim result.size <= 64

  @line.text()
}

// Returns the number of characters before the cursor.
export fn Label.cursor(self) -> Int {
  claim 0 <= result <= @text().size

  @position
}

// Returns the index of the unfinished character, if there is one. It's just before the cursor.
export fn Label.unfinished(self) -> Int? {
  claim if @run().is_empty() { result is none } else { result == @cursor() - 1 }

  if @run_start < @position { @position - 1 } else { none }
}

// Types a character at the cursor, given as its code point. One of the keypad's 33 letters goes
// into a syllable, and any other character goes in as finished text. A control character, or a
// number that isn't a character, is a bad key, and changes nothing. A key that would make 65
// characters is refused as full, and leaves the text and the cursor as they were. The label is then
// refusing: it does the same with all typing, until it's edited, finished or cleared.
export fn Label.press(edit self, key: u32) fails LabelRefusal {
  spec run = (old self).run()
  spec is_joining = is_letter_key(key) and run.last() is some(last) and joins(last, key)

  claim if key < 0x20 or 0x7F <= key <= 0x9F or 0xD800 <= key <= 0xDFFF or key > 0x10FFFF {
    fails :bad_key and self == old self
  } else if (old self).is_refusing or ((old self).text().size == 64 and not is_joining) {
    fails :full and @has_parts_of(old self) and @is_refusing
  } else {
    succeeds and not @is_refusing
  }

  claim @after_cursor() == (old self).after_cursor()

  // No letter is lost, repeated or moved past another, and none joins the text outside the run.
  claim if succeeds and is_letter_key(key) {
    @before_run() == (old self).before_run()
      and keys_of_all(@run()) == keys_of_all(run) + [Int(key)]
  }

  // The letter lands in the block where a typist expects it, and finished blocks stay as they are.
  claim if succeeds and is_letter_key(key) {
    keys_of(@run().last()) == keys_after(run.last(), key)
      and run[..max(run.size - 1, 0)].is_prefix_of(@run())
      and @run().size == run.size + if is_joining { 0 } else { 1 }
  }

  // Any other character ends the run, and goes in as it is.
  claim if succeeds and not is_letter_key(key) {
    Char.of(key) is some(typed)
      and @before_run() == (old self).before_run() + run + [typed]
      and @run().is_empty()
  }

  character = Char.of(key) else fail :bad_key
  if key is 0..=0x1F | 0x7F..=0x9F { fail :bad_key }
  if @is_refusing { fail :full }
  if Letter.of(key) is some(letter) { return @type_letter(@block_before(@position), letter) }

  @start_refusing_if_full()
  @line.insert(@position, character)
  @move_to(@position + 1)
}

// Swaps the unfinished character's last letter for its partner, such as ㄱ for ㄲ, which lands
// where it would have if it had been typed instead. It changes nothing if there's no such letter.
// If the partner would be a 65th character, it's refused as full, and the plain letter stays.
// As with `press`, that starts the refusing, and a label that's refusing refuses Double too.
export fn Label.double(edit self) fails LabelRefusal {
  spec run = (old self).run()
  spec keys = keys_of_all(run)
  spec doubled = spelling.doubled_keys(run.last())
  spec needs_room = doubled is some(it) and not is_block(it)

  claim if (old self).is_refusing or (needs_room and (old self).text().size == 64) {
    fails :full and @has_parts_of(old self) and @is_refusing
  } else {
    succeeds and not @is_refusing
  }

  claim if doubled is none { self == old self }
  claim @before_run() == (old self).before_run() and @after_cursor() == (old self).after_cursor()

  // The partner takes the last letter's place, and no other letter is lost, repeated or moved.
  claim if succeeds and doubled is some(it) {
    keys_of_all(@run()) == keys[..keys.size - 1] + [it[it.size - 1]]
  }

  // It stays in the block if some block is typed that way, and otherwise stands alone after it.
  claim if succeeds and doubled is some(it) {
    keys_of(@run().last()) == (if is_block(it) { it } else { [it[it.size - 1]] })
      and run[..run.size - 1].is_prefix_of(@run())
      and @run().size == run.size + if is_block(it) { 0 } else { 1 }
  }

  if @is_refusing { fail :full }

  block = @block_before(@position)
  plain = block.last_letter() else return
  partner = letters.partner_of(plain) else return

  // The block takes the partner exactly when some block is typed that way.
  spec shorter = block.without_last_letter()
  prove doubled == shorter.keys() + [partner.key()]
  prove needs_room == (shorter is not :empty and shorter.extended(partner) is none)
  @type_letter(block.without_last_letter(), partner)
}

// Takes away the run's last letter, and brings back what was there before it. If nothing is
// unfinished, it deletes the whole character before the cursor.
export fn Label.backspace(edit self) {
  spec before = (old self).before_run()
  spec run = (old self).run()
  spec keys = keys_of_all(run)

  claim @after_cursor() == (old self).after_cursor() and not @is_refusing
  claim if old @unfinished() is none {
    @before_run() == before[..max(before.size - 1, 0)] and @run().is_empty()
  } else {
    @before_run() == before and keys_of_all(@run()) == keys[..keys.size - 1]
  }

  // A block goes when the letter that began it does, and those before the unfinished one stay.
  claim if old @unfinished() is not none {
    @run().size == run.size - (if spelling.last_letter_added_a_block(run) { 1 } else { 0 })
      and @run()[..max(@run().size - 1, 0)].is_prefix_of(run)
  }

  @is_refusing = false
  if @position == 0 { return }

  at = @position - 1
  shorter = @block_before(@position).without_last_letter()

  // A consonant that fits in the block before it was there until a vowel took it.
  if shorter is :lone_consonant(consonant)
      and @block_before(at).extended(:consonant(consonant)) is some(joined) {
    @line.set(at - 1, joined.symbol() else panic("the consonant is in the block"))
    @position = at
    @line.remove(at)
    prove @run()[..run.size - 2] == run[..run.size - 2]
  } else if shorter.symbol() is some(shown) {
    @line.set(at, shown)
    prove @run()[..run.size - 1] == run[..run.size - 1]
  } else {
    @run_start = min(@run_start, at)
    @position = at
    @line.remove(at)
    prove @run() == run[..max(run.size - 1, 0)]
  }

  proof spelling.keys_of_the_last_two(run)
  proof spelling.keys_of_the_last_two(@run())
}

// Makes the character before the cursor unfinished again, as a new run, unless the keypad can't
// type that character or a syllable is unfinished already. Either way, it ends any refusing.
export fn Label.reopen(edit self) {
  claim @text() == (old self).text() and @cursor() == old @cursor() and not @is_refusing
  claim if old @unfinished() is none and @cursor() > 0 and is_hangul(@text()[@cursor() - 1]) {
    @run() == [@text()[@cursor() - 1]]
  } else {
    @has_parts_of(old self)
  }

  @is_refusing = false
  if @position == 0 or @unfinished() is not none { return }
  if Block.of(@text()[@position - 1]) is not none { @run_start = @position - 1 }
}

// Ends the unfinished syllable, and moves back a character if it can.
export fn Label.left(edit self) {
  claim @rests_at((old self).text(), max(old @cursor() - 1, 0))

  @move_to(max(@position - 1, 0))
}

// Ends the unfinished syllable, and moves on a character if it can.
export fn Label.right(edit self) {
  claim @rests_at((old self).text(), min(old @cursor() + 1, @text().size))

  @move_to(min(@position + 1, @line.size))
}

// Ends the unfinished syllable, and moves to the label's start.
export fn Label.home(edit self) {
  claim @rests_at((old self).text(), 0)

  @move_to(0)
}

// Ends the unfinished syllable, and moves to the label's end.
export fn Label.end(edit self) {
  claim @rests_at((old self).text(), @text().size)

  @move_to(@line.size)
}

// Ends the unfinished syllable, and removes the character after the cursor if there is one.
export fn Label.delete(edit self) {
  spec text = (old self).text()
  spec cursor = old @cursor()

  claim @rests_at(if cursor < text.size { text.without(cursor) } else { text }, cursor)

  @finish()
  if @position < @line.size { @line.remove(@position) }
}

// Ends the unfinished syllable just as it's shown. For Print, call this and print the text.
export fn Label.finish(edit self) {
  claim @rests_at((old self).text(), old @cursor())

  @move_to(@position)
}

// Empties the label.
export fn Label.clear(edit self) {
  claim @rests_at([], 0)

  self = Label.new()
}

// Types a letter as though this block were the unfinished one. `press` passes the one that is, and
// `double` passes it without its last letter, so that the partner takes that letter's place.
fn Label.type_letter(edit self, block: Block, letter: Letter) fails LabelRefusal {
  proved require if letter is :vowel(vowel) { vowel.parts is none }

  // The second of these cases is only there for `double`.
  proved require block.symbol() == @run().last()
    or spelling.doubled_keys(@run().last()) == block.keys() + [letter.key()]

  claim if succeeds {
    keys_of_all(@run())
      == keys_of_all((old self).run()[..max((old self).run().size - 1, 0)])
        + block.keys()
        + [letter.key()]
  }

  // If a lone letter is doubled, its partner has to be able to stand where it did.
  spec run = @run()
  prove if run.size >= 2 { can_follow(run[run.size - 2], run[run.size - 1]) }
  proof if run.size >= 2 {
    partner_joins_only_where_plain_does(run[run.size - 2], Int(run[run.size - 1]))
  }

  (finished, building) = block.followed_by(letter)
  shown = building.symbol() else panic("the new letter is in the block")
  if @unfinished() is some(at) and finished is :empty {
    @line.set(at, shown)
    prove @run()[..run.size - 1] == run[..run.size - 1]
  } else {
    @start_refusing_if_full()
    if finished.symbol() is some(symbol) {
      // The finished block may have lost a letter, but it still suits both of its neighbors.
      prove can_follow(symbol, shown)
      prove if run.size >= 2 { can_follow(run[run.size - 2], symbol) }
      @line.set(@position - 1, symbol)
    }

    @line.insert(@position, shown)
    @position += 1
    prove if run.size > 0 { @run()[..run.size - 1] == run[..run.size - 1] }
  }

  proof spelling.keys_of_the_last_two(run)
  proof spelling.keys_of_the_last_two(@run())
  proof spelling.keys_of_the_last_two(@run()[..run.size])
}

// If there's no room for one more character, this refuses the key, and all typing after it.
fn Label.start_refusing_if_full(edit self) fails LabelRefusal {
  if not @line.is_full() { return }
  @is_refusing = true
  fail :full
}

// Returns the run's block that ends here. It's empty at the run's start, so that no letter can join
// the text outside.
fn Label.block_before(self, end: Int) -> Block {
  proved require end <= @position

  if end <= @run_start { return :empty }
  Block.of(@text()[end - 1]) else panic("a run has only blocks")
}

// Ends the run and any refusing, and puts the cursor here.
fn Label.move_to(edit self, position: Int) {
  proved require 0 <= position <= @line.size

  self = Label { line: @line, run_start: position, position, is_refusing: false }
}
