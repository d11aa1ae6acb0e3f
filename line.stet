// A line of characters that needs no heap.

// The most characters that a label holds.
export const label_capacity = 64

// Filling an array with zeros would take memset, from the C library.
const blank = ' '

pub type Line {
  places: [Char; label_capacity] = [blank; label_capacity],
  pub readonly size: Size = 0,
} where size <= label_capacity
  // Nothing is left behind past the end, so lines with the same text are equal.
  claim every at in @size..label_capacity { @places[at] == blank }

pub fn Line.new() -> Line { Line {} }

pub fn Line.text(self) -> [Char] { @places[..@size] }

pub fn Line.is_full(self) -> Bool { @size == label_capacity }

pub fn Line.set(edit self, at: Int, character: Char) {
  proved require 0 <= at < @size
  claim @text() == (old self).text().with_item_at(at, character)

  @places[at] = character
}

pub fn Line.insert(edit self, at: Int, character: Char) {
  proved require 0 <= at <= @size and not @is_full()
  claim @text() == (old self).text()[..at] + [character] + (old self).text()[at..]

  for from in reverse at..@size { @places[from + 1] = @places[from] }
  @places[at] = character
  @size += 1
}

pub fn Line.remove(edit self, at: Int) {
  proved require 0 <= at < @size
  claim @text() == (old self).text().without(at)

  for to in at..@size - 1 { @places[to] = @places[to + 1] }
  @size -= 1
  @places[@size] = blank
}
