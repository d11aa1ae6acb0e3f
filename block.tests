expect Block.of('닭') == :closed(:d, :a, :rg)
expect Block.of('과') == :open(:g, :wa)
expect Block.of('ㄲ') == :lone_consonant(:gg)
expect Block.of('ㅘ') == :lone_vowel(:wa)
expect Block.of('ㄳ') is none

test "each block is found from its character, and no other character has one" {
  var count = 0
  for code in 0..=0x10FFFF {
    symbol = Char.of(u32(code)) else continue
    block = Block.of(symbol) else continue
    expect block.symbol() == symbol
    count += 1
  }

  expect count == 19 + 21 + 11_172
}
