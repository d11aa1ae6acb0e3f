import unicode

expect syllable(:g, :a, none) == '가'
expect syllable(:d, :a, :rg) == '닭'
expect syllable(:h, :i, :h) == '힣'

expect Vowel.o.joined(:a) == :wa
expect Vowel.a.joined(:o) is none
expect Final.of(:r, :g) == :rg
expect Final.of(:g, :r) is none
expect Final.of(:dd) is none

test "Unicode composes each consonant and vowel into the same syllable" {
  for initial in Consonant.all {
    for vowel in Vowel.all {
      expect "{syllable(initial, vowel, none)}" == unicode.nfkc("{initial.symbol}{vowel.symbol}")
    }
  }
}

test "only the keypad's 33 letters have keys" {
  var keys = ""
  for code in 0..=0xFFFF {
    if Letter.of(u32(code)) is not none { keys.push_char(Char.of(u32(code)) else panic("no Char")) }
  }

  expect keys == "ㄱㄲㄴㄷㄸㄹㅁㅂㅃㅅㅆㅇㅈㅉㅊㅋㅌㅍㅎㅏㅐㅑㅒㅓㅔㅕㅖㅗㅛㅜㅠㅡㅣ"
}
