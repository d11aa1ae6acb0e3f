// What firmware would keep: the finished text, and a composer for the rest.
type Screen { text: Text = "", composer: Composer = Composer.new() }

fn Screen.press(edit self, key: Char) {
  update = @composer.press(u32(Int(key)))
  if update.finished is some(finished) { @text.push_char(finished) }
  expect update.building == @composer.building()
}

// Returns the text, with the unfinished block in brackets.
fn Screen.shown(self) -> Text {
  if @composer.building() is some(building) { "{@text}[{building}]" } else { @text }
}

fn typed(keys: Str) -> Text {
  var screen = Screen {}
  for key in keys.chars { screen.press(key) }
  screen.shown()
}

test "a syllable grows a letter at a time" {
  expect typed("") == ""
  expect typed("ㄱ") == "[ㄱ]"
  expect typed("ㄱㅏ") == "[가]"
  expect typed("ㄱㅏㄴ") == "[간]"
}

test "a vowel takes the last consonant of a final" {
  expect typed("ㄱㅏㄴㅏ") == "가[나]"
  expect typed("ㄷㅏㄹㄱ") == "[닭]"
  expect typed("ㄷㅏㄹㄱㅣ") == "달[기]"
  expect typed("ㄱㅏㅂㅅㅣ") == "갑[시]"
}

test "a doubled consonant is one letter" {
  expect typed("ㅂㅗㄲㅏ") == "보[까]"
  expect typed("ㅇㅣㅆㅓ") == "이[써]"
  expect typed("ㅁㅓㄱㄱㅗ") == "먹[고]"
  expect typed("ㄱㄱㅏ") == "ㄱ[가]"
}

test "a consonant that can't end the syllable begins the next" {
  expect typed("ㄱㅣㅁㅊ") == "김[ㅊ]"
  expect typed("ㄷㅏㄹㄱㅅ") == "닭[ㅅ]"
  expect typed("ㅇㅏㄸ") == "아[ㄸ]"
  expect typed("ㅇㅏㅃ") == "아[ㅃ]"
  expect typed("ㅇㅏㅉ") == "아[ㅉ]"
}

test "two vowels join if they make a compound" {
  expect typed("ㄱㅗㅏㄴㅗㅐㄷㅗㅣㅁㅜㅓㅇㅜㅔㄱㅜㅣㅇㅡㅣ") == "과놰되뭐웨귀[의]"
  expect typed("ㄱㅏㅣ") == "가[ㅣ]"
  expect typed("ㄱㅗㅏㅣ") == "과[ㅣ]"
  expect typed("ㄱㅗㄴㅏ") == "고[나]"
}

test "letters that can't form a block stand alone" {
  expect typed("ㅋㅋㅋ") == "ㅋㅋ[ㅋ]"
  expect typed("ㅠㅠ") == "ㅠ[ㅠ]"
  expect typed("ㅏㄴ") == "ㅏ[ㄴ]"
  expect typed("ㅗㅏ") == "[ㅘ]"
  expect typed("ㄱㅅㅏ") == "ㄱ[사]"
}

test "a key that isn't a letter changes nothing" {
  var screen = Screen {}
  for key in "ㄱㅏ".chars { screen.press(key) }

  // The last four are ㄳ, ㅘ, 가 and the conjoining form of ㄱ.
  key: u32 = each(0, 0x20, 0x3130, 0x3164, 0xD800, 0xFFFF_FFFF, 0x3133, 0x3158, 0xAC00, 0x1100)
  expect screen.composer.press(key) fails :not_a_letter
  expect screen.shown() == "[가]"
}
