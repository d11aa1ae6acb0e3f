import ./model { Typist }

// What firmware would keep: the finished text, and a composer for the rest.
type Screen { text: Text = "", composer: Composer = Composer.new() }

fn Screen.press(edit self, key: Char) {
  update = @composer.press(u32(Int(key)))
  if update.finished is some(finished) { @text.push_char(finished) }
  expect update.building == @composer.building()
}

fn Screen.backspace(edit self) {
  undo = @composer.backspace()
  if not undo.took_letter { _ = @text.pop() }
  expect undo.building == @composer.building()
}

fn Screen.finish(edit self) {
  if @composer.finish() is some(finished) { @text.push_char(finished) }
}

// Returns the text, with the unfinished block in brackets.
fn Screen.shown(self) -> Text {
  if @composer.building() is some(building) { "{@text}[{building}]" } else { @text }
}

// In keys, ⌫ stands for Backspace and ⎙ for Print, as in the other tests.
fn typed(keys: Str) -> Text {
  var screen = Screen {}
  for key in keys.chars {
    match key {
      '⌫' => screen.backspace()
      '⎙' => screen.finish()
      else => screen.press(key)
    }
  }

  screen.shown()
}

test "a syllable grows a letter at a time" {
  expect typed("") == ""
  expect typed("ㄱ") == "[ㄱ]"
  expect typed("ㄱㅏ") == "[가]"
  expect typed("ㄱㅏㄴ") == "[간]"
}

test "a vowel takes the last consonant of a final" {
  expect typed("ㄱㅏㄴㅏ") == "가[나]"
  expect typed("ㄷㅏㄹㄱ") == "[닭]"
  expect typed("ㄷㅏㄹㄱㅣ") == "달[기]"
  expect typed("ㄱㅏㅂㅅㅣ") == "갑[시]"
}

test "a doubled consonant is one letter" {
  expect typed("ㅂㅗㄲㅏ") == "보[까]"
  expect typed("ㅇㅣㅆㅓ") == "이[써]"
  expect typed("ㅁㅓㄱㄱㅗ") == "먹[고]"
  expect typed("ㄱㄱㅏ") == "ㄱ[가]"
}

test "a consonant that can't end the syllable begins the next" {
  expect typed("ㄱㅣㅁㅊ") == "김[ㅊ]"
  expect typed("ㄷㅏㄹㄱㅅ") == "닭[ㅅ]"
  expect typed("ㅇㅏㄸ") == "아[ㄸ]"
  expect typed("ㅇㅏㅃ") == "아[ㅃ]"
  expect typed("ㅇㅏㅉ") == "아[ㅉ]"
}

test "two vowels join if they make a compound" {
  expect typed("ㄱㅗㅏㄴㅗㅐㄷㅗㅣㅁㅜㅓㅇㅜㅔㄱㅜㅣㅇㅡㅣ") == "과놰되뭐웨귀[의]"
  expect typed("ㄱㅏㅣ") == "가[ㅣ]"
  expect typed("ㄱㅗㅏㅣ") == "과[ㅣ]"
  expect typed("ㄱㅗㄴㅏ") == "고[나]"
}

test "letters that can't form a block stand alone" {
  expect typed("ㅋㅋㅋ") == "ㅋㅋ[ㅋ]"
  expect typed("ㅠㅠ") == "ㅠ[ㅠ]"
  expect typed("ㅏㄴ") == "ㅏ[ㄴ]"
  expect typed("ㅗㅏ") == "[ㅘ]"
  expect typed("ㄱㅅㅏ") == "ㄱ[사]"
}

test "a key that isn't a letter changes nothing" {
  var screen = Screen {}
  for key in "ㄱㅏ".chars { screen.press(key) }

  // The last four are ㄳ, ㅘ, 가 and the conjoining form of ㄱ.
  key: u32 = each(0, 0x20, 0x3130, 0x3164, 0xD800, 0xFFFF_FFFF, 0x3133, 0x3158, 0xAC00, 0x1100)
  expect screen.composer.press(key) fails :not_a_letter
  expect screen.shown() == "[가]"
}

test "backspace takes a syllable apart a letter at a time" {
  for count, expected in ["[괅]", "[괄]", "[과]", "[고]", "[ㄱ]", "", ""] {
    expect typed("ㄱㅗㅏㄹㄱ" + "⌫".repeat(count)) == expected
  }

  expect typed("ㅡㅣ⌫") == "[ㅡ]"
}

test "backspace takes all of a letter that has its own key" {
  expect typed("ㅂㅗㄲ⌫") == "[보]"
  expect typed("ㄲ⌫") == ""
  expect typed("ㄱㅐ⌫") == "[ㄱ]"
}

test "typing goes on after a backspace" {
  expect typed("ㄷㅏㄹㅁ⌫ㄱ") == "[닭]"
  expect typed("ㄱㅗㅏ⌫ㅣ") == "[괴]"
  expect typed("ㄷㅏㄹㄱㅣ⌫") == "달[ㄱ]"
  expect typed("ㄷㅏㄹㄱㅣ⌫ㅑㄹ") == "달[걀]"
}

test "backspace leaves finished text to the caller" {
  expect typed("ㄷㅏㄹㄱㅣ⌫⌫") == "달"
  expect typed("ㄷㅏㄹㄱㅣ⌫⌫⌫") == ""
  expect typed("ㄷㅏㄹㄱㅣ⌫⌫ㅏ") == "달[ㅏ]"
}

test "finishing hands over what's shown, once" {
  expect typed("⎙") == ""
  expect typed("ㄱㅣㅁㅊ⎙") == "김ㅊ"
  expect typed("ㄷㅏㄹㄱ⎙⎙") == "닭"
  expect typed("ㄷㅏㄹㄱ⎙ㅣ") == "닭[ㅣ]"
}

const letter_keys = "ㄱㄲㄴㄷㄸㄹㅁㅂㅃㅅㅆㅇㅈㅉㅊㅋㅌㅍㅎㅏㅐㅑㅒㅓㅔㅕㅖㅗㅛㅜㅠㅡㅣ".char_list()

type KeyIndex = Int where 0 <= it < 33
type Step = press(KeyIndex) | backspace | finish

fn take_step(edit screen: Screen, edit typist: Typist, step: Step) {
  match step {
    :press(index) => {
      screen.press(letter_keys[index])
      typist.press(letter_keys[index])
    }
    :backspace => {
      screen.backspace()
      typist.backspace()
    }
    :finish => {
      screen.finish()
      typist.finish()
    }
  }

  expect screen.shown() == typist.shown()
}

// Returns the keys of each block that can be on the screen, including the empty one.
fn every_block() -> List<List<Char>> {
  var blocks: List<List<Char>> = [[]]
  blocks += model.initials + model.vowels
  for initial in model.initials {
    for vowel in model.vowels {
      blocks.push(initial + vowel)
      for final in model.finals { blocks.push(initial + vowel + final) }
    }
  }

  blocks
}

test "every key does what the model does, in every block" {
  set_time_limit(120s)
  var steps: List<Step> = [:backspace, :finish]
  for index in 0..33 { steps.push(:press(index)) }

  blocks = every_block()
  expect blocks.size == 1 + 19 + 21 + 11_172
  for keys in blocks {
    var start = Screen {}
    for key in keys { start.press(key) }
    for step in steps {
      var screen = copy start, typist = Typist { keys }
      take_step(edit screen, edit typist, step)
    }
  }
}

test "any run of keys does what the model does" (steps: List<Step>) {
  var screen = Screen {}, typist = Typist {}
  for step in steps { take_step(edit screen, edit typist, step) }
}

test "typing a letter at a time gives the same blocks as seeing them all" (
  indexes: List<KeyIndex>,
) {
  keys = indexes.map(index => letter_keys[index])
  expected = model.lay_out(keys).map(block => "{block.symbol}").join("")
  expect typed(keys.map(key => "{key}").join("") + "⎙") == expected
}
