import ./model { Editor }

// Returns the display as the simulated printer's trace shows it.
fn Label.shown(self) -> Text {
  var shown = ""
  for at, character in @text() {
    if at == @cursor() { shown.add("|") }
    shown.add(if @unfinished() == at { "[{character}]" } else { "{character}" })
  }

  shown
}

// The top of model.tests says which key each sign stands for.
fn Label.pass(edit self, key: Char) {
  match key {
    '⌫' => @backspace()
    '⌦' => @delete()
    '←' => @left()
    '→' => @right()
    '⇤' => @home()
    '⇥' => @end()
    '↺' => @reopen()
    '²' => @double()
    '⎙' => @finish()
    '⌧' => @clear()
    else => @press(u32(Int(key)))
  }
}

// Passes these keys, and returns the display.
fn Label.after(edit self, keys: Str) -> Text {
  for key in keys.chars { @pass(key) }
  @shown()
}

fn label_of(keys: Str) -> Label {
  var label = Label.new()
  _ = label.after(keys)
  label
}

fn typed(keys: Str) -> Text { label_of(keys).shown() }

fn zeros(count: Int) -> Text { "0".repeat(count) }

test "a label keeps the finished text" {
  expect typed("") == ""
  expect typed("ㄷㅏㄹㄱㅣ") == "달[기]"
  expect typed("ㅂㅐㅊㅜㄱㅣㅁㅊㅣ 1/6") == "배추김치 1/6"
  expect typed("ㅋㅋㅠㅠ") == "ㅋ큐[ㅠ]"
}

test "any other character goes in as finished text" {
  expect typed("ㄱ된ㅏ") == "ㄱ된[ㅏ]"
  expect typed("가ㄴ") == "가[ㄴ]"
  expect typed("ㄱㅘㄳ") == "ㄱㅘㄳ"
  expect typed(" ~\u{A0}é😀\u{10FFFF}") == " ~\u{A0}é😀\u{10FFFF}"
}

test "a combining mark is a character of its own" {
  var label = label_of(zeros(62) + "e\u{301}")
  expect label.text().size == 64
  expect label.pass('1') fails :full
  expect label.after("⌫") == zeros(62) + "e"
}

test "saved text comes back as it was only if each character is finished" {
  expect typed("ㄱ⎙ㅏ⎙ ⎙5⎙g⎙") == "ㄱㅏ 5g"
  expect typed("ㄱㅏ 5g") == "가 5g"
}

test "a bad key is refused, and the syllable goes on" {
  var label = label_of("ㄱㅗ")
  key: u32 = each(0, 0x7, 0x1F, 0x7F, 0x80, 0x9F, 0xD800, 0xDFFF, 0x110000, 0xFFFF_FFFF)
  expect label.press(key) fails :bad_key
  expect label.after("ㅏ") == "[과]"
  expect label.after("₩") == "과₩"
}

test "a full label takes only a letter that joins its block" {
  var label = label_of(zeros(63) + "ㄱㅏㄴ")
  expect label.shown() == zeros(63) + "[간]"
  expect label.pass(each('ㅏ', ' ', 'ㄱ', '가')) fails :full
  expect label.press(0x7) fails :bad_key
  expect label.shown() == zeros(63) + "[간]"

  // Reopen ends the refusing, and a bad key doesn't start it again.
  label.reopen()
  expect label.press(0x7) fails :bad_key
  expect label.after("ㅈ") == zeros(63) + "[갅]"
  expect label.after("⎙") == zeros(63) + "갅"
  expect label.pass('ㅏ') fails :full
}

test "print ends the syllable, and clear empties everything" {
  expect typed("ㄷㅏㄹㄱ⎙ㅣ") == "닭[ㅣ]"
  expect typed("1ㄱ⌧ㅏ") == "[ㅏ]"
}

test "backspace moves a consonant back" {
  var label = label_of("ㄱㅣㅁㅏ")
  expect label.shown() == "기[마]"
  expect label.after("⌫") == "[김]"
  expect label.after("ㅊㅣ⎙") == "김치"
}

test "backspace goes back a letter at a time to the run's start" {
  var label = label_of("ㄷㅏㄹㄱㅣㅏ")
  expect label.shown() == "달기[ㅏ]"
  for shown in ["달[기]", "[닭]", "[달]", "[다]", "[ㄷ]", "", ""] {
    expect label.after("⌫") == shown
  }
}

test "a consonant doesn't go back to a block that it was never in" {
  expect typed("ㄱㅣㅁㅊㅣ⌫") == "김[ㅊ]"
  expect typed("ㅇㅏㄸㅏ⌫") == "아[ㄸ]"
  expect typed("가ㄴㅏ⌫") == "가[ㄴ]"
  expect typed("ㄱㅏ⎙ㄴㅏ⌫") == "가[ㄴ]"
}

test "outside a run, backspace deletes a whole character" {
  expect typed("ㄷㅏㄹㄱㅣ⎙⌫") == "달"
  expect typed("ㄷㅏㄹ ⌫ㄱ") == "달[ㄱ]"
  expect typed("ㄷㅏㄹ ⌫⌫") == ""
}

test "a stray letter and a backspace leave no trace, anywhere in a name" {
  keys = each(
    "ㄷㅏㄹㄱㄱㅏㄹㅂㅣ",
    "ㅁㅕㄹㅊㅣㅂㅗㄲㅇㅡㅁ 1/6",
    "ㄷㅗㅣㄴㅈㅏㅇㅉㅣㄱㅐ",
    "ㅋㅋㅗㅏㅠㅜㅓ",
  )
  var label = Label.new()
  for key in keys.chars {
    label.pass(key)
    for stray in "ㄱㄲㄴㄷㄸㄹㅁㅂㅃㅅㅆㅇㅈㅉㅊㅋㅌㅍㅎㅏㅐㅑㅒㅓㅔㅕㅖㅗㅛㅜㅠㅡㅣ".chars {
      var mended = copy label
      _ = mended.after("{stray}⌫")
      expect mended == label
    }
  }
}

test "the start of a label can be replaced" {
  var label = label_of("ㅂㅐㅊㅜㄱㅣㅁㅊㅣ 1/6")
  expect label.after("⎙⇤⌦⌦") == "|김치 1/6"
  expect label.after("ㅇㅕㄹㅁㅜ") == "열[무]|김치 1/6"
  expect label.after("⎙") == "열무|김치 1/6"
}

test "a cursor key ends the syllable, and goes as far as it can" {
  expect typed("1ㄱㅏ←") == "1|가"
  expect typed("1ㄱㅏ⇤←") == "|1가"
  expect typed("1ㄱㅏ⌦") == "1가"
  expect typed("12⇤ㄱㅏ→") == "가1|2"
  expect typed("12⇤ㄱㅏ⇥") == "가12"
  expect typed("12⇤ㄱㅏ⌦") == "가|2"
  expect typed("12⇤⌫") == "|12"
}

test "a cursor key that goes nowhere still ends the run" {
  var label = label_of("ㄷㅏㄹ→ㄱㅣ")
  expect label.shown() == "달[기]"
  for shown in ["달[ㄱ]", "달", ""] { expect label.after("⌫") == shown }
}

test "the text after the cursor counts toward the 64" {
  var label = label_of(zeros(63) + "⇤ㄱㅏㄴ")
  expect label.pass('ㅏ') fails :full
  expect label.after("↺ㅈ") == "[갅]|" + zeros(63)
  expect label.after("⌦ㅏ") == "갅[ㅏ]|" + zeros(62)
}

test "a syllable in the middle can be reopened and mended" {
  var label = label_of("ㄷㅏㄹㄱㅏㄹㅂㅣ")
  expect label.after("←") == "달갈|비"
  expect label.after("←") == "달|갈비"
  expect label.after("↺") == "[달]|갈비"
  expect label.after("ㄱ") == "[닭]|갈비"
  expect label.after("⇥") == "닭갈비"
  expect label.after("⌫") == "닭갈"
}

test "a reopened syllable is a run of just its own letters" {
  var label = label_of("된장1")
  expect label.after("↺") == "된장1"
  expect label.after("⌫↺") == "된[장]"
  for shown in ["된[자]", "된[ㅈ]", "된", ""] { expect label.after("⌫") == shown }
}

test "reopen takes any lone letter that the keypad can type" {
  expect typed("ㅘ↺⌫") == "[ㅗ]"
  expect typed("가ㄴ⎙↺ㅏ⌫") == "가[ㄴ]"
  expect typed("ㄳ↺") == "ㄳ"
}

test "reopen changes nothing at the start, or in a run" {
  expect typed("↺") == ""
  expect typed("가⇤↺") == "|가"
  expect typed("ㄱㅣㅁㅏ↺⌫") == "[김]"
}

test "double swaps a letter for its partner" {
  expect typed("ㄱ²ㄷ²ㅂ²ㅅ²ㅈ² ㅐ²ㅔ²") == "ㄲㄸㅃㅆㅉ ㅒ[ㅖ]"

  var label = label_of("ㄱ²")
  expect label.shown() == "[ㄲ]"
  expect label.after("ㅏㄱㄷㅜㄱㅣ⎙") == "깍두기"
}

test "a doubled final stays in its block if it can" {
  var label = label_of("ㅁㅕㄹㅊㅣㅂㅗㄱ")
  expect label.shown() == "멸치[복]"
  expect label.after("²") == "멸치[볶]"
  expect label.after("ㅇㅡㅁ⎙") == "멸치볶음"
}

test "a partner that can't be a final begins the next block" {
  var label = label_of("ㄱㅣㅁㅊㅣㅈ")
  expect label.shown() == "김[칮]"
  expect label.after("²") == "김치[ㅉ]"
  expect label.after("ㅣㄱㅐ⎙") == "김치찌개"
}

test "double splits a pair, and the partner is one letter of the run" {
  var label = label_of("ㄷㅡㄹㄱ")
  expect label.shown() == "[듥]"
  expect label.after("²") == "들[ㄲ]"
  expect label.after("ㅐ") == "들[깨]"
  expect label.after("⌫") == "들[ㄲ]"
  expect label.after("⌫") == "[들]"
}

test "double swaps a vowel once, and splits a compound" {
  var label = label_of("ㄱㅔ²")
  expect label.shown() == "[계]"
  expect label.after("²") == "[계]"
  expect label.after("⌧ㄱㅜㅔ") == "[궤]"
  expect label.after("²") == "구[ㅖ]"
}

test "double changes nothing if there's no letter to swap" {
  var label = label_of("²")
  expect label == Label.new()
  expect label.after("ㄱㅏㄴ²") == "[간]"
  expect label.after("ㅏ") == "가[나]"
  expect label.after("ㄱ→²") == "가낙"
}

test "double works after reopen" {
  var label = label_of("복음←↺²")
  expect label.shown() == "[볶]|음"
  expect label.after("⎙") == "볶|음"
}

test "double works after backspace" {
  var label = label_of("ㅁㅓㄱㄱㅗ")
  expect label.shown() == "먹[고]"
  expect label.after("⌫²") == "먹[ㄲ]"
  expect typed("ㅂㅗㄱㅏ⌫²") == "[볶]"
}

test "a partner never joins the text outside the run" {
  expect typed("보ㄱ²") == "보[ㄲ]"
  expect typed("ㄱ⎙ㅔ²") == "ㄱ[ㅖ]"
}

test "a full label refuses double only if the partner needs a place of its own" {
  expect typed(zeros(63) + "ㄱ²ㅔ²ㅅ²") == zeros(63) + "[꼤]"
  expect typed(zeros(62) + "ㅊㅣㅈ²") == zeros(62) + "치[ㅉ]"

  var label = label_of(zeros(63) + each("", "⇤") + each("ㅊㅣㅈ", "ㄷㅡㄹㄱ", "ㄱㅜㅔ", "ㅗㅐ"))
  before = copy label
  expect label.double() fails :full
  expect label == Label { ..before, is_refusing: true }
}

test "the keys of a syllable that didn't fit leave the one before it alone" {
  var label = label_of(zeros(63) + "ㄱㅜㄱ")
  for key in "ㄷ²ㅓㄱ".chars { expect label.pass(key) fails :full }
  expect label.shown() == zeros(63) + "[국]"
  expect label.after("⎙") == zeros(63) + "국"

  expect label.after("⌧" + zeros(63) + "ㄱㅗ") == zeros(63) + "[고]"
  for key in "ㅃㅏ".chars { expect label.pass(key) fails :full }
  expect label.after("⎙") == zeros(63) + "고"
}

test "backspace ends the refusing" {
  var label = label_of(zeros(63) + "ㄱㅜㄱ")
  expect label.pass('ㄷ') fails :full
  expect label.after("⌫") == zeros(63) + "[구]"
  expect label.after("ㄱ²") == zeros(63) + "[굮]"
  expect label.after("⌧" + zeros(63) + "ㅂㅗㄱ²") == zeros(63) + "[볶]"
}

test "a bad key doesn't end the refusing, and a reopen that does nothing else does" {
  var label = label_of(zeros(63) + "ㄱㅜㅔ")
  expect label.double() fails :full
  expect label.shown() == zeros(63) + "[궤]"
  expect label.press(0x7) fails :bad_key
  expect label.pass('ㄱ') fails :full
  expect label.after("↺") == zeros(63) + "[궤]"
  expect label.after("ㄱ") == zeros(63) + "[궥]"
}

// Returns these letters as they're pressed on a keypad that has no Shift.
fn without_shift(letters: [Char]) -> Text {
  var keys = letters.map(letter => "{letter}").join("")
  for pair in "ㄲㄱ ㄸㄷ ㅃㅂ ㅆㅅ ㅉㅈ ㅒㅐ ㅖㅔ".words().map(word => word.char_list()) {
    keys = keys.replace("{pair[0]}", "{pair[1]}²")
  }

  keys
}

test "every syllable can be typed with the plain letters and double" {
  set_time_limit(120s)
  var plain_keys = Set<Char>()
  for code in 0xAC00..=0xD7A3 {
    syllable = Char.of(u32(code)) else panic("every syllable is a character")
    keys = without_shift(model.keys_for(syllable))
    plain_keys.extend(keys.replace("²", "").char_list())
    expect typed(keys) == "[{syllable}]"
  }

  expect plain_keys.size == 26
}

fn pass_to_both(edit label: Label, edit editor: Editor, key: Char) {
  before = copy label
  if editor.pass(key) {
    label.pass(key)
  } else {
    expect label.pass(key) fails :full
    expect label == Label { ..before, is_refusing: true }
  }

  expect label.shown() == editor.shown()
}

// Backspace, Double and the letters that join in the most ways are repeated, so that they often
// meet.
const drawn_keys =
  "ㄱㄹㅅㅂㅗㅏㅣㄱㄹㅗㅏㅣㄲㄴㄷㄸㅈㅎㅜㅓㅡㅠㅐㅔ1닭고ㅘㄳ⌫⌫⌫⌫⌫⌦←→⇤⇥↺↺²²²²⎙⌧".char_list()

type KeyIndex = Int where 0 <= it < drawn_keys.size
type Room = Int where 0 <= it <= 64

test "any keys do what the model does, however full the label is" (
  room: Room,
  indexes: List<KeyIndex>,
) {
  var label = Label.new(), editor = Editor {}
  for key in zeros(64 - room).chars { pass_to_both(edit label, edit editor, key) }
  for index in indexes { pass_to_both(edit label, edit editor, drawn_keys[index]) }
}

test "any three keys do what the model does, after one that didn't fit" {
  var label = label_of(zeros(63)), editor = Editor { before: zeros(63).char_list() }
  start = each("ㄱㅗㅃ", "⇤ㄱㅜㅔ²", "ㄱㅜㄱ1", "⇤국ㄱ", "국⇤1")
  for key in start.chars { pass_to_both(edit label, edit editor, key) }
  expect editor.is_refusing

  keys = model.editing_keys + "ㄱㅏ²1".char_list()
  for _ in 0..3 {
    pass_to_both(edit label, edit editor, keys[each(0..keys.size)])
  }
}

test "the longest run can be taken back to its start" {
  var label = Label.new(), editor = Editor {}
  for key in ("ㄱㅗㅏㄹㄱ".repeat(65) + "⌫".repeat(321)).chars {
    pass_to_both(edit label, edit editor, key)
  }

  expect label == Label.new()
}

test "double does what the model does in every block, with room and without" {
  set_time_limit(120s)
  start = zeros(each(0, 63))
  for code in 0x3131..=0xD7A3 {
    symbol = Char.of(u32(code)) else panic("every block is a character")
    if model.keys_for(symbol).is_empty() { continue }

    var label = label_of(start), editor = Editor { before: start.char_list() }
    for key in "{symbol}↺²²⌫".chars { pass_to_both(edit label, edit editor, key) }
  }
}
