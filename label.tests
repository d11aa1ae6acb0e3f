import ./model { Editor }

// Returns the display as the simulated printer's trace shows it.
fn Label.shown(self) -> Text {
  var shown = ""
  for at, character in @text() {
    if at == @cursor() { shown.add("|") }
    shown.add(if @unfinished() == at { "[{character}]" } else { "{character}" })
  }

  shown
}

// These signs stand for keys: ⎙ is Print and ⌧ is Clear.
fn Label.pass(edit self, key: Char) {
  match key {
    '⎙' => @finish()
    '⌧' => @clear()
    else => @press(u32(Int(key)))
  }
}

// Passes these keys, and returns the display.
fn Label.after(edit self, keys: Str) -> Text {
  for key in keys.chars { @pass(key) }
  @shown()
}

fn label_of(keys: Str) -> Label {
  var label = Label.new()
  _ = label.after(keys)
  label
}

fn typed(keys: Str) -> Text { label_of(keys).shown() }

fn zeros(count: Int) -> Text { "0".repeat(count) }

test "a label keeps the finished text" {
  expect typed("") == ""
  expect typed("ㄷㅏㄹㄱㅣ") == "달[기]"
  expect typed("ㅂㅐㅊㅜㄱㅣㅁㅊㅣ 1/6") == "배추김치 1/6"
  expect typed("ㅋㅋㅠㅠ") == "ㅋ큐[ㅠ]"
}

test "any other character goes in as finished text" {
  expect typed("ㄱ된ㅏ") == "ㄱ된[ㅏ]"
  expect typed("가ㄴ") == "가[ㄴ]"
  expect typed("ㄱㅘㄳ") == "ㄱㅘㄳ"
  expect typed(" ~\u{A0}é😀\u{10FFFF}") == " ~\u{A0}é😀\u{10FFFF}"
}

test "a bad key is refused, and the syllable goes on" {
  var label = label_of("ㄱㅗ")
  key: u32 = each(0, 0x7, 0x1F, 0x7F, 0x80, 0x9F, 0xD800, 0xDFFF, 0x110000, 0xFFFF_FFFF)
  expect label.press(key) fails :bad_key
  expect label.after("ㅏ") == "[과]"
  expect label.after("₩") == "과₩"
}

test "a full label takes only a letter that joins its block" {
  var label = label_of(zeros(63) + "ㄱㅏㄴ")
  expect label.shown() == zeros(63) + "[간]"
  for key in "ㅏ ㄱ가".chars { expect label.pass(key) fails :full }
  expect label.press(0x7) fails :bad_key
  expect label.shown() == zeros(63) + "[간]"
  expect label.after("ㅈ") == zeros(63) + "[갅]"
  expect label.after("⎙") == zeros(63) + "갅"
  expect label.pass('ㅏ') fails :full
}

test "print ends the syllable, and clear empties everything" {
  expect typed("ㄷㅏㄹㄱ⎙ㅣ") == "닭[ㅣ]"
  expect typed("1ㄱ⌧ㅏ") == "[ㅏ]"
}

// Returns false if the key doesn't fit.
fn pass_to_model(edit editor: Editor, key: Char) -> Bool {
  match key {
    '⎙' => editor.end_run()
    '⌧' => editor = Editor {}
    else => return editor.press(key)
  }

  true
}

fn pass_to_both(edit label: Label, edit editor: Editor, key: Char) {
  before = copy label
  if pass_to_model(edit editor, key) {
    label.pass(key)
  } else {
    expect label.pass(key) fails :full
    expect label == before
  }

  expect label.shown() == editor.shown()
}

// The letters that join in the most ways are listed twice, so that they often meet.
const drawn_keys = "ㄱㄹㅅㅂㅗㅏㅣㄱㄹㅗㅏㅣㄲㄴㄸㅈㅎㅜㅓㅡㅠ1닭고ㅘㄳ⎙⌧".char_list()

type KeyIndex = Int where 0 <= it < drawn_keys.size
type Room = Int where 0 <= it <= 64

test "any keys do what the model does, however full the label is" (
  room: Room,
  indexes: List<KeyIndex>,
) {
  var label = Label.new(), editor = Editor {}
  for key in zeros(64 - room).chars { pass_to_both(edit label, edit editor, key) }
  for index in indexes { pass_to_both(edit label, edit editor, drawn_keys[index]) }
}
