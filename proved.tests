// The laws are proved, so these only show that their conditions can be met.

fn codes(keys: Str) -> List<u32> { keys.char_list().map(key => u32(Int(key))) }

test "a letter and a backspace leave a label as it was" {
  var label = Label.new()
  for key in codes("ㄱㅣㅁ") { label.press(key) }
  label_backspace_undoes_a_letter(edit label, u32(Int('ㅏ')))
  expect label.text() == ['김'] and label.unfinished() == 0
}

test "a plain letter and double do what the partner's own key does" {
  var label = Label.new()
  for key in codes("ㅊㅣ") { label.press(key) }
  expect label_double_stands_in_for_shift(label, u32(Int('ㅈ')), u32(Int('ㅉ')))
}

test "typing changes nothing once a key hasn't fitted" {
  var label = Label.new()
  for key in codes("0".repeat(63) + "ㄱㅗ") { label.press(key) }
  later: List<Typing> = [:press(u32(Int('ㅏ'))), :press(0x7), :press(u32(Int('ㄱ'))), :double]
  expect label_keeps_its_text_once_a_key_does_not_fit(edit label, :press(u32(Int('ㅃ'))), later)
    == :full
  expect label.text().last() == '고' and label.unfinished() == 63
}

test "a syllable leaves the one before it as it was" {
  var composer = Composer.new()
  expect composer_types_any_syllable(edit composer, '달', codes("ㄷㅏㄹ")) == []
  expect composer_types_any_syllable(edit composer, '괅', codes("ㄱㅗㅏㄹㄱ")) == ['달']
  expect composer.building() == '괅'
}

test "one backspace undoes a letter that joined the block" {
  var composer = Composer.new()
  _ = composer_types_any_syllable(edit composer, '달', codes("ㄷㅏㄹ"))
  expect composer_backspace_undoes_a_joined_letter(edit composer, u32(Int('ㄱ')))
  expect composer.building() == '달'
}
