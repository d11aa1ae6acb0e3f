// Checks that a label that's copied by assignment takes its refusing with it, and then carries on by
// itself. It isn't in test/bare.c because a compiler may call memcpy to copy a label.
#include <assert.h>
#include "hangul.h"

static bool accepts(hangul_Label *label, uint32_t key) {
  return hangul_Label_press(label, key).kind == hangul_NothingOrLabelRefusal_ok;
}

static bool refuses_as_full(hangul_Label *label, uint32_t key) {
  hangul_NothingOrLabelRefusal answer = hangul_Label_press(label, key);
  return answer.kind == hangul_NothingOrLabelRefusal_failed && answer.failed == hangul_LabelRefusal_full;
}

static bool is_full_and_ends_in(const hangul_Label *label, uint32_t last) {
  hangul_CharSlice text = hangul_Label_text(label);
  return text.size == 64 && text.data[63] == last;
}

int main(void) {
  hangul_Label original;
  hangul_Label_new(&original);
  for (int i = 0; i < 63; i++) assert(accepts(&original, U'0'));
  assert(accepts(&original, U'ㄱ') && accepts(&original, U'ㅗ') && refuses_as_full(&original, U'ㅃ'));

  hangul_Label copy = original;
  assert(refuses_as_full(&copy, U'ㅏ'));
  hangul_Label_reopen(&copy);
  assert(accepts(&copy, U'ㅏ') && is_full_and_ends_in(&copy, U'과'));
  assert(refuses_as_full(&original, U'ㅏ') && is_full_and_ends_in(&original, U'고'));
}
