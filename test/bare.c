// A caller with no C library and no startup code, as in a printer that has no operating system.
// test/bare.sh builds it. It exits with the line of the first check that fails, or with 0.
#include "hangul.h"

_Static_assert(sizeof(hangul_Composer) == 4, "README.md says that a composer is four bytes");
_Static_assert(sizeof(hangul_Label) == 288, "README.md says that a label is 288 bytes");

#define CHECK(condition) if (!(condition)) return __LINE__

// Here 0 stands for no character.
static bool holds(hangul_CharOrNone found, uint32_t wanted) {
  return wanted ? found.is_some && found.value == wanted : !found.is_some;
}

static bool press_gives(hangul_Composer *composer, uint32_t key, uint32_t finished, uint32_t building) {
  hangul_UpdateOrRefusal update = hangul_Composer_press(composer, key);
  return update.kind == hangul_UpdateOrRefusal_ok && holds(update.ok.finished, finished) &&
         update.ok.building == building && holds(hangul_Composer_building(composer), building);
}

static bool refuses(hangul_Composer *composer, uint32_t key) {
  hangul_UpdateOrRefusal update = hangul_Composer_press(composer, key);
  return update.kind == hangul_UpdateOrRefusal_failed && update.failed == hangul_Refusal_not_a_letter;
}

static bool backspace_gives(hangul_Composer *composer, bool took_letter, uint32_t building) {
  hangul_Undo undo = hangul_Composer_backspace(composer);
  return undo.took_letter == took_letter && holds(undo.building, building);
}

static int first_composer_failure(void) {
  // RAM needn't start out as zeros.
  hangul_Composer composer = {{0xFF, 0xFF, 0xFF, 0xFF}};
  hangul_Composer_new(&composer);
  CHECK(holds(hangul_Composer_building(&composer), 0));
  CHECK(press_gives(&composer, U'ㄷ', 0, U'ㄷ'));
  CHECK(press_gives(&composer, U'ㅏ', 0, U'다'));
  CHECK(press_gives(&composer, U'ㄹ', 0, U'달'));
  CHECK(press_gives(&composer, U'ㄱ', 0, U'닭'));

  // Some of these aren't characters at all, and one has ㅣ in its low half.
  CHECK(refuses(&composer, 0) && refuses(&composer, U'ㅘ') && refuses(&composer, 0xD800));
  CHECK(refuses(&composer, 0x10000 + U'ㅣ') && refuses(&composer, UINT32_MAX));

  // Those four bytes are all of the state, so a copy carries on by itself.
  hangul_Composer copy = composer;
  CHECK(press_gives(&composer, U'ㅣ', U'달', U'기'));
  CHECK(backspace_gives(&copy, true, U'달'));
  CHECK(backspace_gives(&composer, true, U'ㄱ'));
  CHECK(holds(hangul_Composer_finish(&copy), U'달'));
  CHECK(holds(hangul_Composer_finish(&copy), 0));
  CHECK(backspace_gives(&composer, true, 0));
  CHECK(backspace_gives(&composer, false, 0));
  return 0;
}

static bool accepts(hangul_Label *label, uint32_t key) {
  return hangul_Label_press(label, key).kind == hangul_NothingOrLabelRefusal_ok;
}

static bool refuses_as(hangul_Label *label, uint32_t key, hangul_LabelRefusal reason) {
  hangul_NothingOrLabelRefusal answer = hangul_Label_press(label, key);
  return answer.kind == hangul_NothingOrLabelRefusal_failed && answer.failed == reason;
}

enum { NONE = -1 };

static bool shows(const hangul_Label *label, const uint32_t *wanted, int64_t cursor, int64_t unfinished) {
  hangul_CharSlice text = hangul_Label_text(label);
  for (size_t i = 0; i < text.size; i++) {
    if (text.data[i] != wanted[i]) return false;
  }
  hangul_IntOrNone at = hangul_Label_unfinished(label);
  return wanted[text.size] == 0 && hangul_Label_cursor(label) == cursor &&
         (at.is_some ? at.value : NONE) == unfinished;
}

static int first_label_failure(void) {
  static hangul_Label label;
  for (size_t i = 0; i < sizeof label; i++) ((volatile uint8_t *)&label)[i] = 0xFF;
  hangul_Label_new(&label);
  CHECK(shows(&label, U"", 0, NONE));

  CHECK(accepts(&label, U'ㄱ') && accepts(&label, U'ㅗ'));
  CHECK(refuses_as(&label, 0x7, hangul_LabelRefusal_bad_key));
  CHECK(refuses_as(&label, 0xD800, hangul_LabelRefusal_bad_key));
  CHECK(refuses_as(&label, 0x110000, hangul_LabelRefusal_bad_key));
  CHECK(accepts(&label, U'ㅏ') && shows(&label, U"과", 1, 0));
  CHECK(accepts(&label, U'₩') && shows(&label, U"과₩", 2, NONE));

  hangul_Label_left(&label);
  hangul_Label_reopen(&label);
  hangul_Label_backspace(&label);
  CHECK(shows(&label, U"고₩", 1, 0));
  hangul_Label_finish(&label);
  CHECK(shows(&label, U"고₩", 1, NONE));
  hangul_Label_home(&label);
  hangul_Label_delete(&label);
  CHECK(shows(&label, U"₩", 0, NONE));
  hangul_Label_right(&label);
  hangul_Label_end(&label);
  CHECK(shows(&label, U"₩", 1, NONE));

  for (int i = 1; i < hangul_label_capacity; i++) CHECK(accepts(&label, U'0'));
  CHECK(refuses_as(&label, U'ㄱ', hangul_LabelRefusal_full));
  CHECK(refuses_as(&label, 0x7, hangul_LabelRefusal_bad_key));
  hangul_Label_clear(&label);
  CHECK(shows(&label, U"", 0, NONE));

  for (int i = 1; i < hangul_label_capacity; i++) CHECK(accepts(&label, U'0'));
  CHECK(accepts(&label, U'ㄱ') && refuses_as(&label, U'ㄷ', hangul_LabelRefusal_full));
  CHECK(refuses_as(&label, U'ㅏ', hangul_LabelRefusal_full));
  hangul_Label_reopen(&label);
  CHECK(accepts(&label, U'ㅏ'));
  hangul_Label_clear(&label);

  CHECK(accepts(&label, U'치') && accepts(&label, U'ㅈ'));
  CHECK(hangul_Label_double(&label).kind == hangul_NothingOrLabelRefusal_ok && shows(&label, U"치ㅉ", 2, 1));
  return 0;
}

// The kernel starts here, with the stack aligned differently than it is for a call.
__attribute__((force_align_arg_pointer, noreturn)) void _start(void) {
  enum { LINUX_EXIT = 60 };
  int line = first_composer_failure();
  if (line == 0) line = first_label_failure();
  __asm__ volatile("syscall" : : "a"(LINUX_EXIT), "D"(line));
  __builtin_unreachable();
}
