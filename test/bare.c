// A caller with no C library and no startup code, as in a printer that has no operating system.
// test/bare.sh builds it. It exits with the line of the first check that fails, or with 0.
#include "hangul.h"

_Static_assert(sizeof(hangul_Composer) == 4, "README.md says that the state is four bytes");

#define CHECK(condition) if (!(condition)) return __LINE__

// Here 0 stands for no character.
static bool holds(hangul_CharOrNone found, uint32_t wanted) {
  return wanted ? found.is_some && found.value == wanted : !found.is_some;
}

static bool press_gives(hangul_Composer *composer, uint32_t key, uint32_t finished, uint32_t building) {
  hangul_UpdateOrRefusal update = hangul_Composer_press(composer, key);
  return update.kind == hangul_UpdateOrRefusal_ok && holds(update.ok.finished, finished) &&
         update.ok.building == building && holds(hangul_Composer_building(composer), building);
}

static bool refuses(hangul_Composer *composer, uint32_t key) {
  hangul_UpdateOrRefusal update = hangul_Composer_press(composer, key);
  return update.kind == hangul_UpdateOrRefusal_failed && update.failed == hangul_Refusal_not_a_letter;
}

static bool backspace_gives(hangul_Composer *composer, bool took_letter, uint32_t building) {
  hangul_Undo undo = hangul_Composer_backspace(composer);
  return undo.took_letter == took_letter && holds(undo.building, building);
}

// The sample firmware never reads `building` from an Update or an Undo, so only this does from C.
static int first_failure(void) {
  // RAM needn't start out as zeros.
  hangul_Composer composer = {{0xFF, 0xFF, 0xFF, 0xFF}};
  hangul_Composer_new(&composer);
  CHECK(holds(hangul_Composer_building(&composer), 0));
  CHECK(press_gives(&composer, U'ㄷ', 0, U'ㄷ'));
  CHECK(press_gives(&composer, U'ㅏ', 0, U'다'));
  CHECK(press_gives(&composer, U'ㄹ', 0, U'달'));
  CHECK(press_gives(&composer, U'ㄱ', 0, U'닭'));

  // Some of these aren't characters at all, and one has ㅣ in its low half.
  CHECK(refuses(&composer, 0) && refuses(&composer, U'ㅘ') && refuses(&composer, 0xD800));
  CHECK(refuses(&composer, 0x10000 + U'ㅣ') && refuses(&composer, UINT32_MAX));

  // Those four bytes are all of the state, so a copy carries on by itself.
  hangul_Composer copy = composer;
  CHECK(press_gives(&composer, U'ㅣ', U'달', U'기'));
  CHECK(backspace_gives(&copy, true, U'달'));
  CHECK(backspace_gives(&composer, true, U'ㄱ'));
  CHECK(holds(hangul_Composer_finish(&copy), U'달'));
  CHECK(holds(hangul_Composer_finish(&copy), 0));
  CHECK(backspace_gives(&composer, true, 0));
  CHECK(backspace_gives(&composer, false, 0));
  return 0;
}

// The kernel starts here, with the stack aligned differently than it is for a call.
__attribute__((force_align_arg_pointer, noreturn)) void _start(void) {
  enum { LINUX_EXIT = 60 };
  __asm__ volatile("syscall" : : "a"(LINUX_EXIT), "D"(first_failure()));
  __builtin_unreachable();
}
