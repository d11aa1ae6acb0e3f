// Passes each key to the library's label, and shows or prints what that holds.
#include "firmware.h"

static void refresh_display(const hangul_Label *label, bool was_full) {
  display_show(&(Display){
      .text = hangul_Label_text(label),
      .cursor = hangul_Label_cursor(label),
      .unfinished = hangul_Label_unfinished(label),
      .was_full = was_full,
  });
}

// The text stays on the display, ready for the next jar.
static void print(hangul_Label *label) {
  hangul_Label_finish(label);
  hangul_CharSlice text = hangul_Label_text(label);
  if (text.size > 0) print_head_print(text.data, text.size);
}

static bool is_full(hangul_NothingOrLabelRefusal answer) {
  return answer.kind == hangul_NothingOrLabelRefusal_failed && answer.failed == hangul_LabelRefusal_full;
}

void firmware_start(Firmware *firmware) {
  hangul_Label_new(&firmware->label);
  refresh_display(&firmware->label, false);
}

void firmware_key(Firmware *firmware, uint32_t key) {
  hangul_Label *label = &firmware->label;
  bool was_full = false;
  switch (key) {
    case KEY_BACKSPACE: hangul_Label_backspace(label); break;
    case KEY_PRINT: print(label); break;
    case KEY_CLEAR: hangul_Label_clear(label); break;
    case KEY_DOUBLE: was_full = is_full(hangul_Label_double(label)); break;
    case KEY_LEFT: hangul_Label_left(label); break;
    case KEY_RIGHT: hangul_Label_right(label); break;
    case KEY_HOME: hangul_Label_home(label); break;
    case KEY_END: hangul_Label_end(label); break;
    case KEY_DELETE: hangul_Label_delete(label); break;
    case KEY_REOPEN: hangul_Label_reopen(label); break;
    default: was_full = is_full(hangul_Label_press(label, key));
  }
  refresh_display(label, was_full);
}
