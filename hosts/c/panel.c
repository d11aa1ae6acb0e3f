#include "panel.h"

#include <stdio.h>
#include <stdlib.h>
#include <string.h>
#include "text.h"

#define CLEAR_SCREEN "\033[H\033[J"
#define UNDERLINE "\033[4m"
#define REVERSE "\033[7m"
#define NORMAL "\033[0m"
#define SAVE_CURSOR "\0337"
#define RESTORE_CURSOR "\0338"

static const char legend[] =
    "  qㅂ wㅈ eㄷ rㄱ tㅅ yㅛ uㅕ iㅑ oㅐ pㅔ     Qㅃ Wㅉ Eㄸ Rㄲ Tㅆ Oㅒ Pㅖ\n"
    "   aㅁ sㄴ dㅇ fㄹ gㅎ hㅗ jㅓ kㅏ lㅣ\n"
    "     zㅋ xㅌ cㅊ vㅍ bㅠ nㅜ mㅡ\n\n"
    "  Tab is Double: after ㄱ ㄷ ㅂ ㅅ ㅈ ㅐ ㅔ, it makes ㄲ ㄸ ㅃ ㅆ ㅉ ㅒ ㅖ.\n"
    "  Enter prints, Backspace undoes, Ctrl-U clears and Ctrl-D quits.\n"
    "  Left, Right, Home, End and Delete edit, and Ctrl-R reopens a syllable.\n\n";

static uint32_t *last_label;
static size_t last_label_size, label_count;

// This breaks a long label's row itself, and leaves the last column for the cursor. If the terminal
// did it, a cursor that belongs at the start of the second row would be left on the first.
void panel_draw(const Display *display, bool has_left_out) {
  enum { SCREEN_COLUMNS = 80 };
  static const char heading[] = "  Display: ";
  const int margin = sizeof heading - 1;

  printf(CLEAR_SCREEN "%s%s", legend, heading);
  int column = margin;
  for (size_t at = 0; at < display->text.size; at++) {
    int width = display->text.data[at] < 0x80 ? 1 : 2;
    if (column + width >= SCREEN_COLUMNS) {
      printf("\n%*s", margin, "");
      column = margin;
    }
    if (at == display->cursor) fputs(SAVE_CURSOR, stdout);
    put_marked(display, at, UNDERLINE, NORMAL);
    column += width;
  }
  if (display->cursor == display->text.size) fputs(SAVE_CURSOR, stdout);
  if (display->was_full) fputs("\n  The label is full.", stdout);
  if (has_left_out) fputs("\n  Some input was left out.", stdout);
  if (label_count > 0) {
    printf("\n\n  Label %zu: " REVERSE " ", label_count);
    put_text(last_label, last_label_size);
    fputs(" " NORMAL, stdout);
  }
  fputs(RESTORE_CURSOR, stdout);
}

bool panel_keep_label(const uint32_t *text, size_t size) {
  last_label = realloc(last_label, size * sizeof *text);
  if (!last_label) return false;
  memcpy(last_label, text, size * sizeof *text);
  last_label_size = size;
  label_count++;
  return true;
}

void panel_erase(void) { fputs(CLEAR_SCREEN, stdout); }
