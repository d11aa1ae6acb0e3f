#include "text.h"

#include <stdio.h>

// Everything that the keypad can type is below U+0080, or from U+3131 to U+D7A3.
static void put_character(uint32_t character) {
  if (character < 0x80) {
    putchar(character);
  } else {
    putchar(0xE0 | character >> 12);
    putchar(0x80 | (character >> 6 & 0x3F));
    putchar(0x80 | (character & 0x3F));
  }
}

void put_text(const uint32_t *text, size_t size) {
  for (size_t i = 0; i < size; i++) put_character(text[i]);
}

void put_marked(const Display *display, size_t at, const char *open, const char *close) {
  bool is_unfinished = display->unfinished.is_some && (size_t)display->unfinished.value == at;
  if (is_unfinished) fputs(open, stdout);
  put_character(display->text.data[at]);
  if (is_unfinished) fputs(close, stdout);
}
