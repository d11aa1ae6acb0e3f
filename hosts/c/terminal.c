// Runs the firmware, with standard output in place of the display and the print head.
#include <stdio.h>
#include <string.h>
#include "firmware.h"
#include "keypad.h"

static bool is_tracing;

// Everything that the keypad can type is below U+0080, or from U+3131 to U+D7A3.
static void put_character(uint32_t character) {
  if (character < 0x80) {
    putchar(character);
  } else {
    putchar(0xE0 | character >> 12);
    putchar(0x80 | (character >> 6 & 0x3F));
    putchar(0x80 | (character & 0x3F));
  }
}

static void put_text(const uint32_t *text, size_t size) {
  for (size_t i = 0; i < size; i++) put_character(text[i]);
}

void display_show(const uint32_t *text, size_t size, hangul_CharOrNone building) {
  if (!is_tracing) return;
  fputs("display: ", stdout);
  put_text(text, size);
  if (building.is_some) {
    putchar('[');
    put_character(building.value);
    putchar(']');
  }
  putchar('\n');
}

void print_head_print(const uint32_t *text, size_t size) {
  fputs("label: ", stdout);
  put_text(text, size);
  putchar('\n');
}

int main(int argc, char **argv) {
  is_tracing = argc == 2 && strcmp(argv[1], "--trace") == 0;
  if (argc > 1 && !is_tracing) {
    fputs("usage: printer [--trace]\n", stderr);
    return 2;
  }

  Firmware firmware;
  firmware_start(&firmware);
  for (uint32_t key; keypad_read(&key);) firmware_key(&firmware, key);
  firmware_stop(&firmware);

  if (ferror(stdin) || fflush(stdout) != 0 || ferror(stdout)) {
    perror("printer");
    return 1;
  }
  return 0;
}
