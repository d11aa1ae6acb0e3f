// Keeps the label's text, and leaves the syllable that's being built to the library.
#include "firmware.h"

#include <stdlib.h>

static void append(Firmware *firmware, uint32_t character) {
  if (firmware->size == firmware->capacity) {
    firmware->capacity = firmware->capacity ? 2 * firmware->capacity : 32;
    firmware->text = realloc(firmware->text, firmware->capacity * sizeof *firmware->text);
    if (!firmware->text) halt("out of memory");
  }
  firmware->text[firmware->size++] = character;
}

static void finish_syllable(Firmware *firmware) {
  hangul_CharOrNone last = hangul_Composer_finish(&firmware->composer);
  if (last.is_some) append(firmware, last.value);
}

static void type(Firmware *firmware, uint32_t key) {
  hangul_UpdateOrRefusal update = hangul_Composer_press(&firmware->composer, key);
  if (update.kind == hangul_UpdateOrRefusal_ok) {
    if (update.ok.finished.is_some) append(firmware, update.ok.finished.value);
  } else {
    // It isn't a letter, so it goes on the label as it is, after the syllable.
    finish_syllable(firmware);
    append(firmware, key);
  }
}

static void refresh_display(const Firmware *firmware) {
  display_show(firmware->text, firmware->size, hangul_Composer_building(&firmware->composer));
}

void firmware_start(Firmware *firmware) {
  *firmware = (Firmware){0};
  hangul_Composer_new(&firmware->composer);
  refresh_display(firmware);
}

void firmware_key(Firmware *firmware, uint32_t key) {
  switch (key) {
    case KEY_BACKSPACE:
      if (!hangul_Composer_backspace(&firmware->composer).took_letter && firmware->size > 0) {
        firmware->size--;
      }
      break;
    case KEY_PRINT:
      // The text stays on the display, ready for the next jar.
      finish_syllable(firmware);
      if (firmware->size > 0) print_head_print(firmware->text, firmware->size);
      break;
    case KEY_CLEAR:
      hangul_Composer_finish(&firmware->composer);
      firmware->size = 0;
      break;
    default:
      type(firmware, key);
  }
  refresh_display(firmware);
}

void firmware_stop(Firmware *firmware) { free(firmware->text); }
