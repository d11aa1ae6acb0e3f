// The label printer's firmware, and the hardware that it drives.
#ifndef FIRMWARE_H
#define FIRMWARE_H

#include <stddef.h>
#include <stdint.h>
#include "hangul.h"

// Any other key is the code point of a letter, a syllable, a digit, a space or a punctuation mark.
enum {
  KEY_BACKSPACE = 0x110000, KEY_PRINT, KEY_CLEAR, KEY_DOUBLE,
  KEY_LEFT, KEY_RIGHT, KEY_HOME, KEY_END, KEY_DELETE, KEY_REOPEN,
};

typedef struct {
  hangul_Label label;
} Firmware;

typedef struct {
  hangul_CharSlice text;
  size_t cursor;                // The number of characters before the cursor.
  hangul_IntOrNone unfinished;  // The index of the character that's still being built.
  bool was_full;                // The last key didn't fit.
} Display;

void firmware_start(Firmware *firmware);
void firmware_key(Firmware *firmware, uint32_t key);

// The hardware provides these.
void display_show(const Display *display);
void print_head_print(const uint32_t *text, size_t size);

#endif
