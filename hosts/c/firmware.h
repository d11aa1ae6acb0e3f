// The label printer's firmware, and the hardware that it drives.
#ifndef FIRMWARE_H
#define FIRMWARE_H

#include <stddef.h>
#include <stdint.h>
#include "hangul.h"

// Any other key is the code point of a letter, a digit, a space or a punctuation mark.
enum { KEY_BACKSPACE = 0x110000, KEY_PRINT, KEY_CLEAR };

typedef struct {
  uint32_t *text;  // The finished text, as code points.
  size_t size, capacity;
  hangul_Composer composer;
} Firmware;

void firmware_start(Firmware *firmware);
void firmware_key(Firmware *firmware, uint32_t key);
void firmware_stop(Firmware *firmware);

// The hardware provides these.
void display_show(const uint32_t *text, size_t size, hangul_CharOrNone building);
void print_head_print(const uint32_t *text, size_t size);
_Noreturn void halt(const char *reason);

#endif
