// A Korean keypad, simulated on standard input.
#ifndef KEYPAD_H
#define KEYPAD_H

#include <stdbool.h>
#include <stdint.h>

// This stands for a character or a stray byte beyond ASCII that the keypad has no key for. It's
// Unicode's replacement character.
enum { NO_KEY = 0xFFFD };

// Waits for a key, or NO_KEY. Returns false when the input ends, or at Ctrl-C or Ctrl-D.
bool keypad_read(uint32_t *key);

#endif
