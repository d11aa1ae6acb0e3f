// A Korean keypad, simulated on standard input.
#ifndef KEYPAD_H
#define KEYPAD_H

#include <stdbool.h>
#include <stdint.h>

// This isn't a key. It stands for a character or a stray byte beyond ASCII that the keypad has no key
// for, and that the typist has to be warned of. It's Unicode's replacement character.
enum { DROPPED_TEXT = 0xFFFD };

// Waits for a key, or DROPPED_TEXT. Returns false when the input ends, or at Ctrl-C or Ctrl-D.
bool keypad_read(uint32_t *key);

#endif
