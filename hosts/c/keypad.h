// A Korean keypad, simulated on standard input.
#ifndef KEYPAD_H
#define KEYPAD_H

#include <stdbool.h>
#include <stdint.h>

// Call this before anything reads standard input.
void keypad_start(void);

// Waits for a key. Returns false when the input ends, or at Ctrl-C or Ctrl-D.
bool keypad_read(uint32_t *key);

#endif
