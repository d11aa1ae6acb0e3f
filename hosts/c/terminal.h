// Standard input, as the bytes that were typed, whether it's a terminal, a pipe or a file.
#ifndef TERMINAL_H
#define TERMINAL_H

#include <stdbool.h>

// Call this before anything reads standard input. If that's a terminal, it then passes on each key
// as it's pressed, until the program ends. Returns false, and sets errno, if it can't.
bool terminal_open(void);

// These are like getchar and ungetc, but they undo the terminal's translation of CR and LF.
int terminal_read(void);
void terminal_unread(int byte);

// Waits up to this long for a byte, and says whether none came. Only a terminal ever pauses.
bool terminal_pauses_for(int milliseconds);

#endif
