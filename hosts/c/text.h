// Puts the label's characters on standard output, as UTF-8.
#ifndef TEXT_H
#define TEXT_H

#include "firmware.h"

void put_text(const uint32_t *text, size_t size);

// Puts one of the display's characters, between these marks if it's the unfinished one.
void put_marked(const Display *display, size_t at, const char *open, const char *close);

#endif
