// A screen that's redrawn at each key, with the keypad's legend, the display and the last label.
#ifndef PANEL_H
#define PANEL_H

#include "firmware.h"

void panel_draw(const Display *display, bool has_left_out);

// Keeps a label in view, from the next drawing on. Returns false if there's no memory for it.
bool panel_keep_label(const uint32_t *text, size_t size);

void panel_erase(void);

#endif
