// Writes the display, the labels and the warnings, in one of three forms. If standard output can't
// be written, the program halts.
#ifndef OUTPUT_H
#define OUTPUT_H

#include "firmware.h"

typedef enum {
  OUTPUT_PANEL,   // A screen that's redrawn at each key, for a terminal.
  OUTPUT_LABELS,  // A line for each label, for a pipe.
  OUTPUT_TRACE,   // Those lines, and one for the display after each key.
} OutputForm;

void output_open(OutputForm form);
void output_close(void);

void output_display(const Display *display, bool has_left_out);
void output_label(const uint32_t *text, size_t size);

// The panel warns as soon as some input is left out, and the other forms warn at each Print.
void output_warning_at_once(const Display *display);
void output_warning_of_print(size_t number);

// Closes the output, gives the reason on standard error, and exits with status 1.
_Noreturn void output_halt(const char *reason);

#endif
