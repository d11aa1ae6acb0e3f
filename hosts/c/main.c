// Runs the firmware, with standard input in place of the keypad, and standard output in place of the
// display and the print head.
#include <errno.h>
#include <stdio.h>
#include <string.h>
#include <unistd.h>
#include "firmware.h"
#include "keypad.h"
#include "output.h"
#include "terminal.h"

// What the firmware last showed. It's written out once the firmware is done with the key, since it
// decides whether the panel has the warning. Its text is good until the firmware's next key.
static Display last_display;

void display_show(const Display *display) { last_display = *display; }

void print_head_print(const uint32_t *text, size_t size) { output_label(text, size); }

// The warning is due from the first text that's dropped, or key that doesn't fit, until Clear.
static bool is_warning_due(bool was_due, uint32_t key, const Display *after_key) {
  if (key == KEY_CLEAR) return false;
  return was_due || key == DROPPED_TEXT || after_key->was_full;
}

static void run_firmware(void) {
  bool has_left_out = false;
  size_t print_count = 0;  // This counts a Print of an empty display too.

  Firmware firmware;
  firmware_start(&firmware);
  output_display(&last_display, has_left_out);

  for (uint32_t key; keypad_read(&key);) {
    if (key == KEY_PRINT) {
      print_count++;
      if (has_left_out) output_warning_of_print(print_count);
    }
    if (key != DROPPED_TEXT) firmware_key(&firmware, key);

    bool had_left_out = has_left_out;
    has_left_out = is_warning_due(had_left_out, key, &last_display);
    if (key != DROPPED_TEXT) {
      output_display(&last_display, has_left_out);
    } else if (!had_left_out) {
      output_warning_at_once(&last_display);
    }
  }
}

int main(int argc, char **argv) {
  if (argc == 1) {
    output_open(isatty(STDIN_FILENO) && isatty(STDOUT_FILENO) ? OUTPUT_PANEL : OUTPUT_LABELS);
  } else if (argc == 2 && strcmp(argv[1], "--trace") == 0) {
    output_open(OUTPUT_TRACE);
  } else {
    fputs("usage: printer [--trace]\n", stderr);
    return 2;
  }

  if (!terminal_open()) output_halt(strerror(errno));
  run_firmware();
  if (ferror(stdin)) output_halt(strerror(errno));
  output_close();
  return 0;
}
