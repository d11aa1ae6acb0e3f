// Runs the firmware, with standard output in place of the display and the print head.
#include <errno.h>
#include <signal.h>
#include <stdio.h>
#include <stdlib.h>
#include <string.h>
#include <unistd.h>
#include "firmware.h"
#include "keypad.h"
#include "terminal.h"

#define CLEAR_SCREEN "\033[H\033[J"
#define UNDERLINE "\033[4m"
#define REVERSE "\033[7m"
#define NORMAL "\033[0m"
#define SAVE_CURSOR "\0337"
#define RESTORE_CURSOR "\0338"

static const char legend[] =
    "  qㅂ wㅈ eㄷ rㄱ tㅅ yㅛ uㅕ iㅑ oㅐ pㅔ     Qㅃ Wㅉ Eㄸ Rㄲ Tㅆ Oㅒ Pㅖ\n"
    "   aㅁ sㄴ dㅇ fㄹ gㅎ hㅗ jㅓ kㅏ lㅣ\n"
    "     zㅋ xㅌ cㅊ vㅍ bㅠ nㅜ mㅡ\n\n"
    "  Tab is Double: after ㄱ ㄷ ㅂ ㅅ ㅈ ㅐ ㅔ, it makes ㄲ ㄸ ㅃ ㅆ ㅉ ㅒ ㅖ.\n"
    "  Enter prints, Backspace undoes, Ctrl-U clears and Ctrl-D quits.\n"
    "  Left, Right, Home, End and Delete edit, and Ctrl-R reopens a syllable.\n\n";

// A terminal gets a panel that's redrawn at each key. A pipe gets a line for each label, and a trace
// adds one for each key.
static enum { PANEL, LABELS, TRACE } mode;

// The panel keeps the last label in view.
static uint32_t *last_label;
static size_t last_label_size, label_count;

static void close_panel(void) {
  if (mode == PANEL) fputs(CLEAR_SCREEN, stdout);
  fflush(stdout);
}

static _Noreturn void halt(const char *reason) {
  close_panel();  // This comes first, or it would wipe out the reason.
  fprintf(stderr, "printer: %s\n", reason);
  exit(1);
}

static void fail(void) { halt(strerror(errno)); }

// Whatever waits in the buffer is lost if the printer is stopped.
static void flush_output(void) {
  if (fflush(stdout) != 0 || ferror(stdout)) fail();
}

// Everything that the keypad can type is below U+0080, or from U+3131 to U+D7A3.
static void put_character(uint32_t character) {
  if (character < 0x80) {
    putchar(character);
  } else {
    putchar(0xE0 | character >> 12);
    putchar(0x80 | (character >> 6 & 0x3F));
    putchar(0x80 | (character & 0x3F));
  }
}

static void put_text(const uint32_t *text, size_t size) {
  for (size_t i = 0; i < size; i++) put_character(text[i]);
}

// Puts one of the display's characters, between these marks if it's the unfinished one.
static void put_marked(const Display *display, size_t at, const char *open, const char *close) {
  bool is_unfinished = display->unfinished.is_some && (size_t)display->unfinished.value == at;
  if (is_unfinished) fputs(open, stdout);
  put_character(display->text.data[at]);
  if (is_unfinished) fputs(close, stdout);
}

// This breaks a long label's row itself, and leaves the last column for the cursor. If the terminal
// did it, a cursor that belongs at the start of the second row would be left on the first.
static void draw_panel(const Display *display, bool has_left_out) {
  enum { SCREEN_COLUMNS = 80 };
  static const char heading[] = "  Display: ";
  const int margin = sizeof heading - 1;

  printf(CLEAR_SCREEN "%s%s", legend, heading);
  int column = margin;
  for (size_t at = 0; at < display->text.size; at++) {
    int width = display->text.data[at] < 0x80 ? 1 : 2;
    if (column + width >= SCREEN_COLUMNS) {
      printf("\n%*s", margin, "");
      column = margin;
    }
    if (at == display->cursor) fputs(SAVE_CURSOR, stdout);
    put_marked(display, at, UNDERLINE, NORMAL);
    column += width;
  }
  if (display->cursor == display->text.size) fputs(SAVE_CURSOR, stdout);
  if (display->was_full) fputs("\n  The label is full.", stdout);
  if (has_left_out) fputs("\n  Some input was left out.", stdout);
  if (label_count > 0) {
    printf("\n\n  Label %zu: " REVERSE " ", label_count);
    put_text(last_label, last_label_size);
    fputs(" " NORMAL, stdout);
  }
  fputs(RESTORE_CURSOR, stdout);
}

static void trace_display(const Display *display) {
  if (display->was_full) puts("full");
  fputs("display: ", stdout);
  for (size_t at = 0; at < display->text.size; at++) {
    if (at == display->cursor) putchar('|');
    put_marked(display, at, "[", "]");
  }
  putchar('\n');
}

static void output_display(const Display *display, bool has_left_out) {
  if (mode == PANEL) draw_panel(display, has_left_out);
  if (mode == TRACE) trace_display(display);
  flush_output();
}

void print_head_print(const uint32_t *text, size_t size) {
  if (mode == PANEL) {
    last_label = realloc(last_label, size * sizeof *text);
    if (!last_label) halt("out of memory");
    memcpy(last_label, text, size * sizeof *text);
    last_label_size = size;
    label_count++;
  } else {
    fputs("label: ", stdout);
    put_text(text, size);
    putchar('\n');
    flush_output();
  }
}

// Only the panel warns before the next Print. The firmware got no key, so the trace has no line.
static void output_warning_at_once(const Display *display) {
  if (mode == PANEL) output_display(display, true);
}

// The panel is showing its warning already.
static void output_warning_of_print(size_t number) {
  if (mode == PANEL) return;

  // The label is still printed if nothing reads standard error.
  void (*handler)(int) = signal(SIGPIPE, SIG_IGN);
  fprintf(stderr, "printer: some input was left out of Print %zu\n", number);
  signal(SIGPIPE, handler);
}

// What the firmware last showed. It's written out once the firmware is done with the key, since it
// decides whether the panel has the warning. Its text is good until the firmware's next key.
static Display last_display;

void display_show(const Display *display) { last_display = *display; }

// The warning is due from the first text that's dropped, or key that doesn't fit, until Clear.
static bool is_warning_due(bool was_due, uint32_t key, const Display *after_key) {
  if (key == KEY_CLEAR) return false;
  return was_due || key == DROPPED_TEXT || after_key->was_full;
}

static void run_firmware(void) {
  bool has_left_out = false;
  size_t print_count = 0;  // This counts a Print of an empty display too.

  Firmware firmware;
  firmware_start(&firmware);
  output_display(&last_display, has_left_out);

  for (uint32_t key; keypad_read(&key);) {
    if (key == KEY_PRINT) {
      print_count++;
      if (has_left_out) output_warning_of_print(print_count);
    }
    if (key != DROPPED_TEXT) firmware_key(&firmware, key);

    bool had_left_out = has_left_out;
    has_left_out = is_warning_due(had_left_out, key, &last_display);
    if (key != DROPPED_TEXT) {
      output_display(&last_display, has_left_out);
    } else if (!had_left_out) {
      output_warning_at_once(&last_display);
    }
  }
}

int main(int argc, char **argv) {
  if (argc == 1) {
    mode = isatty(STDIN_FILENO) && isatty(STDOUT_FILENO) ? PANEL : LABELS;
  } else if (argc == 2 && strcmp(argv[1], "--trace") == 0) {
    mode = TRACE;
  } else {
    fputs("usage: printer [--trace]\n", stderr);
    return 2;
  }
  if (!terminal_open()) fail();

  run_firmware();
  if (ferror(stdin)) fail();
  close_panel();
  return 0;
}
