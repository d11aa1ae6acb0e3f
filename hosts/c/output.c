#include "output.h"

#include <errno.h>
#include <signal.h>
#include <stdio.h>
#include <stdlib.h>
#include <string.h>
#include "panel.h"
#include "text.h"

static OutputForm form;

void output_open(OutputForm chosen) { form = chosen; }

void output_close(void) {
  if (form == OUTPUT_PANEL) panel_erase();
  fflush(stdout);
}

_Noreturn void output_halt(const char *reason) {
  output_close();  // This comes first, or it would wipe out the reason.
  fprintf(stderr, "printer: %s\n", reason);
  exit(1);
}

// Whatever waits in the buffer is lost if the printer is stopped.
static void flush(void) {
  if (fflush(stdout) != 0 || ferror(stdout)) output_halt(strerror(errno));
}

static void trace_display(const Display *display) {
  if (display->was_full) puts("full");
  fputs("display: ", stdout);
  for (size_t at = 0; at < display->text.size; at++) {
    if (at == display->cursor) putchar('|');
    put_marked(display, at, "[", "]");
  }
  putchar('\n');
}

void output_display(const Display *display, bool has_left_out) {
  switch (form) {
    case OUTPUT_PANEL: panel_draw(display, has_left_out); break;
    case OUTPUT_TRACE: trace_display(display); break;
    case OUTPUT_LABELS: return;
  }
  flush();
}

void output_label(const uint32_t *text, size_t size) {
  if (form == OUTPUT_PANEL) {
    if (!panel_keep_label(text, size)) output_halt("out of memory");
  } else {
    fputs("label: ", stdout);
    put_text(text, size);
    putchar('\n');
    flush();
  }
}

void output_warning_at_once(const Display *display) {
  if (form == OUTPUT_PANEL) output_display(display, true);
}

void output_warning_of_print(size_t number) {
  if (form == OUTPUT_PANEL) return;

  // The label is still printed if nothing reads standard error.
  void (*handler)(int) = signal(SIGPIPE, SIG_IGN);
  fprintf(stderr, "printer: some input was left out of Print %zu\n", number);
  signal(SIGPIPE, handler);
}
