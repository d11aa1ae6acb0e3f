#include "terminal.h"

#include <poll.h>
#include <signal.h>
#include <stdio.h>
#include <stdlib.h>
#include <termios.h>
#include <unistd.h>

static bool is_terminal;
static struct termios original_settings;

// The keypad has to tell CR from LF. ICRNL makes CR into LF, but without it Enter would be echoed as
// ^M. So where it's set, the terminal is told to make LF into CR too, and they're swapped back here.
static bool swaps_cr_and_lf;

static void keep_cr_and_lf_apart(struct termios *settings) {
  swaps_cr_and_lf = settings->c_iflag & ICRNL;
  settings->c_iflag &= ~(IGNCR | INLCR);
  if (swaps_cr_and_lf) settings->c_iflag |= INLCR;
}

static int swapped(int byte) {
  if (!swaps_cr_and_lf) return byte;
  return byte == '\r' ? '\n' : byte == '\n' ? '\r' : byte;
}

static void restore_settings(void) { tcsetattr(STDIN_FILENO, TCSANOW, &original_settings); }

static void end_by_signal(int number) {
  restore_settings();
  signal(number, SIG_DFL);
  raise(number);
}

static void restore_settings_at_signals(void) {
  static const int numbers[] = {SIGHUP, SIGINT, SIGQUIT, SIGPIPE, SIGTERM};
  for (size_t i = 0; i < sizeof numbers / sizeof *numbers; i++) {
    if (signal(numbers[i], end_by_signal) == SIG_IGN) signal(numbers[i], SIG_IGN);
  }
}

bool terminal_open(void) {
  is_terminal = isatty(STDIN_FILENO);
  if (!is_terminal) return true;
  if (tcgetattr(STDIN_FILENO, &original_settings) != 0) return false;
  restore_settings_at_signals();

  // Otherwise the terminal would keep Backspace and Ctrl-U for editing its own line, and Ctrl-S would
  // freeze the display.
  struct termios settings = original_settings;
  settings.c_lflag &= ~(ICANON | IEXTEN | ISIG);
  settings.c_iflag &= ~IXON;
  settings.c_cc[VMIN] = 1;
  settings.c_cc[VTIME] = 0;

  if (isatty(STDOUT_FILENO)) settings.c_lflag &= ~ECHO;  // The display shows what was typed.
  keep_cr_and_lf_apart(&settings);
  if (tcsetattr(STDIN_FILENO, TCSANOW, &settings) != 0) return false;
  atexit(restore_settings);

  // terminal_pauses_for wouldn't see bytes that were waiting in a buffer.
  setvbuf(stdin, NULL, _IONBF, 0);
  return true;
}

int terminal_read(void) { return swapped(getchar()); }

void terminal_unread(int byte) { ungetc(swapped(byte), stdin); }

bool terminal_pauses_for(int milliseconds) {
  struct pollfd input = {.fd = STDIN_FILENO, .events = POLLIN};
  return is_terminal && poll(&input, 1, milliseconds) == 0;
}
