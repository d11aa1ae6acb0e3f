#include "keypad.h"

#include <poll.h>
#include <stdio.h>
#include <unistd.h>
#include <wchar.h>
#include "firmware.h"

enum { CTRL_C = 3, CTRL_D = 4, CTRL_U = 21, ESCAPE = 27, DELETE = 127 };
enum { ESCAPE_WAIT_MS = 100 };

// The letters that the standard two-set layout puts on the keys a to z.
static const wchar_t plain[] = L"ㅁㅠㅊㅇㄷㄹㅎㅗㅑㅓㅏㅣㅡㅜㅐㅔㅂㄱㄴㅅㅕㅍㅈㅌㅛㅋ";
static const wchar_t shifted[] = L"ㅁㅠㅊㅇㄸㄹㅎㅗㅑㅓㅏㅣㅡㅜㅒㅖㅃㄲㄴㅆㅕㅍㅉㅌㅛㅋ";

// Returns the keypad's key for a character from the terminal, or 0 if it has none.
static uint32_t key_for(wint_t typed) {
  if (typed >= 'a' && typed <= 'z') return plain[typed - 'a'];
  if (typed >= 'A' && typed <= 'Z') return shifted[typed - 'A'];
  if (typed == '\b' || typed == DELETE) return KEY_BACKSPACE;
  if (typed == '\n') return KEY_PRINT;
  if (typed == CTRL_U) return KEY_CLEAR;
  if (typed >= ' ' && typed <= '~') return typed;
  if (wcschr(plain, typed) || wcschr(shifted, typed)) return typed;
  return 0;
}

// Reads a character of UTF-8. Anything beyond ASCII that isn't three bytes long can't be a letter,
// and comes back as 0.
static wint_t read_character(void) {
  int byte = getchar();
  if (byte == EOF) return WEOF;
  if (byte < 0x80) return byte;
  if (byte < 0xE1 || byte > 0xEF) return 0;

  wint_t character = byte & 0x0F;
  for (int i = 0; i < 2; i++) {
    byte = getchar();
    if ((byte & 0xC0) != 0x80) {
      ungetc(byte, stdin);
      return 0;
    }
    character = character << 6 | (byte & 0x3F);
  }
  return character;
}

// A terminal sends all of one key's bytes at once, so after a pause this returns EOF, and leaves
// whatever comes later to be a key of its own.
static int next_byte_of_key(void) {
  struct pollfd input = {.fd = STDIN_FILENO, .events = POLLIN};
  if (isatty(STDIN_FILENO) && poll(&input, 1, ESCAPE_WAIT_MS) == 0) return EOF;
  return getchar();
}

// A terminal sends an arrow or a function key as Escape and then something like "[A", which would
// otherwise be typed.
static void skip_escape_sequence(void) {
  int byte = next_byte_of_key();
  if (byte == '[' || byte == 'O') {
    byte = next_byte_of_key();
    if (byte == '[') byte = next_byte_of_key();  // The Linux console sends F1 as "[[A".
    while (byte >= ' ' && byte < '@' && byte != '$') byte = next_byte_of_key();
    if (byte >= '@' && byte <= '~') return;
    if (byte == '$') return;  // rxvt sends Shift-Delete as "[3$".
  }
  ungetc(byte, stdin);
}

void keypad_start(void) {
  // next_byte_of_key wouldn't see bytes that were waiting in a buffer.
  if (isatty(STDIN_FILENO)) setvbuf(stdin, NULL, _IONBF, 0);
}

bool keypad_read(uint32_t *key) {
  do {
    wint_t typed = read_character();
    if (typed == WEOF || typed == CTRL_C || typed == CTRL_D) return false;
    if (typed == ESCAPE) skip_escape_sequence();
    *key = key_for(typed);
  } while (*key == 0);
  return true;
}
