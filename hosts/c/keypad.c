#include "keypad.h"

#include <stdio.h>
#include <string.h>
#include <wchar.h>
#include "firmware.h"
#include "terminal.h"

enum { CTRL_C = 3, CTRL_D = 4, CTRL_R = 18, CTRL_U = 21, ESCAPE = 27, DELETE = 127 };
enum { BYTE_ORDER_MARK = 0xFEFF };
enum { ESCAPE_WAIT_MS = 100, KEPT_BYTES = 4 };

// This stands for input that has no key and isn't text, so that nobody would miss it. Unlike
// DROPPED_TEXT, it's skipped without a warning.
enum { IGNORED = 0 };

// The letters that the standard two-set layout puts on the keys a to z.
static const wchar_t plain[] = L"ㅁㅠㅊㅇㄷㄹㅎㅗㅑㅓㅏㅣㅡㅜㅐㅔㅂㄱㄴㅅㅕㅍㅈㅌㅛㅋ";
static const wchar_t shifted[] = L"ㅁㅠㅊㅇㄸㄹㅎㅗㅑㅓㅏㅣㅡㅜㅒㅖㅃㄲㄴㅆㅕㅍㅉㅌㅛㅋ";

// What terminals send after Escape for the keys that the keypad has.
static const struct {
  char bytes[KEPT_BYTES];
  uint32_t key;
} sequences[] = {
    {"[D", KEY_LEFT},  {"OD", KEY_LEFT},
    {"[C", KEY_RIGHT}, {"OC", KEY_RIGHT},
    {"[H", KEY_HOME},  {"OH", KEY_HOME}, {"[1~", KEY_HOME}, {"[7~", KEY_HOME},
    {"[F", KEY_END},   {"OF", KEY_END},  {"[4~", KEY_END},  {"[8~", KEY_END},
    {"[3~", KEY_DELETE},

    // The number pad, in a terminal's application mode.
    {"Oj", '*'}, {"Ok", '+'}, {"Ol", ','}, {"Om", '-'}, {"On", '.'}, {"Oo", '/'},
    {"Op", '0'}, {"Oq", '1'}, {"Or", '2'}, {"Os", '3'}, {"Ot", '4'},
    {"Ou", '5'}, {"Ov", '6'}, {"Ow", '7'}, {"Ox", '8'}, {"Oy", '9'},
    {"OM", KEY_PRINT},
};

// Returns the keypad's key for a character from the terminal, or else IGNORED or DROPPED_TEXT.
static uint32_t key_for(wint_t typed) {
  if (typed >= 'a' && typed <= 'z') return plain[typed - 'a'];
  if (typed >= 'A' && typed <= 'Z') return shifted[typed - 'A'];
  if (typed == '\b' || typed == DELETE) return KEY_BACKSPACE;
  if (typed == '\r' || typed == '\n') return KEY_PRINT;
  if (typed == '\t') return KEY_DOUBLE;
  if (typed == CTRL_R) return KEY_REOPEN;
  if (typed == CTRL_U) return KEY_CLEAR;
  if (typed >= ' ' && typed <= '~') return typed;
  if (typed >= L'가' && typed <= L'힣') return typed;
  if (typed < ' ' || typed == BYTE_ORDER_MARK) return IGNORED;
  return wcschr(plain, typed) || wcschr(shifted, typed) ? typed : DROPPED_TEXT;
}

// Reads a character of UTF-8. Anything beyond ASCII that isn't three bytes long can't be Hangul,
// and comes back as DROPPED_TEXT, as does a stray byte.
static wint_t read_character(void) {
  int byte = terminal_read();
  if (byte == EOF) return WEOF;
  if (byte < 0x80) return byte;
  if (byte < 0xE1 || byte > 0xEF) return DROPPED_TEXT;

  wint_t character = byte & 0x0F;
  for (int i = 0; i < 2; i++) {
    byte = terminal_read();
    if ((byte & 0xC0) != 0x80) {
      terminal_unread(byte);
      return DROPPED_TEXT;
    }
    character = character << 6 | (byte & 0x3F);
  }
  return character;
}

// Skips the LF of a CR LF. The CR doesn't wait to see whether one follows.
static wint_t next_character(void) {
  static wint_t last;
  bool is_after_cr = last == '\r';
  last = read_character();
  if (is_after_cr && last == '\n') last = read_character();
  return last;
}

// A terminal sends all of one key's bytes at once, so after a pause this returns EOF, and leaves
// whatever comes later to be a key of its own.
static int next_byte_of_key(void) { return terminal_pauses_for(ESCAPE_WAIT_MS) ? EOF : terminal_read(); }

static uint32_t key_for_sequence(const char *bytes) {
  for (size_t i = 0; i < sizeof sequences / sizeof *sequences; i++) {
    if (strcmp(sequences[i].bytes, bytes) == 0) return sequences[i].key;
  }
  return IGNORED;
}

// Adds a byte to a string if there's room. What's cut off is too long to be in `sequences` anyway.
static void keep(char kept[static KEPT_BYTES + 1], int byte) {
  size_t size = strlen(kept);
  if (size < KEPT_BYTES) kept[size] = byte;
}

// A terminal sends an arrow or a function key as Escape and then something like "[A". This reads
// all of that, so that none of it is typed, and returns the keypad's key, or else IGNORED.
static uint32_t read_escape_sequence(void) {
  char kept[KEPT_BYTES + 1] = "";
  int byte = next_byte_of_key();
  if (byte == '[' || byte == 'O') {
    // The Linux console sends F1 as "[[A", and rxvt sends Shift-Delete as "[3$".
    do {
      keep(kept, byte);
      byte = next_byte_of_key();
    } while ((byte == '[' && kept[1] == 0) || (byte >= ' ' && byte < '@' && byte != '$'));
    keep(kept, byte);
    if ((byte >= '@' && byte <= '~') || byte == '$') return key_for_sequence(kept);
  }
  terminal_unread(byte);
  return IGNORED;
}

bool keypad_read(uint32_t *key) {
  do {
    wint_t typed = next_character();
    if (typed == WEOF || typed == CTRL_C || typed == CTRL_D) return false;
    *key = typed == ESCAPE ? read_escape_sequence() : key_for(typed);
  } while (*key == IGNORED);
  return true;
}
