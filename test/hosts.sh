#!/bin/sh
# Builds the library and the simulated printer, and types on it. It runs in the package's folder.
set -eu

stet build --lib c --freestanding hangul.stet -o dist/c

# Builds a printer with this name and these options, and runs every test on it.
try_printer() {
  printer=dist/$1
  shift
  cc "$@" -Wall -Wextra -Werror -Idist/c hosts/c/*.c dist/c/hangul_rt.c dist/c/libhangul.a -o "$printer"
  PRINTER=$printer python3 -B -m unittest discover -s hosts/c
}

try_printer printer -O2

# A write past the end of the text, or a leak, seldom changes what's printed. This build stops at one.
try_printer checked_printer -O1 -g -fsanitize=address,undefined -fno-sanitize-recover=all
