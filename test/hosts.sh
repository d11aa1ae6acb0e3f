#!/bin/sh
# Builds the library, runs test/copy.c, and then builds the simulated printer and types on it. It
# runs in the package's folder.
set -eu

stet build --lib c --freestanding hangul.stet -o dist/c

cc -Wall -Wextra -Werror -Idist/c test/copy.c dist/c/hangul_rt.c dist/c/libhangul.a -o dist/copy
dist/copy

# This printer runs out of memory. The library never allocates, so it's compiled as usual.
export SCARCE_PRINTER=dist/scarce_printer
cc -c dist/c/hangul_rt.c -o dist/hangul_rt.o
cc -Drealloc=scarce_realloc -Idist/c hosts/c/*.c test/scarce.c dist/hangul_rt.o dist/c/libhangul.a \
  -o "$SCARCE_PRINTER"

# Builds a printer with this name and these options, and runs every test on it.
try_printer() {
  printer=dist/$1
  shift
  cc "$@" -Wall -Wextra -Werror -Idist/c hosts/c/*.c dist/c/hangul_rt.c dist/c/libhangul.a -o "$printer"
  PRINTER=$printer python3 -B -m unittest discover -s hosts/c
}

try_printer printer -O2

# A write past the end of the text, or a leak, seldom changes what's printed. This build stops at one.
try_printer checked_printer -O1 -g -fsanitize=address,undefined -fno-sanitize-recover=all
