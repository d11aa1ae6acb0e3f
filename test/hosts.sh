#!/bin/sh
# Builds the library and the simulated printer, and types on it. It runs in the package's folder.
set -eu

stet build --lib c --freestanding hangul.stet -o dist/c
cc -O2 -Wall -Wextra -Werror -Idist/c hosts/c/*.c dist/c/hangul_rt.c dist/c/libhangul.a -o dist/printer
PRINTER=dist/printer python3 -B -m unittest discover -s hosts/c
