#!/bin/sh
# Checks README.md's promises to firmware: the sizes of its state and its code, and no heap or C
# library. It runs in the package's folder.
set -eu

if [ "$(uname -sm)" != "Linux x86_64" ]; then
  echo "test/bare.c only knows how to start and exit on x86-64 Linux" > "$SKIP_FILE"
  exit 0
fi

fail() {
  echo "$1" >&2
  exit 1
}

stet build --lib c --freestanding hangul.stet -o dist/bare

# It gets only the compiler's own headers, and nothing else to link with, not even malloc or memset.
for optimization in -O0 -O2 -Os; do
  cc $optimization -Wall -Wextra -Werror -ffreestanding -fno-stack-protector -static -nostdlib \
    -nostdinc -isystem "$(cc -print-file-name=include)" -Idist/bare \
    test/bare.c dist/bare/hangul_rt.c dist/bare/libhangul.a -o dist/bare/caller
  dist/bare/caller || fail "with $optimization, test/bare.c crashed or failed at line $?"
done

bytes=$(size --totals dist/bare/libhangul.a | awk 'END { print $4 }')
[ "$bytes" -le $((20 * 1024)) ] || fail "the library takes $bytes bytes, and README.md says about 19 KB"
