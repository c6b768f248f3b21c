#!/bin/sh
# Builds the library for C, and runs its callers. It runs in the package's folder.
set -eu

# compile PROGRAM LIBRARY_FOLDER
compile() {
  cc -O2 -Wall -Wextra -Werror -iquote "$2" "hosts/c/$1.c" "$2/libdepth.a" -lm -pthread -o "$2/$1"
}

stet build --lib c depth.stet -o dist/c
compile daemon dist/c
dist/c/daemon > dist/daemon.txt
grep '^Straight ahead: 1500 mm' dist/daemon.txt

# README.md's example has to print what README.md says.
readme_block() { sed -n "/^\`\`\`$1\$/,/^\`\`\`\$/p" README.md | sed '1d;$d'; }
readme_block c > dist/example.c
cc -O2 -Wall -Wextra -Werror -iquote dist/c dist/example.c dist/c/libdepth.a -lm -o dist/example
dist/example > dist/example.txt
readme_block text | diff - dist/example.txt

compile check dist/c
compile compare dist/c
compile sharing dist/c
compile bench dist/c
dist/c/check
dist/c/compare
dist/c/sharing

# A processor that has AVX-512 would otherwise never run the code that most others do.
stet build --lib c --no-avx512 depth.stet -o dist/c-narrow
compile check dist/c-narrow
compile compare dist/c-narrow
dist/c-narrow/check
dist/c-narrow/compare
