#!/bin/sh
# Builds the library for C, and runs its callers. It runs in the package's folder.
set -eu

stet build --lib c depth.stet -o dist/c

compile() {
  cc -O2 -Wall -Wextra -Werror -iquote dist/c "hosts/c/$1.c" dist/c/libdepth.a -lm -o "dist/$1"
}

compile daemon
dist/daemon > dist/daemon.txt
grep '^Straight ahead: 1.50 m' dist/daemon.txt
