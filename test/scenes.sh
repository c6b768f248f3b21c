#!/bin/sh
# Builds the library for C, and measures simulated scenes with it. That's slow enough to be worth
# running beside test/hosts.sh.
set -eu

stet build --lib c depth.stet -o dist/c-scenes
for program in accuracy hazards; do
  cc -O2 -Wall -Wextra -Werror -iquote dist/c-scenes "hosts/c/$program.c" dist/c-scenes/libdepth.a -lm -o "dist/c-scenes/$program"
  "dist/c-scenes/$program"
done
