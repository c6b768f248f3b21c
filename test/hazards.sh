#!/bin/sh
# Runs hosts/c/hazards.c, which is slow enough to be worth running beside test/hosts.sh.
set -eu

stet build --lib c depth.stet -o dist/c-hazards
cc -O2 -Wall -Wextra -Werror -iquote dist/c-hazards hosts/c/hazards.c dist/c-hazards/libdepth.a -lm -o dist/c-hazards/hazards
dist/c-hazards/hazards
