#!/bin/sh
# Runs each program in hosts/c/scenes on the library's simulated scenes. They take a while, so they
# all run at once.
set -eu

stet build --lib c depth.stet -o dist/scenes
# A processor that has AVX-512 would otherwise never run the code that most others do.
stet build --lib c --no-avx512 depth.stet -o dist/scenes-narrow

jobs=
for build in dist/scenes dist/scenes-narrow; do
  for source in hosts/c/scenes/*.c; do
    program=$build/$(basename "$source" .c)
    {
      cc -O2 -Wall -Wextra -Werror -iquote "$build" "$source" "$build/libdepth.a" -lm -o "$program"
      "$program" || { echo "$program failed"; exit 1; }
    } &
    jobs="$jobs $!"
  done
done

status=0
for job in $jobs; do wait "$job" || status=1; done
exit $status
