// Tests textured things that are too small or too near to be matched, or that only one camera sees.
#include "survey.h"

static const Surface SMALL_BOX = {.x = 300, .y = 200, .width = 8, .height = 8, .shift = 40};

static void check_small_things(void) {
  // Each has a limit on the percentage of it that's reported as the wall.
  struct { Surface thing; double limit; const char *what; } table[] = {
    {SMALL_BOX, 10, "a small box seldom reads as the wall"},
    {{.x = 300, .width = 4, .height = HEIGHT, .shift = 40}, 3, "nor does a thin post"},
    {{.x = 300, .y = 200, .width = 32, .height = 32, .shift = 90}, 4, "nor does a box that's too near"},
    {{.x = 20, .width = 8, .height = HEIGHT, .shift = 60}, 9, "nor does a post that only the left camera sees"},
  };
  for (int i = 0; i < COUNT(table); i++) {
    Score thing = score(look_at(SCENE(NOISE, back_wall(), table[i].thing)), area_of(table[i].thing));
    expect(thing.like_wall.percent < table[i].limit, table[i].what);
  }
}

static void check_hidden_area(void) {
  Area hidden = area_of(SMALL_BOX);
  hidden.x -= (int)(SMALL_BOX.shift - back_wall().shift);
  expect(score(look_at(SCENE(NOISE, back_wall(), SMALL_BOX)), hidden).like_wall.percent < 30, "most of a small hidden area isn't filled in");
}

static void check_near_wall(void) {
  expect(percent_guessed(SMALL_SCENE(NOISE, too_near_wall())) <= 0.12, "a wall that's too near is unknown");
}

int main(void) {
  check_small_things();
  check_hidden_area();
  check_near_wall();
  return failures > 0;
}
