// Tests how many wrong distances min_neighbors removes, and how many good ones go with them.
#include "survey.h"

// These are the columns of its table.
static const int MINIMUMS[] = {0, 3, 6, 12, 18};

static Tally distances_with(Shot shot, int min_neighbors) {
  Setup setup = defaults(SHIFT_COUNT);
  setup.distance_settings.min_neighbors = min_neighbors;
  return score(measure(shot, setup), WHOLE_FRAME).distances;
}

static void check_wrong_pixels(void) {
  struct { Scene scene; int counts[COUNT(MINIMUMS)]; } table[] = {
    {SCENE(NOISE, striped_wall()), {3, 0, 0, 0, 0}},
    {SCENE(NOISE, too_near_wall()), {219, 35, 8, 0, 0}},
    {SCENE(NOISE, wall_behind_crate(), striped_crate()), {368, 368, 368, 324, 30}},
  };
  for (int i = 0; i < COUNT(table); i++) {
    Shot shot = shoot(table[i].scene);
    for (int m = 0; m < COUNT(MINIMUMS); m++) {
      expect(distances_with(shot, MINIMUMS[m]).wrong.count == table[i].counts[m], "as many wrong pixels are left as the table says");
    }
  }

  Score stripes = score(look_at(SCENE(NOISE, striped_wall())), WHOLE_FRAME);
  expect(stripes.shifts.known.count == 3 && stripes.distances.known.count == 0, "by default, the lone shifts on stripes get no distance");
}

static void check_good_pixels(void) {
  struct { double noise; int thousandths[COUNT(MINIMUMS)]; } table[] = {
    {4, {889, 888, 888, 885, 876}},
    {16, {596, 595, 592, 547, 351}},
    {32, {109, 100, 82, 32, 5}},
  };
  for (int i = 0; i < COUNT(table); i++) {
    Shot shot = shoot(SCENE(table[i].noise, usual_floor()));
    for (int m = 0; m < COUNT(MINIMUMS); m++) {
      expect(lround(10 * distances_with(shot, MINIMUMS[m]).right.percent) == table[i].thousandths[m],
        "as much of a floor is left as the table says");
    }
  }
}

int main(void) {
  check_wrong_pixels();
  check_good_pixels();
  return failures > 0;
}
