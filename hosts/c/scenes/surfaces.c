// Tests that ordinary, textured surfaces are found, and how near their distances are to the true ones.
// Making everything unknown would pass most of the other tests of scenes.
#include "survey.h"

static void check_aisle(void) {
  Surface aisle[] = {
    {.width = 1500, .height = 720, .shift = 9},
    {.x = 400, .y = 200, .width = 300, .height = 400, .shift = 100},  // A crate.
    {.x = 900, .y = 0, .width = 30, .height = 720, .shift = 33},      // A post.
  };
  Answer answer = measure(shoot((Scene){1280, 720, aisle, COUNT(aisle), NOISE}), defaults(128));
  Tally seen = score(answer, inside_border(answer.scene, SEEN)).shifts;
  expect(seen.right.percent > 98.5 && seen.wrong.percent < 0.2, "near and far things get their shifts");
  expect(score(answer, inside_border(answer.scene, HIDDEN)).shifts.known.percent < 1, "what they hide is unknown");
}

static void check_walls(void) {
  expect(score(look_at(SCENE(NOISE, back_wall())), WHOLE_FRAME).like_wall.percent > 96.5, "a wall gets exactly its shift");

  struct { double shift, noise, least; } table[] = {{7.3, 4, 95}, {30.3, 4, 91}, {60.3, 4, 86}, {7.5, 4, 65}, {7.3, 16, 63}};
  for (int i = 0; i < COUNT(table); i++) {
    Score wall = score(look_at(SCENE(table[i].noise, wall_at(table[i].shift))), WHOLE_FRAME);
    expect(wall.distances.right.percent >= table[i].least, "a wall is found at any distance");
  }

  Answer answer = look_at(SCENE(NOISE, wall_at(7.3)));
  Reading reading = reading_of(answer, 0);
  expect(score(answer, WHOLE_FRAME).distances.known.percent > 96.5 && reading.median_error < 60 && reading.error_95 <= 210,
    "a wall between two shifts is measured");

  Score midway = score(look_at(SCENE(NOISE, wall_at(7.5))), WHOLE_FRAME);
  expect(lround(midway.distances.known.percent) == 70, "less of a wall is found if it's midway between two shifts");
}

static void check_floors(void) {
  Answer answer = look_at(SCENE(NOISE, usual_floor()));
  Score floor = score(answer, WHOLE_FRAME);
  expect(floor.shifts.right.percent > 88 && floor.distances.right.percent >= 86, "a floor is found");
  expect(floor.distances.known.percent > 88.5 && reading_of(answer, 0).error_95 <= 75, "a floor is measured");

  answer = look_at(SMALL_SCENE(NOISE, floor_with(0.2)));
  Tally steep = score(answer, inside_border(answer.scene, SEEN)).shifts;
  expect(steep.right.percent > 88 && steep.wrong.percent < 0.1, "a steep floor gets its shifts");
}

// This is the table of how much of a floor low cameras see.
static void check_low_cameras(void) {
  const Area top_rows = {0, 0, WIDTH, 90, ALL};
  Setup lenient = defaults(SHIFT_COUNT);
  lenient.settings.min_confidence = 50;
  struct { double slope; int by_default, when_lenient; } table[] = {{0.2, 86, 90}, {0.3, 53, 81}, {0.4, 8, 58}, {0.6, 0, 14}};
  for (int i = 0; i < COUNT(table); i++) {
    Shot shot = shoot(SCENE(NOISE, floor_with(table[i].slope)));
    expect(lround(score(measure(shot, defaults(SHIFT_COUNT)), top_rows).distances.right.percent) == table[i].by_default,
      "low cameras see as little of a floor as their table says");
    expect(lround(score(measure(shot, lenient), top_rows).distances.right.percent) == table[i].when_lenient,
      "a lower min_confidence finds more of it");
  }
}

// This is the table of what support costs on noisy images.
static void check_cost_of_support(void) {
  struct { double noise; int min_support, wall, floor; } table[] = {
    {4, 0, 97, 89}, {4, 1, 97, 89}, {4, 20, 97, 89}, {4, 40, 97, 89},
    {8, 0, 97, 87}, {8, 1, 97, 87}, {8, 20, 97, 86}, {8, 40, 96, 85},
    {16, 0, 97, 76}, {16, 1, 95, 74}, {16, 20, 91, 70}, {16, 40, 82, 60},
    {32, 0, 87, 40}, {32, 1, 58, 29}, {32, 20, 40, 20}, {32, 40, 21, 11},
  };
  for (int i = 0; i < COUNT(table); i++) {
    Setup setup = defaults(SHIFT_COUNT);
    setup.settings.min_support = table[i].min_support;
    Score wall = score(measure(shoot(SCENE(table[i].noise, back_wall())), setup), WHOLE_FRAME);
    Score floor = score(measure(shoot(SCENE(table[i].noise, usual_floor())), setup), WHOLE_FRAME);
    expect(lround(wall.like_wall.percent) == table[i].wall && lround(floor.shifts.right.percent) == table[i].floor,
      "support costs what its table says");
  }
}

// This is the table of how accurate distances are.
static void check_errors(void) {
  const double noises[] = {4, 16, 32};
  struct { Surface surface; struct { int percent, median_error, error_95; } by_noise[COUNT(noises)]; } table[] = {
    {wall_at(60.3), {{88, 1, 3}, {65, 2, 6}, {11, 3, 10}}},
    {wall_at(30.3), {{93, 3, 12}, {69, 8, 24}, {11, 12, 41}}},
    {wall_at(15.3), {{95, 12, 45}, {70, 29, 95}, {12, 45, 163}}},
    {wall_at(7.3), {{97, 57, 202}, {72, 129, 430}, {12, 202, 753}}},
    {usual_floor(), {{89, 4, 71}, {59, 9, 154}, {8, 14, 239}}},
  };
  for (int i = 0; i < COUNT(table); i++) {
    for (int n = 0; n < COUNT(noises); n++) {
      Answer answer = look_at(SCENE(noises[n], table[i].surface));
      Reading reading = reading_of(answer, 0);
      expect(lround(score(answer, WHOLE_FRAME).distances.known.percent) == table[i].by_noise[n].percent
        && lround(reading.median_error) == table[i].by_noise[n].median_error
        && lround(reading.error_95) == table[i].by_noise[n].error_95, "distances are as accurate as their table says");
    }
  }

  Reading distant = reading_of(look_at(SCENE(NOISE, wall_at(3.3))), 0);
  expect(lround(distant.median_error) == 280 && lround(distant.error_95) == 1018, "a wall at 18 m is much less accurate");
}

int main(void) {
  check_aisle();
  check_walls();
  check_floors();
  check_low_cameras();
  check_cost_of_support();
  check_errors();
  return failures > 0;
}
