// Tests stripes and repeating textures, which match at their true shift and again at each repeat.
#include "survey.h"

// The columns in which all of the shifts are in view.
static const Area IN_VIEW = {SHIFT_COUNT + 1, 0, WIDTH - SHIFT_COUNT - 1, HEIGHT, ALL};

static void check_stripes(void) {
  expect(score(look_at(SCENE(NOISE, striped_wall())), WHOLE_FRAME).shifts.wrong.percent < 0.1, "stripes seldom match the wrong stripe");

  Score crate = score(look_at(SCENE(NOISE, wall_behind_crate(), striped_crate())), area_of(striped_crate()));
  expect(crate.shifts.wrong.percent < 1.5, "stripes seldom take the shift around them");

  Surface whole_period = wall_of(STRIPED, 17, 12);
  expect(percent_guessed(SMALL_SCENE(0, whole_period)) == 0, "stripes that repeat exactly are unknown");
  expect(percent_guessed(SMALL_SCENE(NOISE, whole_period)) <= 0.1, "noise seldom picks one of them");
}

static double percent_misread(double shift, double period) {
  return score(look_at(SCENE(NOISE, wall_of(TEXTURED, shift, period))), IN_VIEW).distances.wrong.percent;
}

// Each true shift is between two whole ones, and is a period away from a whole one.
static void check_packs(void) {
  expect(percent_misread(50.5, 40.5) < 2, "packs at 1.2 m don't read as 6 m");
  expect(percent_misread(23.5, 32.5) < 2, "packs at 2.6 m don't read as 1.1 m");

  Surface few = {.x = 250, .y = 140, .width = 122, .height = 200, .shift = 50.5, .period = 40.5};
  expect(score(look_at(SCENE(NOISE, back_wall(), few)), area_of(few)).distances.wrong.percent < 3,
    "a few packs in front of a wall don't read as 6 m");
}

// However a wall repeats, if its true shift is among those tried, it's right or unknown.
static void check_any_repeats(void) {
  double worst = 0, worst_midway = 0;
  for (int i = 0; i < 200; i++) worst = fmax(worst, percent_misread(drawn(i, 0, 3, 62), drawn(i, 1, 5, 60)));

  // Few of those are the hardest kind, so here's one midway between each two shifts, with a repeat at a whole one.
  for (int i = 0; i < SHIFT_COUNT - 1; i++) {
    double farthest = fmax(i, SHIFT_COUNT - 2 - i);
    worst_midway = fmax(worst_midway, percent_misread(i + 0.5, floor(drawn(i, 2, 5, farthest)) + 0.5));
  }
  printf("Repeating walls are at worst %.2f%% wrong, and %.2f%% midway between shifts\n", worst, worst_midway);
  expect(worst <= 3 && worst_midway <= 3, "no repeating wall is over 3% wrong");
}

// This is the table of repeating packs.
static void check_figures(void) {
  const int min_supports[] = {40, 80};
  Area left_edge = {12, 0, 40, HEIGHT, ALL};  // These columns have shift 10 in view, but not 50.
  struct { Area area; double shift; Finish finish; double noise, wrong[COUNT(min_supports)]; } table[] = {
    {IN_VIEW, 50.5, TEXTURED, 4, {0.3, 0}},
    {IN_VIEW, 50.5, TEXTURED, 1, {2.2, 0}},
    {IN_VIEW, 50.5, TEXTURED, 16, {2.8, 0}},
    {IN_VIEW, 50.5, SPECKLED, 4, {52.6, 29}},
    {left_edge, 50.5, TEXTURED, 4, {90, 89.3}},
    {WHOLE_FRAME, 70.5, TEXTURED, 4, {93.2, 92.3}},
  };
  for (int i = 0; i < COUNT(table); i++) {
    Shot shot = shoot(SCENE(table[i].noise, wall_of(table[i].finish, table[i].shift, 40.5)));
    for (int m = 0; m < COUNT(min_supports); m++) {
      Setup setup = defaults(SHIFT_COUNT);
      setup.settings.min_support = min_supports[m];
      double wrong = score(measure(shot, setup), table[i].area).distances.wrong.percent;
      expect(fabs(wrong - table[i].wrong[m]) <= 0.05, "repeating packs are as wrong as their table says");
    }
  }
}

int main(void) {
  check_stripes();
  check_packs();
  check_any_repeats();
  check_figures();
  return failures > 0;
}
