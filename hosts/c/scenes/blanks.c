// Tests things with no texture: blank walls, labels, glare, plain boxes and ropes.
#include "survey.h"

// A blank patch may get shifts this far in from each side if there's no noise, and otherwise this far
// in from each end of its rows.
enum { RIM = 2, ROW_END = 7 };

enum { WHITE = 255 };

static int shifts_inside(Answer answer, Surface patch) {
  Area inside = {patch.x + RIM, patch.y + RIM, patch.width - 2 * RIM, patch.height - 2 * RIM, ALL};
  return score(answer, inside).shifts.known.count;
}

static void check_blank_walls(void) {
  Surface wall = wall_of(BLANK, 17, 0);
  expect(percent_guessed(SMALL_SCENE(0, wall)) == 0, "a blank wall is unknown");
  expect(percent_guessed(SMALL_SCENE(NOISE, wall)) <= 0.01, "so is a noisy one");
}

static void check_chance_matches(void) {
  Shot shot = shoot(SCENE(NOISE, wall_of(BLANK, 0, 0)));
  Setup eight = defaults(8), four = defaults(4);
  expect(score(measure(shot, four), WHOLE_FRAME).shifts.known.count == 0, "noise has too little contrast to win");

  eight.settings.min_contrast = four.settings.min_contrast = 0;
  double with_8 = score(measure(shot, eight), WHOLE_FRAME).shifts.known.percent;
  double with_4 = score(measure(shot, four), WHOLE_FRAME).shifts.known.percent;
  expect(0.3 < with_8 && with_8 < 0.5 && 6 < with_4 && with_4 < 7, "noise wins more often among fewer shifts");
}

static void check_label(void) {
  Surface label = {.x = 150, .y = 40, .width = 24, .height = 24, .shift = 20.001, .finish = BLANK};
  Answer answer = look_at((Scene){320, 120, (Surface[]){wall_at(20), label}, 2, 0});
  expect(shifts_inside(answer, label) == 0, "a small blank patch is unknown");
}

static void check_overexposed_doorway(int width, int height) {
  enum { SHIFT = 20 };
  Surface doorway = {.x = 50, .y = 20, .width = width, .height = height};
  Shot shot = shoot(SCENE(NOISE, wall_at(SHIFT)));
  for (int y = doorway.y; y < doorway.y + height; y++) {
    memset(shot.left + y * WIDTH + doorway.x, WHITE, (size_t)width);
    memset(shot.right + y * WIDTH + doorway.x - SHIFT, WHITE, (size_t)width);
  }
  expect(shifts_inside(measure(shot, defaults(SHIFT_COUNT)), doorway) == 0, "an overexposed doorway is unknown");
}

// Glare covers all of the left image, and part of the right.
static void check_blinded_camera(void) {
  Shot shot = shoot(SCENE(NOISE, back_wall()));
  memset(shot.left, WHITE, PIXELS);
  for (int y = 0; y < HEIGHT; y++) memset(shot.right + y * WIDTH + 400, WHITE, WIDTH - 400);
  expect(score(measure(shot, defaults(SHIFT_COUNT)), WHOLE_FRAME).shifts.known.count == 0, "a blinded left camera gives no shifts");
}

static Surface rope_of(int rows) { return (Surface){.y = 200, .width = 800, .height = rows, .shift = 40, .finish = BLANK}; }

static void check_ropes(void) {
  const int heights[] = {1, 2, 3, 4, 8};
  for (int i = 0; i < COUNT(heights); i++) {
    Surface rope = rope_of(heights[i]);
    expect(score(look_at(SCENE(NOISE, back_wall(), rope)), area_of(rope)).shifts.known.count == 0, "a plain rope gets no shift");
  }
}

static Area between_row_ends(Surface thing) {
  return area_of((Surface){.x = thing.x + ROW_END, .y = thing.y, .width = thing.width - 2 * ROW_END, .height = thing.height});
}

static void check_plain_box(void) {
  Surface box = {.x = 200, .y = 200, .width = 100, .height = 100, .shift = 40, .finish = BLANK};
  expect(score(look_at(SCENE(NOISE, back_wall(), box)), between_row_ends(box)).shifts.known.count == 0,
    "the inside of a noisy plain box gets no shift");
}

// Whatever a plain thing's height, place and distance, it gets no shift but at the ends of its rows.
static void check_any_plain_things(void) {
  for (int i = 0; i < 60; i++) {
    // Many are thin, and some run off the right of the frame.
    int height = (int)exp(drawn(i, 0, 0, 5)), x = (int)drawn(i, 1, 0, 500), y = (int)drawn(i, 2, 0, HEIGHT - height);
    Surface wall = wall_at(drawn(i, 3, 0, 30));
    Surface thing = {x, y, (int)drawn(i, 4, 2 * ROW_END + 1, 400), height, .shift = wall.shift + drawn(i, 5, 0.1, 60), .finish = BLANK};
    Setup setup = defaults(SHIFT_COUNT);
    if (i % 3 == 0) setup.settings.min_support = 0;
    Score inside = score(measure(shoot(SCENE(i % 5, wall, thing)), setup), between_row_ends(thing));
    expect(inside.shifts.known.count == 0, "no plain thing gets a shift");
  }
}

// This is the table of how to set min_contrast.
static void check_contrast_for_noise(void) {
  struct { int noise, min_contrast, rope, wall; } table[] = {
    {4, 9, 0, 97}, {8, 9, 80, 95}, {8, 17, 0, 95}, {16, 9, 52, 72}, {16, 33, 0, 71},
  };
  for (int i = 0; i < COUNT(table); i++) {
    Setup setup = defaults(SHIFT_COUNT);
    setup.settings.min_contrast = table[i].min_contrast;
    Score rope = score(measure(shoot(SCENE(table[i].noise, back_wall(), rope_of(2))), setup), area_of(rope_of(2)));
    expect(lround(rope.distances.wrong.percent) == table[i].rope, "noise hides a rope as its table says");
    Score wall = score(measure(shoot(SCENE(table[i].noise, wall_at(7.3))), setup), WHOLE_FRAME);
    expect(lround(wall.distances.right.percent) == table[i].wall, "contrast costs what its table says");
  }
}

// Mixes a quarter of the row above and of the row below into each row, as a soft lens would.
static void blur(uint8_t *pixels) {
  static uint8_t sharp[PIXELS];
  memcpy(sharp, pixels, PIXELS);
  for (int i = WIDTH; i < PIXELS - WIDTH; i++) pixels[i] = (sharp[i - WIDTH] + 2 * sharp[i] + sharp[i + WIDTH] + 2) / 4;
}

static long percent_misread(Surface thing) {
  return lround(score(look_at(SCENE(NOISE, back_wall(), thing)), area_of(thing)).distances.wrong.percent);
}

// These are the ropes that get past min_contrast.
static void check_what_has_contrast(void) {
  Shot shot = shoot(SCENE(NOISE, back_wall(), rope_of(2)));
  blur(shot.left);
  blur(shot.right);
  Score blurred = score(measure(shot, defaults(SHIFT_COUNT)), area_of(rope_of(2)));
  expect(lround(blurred.distances.wrong.percent) == 93, "a blurred rope gets through");

  // Each row of this rope starts five columns after the one above.
  enum { ROWS = 100, ROW_WIDTH = 10 };
  Surface steps[1 + ROWS] = {back_wall()};
  for (int i = 1; i <= ROWS; i++) steps[i] = (Surface){60 + 5 * i, 200 + i, ROW_WIDTH, 1, .shift = 40, .finish = BLANK};
  Score sloping = score(look_at((Scene){WIDTH, HEIGHT, steps, COUNT(steps), NOISE}), WHOLE_FRAME);
  expect(lround(percent(sloping.distances.wrong.count, ROWS * ROW_WIDTH)) == 57, "a sloping rope gets through");

  Surface textured = rope_of(2);
  textured.finish = TEXTURED;
  expect(percent_misread(textured) == 41, "a textured rope gets through");
  expect(percent_misread((Surface){300, 0, 2, HEIGHT, .shift = 40, .finish = BLANK}) == 42, "an upright rope gets through");
}

int main(void) {
  check_blank_walls();
  check_chance_matches();
  check_label();
  check_overexposed_doorway(240, 150);
  check_overexposed_doorway(560, 440);
  check_blinded_camera();
  check_ropes();
  check_plain_box();
  check_any_plain_things();
  check_contrast_for_noise();
  check_what_has_contrast();
  return failures > 0;
}
