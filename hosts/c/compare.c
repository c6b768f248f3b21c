// Compares the built library with the plain matcher, pixel for pixel, on generated frames. Stet's own
// tests run vector code a lane at a time, so they can't show what the real instructions do.
#include "cameras.h"
#include "depth.h"
#include "plain.h"
#include "testing.h"

static uint64_t state = 1;

static int below(int limit) {
  state = state * 48271 % 2147483647;
  return (int)(state % (uint64_t)limit);
}

#define ONE_OF(...) ((int[]){__VA_ARGS__}[below(sizeof((int[]){__VA_ARGS__}) / sizeof(int))])

// Random dots from black to white, in the padding too. Few shades make many ties.
static uint8_t *dots(size_t size, int shades) {
  uint8_t *pixels = allocate(size);
  for (size_t i = 0; i < size; i++) pixels[i] = below(shades) * 255 / (shades - 1);
  return pixels;
}

// Half of the patches have a speck, so that some neighborhoods are one shade but for a single pixel.
static void add_blank_patch(uint8_t *pixels, int width, int height, int stride) {
  int columns = smaller(5 + below(4), width), rows = smaller(5 + below(4), height), shade = ONE_OF(0, 128, 255);
  int x = below(width - columns + 1), y = below(height - rows + 1), speck = below(columns * rows);
  for (int row = 0; row < rows; row++) memset(pixels + (y + row) * stride + x, shade, (size_t)columns);
  if (below(2)) pixels[(y + speck / columns) * stride + x + speck % columns] ^= 1;
}

// Upright bands that each have their own shift, with some pixels that don't match, and some
// blank patches in the left image. Each image has its own padding.
static depth_Frame any_frame(int width, int height, int shift_count) {
  int left_stride = width + ONE_OF(0, 1, 3, 32, 61), right_stride = width + ONE_OF(0, 1, 3, 32, 61);
  size_t left_size = (size_t)(height - 1) * left_stride + width, right_size = (size_t)(height - 1) * right_stride + width;
  int shades = ONE_OF(2, 7, 256), percent_unmatched = ONE_OF(0, 0, 5, 30, 100);
  uint8_t *left = dots(left_size, shades), *right = dots(right_size, shades);
  for (int x = 0, shift = 0; x < width; x++) {
    int largest = smaller(shift_count - 1, x);
    if (below(24) == 0) shift = below(3) == 0 ? largest : below(largest + 1);
    for (int y = 0; y < height; y++) {
      if (below(100) >= percent_unmatched) left[y * left_stride + x] = right[y * right_stride + x - shift];
    }
  }
  for (int patch = below(2 + width * height / 200); patch > 0; patch--) add_blank_patch(left, width, height, left_stride);
  return (depth_Frame){width, height, {{left, left_size}, left_stride}, {{right, right_size}, right_stride}};
}

static depth_Settings any_settings(int shift_count) {
  int jump = below(2) ? below(64) : ONE_OF(0, 60, 63);
  int step = below(2) ? below(jump + 1) : ONE_OF(0, jump);
  int min_support = below(3) ? ONE_OF(0, 1, 40) : below(601);

  // Fifteen random dots nearly always have a high contrast, so it takes a high minimum to divide them.
  int min_contrast = below(3) ? ONE_OF(0, 9) : ONE_OF(255, 200 + below(56));
  return (depth_Settings){shift_count, step, jump, ONE_OF(1, 1, 20, 130), min_support, min_contrast};
}

static depth_DistanceSettings any_distance_settings(void) {
  int focal_length = below(4) ? 1 + below(1000000) : ONE_OF(1, 100000000);
  int baseline = below(4) ? 1 + below(200000) : ONE_OF(1, 10000000);
  int correction = below(4) ? ONE_OF(0, below(65) - 32) : ONE_OF(-1024, 1024, below(2049) - 1024);
  return (depth_DistanceSettings){focal_length, baseline, ONE_OF(1 + below(65534), 20000, 65534), ONE_OF(0, 6, below(25)), correction};
}

static long frame_count, pixel_count, known_count, measured_count;

// Measures a frame, given the shifts and confidences that it has to get.
static void compare_measuring(depth_Frame frame, depth_Settings settings, depth_DistanceSettings more, size_t room,
    const uint16_t *plain_shifts, const uint16_t *plain_confidences) {
  size_t pixels = (size_t)(frame.width * frame.height);
  depth_MutableU16Slice shifts = {allocate(2 * pixels), pixels}, confidences = {allocate(2 * pixels), pixels};
  depth_MutableU16Slice distances = {allocate(2 * pixels), pixels};
  depth_MutableBytes workspace = {allocate(room), room};
  depth_NothingOrProblem result = depth_measure_frame(&frame, &settings, &more, workspace, shifts, confidences, distances);
  expect(result.kind == depth_NothingOrProblem_ok, "a valid frame is measured");
  expect(memcmp(shifts.data, plain_shifts, 2 * pixels) == 0, "measuring gives the shifts that matching does");
  expect(memcmp(confidences.data, plain_confidences, 2 * pixels) == 0, "measuring gives the confidences that matching does");

  uint16_t *plain_distances = allocate(2 * pixels);
  plain_measure(&frame, &settings, &more, plain_shifts, plain_distances);
  for (size_t i = 0; i < pixels; i++) {
    measured_count += distances.data[i] > 1 && distances.data[i] != depth_far_distance;
    if (distances.data[i] == plain_distances[i]) continue;
    printf("FAILED: frame %ld has distance %d at pixel %zu, not %d\n", frame_count, distances.data[i], i, plain_distances[i]);
    exit(1);
  }
}

static void compare_with(int width, int height, depth_Settings settings, depth_DistanceSettings more) {
  depth_Frame frame = any_frame(width, height, (int)settings.shift_count);
  size_t pixels = (size_t)width * height;
  depth_MutableU16Slice shifts = {allocate(2 * pixels), pixels}, confidences = {allocate(2 * pixels), pixels};

  // The workspace holds junk, and its spare bytes move its start to any alignment.
  size_t size = (size_t)depth_workspace_size(width, height, settings.shift_count).ok + below(64);
  depth_MutableBytes workspace = {dots(size, 256), size};
  depth_NothingOrProblem result = depth_match_frame(&frame, &settings, workspace, shifts, confidences);
  expect(result.kind == depth_NothingOrProblem_ok, "a valid frame is accepted");

  uint16_t *plain_shifts = allocate(2 * pixels), *plain_confidences = allocate(2 * pixels);
  plain_match(&frame, &settings, plain_shifts, plain_confidences);
  for (size_t i = 0; i < pixels; i++) {
    known_count += shifts.data[i] != depth_unknown;
    if (shifts.data[i] == plain_shifts[i] && confidences.data[i] == plain_confidences[i]) continue;
    printf("FAILED: frame %ld (%d x %d, %d shifts) has shift %d and confidence %d at (%zu, %zu), not %d and %d\n",
      frame_count, width, height, (int)settings.shift_count, shifts.data[i], confidences.data[i], i % width, i / width,
      plain_shifts[i], plain_confidences[i]);
    exit(1);
  }
  compare_measuring(frame, settings, more, size, plain_shifts, plain_confidences);
  frame_count++;
  pixel_count += pixels;
}

static void compare(int width, int height, depth_Settings settings) {
  compare_with(width, height, settings, any_distance_settings());
}

int main(void) {
  // Each width leaves a different remainder after its last whole vector.
  for (int width = 1; width <= 300; width++) {
    compare(width, 1 + width % 13, any_settings(1 + below(width)));
    compare(width, 5 + width % 11, any_settings(ONE_OF(1, 2, 3, 15, 16, 17, 31, 32, 33, 63, 64, 65, 128, 65535)));
  }
  compare(640, 480, depth_default_settings(64));
  compare_with(640, 480, depth_default_settings(64), depth_default_distance_settings(FOCAL_LENGTH, BASELINE));
  compare(1100, 8, any_settings(65535));
  compare(65535, 6, any_settings(33));
  compare(12, 65535, any_settings(8));

  printf("%ld frames got the plain answers, with %ld of %ld pixels known and %ld measured\n",
    frame_count, known_count, pixel_count, measured_count);
  expect(known_count > pixel_count / 10, "enough pixels are known for the comparison to mean something");
  expect(measured_count > known_count / 4, "enough of those have a distance that isn't at a limit");
  return failures > 0;
}
