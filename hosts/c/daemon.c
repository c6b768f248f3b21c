// A small perception daemon. It takes one frame of a simulated aisle, draws its depth as text, and
// says how far away the thing straight ahead is.
#include <stdio.h>
#include <stdlib.h>
#include "cameras.h"
#include "depth.h"

enum { WIDTH = 640, HEIGHT = 480, PIXELS = WIDTH * HEIGHT, SHIFT_COUNT = 64 };

static const Surface aisle[] = {
  {.x = 0, .y = 0, .width = 800, .height = 480, .shift = 7},                      // The far wall.
  {.x = 0, .y = 260, .width = 800, .height = 220, .shift = 7, .slope = 0.2},      // The floor.
  {.x = 480, .y = 40, .width = 110, .height = 285, .shift = 20},                  // A rack.
  {.x = 240, .y = 180, .width = 170, .height = 245, .shift = 40},                 // A crate.
};

static uint8_t left[PIXELS], right[PIXELS];
static uint16_t shifts[PIXELS], confidences[PIXELS], distances[PIXELS];

// Draws each known pixel's distance in whole meters, up to 9, and each unknown one as a dot. It's first
// rounded to 10 cm, so that the rack at 3 m isn't a mix of 2s and 3s.
static void draw(void) {
  for (int y = 15; y < HEIGHT; y += 30) {
    for (int x = 5; x < WIDTH; x += 10) {
      uint16_t distance = distances[y * WIDTH + x];
      putchar(distance == depth_unknown_distance ? '.' : '0' + (int)fmin((distance + 50) / 1000, 9));
    }
    putchar('\n');
  }
}

int main(void) {
  // A daemon sets up its workspace once, and uses it for every frame.
  depth_Settings settings = depth_default_settings(SHIFT_COUNT);
  depth_DistanceSettings distance_settings = depth_default_distance_settings(FOCAL_LENGTH, BASELINE);
  depth_IntOrProblem size = depth_workspace_size(WIDTH, HEIGHT, settings.shift_count);
  if (size.kind != depth_IntOrProblem_ok) {
    fprintf(stderr, "The frame's size was refused, with problem %d.\n", size.failed.kind);
    return 1;
  }
  depth_MutableBytes workspace = {malloc((size_t)size.ok), (size_t)size.ok};
  if (!workspace.data) {
    perror("workspace");
    return 1;
  }

  Scene scene = {WIDTH, HEIGHT, aisle, sizeof aisle / sizeof *aisle, .noise = 4};
  capture(&scene, LEFT, left);
  capture(&scene, RIGHT, right);

  depth_Frame frame = {
    .width = WIDTH,
    .height = HEIGHT,
    .left = {.pixels = {left, PIXELS}, .stride = WIDTH},
    .right = {.pixels = {right, PIXELS}, .stride = WIDTH},
  };
  depth_NothingOrProblem result = depth_measure_frame(&frame, &settings, &distance_settings, workspace,
    (depth_MutableU16Slice){shifts, PIXELS}, (depth_MutableU16Slice){confidences, PIXELS}, (depth_MutableU16Slice){distances, PIXELS});
  free(workspace.data);
  if (result.kind != depth_NothingOrProblem_ok) {
    fprintf(stderr, "The frame was refused, with problem %d.\n", result.failed.kind);
    return 1;
  }

  draw();
  int ahead = HEIGHT / 2 * WIDTH + WIDTH / 2;
  if (distances[ahead] == depth_unknown_distance) puts("Straight ahead: unknown.");
  else if (distances[ahead] == depth_far_distance) puts("Straight ahead: far.");
  else printf("Straight ahead: %d mm, with confidence %d.\n", distances[ahead], confidences[ahead]);
}
