// Times matching and measuring on frames of one size: bench WIDTH HEIGHT SHIFTS
#include <stdio.h>
#include <stdlib.h>
#include <time.h>
#include "cameras.h"
#include "depth.h"

enum { ROUNDS = 15 };

static double now_in_ms(void) {
  struct timespec time;
  clock_gettime(CLOCK_MONOTONIC, &time);
  return time.tv_sec * 1e3 + time.tv_nsec / 1e6;
}

static void *allocate(size_t size) {
  void *memory = aligned_alloc(64, (size / 64 + 1) * 64);
  if (!memory) {
    perror("bench");
    exit(1);
  }
  return memory;
}

int main(int argc, char **argv) {
  int width = argc == 4 ? atoi(argv[1]) : 0, height = argc == 4 ? atoi(argv[2]) : 0;
  depth_Settings settings = depth_default_settings(argc == 4 ? atoi(argv[3]) : 0);
  depth_IntOrProblem size = depth_workspace_size(width, height, settings.shift_count);
  if (size.kind != depth_IntOrProblem_ok) {
    fputs("Usage: bench WIDTH HEIGHT SHIFTS, each from 1 to 65535\n", stderr);
    return 2;
  }

  size_t pixels = (size_t)width * height;
  uint8_t *left = allocate(pixels), *right = allocate(pixels);
  depth_MutableBytes workspace = {allocate((size_t)size.ok), (size_t)size.ok};
  depth_MutableU16Slice shifts = {allocate(2 * pixels), pixels}, confidences = {allocate(2 * pixels), pixels};
  depth_MutableU16Slice distances = {allocate(2 * pixels), pixels};
  depth_DistanceSettings more = depth_default_distance_settings(FOCAL_LENGTH, BASELINE);
  Surface floor = {.width = 2 * width, .height = height, .slope = (settings.shift_count - 1.0) / height};
  Scene scene = {width, height, &floor, 1, .noise = 4};
  capture(&scene, LEFT, left);
  capture(&scene, RIGHT, right);
  depth_Frame frame = {width, height, {{left, pixels}, width}, {{right, pixels}, width}};

  double matching = INFINITY, measuring = INFINITY;
  for (int round = 0; round < ROUNDS; round++) {
    double start = now_in_ms();
    if (depth_match_frame(&frame, &settings, workspace, shifts, confidences).kind != depth_NothingOrProblem_ok) return 1;
    matching = fmin(matching, now_in_ms() - start);

    start = now_in_ms();
    if (depth_measure_frame(&frame, &settings, &more, workspace, shifts, confidences, distances).kind != depth_NothingOrProblem_ok) return 1;
    measuring = fmin(measuring, now_in_ms() - start);
  }
  printf("%d x %d, %s shifts: %.1f ms to match, %.1f ms to measure, in a workspace of %.1f MB\n",
    width, height, argv[3], matching, measuring, size.ok / 1e6);
}
