// Tests what README.md says about shared memory: calls keep nothing that threads could trip over, and
// buffers that overlap abort the process.
#include <pthread.h>
#include <signal.h>
#include <sys/resource.h>
#include <sys/wait.h>
#include "cameras.h"
#include "depth.h"
#include "testing.h"

enum { WIDTH = 160, HEIGHT = 120, PIXELS = WIDTH * HEIGHT, SHIFT_COUNT = 40, THREADS = 4, ROUNDS = 100 };

// A call's buffers. Matching writes the first three, and measuring the first four. Each is large enough
// to stand in for any other.
enum { WORKSPACE, SHIFTS, CONFIDENCES, DISTANCES, LEFT_IMAGE, RIGHT_IMAGE, BUFFER_COUNT };
typedef struct { void *buffers[BUFFER_COUNT]; } Call;
typedef enum { MATCH, MEASURE } Job;

static size_t workspace_size(void) { return (size_t)depth_workspace_size(WIDTH, HEIGHT, SHIFT_COUNT).ok; }

static Call wall_at(int shift) {
  Call call;
  for (int i = 0; i < BUFFER_COUNT; i++) call.buffers[i] = allocate(2 * workspace_size());
  Surface wall = {.width = 2 * WIDTH, .height = HEIGHT, .shift = shift};
  Scene scene = {WIDTH, HEIGHT, &wall, 1, 4};
  capture(&scene, LEFT, call.buffers[LEFT_IMAGE]);
  capture(&scene, RIGHT, call.buffers[RIGHT_IMAGE]);
  return call;
}

static bool is_accepted(Job job, Call call) {
  void **at = call.buffers;
  depth_Frame frame = {WIDTH, HEIGHT, {{at[LEFT_IMAGE], PIXELS}, WIDTH}, {{at[RIGHT_IMAGE], PIXELS}, WIDTH}};
  depth_Settings settings = depth_default_settings(SHIFT_COUNT);
  depth_DistanceSettings more = depth_default_distance_settings(FOCAL_LENGTH, BASELINE);
  depth_MutableBytes workspace = {at[WORKSPACE], workspace_size()};
  depth_MutableU16Slice shifts = {at[SHIFTS], PIXELS}, confidences = {at[CONFIDENCES], PIXELS}, distances = {at[DISTANCES], PIXELS};
  depth_NothingOrProblem result = job == MATCH
    ? depth_match_frame(&frame, &settings, workspace, shifts, confidences)
    : depth_measure_frame(&frame, &settings, &more, workspace, shifts, confidences, distances);
  return result.kind == depth_NothingOrProblem_ok;
}

typedef struct {
  pthread_t thread;
  Call alone, together;
  int same_rounds;
} Worker;

static void *repeat(void *argument) {
  Worker *worker = argument;
  void **expected = worker->alone.buffers, **found = worker->together.buffers;
  for (int round = 0; round < ROUNDS; round++) {
    Job job = round % 2 ? MATCH : MEASURE;
    worker->same_rounds += is_accepted(job, worker->together)
      && memcmp(found[SHIFTS], expected[SHIFTS], 2 * PIXELS) == 0
      && memcmp(found[CONFIDENCES], expected[CONFIDENCES], 2 * PIXELS) == 0
      && memcmp(found[DISTANCES], expected[DISTANCES], 2 * PIXELS) == 0;
  }
  return NULL;
}

static void check_threads(void) {
  Worker workers[THREADS];
  for (int i = 0; i < THREADS; i++) {
    workers[i] = (Worker){.alone = wall_at(5 + 9 * i), .together = wall_at(5 + 9 * i)};
    expect(is_accepted(MEASURE, workers[i].alone), "buffers that are apart are accepted");
  }
  for (int i = 0; i < THREADS; i++) {
    if (pthread_create(&workers[i].thread, NULL, repeat, &workers[i])) abort();
  }
  for (int i = 0; i < THREADS; i++) {
    pthread_join(workers[i].thread, NULL);
    expect(workers[i].same_rounds == ROUNDS, "calls at the same time get the answers that they get alone");
  }
}

static void check_overlaps(Job job) {
  for (int written = WORKSPACE; written <= DISTANCES; written++) {
    for (int other = written + 1; other < BUFFER_COUNT; other++) {
      if (job == MATCH && (written == DISTANCES || other == DISTANCES)) continue;
      Call call = wall_at(5);
      call.buffers[other] = (uint8_t *)call.buffers[written] + 2;
      pid_t child = fork();
      if (child == 0) {
        // The abort is expected, so it needs no core file and no message.
        setrlimit(RLIMIT_CORE, &(struct rlimit){0, 0});
        close(STDERR_FILENO);
        _exit(is_accepted(job, call));
      }
      int status = 0;
      bool has_ended = child > 0 && waitpid(child, &status, 0) == child;
      expect(has_ended && WIFSIGNALED(status) && WTERMSIG(status) == SIGABRT, "buffers that overlap abort the process");
    }
  }
}

int main(void) {
  check_overlaps(MATCH);
  check_overlaps(MEASURE);
  check_threads();
  return failures > 0;
}
