// Tests what only a C caller can show: threads, memory, and refusals across the boundary.
#include <pthread.h>
#include <stdbool.h>
#include <stdio.h>
#include <stdlib.h>
#include <string.h>
#include <sys/mman.h>
#include "expect.h"
#include "tomo.h"

// The library allocates through these, which keep each block's size in front of it.
enum { HEADER = 16 };
static _Thread_local size_t bytes_in_use, peak_bytes;

static void *allocate(size_t size) {
  char *block = calloc(1, HEADER + size);
  EXPECT(block);
  memcpy(block, &size, sizeof size);
  bytes_in_use += size;
  if (bytes_in_use > peak_bytes) peak_bytes = bytes_in_use;
  return block + HEADER;
}

static size_t size_of(void *block) {
  size_t size;
  memcpy(&size, (char *)block - HEADER, sizeof size);
  return size;
}

static void release(void *block) {
  if (!block) return;
  bytes_in_use -= size_of(block);
  free((char *)block - HEADER);
}

static void *resize(void *block, size_t size) {
  void *moved = allocate(size);
  if (block) memcpy(moved, block, size_of(block) < size ? size_of(block) : size);
  release(block);
  return moved;
}

typedef struct {
  tomo_Plan plan;
  tomo_F32Slice stack;
  size_t views, height, slice_size;
} Series;

static tomo_Settings sized(int64_t width, int64_t height, int64_t thickness) {
  return (tomo_Settings){
    .width = width, .height = height, .thickness = thickness, .dark_fraction = tomo_usual_dark_fraction,
    .volume_width = width, .volume_height = height};
}

static tomo_Settings with_volume(tomo_Settings settings, int64_t width, int64_t height) {
  settings.volume_width = width;
  settings.volume_height = height;
  return settings;
}

// Plans a series of noise. Its rejected views come after the first two. The first of them is dark, and
// the rest are blank, since a series that's half dark is refused.
static Series plan_noise(size_t views, size_t rejected, tomo_Settings settings, double rotation) {
  size_t image_size = settings.width * settings.height;
  float *pixels = malloc(views * image_size * sizeof *pixels);
  tomo_Tilt *tilts = malloc(views * sizeof *tilts);
  EXPECT(pixels && tilts);
  for (size_t i = 0; i < views * image_size; i++) {
    size_t view = i / image_size;
    pixels[i] = 1 + drand48();
    if (view >= 2 && view < 2 + rejected) pixels[i] *= view == 2 ? 0.01 : 0;
  }
  for (size_t i = 0; i < views; i++) {
    tilts[i] = (tomo_Tilt){.degrees = 140 * drand48() - 70, .shift_x = 4 * drand48() - 2, .shift_y = drand48() - 0.3};
    tilts[i].rotation = rotation;
  }

  tomo_F32Slice stack = {pixels, views * image_size};
  tomo_PlanOrProblem made = tomo_Plan_new(stack, (tomo_TiltSlice){tilts, views}, &settings);
  EXPECT(made.kind == tomo_PlanOrProblem_ok);
  free(tilts);
  return (Series){made.ok, stack, views, settings.volume_height, settings.volume_width * settings.thickness};
}

static void free_series(Series *series) {
  tomo_drop_Plan(&series->plan);
  free((void *)series->stack.data);
}

typedef struct {
  float *cells;
  uint16_t *counts;
  tomo_Fit *fits;
} Results;

static Results new_results(const Series *series) {
  size_t cells = series->height * series->slice_size;
  Results results = {
    malloc(cells * sizeof(float)), malloc(cells * sizeof(uint16_t)),
    malloc(series->height * series->views * sizeof(tomo_Fit))};
  EXPECT(results.cells && results.counts && results.fits);
  return results;
}

static void free_results(Results results) {
  free(results.cells);
  free(results.counts);
  free(results.fits);
}

// Works out one slab's part of the results.
static void run_slab(const Series *series, size_t first, size_t slices, Results results) {
  const tomo_Plan *plan = &series->plan;
  size_t start = first * series->slice_size, size = slices * series->slice_size;
  tomo_MutableF32Slice slab = {results.cells + start, size};
  tomo_MutableU16Slice counts = {results.counts + start, size};
  tomo_MutableFitSlice fits = {results.fits + first * series->views, slices * series->views};
  EXPECT(tomo_Plan_reconstruct(plan, series->stack, first, slab).kind == tomo_NothingOrProblem_ok);
  EXPECT(tomo_Plan_count_coverage(plan, first, counts).kind == tomo_NothingOrProblem_ok);
  tomo_F32Slice done = {slab.data, size};
  EXPECT(tomo_Plan_compare(plan, series->stack, first, done, fits).kind == tomo_NothingOrProblem_ok);
}

enum { THREADS = 4 };

typedef struct {
  const Series *series;
  Results results;
  size_t number, slab_slices;
} Worker;

static void *run_worker(void *argument) {
  const Worker *worker = argument;
  size_t height = worker->series->height, step = worker->slab_slices;
  for (size_t first = worker->number * step; first < height; first += THREADS * step) {
    run_slab(worker->series, first, height - first < step ? height - first : step, worker->results);
  }
  return NULL;
}

static void test_slabs_on_threads_match_the_whole(size_t slab_slices, double rotation) {
  Series series = plan_noise(21, 1, sized(150, 70, 27), rotation);
  Results whole = new_results(&series), pieced = new_results(&series);
  run_slab(&series, 0, series.height, whole);

  pthread_t threads[THREADS];
  Worker workers[THREADS];
  for (size_t i = 0; i < THREADS; i++) {
    workers[i] = (Worker){&series, pieced, i, slab_slices};
    EXPECT(pthread_create(&threads[i], NULL, run_worker, &workers[i]) == 0);
  }
  for (size_t i = 0; i < THREADS; i++) pthread_join(threads[i], NULL);

  size_t cells = series.height * series.slice_size;
  EXPECT(memcmp(whole.cells, pieced.cells, cells * sizeof(float)) == 0);
  EXPECT(memcmp(whole.counts, pieced.counts, cells * sizeof(uint16_t)) == 0);
  EXPECT(memcmp(whole.fits, pieced.fits, series.height * series.views * sizeof(tomo_Fit)) == 0);
  free_results(whole);
  free_results(pieced);
  free_series(&series);
}

static void test_memory_stays_within_the_promise(size_t views, size_t rejected, tomo_Settings settings, double rotation) {
  peak_bytes = 0;
  Series series = plan_noise(views, rejected, settings, rotation);
  size_t promised = tomo_Plan_working_bytes(&series.plan);
  EXPECT(peak_bytes <= promised);

  Results results = new_results(&series);
  size_t before = peak_bytes = bytes_in_use;
  run_slab(&series, 0, series.height, results);
  tomo_F64OrNoneListOrProblem scores = tomo_Plan_disagreement(&series.plan, (tomo_FitSlice){results.fits, series.height * views});
  EXPECT(scores.kind == tomo_F64OrNoneListOrProblem_ok);
  tomo_drop_F64OrNoneList(&scores.ok);
  EXPECT(peak_bytes > before && peak_bytes - before <= promised);
  EXPECT(bytes_in_use == before);

  free_results(results);
  free_series(&series);
  EXPECT(bytes_in_use == 0);
}

// Images that are 4 times as long each way have 16 times the area.
static void test_memory_goes_by_the_sides(double rotation) {
  Series small = plan_noise(3, 0, sized(256, 256, 1), rotation), large = plan_noise(3, 0, sized(1024, 1024, 1), rotation);
  EXPECT(tomo_Plan_working_bytes(&large.plan) <= 4 * tomo_Plan_working_bytes(&small.plan));
  free_series(&small);
  free_series(&large);
}

static void test_refusals_and_reports_arrive(void) {
  Series series = plan_noise(4, 1, sized(3, 2, 1), 0);
  tomo_ViewReportSlice views = tomo_Plan_views(&series.plan);
  EXPECT(views.size == 4 && views.data[2].verdict == tomo_Verdict_dark && views.data[2].weight == 0);

  float slab[3] = {7, 7, 7};
  tomo_NothingOrProblem outcome = tomo_Plan_reconstruct(&series.plan, series.stack, 2, (tomo_MutableF32Slice){slab, 3});
  EXPECT(outcome.kind == tomo_NothingOrProblem_failed && outcome.failed.kind == tomo_Problem_outside_volume);
  EXPECT(slab[0] == 7 && slab[1] == 7 && slab[2] == 7);
  free_series(&series);
}

// Reading the middle image would crash this test. Each image is a whole number of pages.
static void test_an_excluded_image_is_never_read(double rotation) {
  enum { VIEWS = 3, SIDE = 128, IMAGE_SIZE = SIDE * SIDE, THICKNESS = 5 };
  size_t image_bytes = IMAGE_SIZE * sizeof(float);
  float *pixels = mmap(NULL, VIEWS * image_bytes, PROT_READ | PROT_WRITE, MAP_PRIVATE | MAP_ANONYMOUS, -1, 0);
  EXPECT(pixels != MAP_FAILED);
  for (size_t i = 0; i < VIEWS * IMAGE_SIZE; i++) pixels[i] = 1 + drand48();
  EXPECT(mprotect(pixels + IMAGE_SIZE, image_bytes, PROT_NONE) == 0);

  tomo_Tilt tilts[VIEWS] = {
    {.degrees = -20, .shift_y = 0.4, .rotation = rotation}, {.is_excluded = true},
    {.degrees = 30, .shift_y = -0.4, .rotation = rotation}};
  tomo_F32Slice stack = {pixels, VIEWS * IMAGE_SIZE};
  tomo_Settings settings = sized(SIDE, SIDE, THICKNESS);
  tomo_PlanOrProblem made = tomo_Plan_new(stack, (tomo_TiltSlice){tilts, VIEWS}, &settings);
  EXPECT(made.kind == tomo_PlanOrProblem_ok);
  Series series = {made.ok, stack, VIEWS, SIDE, SIDE * THICKNESS};
  EXPECT(tomo_Plan_views(&series.plan).data[1].verdict == tomo_Verdict_excluded);

  Results results = new_results(&series);
  run_slab(&series, 0, series.height, results);
  free_results(results);
  tomo_drop_Plan(&series.plan);
  munmap(pixels, VIEWS * image_bytes);
}

_Static_assert(
  tomo_Verdict_accepted == 0 && tomo_Verdict_dark == 1 && tomo_Verdict_blank == 2 && tomo_Verdict_corrupt == 3 &&
  tomo_Verdict_excluded == 4, "verdicts keep their numbers");

_Static_assert(
  tomo_Problem_bad_size == 0 && tomo_Problem_bad_dark_fraction == 1 && tomo_Problem_too_many_views == 2 &&
  tomo_Problem_wrong_stack_size == 3 && tomo_Problem_bad_tilt == 4 && tomo_Problem_bad_shift == 5 &&
  tomo_Problem_no_usable_views == 6 && tomo_Problem_partial_slice == 7 && tomo_Problem_outside_volume == 8 &&
  tomo_Problem_wrong_fit_count == 9 && tomo_Problem_half_dark == 10 && tomo_Problem_bad_rotation == 11,
  "problems keep their numbers");

static bool is_described_as(tomo_Problem problem, const char *words) {
  tomo_Text text = tomo_describe(&problem);
  bool is_same = (size_t)text.size == strlen(words) && memcmp(text.data, words, text.size) == 0;
  tomo_drop_Text(&text);
  return is_same;
}

static void test_problems_are_described(void) {
  EXPECT(is_described_as((tomo_Problem){.kind = 2}, "there can't be more than 65535 views"));
  EXPECT(is_described_as((tomo_Problem){.kind = 7}, "a slab has to hold a whole number of slices"));
  EXPECT(is_described_as((tomo_Problem){.kind = 8}, "the slab reaches outside the volume"));
  EXPECT(is_described_as((tomo_Problem){.kind = 9}, "there has to be one fit for each view of each slice"));
}

int main(void) {
  static const tomo_Allocator counting = {
    .allocate = allocate, .allocate_zeros = allocate, .resize = resize, .release = release};
  tomo_use_allocator(&counting);

  test_refusals_and_reports_arrive();
  test_problems_are_described();
  for (int rotation = 0; rotation <= 80; rotation += 40) {
    test_slabs_on_threads_match_the_whole(1, rotation);
    test_slabs_on_threads_match_the_whole(5, rotation);
    test_slabs_on_threads_match_the_whole(17, rotation);
    test_memory_goes_by_the_sides(rotation);
    test_an_excluded_image_is_never_read(rotation);
  }

  // A width just over a power of two needs the largest transform for its size.
  test_memory_stays_within_the_promise(1, 0, sized(1025, 2, 3), 0);
  test_memory_stays_within_the_promise(41, 1, sized(257, 100, 60), 0);

  // Each limit in turn.
  test_memory_stays_within_the_promise(tomo_max_views, 1, sized(2, 2, 2), 0);
  test_memory_stays_within_the_promise(tomo_max_views, tomo_max_views - 2, sized(2, 2, 2), 0);
  test_memory_stays_within_the_promise(1, 0, sized(tomo_max_extent, 1, 1), 0);
  test_memory_stays_within_the_promise(2, 0, sized(1, tomo_max_extent, 1), 0);
  test_memory_stays_within_the_promise(2, 0, sized(2, 1, tomo_max_extent), 0);
  test_memory_stays_within_the_promise(2, 0, with_volume(sized(2, 2, 1), tomo_max_extent, 1), 0);
  test_memory_stays_within_the_promise(2, 0, with_volume(sized(2, 2, 1), 1, tomo_max_extent), 0);

  // A rotated view's rows can be longer than either side, and even than the limit.
  test_memory_stays_within_the_promise(1, 0, sized(182, 182, 3), 45);
  test_memory_stays_within_the_promise(41, 1, with_volume(sized(100, 257, 60), 30, 100), 85);
  test_memory_stays_within_the_promise(tomo_max_views, 1, sized(2, 2, 2), 90);
  test_memory_stays_within_the_promise(1, 0, with_volume(sized(2, tomo_max_extent, 1), 2, 2), 90.0001);
  puts("The library's tests passed.");
}
