// Finds how large a fault has to be to get the highest disagreement, on a series like a real one:
// 41 views of 512 by 512, from -60 to 60 degrees, of a sample that's wider than the images, with
// counting noise. README.md quotes these results under "How far to trust the disagreement", and each
// check_ function here goes with one of its rows or paragraphs. So change them together.
#include <math.h>
#include <stdbool.h>
#include <stdio.h>
#include <stdlib.h>
#include <string.h>
#include "expect.h"
#include "tomo.h"

enum { SIZE = 512, THICKNESS = 128, VIEWS = 41, BALLS = 3000, SLAB_SLICES = 16 };

// How a series is taken. Each pixel of a ray's path through a ball absorbs `contrast` of the beam.
typedef struct {
  double contrast, rotation;
  bool is_noisy;
} Conditions;

typedef struct {
  float stack[VIEWS][SIZE][SIZE];
  tomo_Tilt tilts[VIEWS];
} Series;

static double between(double low, double high) { return low + (high - low) * drand48(); }

// Draws from a Poisson distribution.
static int count_electrons(double mean) {
  int count = 0;
  for (double least = exp(-mean), product = drand48(); product > least; product *= drand48()) count++;
  return count;
}

// Adds to each pixel how far its ray travels in a ball, whose center is measured from the volume's.
static void add_ball(Series *series, double x, double y, double z, double radius) {
  for (int view = 0; view < VIEWS; view++) {
    tomo_Tilt tilt = series->tilts[view];
    double radians = tilt.degrees * M_PI / 180;
    double u = x * cos(radians) + z * sin(radians), turn = tilt.rotation * M_PI / 180;
    double across = (SIZE - 1) / 2.0 + u * cos(turn) - y * sin(turn) + tilt.shift_x;
    double down = (SIZE - 1) / 2.0 + u * sin(turn) + y * cos(turn) + tilt.shift_y;
    for (int row = fmax(0, down - radius); row < fmin(SIZE, down + radius); row++) {
      for (int column = fmax(0, across - radius); column < fmin(SIZE, across + radius); column++) {
        double dx = column - across, dy = row - down;
        series->stack[view][row][column] += 2 * sqrt(fmax(0, radius * radius - dx * dx - dy * dy));
      }
    }
  }
}

// Photographs balls from 6 to 24 pixels across, in a sheet of ice that fills even the steepest view.
// The ice leaves about 165 electrons a pixel when it's level, and 90 at 60 degrees.
static void photograph(Series *series, Conditions conditions) {
  srand48(1);
  memset(series, 0, sizeof *series);
  for (int view = 0; view < VIEWS; view++) {
    series->tilts[view].degrees = 3 * view - 60;
    series->tilts[view].shift_x = between(-4, 4);
    series->tilts[view].shift_y = between(-4, 4);
    series->tilts[view].rotation = conditions.rotation;
  }
  for (int i = 0; i < BALLS; i++) {
    double x = between(-700, 700), y = between(-20, SIZE + 20), radius = between(3, 12);
    add_ball(series, x, y - (SIZE - 1) / 2.0, between(radius - THICKNESS / 2, THICKNESS / 2 - radius), radius);
  }
  for (int view = 0; view < VIEWS; view++) {
    double ice = 0.58 / cos(series->tilts[view].degrees * M_PI / 180);
    for (int row = 0; row < SIZE; row++) {
      for (int column = 0; column < SIZE; column++) {
        double mean = 302 * exp(-ice - conditions.contrast * series->stack[view][row][column]);
        series->stack[view][row][column] = conditions.is_noisy ? count_electrons(mean) : mean;
      }
    }
  }
  printf("With a contrast of %g, a rotation of %g and %s:\n",
    conditions.contrast, conditions.rotation, conditions.is_noisy ? "noise" : "no noise");
}

// The pixels from `left` and `top` up to `right` and `bottom`.
typedef struct { int left, top, right, bottom; } Patch;

static Patch columns(int first, int count) { return (Patch){first, 0, first + count, SIZE}; }
static Patch rows(int first, int count) { return (Patch){0, first, SIZE, first + count}; }

// What's wrong with one view, and how the series is then reconstructed. All zeros is a sound series.
typedef struct {
  int view;
  // This is added to what the library is told about the view.
  tomo_Tilt error;
  // Each pixel of the patch becomes `gain` times itself, plus `level`, plus up to `leak` counts. So
  // a patch with none of those is black.
  Patch patch;
  double gain, level;
  int leak;
  // 0 means the images' width.
  int volume_width;
  // Whether to pass a dark fraction of 0, and not the usual one.
  bool keeps_dark_views;
} Fault;

static void spoil(Series *series, Fault fault) {
  tomo_Tilt *tilt = &series->tilts[fault.view];
  tilt->degrees += fault.error.degrees;
  tilt->shift_x += fault.error.shift_x;
  tilt->shift_y += fault.error.shift_y;
  tilt->rotation += fault.error.rotation;
  for (int row = fault.patch.top; row < fault.patch.bottom; row++) {
    for (int column = fault.patch.left; column < fault.patch.right; column++) {
      float *pixel = &series->stack[fault.view][row][column];
      *pixel = *pixel * fault.gain + fault.level + column * row % (fault.leak + 1);
    }
  }
}

// Scores every view of a copy of the series that has this fault.
static void score_views(const Series *sound, Fault fault, double scores[VIEWS]) {
  static Series series;
  static float cells[SLAB_SLICES * THICKNESS * SIZE];
  static tomo_Fit fits[SIZE * VIEWS];
  series = *sound;
  spoil(&series, fault);

  tomo_F32Slice pixels = {(const float *)series.stack, VIEWS * SIZE * SIZE};
  tomo_Settings settings = {
    .width = SIZE, .height = SIZE, .thickness = THICKNESS,
    .dark_fraction = fault.keeps_dark_views ? 0 : tomo_usual_dark_fraction,
    .volume_width = fault.volume_width ? fault.volume_width : SIZE};
  tomo_PlanOrProblem made = tomo_Plan_new(pixels, (tomo_TiltSlice){series.tilts, VIEWS}, &settings);
  EXPECT(made.kind == tomo_PlanOrProblem_ok);
  for (int first = 0; first < SIZE; first += SLAB_SLICES) {
    tomo_MutableF32Slice slab = {cells, SLAB_SLICES * THICKNESS * settings.volume_width};
    tomo_F32Slice done = {cells, slab.size};
    tomo_MutableFitSlice slab_fits = {fits + first * VIEWS, SLAB_SLICES * VIEWS};
    EXPECT(tomo_Plan_reconstruct(&made.ok, pixels, first, slab).kind == tomo_NothingOrProblem_ok);
    EXPECT(tomo_Plan_compare(&made.ok, pixels, first, done, slab_fits).kind == tomo_NothingOrProblem_ok);
  }

  tomo_F64OrNoneListOrProblem scored = tomo_Plan_disagreement(&made.ok, (tomo_FitSlice){fits, SIZE * VIEWS});
  EXPECT(scored.kind == tomo_F64OrNoneListOrProblem_ok);
  for (int view = 0; view < VIEWS; view++) {
    EXPECT(scored.ok.data[view].is_some);
    scores[view] = scored.ok.data[view].value;
  }
  tomo_drop_F64OrNoneList(&scored.ok);
  tomo_drop_Plan(&made.ok);
}

// View 33 has the lowest score in the noisy series, so it has the furthest to climb.
enum { FIRST_VIEW = 0, LEVEL_VIEW = 20, INNER_VIEW = 33, LAST_VIEW = VIEWS - 1 };

typedef struct {
  double score;
  // The highest scores of the other views, at the two ends of the series and between them.
  double highest_end, highest_inner;
  // How far the faulty view scores above all the others, which is negative if it's hidden.
  double lead;
} Outcome;

static Outcome try_fault(const Series *series, const char *name, Fault fault) {
  double scores[VIEWS];
  score_views(series, fault, scores);
  Outcome outcome = {.score = scores[fault.view]};
  for (int view = 0; view < VIEWS; view++) {
    double *highest = view == FIRST_VIEW || view == LAST_VIEW ? &outcome.highest_end : &outcome.highest_inner;
    if (view != fault.view) *highest = fmax(*highest, scores[view]);
  }
  double others = fmax(outcome.highest_end, outcome.highest_inner);
  outcome.lead = outcome.score - others;
  printf("  %s: view %d scores %.3f, and the others up to %.3f\n", name, fault.view, outcome.score, others);
  return outcome;
}

static double lead(const Series *series, const char *name, Fault fault) {
  return try_fault(series, name, fault).lead;
}

// README's figures have two places.
static bool is_about(double value, double figure) { return fabs(value - figure) < 0.01; }

static void expect_sound_scores(const Series *series, double lowest, double highest) {
  double scores[VIEWS], least = INFINITY, most = 0;
  score_views(series, (Fault){0}, scores);
  for (int view = 0; view < VIEWS; view++) least = fmin(least, scores[view]), most = fmax(most, scores[view]);
  printf("  sound views score from %.3f to %.3f\n", least, most);
  EXPECT(is_about(least, lowest) && is_about(most, highest));
}

// The rows of README's table. Where a check expects a fault to be hidden, a better score would be
// welcome to fail it.

static void check_row_without_noise(const Series *series) {
  expect_sound_scores(series, 0.02, 0.24);
  Outcome three = try_fault(series, "3 pixels off", (Fault){INNER_VIEW, .error.shift_x = 3});
  EXPECT(is_about(three.score, 0.12) && three.lead < 0);

  // The end views are the hardest to predict, so a faulty view needn't lead them by as much.
  Outcome six = try_fault(series, "6 pixels off", (Fault){INNER_VIEW, .error.shift_x = 6});
  EXPECT(is_about(six.score, 0.31) && is_about(six.highest_inner, 0.13));
  EXPECT(six.score - six.highest_end > 0.06 && six.score - six.highest_inner > 0.1);
}

static void check_row_with_noise(const Series *series) {
  expect_sound_scores(series, 0.46, 0.60);
  Outcome three = try_fault(series, "3 pixels off", (Fault){INNER_VIEW, .error.shift_x = 3});
  EXPECT(is_about(three.score, 0.51) && three.lead < 0);
  Outcome six = try_fault(series, "6 pixels off", (Fault){INNER_VIEW, .error.shift_x = 6});
  EXPECT(is_about(six.score, 0.62) && is_about(six.lead, 0.02));
  Outcome twelve = try_fault(series, "12 pixels off", (Fault){INNER_VIEW, .error.shift_x = 12});
  EXPECT(is_about(twelve.score, 0.86) && twelve.lead > 0.2);
}

static void check_row_with_half_the_contrast(const Series *series) {
  expect_sound_scores(series, 0.75, 0.84);
  Outcome six = try_fault(series, "6 pixels off", (Fault){INNER_VIEW, .error.shift_x = 6});
  EXPECT(is_about(six.score, 0.83) && six.lead < 0);
  Outcome twelve = try_fault(series, "12 pixels off", (Fault){INNER_VIEW, .error.shift_x = 12});
  EXPECT(is_about(twelve.score, 0.94) && twelve.lead > 0.07);
}

// README's paragraphs on other faults in the noisy series.

static void check_other_misalignments(const Series *series) {
  EXPECT(lead(series, "an end view 12 pixels off", (Fault){FIRST_VIEW, .error.shift_x = 12}) > 0.15);
  EXPECT(lead(series, "12 pixels off in y", (Fault){INNER_VIEW, .error.shift_y = 12}) > 0.2);
  EXPECT(lead(series, "a tilt 2 degrees off", (Fault){INNER_VIEW, .error.degrees = 2}) < 0);
  EXPECT(lead(series, "a tilt 10 degrees off", (Fault){INNER_VIEW, .error.degrees = 10}) > 0.15);
}

static void check_exposures(const Series *series) {
  EXPECT(lead(series, "3 times too bright", (Fault){INNER_VIEW, .patch = rows(0, SIZE), .gain = 3}) > 0.4);
  EXPECT(lead(series, "5 times too faint", (Fault){INNER_VIEW, .patch = rows(0, SIZE), .gain = 0.2}) < 0);

  // At the usual dark fraction, this would get the series refused as half dark.
  Fault hot_column = {INNER_VIEW, .patch = columns(200, 1), .gain = 1e6, .keeps_dark_views = true};
  EXPECT(lead(series, "a very hot column", hot_column) > 10);
}

// No cell lands on these pixels, but the filter carries them into the volume.
static void check_hot_pixels_outside_the_shadow(const Series *series) {
  Fault edge_column = {INNER_VIEW, .patch = columns(511, 1), .level = 65535};
  Fault edge_pixel = {INNER_VIEW, .patch = {.left = 0, .top = 256, .right = 1, .bottom = 257}, .level = 1e6};
  Fault cropped_column = {LEVEL_VIEW, .patch = columns(120, 1), .level = 65535, .volume_width = 256};
  EXPECT(lead(series, "a hot edge column", edge_column) > 5);
  EXPECT(lead(series, "a hot edge pixel", edge_pixel) > 5);
  EXPECT(lead(series, "a hot column beside a narrow volume", cropped_column) > 5);
}

// Such a bar covers whole tracks. A real one lets a few counts through.
static void check_bars_across_the_axis(const Series *series) {
  EXPECT(lead(series, "a bar at the top", (Fault){INNER_VIEW, .patch = rows(0, 80)}) > 0.5);
  EXPECT(lead(series, "a bar at the bottom", (Fault){INNER_VIEW, .patch = rows(432, 80)}) > 0.5);
  EXPECT(lead(series, "a leaky bar at the top", (Fault){INNER_VIEW, .patch = rows(0, 80), .leak = 2}) > 0.5);
}

static void check_bars_on_any_side(const Series *series) {
  EXPECT(lead(series, "a bar on the left", (Fault){INNER_VIEW, .patch = columns(0, 80)}) > 1);

  // A bar stands out in the steepest views too, though by less.
  Patch sides[] = {columns(0, 80), columns(432, 80), rows(0, 80), rows(432, 80)};
  for (int side = 0; side < 4; side++) {
    EXPECT(lead(series, "a leaky bar on one side", (Fault){LAST_VIEW, .patch = sides[side], .leak = 2}) > 0.3);
  }
}

static void check_where_the_spread_stops_finding_faults(const Series *series) {
  EXPECT(lead(series, "an edge column at 500", (Fault){INNER_VIEW, .patch = columns(511, 1), .level = 500}) < 0);
  EXPECT(lead(series, "an edge column at 1,000", (Fault){INNER_VIEW, .patch = columns(511, 1), .level = 1000}) > 0.3);
  EXPECT(lead(series, "a bar of 10 rows", (Fault){INNER_VIEW, .patch = rows(0, 10)}) < 0);
  EXPECT(lead(series, "a bar of 30 rows", (Fault){LAST_VIEW - 1, .patch = rows(0, 30)}) < 0);
}

// README's paragraph on rotated series, which score about as unrotated ones do.

static void check_rotation_of_85(const Series *series) {
  expect_sound_scores(series, 0.45, 0.60);
  EXPECT(lead(series, "12 pixels off", (Fault){INNER_VIEW, .error.shift_x = 12}) > 0.2);
  EXPECT(lead(series, "a rotation 1 degree off", (Fault){INNER_VIEW, .error.rotation = 1}) < 0);
  EXPECT(lead(series, "a rotation 10 degrees off", (Fault){INNER_VIEW, .error.rotation = 10}) > 0.2);
}

static void check_rotation_of_45(const Series *series) {
  expect_sound_scores(series, 0.47, 0.61);
  EXPECT(lead(series, "a rotation 10 degrees off", (Fault){INNER_VIEW, .error.rotation = 10}) > 0.2);
}

// Here it's the bars on the left and the right that run across the tilt axis.
static void check_rotation_of_90(const Series *series) {
  EXPECT(lead(series, "a bar on the left", (Fault){INNER_VIEW, .patch = columns(0, 80)}) > 0.5);
  EXPECT(lead(series, "a bar on the right", (Fault){INNER_VIEW, .patch = columns(432, 80)}) > 0.5);
}

static const double usual_contrast = 0.002;

static void run_quick_checks(Series *series) {
  photograph(series, (Conditions){.contrast = usual_contrast, .is_noisy = true});
  check_row_with_noise(series);
  check_hot_pixels_outside_the_shadow(series);
  check_bars_across_the_axis(series);

  photograph(series, (Conditions){.contrast = usual_contrast, .is_noisy = true, .rotation = 85});
  check_rotation_of_85(series);
}

static void run_slow_checks(Series *series) {
  photograph(series, (Conditions){.contrast = usual_contrast});
  check_row_without_noise(series);

  photograph(series, (Conditions){.contrast = usual_contrast / 2, .is_noisy = true});
  check_row_with_half_the_contrast(series);

  photograph(series, (Conditions){.contrast = usual_contrast, .is_noisy = true});
  check_other_misalignments(series);
  check_exposures(series);
  check_bars_on_any_side(series);
  check_where_the_spread_stops_finding_faults(series);

  photograph(series, (Conditions){.contrast = usual_contrast, .is_noisy = true, .rotation = 45});
  check_rotation_of_45(series);

  photograph(series, (Conditions){.contrast = usual_contrast, .is_noisy = true, .rotation = 90});
  check_rotation_of_90(series);

  for (int rotation = 5; rotation <= 85; rotation += 40) {
    photograph(series, (Conditions){.contrast = usual_contrast, .rotation = rotation});
    expect_sound_scores(series, 0.02, 0.24);
  }
}

// The slow checks take about a minute, so they run only with the argument `all`.
int main(int argc, char **argv) {
  static Series series;
  run_quick_checks(&series);
  if (argc > 1 && strcmp(argv[1], "all") == 0) run_slow_checks(&series);
}
