// Finds how large a fault has to be to get the highest disagreement, on a series like a real one:
// 41 views of 512 by 512, from -60 to 60 degrees, of a sample that's wider than the images, with
// counting noise. README.md quotes these results, so change it if you change them.
#include <math.h>
#include <stdbool.h>
#include <stdio.h>
#include <stdlib.h>
#include <string.h>
#include "expect.h"
#include "tomo.h"

enum { SIZE = 512, THICKNESS = 128, VIEWS = 41, BALLS = 3000, SLAB_SLICES = 16 };

static float stack[VIEWS][SIZE][SIZE];
static tomo_Tilt true_tilts[VIEWS];
static bool is_screened = true;
static int volume_width = SIZE;

static double between(double low, double high) { return low + (high - low) * drand48(); }

// Draws from a Poisson distribution.
static int count_electrons(double mean) {
  int count = 0;
  for (double least = exp(-mean), product = drand48(); product > least; product *= drand48()) count++;
  return count;
}

// Adds to each pixel how far its ray travels in a ball, whose center is measured from the volume's.
static void add_ball(double x, double y, double z, double radius) {
  for (int view = 0; view < VIEWS; view++) {
    tomo_Tilt tilt = true_tilts[view];
    double radians = tilt.degrees * M_PI / 180;
    double u = x * cos(radians) + z * sin(radians), turn = tilt.rotation * M_PI / 180;
    double across = (SIZE - 1) / 2.0 + u * cos(turn) - y * sin(turn) + tilt.shift_x;
    double down = (SIZE - 1) / 2.0 + u * sin(turn) + y * cos(turn) + tilt.shift_y;
    for (int row = fmax(0, down - radius); row < fmin(SIZE, down + radius); row++) {
      for (int column = fmax(0, across - radius); column < fmin(SIZE, across + radius); column++) {
        double dx = column - across, dy = row - down;
        stack[view][row][column] += 2 * sqrt(fmax(0, radius * radius - dx * dx - dy * dy));
      }
    }
  }
}

// Photographs balls from 6 to 24 pixels across, in a sheet of ice that fills even the steepest view.
// Each pixel of a ray's path through a ball absorbs `contrast` of the beam. The ice leaves about 165
// electrons a pixel when it's level, and 90 at 60 degrees.
static void photograph(double contrast, bool is_noisy, double rotation) {
  srand48(1);
  memset(stack, 0, sizeof stack);
  for (int view = 0; view < VIEWS; view++) {
    true_tilts[view].degrees = 3 * view - 60;
    true_tilts[view].shift_x = between(-4, 4);
    true_tilts[view].shift_y = between(-4, 4);
    true_tilts[view].rotation = rotation;
  }
  for (int i = 0; i < BALLS; i++) {
    double x = between(-700, 700), y = between(-20, SIZE + 20), radius = between(3, 12);
    add_ball(x, y - (SIZE - 1) / 2.0, between(radius - THICKNESS / 2, THICKNESS / 2 - radius), radius);
  }
  for (int view = 0; view < VIEWS; view++) {
    double ice = 0.58 / cos(true_tilts[view].degrees * M_PI / 180);
    for (int row = 0; row < SIZE; row++) {
      for (int column = 0; column < SIZE; column++) {
        double mean = 302 * exp(-ice - contrast * stack[view][row][column]);
        stack[view][row][column] = is_noisy ? count_electrons(mean) : mean;
      }
    }
  }
  printf("With a contrast of %g, a rotation of %g and %s:\n", contrast, rotation, is_noisy ? "noise" : "no noise");
}

// Scores every view, after adding `error` to what the library is told about one of them.
static void score_views(int faulty, tomo_Tilt error, double scores[VIEWS]) {
  static float cells[SLAB_SLICES * THICKNESS * SIZE];
  static tomo_Fit fits[SIZE * VIEWS];
  tomo_Tilt tilts[VIEWS];
  memcpy(tilts, true_tilts, sizeof tilts);
  tilts[faulty].degrees += error.degrees;
  tilts[faulty].shift_x += error.shift_x;
  tilts[faulty].shift_y += error.shift_y;
  tilts[faulty].rotation += error.rotation;

  tomo_F32Slice pixels = {(const float *)stack, VIEWS * SIZE * SIZE};
  tomo_Settings settings = {
    .width = SIZE, .height = SIZE, .thickness = THICKNESS, .dark_fraction = is_screened ? tomo_usual_dark_fraction : 0,
    .volume_width = volume_width};
  tomo_PlanOrProblem made = tomo_Plan_new(pixels, (tomo_TiltSlice){tilts, VIEWS}, &settings);
  EXPECT(made.kind == tomo_PlanOrProblem_ok);
  for (int first = 0; first < SIZE; first += SLAB_SLICES) {
    tomo_MutableF32Slice slab = {cells, SLAB_SLICES * THICKNESS * volume_width};
    tomo_F32Slice done = {cells, slab.size};
    tomo_MutableFitSlice slab_fits = {fits + first * VIEWS, SLAB_SLICES * VIEWS};
    EXPECT(tomo_Plan_reconstruct(&made.ok, pixels, first, slab).kind == tomo_NothingOrProblem_ok);
    EXPECT(tomo_Plan_compare(&made.ok, pixels, first, done, slab_fits).kind == tomo_NothingOrProblem_ok);
  }

  tomo_F64OrNoneListOrProblem scored = tomo_Plan_disagreement(&made.ok, (tomo_FitSlice){fits, SIZE * VIEWS});
  EXPECT(scored.kind == tomo_F64OrNoneListOrProblem_ok);
  for (int view = 0; view < VIEWS; view++) {
    EXPECT(scored.ok.data[view].is_some);
    scores[view] = scored.ok.data[view].value;
  }
  tomo_drop_F64OrNoneList(&scored.ok);
  tomo_drop_Plan(&made.ok);
}

// Returns the highest score from view `start` up to `end`, apart from the faulty view's.
static double highest_other(const double scores[VIEWS], int faulty, int start, int end) {
  double highest = 0;
  for (int view = start; view < end; view++) {
    if (view != faulty) highest = fmax(highest, scores[view]);
  }
  return highest;
}

// Returns how far a faulty view scores above all the others, which is negative if it's hidden.
static double lead(int faulty, tomo_Tilt error) {
  double scores[VIEWS];
  score_views(faulty, error, scores);
  double others = highest_other(scores, faulty, 0, VIEWS);
  printf("  view %d, off by %g degrees and (%g, %g) pixels, and turned by %g, scores %.3f, and the others up to %.3f\n",
    faulty, error.degrees, error.shift_x, error.shift_y, error.rotation, scores[faulty], others);
  return scores[faulty] - others;
}

// The same, for a view whose columns from `start` up to `end` are multiplied by `factor`.
static double lead_when_scaled(int faulty, int start, int end, double factor) {
  static float sound[SIZE][SIZE];
  memcpy(sound, stack[faulty], sizeof sound);
  for (int row = 0; row < SIZE; row++) {
    for (int column = start; column < end; column++) stack[faulty][row][column] *= factor;
  }
  printf("  with columns %d to %d times %g,\n  ", start, end - 1, factor);
  double result = lead(faulty, (tomo_Tilt){0});
  memcpy(stack[faulty], sound, sizeof sound);
  return result;
}

// The pixels from `left` and `top` up to `right` and `bottom`.
typedef struct { int left, top, right, bottom; } Patch;

// The same, for a view with a patch that's set to `value`, plus up to `leak` counts.
static double lead_when_set(int faulty, Patch patch, float value, int leak) {
  static float sound[SIZE][SIZE];
  memcpy(sound, stack[faulty], sizeof sound);
  for (int row = patch.top; row < patch.bottom; row++) {
    for (int column = patch.left; column < patch.right; column++) {
      stack[faulty][row][column] = value + column * row % (leak + 1);
    }
  }
  printf("  with columns %d to %d of rows %d to %d at %g to %g,\n  ",
    patch.left, patch.right - 1, patch.top, patch.bottom - 1, value, value + leak);
  double result = lead(faulty, (tomo_Tilt){0});
  memcpy(stack[faulty], sound, sizeof sound);
  return result;
}

static void expect_sound_scores(double lowest, double highest) {
  double scores[VIEWS], least = INFINITY, most = 0;
  score_views(0, (tomo_Tilt){0}, scores);
  for (int view = 0; view < VIEWS; view++) least = fmin(least, scores[view]), most = fmax(most, scores[view]);
  printf("  sound views score from %.3f to %.3f\n", least, most);
  EXPECT(fabs(least - lowest) < 0.01 && fabs(most - highest) < 0.01);
}

// The end views are the hardest to predict, so a faulty view needn't lead them by as much.
static void expect_clear_lead(int faulty, double shift_x, double score, double highest_inner) {
  double scores[VIEWS];
  score_views(faulty, (tomo_Tilt){.shift_x = shift_x}, scores);
  double ends = fmax(scores[0], scores[VIEWS - 1]), inner = highest_other(scores, faulty, 1, VIEWS - 1);
  printf("  view %d, off by %g pixels, scores %.3f, the end views up to %.3f, and the others up to %.3f\n",
    faulty, shift_x, scores[faulty], ends, inner);
  EXPECT(fabs(scores[faulty] - score) < 0.01 && fabs(inner - highest_inner) < 0.01);
  EXPECT(scores[faulty] - ends > 0.06);
  EXPECT(scores[faulty] - inner > 0.1);
}

// The whole test takes over a minute, so without the argument `all` it stops after a few cases.
int main(int argc, char **argv) {
  // View 33 has the lowest score in the first series, so it has the furthest to climb.
  enum { END_VIEW = 0, LOWEST_VIEW = 33 };

  photograph(0.002, true, 0);
  expect_sound_scores(0.46, 0.60);
  EXPECT(lead(LOWEST_VIEW, (tomo_Tilt){.shift_x = 12}) > 0.2);

  // A grid bar across the tilt axis covers whole lines. A real one lets a few counts through.
  EXPECT(lead_when_set(LOWEST_VIEW, (Patch){0, 0, SIZE, 80}, 0, 0) > 0.5);
  EXPECT(lead_when_set(LOWEST_VIEW, (Patch){0, 432, SIZE, SIZE}, 0, 0) > 0.5);
  EXPECT(lead_when_set(LOWEST_VIEW, (Patch){0, 0, SIZE, 80}, 0, 2) > 0.5);

  // No cell lands on these pixels, but the filter carries them into the volume.
  EXPECT(lead_when_set(LOWEST_VIEW, (Patch){511, 0, 512, SIZE}, 65535, 0) > 5);
  EXPECT(lead_when_set(LOWEST_VIEW, (Patch){0, 256, 1, 257}, 1e6, 0) > 5);
  volume_width = 256;
  EXPECT(lead_when_set(20, (Patch){120, 0, 121, SIZE}, 65535, 0) > 5);
  volume_width = SIZE;

  photograph(0.002, true, 85);
  expect_sound_scores(0.45, 0.60);
  EXPECT(lead(LOWEST_VIEW, (tomo_Tilt){.rotation = 10}) > 0.2);
  if (argc < 2 || strcmp(argv[1], "all") != 0) return 0;

  // A rotated series scores about as an unrotated one does, and its faults stand out as far.
  EXPECT(lead(LOWEST_VIEW, (tomo_Tilt){.shift_x = 12}) > 0.2);
  EXPECT(lead(LOWEST_VIEW, (tomo_Tilt){.rotation = 1}) < 0);
  photograph(0.002, true, 45);
  expect_sound_scores(0.47, 0.61);
  EXPECT(lead(LOWEST_VIEW, (tomo_Tilt){.rotation = 10}) > 0.2);
  photograph(0.002, true, 90);
  EXPECT(lead_when_set(LOWEST_VIEW, (Patch){0, 0, 80, SIZE}, 0, 0) > 0.5);
  EXPECT(lead_when_set(LOWEST_VIEW, (Patch){432, 0, SIZE, SIZE}, 0, 0) > 0.5);
  for (int rotation = 5; rotation <= 85; rotation += 40) {
    photograph(0.002, false, rotation);
    expect_sound_scores(0.02, 0.24);
  }

  photograph(0.002, true, 0);
  EXPECT(lead(END_VIEW, (tomo_Tilt){.shift_x = 12}) > 0.15);
  EXPECT(lead(LOWEST_VIEW, (tomo_Tilt){.shift_y = 12}) > 0.2);
  EXPECT(lead(LOWEST_VIEW, (tomo_Tilt){.degrees = 10}) > 0.15);

  // The view that's spoiled gets the blame: for glare, a hot column, or a grid bar across one side.
  EXPECT(lead_when_scaled(LOWEST_VIEW, 0, SIZE, 3) > 0.4);
  is_screened = false;  // The hot column would get the series refused as half dark.
  EXPECT(lead_when_scaled(LOWEST_VIEW, 200, 201, 1e6) > 10);
  is_screened = true;
  EXPECT(lead_when_scaled(LOWEST_VIEW, 0, 80, 0) > 1);

  // A bar stands out on any side of the steepest views too, though by less.
  Patch bars[] = {{0, 0, 80, SIZE}, {432, 0, SIZE, SIZE}, {0, 0, SIZE, 80}, {0, 432, SIZE, SIZE}};
  for (int side = 0; side < 4; side++) EXPECT(lead_when_set(VIEWS - 1, bars[side], 0, 2) > 0.3);
  EXPECT(lead_when_set(LOWEST_VIEW, (Patch){511, 0, 512, SIZE}, 1000, 0) > 0.3);

  // This is where the comparison stops finding faults. A better score would be welcome to fail these.
  EXPECT(fabs(lead(LOWEST_VIEW, (tomo_Tilt){.shift_x = 6}) - 0.02) < 0.01);
  EXPECT(lead(LOWEST_VIEW, (tomo_Tilt){.shift_x = 3}) < 0);
  EXPECT(lead(LOWEST_VIEW, (tomo_Tilt){.degrees = 2}) < 0);
  EXPECT(lead_when_scaled(LOWEST_VIEW, 0, SIZE, 0.2) < 0);
  EXPECT(lead_when_set(LOWEST_VIEW, (Patch){0, 0, SIZE, 10}, 0, 0) < 0);
  EXPECT(lead_when_set(VIEWS - 2, (Patch){0, 0, SIZE, 30}, 0, 0) < 0);
  EXPECT(lead_when_set(LOWEST_VIEW, (Patch){511, 0, 512, SIZE}, 500, 0) < 0);

  photograph(0.001, true, 0);
  expect_sound_scores(0.75, 0.84);
  EXPECT(lead(LOWEST_VIEW, (tomo_Tilt){.shift_x = 12}) > 0.07);
  EXPECT(lead(LOWEST_VIEW, (tomo_Tilt){.shift_x = 6}) < 0);

  // Even without noise the end views are hard to predict, and a small fault hides below them.
  photograph(0.002, false, 0);
  expect_sound_scores(0.02, 0.24);
  expect_clear_lead(LOWEST_VIEW, 6, 0.31, 0.13);
  EXPECT(lead(LOWEST_VIEW, (tomo_Tilt){.shift_x = 3}) < 0);
}
