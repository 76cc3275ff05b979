// A small batch job. It keeps the files, and hands the library one slab at a time.
#include <ctype.h>
#include <fcntl.h>
#include <stdbool.h>
#include <stdio.h>
#include <stdlib.h>
#include <string.h>
#include <sys/mman.h>
#include <sys/stat.h>
#include <unistd.h>
#include "tomo.h"

static const char usage[] =
  "usage: reconstruct STACK TILTS WIDTH HEIGHT THICKNESS MEGABYTES VOLUME COVERAGE\n"
  "                   [--volume WIDTH HEIGHT] [--dark-fraction F] [--exclude LIST]\n"
  "STACK and VOLUME are raw floats, and COVERAGE is raw 16-bit counts.\n"
  "TILTS has a line for each view: degrees, shift in x, shift in y, and perhaps a rotation.\n"
  "--volume gives the volume its own width and height, where 0 means the images'.\n"
  "--dark-fraction says how dim a view may be, from 0 to 1, where 0 keeps every lit view.\n"
  "--exclude leaves out the views in a list such as 0-2,28,40, which numbers them as the report does.";

static _Noreturn void quit(const char *message) {
  fprintf(stderr, "%s\n", message);
  exit(1);
}

static _Noreturn void quit_on_file(const char *path) {
  perror(path);
  exit(1);
}

static _Noreturn void quit_on_problem(tomo_Problem problem) {
  tomo_Text text = tomo_describe(&problem);
  fprintf(stderr, "%.*s\n", (int)text.size, text.data);
  exit(1);
}

static void check(tomo_NothingOrProblem outcome) {
  if (outcome.kind == tomo_NothingOrProblem_failed) quit_on_problem(outcome.failed);
}

static void *resize(void *block, size_t bytes) {
  block = realloc(block, bytes);
  if (!block) quit("out of memory");
  return block;
}

static int64_t parse_count(const char *text) {
  char *end;
  long long count = strtoll(text, &end, 10);
  if (*end || count < 1 || count > INT32_MAX) quit(usage);
  return count;
}

// These two leave the number's range to the library.
static int64_t parse_integer(const char *text) {
  char *end;
  long long number = strtoll(text, &end, 10);
  if (end == text || *end) quit(usage);
  return number;
}

static double parse_number(const char *text) {
  char *end;
  double number = strtod(text, &end);
  if (end == text || *end) quit(usage);
  return number;
}

// Reads a view's number, and moves `text` past it.
static size_t read_view(char **text, size_t views) {
  if (!isdigit((unsigned char)**text)) quit(usage);
  // A number that overflows comes back as the largest.
  unsigned long long view = strtoull(*text, text, 10);
  if (view >= views) quit("--exclude has a number past the last view");
  return view;
}

static void exclude_views(char *list, tomo_Tilt *tilts, size_t views) {
  do {
    size_t first = read_view(&list, views), last = first;
    if (*list == '-') {
      list++;
      last = read_view(&list, views);
    }
    if (last < first || (*list && *list != ',')) quit(usage);
    for (size_t view = first; view <= last; view++) tilts[view].is_excluded = true;
  } while (*list++ == ',');
}

// `words` ends with NULL.
static void read_options(char **words, tomo_Settings *settings, tomo_Tilt *tilts, size_t views) {
  bool has_volume = false, has_dark_fraction = false, has_exclude = false;
  while (words[0]) {
    if (strcmp(words[0], "--volume") == 0 && !has_volume && words[1] && words[2]) {
      settings->volume_width = parse_integer(words[1]);
      settings->volume_height = parse_integer(words[2]);
      has_volume = true;
      words += 3;
    } else if (strcmp(words[0], "--dark-fraction") == 0 && !has_dark_fraction && words[1]) {
      settings->dark_fraction = parse_number(words[1]);
      has_dark_fraction = true;
      words += 2;
    } else if (strcmp(words[0], "--exclude") == 0 && !has_exclude && words[1]) {
      exclude_views(words[1], tilts, views);
      has_exclude = true;
      words += 2;
    } else {
      quit(usage);
    }
  }
}

// The stack may be larger than memory, though a rotated slab may read much of it. It mustn't change
// during a run.
static tomo_F32Slice map_stack(const char *path) {
  struct stat status;
  int file = open(path, O_RDONLY);
  if (file < 0 || fstat(file, &status) != 0) quit_on_file(path);
  if (status.st_size == 0 || status.st_size % sizeof(float) != 0) quit("the stack isn't a file of floats");
  const float *pixels = mmap(NULL, status.st_size, PROT_READ, MAP_PRIVATE, file, 0);
  if (pixels == MAP_FAILED) quit_on_file(path);
  close(file);
  return (tomo_F32Slice){pixels, status.st_size / sizeof(float)};
}

// Returns how many numbers a line has, if that's 3 or 4 and it has nothing else, and otherwise 0.
static int parse_tilt(const char *line, ssize_t size, tomo_Tilt *tilt) {
  int used = 0;
  sscanf(line, "%lf%*[ \t]%lf%*[ \t]%lf%*[ \t]%lf %n", &tilt->degrees, &tilt->shift_x, &tilt->shift_y, &tilt->rotation, &used);
  if (used == size) return 4;
  tilt->rotation = 0;
  sscanf(line, "%lf%*[ \t]%lf%*[ \t]%lf %n", &tilt->degrees, &tilt->shift_x, &tilt->shift_y, &used);
  return used == size ? 3 : 0;
}

static tomo_Tilt *read_tilts(const char *path, size_t *views) {
  FILE *file = fopen(path, "r");
  if (!file) quit_on_file(path);
  tomo_Tilt *tilts = NULL, tilt = {0};
  char *line = NULL;
  size_t count = 0, capacity = 0;
  ssize_t size;
  int first_numbers = 0;
  for (size_t number = 1; (size = getline(&line, &capacity, file)) >= 0; number++) {
    if (strspn(line, " \t\r\n") == (size_t)size) continue;
    int numbers = parse_tilt(line, size, &tilt);
    if (count == 0) first_numbers = numbers;
    if (numbers == 0 || numbers != first_numbers) {
      fprintf(stderr, "line %zu of %s has to be %s\n", number, path,
        count == 0 ? "three numbers, or four with a rotation" :
        first_numbers == 3 ? "three numbers, as the first is" : "four numbers, as the first is");
      exit(1);
    }
    tilts = resize(tilts, (count + 1) * sizeof *tilts);
    tilts[count++] = tilt;
  }
  if (!feof(file)) quit_on_file(path);
  free(line);
  fclose(file);
  *views = count;
  return tilts;
}

// Leaves what the file holds, since it may turn out to be one that the job needs.
static FILE *open_output(const char *path) {
  int descriptor = open(path, O_WRONLY | O_CREAT, 0666);
  FILE *file = descriptor < 0 ? NULL : fdopen(descriptor, "wb");
  if (!file) quit_on_file(path);
  return file;
}

static struct stat status_of(const char *path) {
  struct stat status;
  if (stat(path, &status) != 0) quit_on_file(path);
  return status;
}

// A device such as /dev/null may be shared.
static bool is_same_file(struct stat one, struct stat other) {
  return one.st_dev == other.st_dev && one.st_ino == other.st_ino && !S_ISCHR(one.st_mode);
}

// Returns the first of these paths that a stream leads to, or NULL.
static const char *path_of_stream(int stream, char *const paths[], size_t count) {
  struct stat stream_status, status;
  if (fstat(stream, &stream_status) != 0) return NULL;
  for (size_t i = 0; i < count; i++) {
    if (stat(paths[i], &status) == 0 && is_same_file(stream_status, status)) return paths[i];
  }
  return NULL;
}

// Keeps all that the job prints out of these files. It has to come before anything is printed or opened.
static void check_streams(char *const paths[], size_t count) {
  if (path_of_stream(STDERR_FILENO, paths, count)) exit(1);
  const char *path = path_of_stream(STDOUT_FILENO, paths, count);
  if (path) {
    fprintf(stderr, "%s and standard output are the same file\n", path);
    exit(1);
  }

  // The next file to be opened would take a closed stream's number, so a folder takes it first.
  // Unlike /dev/null, that can't be written to, so a result that's sent there is still known to be lost.
  for (int stream = STDIN_FILENO; stream <= STDERR_FILENO; stream++) {
    if (fcntl(stream, F_GETFD) < 0 && open("/", O_RDONLY) != stream) quit_on_file("/");
  }
}

static void check_files_differ(char *const paths[], size_t count) {
  for (size_t i = 0; i < count; i++) {
    for (size_t j = i + 1; j < count; j++) {
      if (is_same_file(status_of(paths[i]), status_of(paths[j]))) {
        fprintf(stderr, "%s and %s are the same file\n", paths[i], paths[j]);
        exit(1);
      }
    }
  }
}

static void empty_output(FILE *file, const char *path) {
  if (S_ISREG(status_of(path).st_mode) && ftruncate(fileno(file), 0) != 0) quit_on_file(path);
}

// Returns how many slices a slab can have, with this many bytes for its cells and their counts.
static int64_t slices_that_fit(int64_t bytes, int64_t slice_size, int64_t height) {
  int64_t slices = bytes / (slice_size * (int64_t)(sizeof(float) + sizeof(uint16_t)));
  if (slices < 1) quit("that isn't enough memory for one slice");
  if (slices >= height) return height;
  return slices < tomo_batch_slices ? slices : slices - slices % tomo_batch_slices;
}

static void print_views(const tomo_Plan *plan, const tomo_Tilt *tilts, tomo_FitSlice fits) {
  static const char *const verdicts[] = {
    [tomo_Verdict_accepted] = "accepted", [tomo_Verdict_dark] = "dark",
    [tomo_Verdict_blank] = "blank", [tomo_Verdict_corrupt] = "corrupt", [tomo_Verdict_excluded] = "excluded"};
  tomo_ViewReportSlice views = tomo_Plan_views(plan);
  tomo_F64OrNoneListOrProblem scores = tomo_Plan_disagreement(plan, fits);
  if (scores.kind == tomo_F64OrNoneListOrProblem_failed) quit_on_problem(scores.failed);

  puts("view    tilt  verdict   weight  disagreement");
  for (size_t i = 0; i < views.size; i++) {
    printf("%4zu  %6.1f  %-8s  %6.2f", i, tilts[i].degrees, verdicts[views.data[i].verdict], views.data[i].weight);
    if (scores.ok.data[i].is_some) printf("  %.3f", scores.ok.data[i].value);
    putchar('\n');
  }
  if (fflush(stdout) != 0 || ferror(stdout)) quit_on_file("standard output");
  tomo_drop_F64OrNoneList(&scores.ok);
}

int main(int argc, char **argv) {
  if (argc < 9) {
    // With an argument left out, any of the rest may be a file.
    check_streams(argv + 1, argc - 1);
    quit(usage);
  }
  char *stack_path = argv[1], *tilts_path = argv[2], *volume_path = argv[7], *coverage_path = argv[8];
  char *const paths[] = {stack_path, tilts_path, volume_path, coverage_path};
  check_streams(paths, sizeof paths / sizeof *paths);

  tomo_F32Slice stack = map_stack(stack_path);
  size_t views;
  tomo_Tilt *tilts = read_tilts(tilts_path, &views);
  tomo_Settings settings = {
    .width = parse_count(argv[3]), .height = parse_count(argv[4]), .thickness = parse_count(argv[5]),
    .dark_fraction = tomo_usual_dark_fraction};
  read_options(argv + 9, &settings, tilts, views);
  int64_t budget = parse_count(argv[6]) * 1000000;

  tomo_PlanOrProblem made = tomo_Plan_new(stack, (tomo_TiltSlice){tilts, views}, &settings);
  if (made.kind == tomo_PlanOrProblem_failed) quit_on_problem(made.failed);
  tomo_Plan *plan = &made.ok;

  int64_t width = settings.volume_width ? settings.volume_width : settings.width;
  int64_t height = settings.volume_height ? settings.volume_height : settings.height;
  size_t slice_size = width * settings.thickness, fit_count = height * views;
  int64_t fixed_bytes = tomo_Plan_working_bytes(plan) + fit_count * sizeof(tomo_Fit);
  int64_t slab_slices = slices_that_fit(budget - fixed_bytes, slice_size, height);
  float *cells = resize(NULL, slab_slices * slice_size * sizeof *cells);
  uint16_t *counts = resize(NULL, slab_slices * slice_size * sizeof *counts);
  tomo_Fit *fits = resize(NULL, fit_count * sizeof *fits);

  FILE *volume = open_output(volume_path), *coverage = open_output(coverage_path);
  check_files_differ(paths, sizeof paths / sizeof *paths);
  empty_output(volume, volume_path);
  empty_output(coverage, coverage_path);

  for (int64_t first = 0; first < height; first += slab_slices) {
    int64_t slices = height - first < slab_slices ? height - first : slab_slices;
    size_t size = slices * slice_size;
    tomo_MutableFitSlice slab_fits = {fits + first * views, slices * views};
    check(tomo_Plan_reconstruct(plan, stack, first, (tomo_MutableF32Slice){cells, size}));
    check(tomo_Plan_count_coverage(plan, first, (tomo_MutableU16Slice){counts, size}));
    check(tomo_Plan_compare(plan, stack, first, (tomo_F32Slice){cells, size}, slab_fits));
    if (fwrite(cells, sizeof *cells, size, volume) != size) quit_on_file(volume_path);
    if (fwrite(counts, sizeof *counts, size, coverage) != size) quit_on_file(coverage_path);
  }
  if (fclose(volume) != 0) quit_on_file(volume_path);
  if (fclose(coverage) != 0) quit_on_file(coverage_path);

  fprintf(stderr, "Wrote the volume in slabs of %lld slices.\n", (long long)slab_slices);
  print_views(plan, tilts, (tomo_FitSlice){fits, fit_count});
  tomo_drop_Plan(plan);
  free(cells);
  free(counts);
  free(fits);
  free(tilts);
}
