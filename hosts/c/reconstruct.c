// A small batch job. It keeps the files, and hands the library one slab at a time.
//
// To see how the library is called, read the last section, from main upward. The sections before it
// read the job's input and guard its files.
#include <ctype.h>
#include <fcntl.h>
#include <stdbool.h>
#include <stdio.h>
#include <stdlib.h>
#include <string.h>
#include <sys/mman.h>
#include <sys/stat.h>
#include <unistd.h>
#include "tomo.h"

static const char usage[] =
  "usage: reconstruct STACK TILTS WIDTH HEIGHT THICKNESS MEGABYTES VOLUME COVERAGE\n"
  "                   [--volume WIDTH HEIGHT] [--dark-fraction F] [--exclude LIST]\n"
  "STACK and VOLUME are raw floats, and COVERAGE is raw 16-bit counts.\n"
  "TILTS has a line for each view: degrees, shift in x, shift in y, and perhaps a rotation.\n"
  "--volume gives the volume its own width and height, where 0 means the images'.\n"
  "--dark-fraction says how dim a view may be, from 0 to 1, where 0 keeps every lit view.\n"
  "--exclude leaves out the views in a list such as 0-2,28,40, which numbers them as the report does.";

// Where each argument is on the command line.
enum {
  ARG_STACK = 1, ARG_TILTS, ARG_WIDTH, ARG_HEIGHT, ARG_THICKNESS, ARG_MEGABYTES, ARG_VOLUME, ARG_COVERAGE,
  ARG_OPTIONS
};

// What the job has read from its arguments and its two input files.
typedef struct {
  tomo_F32Slice stack;
  tomo_Tilt *tilts;
  size_t views;
  tomo_Settings settings;
  int64_t budget_bytes;
} Job;

// ---- Quitting ----

static _Noreturn void quit(const char *message) {
  fprintf(stderr, "%s\n", message);
  exit(1);
}

static _Noreturn void quit_on_file(const char *path) {
  perror(path);
  exit(1);
}

static _Noreturn void quit_on_problem(tomo_Problem problem) {
  tomo_Text text = tomo_describe(&problem);
  fprintf(stderr, "%.*s\n", (int)text.size, text.data);
  exit(1);
}

static void check(tomo_NothingOrProblem outcome) {
  if (outcome.kind == tomo_NothingOrProblem_failed) quit_on_problem(outcome.failed);
}

static void *resize(void *block, size_t bytes) {
  block = realloc(block, bytes);
  if (!block) quit("out of memory");
  return block;
}

// ---- Reading the arguments, the stack and the tilts ----

static int64_t parse_positive_integer(const char *text) {
  char *end;
  long long number = strtoll(text, &end, 10);
  if (*end || number < 1 || number > INT32_MAX) quit(usage);
  return number;
}

// These two leave the number's range to the library.
static int64_t parse_any_integer(const char *text) {
  char *end;
  long long number = strtoll(text, &end, 10);
  if (end == text || *end) quit(usage);
  return number;
}

static double parse_any_real(const char *text) {
  char *end;
  double number = strtod(text, &end);
  if (end == text || *end) quit(usage);
  return number;
}

// Reads a view's number, and moves `text` past it.
static size_t read_view(char **text, size_t views) {
  if (!isdigit((unsigned char)**text)) quit(usage);
  // A number that overflows comes back as the largest.
  unsigned long long view = strtoull(*text, text, 10);
  if (view >= views) quit("--exclude has a number past the last view");
  return view;
}

static void exclude_views(char *list, tomo_Tilt *tilts, size_t views) {
  do {
    size_t first = read_view(&list, views), last = first;
    if (*list == '-') {
      list++;
      last = read_view(&list, views);
    }
    if (last < first || (*list && *list != ',')) quit(usage);
    for (size_t view = first; view <= last; view++) tilts[view].is_excluded = true;
  } while (*list++ == ',');
}

// `words` ends with NULL.
static void read_options(char **words, tomo_Settings *settings, tomo_Tilt *tilts, size_t views) {
  bool has_volume = false, has_dark_fraction = false, has_exclude = false;
  while (words[0]) {
    if (strcmp(words[0], "--volume") == 0 && !has_volume && words[1] && words[2]) {
      settings->volume_width = parse_any_integer(words[1]);
      settings->volume_height = parse_any_integer(words[2]);
      has_volume = true;
      words += 3;
    } else if (strcmp(words[0], "--dark-fraction") == 0 && !has_dark_fraction && words[1]) {
      settings->dark_fraction = parse_any_real(words[1]);
      has_dark_fraction = true;
      words += 2;
    } else if (strcmp(words[0], "--exclude") == 0 && !has_exclude && words[1]) {
      exclude_views(words[1], tilts, views);
      has_exclude = true;
      words += 2;
    } else {
      quit(usage);
    }
  }
}

// The stack may be larger than memory, though a rotated slab may read much of it. It mustn't change
// during a run.
static tomo_F32Slice map_stack(const char *path) {
  struct stat status;
  int file = open(path, O_RDONLY);
  if (file < 0 || fstat(file, &status) != 0) quit_on_file(path);
  if (status.st_size == 0 || status.st_size % sizeof(float) != 0) quit("the stack isn't a file of floats");
  const float *pixels = mmap(NULL, status.st_size, PROT_READ, MAP_PRIVATE, file, 0);
  if (pixels == MAP_FAILED) quit_on_file(path);
  close(file);
  return (tomo_F32Slice){pixels, status.st_size / sizeof(float)};
}

// Returns how many numbers a line has, if that's 3 or 4 and it has nothing else, and otherwise 0.
static int parse_tilt(const char *line, ssize_t size, tomo_Tilt *tilt) {
  int used = 0;
  sscanf(line, "%lf%*[ \t]%lf%*[ \t]%lf%*[ \t]%lf %n", &tilt->degrees, &tilt->shift_x, &tilt->shift_y, &tilt->rotation, &used);
  if (used == size) return 4;
  tilt->rotation = 0;
  sscanf(line, "%lf%*[ \t]%lf%*[ \t]%lf %n", &tilt->degrees, &tilt->shift_x, &tilt->shift_y, &used);
  return used == size ? 3 : 0;
}

static tomo_Tilt *read_tilts(const char *path, size_t *views) {
  FILE *file = fopen(path, "r");
  if (!file) quit_on_file(path);
  tomo_Tilt *tilts = NULL, tilt = {0};
  char *line = NULL;
  size_t count = 0, capacity = 0;
  ssize_t size;
  int first_numbers = 0;
  for (size_t number = 1; (size = getline(&line, &capacity, file)) >= 0; number++) {
    if (strspn(line, " \t\r\n") == (size_t)size) continue;
    int numbers = parse_tilt(line, size, &tilt);
    if (count == 0) first_numbers = numbers;
    if (numbers == 0 || numbers != first_numbers) {
      fprintf(stderr, "line %zu of %s has to be %s\n", number, path,
        count == 0 ? "three numbers, or four with a rotation" :
        first_numbers == 3 ? "three numbers, as the first is" : "four numbers, as the first is");
      exit(1);
    }
    tilts = resize(tilts, (count + 1) * sizeof *tilts);
    tilts[count++] = tilt;
  }
  if (!feof(file)) quit_on_file(path);
  free(line);
  fclose(file);
  *views = count;
  return tilts;
}

// The order decides which fault is reported, if there are several.
static Job read_job(char **argv) {
  Job job = {.settings.dark_fraction = tomo_usual_dark_fraction};
  job.stack = map_stack(argv[ARG_STACK]);
  job.tilts = read_tilts(argv[ARG_TILTS], &job.views);
  job.settings.width = parse_positive_integer(argv[ARG_WIDTH]);
  job.settings.height = parse_positive_integer(argv[ARG_HEIGHT]);
  job.settings.thickness = parse_positive_integer(argv[ARG_THICKNESS]);
  read_options(argv + ARG_OPTIONS, &job.settings, job.tilts, job.views);
  job.budget_bytes = parse_positive_integer(argv[ARG_MEGABYTES]) * 1000000;
  return job;
}

// ---- Guarding the four files ----
//
// There are two guards, and each has its moment:
// 1. guard_files comes before anything is printed or opened, since even a message could land in a file.
// 2. open_outputs comes after every other check, since it empties what an earlier run wrote.

enum { FILE_COUNT = 4 };

typedef struct {
  const char *path;
  FILE *file;
} Output;

// `paths` has the stack, the tilts, the volume and the coverage.
typedef struct {
  char *paths[FILE_COUNT];
  Output volume, coverage;
} Files;

static struct stat status_of(const char *path) {
  struct stat status;
  if (stat(path, &status) != 0) quit_on_file(path);
  return status;
}

// A device such as /dev/null may be shared.
static bool is_same_file(struct stat one, struct stat other) {
  return one.st_dev == other.st_dev && one.st_ino == other.st_ino && !S_ISCHR(one.st_mode);
}

// Returns the first of these paths that a stream leads to, or NULL.
static const char *path_of_stream(int stream, char *const paths[], size_t count) {
  struct stat stream_status, status;
  if (fstat(stream, &stream_status) != 0) return NULL;
  for (size_t i = 0; i < count; i++) {
    if (stat(paths[i], &status) == 0 && is_same_file(stream_status, status)) return paths[i];
  }
  return NULL;
}

// Keeps all that the job prints out of these files.
static void check_streams(char *const paths[], size_t count) {
  if (path_of_stream(STDERR_FILENO, paths, count)) exit(1);
  const char *path = path_of_stream(STDOUT_FILENO, paths, count);
  if (path) {
    fprintf(stderr, "%s and standard output are the same file\n", path);
    exit(1);
  }

  // The next file to be opened would take a closed stream's number, so a folder takes it first.
  // Unlike /dev/null, that can't be written to, so a result that's sent there is still known to be lost.
  for (int stream = STDIN_FILENO; stream <= STDERR_FILENO; stream++) {
    if (fcntl(stream, F_GETFD) < 0 && open("/", O_RDONLY) != stream) quit_on_file("/");
  }
}

static Files guard_files(int argc, char **argv) {
  if (argc < ARG_OPTIONS) {
    // With an argument left out, any of the rest may be a file.
    check_streams(argv + 1, argc - 1);
    quit(usage);
  }
  Files files = {
    .paths = {argv[ARG_STACK], argv[ARG_TILTS], argv[ARG_VOLUME], argv[ARG_COVERAGE]},
    .volume.path = argv[ARG_VOLUME], .coverage.path = argv[ARG_COVERAGE]};
  check_streams(files.paths, FILE_COUNT);
  return files;
}

static void check_files_differ(char *const paths[], size_t count) {
  for (size_t i = 0; i < count; i++) {
    for (size_t j = i + 1; j < count; j++) {
      if (is_same_file(status_of(paths[i]), status_of(paths[j]))) {
        fprintf(stderr, "%s and %s are the same file\n", paths[i], paths[j]);
        exit(1);
      }
    }
  }
}

static void open_without_emptying(Output *output) {
  int descriptor = open(output->path, O_WRONLY | O_CREAT, 0666);
  output->file = descriptor < 0 ? NULL : fdopen(descriptor, "wb");
  if (!output->file) quit_on_file(output->path);
}

static void empty_output(Output output) {
  if (S_ISREG(status_of(output.path).st_mode) && ftruncate(fileno(output.file), 0) != 0) quit_on_file(output.path);
}

// An output has to exist before it can be compared with the other files. It's emptied only after
// that, since it may turn out to be one of them.
static void open_outputs(Files *files) {
  open_without_emptying(&files->volume);
  open_without_emptying(&files->coverage);
  check_files_differ(files->paths, FILE_COUNT);
  empty_output(files->volume);
  empty_output(files->coverage);
}

static void write_output(Output output, const void *items, size_t item_size, size_t count) {
  if (fwrite(items, item_size, count, output.file) != count) quit_on_file(output.path);
}

static void close_outputs(const Files *files) {
  if (fclose(files->volume.file) != 0) quit_on_file(files->volume.path);
  if (fclose(files->coverage.file) != 0) quit_on_file(files->coverage.path);
}

// ---- Calling the library ----

// Room for one slab's cells and counts, and for the whole volume's fits.
typedef struct {
  int64_t volume_slices, slab_slices;
  size_t slice_size, fit_count;
  float *cells;
  uint16_t *counts;
  tomo_Fit *fits;
} Buffers;

static tomo_Plan make_plan(const Job *job) {
  tomo_PlanOrProblem made = tomo_Plan_new(job->stack, (tomo_TiltSlice){job->tilts, job->views}, &job->settings);
  if (made.kind == tomo_PlanOrProblem_failed) quit_on_problem(made.failed);
  return made.ok;
}

// Returns how many slices a slab can have, with this many bytes for its cells and their counts.
static int64_t slices_that_fit(int64_t bytes, int64_t slice_size, int64_t height) {
  int64_t slices = bytes / (slice_size * (int64_t)(sizeof(float) + sizeof(uint16_t)));
  if (slices < 1) quit("that isn't enough memory for one slice");
  if (slices >= height) return height;
  return slices < tomo_batch_slices ? slices : slices - slices % tomo_batch_slices;
}

// Makes the largest slab that the budget allows, once the fits and the library's calls have their share.
static Buffers allocate_buffers(const tomo_Plan *plan, const Job *job) {
  const tomo_Settings *settings = &job->settings;
  int64_t width = settings->volume_width ? settings->volume_width : settings->width;
  int64_t height = settings->volume_height ? settings->volume_height : settings->height;
  size_t slice_size = width * settings->thickness, fit_count = height * job->views;
  int64_t fixed_bytes = tomo_Plan_working_bytes(plan) + fit_count * sizeof(tomo_Fit);
  int64_t slab_slices = slices_that_fit(job->budget_bytes - fixed_bytes, slice_size, height);
  return (Buffers){
    .volume_slices = height, .slab_slices = slab_slices, .slice_size = slice_size, .fit_count = fit_count,
    .cells = resize(NULL, slab_slices * slice_size * sizeof(float)),
    .counts = resize(NULL, slab_slices * slice_size * sizeof(uint16_t)),
    .fits = resize(NULL, fit_count * sizeof(tomo_Fit))};
}

static void free_buffers(Buffers buffers) {
  free(buffers.cells);
  free(buffers.counts);
  free(buffers.fits);
}

// Reconstructs, counts and compares each slab in turn. It writes the cells and counts, and keeps the fits.
static void run_slabs(const tomo_Plan *plan, const Job *job, Buffers buffers, const Files *files) {
  for (int64_t first = 0; first < buffers.volume_slices; first += buffers.slab_slices) {
    int64_t remaining = buffers.volume_slices - first;
    int64_t slices = remaining < buffers.slab_slices ? remaining : buffers.slab_slices;
    size_t size = slices * buffers.slice_size;
    tomo_MutableFitSlice fits = {buffers.fits + first * job->views, slices * job->views};
    check(tomo_Plan_reconstruct(plan, job->stack, first, (tomo_MutableF32Slice){buffers.cells, size}));
    check(tomo_Plan_count_coverage(plan, first, (tomo_MutableU16Slice){buffers.counts, size}));
    check(tomo_Plan_compare(plan, job->stack, first, (tomo_F32Slice){buffers.cells, size}, fits));
    write_output(files->volume, buffers.cells, sizeof *buffers.cells, size);
    write_output(files->coverage, buffers.counts, sizeof *buffers.counts, size);
  }
}

static void print_report(const tomo_Plan *plan, const tomo_Tilt *tilts, tomo_FitSlice fits) {
  static const char *const verdicts[] = {
    [tomo_Verdict_accepted] = "accepted", [tomo_Verdict_dark] = "dark",
    [tomo_Verdict_blank] = "blank", [tomo_Verdict_corrupt] = "corrupt", [tomo_Verdict_excluded] = "excluded"};
  tomo_ViewReportSlice views = tomo_Plan_views(plan);
  tomo_F64OrNoneListOrProblem scores = tomo_Plan_disagreement(plan, fits);
  if (scores.kind == tomo_F64OrNoneListOrProblem_failed) quit_on_problem(scores.failed);

  puts("view    tilt  verdict   weight  disagreement");
  for (size_t i = 0; i < views.size; i++) {
    printf("%4zu  %6.1f  %-8s  %6.2f", i, tilts[i].degrees, verdicts[views.data[i].verdict], views.data[i].weight);
    if (scores.ok.data[i].is_some) printf("  %.3f", scores.ok.data[i].value);
    putchar('\n');
  }
  if (fflush(stdout) != 0 || ferror(stdout)) quit_on_file("standard output");
  tomo_drop_F64OrNoneList(&scores.ok);
}

int main(int argc, char **argv) {
  Files files = guard_files(argc, argv);
  Job job = read_job(argv);
  tomo_Plan plan = make_plan(&job);
  Buffers buffers = allocate_buffers(&plan, &job);

  open_outputs(&files);
  run_slabs(&plan, &job, buffers, &files);
  close_outputs(&files);

  fprintf(stderr, "Wrote the volume in slabs of %lld slices.\n", (long long)buffers.slab_slices);
  print_report(&plan, job.tilts, (tomo_FitSlice){buffers.fits, buffers.fit_count});
  tomo_drop_Plan(&plan);
  free_buffers(buffers);
  free(job.tilts);
}
