// Writes a made-up tilt series of hollow and solid balls, to try the batch job on. Its images are
// 256 by 128, and its sample is 80 thick. View 9 is blacked out, and view 28's shift is wrong.
// With --rotated, the camera is turned by about 85 degrees, and its images are 128 by 256.
#include <math.h>
#include <stdbool.h>
#include <stdio.h>
#include <stdlib.h>
#include <string.h>

enum { WIDTH = 256, HEIGHT = 128, VIEWS = 41, BALLS = 24, DARK_VIEW = 9, MISALIGNED_VIEW = 28 };

// x and z are measured from the middle of the volume.
typedef struct { double x, y, z, radius, hollow_radius; } Ball;

static double between(double low, double high) { return low + (high - low) * drand48(); }

// Returns how far a ray travels inside a ball, if it passes this far from the center.
static double chord(double radius, double distance) {
  return distance < radius ? 2 * sqrt(radius * radius - distance * distance) : 0;
}

static float pixel_at(const Ball *balls, double radians, double across, double down) {
  double pixel = 200 + between(-4, 4);
  for (const Ball *ball = balls; ball < balls + BALLS; ball++) {
    double distance = hypot(across - ball->x * cos(radians) - ball->z * sin(radians), down - ball->y);
    pixel -= chord(ball->radius, distance) - chord(ball->hollow_radius, distance);
  }
  return pixel;
}

int main(int argc, char **argv) {
  bool is_rotated = argc == 4 && strcmp(argv[3], "--rotated") == 0;
  if (argc != 3 && !is_rotated) return fputs("usage: make_sample STACK TILTS [--rotated]\n", stderr), 1;
  int width = is_rotated ? HEIGHT : WIDTH, height = is_rotated ? WIDTH : HEIGHT;
  FILE *stack = fopen(argv[1], "wb"), *tilts = fopen(argv[2], "w");
  if (!stack || !tilts) return perror("make_sample"), 1;

  Ball balls[BALLS];
  srand48(1);
  for (int i = 0; i < BALLS; i++) {
    balls[i].x = between(-105, 105);
    balls[i].y = between(0, HEIGHT);
    balls[i].z = between(-18, 18);
    balls[i].radius = i % 2 ? between(3, 6) : between(10, 20);
    balls[i].hollow_radius = i % 2 ? 0 : balls[i].radius - 3;
  }

  for (int view = 0; view < VIEWS; view++) {
    double degrees = 3 * view - 60 + between(-1, 1), shift_x = between(-4, 4), shift_y = between(-4, 4);
    double rotation = is_rotated ? 84 + view / 20.0 : 0, turn = rotation * M_PI / 180;
    fprintf(tilts, "%.4f %.4f %.4f", degrees, shift_x + (view == MISALIGNED_VIEW ? 7 : 0), shift_y);
    if (is_rotated) fprintf(tilts, " %.4f", rotation);
    fputc('\n', tilts);
    for (int y = 0; y < height; y++) {
      for (int x = 0; x < width; x++) {
        double right = x - (width - 1) / 2.0 - shift_x, down = y - (height - 1) / 2.0 - shift_y;
        double across = right * cos(turn) + down * sin(turn), along = down * cos(turn) - right * sin(turn);
        float pixel = pixel_at(balls, degrees * M_PI / 180, across, along + (HEIGHT - 1) / 2.0);
        if (view == DARK_VIEW) pixel = between(0, 2);
        fwrite(&pixel, sizeof pixel, 1, stack);
      }
    }
  }
  if (ferror(stack) || ferror(tilts) || fclose(stack) || fclose(tilts)) return perror("make_sample"), 1;
}
