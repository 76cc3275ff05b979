// Writes a made-up tilt series of hollow and solid balls, to try the batch job on. Its images are
// 256 by 128, and its sample is 80 thick. View 9 is blacked out, and view 28's shift is wrong.
#include <math.h>
#include <stdio.h>
#include <stdlib.h>

enum { WIDTH = 256, HEIGHT = 128, VIEWS = 41, BALLS = 24, DARK_VIEW = 9, MISALIGNED_VIEW = 28 };

// x and z are measured from the middle of the volume.
typedef struct { double x, y, z, radius, hollow_radius; } Ball;

static double between(double low, double high) { return low + (high - low) * drand48(); }

// Returns how far a ray travels inside a ball, if it passes this far from the center.
static double chord(double radius, double distance) {
  return distance < radius ? 2 * sqrt(radius * radius - distance * distance) : 0;
}

static float pixel_at(const Ball *balls, double radians, double across, double down) {
  double pixel = 200 + between(-4, 4);
  for (const Ball *ball = balls; ball < balls + BALLS; ball++) {
    double distance = hypot(across - ball->x * cos(radians) - ball->z * sin(radians), down - ball->y);
    pixel -= chord(ball->radius, distance) - chord(ball->hollow_radius, distance);
  }
  return pixel;
}

int main(int argc, char **argv) {
  if (argc != 3) return fputs("usage: make_sample STACK TILTS\n", stderr), 1;
  FILE *stack = fopen(argv[1], "wb"), *tilts = fopen(argv[2], "w");
  if (!stack || !tilts) return perror("make_sample"), 1;

  Ball balls[BALLS];
  srand48(1);
  for (int i = 0; i < BALLS; i++) {
    balls[i].x = between(-105, 105);
    balls[i].y = between(0, HEIGHT);
    balls[i].z = between(-18, 18);
    balls[i].radius = i % 2 ? between(3, 6) : between(10, 20);
    balls[i].hollow_radius = i % 2 ? 0 : balls[i].radius - 3;
  }

  for (int view = 0; view < VIEWS; view++) {
    double degrees = 3 * view - 60 + between(-1, 1), shift_x = between(-4, 4), shift_y = between(-4, 4);
    fprintf(tilts, "%.4f %.4f %.4f\n", degrees, shift_x + (view == MISALIGNED_VIEW ? 7 : 0), shift_y);
    for (int y = 0; y < HEIGHT; y++) {
      for (int x = 0; x < WIDTH; x++) {
        float pixel = pixel_at(balls, degrees * M_PI / 180, x - (WIDTH - 1) / 2.0 - shift_x, y - shift_y);
        if (view == DARK_VIEW) pixel = between(0, 2);
        fwrite(&pixel, sizeof pixel, 1, stack);
      }
    }
  }
  if (ferror(stack) || ferror(tilts) || fclose(stack) || fclose(tilts)) return perror("make_sample"), 1;
}
