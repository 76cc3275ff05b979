// Sets evenly spaced floats in a file to one value, so that a script can spoil a row or a column.
#include <stdio.h>
#include <stdlib.h>

int main(int argc, char **argv) {
  if (argc != 6) return fputs("usage: set_pixels STACK FIRST STEP COUNT VALUE\n", stderr), 1;
  long first = atol(argv[2]), step = atol(argv[3]), count = atol(argv[4]);
  float value = atof(argv[5]);
  FILE *stack = fopen(argv[1], "r+b");
  if (!stack) return perror("set_pixels"), 1;
  for (long i = 0; i < count; i++) {
    if (fseek(stack, (first + i * step) * sizeof value, SEEK_SET) != 0) return perror("set_pixels"), 1;
    fwrite(&value, sizeof value, 1, stack);
  }
  if (ferror(stack) || fclose(stack)) return perror("set_pixels"), 1;
}
