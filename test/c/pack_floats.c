// Turns the numbers on its standard input into raw floats, so that a script can write a stack.
#include <stdio.h>

int main(void) {
  float number;
  while (scanf("%f", &number) == 1) fwrite(&number, sizeof number, 1, stdout);
  if (!feof(stdin)) return fputs("pack_floats: that isn't a number\n", stderr), 1;
  if (fflush(stdout) != 0 || ferror(stdout)) return perror("pack_floats"), 1;
}
