// Runs the program that FIRMWARE names, with recommended speeds of every size in place of its
// bottles' own, and reads back each "up to … rpm" that it prints, as an operator would.
#include <math.h>
#include <string.h>
#include <unistd.h>

#include "cam.h"
#include "expect.h"

enum { ROUNDS = 500, MOST_SPEEDS = 10 * ROUNDS };

static double returned[MOST_SPEEDS];
static int returned_count;

// Most are at a tenth of an rpm or right beside one, where a rounding error would show.
static double drawn_rpm(void) {
  double tenth = floor(pow(lrand48() % 2 ? 3000 : 1e10, drand48())) / 10;
  double choices[] = {tenth, nextafter(tenth, 0), nextafter(tenth, INFINITY), tenth - 0.09 * drand48()};
  return choices[lrand48() % 4];
}

static cam_F64OrRefusal with_drawn_rpm(cam_F64OrRefusal answer) {
  EXPECT(returned_count < MOST_SPEEDS);
  if (answer.kind == cam_F64OrRefusal_ok) answer.ok = returned[returned_count++] = drawn_rpm();
  return answer;
}

#define cam_Cam_teach(...) with_drawn_rpm(cam_Cam_teach(__VA_ARGS__))
#define cam_Cam_teach_with_dwells(...) with_drawn_rpm(cam_Cam_teach_with_dwells(__VA_ARGS__))
#define main firmware_main
#include FIRMWARE
#undef main

// What's shown is the fastest tenth of an rpm that's safe to key in.
static void check_shown(double shown, double rpm) {
  double next_tenth = (round(10 * shown) + 1) / 10;
  if (shown <= rpm && rpm < next_tenth) return;

  fprintf(stderr, "%s shows %.1f rpm for %.17g\n", FIRMWARE, shown, rpm);
  exit(1);
}

int main(void) {
  srand48(1);
  FILE *screen = tmpfile();
  EXPECT(screen && dup2(fileno(screen), STDOUT_FILENO) != -1);
  for (int round = 0; round < ROUNDS; round++) firmware_main();
  fflush(stdout);
  rewind(screen);

  int shown_count = 0;
  for (char line[200]; fgets(line, sizeof line, screen);) {
    char *words = strstr(line, "up to "), unit[10];
    double shown;
    if (words && sscanf(words, "up to %lf %9s", &shown, unit) == 2 && strcmp(unit, "rpm") == 0) {
      EXPECT(shown_count < returned_count);
      check_shown(shown, returned[shown_count++]);
    }
  }

  EXPECT(shown_count == returned_count && shown_count >= ROUNDS);
}
