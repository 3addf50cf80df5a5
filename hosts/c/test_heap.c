// Tests that the heap that firmware is told to set aside is enough.
#include <math.h>
#include <stdio.h>
#include <stdlib.h>
#include <string.h>

#include "cam.h"
#include "expect.h"

#define COUNT(array) (sizeof(array) / sizeof(array)[0])

static const cam_Limits arm = {
  .min_position = 0, .max_position = 120, .max_speed = 900, .max_acceleration = 15000,
};

static size_t heap_size, heap_used;

// This comes before each block, and keeps it aligned.
typedef union {
  size_t size;
  max_align_t alignment;
} Header;

static void *allocate(size_t size) {
  heap_used += size;
  if (heap_used > heap_size) {
    printf("failed: the library wants %zu bytes, of a heap of %zu\n", heap_used, heap_size);
    exit(1);
  }

  Header *header = calloc(1, sizeof *header + size);
  if (!header) abort();
  header->size = size;
  return header + 1;
}

static void release(void *block) {
  if (!block) return;
  Header *header = (Header *)block - 1;
  heap_used -= header->size;
  free(header);
}

// This always moves the block, as a small heap may have to.
static void *resize(void *block, size_t size) {
  void *moved = allocate(size);
  if (block) {
    size_t old_size = ((Header *)block - 1)->size;
    memcpy(moved, block, old_size < size ? old_size : size);
  }

  release(block);
  return moved;
}

static bool teach(cam_Cam *cam, const cam_Point *points, size_t count) {
  return cam_Cam_teach(cam, (cam_PointSlice){points, count}, &arm).kind == cam_F64OrRefusal_ok;
}

static void test_a_second_bottle(void) {
  const cam_Point wine_bottle[] = {{0, 10}, {60, 30}, {120, 85}, {180, 105}, {240, 85}, {300, 30}};
  const cam_Point square_jar[] = {
    {0, 20}, {45, 60}, {90, 45}, {135, 80}, {180, 65}, {225, 95}, {290, 50},
  };

  heap_size = cam_heap_per_point * COUNT(square_jar);
  cam_Cam cam;
  cam_Cam_new(&cam);
  EXPECT(teach(&cam, wine_bottle, COUNT(wine_bottle)));
  EXPECT(teach(&cam, square_jar, COUNT(square_jar)));
  cam_drop_Cam(&cam);
}

static double draw_angle(int spacing, size_t index, size_t count) {
  switch (spacing) {
    case 0: return 360.0 * index / count;
    case 1: return 720 * drand48() - 360;
    case 2: return pow(10, 11 * drand48() - 9);
    default: return lrand48() % 360;
  }
}

// A curve needs more memory the more often it turns around.
static double draw_position(int shape, size_t index, double angle) {
  double wave = 60 + 40 * sin(angle * M_PI / 180);
  switch (shape) {
    case 0: return wave;
    case 1: return wave + 0.05 * drand48();
    case 2: return 40 + 40 * drand48();
    case 3: return index % 2 ? 120 : 0;
    default: return index % 8 ? 20 : 100;
  }
}

static void test_any_run_of_curves(size_t most_points) {
  cam_Point *points = malloc(most_points * sizeof *points);
  EXPECT(points);

  heap_size = cam_heap_per_point * most_points;
  cam_Cam cam;
  cam_Cam_new(&cam);
  int accepted = 0;
  for (int round = 0; round < 100; round++) {
    size_t count = drand48() < 0.7 ? most_points : 1 + lrand48() % most_points;
    int spacing = lrand48() % 4, shape = lrand48() % 5;
    for (size_t i = 0; i < count; i++) {
      points[i].angle = draw_angle(spacing, i, count);
      points[i].position = draw_position(shape, i, points[i].angle);
    }

    accepted += teach(&cam, points, count);
  }

  EXPECT(accepted > 0);
  cam_drop_Cam(&cam);
  EXPECT(heap_used == 0);
  free(points);
}

// A curve with dwells needs the most when moves and rests alternate, at the ends of the travel.
static void test_any_run_of_dwells(size_t most_points, size_t most_dwells) {
  cam_Point *points = malloc((most_points + 1) * sizeof *points);
  cam_Dwell *dwells = malloc(most_dwells * sizeof *dwells);
  EXPECT(points && dwells);

  heap_size = cam_heap_per_point_with_dwells * most_points + cam_heap_per_dwell * most_dwells;
  cam_Cam cam;
  cam_Cam_new(&cam);
  int accepted = 0;
  for (int round = 0; round < 20; round++) {
    size_t dwell_count = round % 5 == 4 ? lrand48() % most_dwells : most_dwells;
    int shape = lrand48() % 6;
    for (size_t i = 0; i < dwell_count; i++) {
      double start = 180.0 * i / dwell_count, end = start + 170.0 * drand48() / dwell_count;
      dwells[i] = (cam_Dwell){start, end, draw_position(shape, i, start)};
    }

    for (size_t i = 0; i < most_points; i++) {
      double angle = 180 + 180 * (i + 0.9 * drand48()) / most_points;
      points[i] = (cam_Point){angle, shape == 5 ? i / 2 % 2 * 120 : draw_position(shape, i, angle)};
    }

    cam_PointSlice point_slice = {points, most_points};
    cam_DwellSlice dwell_slice = {dwells, dwell_count};
    accepted += cam_Cam_teach_with_dwells(&cam, point_slice, dwell_slice, &arm).kind == cam_F64OrRefusal_ok;
  }

  EXPECT(accepted >= 15);
  cam_drop_Cam(&cam);
  EXPECT(heap_used == 0);
  free(points);
  free(dwells);
}

int main(void) {
  static const cam_Allocator allocator = {
    .allocate = allocate, .allocate_zeros = allocate, .resize = resize, .release = release,
  };

  cam_use_allocator(&allocator);
  test_a_second_bottle();

  srand48(1);
  for (size_t count = 1; count < 20000; count += 1 + count / 8) test_any_run_of_curves(count);
  for (size_t count = 1; count < 20000; count += 1 + count / 4) {
    test_any_run_of_dwells(0, count);
    test_any_run_of_dwells(count, 1);
    test_any_run_of_dwells(count, 1 + count / 3);
  }

  puts("The heap tests passed.");
}
