// Tests that the heap that firmware is told to set aside is enough.
#include <stdio.h>
#include <stdlib.h>
#include <string.h>

#include "cam.h"
#include "expect.h"

#define COUNT(array) (sizeof(array) / sizeof(array)[0])

static const cam_Limits arm = {
  .min_position = 0, .max_position = 120, .max_speed = 900, .max_acceleration = 15000,
};

// README.md gives this number.
static const size_t heap_per_point = 150;

static size_t heap_size, heap_used;

// This comes before each block, and keeps it aligned.
typedef union {
  size_t size;
  max_align_t alignment;
} Header;

static void *allocate(size_t size) {
  heap_used += size;
  if (heap_used > heap_size) {
    printf("failed: the library wants %zu bytes, of a heap of %zu\n", heap_used, heap_size);
    exit(1);
  }

  Header *header = calloc(1, sizeof *header + size);
  if (!header) abort();
  header->size = size;
  return header + 1;
}

static void release(void *block) {
  if (!block) return;
  Header *header = (Header *)block - 1;
  heap_used -= header->size;
  free(header);
}

// This always moves the block, as a small heap may have to.
static void *resize(void *block, size_t size) {
  void *moved = allocate(size);
  if (block) {
    size_t old_size = ((Header *)block - 1)->size;
    memcpy(moved, block, old_size < size ? old_size : size);
  }

  release(block);
  return moved;
}

static bool teach(cam_Cam *cam, const cam_Point *points, size_t count) {
  return cam_Cam_teach(cam, (cam_PointSlice){points, count}, &arm).kind == cam_F64OrRefusal_ok;
}

static void test_a_second_bottle(void) {
  const cam_Point wine_bottle[] = {{0, 10}, {60, 30}, {120, 85}, {180, 105}, {240, 85}, {300, 30}};
  const cam_Point square_jar[] = {
    {0, 20}, {45, 60}, {90, 45}, {135, 80}, {180, 65}, {225, 95}, {290, 50},
  };

  heap_size = heap_per_point * COUNT(square_jar);
  cam_Cam cam;
  cam_Cam_new(&cam);
  EXPECT(teach(&cam, wine_bottle, COUNT(wine_bottle)));
  EXPECT(teach(&cam, square_jar, COUNT(square_jar)));
  cam_drop_Cam(&cam);
}

int main(void) {
  static const cam_Allocator allocator = {
    .allocate = allocate, .allocate_zeros = allocate, .resize = resize, .release = release,
  };

  cam_use_allocator(&allocator);
  test_a_second_bottle();
  puts("The heap tests passed.");
}
