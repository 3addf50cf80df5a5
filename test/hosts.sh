#!/bin/sh
# Builds the library for C, and runs its C callers. It runs in the package's folder.
set -eu

compile() {
  cc -O2 -Wall -Wextra -Werror -iquote dist/c "hosts/c/$1.c" dist/c/libcam.a -pthread -lm -o "dist/$1"
}

stet build --lib c cam.stet -o dist/c

compile test_cam
dist/test_cam

compile test_heap
dist/test_heap

compile test_labeler
dist/test_labeler > /dev/null

compile labeler
dist/labeler > dist/labeler.txt
diff hosts/c/labeler.expected dist/labeler.txt
