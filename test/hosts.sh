#!/bin/sh
# Builds the library for C, and runs its C callers. It runs in the package's folder.
set -eu

link_with_cam() {
  cc -O2 -Wall -Wextra -Werror -iquote dist/c "$@" dist/c/libcam.a -pthread -lm
}

compile() {
  link_with_cam "hosts/c/$1.c" -o "dist/$1"
}

# Prints one of README.md's blocks of C, counting from 1.
readme_block() {
  awk -v wanted="$1" '/^```/ { is_in = $0 == "```c" && ++count == wanted; next } is_in' README.md
}

stet build --lib c cam.stet -o dist/c

compile test_cam
dist/test_cam

compile test_heap
dist/test_heap

compile test_labeler
dist/test_labeler > /dev/null

for program in labeler test_reasons; do
  compile "$program"
  "dist/$program" > "dist/$program.txt"
  diff "hosts/c/$program.expected" "dist/$program.txt"
done

# README.md's first example: as it stands, with the dwells and their points put in, and with the
# trim put in after the teaching.
readme_block 1 > dist/example.c
readme_block 2 > dist/dwells.txt
readme_block 3 > dist/trim.txt
sed -e '/cam_Point points/d' -e '/cam_Cam_teach(/r dist/dwells.txt' -e '/cam_Cam_teach(/d' \
  dist/example.c > dist/example_with_dwells.c
sed -e '/Call this on each tick/r dist/trim.txt' dist/example.c > dist/example_with_trim.c
for example in example example_with_dwells example_with_trim; do
  link_with_cam "dist/$example.c" -o "dist/$example"
  "dist/$example"
done > dist/examples.txt
diff hosts/c/examples.expected dist/examples.txt

for firmware in hosts/c/labeler.c dist/example.c dist/example_with_dwells.c; do
  link_with_cam -iquote . -DFIRMWARE="\"$firmware\"" hosts/c/test_shown_speed.c -o dist/test_shown_speed
  dist/test_shown_speed
done
