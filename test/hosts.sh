#!/bin/sh
# Builds the library for C, and runs the C programs against it. It starts in the package's folder.
set -e

stet build --lib c saw.stet -o dist/c

compile() {
  cc -std=gnu11 -O1 -Wall -Wextra -Werror -iquote dist/c "hosts/c/$1.c" \
    dist/c/saw_rt.c dist/c/libsaw.a -pthread -o "dist/$1"
}

compile api_test
dist/api_test

compile counter
for day in morning afternoon saturday; do
  dist/counter < "hosts/c/$day.txt" > "dist/$day.out"
  diff "hosts/c/$day.expected" "dist/$day.out"
done

# README.md's example is its second block of code, and the third is what that prints.
readme_block() { awk -v nth="$1" '/^```/ { fences++; next } fences == 2 * nth - 1' README.md; }
readme_block 2 | sh > dist/readme.out
readme_block 3 | diff - dist/readme.out
test -s dist/readme.out

compile large_test
dist/large_test 10000 1000

# This shares the machine with the other tests, so it's given 3 s. On an idle one, it passes with 1.
compile buying_test
dist/buying_test 3
