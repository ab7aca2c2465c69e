#!/bin/sh
# Builds the library for C, and runs its C callers. It runs in the package's folder.
set -eu

stet build --lib c boardheat.stet -o dist/c

compile() {
  cc -O2 -Wall -Wextra -Werror -iquote dist/c "hosts/c/$1.c" \
    dist/c/boardheat_rt.c dist/c/boardheat_try.c dist/c/libboardheat.a -pthread -lm -o "dist/$1"
}

compile tests
dist/tests

compile demo
dist/demo > dist/quiet.txt
dist/demo 70 > dist/loud.txt

# The quiet fan setting lets the processor throttle, and the loud one doesn't.
grep -q 'CPU slows down' dist/quiet.txt
grep -q 'CPU resumes' dist/quiet.txt
if grep 'CPU slows down' dist/loud.txt; then exit 1; fi

compile full_size
dist/full_size
