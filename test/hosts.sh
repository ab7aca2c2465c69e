#!/bin/sh
# Builds the library for C, and runs its C callers. It runs in the package's folder.
set -eu

stet build --lib c boardheat.stet -o dist/c

# Takes the caller's name, and its folder if that isn't hosts/c.
compile() {
  cc -O2 -Wall -Wextra -Werror -iquote dist/c "${2:-hosts/c}/$1.c" \
    dist/c/boardheat_rt.c dist/c/boardheat_try.c dist/c/libboardheat.a -pthread -lm -o "dist/$1"
}

# Takes a heading in README.md, and a name for the first example under it.
compile_example() {
  sed -n "/^## $1/,\$p" README.md | sed -e '1,/^```c$/d' -e '/^```$/,$d' > "dist/$2.c"
  compile "$2" dist
}

compile tests
dist/tests

compile demo
dist/demo > dist/quiet.txt
dist/demo 70 > dist/loud.txt

# The quiet fan setting lets the processor throttle, and the loud one doesn't.
grep -q 'CPU slows down' dist/quiet.txt
grep -q 'CPU resumes' dist/quiet.txt
if grep 'CPU slows down' dist/loud.txt; then exit 1; fi

# README.md's examples on fans print what README.md says that they do.
compile_example 'Fan settings' start_stop
dist/start_stop > dist/start_stop.txt
printf 'starts at 55.0 C\nstops at 45.0 C\nstarts at 55.0 C\nstops at 45.0 C\n' | diff - dist/start_stop.txt

compile_example 'Setting a fan by hand' power_on
dist/power_on > dist/power_on.txt
printf '%s rpm\n' 500 1000 1500 2000 2000 1500 1000 500 400 | diff - dist/power_on.txt

compile long_delay
dist/long_delay

compile long_idle
dist/long_idle

compile full_size
dist/full_size
