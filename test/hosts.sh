#!/bin/sh
# Builds the library for C, and runs its C callers. It runs in the package's folder.
set -eu

stet build --lib c boardheat.stet -o dist/c

# Takes the caller's name, and its folder if that isn't hosts/c.
compile() {
  cc -O2 -Wall -Wextra -Werror -iquote dist/c "${2:-hosts/c}/$1.c" \
    dist/c/boardheat_rt.c dist/c/boardheat_try.c dist/c/libboardheat.a -pthread -lm -o "dist/$1"
}

# Takes a language and a number, and prints that one of README.md's blocks in that language.
readme_block() {
  awk -v fence="\`\`\`$1" -v wanted="$2" \
    '/^```$/ { is_in = 0 } is_in { print } $0 == fence && ++seen == wanted { is_in = 1 }' README.md
}

compile tests
dist/tests

compile demo
dist/demo > dist/quiet.txt
dist/demo 70 > dist/loud.txt

# The quiet fan setting lets the processor throttle, and the loud one doesn't.
grep -q 'CPU slows down' dist/quiet.txt
grep -q 'CPU resumes' dist/quiet.txt
if grep 'CPU slows down' dist/loud.txt; then exit 1; fi

# README.md's first two blocks of output are from the demo.
readme_block text 1 > dist/shown.txt
head -n 6 dist/quiet.txt | diff dist/shown.txt -
readme_block text 2 > dist/shown.txt
grep -A 7 '^Degrees' dist/quiet.txt | diff dist/shown.txt -

# Each of the others is all that one of its examples in C prints.
for example in $(seq "$(grep -c '^```c$' README.md)"); do
  readme_block c "$example" > dist/example.c
  compile example dist
  dist/example > dist/example.txt
  readme_block text $((example + 2)) | diff - dist/example.txt
done

compile long_delay
dist/long_delay

compile long_idle
dist/long_idle

compile full_size
dist/full_size
