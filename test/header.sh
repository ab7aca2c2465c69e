#!/bin/sh
# Checks that the header of a release, which is what a C programmer reads, has no claim that's listed
# as unproved or as weak. It runs in the package's folder.
set -eu

stet release boardheat.stet --lib c -o dist/release

grep -q 'Claims proved about the Stet source' dist/release/boardheat.h
if grep -A 1 -e 'not proved' -e 'claims are weak' dist/release/boardheat.h; then exit 1; fi
