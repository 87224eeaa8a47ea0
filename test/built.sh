#!/bin/sh
# Only an optimized build uses vector instructions, so this compares two with the plain version.
set -e
stet build tests/built.stet -o tmp/built
tmp/built
stet build tests/built.stet -o tmp/built-narrow --no-avx512
tmp/built-narrow
