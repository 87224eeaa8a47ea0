#!/bin/sh
# Only an optimized build uses vector instructions, so this tries words in two of them.
set -e
stet build tests/built_words.stet -o tmp/built-words
tmp/built-words
stet build tests/built_words.stet -o tmp/built-words-narrow --no-avx512
tmp/built-words-narrow
