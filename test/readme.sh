#!/bin/sh
# Runs README.md's example, and compares what it prints with what README.md shows.
set -e
block() { sed -n "/^\`\`\`$1\$/,/^\`\`\`\$/p" README.md | sed '1d;$d'; }
mkdir -p tmp/readme

# Inside its own folder, the package has no scope.
block stet | sed 's|^import local/stamps|import stamps|' > tmp/readme/main.stet
stet build tmp/readme/main.stet -o tmp/readme/main
tmp/readme/main > tmp/readme/printed.txt
block text | diff - tmp/readme/printed.txt
