#!/bin/sh
# README.md's example has to print just what README.md shows.
set -e
block() { sed -n "/^\`\`\`$1\$/,/^\`\`\`\$/p" README.md | sed '1d;$d'; }

mkdir -p tmp/readme
block stet | sed 's|games/pickban|pickban|' >tmp/readme/main.stet
stet build tmp/readme/main.stet --dev -o tmp/readme/main
tmp/readme/main >tmp/readme/printed.txt
block text | diff - tmp/readme/printed.txt
