#!/bin/sh
# Runs README.md's example, and checks that it prints what README.md shows.
set -eu

block() { sed -n "/^\`\`\`$1\$/,/^\`\`\`\$/p" README.md | sed '1d;$d'; }

mkdir -p tmp/readme
trap 'rm -rf tmp/readme' EXIT
block stet | sed 's|local/geodesic|geodesic|' > tmp/readme/main.stet
stet run tmp/readme/main.stet > tmp/readme/printed
block text | diff - tmp/readme/printed
