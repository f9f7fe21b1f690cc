#!/bin/sh
# Follows README.md's two runs in a new project, and compares what they print with what it shows.
set -eu

package=$PWD
folder=$(mktemp -d)
trap 'rm -rf "$folder"' EXIT

# Prints README.md's code blocks that are in the language $1.
blocks() { sed -n "/^\`\`\`$1\$/,/^\`\`\`\$/p" "$package/README.md" | grep -v '^```'; }

cd "$folder"
stet new manual tool empty
cd manual
stet add "$package" docs/pagesets
blocks stet > src/main.stet
stet needs --fix
stet run > ../printed
test "$(LC_ALL=C ls site | tr '\n' ' ')" = "index.html list-pop.html pagesets.css pagesets.js "

blocks stet | sed 's/page_size: 50/page_size: 32_000/' > src/main.stet
stet run >> ../printed
blocks text | diff - ../printed
grep -q 'Moved: <a href="index.html#List.pop">' site/list-pop.html
