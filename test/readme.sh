#!/bin/sh
# Adds this package to a new project, runs the first example in README.md there, and compares what
# it prints with what README.md shows.
set -eu

# Prints the first block of this kind.
block() { awk -v fence="\`\`\`$1" 'inside && $0 == "```" { exit } inside; $0 == fence { inside = 1 }' README.md; }

package=$PWD
project=$(mktemp -d)
trap 'rm -rf "$project"' EXIT

mkdir "$project/src"
cp package.stet "$project"
block stet > "$project/src/main.stet"
block text > "$project/expected"
test -s "$project/expected"

cd "$project"
stet add "$package" local/conditions
stet run src/main.stet > printed
diff expected printed
