#!/bin/sh
# Runs README.md's example as a user would, in a program that adds a copy of the package.
set -eu

# Prints README.md's first block of code in a language.
block() {
  awk -v fence="\`\`\`$1" '$0 == fence { on = 1; next } on && /^```/ { exit } on' "$readme"
}

readme=$PWD/README.md
scratch=$(mktemp -d)
trap 'rm -rf "$scratch"' EXIT
mkdir "$scratch/handles"
cp -R package.stet handles.stet core test "$scratch/handles"
cd "$scratch/handles"

eval "$(block sh)"
block stet > src/main.stet
stet run > "$scratch/printed"
block text | diff - "$scratch/printed"
