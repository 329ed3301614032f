#!/bin/sh
# Adds the package to a new program, as a user would, and runs the README's examples there.
# `stet add` can warn of a guard even though `stet prove` passes, since it searches more briefly.
set -eu

package=$PWD
scratch=$(mktemp -d)
trap 'rm -rf "$scratch"' EXIT

# Given a language and a number, prints that one of the README's blocks of code in that language.
readme_block() {
  awk -v fence='```'"$1" -v number="$2" '
    /^```/ { inside = ($0 == fence && ++seen == number); next }
    inside
  ' "$package/README.md"
}

stet new "$scratch/app" tool empty
cd "$scratch/app"
if ! stet add "$package" graphs/holdout > ../added 2>&1 || grep -qiE 'unproved|not proved' ../added
then
  cat ../added
  exit 1
fi

for number in 1 2; do
  readme_block stet "$number" > src/main.stet
  stet run > ../printed
  readme_block text "$number" | diff - ../printed
done
