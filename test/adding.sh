#!/bin/sh
# Adds the package to a new program, as a user would, and runs the README's example there.
# `stet add` can warn of a guard even though `stet prove` passes, since it searches more briefly.
set -eu

package=$PWD
scratch=$(mktemp -d)
trap 'rm -rf "$scratch"' EXIT

# Prints the README's block of code in the given language.
readme_block() {
  sed -n '/^```'"$1"'$/,/^```$/p' "$package/README.md" | grep -v '^```'
}

stet new "$scratch/app" tool empty
cd "$scratch/app"
if ! stet add "$package" graphs/holdout > ../added 2>&1 || grep -qiE 'unproved|not proved' ../added
then
  cat ../added
  exit 1
fi

readme_block stet > src/main.stet
stet run > ../printed
readme_block text | diff - ../printed
