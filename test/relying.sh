#!/bin/sh
# Proves and releases each file in tests/callers/ as a new program that adds the package. Each
# proves the package's claims again for itself, and that can fail though they're proved in here.
set -eu

package=$PWD
scratch=$(mktemp -d)
trap 'rm -rf "$scratch"' EXIT

for caller in "$package"/tests/callers/*.stet; do
  name=$(basename "$caller" .stet)
  echo "$name"
  stet new "$scratch/$name" tool empty > /dev/null 2>&1
  cd "$scratch/$name"
  stet add "$package" graphs/holdout > /dev/null
  sed 's|^import holdout|import graphs/holdout|' "$caller" > src/main.stet
  stet prove --thorough
  stet release
done
