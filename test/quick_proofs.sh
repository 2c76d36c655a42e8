#!/bin/sh
# Checks that no claim needs a long search. The gate has a longer search, a cache and proofs/found,
# so it passes a proof that takes a new user minutes, and that the next edit may lose.
set -eu

package=$(cd "$(dirname "$0")/.." && pwd)
work=$(mktemp -d)
trap 'rm -rf "$work"' EXIT

mkdir "$work/proofs"
cp "$package"/*.stet "$work"
cp "$package"/proofs/*.stet "$work/proofs"
cd "$work"
status=0
stet prove --fresh -v > log 2>&1 || status=$?
cat log
[ "$status" -eq 0 ] || exit "$status"

# Steps are the same on any machine, unlike seconds. stet lists each search that took a million.
if grep 'in millions of steps' log >&2; then
  echo "These proofs slow down stet add. Give them steps or lemmas." >&2
  exit 1
fi
