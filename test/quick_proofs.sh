#!/bin/sh
# Checks that no claim needs the prover's longer search. The gate has that search, a cache and
# proofs/found, so it passes a proof that takes a new user minutes, and that the next edit may lose.
set -eu

package=$(cd "$(dirname "$0")/.." && pwd)
work=$(mktemp -d)
trap 'rm -rf "$work"' EXIT

mkdir "$work/proofs"
cp "$package"/*.stet "$work"
cp "$package"/proofs/*.stet "$work/proofs"
cd "$work"
stet prove --fresh
