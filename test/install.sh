#!/bin/sh
# Follows README.md in a new project: adds the package, runs the example, and compares what it prints.
set -eu

package=$(cd "$(dirname "$0")/.." && pwd)
readme=$package/README.md
work=$(mktemp -d)
trap 'rm -rf "$work"' EXIT

fail() {
  echo "$1" >&2
  exit 1
}

# A new user has no cached proofs, and `stet add` doesn't copy proofs/found.
export STET_CACHE="$work/cache"
stet new "$work/project" tool empty > /dev/null
cd "$work/project"

name=$(sed -n 's|.*`stet add PATH/TO/THIS/FOLDER \([^`]*\)`.*|\1|p' "$readme")
status=0
stet add "$package" "$name" > "$work/log" 2>&1 || status=$?
cat "$work/log"
[ "$status" -eq 0 ] || fail "stet add exited with $status"
if grep -Eiq 'not proved|unproved' "$work/log"; then fail "stet add calls something unproved"; fi

# The example is README.md's first block of code, and its output is the first indented block after it.
awk '/^```/ { fences++; next } fences == 1' "$readme" > src/main.stet
awk '/^```/ { fences++ } fences == 2 && sub(/^    /, "")' "$readme" > "$work/expected"
stet run src/main.stet > "$work/printed"
head -n 1 "$work/printed" | grep -q '^M' || fail "the example didn't print a path first"
tail -n +2 "$work/printed" | diff "$work/expected" - || fail "README.md shows something else"
