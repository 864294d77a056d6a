#!/bin/sh
# Adds the package to a new program, as README.md says to, and runs README.md's examples there.
set -eu

package=$PWD
program=$(mktemp -d)
trap 'rm -rf "$program"' EXIT
cd "$program"

# Prints the block in README.md that opens with "```stet name=$1".
example() {
  awk -v fence="\`\`\`stet name=$1" '/^```/ { inside = ($0 == fence); next } inside' \
    "$package/README.md" | grep '' || { echo "README.md has no example named $1" >&2; return 1; }
}

# Prints the first example, with the second in place of the line that gets its page.
with_scan() {
  example "$2" | sed 's/^./    &/' > scan
  example "$1" | sed -e '/ page = pager\./{r scan' -e 'd;}'
}

expect_output() {
  stet run > printed
  printf '%s\n' "$@" | diff - printed
}

stet new . tool empty > /dev/null
stet add "$package" local/keyset > added 2>&1 || { cat added; exit 1; }
if grep 'unproved guard' added; then exit 1; fi

example one_source > src/main.stet
stet prove
expect_output '[1, 2, 4, 5]' '[7, 8]'

with_scan one_source scan > src/main.stet
grep -q 'scan\.finish()' src/main.stet
expect_output '[1, 2, 4, 5]' '[7, 8]'

example several_sources > src/main.stet
stet prove
expect_output '[1, 2, 3, 5]' '[6, 7, 8]'

with_scan several_sources merged_scan > src/main.stet
grep -q 'scan\.finish()' src/main.stet
expect_output '[1, 2, 3, 5]' '[6, 7, 8]'

example float_order > src/main.stet
stet prove
expect_output '[3, 4]' '[5, 1]' '[2]'

# Its order for floats is the one that the package's tests try.
score_in() { sed -n '/^data Score/,/^}/p' "$1"; }
score_in src/main.stet > score
grep -q 'fn precedes' score
score_in "$package/tests/float_order.tests" | diff score -
