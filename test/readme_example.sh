#!/bin/sh
# Adds the package to a new program, as README.md says to, and runs README.md's examples there.
set -eu

package=$PWD
program=$(mktemp -d)
trap 'rm -rf "$program"' EXIT
cd "$program"

# Prints the nth block of Stet in README.md.
example() {
  awk -v n="$1" '/^```/ { inside = ($0 == "```stet" && ++seen == n); next } inside' \
    "$package/README.md"
}

expect_output() {
  stet run > printed
  printf '%s\n' "$@" | diff - printed
}

stet new . tool empty > /dev/null
stet add "$package" local/keyset > added 2>&1 || { cat added; exit 1; }
if grep 'unproved guard' added; then exit 1; fi

example 1 > src/main.stet
stet prove
expect_output '[1, 2, 4, 5]' '[7, 8]'

# The second example stands in for the first one's call of `pager.page`.
example 2 | sed 's/^/    /' > scan
example 1 | sed -e '/page = pager\.page(/{r scan' -e 'd;}' > src/main.stet
grep -q 'scan\.finish()' src/main.stet
expect_output '[1, 2, 4, 5]' '[7, 8]'

example 3 > src/main.stet
stet prove
expect_output '[1, 2, 3, 5]' '[6, 7, 8]'

# The fourth stands in for the third one's call of `pager.merged_page`.
example 4 | sed 's/^./    &/' > scan
example 3 | sed -e '/page = pager\.merged_page(/{r scan' -e 'd;}' > src/main.stet
grep -q 'scan\.finish()' src/main.stet
expect_output '[1, 2, 3, 5]' '[6, 7, 8]'

example 5 > src/main.stet
stet prove
expect_output '[3, 4]' '[5, 1]' '[2]'

# Its order for floats is the one that the package's tests try.
score_in() { sed -n '/^data Score/,/^}/p' "$1"; }
score_in src/main.stet > score
grep -q 'fn precedes' score
score_in "$package/tests/float_order.tests" | diff score -
