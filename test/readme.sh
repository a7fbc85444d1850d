#!/bin/sh
# Runs each example of README.md in a new project, as a newcomer would, and compares what it prints
# with the block that follows it.
set -eu

package=$PWD
scratch=$(mktemp -d)
trap 'rm -rf "$scratch"' EXIT

stet new "$scratch/project" tool empty
cd "$scratch/project"
stet add "$package" local/batches

awk '
  /^```stet$/ { examples += 1; file = "example" examples; is_output_next = 1; next }
  /^```$/ && file { file = ""; next }
  /^```$/ { file = is_output_next ? "expected" examples : "other"; is_output_next = 0; next }
  file { print > file }' "$package/README.md"

# check_example NUMBER STARTS
check_example() {
  cp "example$1" src/main.stet
  for _ in $(seq "$2"); do stet run; done > printed
  diff "expected$1" printed
}

check_example 1 1
check_example 2 1

# The saving example needs the line that README.md gives for package.stet.
grant=$(grep '^  may edit' other)
awk -v grant="$grant" '{ print } /^limits / { print grant }' package.stet > granted
mv granted package.stet
check_example 3 3

# No example is left unchecked.
test ! -e example4
