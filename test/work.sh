#!/bin/sh
# Checks that a run's work is in proportion to its list, for drawn lists and options. The work is
# counted and not timed, so it's the same on every machine. It includes the batch function's, which
# reads each batch that it's sent.
set -eu

seeds=200
items=200000

# That's about twice what the costliest of these runs needs.
most_per_item=600

if ! costs=$(stet eval tests/shapes.tests -v --cost "check_drawn_run(each(0..$seeds), $items)"); then
  echo "$costs"
  exit 1
fi

echo "$costs" |
  awk -v seeds=$seeds -v items=$items -v most=$most_per_item '
    $1 == "cost" {
      measured += 1
      if ($4 > most * items) {
        printf "seed %d took %d units of work for each item\n", $3, $4 / items
        too_slow += 1
      }
    }
    END {
      printf "%d of %d runs were measured, and %d were too slow\n", measured, seeds, too_slow
      exit measured != seeds || too_slow > 0
    }'
