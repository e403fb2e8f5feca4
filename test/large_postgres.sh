#!/bin/sh
# Compares large PostgreSQL plans of awkward shapes with themselves.
set -eu

# Takes the shape's name, its number of operators, how many of them are scaled, and an awk program
# that prints it. That calls op(column, title, milliseconds, loops), and line(column, text).
check_shape() {
  awk '
    function line(column, text) { print indent[column] text }
    function op(column, title, time, loops) {
      timing = sprintf(" (actual time=0.000..%.3f rows=1 loops=%d)", time, loops)
      line(column, (column > 0 ? "->  " : "") title timing)
    }
    BEGIN { for (i = 1; i <= 6020; i++) indent[i] = indent[i - 1] " " }
    '"$4" > "$1"

  "$PROGRAM" "$1" "$1" > out
  rows=$(grep -Ec '^ 0\.000 .* (matched|uncertain) ' out)
  [ "$rows" = "$2" ] || { echo "$1: $rows of $2 operators have rows"; exit 1; }
  scaled=$(grep -c ' parallel$' out || true)
  [ "$scaled" = "$3" ] || { echo "$1: $scaled rows are scaled, and not $3"; exit 1; }
  if grep -m 1 negative out; then echo "$1: an own time is below zero"; exit 1; fi
}

check_shape partitions 100002 100001 'BEGIN {
  op(0, "Gather", 100000, 1); op(2, "Parallel Append", 100000, 3)
  for (i = 0; i < 100000; i++) { op(8, "Seq Scan on p" i, 1, 3); line(14, "Filter: (a > 1)") }
}'

check_shape deep 1001 1000 'BEGIN {
  op(0, "Gather", 1, 1)
  for (i = 0; i < 1000; i++) op(2 + 6 * i, "Gather", 0, i + 2)
}'

# Each CTE scans the one before it. In the second shape, they all have one name.
for differ in 1 0; do
  check_shape ctes 50001 0 'BEGIN {
    op(0, "CTE Scan on c" 50000 * '$differ', 50001, 1)
    for (i = 1; i <= 50000; i++) {
      line(2, "CTE c" i * '$differ')
      op(4, i > 1 ? "CTE Scan on c" (i - 1) * '$differ' : "Result", i, 1)
    }
  }'
done

# Each scan names the first InitPlan and one of its own, and the Gather pays for them all.
check_shape init_plans 50002 25001 'BEGIN {
  op(0, "Gather", 50000, 1)
  for (i = 0; i < 25000; i++) { line(2, "InitPlan " i " (returns $" i ")"); op(4, "Result", 1, 1) }
  op(2, "Parallel Append", 25000, 2)
  for (i = 0; i < 25000; i++) { op(8, "Seq Scan on p" i, 1, 2); line(14, "Filter: ($0 = $" i ")") }
}'

# Each scan has an alias of its own, so none is a guess.
check_shape aliases 100001 0 'BEGIN {
  op(0, "Append", 100000, 1)
  for (i = 0; i < 100000; i++) op(2, "Seq Scan on t a" i, 1, 1)
}'
if grep -m 1 uncertain out; then echo "aliases: a scan is uncertain"; exit 1; fi
