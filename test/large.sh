#!/bin/sh
# Compares large plans of awkward shapes.
set -eu

# Writes the plans NAME.0 and NAME.1. Takes NAME and an awk program that prints either plan, by
# whether `later` is set. It may call op(depth, title, milliseconds) for an operator.
write_plans() {
  for later in 0 1; do
    awk -v later=$later '
      function op(depth, title, time) {
        printf "%s%s loops=1 time=%.3f\n", indent[depth + lowered], title, time
      }
      function top(time) {
        if (later) { op(0, "Limit", time + 7); lowered = 1 }
      }
      BEGIN { for (i = 1; i <= 3000; i++) indent[i] = indent[i - 1] "  " }
      '"$2" > "$1.$later"
  done
}

# Checks a shape where top(total) inserts one Limit, and nothing else changes but the order of
# inputs. Takes the shape's name, its number of operators and its awk program.
check_insertion() {
  write_plans "$1" "$3"
  "$PROGRAM" "$1.0" "$1.1" > out
  sed -n 4p out | grep -Eq '^\+7\.000 .* new +Limit$' || { echo "$1: $(head -5 out)"; exit 1; }
  unchanged=$(grep -Ec '^ 0\.000 .* (matched|uncertain) ' out)
  [ "$unchanged" = "$2" ] || { echo "$1: $unchanged of $2 operators are unchanged"; exit 1; }
  if grep -m 1 negative out; then echo "$1: an own time is below zero"; exit 1; fi
}

check_insertion partitions 100001 'BEGIN {
  top(100000); op(0, "Append", 100000)
  for (i = 0; i < 50000; i++) { op(1, "Sort", 2); op(2, "Scan on p" (later ? 49999 - i : i), 1) }
}'

# All but the Limit are small changes.
"$PROGRAM" --min-change 7 partitions.0 partitions.1 > out
sed -n '5,$p' out | tr -s ' ' > rest
echo ' 0.000 100,000.000 100,000.000 - - - 100,001 small changes' | diff - rest

check_insertion twins 100001 'BEGIN {
  top(6000000); op(0, "Append", 6000000)
  for (i = 0; i < 100000; i++) op(1, "Scan on a", (later ? 99999 - i : i) / 1000)
}'

check_insertion deep 4000 'BEGIN {
  top(4000)
  for (i = 0; i < 2000; i++) { op(i, "Join", 4000 - 2 * i); op(i + 1, "Scan on a", 1) }
}'

# Each subplan refers twice to the next, so there are 2^20000 paths to the last.
check_insertion subplans 20001 'BEGIN {
  top(20001); op(0, "Read", 20001); print indent[1 + lowered] "@s1"
  lowered = 0
  for (i = 1; i <= 20000; i++) {
    print "@s" i ":"; op(1, "Join", 20001 - i)
    if (i < 20000) { print "    @s" (i + 1); print "    @s" (i + 1) " loops=0" }
  }
}'

# No reference gives its loops. Each Read shares a subplan with the next, and the first half have
# too little room, so their excess has to be passed a long way along the row.
check_insertion row_of_estimates 40002 'BEGIN {
  top(2010101); op(0, "Append", 2010101)
  for (i = 0; i <= 20000; i++) {
    op(1, "Read on r" i, i < 10000 ? 99.999 : 100.002)
    if (i > 0) print indent[2 + lowered] "@s" i
    if (i < 20000) print indent[2 + lowered] "@s" (i + 1)
  }
  lowered = 0
  for (i = 1; i <= 20000; i++) { print "@s" i ":"; op(1, "Scan on t" i, 100) }
}'

# Every Read shares one large subplan with all the rest, and a small one with the Append.
check_insertion hubs_of_estimates 40002 'BEGIN {
  top(9000000); op(0, "Append", 9000000)
  for (i = 1; i <= 20000; i++) {
    op(1, "Read on r" i, 50 + i % 97); print indent[2 + lowered] "@all"
    print indent[2 + lowered] "@s" i; print indent[1 + lowered] "@s" i
  }
  lowered = 0
  print "@all:"; op(1, "Scan on a", 1000000)
  for (i = 1; i <= 20000; i++) { print "@s" i ":"; op(1, "Scan on t" i, 100) }
}'

# The remaining shapes have other changes, so each has a check of its own.

# A Limit leaves a long chain of subplans, which each read a table, for a table that's new.
write_plans left_chain 'BEGIN {
  fields = " loops=1 time=0"
  print "Append" fields "\n  @s1\n  Limit" fields
  print later ? "    Scan on other" fields : "    @s1"
  for (i = 1; i <= 50000; i++) {
    print "@s" i ":\n  Join" fields "\n    Scan on t" i fields
    if (i < 50000) print "    @s" (i + 1)
  }
}'

"$PROGRAM" left_chain.0 left_chain.1 > out
grep -Eq ' uncertain +Limit +moved$' out || { echo "left_chain: $(grep Limit out)"; exit 1; }
matched=$(grep -c ' matched ' out)
[ "$matched" = 100001 ] || { echo "left_chain: $matched of 100001 operators are matched"; exit 1; }

# Every join of a long chain changes method, and so has to be found by the tables below it.
write_plans new_methods 'BEGIN {
  fields = " loops=1 time=0"
  print "Append" fields "\n  @s1\n  @s1"
  for (i = 1; i <= 50000; i++) {
    print "@s" i ":\n  " (later ? "Loop" : "Join") fields "\n    Scan on t" i fields
    print i < 50000 ? "    @s" (i + 1) : "    Result" fields
  }
}'

"$PROGRAM" new_methods.0 new_methods.1 > out
replaced=$(grep -Ec ' ([0-9]+)/\1 .* replaced$' out)
[ "$replaced" = 50000 ] || { echo "new_methods: $replaced of 50000 joins are replaced"; exit 1; }

# Each join trades methods with its neighbor, and they all read one table. No time changes.
write_plans traded 'BEGIN {
  print "Append loops=1 time=600000"
  for (i = 0; i < 33334; i++) {
    fields = " loops=1 time=" i / 1000
    print "  Join " (later ? i + 1 - i % 2 * 2 : i) fields "\n    Scan on orders" fields
    print "    Scan on t" i " loops=1 time=0"
  }
}'

"$PROGRAM" --min-change 0.001 traded.0 traded.1 > out
sed -n 4p out | grep -q ' uncertain  100,003 small changes  guessed$' || { head -5 out; exit 1; }
