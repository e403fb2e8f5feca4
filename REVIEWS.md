# Reviews

Bugs 1 to 5 below have since been fixed, and the owner has settled cases 3 and 11.

## 2027-01-06, at d444e4d

Two bugs. Each is a wrong `matched` in a plan with a shared subplan.

### What was tried
- Over 160,000 generated pairs of plans in our own format, with known own times and partners. They
  had insertions, swaps, new references, new timings, estimates, and steps that moved or traded
  names. Only those last two kinds of edit found anything.
- `--min-change` at and just above a row's change, with 28 ways to write MS, and given twice.
- About 20 PostgreSQL plans, with CTEs, InitPlans, SubPlans, Gathers, partitions and quoted names.
  They were written by hand, since the server couldn't be run here.
- Empty, cut and doubled files, pipes, a folder, CR LF, control characters and a full disk.
- Plans of up to 300,000 lines, which took under 2 s, except for the last shape below.

### Bug 1: two unchanged scans are crossed, and both are `matched`
Before is this. After is the same, with the names `Hash Join` and `Merge Join` exchanged.

```
Hash Join loops=1 time=600
  Seq Scan on orders loops=1 time=500
  @s
  @s
@s:
  Merge Join loops=1 time=30
    Seq Scan on orders loops=1 time=10
    Seq Scan on items loops=1 time=5
```

**Right:** each scan of orders keeps its partner (2/2 and 7/7) with no change, as it does if one of
the `@s` lines is dropped from both files. Any other pairing has to say `uncertain`, by SPEC.md and
rule 6 in NOTES.md. Neither scan changed its place or its time, and `@s` has two references in both.

**Got:** the top of the report is certain of a slowdown that never happened, with no note.

```
+490.000      10.000    500.000  1      7/2    matched    Seq Scan on orders
-490.000     500.000     10.000  1      2/7    matched    Seq Scan on orders
```

PostgreSQL's format gives the same two changes, with `@s` as a CTE that two `CTE Scan`s read.

### Bug 2: two `matched` steps disagree on which is above which
Before is this. After is again the same, with `Hash Join` and `Merge Join` exchanged.

```
Append loops=1 time=100
  Hash Join loops=1 time=90
    @pairs
    @base loops=0
  @pairs loops=0
@pairs:
  Merge Join loops=1 time=30
    @base
@base:
  Seq Scan on orders loops=1 time=10
```

**Right:** both joins are `uncertain`. Hash Join is above Merge Join before, and below it after.
README.md says that such matches contradict each other, and rule 6 forbids them. Its exception
doesn't apply, since each subplan has the same two references in both plans.

**Got:**

```
+40.000      20.000     60.000  1      7/2    matched  Merge Join
-40.000      60.000     20.000  1      2/7    matched  Hash Join
```

### For the owner to decide
These follow the rules as they're written, so they aren't counted as bugs. Each could mislead.

1. **A slow InitPlan can be blamed twice.** An Append that prunes partitions by `$0` runs the
   InitPlan itself, but only its scans name `$0`. With one scan that ran, and the InitPlan going
   from 50 to 500 ms, the Append is first at +450, the InitPlan is +450 and the scan is -450. The
   Append's row has no note. README.md's limits don't give this case. Their case of an InitPlan that
   no details name has the same effect. Should such rows say `estimated`?
2. **So can a SubPlan that several partitions use,** if it's listed under just the first. With two
   scans that have `Filter: (SubPlan 1)`, a SubPlan that slowed by 180 ms put +90 on the second
   scan, with no note, and -90 on the first. Should a SubPlan be shared by all that name it?
3. **`--min-change` can hide a large slowdown.** Two scans of one table went from 10 to 500.2 ms and
   from 500 to 10.1 ms. With `--min-change 1`, the only row is `+0.300 … 3 small changes`, and
   nothing says that it holds guesses. This is the second open question in NOTES.md.
4. **Work outside the top operator doesn't show in the total.** A trigger that went from 1 to
   9,000 ms gives a report with no change at all. A `DELETE` in a CTE that nothing reads slowed by
   890 ms, and the total's change is 0, with -890 on the top operator. Should the report warn when
   `Execution Time` is far above the total?
5. **A plan that's cut short at the end of a line is accepted.** Its lost scan is `removed` and the
   parent is blamed for its 75 ms, though psql's heading was there and its `(5 rows)` wasn't.
6. **PostgreSQL's rounding is multiplied by the loops.** A scan with a million loops, at 0.001 and
   then 0.002 ms, is +1,000 with no note, in a query that slowed by 20 ms.
7. **Two CTEs of one name, listed under one operator,** are both taken for the last by the scans
   after them. When the first slowed by 495 ms, the scans were blamed for 495 too, as `estimated`.
8. **Renaming a PostgreSQL CTE** makes its scans `removed` and `new`, though README.md says that
   matching ignores subplans' names.
9. **Rolling back, as README.md advises, can spoil the file.** With psql's `BEGIN` line before the
   plan, it's refused with `line 1: the operator has no loops=COUNT`, which doesn't say what to do.
10. **One unlikely shape is slow.** An Append has N like Joins, and each refers to its own subplan
    and the next Join's. The subplans all scan one table. Against itself, that takes 2 s for
    N = 4,000, 15 s for 10,000 and 165 s for 20,000.

## 2027-01-06, second review, at cd4ddf9

Three more bugs, and none needs a subplan. The code hasn't changed, so bugs 1 and 2 are still open.
The numbers go on from the first review's.

### What was tried
- 80,000 generated pairs with no subplans, where steps and joins were dropped, added, swapped or
  given another method. They checked the partners, and that `replaced` is true, which found bug 4.
  No single edit gave a wrong certain match. Two edits sometimes did, which led to bug 3.
- 10,000 pairs with subplans, of up to 300 operators and 200 tables. Reordering the inputs or the
  subplans, writing one in place, or exchanging the files changed no pair or note. No `matched` pair
  was over wholly different tables.
- 30,000 estimates with up to 30 callers and 30 subplans, and times of up to 285 years, against
  an exact model. None went further below zero than it had to.
- About ten PostgreSQL plans, with a self-join, a recursive CTE, a Parallel Append, schemas and
  damage from pasting. They were written by hand again, since the server doesn't run as root.
- Links, odd file names, UTF-16, wide and right-to-left characters, and a closed output.
- A 27 MB filter, 30,000 partitions that share 40 InitPlans, 10,000 CTEs that read each other, a
  grid of 40,000 estimates, and unrelated plans of 100,000 operators. Each took under 3 s.

### Bug 3: when two joins change method, unchanged scans are crossed and `matched`
Before is this. After is the same, but line 2 is a `Merge Join` and line 5 is a `Nested Loop`.

```
Append loops=1 time=600
  Hash Join loops=1 time=530
    Seq Scan on orders loops=1 time=500
    Seq Scan on customers loops=1 time=20
  Merge Join loops=1 time=60
    Seq Scan on orders loops=1 time=10
    Seq Scan on items loops=1 time=40
```

**Right:** the scans of orders are 3/3 and 6/6, with no change, as they are if only line 2 changes.
Each has the same place, time and table beside it. Any other pairing is a guess, and has to say
`uncertain`, by SPEC.md and rule 6 in NOTES.md.

**Got:** a slowdown that never happened is first, with no note. The report is certain of the scans,
though it doubts the Merge Join that's above one of them, and has other joins above the other.

```
+490.000      10.000    500.000  1      6/3    matched    Seq Scan on orders
-490.000     500.000     10.000  1      3/6    matched    Seq Scan on orders
…
   0.000      10.000     10.000  1      5/2    uncertain  Merge Join             moved
```

The same two rows come if the joins just trade methods, and in PostgreSQL's format when a Hash Join
and a Nested Loop do. It looks like bug 1, but README.md warns only of plans with a shared subplan.
This takes no more than a `UNION ALL` that reads one table twice.

### Bug 4: `replaced` pairs joins of different tables, and says that they're the same
Before, and then after:

```
Hash Join loops=1 time=535
  Hash Join loops=1 time=25
    Seq Scan on orders loops=1 time=10
    Seq Scan on customers loops=1 time=10
  Seq Scan on payments loops=1 time=10
```

```
Nested Loop loops=1 time=520
  Seq Scan on orders loops=1 time=10
  Seq Scan on customers loops=1 time=10
```

**Right:** the Nested Loop replaces line 2, at +495, and line 1 is removed, at -500. README.md says
that a `replaced` join "joins the same tables", and only line 2 does.

**Got:** the join that became 100 times slower shows no change, and the legend says that the pair
"reads the same tables". With `--min-change 1`, the Nested Loop isn't shown at all.

```
 -5.000       5.000          -  1      2/-    removed (uncertain)  Hash Join                 replaced
  0.000     500.000    500.000  1      1/1    uncertain            Hash Join -> Nested Loop  replaced
```

A Merge Join of orders and customers is also `replaced` by a Hash Join of orders and payments. So is
`Seq Scan on orders` by `Seq Scan on archive`, if both use the same two InitPlans.

### Bug 5: PostgreSQL operators that share a line are read as one
Before is this. After is the same text on one line, as `echo $plan` without quotes writes it.

```
Limit (actual time=0..600 rows=1 loops=1)
  ->  Sort (actual time=0..590 rows=1 loops=1)
        ->  Seq Scan on orders (actual time=0..40 rows=1 loops=1)
```

**Right:** line 1 of after is refused. By rule 9, every operator has a row or the file is refused.

**Got:** exit 0 and `Total: 600.000 -> 40.000 (-560.000)`, with the Limit and the Sort `removed`.
The only hint is one very long name. Losing one line break between two operators in a longer plan
loses an operator too. A joined line that ends in a detail, such as `Execution Time:`, is refused.

### For the owner to decide
These follow the rules as they're written, but could mislead.

11. **Swapping the inputs of a PostgreSQL self-join gives a certain, false slowdown.** A Hash Join
    reads `staff e` (500 ms) and hashes `staff m` (10 ms), and then the other way around. Neither
    scan changed, but they're `matched` at +490 and -490, with no note. The aliases say which is
    which, but the rule is to drop them. Should they tell like scans apart, or at least cast doubt?
12. **A slow partition is blamed mostly on the Gather.** Below a Parallel Append with 3 loops, a
    scan with `loops=1` went from 290 to 890 ms. One process ran it, and the query waited for all of
    it. The Gather is first at +400, with no note, and the scan gets +200.
13. **Using `VERBOSE` for just one plan makes every scan `new` or `removed`,** with no doubt, since
    `orders` becomes `public.orders`. README.md suggests `VERBOSE`, but doesn't say to use it twice.
14. **An InitPlan that only a Sort names is blamed twice,** as in case 1. The Sort has
    `Sort Key: ((o.total / $0))`, but the scan below it runs the InitPlan. When that slowed by
    450 ms, the scan was first at +450, with no note, and the Sort was -450.
15. **A plan with each line in double quotes,** as a CSV export may write it, is refused with "use
    EXPLAIN ANALYZE with timing on", though it has timings.
