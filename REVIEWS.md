# Reviews

## 2027-01-06, at d444e4d

Two bugs. Each is a wrong `matched` in a plan with a shared subplan.

### What was tried
- Over 160,000 generated pairs of plans in our own format, with known own times and partners. They
  had insertions, swaps, new references, new timings, estimates, and steps that moved or traded
  names. Only those last two kinds of edit found anything.
- `--min-change` at and just above a row's change, with 28 ways to write MS, and given twice.
- About 20 PostgreSQL plans, with CTEs, InitPlans, SubPlans, Gathers, partitions and quoted names.
  They were written by hand, since the server couldn't be run here.
- Empty, cut and doubled files, pipes, a folder, CR LF, control characters and a full disk.
- Plans of up to 300,000 lines, which took under 2 s, except for the last shape below.

### Bug 1: two unchanged scans are crossed, and both are `matched`
Before is this. After is the same, with the names `Hash Join` and `Merge Join` exchanged.

```
Hash Join loops=1 time=600
  Seq Scan on orders loops=1 time=500
  @s
  @s
@s:
  Merge Join loops=1 time=30
    Seq Scan on orders loops=1 time=10
    Seq Scan on items loops=1 time=5
```

**Right:** each scan of orders keeps its partner (2/2 and 7/7) with no change, as it does if one of
the `@s` lines is dropped from both files. Any other pairing has to say `uncertain`, by SPEC.md and
rule 6 in NOTES.md. Neither scan changed its place or its time, and `@s` has two references in both.

**Got:** the top of the report is certain of a slowdown that never happened, with no note.

```
+490.000      10.000    500.000  1      7/2    matched    Seq Scan on orders
-490.000     500.000     10.000  1      2/7    matched    Seq Scan on orders
```

PostgreSQL's format gives the same two changes, with `@s` as a CTE that two `CTE Scan`s read.

### Bug 2: two `matched` steps disagree on which is above which
Before is this. After is again the same, with `Hash Join` and `Merge Join` exchanged.

```
Append loops=1 time=100
  Hash Join loops=1 time=90
    @pairs
    @base loops=0
  @pairs loops=0
@pairs:
  Merge Join loops=1 time=30
    @base
@base:
  Seq Scan on orders loops=1 time=10
```

**Right:** both joins are `uncertain`. Hash Join is above Merge Join before, and below it after.
README.md says that such matches contradict each other, and rule 6 forbids them. Its exception
doesn't apply, since each subplan has the same two references in both plans.

**Got:**

```
+40.000      20.000     60.000  1      7/2    matched  Merge Join
-40.000      60.000     20.000  1      2/7    matched  Hash Join
```

### For the owner to decide
These follow the rules as they're written, so they aren't counted as bugs. Each could mislead.

1. **A slow InitPlan can be blamed twice.** An Append that prunes partitions by `$0` runs the
   InitPlan itself, but only its scans name `$0`. With one scan that ran, and the InitPlan going
   from 50 to 500 ms, the Append is first at +450, the InitPlan is +450 and the scan is -450. The
   Append's row has no note. README.md's limits don't give this case. Their case of an InitPlan that
   no details name has the same effect. Should such rows say `estimated`?
2. **So can a SubPlan that several partitions use,** if it's listed under just the first. With two
   scans that have `Filter: (SubPlan 1)`, a SubPlan that slowed by 180 ms put +90 on the second
   scan, with no note, and -90 on the first. Should a SubPlan be shared by all that name it?
3. **`--min-change` can hide a large slowdown.** Two scans of one table went from 10 to 500.2 ms and
   from 500 to 10.1 ms. With `--min-change 1`, the only row is `+0.300 … 3 small changes`, and
   nothing says that it holds guesses. This is the second open question in NOTES.md.
4. **Work outside the top operator doesn't show in the total.** A trigger that went from 1 to
   9,000 ms gives a report with no change at all. A `DELETE` in a CTE that nothing reads slowed by
   890 ms, and the total's change is 0, with -890 on the top operator. Should the report warn when
   `Execution Time` is far above the total?
5. **A plan that's cut short at the end of a line is accepted.** Its lost scan is `removed` and the
   parent is blamed for its 75 ms, though psql's heading was there and its `(5 rows)` wasn't.
6. **PostgreSQL's rounding is multiplied by the loops.** A scan with a million loops, at 0.001 and
   then 0.002 ms, is +1,000 with no note, in a query that slowed by 20 ms.
7. **Two CTEs of one name, listed under one operator,** are both taken for the last by the scans
   after them. When the first slowed by 495 ms, the scans were blamed for 495 too, as `estimated`.
8. **Renaming a PostgreSQL CTE** makes its scans `removed` and `new`, though README.md says that
   matching ignores subplans' names.
9. **Rolling back, as README.md advises, can spoil the file.** With psql's `BEGIN` line before the
   plan, it's refused with `line 1: the operator has no loops=COUNT`, which doesn't say what to do.
10. **One unlikely shape is slow.** An Append has N like Joins, and each refers to its own subplan
    and the next Join's. The subplans all scan one table. Against itself, that takes 2 s for
    N = 4,000, 15 s for 10,000 and 165 s for 20,000.
