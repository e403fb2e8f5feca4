# Notes

## Rules that must always hold
1. An operator's own time is its total less its children's totals. A total is the time per loop
   multiplied by the loops, except that PostgreSQL's parallel work is scaled to the Gather's loops.
2. No work is counted twice or lost. A plan's own times add up to its top operator's total, however
   many places refer to a subplan, and with CTEs, InitPlans and workers too.
3. Every operator of both plans is in the report exactly once, in its own row or in the row of small
   changes. So the changes that are shown add up to the change in the whole query's time.
4. In either format, each operator is read below its true parent, or the file is refused with a line
   number. Bad indentation is never read as some other tree.
5. The biggest change in own time comes first, whatever its sign. That goes for the row of small
   changes too.
6. Inserting a step or swapping a join's inputs never makes an old operator look new, and never puts
   one in doubt by the neighbor rule or the disjoint-tables rule.
7. A match that's a guess is marked as uncertain, even in the row of small changes. So a step that's
   `moved` or `replaced` never makes like operators certain. The one exception is a step that only
   the neighbor rule or the disjoint-tables rule doubts, where that gives nobody another partner.
8. Certain matches agree on which is above which, unless a branch between them gained or lost a
   reference.
9. A `replaced` pair reads the same tables.
10. A reference pays for the loops that it ran. Where that's estimated, the rows say so, and own
    times go no further below zero in all than every split would take them. An operator that never
    ran pays for none of the loops that are left out, if one that ran leaves them out too.

## Other rules that a user would notice
- Times are exact, and only a scaled total is rounded. A time that needs more than six decimal
  places is refused, and so is a total of more than 2^63 - 1 nanoseconds (292 years) before any
  scaling.
- If an operator's children total more than it does, as after rounding or parallel work, its own
  time is shown below zero, with the note `negative`.
- The report shows three decimal places, or six if any own time needs them. Unchanged operators are
  listed too.
- The row of small changes comes after any other row with the very same change.
- An estimate is in whole microseconds, unless its subplans' or callers' times are finer. The odd
  ones go to the callers with the most room, and among equals to those that come first. So swapping
  two such callers can move a microsecond between them. Callers with no room at all share evenly.
- A name or a table may be several words, and case matters. The first word `on` begins the table,
  and the first word with `=` begins the fields. A name can't begin with `@` or `#`.
- Files are UTF-8, and may have a byte-order mark and CR LF line ends. Lines are counted by LF. Any
  line, even a comment, is refused if a CR in it has more after it than a blank line may hold. Only
  the first fault is reported, and then there's no report.
- An invisible character at the start of a line, such as a zero-width space or a color code, is bad
  indentation. So is an accent with no letter, or a private or unassigned character.
- Subplans may come before or after the main plan, and may refer to each other. One that's unknown,
  repeated, unused or circular is refused, and so is one whose references' loops don't add up.
- If a branch has a different number of references in the two plans, its callers aren't used to tell
  its operators apart, nor its operators to tell them apart. A branch that's written in place has
  one reference. Other operators that look like the branch's first ones may be uncertain too, and so
  is a caller whose tables have all changed.
- An operator with another number of references may instead have traded places with a subplan's top.
  For rule 8, it has gained one only if its plan has more in all, or if it's `matched` and is still
  above and below all the matches that it was. Losing one is the same, the other way around.
- Operators with the same name and table are paired until one plan runs out of them, wherever they
  are. So a Sort that was dropped here and one that was added there are one uncertain row, if they
  differ in the tables below them or in their place among the other certain matches.
- The tables below a `replaced` join are found by following every reference, and it doesn't matter
  how often each is read. Joins that have nothing below them with an `on` are never `replaced`.
- Among like operators, equal own times are paired first. The nearest times then choose who's left
  over, and the others are paired in order of time. If an inserted scan wins that way, or by a tie,
  over an old one that has gained a reference, the steps above the old one can be uncertain too. So
  can a step above like scans, if an inserted join reads the same tables as an uncertain one.
- Exact twins, such as two like scans below one join, are uncertain even in identical plans.

### In PostgreSQL's plans
The rules above on how names, subplans and indentation are written are for our own format.
- Only blank lines, `#` comments, `QUERY PLAN` and lines of dashes may come before the top line, and
  it has no arrow. After it, a `#` line is a detail like any other.
- An operator or a label is indented by spaces alone. A detail may be indented by any blanks, but a
  color code or another undrawn character after them is bad indentation, as it could hide an arrow.
- An ` on ` inside double quotes is part of a name, and doesn't begin the table.
- A label with no operator is refused at the label's line, and a second operator at its own.
- If one operator lists several CTEs of one name, a scan takes the last that comes before it in the
  file, or else the last of all.
- A quote in an operator's details may run over several lines. One that's never closed ends with its
  line.
- Below several Gathers, a total is scaled and rounded for each, from the nearest outward. A
  reference to an InitPlan passes to the outermost one whose input doesn't have that InitPlan.
- An operator that never ran has the note `parallel` too, if it's in an input that's scaled.
- An alias is compared without its quotes, and loses just one ending. A table's own name loses none,
  so `t_1` with no alias goes with `t_1_1`. A scan in our own format has no alias of any kind.
- A step with no table is `moved` if the scans below it that aliases picked out have changed.
