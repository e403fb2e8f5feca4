# Notes

## Open questions about the spec
- **Whose own time does a shared subplan come out of?** The spec only says that it's counted once.
  A reference may say how many of the subplan's loops it ran, which settles it. Where several
  references don't say, the time is shared among them by an estimate, and the report marks it.
- **What if an operator's children total more than it does?** Rounded averages and parallel workers
  both cause that. Its own time is shown below zero, as the spec's formula gives it, with a note.
  Raising it to zero would count time that the query never took.
- **Does "change" have a sign?** The ranking goes by its size, so a large speedup comes before a
  small slowdown.

## Rules that must always hold
1. An operator's own time is its time per loop multiplied by its loops, less its children's totals.
2. No work is counted twice or lost. A plan's own times add up to its top operator's total, however
   many places refer to a subplan.
3. Every operator of both plans is in the report exactly once, so the changes add up to the change
   in the whole query's time.
4. The biggest change in own time comes first.
5. Inserting a step or swapping a join's inputs never makes an unchanged operator look new.
6. A match that's a guess is marked as uncertain.
7. Bad indentation is refused with its line number, and never read as some other tree.
