// Sums up what's below or above each step, so that two steps' surroundings are quick to compare.
import splitmix
import ./steps { PerStep, StepId, StepSet, Steps, no_steps }

// Stands for a collection of numbers. Fingerprints are combined by adding them, so the order of a
// join's inputs makes no difference, and the empty collection is 0.
pub type Fingerprint = u64

pub type Marks = PerStep<Fingerprint>

pub fn fingerprint_of(number: Size) -> Fingerprint { splitmix.mix(u64(number) + 1) }

// For each step, combines the marks of all that it runs, directly or not. Here and in
// `marks_above`, every reference is followed, except that a detached step has no callers.
pub fn marks_below(steps: Steps, marks: Marks, detached: StepSet = no_steps) -> Marks {
  var below = steps.filled(u64(0))
  for id: StepId, step in reverse steps.all {
    if detached.has(id) { continue }
    for caller in step.callers { below[caller] = below[caller] +% below[id] +% marks[id] }
  }

  below
}

// For each step, combines the marks of all that run it, directly or not.
pub fn marks_above(steps: Steps, marks: Marks, detached: StepSet = no_steps) -> Marks {
  var above = steps.filled(u64(0))
  for id: StepId, step in steps.all {
    if detached.has(id) { continue }
    for caller in step.callers { above[id] = above[id] +% above[caller] +% marks[caller] }
  }

  above
}
