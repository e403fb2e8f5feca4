// Sorts the operators of both plans into classes, by shape alone, so that each can only correspond
// to one in its own class.
//
// It starts with a class for each name, table and telling alias, and splits them by the *landmarks*
// that are below and above each operator. A landmark is a member of a class that's the same size in
// both plans. An inserted step makes its class larger on one side, so it's never a landmark. So
// neither an insertion nor a swap can put an operator in a different class from its old self.
//
// An inserted step may also bring a new reference to an old branch, which puts that branch below
// operators that it wasn't below. That shows as another *route* to the branch from the nearest
// landmarks above it, whatever the subplan is called and even if it wasn't one before. There's no
// telling the new route from the old ones, so none of them is used.
//
// A class has no landmarks if a step in it was set aside, since that step's name may have passed to
// another.
import ./marks { Fingerprint, Marks, fingerprint_of, marks_above, marks_below }
import ./steps { PerStep, StepId, StepSet, Steps }

// Subplans that refer to each other can double the routes at each level, so the count has to stop.
const too_many_routes = 1 << 30

// How many members a class has in each plan.
type Tally { before: Size = 0, after: Size = 0, has_step_set_aside: Bool = false }

fn Tally.is_balanced(self) -> Bool { @before == @after }

fn Tally.has_landmarks(self) -> Bool { @is_balanced() and not @has_step_set_aside }

// A class that's a pair already is left alone, or an edit elsewhere in the plan could part it.
fn Tally.is_open(self) -> Bool { @before > 0 and @after > 0 and @before + @after > 2 }

// `of_step` has each step's class, which is a position in `tallies`.
type Classes { of_step: PerStep<Size> = SideTable(), tallies: List<Tally> = [] }

// Puts steps in the same class if they have the same key.
fn Classes.by<K: Key + Copy + Owned>(steps: Steps, key: fn(StepId) -> K) -> Classes {
  var classes = Classes {}, numbers = Map<K, Size>()
  for id: StepId, step in steps.all {
    class = numbers.get_or_insert(key(id), classes.tallies.size)
    if class == classes.tallies.size { classes.tallies.push(Tally {}) }
    match step.side {
      :before => classes.tallies[class].before += 1
      :after => classes.tallies[class].after += 1
    }

    if step.is_set_aside { classes.tallies[class].has_step_set_aside = true }
    classes.of_step.push(class)
  }

  classes
}

fn Classes.marks(self, is_marked: fn(Tally) -> Bool) -> Marks {
  SideTable.filled_by(@of_step.items, class => {
    if is_marked(@tallies[class]) { fingerprint_of(class) } else { 0 }
  })
}

fn Classes.landmarks(self) -> Marks { @marks(tally => tally.has_landmarks()) }

fn Classes.is_landmark(self, id: StepId) -> Bool { @tallies[@of_step[id]].has_landmarks() }

// For each class, whether it may have gained or lost a route. Insertions never take a route away,
// so if a class has as many in both plans, then so does each of its old members.
fn Classes.rerouted(self, steps: Steps) -> List<Bool> {
  var routes_through = steps.filled(1), gained = List.filled(@tallies.size, 0)
  var rerouted = List.filled(@tallies.size, false)
  for id: StepId, step in steps.all {
    routes = min(step.callers.sum(caller => routes_through[caller]), too_many_routes)

    // A step's first route isn't counted, since every inserted step has one.
    if routes <= 1 { continue }
    class = @of_step[id]
    gained[class] += if step.side == :after { routes - 1 } else { 1 - routes }
    if routes == too_many_routes { rerouted[class] = true }
    if not @tallies[class].has_landmarks() { routes_through[id] = routes }
  }

  List.filled_by(@tallies.size, class => rerouted[class] or gained[class] != 0)
}

// The steps to part from their callers. Only landmarks are, since parting an inserted step from its
// callers would cut off its inputs in just one of the plans.
fn Classes.detached(self, steps: Steps, rerouted: [Bool]) -> StepSet {
  steps.set_where(id => rerouted[@of_step[id]] and @is_landmark(id))
}

fn Classes.split(self, steps: Steps, surroundings: fn(StepId) -> Fingerprint) -> Classes {
  Classes.by(steps, id => {
    class = @of_step[id]
    (class, if @tallies[class].is_open() { surroundings(id) } else { 0 })
  })
}

fn Classes.split_by_below(self, steps: Steps, marks: Marks) -> Classes {
  below = marks_below(steps, marks, @detached(steps, @rerouted(steps)))
  @split(steps, id => below[id])
}

fn Classes.split_by_above(self, steps: Steps) -> Classes {
  rerouted = @rerouted(steps)
  above = marks_above(steps, @landmarks(), @detached(steps, rerouted))
  @split(steps, id => if rerouted[@of_step[id]] { 0 } else { above[id] })
}

pub data Shapes {
  classes: PerStep<Size>,
  detached: StepSet,   // The tops of the branches that may have gained or lost a reference.
  relied_on: StepSet,  // The steps that were landmarks when a class was split.
}

// `tables` is from `table_marks`.
pub fn classify(steps: Steps, tables: Marks) -> Shapes {
  // Tables go first, since they stay the same through most changes of plan.
  var classes = Classes.by(steps, id => steps.all[id].label()).split_by_below(steps, tables)
  var relied_on = StepSet {}
  loop {
    by_below = classes.split_by_below(steps, classes.landmarks())
    by_both = by_below.split_by_above(steps)
    if by_both.tallies.size == classes.tallies.size { break }
    for id: StepId, _ in steps.all {
      if classes.is_landmark(id) or by_below.is_landmark(id) { relied_on.add(id) }
    }

    classes = by_both
  }

  // A step that was set aside is detached too, since a change in its references says no more about
  // its callers than a landmark's does.
  rerouted = classes.rerouted(steps)
  detached = steps.set_where(id => {
    class = classes.of_step[id]
    rerouted[class] and classes.tallies[class].is_balanced()
  })

  Shapes { classes: classes.of_step, detached, relied_on }
}

// Marks each step with its table, if both plans read that table equally often.
pub fn table_marks(steps: Steps) -> Marks {
  var marks = Classes.by(steps, id => steps.all[id].table).marks(tally => tally.is_balanced())
  for id: StepId, step in steps.all {
    if not step.has_table() { marks[id] = 0 }
  }

  marks
}
