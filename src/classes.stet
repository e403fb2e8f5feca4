// Sorts the operators of both plans into classes, by shape alone, so that each can only correspond
// to one in its own class.
//
// It starts with a class for each name and table, and splits them by the *landmarks* that are below
// and above each operator. A landmark is a member of a class that's the same size in both plans. An
// inserted step makes its class larger on one side, so it's never a landmark. So neither an
// insertion nor a swap can put an operator in a different class from its old self.
import ./steps { Fingerprint, Step, fingerprint_of, marks_above, marks_below }

// How many members a class has in each plan.
type Tally { before: Size = 0, after: Size = 0 }

fn Tally.is_balanced(self) -> Bool { @before == @after }

// A class that's a pair already is left alone, or an edit elsewhere in the plan could part it.
fn Tally.is_open(self) -> Bool { @before > 0 and @after > 0 and @before + @after > 2 }

// `of_step` has each step's class, which is a position in `tallies`.
type Classes { of_step: List<Size> = [], tallies: List<Tally> = [] }

// Puts steps in the same class if they have the same key.
fn Classes.by<K: Key + Copy + Owned>(steps: [Step], key: fn(Size) -> K) -> Classes {
  var classes = Classes {}, numbers = Map<K, Size>()
  for at, step in steps {
    class = numbers.get_or_insert(key(at), classes.tallies.size)
    if class == classes.tallies.size { classes.tallies.push(Tally {}) }
    match step.side {
      :before => classes.tallies[class].before += 1
      :after => classes.tallies[class].after += 1
    }

    classes.of_step.push(class)
  }

  classes
}

fn Classes.landmarks(self) -> List<Fingerprint> {
  @of_step.map(class => if @tallies[class].is_balanced() { fingerprint_of(class) } else { 0 })
}

fn Classes.split(self, steps: [Step], surroundings: [Fingerprint]) -> Classes {
  Classes.by(steps, at => {
    class = @of_step[at]
    (class, if @tallies[class].is_open() { surroundings[at] } else { 0 })
  })
}

// Returns each step's class. `tables` is from `tables_below`.
pub fn classify(steps: [Step], tables: [Fingerprint]) -> List<Size> {
  // Tables go first, since they stay the same through most changes of plan.
  var classes = Classes.by(steps, at => steps[at].operator.title()).split(steps, tables)
  loop {
    count = classes.tallies.size
    classes = classes.split(steps, marks_below(steps, classes.landmarks()))
    classes = classes.split(steps, marks_above(steps, classes.landmarks()))
    if classes.tallies.size == count { return classes.of_step }
  }
}

// For each step, the tables that are read below it, of those that both plans read equally often.
pub fn tables_below(steps: [Step]) -> List<Fingerprint> {
  var marks = Classes.by(steps, at => steps[at].operator.table).landmarks()
  for at, step in steps {
    if step.operator.table is none { marks[at] = 0 }
  }

  marks_below(steps, marks)
}
