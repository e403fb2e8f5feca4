// Makes up plans whose own times and identities are known, to test the rest against. It works up
// from own times to totals, which is the reverse of the program.
import random { Rng }

// There are few of these, so that many operators look alike.
const names: List<Text> = ["Sort", "Join", "Filter"]
const scans: List<Text> = ["Scan on a", "Scan on a", "Scan on b", "Result"]

// Own times are multiples of this many nanoseconds, so that every share of them is exact.
const time_unit = 1_024_000
const max_subplans = 3

// A silent input is a reference that doesn't give its loops, if it's to a subplan.
type Input { id: Int, loops: Int, is_silent: Bool = false }

// An operator's id is its position in `operators`, which no edit changes. `subplan` is the number
// in the name that it's referred to by, if it's shared.
pub data Made { title: Text, loops: Int, own: Int, subplan: Int, inputs: List<Input> = [] }
pub data Model { operators: List<Made> = [], top: Int = 0 }

pub fn Model.random(edit rng: Rng) -> Model {
  var model = Model.random_tree(edit rng)
  for _ in 0..rng.below(max_subplans + 1) { model.share_a_branch(edit rng) }
  model
}

// A plan with no subplans.
pub fn Model.random_tree(edit rng: Rng) -> Model {
  var model = Model {}
  _ = model.add(edit rng, names, 1)
  for _ in 0..rng.below(12) {
    parent = rng.below(model.operators.size)
    loops = 1 + rng.below(2)
    id = model.add(edit rng, if rng.below(2) == 0 { names } else { scans }, loops)
    model.operators[parent].inputs.push(Input { id, loops })
  }

  model
}

fn Model.add(edit self, edit rng: Rng, titles: [Text], loops: Int) -> Int {
  title = titles[rng.below(titles.size)]
  @operators.push(Made { title, loops, own: random_time(edit rng), subplan: @operators.size })
  @operators.size - 1
}

fn random_time(edit rng: Rng) -> Int { rng.below(5) * time_unit }

// Moves one of a branch's loops to a second caller. A lower id keeps that from making a cycle.
pub fn Model.share_a_branch(edit self, edit rng: Rng) {
  edit inputs = @operators[rng.below(@operators.size)].inputs
  at = inputs.find_where(input => input.loops > 0) else return
  inputs[at].loops -= 1
  id = inputs[at].id
  @operators[rng.below(id)].inputs.push(Input { id, loops: 1 })
}

// Puts a new operator above the top, above any input or at the top of a subplan. It may be a join
// with a new scan, or with any branch that has run already.
pub fn Model.insert_step(edit self, edit rng: Rng) {
  parent = rng.below(@operators.size)
  id = @add(edit rng, names, 1)
  if @is_shared(parent) and rng.below(2) == 0 {
    @insert_in_subplan(id, parent)
  } else if @operators[parent].inputs.is_empty() {
    @operators[id].inputs.push(Input { id: @top, loops: 1 })
    @top = id
  } else {
    at = rng.below(@operators[parent].inputs.size)
    below = replace(edit @operators[parent].inputs[at], Input { id, loops: 1 })
    @operators[id].inputs.push(below)
  }

  if rng.below(4) == 0 {
    scan = @add(edit rng, scans, 1)
    @operators[id].inputs.push(Input { id: scan, loops: 1 })
  }

  other = rng.below(@operators.size)
  if (@is_shared(other) or rng.below(4) == 0) and not @reaches(other, id) {
    @operators[id].inputs.push(Input { id: other, loops: 0 })
  }
}

fn Model.insert_in_subplan(edit self, id: Int, old_top: Int) {
  for edit made in @operators {
    for edit input in made.inputs {
      if input.id == old_top { input.id = id }
    }
  }

  loops = @operators[old_top].loops
  @operators[id].loops = loops
  @operators[id].inputs.push(Input { id: old_top, loops })
}

// Gives an operator one more input: a scan of this table, or any branch that has run already.
pub fn Model.add_input(edit self, edit rng: Rng, parent: Int, table: Str) {
  other = rng.below(@operators.size)
  input = if rng.below(2) == 0 and not @reaches(other, parent) {
    Input { id: other, loops: 0 }
  } else {
    Input { id: @add(edit rng, ["Scan on {table}"], 1), loops: 1 }
  }

  @operators[parent].inputs.push(input)
}

// The tables that an operator and all below it read.
pub fn Model.tables(self, id: Int) -> Set<Text> {
  var tables = Set<Text>()
  if @operators[id].title.cut_text(" on ").1 is some(table) { tables.add(table) }
  for input in @operators[id].inputs { tables.add_all(@tables(input.id)) }
  tables
}

pub fn Model.table(self, id: Int) -> Text? {
  @operators[id].title.cut_text(" on ").1.map(table => Text(table))
}

// The tables that are read below an operator. An index or a subquery isn't one.
pub fn Model.real_tables_below(self, id: Int) -> Set<Text> {
  readers = @ids().filter(other => {
    name = @operators[other].title.cut_text(" on ").0
    other != id and @reaches(id, other) and name != "Bitmap Index Scan" and name != "Subquery Scan"
  })

  Set.of(readers.filter_map(other => @table(other)))
}

pub fn Model.ids(self) -> List<Int> { List.filled_by(@operators.size, id => Int(id)) }

pub fn Model.reaches(self, from: Int, to: Int) -> Bool {
  from == to or @operators[from].inputs.any(input => @reaches(input.id, to))
}

pub fn Model.reaches_avoiding(self, from: Int, to: Int, avoided: [Int]) -> Bool {
  from == to or @operators[from].inputs.any(input => {
    not avoided.has(input.id) and @reaches_avoiding(input.id, to, avoided)
  })
}

pub fn Model.is_input(self, id: Int, caller: Int) -> Bool {
  @operators[caller].inputs.any(input => input.id == id)
}

pub fn Model.swap_inputs(edit self, edit rng: Rng) {
  for edit made in @operators { rng.shuffle(edit made.inputs) }
}

// Two operators trade their names and tables, so each looks as if it had moved.
pub fn Model.trade_titles(edit self, edit rng: Rng) {
  (one, other) = (rng.below(@operators.size), rng.below(@operators.size))
  (@operators[one].title, @operators[other].title) =
    (copy @operators[other].title, copy @operators[one].title)
}

// An operator gets one of these names, and keeps any table.
pub fn Model.change_method(edit self, edit rng: Rng, methods: [Text]) {
  id = rng.below(@operators.size)
  method = methods[rng.below(methods.size)]
  @operators[id].title = if @table(id) is some(table) { "{method} on {table}" } else { method }
}

// A subplan may get a name that's new, or one that another had.
pub fn Model.rename_subplans(edit self, edit rng: Rng) {
  var numbers = List.filled_by(@operators.size, id => Int(id))
  rng.shuffle(edit numbers)
  for id, number in numbers { @operators[id].subplan = number }
}

pub fn Model.leave_out_loops(edit self, edit rng: Rng) {
  for edit made in @operators {
    for edit input in made.inputs { input.is_silent = rng.below(4) > 0 }
  }
}

// Whether this operator and another both leave out the loops of one subplan, and some are left.
pub fn Model.has_open_share(self, id: Int) -> Bool {
  @operators[id].inputs.any(mine => {
    silent = @operators.map(made => made.inputs.filter(it => it.id == mine.id and it.is_silent))
    mine.is_silent
      and silent.count(inputs => not inputs.is_empty()) > 1
      and silent.any(inputs => inputs.any(input => input.loops * @per_loop(input.id) > 0))
  })
}

pub fn Model.change_times(edit self, edit rng: Rng) {
  for edit made in @operators { made.own = random_time(edit rng) }
}

fn Model.per_loop(self, id: Int) -> Int {
  made = @operators[id]
  (made.own + made.inputs.sum(input => input.loops * @per_loop(input.id))) / made.loops
}

// The top operator has one, as a branch that's written in place does.
pub fn Model.references(self, id: Int) -> Int {
  Int(id == @top) + @operators.sum(made => made.inputs.count(input => input.id == id))
}

fn Model.is_shared(self, id: Int) -> Bool { @references(id) > 1 }

// A plan's text, and the id of the operator on each line that has one.
pub data Written { lines: List<Text> = [], ids: Map<Int, Int> = Map() }

pub fn Written.text(self) -> Text { @lines.join("\n") }

pub fn Model.write(self) -> Written {
  var written = Written {}
  @write_branch(edit written, @top, "")
  for id in 0..@operators.size {
    if not @is_shared(id) { continue }
    written.lines.push("@s{@operators[id].subplan}:")
    @write_branch(edit written, id, "  ")
  }

  written
}

fn Model.write_branch(self, edit written: Written, id: Int, indent: Str) {
  made = @operators[id]
  written.lines.push("{indent}{made.title} loops={made.loops} time={@per_loop(id)}e-6")
  written.ids[written.lines.size] = id
  for input in made.inputs {
    if @is_shared(input.id) {
      loops = if input.is_silent { "" } else { " loops={input.loops}" }
      written.lines.push("{indent}  @s{@operators[input.id].subplan}{loops}")
    } else {
      @write_branch(edit written, input.id, "{indent}  ")
    }
  }
}

// A later plan that's an edit of the first, or that has nothing to do with it.
pub fn two_plans(edit rng: Rng) -> (Model, Model) {
  var before = Model.random(edit rng)
  var after = if rng.below(2) == 0 { Model.random(edit rng) } else { copy before }
  for _ in 0..rng.below(3) { after.insert_step(edit rng) }
  after.swap_inputs(edit rng)
  after.change_times(edit rng)
  if rng.below(2) == 0 { before.leave_out_loops(edit rng) }
  if rng.below(2) == 0 { after.leave_out_loops(edit rng) }
  (before, after)
}
