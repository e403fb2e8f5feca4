// Pairs the operators of two plans, in four stages. Each rests on those before it:
//
// 1. classes.stet sorts the steps into classes, by the plans' shapes alone.
// 2. guesses.stet pairs the steps that are alone in their class, and then guesses at the rest.
// 3. doubts.stet marks the pairs whose inputs or places have changed, which takes all of the pairs.
//    A step that's in doubt mustn't tell others apart. If it did in stage 1, it's *set aside*, and
//    the three stages run again.
// 4. last_rules.stet applies the neighbor rule and the disjoint-tables rule. They come last because
//    stage 3 only compares certain pairs, so a pair that they doubted would stop casting doubt.
import ./matching/classes { Shapes, classify, table_marks }
import ./matching/doubts { add_doubts }
import ./matching/draft { Draft }
import ./matching/guesses { make_pairs }
import ./matching/last_rules { apply_last_rules }
import ./matching/marks { Marks }
import ./matching/steps { StepId, Steps }
import ./pairing { Pairing }
import ./plan { Plan }

pub fn match_plans(before: Plan, after: Plan) -> Pairing {
  var matcher = Matcher(Steps(before, after))
  matcher.choose_partners()
  apply_last_rules(edit matcher.draft, matcher.steps)
  matcher.draft.finish(matcher.steps)
}

// `shapes` and `draft` are from the latest try.
type Matcher { steps: Steps, tables: Marks, shapes: Shapes, draft: Draft }

// Makes the first try, with no step set aside.
fn Matcher.new(take steps: Steps) -> Matcher {
  tables = table_marks(steps)
  shapes = classify(steps, tables)
  draft = draft_from(steps, tables, shapes)
  Matcher { steps, tables, shapes, draft }
}

// Stages 2 and 3.
fn draft_from(steps: Steps, tables: Marks, shapes: Shapes) -> Draft {
  var draft = make_pairs(steps, tables, shapes)
  add_doubts(edit draft, steps, shapes.detached)
  draft
}

// Leaves a draft that has its final partners, and none of stage 4's doubts.
fn Matcher.choose_partners(edit self) {
  @retry_while_misled()
  if @shapes.relied_on.is_empty() { return }

  // Stage 4's doubts are slighter, so a step that has only those is set aside just when that
  // changes a partner. The way to find out is to apply its rules on trial, and pair again. A new
  // draft starts without their doubts, so they're applied for good to whichever draft is kept.
  before_trial = copy @draft
  apply_last_rules(edit @draft, @steps)
  @retry_while_misled()
  if @draft.partners == before_trial.partners { @draft = before_trial }
}

// Runs stages 1 to 3 again, until the classes rest on no step that's in doubt.
fn Matcher.retry_while_misled(edit self) {
  while @set_aside_changed_steps() {
    earlier = replace(edit @shapes, classify(@steps, @tables))
    if @shapes.classes == earlier.classes { return }
    @draft = draft_from(@steps, @tables, @shapes)
  }
}

// Returns whether the classes relied on any of them. They never rely on a step that was set aside
// already, so the tries come to an end.
fn Matcher.set_aside_changed_steps(edit self) -> Bool {
  var was_misled = false
  for id: StepId, edit step in @steps.all {
    if not @draft.has_changed(id) { continue }
    step.is_set_aside = true
    if @shapes.relied_on.has(id) { was_misled = true }
  }

  was_misled
}
