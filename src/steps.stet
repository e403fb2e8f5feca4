// The operators of both plans in one list, which is how the matcher sees them.
import ./nanos { Nanos }
import ./operator { Operator }
import ./pairing { Side }
import ./plan { Plan }

pub data Step {
  side: Side,
  position: Size,  // This is in its own plan.
  operator: Operator,
  own: Nanos,
}

pub fn steps_of(before: Plan, after: Plan) -> List<Step> {
  var steps = List<Step>()
  add_steps(edit steps, before, :before)
  add_steps(edit steps, after, :after)
  steps
}

fn add_steps(edit steps: List<Step>, plan: Plan, side: Side) {
  for position, node in plan.nodes {
    steps.push(Step { side, position, operator: node.operator, own: plan.own[position] })
  }
}
