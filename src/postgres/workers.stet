// Scales the work below a Gather to the time that was waited for it, since workers run at once.
import ../nanos { Total, per_microsecond }
import ../operator { Loops, Operator }
import ./listing { Listing }

// Returns the operator at this position, with its total scaled by each Gather that it ran for.
pub fn scaled_operator(listing: Listing, at: Size) -> Operator {
  // Its loops, and all else that its line says, stay as the file has them.
  claim result == Operator { ..listing.entries[at].operator, scaled: result.scaled }

  var operator = listing.entries[at].operator
  for (gather, input) in listing.gathers_above(at) {
    gather_loops = listing.entries[gather].operator.loops
    input_loops = listing.entries[input].operator.loops
    if input_loops > gather_loops {
      operator.scaled = scale(operator.total(), gather_loops, input_loops)
    }
  }

  operator
}

fn scale(total: Total, gather_loops: Loops, input_loops: Loops) -> Total {
  require gather_loops < input_loops

  // It's the nearest whole microsecond to the exact share, and a half goes up.
  claim result % 1_000 == 0
  claim (result - 500) * input_loops <= total * gather_loops < (result + 500) * input_loops

  // Workers are never blamed for more than the time that they took between them, but for rounding.
  claim result <= total + 500

  microseconds = total.mul_div(gather_loops, i128(input_loops) * per_microsecond, :half_up)
    else panic("the share is less than the whole")
  microseconds * per_microsecond
}

expect scale(10_001_000, 1, 2) == 5_001_000 and scale(10_000_999, 1, 2) == 5_000_000
expect scale(1_000, 1, 3) == 0 and scale(1_000, 2, 3) == 1_000 and scale(7_000, 0, 1) == 0
