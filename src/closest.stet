// Chooses among operators that only their times tell apart.
import ./nanos { Nanos }
import ./pairing { Side }

pub data Candidate { side: Side, position: Size, own: Nanos }

// Returns (before, after) positions, until one side has run out. Equal times are paired first, and
// then the nearest ones, to within a factor of two. So an operator that was inserted among others
// of its kind is the one that's left over.
pub fn closest_pairs(take candidates: List<Candidate>) -> List<(Size, Size)> {
  var pairs = List<(Size, Size)>()
  candidates.sort_by(candidate => candidate.own)

  // Doubling the gap takes few rounds, where taking just the smallest could take one for each pair.
  while smallest_gap(candidates) is some(gap) {
    candidates = pair_neighbors(candidates, 2 * gap, edit pairs)
  }

  pairs
}

fn smallest_gap(sorted: [Candidate]) -> Nanos? {
  var smallest: Nanos? = none
  for at in 1..sorted.size {
    if sorted[at - 1].side == sorted[at].side { continue }
    gap = sorted[at].own - sorted[at - 1].own
    smallest = min(gap, smallest else gap)
  }

  smallest
}

// Returns the candidates that are still unpaired.
fn pair_neighbors(
  sorted: [Candidate],
  max_gap: Nanos,
  edit pairs: List<(Size, Size)>,
) -> List<Candidate> {
  var waiting = List<Candidate>()
  for next in sorted {
    if waiting.last() is some(last) and last.side != next.side and next.own - last.own <= max_gap {
      (before, after) = if last.side == :before { (last, next) } else { (next, last) }
      pairs.push((before.position, after.position))
      waiting.truncate(waiting.size - 1)
    } else {
      waiting.push(next)
    }
  }

  waiting
}
