// Chooses among operators that only their times tell apart.
import ../nanos { Nanos }
import ../pairing { Side }
import ./steps { Pair, StepId }

pub data Candidate { side: Side, id: StepId, own: Nanos }

// Makes pairs until one side has run out. Those that are left over are no nearer in time than those
// that were chosen, so they're likely to be the ones that were inserted.
// Equal times are paired first. The rest are paired in order, since times tend to drift together.
pub fn closest_pairs(take candidates: List<Candidate>) -> List<Pair> {
  candidates.sort_by(candidate => candidate.own)
  gaps = nearest_gaps(candidates)
  var equal = List<Candidate>(), near = List<Candidate>()
  for at, found in gaps {
    gap = found else continue
    if gap == 0 { equal.push(candidates[at]) } else { near.push(candidates[at]) }
  }

  pairs_in_order(equal) + pairs_in_order(near)
}

// Takes the nearest two from different sides, again and again. Returns the gap at which each
// candidate was taken, or none if it's left over.
fn nearest_gaps(sorted: [Candidate]) -> List<Nanos?> {
  var gaps = List<Nanos?>.filled(sorted.size, none), offers = Heap<Offer>()
  for high in 1..sorted.size { offer(edit offers, sorted, high - 1, high) }

  // The nearest two are always neighbors among those that are left, which these lists link.
  var lower = List.filled_by(sorted.size, at => at - 1)
  var higher = List.filled_by(sorted.size, at => at + 1)
  while offers.pop(is_nearer) is some((gap, low, high)) {
    if gaps[low] is not none or gaps[high] is not none { continue }
    (gaps[low], gaps[high]) = (gap, gap)
    (below, above) = (lower[low], higher[high])
    if below >= 0 { higher[below] = above }
    if above < sorted.size { lower[above] = below }
    if below >= 0 and above < sorted.size { offer(edit offers, sorted, below, above) }
  }

  gaps
}

// The gap between two neighbors' times, and their positions in order of time.
type Offer = (Nanos, Int, Int)

fn is_nearer(a: Offer, b: Offer) -> Bool { a < b }

fn offer(edit offers: Heap<Offer>, sorted: [Candidate], low: Int, high: Int) {
  if sorted[low].side == sorted[high].side { return }
  offers.push((sorted[high].own - sorted[low].own, low, high), is_nearer)
}

fn pairs_in_order(chosen: [Candidate]) -> List<Pair> {
  before = chosen.filter(candidate => candidate.side == :before)
  after = chosen.filter(candidate => candidate.side == :after)
  List.filled_by(before.size, at => (before[at].id, after[at].id))
}
