// Moves surpluses along links to the places that are short. It's a maximum flow, by pushing and
// relabeling. The one in lib/graph only takes 32-bit amounts, which is about four seconds.
import ./nanos { Nanos }

pub data Link { from: Size, to: Size, capacity: Nanos }

// `carried` has an amount for each link. `can_unload` says, for each place, whether more could
// still be moved from there to one that's short. No such place has any surplus left.
pub data Transport { carried: List<Nanos>, can_unload: List<Bool> }

// A link as one of its ends sees it. What a link has carried can be sent back.
type Exit { link: Size, to: Size, is_forward: Bool }

type Network { surplus: List<Nanos>, exits: List<List<Exit>>, links: [Link], carried: List<Nanos> }

// A place is short if its surplus is below zero.
pub fn transport(take surplus: List<Nanos>, links: [Link]) -> Transport {
  var exits = List.filled(surplus.size, List<Exit>())
  for at, link in links {
    exits[link.from].push(Exit { link: at, to: link.to, is_forward: true })
    exits[link.to].push(Exit { link: at, to: link.from, is_forward: false })
  }

  var network = Network { surplus, exits, links, carried: List.filled(links.size, i128(0)) }
  loop {
    heights = network.distances_to_shortage()
    if not network.run_downhill(heights) {
      return Transport { carried: network.carried, can_unload: heights.map(it => it != no_way) }
    }
  }
}

// How much more can go along a link, or back along it.
fn Network.spare(self, link: Size, is_forward: Bool) -> Nanos {
  if is_forward { @links[link].capacity - @carried[link] } else { @carried[link] }
}

const no_way = Int.max_value()

fn Network.distances_to_shortage(self) -> List<Int> {
  var distances = List.filled(@surplus.size, no_way), queue = Deque<Size>()
  for place, amount in @surplus {
    if amount >= 0 { continue }
    distances[place] = 0
    queue.push_back(place)
  }

  while queue.pop_front() is some(place) {
    for exit in @exits[place] {
      if distances[exit.to] != no_way or @spare(exit.link, not exit.is_forward) == 0 { continue }
      distances[exit.to] = distances[place] + 1
      queue.push_back(exit.to)
    }
  }

  distances
}

// Pushes each surplus to lower places, from the highest down, so that those on one path merge.
// Returns false if there was none to push.
fn Network.run_downhill(edit self, take heights: List<Int>) -> Bool {
  var waiting = Heap<(Int, Size)>(), was_raised = List.filled(heights.size, false)
  for place, height in heights {
    if @surplus[place] > 0 and height != no_way { waiting.push((height, place), is_higher) }
  }

  if waiting.is_empty() { return false }

  // A place with many exits may fill up many times, so it remembers how many it has used up.
  var used = List.filled(heights.size, 0)
  while waiting.pop(is_higher) is some((height, place)) {
    while @surplus[place] > 0 and used[place] < @exits[place].size {
      exit = @exits[place][used[place]]
      if heights[exit.to] >= height or @spare(exit.link, exit.is_forward) == 0 {
        used[place] += 1
        continue
      }

      had_none = @surplus[exit.to] <= 0
      @push(place, exit)
      if had_none and @surplus[exit.to] > 0 { waiting.push((heights[exit.to], exit.to), is_higher) }
    }

    // Raising lets a surplus fill a row of shortages in one round. Doing it only once keeps one
    // that's trapped from going back and forth.
    if @surplus[place] == 0 or was_raised[place] { continue }
    open = @exits[place].filter(exit => @spare(exit.link, exit.is_forward) > 0)
    if open.map(exit => heights[exit.to]).min() is some(lowest) and lowest != no_way {
      (heights[place], was_raised[place], used[place]) = (lowest + 1, true, 0)
      waiting.push((heights[place], place), is_higher)
    }
  }

  true
}

fn is_higher(a: (Int, Size), b: (Int, Size)) -> Bool { a > b }

fn Network.push(edit self, place: Size, exit: Exit) {
  amount = min(@surplus[place], @spare(exit.link, exit.is_forward))
  @carried[exit.link] += if exit.is_forward { amount } else { -amount }
  @surplus[place] -= amount
  @surplus[exit.to] += amount
}
