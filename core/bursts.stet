// Chooses the cheapest bursts that cover some registers.

// What the bus charges, in any one unit, such as clock cycles or microseconds. The defaults are the
// bytes of an I2C write to 8-bit registers.
pub data Link {
  transfer_cost: u32 = 2,
  register_cost: u32 = 1,
  // The most registers in one transfer. It's 1 for a chip that doesn't step through its addresses.
  max_burst: BurstSize = Int.max_value(),
}

pub type BurstSize = Int where it >= 1

// The positions from `start` up to but not including `end`.
pub data Burst { start: Size, end: Size }

// The cheapest way to cover the positions from one of them on. Of two plans that cost the same, the
// one that writes fewer registers is better.
data Plan { cost: i128, written: Int, first_burst_last: Size }

// Adds the cheapest bursts that cover the positions, which are in rising order. Any position
// between two of them may be bridged.
pub fn plan(positions: [Size], link: Link, edit bursts: List<Burst>) {
  var from = 0
  for at in 1..=positions.size {
    if at < positions.size and link.is_worth_bridging(positions[at] - positions[at - 1] - 1) {
      continue
    }

    cluster = positions[from..at]
    whole = Burst { start: cluster[0], end: cluster[cluster.size - 1] + 1 }
    if whole.end - whole.start <= link.max_burst {
      bursts.push(whole)
    } else {
      split(cluster, link, edit bursts)
    }

    from = at
  }
}

fn Link.is_worth_bridging(self, gap: Int) -> Bool {
  gap == 0 or i128(gap) * @register_cost < @transfer_cost
}

// Covers a cluster that's too long for one burst. Filling each burst in turn can cost more than
// cutting at a gap, so this works back from the end, and finds the best plan from each position.
fn split(positions: [Size], link: Link, edit bursts: List<Burst>) {
  var plans = List.filled(positions.size + 1, Plan { cost: 0, written: 0, first_burst_last: 0 })

  // The places where a burst from `first` could end, with the furthest and best at the front. Which
  // of two is better doesn't depend on `first`, so one that's beaten by a nearer one is dropped.
  var ends = Deque<Size>()
  for first in reverse 0..positions.size {
    alone = plan_for(positions, plans, link, first, first)
    while ends.last() is some(last) and alone.beats(plan_for(positions, plans, link, first, last)) {
      _ = ends.pop_back()
    }

    ends.push_back(first)
    while positions[ends[0]] - positions[first] >= link.max_burst { _ = ends.pop_front() }
    plans[first] = plan_for(positions, plans, link, first, ends[0])
  }

  var next = 0
  while next < positions.size {
    last = plans[next].first_burst_last
    bursts.push(Burst { start: positions[next], end: positions[last] + 1 })
    next = last + 1
  }
}

// Returns the best plan that begins with a burst from one position to another.
fn plan_for(positions: [Size], plans: [Plan], link: Link, first: Size, last: Size) -> Plan {
  size = positions[last] - positions[first] + 1
  rest = plans[last + 1]
  Plan {
    cost: rest.cost + link.transfer_cost + i128(size) * link.register_cost,
    written: rest.written + size,
    first_burst_last: last,
  }
}

fn Plan.beats(self, other: Plan) -> Bool { (@cost, @written) < (other.cost, other.written) }
