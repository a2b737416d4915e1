// Chooses the cheapest bursts that cover some registers.

// What the bus charges, in any one unit, such as clock cycles or microseconds. The defaults are the
// bytes of an I2C write to 8-bit registers.
pub data Link {
  transfer_cost: u32 = 2,
  register_cost: u32 = 1,
  // The most registers in one transfer. It's 1 for a chip that doesn't step through its addresses.
  max_burst: BurstSize = Int.max_value(),
}

pub type BurstSize = Int where it >= 1

// The positions from `start` up to but not including `end`.
pub data Burst { start: Size, end: Size }

// The cheapest way to cover the positions from one of them on. Of two plans that cost the same, the
// one that writes fewer registers is better.
data Plan { cost: i128, written: Int, first_burst_last: Size }

// Adds the cheapest bursts that cover the positions, which are in rising order. Any position
// between two of them may be bridged.
pub fn plan(positions: [Size], link: Link, edit bursts: List<Burst>) {
  proved require is_rising(positions)
  claim adds_cover(old bursts, bursts, positions, link)

  var from = 0
  for at in 1..positions.size + 1 {
    invariant 0 <= from < at and (at <= positions.size or from == positions.size)

    // The positions before `from` have their bursts, and the rest up to `at` are one cluster.
    invariant adds_cover(old bursts, bursts, positions[..from], link)

    if at < positions.size and link.is_worth_bridging(positions[at] - positions[at - 1] - 1) {
      continue
    }

    cluster = positions[from..at]

    spec earlier = bursts
    whole = Burst { start: cluster[0], end: cluster[cluster.size - 1] + 1 }
    if whole.end - whole.start <= link.max_burst {
      bursts.push(whole)
    } else {
      split(cluster, link, edit bursts)
    }

    proof covers_join(old bursts, earlier, bursts, positions[..at], from, link)
    from = at
  }
}

fn Link.is_worth_bridging(self, gap: Int) -> Bool {
  gap == 0 or i128(gap) * @register_cost < @transfer_cost
}

// Covers a cluster that's too long for one burst. Filling each burst in turn can cost more than
// cutting at a gap, so this works back from the end, and finds the best plan from each position.
fn split(positions: [Size], link: Link, edit bursts: List<Burst>) {
  proved require is_rising(positions)
  proved require if link.transfer_cost == 0 { has_no_gap(positions) }
  claim adds_cover(old bursts, bursts, positions, link)

  var plans = List.filled(positions.size + 1, Plan { cost: 0, written: 0, first_burst_last: 0 })

  // The places where a burst from `first` could end, with the furthest and best at the front. Which
  // of two is better doesn't depend on `first`, so one that's beaten by a nearer one is dropped.
  var ends = Deque<Size>()
  for first in reverse 0..positions.size {
    invariant every last in ends { first <= last < positions.size }
    invariant every i in first..positions.size {
      last = plans[i].first_burst_last
      i <= last < positions.size and positions[last] - positions[i] < link.max_burst
    }

    alone = plan_for(positions, plans, link, first, first)
    while ends.last() is some(last) and alone.beats(plan_for(positions, plans, link, first, last)) {
      _ = ends.pop_back()
    }

    ends.push_back(first)
    while positions[ends[0]] - positions[first] >= link.max_burst { _ = ends.pop_front() }
    plans[first] = plan_for(positions, plans, link, first, ends[0])
  }

  var next = 0
  while next < positions.size {
    last = plans[next].first_burst_last
    bursts.push(Burst { start: positions[next], end: positions[last] + 1 })
    next = last + 1
  }
}

// Returns the best plan that begins with a burst from one position to another.
fn plan_for(positions: [Size], plans: [Plan], link: Link, first: Size, last: Size) -> Plan {
  size = positions[last] - positions[first] + 1
  rest = plans[last + 1]
  Plan {
    cost: rest.cost + link.transfer_cost + i128(size) * link.register_cost,
    written: rest.written + size,
    first_burst_last: last,
  }
}

fn Plan.beats(self, other: Plan) -> Bool { (@cost, @written) < (other.cost, other.written) }

// Only claims use the rest.

pub spec fn is_rising(positions: [Size]) -> Bool {
  every j in 0..positions.size {
    every i in 0..j { positions[i] <= positions[j] }
  }
}

pub spec fn is_covered(position: Int, bursts: [Burst]) -> Bool {
  any burst in bursts { burst.start <= position < burst.end }
}

// Whether `now` has the earlier bursts and covers the positions, and each new burst suits them.
pub spec fn adds_cover(earlier: [Burst], now: [Burst], positions: [Size], link: Link) -> Bool {
  (every burst in earlier { now.has(burst) })
    and (every position in positions { is_covered(position, now) })
    and (every burst in now { earlier.has(burst) or burst.suits(positions, link) })
}

// It keeps to the link's limit, starts and ends at positions, and bridges nothing if transfers are
// free.
pub spec fn Burst.suits(self, positions: [Size], link: Link) -> Bool {
  1 <= @end - @start <= link.max_burst
    and is_among(@start, positions)
    and is_among(@end - 1, positions)
    and (link.transfer_cost > 0 or every at in @start..@end { is_among(at, positions) })
}

pub spec fn is_among(at: Int, positions: [Size]) -> Bool {
  any position in positions { position == at }
}

spec fn has_no_gap(positions: [Size]) -> Bool {
  positions.is_empty()
    or every at in positions[0]..positions[positions.size - 1] + 1 { is_among(at, positions) }
}

proof fn covers_join(a: [Burst], b: [Burst], c: [Burst], positions: [Size], cut: Int, link: Link) {
  require 0 <= cut <= positions.size
  require adds_cover(a, b, positions[..cut], link) and adds_cover(b, c, positions[cut..], link)
  claim adds_cover(a, c, positions, link)
}
