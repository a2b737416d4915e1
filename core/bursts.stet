// Chooses the cheapest bursts that cover some values, each of one register or more.

// What the bus charges, in any one unit, such as clock cycles or microseconds. The defaults are the
// bytes of an I2C write to 8-bit registers.
pub data Link {
  transfer_cost: u32 = 2,
  register_cost: u32 = 1,
  // The most registers in one transfer. It's 1 for a chip that doesn't step through its addresses.
  max_burst: BurstSize = Int.max_value(),
}

pub type BurstSize = Int where it >= 1

// The positions from `start` up to but not including `end`.
pub data Span { start: Size, end: Size }

pub fn Span.size(self) -> Int { @end - @start }

pub fn Span.has(self, at: Int) -> Bool { @start <= at < @end }

// The cheapest way to cover the values from one of them on. Of two plans that cost the same, the
// one that writes fewer registers is better.
data Plan { cost: i128, written: Int, first_burst_last: Size }

// Adds the cheapest bursts that cover the values and cut none of them. They're in rising order, and
// each fits in a burst. Any gap between two of them may be bridged.
pub fn plan(values: [Span], link: Link, edit bursts: List<Span>) {
  proved require are_in_order(values)
  claim adds_cover(old bursts, bursts, values, link)

  var from = 0
  for at in 1..values.size + 1 {
    // The values before `from` have their bursts, and the rest up to `at` are one cluster.
    invariant adds_cover(old bursts, bursts, values[..from], link)

    if at < values.size and link.is_worth_bridging(values[at].start - values[at - 1].end) {
      continue
    }

    cluster = values[from..at]

    spec earlier = bursts
    whole = Span { start: cluster[0].start, end: cluster[cluster.size - 1].end }
    if whole.size() <= link.max_burst {
      bursts.push(whole)
    } else {
      split(cluster, link, edit bursts)
    }

    proof covers_join(old bursts, earlier, bursts, values[..at], from, link)
    from = at
  }
}

fn Link.is_worth_bridging(self, gap: Int) -> Bool {
  gap == 0 or i128(gap) * @register_cost < @transfer_cost
}

// Covers a cluster that's too long for one burst. Filling each burst in turn can cost more than
// cutting at a gap, so this works back from the end, and finds the best plan from each value.
fn split(values: [Span], link: Link, edit bursts: List<Span>) {
  proved require are_in_order(values)
  proved require if link.transfer_cost == 0 { has_no_gap(values) }
  claim adds_cover(old bursts, bursts, values, link)

  var plans = List.filled(values.size + 1, Plan { cost: 0, written: 0, first_burst_last: 0 })

  // The places where a burst from `first` could end, with the furthest and best at the front. Which
  // of two is better doesn't depend on `first`, so one that's beaten by a nearer one is dropped.
  var ends = Deque<Size>()
  for first in reverse 0..values.size {
    invariant every last in ends { first <= last < values.size }
    invariant every i in first..values.size {
      last = plans[i].first_burst_last
      i <= last < values.size and values[last].end - values[i].start <= link.max_burst
    }

    alone = plan_for(values, plans, link, first, first)
    while ends.last() is some(last) and alone.beats(plan_for(values, plans, link, first, last)) {
      _ = ends.pop_back()
    }

    ends.push_back(first)
    while values[ends[0]].end - values[first].start > link.max_burst { _ = ends.pop_front() }
    plans[first] = plan_for(values, plans, link, first, ends[0])
  }

  var next = 0
  while next < values.size {
    last = plans[next].first_burst_last
    bursts.push(Span { start: values[next].start, end: values[last].end })
    next = last + 1
  }
}

// Returns the best plan that begins with a burst from one value to another.
fn plan_for(values: [Span], plans: [Plan], link: Link, first: Size, last: Size) -> Plan {
  size = values[last].end - values[first].start
  rest = plans[last + 1]
  Plan {
    cost: rest.cost + link.transfer_cost + i128(size) * link.register_cost,
    written: rest.written + size,
    first_burst_last: last,
  }
}

fn Plan.beats(self, other: Plan) -> Bool { (@cost, @written) < (other.cost, other.written) }

// Only claims use the rest.

pub spec fn is_rising(positions: [Size]) -> Bool {
  every j in 0..positions.size {
    every i in 0..j { positions[i] <= positions[j] }
  }
}

pub spec fn are_in_order(values: [Span]) -> Bool {
  every j in 0..values.size {
    values[j].start < values[j].end and every i in 0..j { values[i].end <= values[j].start }
  }
}

pub spec fn is_covered(position: Int, spans: [Span]) -> Bool {
  any span in spans { span.start <= position < span.end }
}

pub spec fn Span.is_in_one_of(self, spans: [Span]) -> Bool {
  any span in spans { span.start <= @start and @end <= span.end }
}

// Whether `now` has the earlier bursts and covers the values, and each new burst suits them.
pub spec fn adds_cover(earlier: [Span], now: [Span], values: [Span], link: Link) -> Bool {
  (every burst in earlier { now.has(burst) })
    and (every value in values { value.is_in_one_of(now) })
    and (every burst in now { earlier.has(burst) or burst.suits(values, link) })
}

// It keeps to the link's limit, starts and ends where values do, and bridges nothing if transfers
// are free.
pub spec fn Span.suits(self, values: [Span], link: Link) -> Bool {
  1 <= @end - @start <= link.max_burst
    and (any value in values { value.start == @start })
    and (any value in values { value.end == @end })
    and (link.transfer_cost > 0 or every at in @start..@end { is_covered(at, values) })
}

spec fn has_no_gap(values: [Span]) -> Bool {
  values.is_empty()
    or every at in values[0].start..values[values.size - 1].end { is_covered(at, values) }
}

proof fn covers_join(a: [Span], b: [Span], c: [Span], values: [Span], cut: Int, link: Link) {
  require 0 <= cut <= values.size
  require adds_cover(a, b, values[..cut], link) and adds_cover(b, c, values[cut..], link)
  claim adds_cover(a, c, values, link)
}
