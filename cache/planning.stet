// Plans the bursts that send what's pending. core/bursts.stet finds the cheapest ones.
part of regcache

// Returns the bursts for the pending slots, in the order in which to send them.
fn Cache.plan_pending(self, link: Link) -> List<Span> {
  proved require is_rising(@pending.members)
  proved require every at in @pending.members { @on_chip[at] != @wanted[at] }
  claim every at in @pending.members { is_covered(at, result) }
  claim every burst in result { @suits(burst, link) and @can_send(burst) }
  claim if link.transfer_cost == 0 {
    every at in 0..@on_chip.size { not is_covered(at, result) or @is_value_unsettled(at) }
  }

  var planned = List<Span>(), values = List<Span>(), from = 0
  while from < @pending.members.size {
    end = @gather_run(from, edit values)
    spec earlier = planned
    bursts.plan(values, link, edit planned)
    prove every burst in planned { earlier.has(burst) or @suits(burst, link) } by {
      planned_burst_suits(self, values, burst, link)
    }

    from = end
  }

  if planned.size > 1 { planned.sort_by(burst => @turn_of(burst)) }
  proof pending_values_are_unsettled(self)
  planned
}

// Lists the values of the pending slots from `from` until they leave its run, and returns where
// that is. A value is listed whole, however little of it has changed.
fn Cache.gather_run(self, from: Size, edit values: List<Span>) -> Size {
  require from < @pending.members.size
  proved require is_rising(@pending.members)
  claim from < result <= @pending.members.size
  claim are_in_order(values) and @are_pending_in_one_run(values)
  claim every i in from..result { is_covered(@pending.members[i], values) }

  values.clear()
  run = @layout.slots[@layout.span(@pending.members[from]).start].run
  for end in from..@pending.members.size {
    invariant every value in values {
      @is_pending_value(value) and @layout.slots[value.start].run == run
    }

    invariant if end == from {
      values.is_empty()
    } else {
      values.size > 0 and @layout.is_span_of(values[values.size - 1], @pending.members[end - 1])
    }

    value = @layout.span(@pending.members[end])
    if @layout.slots[value.start].run != run { return end }
    prove if end > from {
      values[values.size - 1] == value or values[values.size - 1].end <= value.start
    } by {
      layout.values_are_in_order(@layout, @pending.members[end - 1], @pending.members[end])
    }

    if values.last() != value { values.push(value) }
  }

  @pending.members.size
}

// Starting with the bank that's already selected saves selecting it again. Otherwise bursts keep
// the order of their slots.
fn Cache.turn_of(self, burst: Span) -> Int {
  first = @layout.slots[burst.start]
  if first.can_wait() and first.group is none and @wire.can_see(first.register) { 0 } else { 1 }
}

// Only claims use the rest.

spec fn Cache.is_value_pending(self, at: Int) -> Bool {
  any part in @pending.members { @layout.has_part(part, at) }
}

// It keeps to the link's limit, starts and ends with pending values, and bridges nothing if
// transfers are free.
spec fn Cache.suits(self, burst: Span, link: Link) -> Bool {
  @layout.can_burst(burst.start, burst.end)
    and burst.end - burst.start <= link.max_burst
    and @is_value_pending(burst.start)
    and @is_value_pending(burst.end - 1)
    and (link.transfer_cost > 0 or every at in burst.start..burst.end { @is_value_pending(at) })
}

spec fn Cache.is_pending_value(self, value: Span) -> Bool {
  any at in @pending.members { @layout.is_span_of(value, at) }
}

spec fn Cache.are_pending_in_one_run(self, values: [Span]) -> Bool {
  every value in values {
    @is_pending_value(value)
      and @layout.slots[value.start].run == @layout.slots[values[0].start].run
  }
}

proof fn planned_burst_suits(cache: Cache, values: [Span], burst: Span, link: Link) {
  require cache.are_pending_in_one_run(values)
  claim if burst.suits(values, link) { cache.suits(burst, link) }

  spec checked = cache.layout
  prove every value in values {
    value.start < value.end <= checked.slots.size
      and checked.start_of(value.start) == value.start
      and checked.start_of(value.end - 1) == value.start
      and checked.end_of(value.end - 1) == value.end
      and every at in value.start..value.end { cache.is_value_pending(at) }
  }

  if burst.suits(values, link) { layout.runs_can_burst(checked, burst.start, burst.end) }
}

proof fn pending_values_are_unsettled(cache: Cache) {
  require every at in cache.pending.members { cache.on_chip[at] != cache.wanted[at] }
  claim every at in 0..cache.on_chip.size {
    if cache.is_value_pending(at) {
      cache.is_value_unsettled(at) and cache.layout.slots[at].value.has_settings
    }
  }
}
