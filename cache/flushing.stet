// Sends what's pending, for a flush, for a restore or ahead of a change.
part of regcache

// What a call leaves pending while it sends the rest: the value that a slot is part of, if that
// can't wait, or every ordered register.
type Spared = nothing | value(Size) | ordered

// Sends the pending changes, and leaves the cache awake. If that fails, it sleeps on if it slept.
fn Cache.restore(edit self, link: Link) fails BusFailed {
  claim if succeeds { @is_in_step() and @has_no_loose_ends() }
  claim @is_asleep == (old @is_asleep and fails)
  claim @disturbed_nothing_since(old self)
  claim @sent_only_the_wanted_since(old self)
  claim if link.transfer_cost == 0 { @spared_the_settled_since(old self) }

  was_asleep = replace(edit @is_asleep, false)
  {
    @send_pending(link)
    @wire.lock_all()
  } catch failure {
    if was_asleep { @resume_sleep() }
    fail failure
  }
}

// Gives every slot that isn't spared its wanted settings. After that there's nothing to drop.
fn Cache.send_pending(edit self, link: Link, except: Spared = :nothing) fails BusFailed {
  proved require not @is_asleep and @can_spare(except)
  claim if fails { @wire.survives_power_cut() }
  claim before Bus.read(_, _) { not old @is_asleep }
  claim before Bus.write(_, _) { not old @is_asleep }
  claim @disturbed_nothing_since(old self)
  claim @sent_only_the_wanted_since(old self)
  claim if succeeds { @is_settled(except) and @has_nothing_to_drop() }
  claim @is_repairing == (old @is_repairing and (fails or not @is_settled(:nothing)))
  claim @spared_since(old self, except)
  claim if link.transfer_cost == 0 { @spared_the_settled_since(old self) }

  @prune_pending()
  if not @pending.is_empty() {
    @pending.sort()
    @send_bursts(@plan_pending(link), except)
    @prune_pending()
  }

  @keep_changes()

  // A repair is over once nothing is owed, even to a slot that was spared.
  if @pending.is_empty() { @is_repairing = false }
}

// Sends the planned bursts in their order, apart from those that are spared.
fn Cache.send_bursts(edit self, planned: [Span], except: Spared) fails BusFailed {
  proved require not @is_asleep and @can_spare(except)
  proved require every burst in planned { @can_send(burst) }
  proved require every at in 0..@on_chip.size {
    @on_chip[at] == @wanted[at] or is_covered(at, planned)
  }

  claim if fails { @wire.survives_power_cut() }
  claim before Bus.read(_, _) { not old @is_asleep }
  claim before Bus.write(_, _) { not old @is_asleep }
  claim @disturbed_nothing_since(old self)
  claim @sent_only_the_wanted_since(old self)
  claim if succeeds { @is_settled(except) }
  claim @is_repairing == old @is_repairing
  claim @spared_since(old self, except) and @wrote_only_in(old self, planned)

  for done, burst in planned {
    invariant @spared_since(old self, except) and @wrote_only_in(old self, planned)
    invariant @sent_only_the_wanted_since(old self)
    invariant every at in 0..@on_chip.size {
      @on_chip[at] == @wanted[at] or @is_spared(at, except) or is_covered(at, planned[done..])
    }

    if @is_burst_spared(burst, except) { continue }
    spec before = @cells()
    @send_burst(burst)
    prove every at in 0..@on_chip.size { burst.has(at) or @cells()[at].writes == before[at].writes }
  }
}

fn Cache.is_burst_spared(self, burst: Span, spared: Spared) -> Bool {
  proved require @can_send(burst) and @can_spare(spared)
  claim every at in burst.start..burst.end { @is_spared(at, spared) == result }

  // What can be spared is sent alone, so a burst is spared whole or not at all.
  proof layout.is_sent_alone(@layout, burst, if spared is :value(at) { some(at) } else { none })
  match spared {
    :nothing => false
    :value(at) => burst.has(at)
    :ordered => @layout.slots[burst.start].register.is_ordered
  }
}

// Only claims use the rest.

spec fn Cache.is_settled(self, except: Spared) -> Bool {
  every at in 0..@on_chip.size { @on_chip[at] == @wanted[at] or @is_spared(at, except) }
}

spec fn Cache.can_spare(self, spared: Spared) -> Bool {
  spared is not :value(at) or (at < @on_chip.size and not @layout.slots[at].can_wait())
}

spec fn Cache.is_spared(self, at: Int, spared: Spared) -> Bool {
  require 0 <= at < @on_chip.size

  match spared {
    :nothing => false
    :value(its) => @layout.has_part(its, at)
    :ordered => @layout.slots[at].register.is_ordered
  }
}

spec fn Cache.is_value_unsettled(self, at: Int) -> Bool {
  opaque

  any part in 0..@on_chip.size {
    @layout.has_part(part, at) and @on_chip[part] != @wanted[part]
  }
}

spec fn Cache.spared_since(self, earlier: Cache, spared: Spared) -> Bool {
  @on_chip.size == earlier.on_chip.size and every at in 0..@on_chip.size {
    not @is_spared(at, spared) or @cells()[at].writes == earlier.cells()[at].writes
  }
}

spec fn Cache.wrote_only_in(self, earlier: Cache, planned: [Span]) -> Bool {
  @on_chip.size == earlier.on_chip.size and every at in 0..@on_chip.size {
    is_covered(at, planned) or @cells()[at].writes == earlier.cells()[at].writes
  }
}

spec fn Cache.spared_the_settled_since(self, earlier: Cache) -> Bool {
  @on_chip.size == earlier.on_chip.size and every at in 0..@on_chip.size {
    earlier.is_value_unsettled(at) or @cells()[at].writes == earlier.cells()[at].writes
  }
}
