// Sends what's pending, for a flush, for a restore or ahead of a change.
part of regcache

// What a call leaves pending while it sends the rest: the value that a slot is part of, if that
// can't wait, or every ordered register.
type Spared = nothing | value(Size) | ordered

// Sends the pending changes, and leaves the cache awake. If that fails, it sleeps on if it slept.
fn Cache.restore(edit self, link: Link) fails BusFailed {
  claim if succeeds { @is_in_step() and @is_locked_up() and not @is_repairing }
  claim if succeeds { @has_nothing_to_drop() }
  claim @is_asleep == (old @is_asleep and fails)
  claim @only_sent_settings_since(old self)
  claim @sent_only_the_wanted_since(old self)
  claim if link.transfer_cost == 0 { @spared_the_settled_since(old self) }

  was_asleep = replace(edit @is_asleep, false)
  {
    @send_pending(link)
    @wire.lock_all()
  } catch failure {
    if was_asleep { @resume_sleep() }
    fail failure
  }
}

fn Cache.send_pending(edit self, link: Link, except: Spared = :nothing) fails BusFailed {
  proved require not @is_asleep
  proved require if except is :value(at) { at < @on_chip.size and not @layout.slots[at].can_wait() }
  claim if fails { @wire.survives_power_cut() }
  claim before Bus.read(_, _) { not old @is_asleep }
  claim before Bus.write(_, _) { not old @is_asleep }
  claim @only_sent_settings_since(old self)
  claim @sent_only_the_wanted_since(old self)
  claim if succeeds { @is_settled(except) and @has_nothing_to_drop() }
  claim if except is :ordered and succeeds {
    old @is_repairing or not @is_repairing
  } else {
    @is_repairing == (old @is_repairing and fails)
  }

  claim @spared_since(old self, except)
  claim if link.transfer_cost == 0 { @spared_the_settled_since(old self) }

  @prune_pending()
  if @pending.is_empty() {
    @is_repairing = false
    @keep_changes()
    return
  }

  @pending.sort()
  prove every at in @pending.members { @layout.slots[at].value.has_settings }
  planned = @plan_pending(link)
  prove every at in @pending.members { (old @on_chip)[at] != @wanted[at] }
  prove every at in 0..@on_chip.size {
    if @is_value_pending(at) { (old self).is_value_unsettled(at) }
  } by {
    prove every part in @pending.members {
      if @layout.has_part(part, at) { (old self).is_value_unsettled(at) }
    } by {
      prove (old @on_chip)[part] != (old @wanted)[part] and (old @layout).has_part(part, at)
    }
  }

  prove every burst in planned {
    @layout.can_burst(burst.start, burst.end) and @layout.slots[burst.start].value.has_settings
  }

  prove if link.transfer_cost == 0 {
    every burst in planned {
      every at in burst.start..burst.end { (old self).is_value_unsettled(at) }
    }
  }

  for done, burst in planned {
    invariant @spared_since(old self, except)
    invariant @sent_only_the_wanted_since(old self)
    invariant if link.transfer_cost == 0 { @spared_the_settled_since(old self) }
    invariant every at in 0..@on_chip.size {
      @on_chip[at] == @wanted[at] or @is_spared(at, except) or is_covered(at, planned[done..])
    }

    prove if link.transfer_cost == 0 {
      every at in burst.start..burst.end { (old self).is_value_unsettled(at) }
    }

    is_left = match except {
      :nothing => false
      :value(at) => burst.has(at)
      :ordered => @layout.slots[burst.start].register.is_ordered
    }

    prove every at in burst.start..burst.end { @is_spared(at, except) == is_left } by {
      layout.is_sent_alone(@layout, burst, if except is :value(its) { some(its) } else { none })
    }

    if is_left { continue }
    spec before = @cells()
    @send_burst(burst)
    prove every at in 0..@on_chip.size { burst.has(at) or @cells()[at].writes == before[at].writes }
  }

  @keep_changes()
  @prune_pending()

  // A repair goes on while it still owes the ordered registers.
  if except is not :ordered or @pending.is_empty() { @is_repairing = false }
}

// Only claims use the rest.

spec fn Cache.is_settled(self, except: Spared) -> Bool {
  every at in 0..@on_chip.size { @on_chip[at] == @wanted[at] or @is_spared(at, except) }
}

spec fn Cache.is_spared(self, at: Int, spared: Spared) -> Bool {
  require 0 <= at < @on_chip.size

  match spared {
    :nothing => false
    :value(its) => @layout.has_part(its, at)
    :ordered => @layout.slots[at].register.is_ordered
  }
}

spec fn Cache.is_value_unsettled(self, at: Int) -> Bool {
  opaque

  any part in 0..@on_chip.size {
    @layout.has_part(part, at) and @on_chip[part] != @wanted[part]
  }
}

spec fn Cache.spared_since(self, earlier: Cache, spared: Spared) -> Bool {
  @on_chip.size == earlier.on_chip.size and every at in 0..@on_chip.size {
    not @is_spared(at, spared) or @cells()[at].writes == earlier.cells()[at].writes
  }
}

spec fn Cache.spared_the_settled_since(self, earlier: Cache) -> Bool {
  @on_chip.size == earlier.on_chip.size and every at in 0..@on_chip.size {
    earlier.is_value_unsettled(at) or @cells()[at].writes == earlier.cells()[at].writes
  }
}
