// A driver's own claims may use these former names of terms in cache/rules.stet. Ours don't.
part of regcache

pub spec fn Cache.is_tidy_since(self, earlier: Cache) -> Bool {
  @flushed_if_bus_used_since(earlier)
}

pub spec fn Cache.only_sent_settings_since(self, earlier: Cache) -> Bool {
  @disturbed_nothing_since(earlier)
}

pub spec fn Cache.recorded_since(
  self,
  earlier: Cache,
  register: Register,
  mask: u32,
  value: u32,
) -> Bool {
  @stored_change_since(earlier, :to_register(register, mask, value))
}

pub spec fn Cache.recorded_number_since(
  self,
  earlier: Cache,
  wide: Wide,
  mask: u64,
  number: u64,
) -> Bool {
  @stored_change_since(earlier, :to_wide(wide, mask, number))
}

pub spec fn Cache.sent_only_as_asked_since(
  self,
  earlier: Cache,
  register: Register,
  mask: u32,
  value: u32,
) -> Bool {
  @sent_only_the_wanted_or_asked_since(earlier, :to_register(register, mask, value))
}

pub spec fn Cache.sent_only_the_number_since(
  self,
  earlier: Cache,
  wide: Wide,
  mask: u64,
  number: u64,
) -> Bool {
  @sent_only_the_wanted_or_asked_since(earlier, :to_wide(wide, mask, number))
}
