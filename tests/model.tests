// Runs the cache beside the plain driver, on invented chips, with events, sleeps and bus faults.
//
// This file drives both chips. reference.tests says what a call should answer, ledger.tests keeps
// the books, and checks.tests has a check for each rule.
import random
import ../bus { Bus }
import ../regcache {
  BusFailed, Cache, EntriesFailed, Entry, Link, OutOfRange, ReadFailed, Refusal, Register,
}
import ../simulator { Simulator, Transfer }
import ./calls { Call, size_of }
import ./checks
import ./invented { as_written, word_of }
import ./ledger { Ledger }
import ./plain { Driver }
import ./reference { Reference }
import ./steps { Action, Outcome, Request, Step }

type Bench {
  cache: Cache,
  simulator: Simulator,
  link: Link,
  // The bank that the cache last asked for, or none if it hasn't since the chip powered up.
  bank: u16? = none,
  reference: Reference,
  ledger: Ledger,
}

fn Bench.new(seed: Int, is_wide: Bool) -> Bench {
  var rng = random.new(seed)
  var chip = invented.chip(edit rng)
  link = Link { transfer_cost: u32(rng.below(6)), max_burst: 1 + rng.below(7) }
  wide_values = if is_wide { invented.wide_values(edit chip, link.max_burst, edit rng) } else { [] }
  plain = Driver { chip, wide_values, simulator: Simulator(chip) }
  described = invented.shortened(chip, edit rng)
  cache = Cache.with_wide_values(described, wide_values, link)
  Bench {
    cache,
    simulator: Simulator(described),
    link,
    ledger: Ledger(plain),
    reference: Reference { plain },
  }
}

fn Bench.run(edit self, step: Step) {
  request = Request(step, @reference.plain)
  @run_hardware(request, fault_after: step.pick % 12)
  call = @run_both(request)
  checks.expect_every_rule(call, @ledger, @simulator, @link)
  expect @cache.is_asleep == call.is_asleep

  @ledger.record(call)
  if call.finished_flush() { expect @ledger.held_back.is_empty() }
}

// Does what the step has the chip or the bus do by itself.
fn Bench.run_hardware(edit self, request: Request, fault_after: Size) {
  match request.action {
    :hardware if request.field.access is not :setting => {
      @simulator.poke(request.field, request.value)
      @reference.plain.simulator.poke(request.field, request.value)
    }
    :fault => @simulator.fail_after(fault_after)
    :sleep => @simulator.cycle_power()
    :power_cut if @reference.is_asleep => {
      @simulator.cycle_power()
      @reference.plain.cycle_power()
    }
    else => {}
  }

  if @reference.is_asleep { @bank = none }
}

// Makes the call on both chips. If the cache's fails, the plain driver's is taken back.
fn Bench.run_both(edit self, request: Request) -> Call {
  before = copy @reference
  expected = @reference.run(request, @simulator, @ledger.held_back)
  expected_effects = @reference.plain.simulator.take_effects()
  _ = @reference.plain.simulator.take_transfers()
  after = copy @reference.plain

  outcome = @run_cache(request)
  if outcome is :bus_failed(_) {
    @reference = before
    @reference.copy_hardware_state(@simulator)
  }

  transfers = @simulator.take_transfers()
  reached = transfers.map(transfer => @follow(transfer))
  Call {
    request,
    before: before.plain,
    after,
    expected,
    expected_effects,
    was_asleep: before.is_asleep,
    is_asleep: @reference.is_asleep,
    outcome,
    effects: @simulator.take_effects(),
    transfers,
    reached,
  }
}

fn Bench.run_cache(edit self, request: Request) -> Outcome {
  field = as_written(request.field)
  entries = request.listed.map(register => {
    if @reference.plain.wide_of(register) is some(wide) {
      Entry.wide(wide)
    } else {
      Entry.register(register)
    }
  })

  width = @reference.plain.chip.width
  with Bus = edit @simulator {
    {
      if request.wide_field is some(part) {
        match request.action {
          :get => return :answered([@cache.get_wide(part)])
          :read => return :answered([@cache.read_wide(part.value)])
          :set => @cache.set_wide(part, request.number_for(part))
          else => @cache.write_wide(part.value, request.number_for(part))
        }

        return :answered([])
      }

      match request.action {
        :get => return :answered([@cache.get(field)])
        :read => return :answered([@cache.read(field.register)])
        :read_many if @reference.plain.wide_values != [] =>
          return :answered(@cache.read_entries(entries))
        :read_many => return :answered(@cache.read_many(request.listed).map(word => u64(word)))
        :read_direct => return :answered([@cache.read_direct(field.register)])
        :write_direct => @cache.write_direct(field.register, word_of(width, request.value))
        :set => @cache.set(field, word_of(field.width, request.value))
        :clear => @cache.clear(field)
        :write => @cache.write(field.register, word_of(width, request.value))
        :flush => @cache.flush()
        :drop => @cache.drop_changes()
        :sleep => @cache.sleep()
        :wake => @cache.wake()
        :rewrite => @cache.rewrite_all()
        :hardware | :fault | :power_cut => {}
      }
    } catch failure {
      return match failure {
        Refusal(refusal) => :refused(refusal)
        BusFailed(_) => :bus_failed([])
        ReadFailed(partial) => :bus_failed(partial.values.map(word => u64(word)))
        EntriesFailed(partial) => :bus_failed(partial.values)
        OutOfRange(_) => panic("a number that fits was refused")
      }
    }
  }

  :answered([])
}

// Notes any bank that the transfer selects, and returns the described registers that it went to.
fn Bench.follow(edit self, transfer: Transfer) -> List<Register> {
  (:read(address, _) | :write(address, _)) = transfer
  if transfer is :write(_, words) and address == invented.first_control { @bank = u16(words[0]) }
  if address >= invented.first_control { return [] }
  List.filled_by(size_of(transfer), i => @register_at(address + i))
}

fn Bench.register_at(self, address: Int) -> Register {
  bank = @bank else @reference.plain.chip.bank_selector?.default
  @reference.plain.chip.registers.first_where(register => {
    register.address == address and (register.bank is none or register.bank == bank)
  }) else panic("a transfer went to an address that wasn't described")
}

// A fault may still be waiting, so this tries twice.
fn Bench.finish(edit self) {
  for _ in 0..2 {
    for action in [Action.wake, :flush] { @run(Step { action, pick: 0, value: 0 }) }
  }

  checks.expect_same_chips(@simulator, @reference.plain)
}

test "the cache agrees with a plain driver" (seed: Int, steps: List<Step>) {
  var bench = Bench(seed, is_wide: each(false, true))
  for step in steps { bench.run(step) }
  bench.finish()
}

// Generated lists are short and evenly mixed. These runs are long, and lean one way or another.
type Mix = large_flushes | broken_restores | retries | broken_reads | drops | direct_calls

table weight_of(mix: Mix, action: Action) -> F64 {
  :large_flushes   | :set                          => 30.0
  :large_flushes   | :sleep                        => 1.0
  :large_flushes   | :rewrite                      => 0.5
  :broken_restores | :fault or :power_cut or :wake => 15.0
  :retries         | :fault                        => 30.0
  :broken_reads    | :fault or :read_many          => 30.0
  :drops           | :set or :fault                => 30.0
  :drops           | :drop or :sleep               => 10.0
  :direct_calls    | :fault or :write_direct       => 30.0
  :direct_calls    | :set or :read_direct or :drop => 10.0
  _                | :write                        => 15.0
  _                | :hardware or :clear           => 10.0
  _                | :wake                         => 8.0
  _                | _                             => 3.0
}

// How many of the steps are moved to an ordered register.
table ordered_share(mix: Mix) -> F64 {
  :retries      => 0.7
  :direct_calls => 0.4
  else          => 0.0
}

fn Bench.ordered_picks(self) -> List<u8> {
  picks = List.filled_by(@reference.plain.chip.fields.size, at => u8(at))
  picks.filter(pick => @reference.plain.chip.fields[pick].register.is_ordered)
}

test "the cache agrees with a plain driver over long runs" {
  set_time_limit(120s)
  (mix, is_wide) = (each(Mix.all), each(false, true))
  weights = Action.all.map(action => weight_of(mix, action))
  for seed in 0..60 {
    var bench = Bench(seed, is_wide), rng = random.stream(seed, 1)
    ordered = bench.ordered_picks()
    for _ in 0..300 {
      action = Action.all[rng.weighted(weights) else panic("the weights are positive")]
      var step = Step { action, pick: u8.wrap(rng.next()), value: u32.wrap(rng.next()) }
      if action is not :fault and ordered.size > 0 and rng.chance(ordered_share(mix)) {
        step.pick = ordered[rng.below(ordered.size)]
      }

      bench.run(step)
    }

    bench.finish()
  }
}
