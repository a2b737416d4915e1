// Times the cache on a chip of 65,536 registers, over a bus that takes no time.
import random
import regcache { Cache, Chip, Link, Register }
import regcache/bus { Bus }

const size = 1 << 16
const rounds = 100

type Memory { words: List<u32> }

Memory is Bus {
  fn read(edit self, address: u32, edit values: [u32]) -> Bus.read {
    values.copy_from(@words[address..address + values.size])
    :done
  }

  fn write(edit self, address: u32, values: [u32]) -> Bus.write {
    @words[address..address + values.size].copy_from(values)
    :done
  }
}

fn report(what: Str, start: MonotonicTime, count: Int) {
  micros = (Clock.monotonic() - start).micros()
  Console.print("{what}: {(F64(micros) * 1000.0 / F64(count)).to_fixed(0)} ns")
}

fn main() {
  registers = List.filled_by(size, address => Register { address: u32(address) })
  var rng = random.new(1), memory = Memory { words: List.filled(size, u32(0)) }
  chosen = rng.sample(registers, size / 2)

  var start = Clock.monotonic()
  var cache = Cache(Chip { registers }, Link { transfer_cost: 4, max_burst: 32 })
  report("describing, per register", start, size)

  with Bus = edit memory {
    start = Clock.monotonic()
    for round in 1..=rounds {
      for register in chosen { cache.write(register, u32(round)) }
      cache.flush()
    }

    report("half the chip in random order and a flush, per write", start, rounds * chosen.size)

    start = Clock.monotonic()
    for round in 1..=rounds {
      for register in chosen {
        cache.write(register, u32(round))
        cache.flush()
      }
    }

    report("one write and a flush", start, rounds * chosen.size)

    start = Clock.monotonic()
    for _ in 0..rounds {
      for register in chosen {
        cache.write(register, 0)
        cache.drop_changes()
      }
    }

    report("one write and a drop", start, rounds * chosen.size)

    // The whole chip is pending, which shouldn't slow a direct call.
    for register in registers { cache.write(register, 0xff) }
    start = Clock.monotonic()
    for _ in 0..rounds {
      for register in chosen { cache.write_direct(register, cache.read_direct(register)) }
    }

    report("a direct read and a direct write", start, rounds * chosen.size)
    cache.drop_changes()

    start = Clock.monotonic()
    var total = 0
    for _ in 0..rounds {
      for register in registers { total += cache.read(register) }
    }

    report("a cached read", start, rounds * size)
    if total != rounds * rounds * chosen.size { panic("the cache gave wrong answers") }

    start = Clock.monotonic()
    for _ in 0..rounds {
      cache.sleep()
      cache.wake()
    }

    report("a sleep and a wake, per register", start, rounds * size)
  }

  if memory.words.count(word => word == rounds) != chosen.size { panic("the chip is wrong") }
}
