fn planned(positions: [Size], link: Link) -> List<(Int, Int)> {
  var bursts = List<Burst>()
  plan(positions, link, edit bursts)
  bursts.map(burst => (Int(burst.start), Int(burst.end)))
}

test "a gap is bridged only if that's cheaper" {
  expect planned([], Link {}) == []
  expect planned([0, 1, 3], Link {}) == [(0, 4)]
  expect planned([0, 3], Link {}) == [(0, 1), (3, 4)]
  expect planned([0, 3], Link { transfer_cost: 3 }) == [(0, 4)]
}

test "a long run is cut where that saves a bridge" {
  expect planned([0, 2, 3, 4], Link { max_burst: 4 }) == [(0, 1), (2, 5)]
}

test "neighbors are combined even if transfers are free" {
  expect planned([0, 1, 2], Link { transfer_cost: 0, max_burst: 2 }) == [(0, 2), (2, 3)]
}

// The plain version tries every size of first burst. It returns the cost and the registers written.
fn cheapest(positions: [Size], link: Link) -> (Int, Int) {
  var best = List.filled(positions.size + 1, (0, 0))
  for first in reverse 0..positions.size {
    best[first] = (Int.max_value(), 0)
    for last in first..positions.size {
      size = positions[last] - positions[first] + 1
      (cost, written) = best[last + 1]
      choice = (cost + link.transfer_cost + size * link.register_cost, written + size)
      if size <= link.max_burst and choice < best[first] { best[first] = choice }
    }
  }

  best[0]
}

fn expect_cheapest(positions: [Size], link: Link) {
  bursts = planned(positions, link)
  for at in positions {
    expect bursts.count(((start, end)) => start <= at < end) == 1
  }

  expect bursts.all(((start, end)) => 1 <= end - start <= link.max_burst)
  expect bursts.all(((start, end)) => positions.has(start) and positions.has(end - 1))

  written = bursts.sum(((start, end)) => end - start)
  cost = bursts.size * link.transfer_cost + written * link.register_cost
  expect (cost, written) == cheapest(positions, link)
}

test "every choice from ten registers gets the cheapest plan" {
  link = Link {
    transfer_cost: each(0, 2, 5),
    register_cost: each(0, 1, 2),
    max_burst: each(1, 3, 4, 10),
  }

  for chosen in 0..1 << 10 {
    var positions = List<Size>()
    for at in 0..10 {
      if (chosen >> at) & 1 == 1 { positions.push(at) }
    }

    expect_cheapest(positions, link)
  }
}

test "a generated choice gets the cheapest plan" (steps: List<u8>, link: Link, limit: u8) {
  var positions = List<Size>()
  for step in steps { positions.push((positions.last() else 0) + 1 + step % 5) }
  expect_cheapest(positions, link)
  expect_cheapest(positions, Link { ..link, max_burst: 1 + limit % 16 })
}
