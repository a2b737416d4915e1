fn planned_values(values: [Span], link: Link) -> List<(Int, Int)> {
  var bursts = List<Span>()
  plan(values, link, edit bursts)
  bursts.map(burst => (Int(burst.start), Int(burst.end)))
}

fn singles(positions: [Size]) -> List<Span> { positions.map(at => Span { start: at, end: at + 1 }) }

fn planned(positions: [Size], link: Link) -> List<(Int, Int)> {
  planned_values(singles(positions), link)
}

test "a gap is bridged only if that's cheaper" {
  expect planned([], Link {}) == []
  expect planned([0, 1, 3], Link {}) == [(0, 4)]
  expect planned([0, 3], Link {}) == [(0, 1), (3, 4)]
  expect planned([0, 3], Link { transfer_cost: 3 }) == [(0, 4)]
}

test "a long run is cut where that saves a bridge" {
  expect planned([0, 2, 3, 4], Link { max_burst: 4 }) == [(0, 1), (2, 5)]
}

test "neighbors are combined even if transfers are free" {
  expect planned([0, 1, 2], Link { transfer_cost: 0, max_burst: 2 }) == [(0, 2), (2, 3)]
}

test "a burst stops short of a value that it would cut" {
  values = [Span { start: 0, end: 1 }, Span { start: 1, end: 3 }, Span { start: 3, end: 4 }]
  expect planned_values(values, Link { max_burst: 2 }) == [(0, 1), (1, 3), (3, 4)]
}

// The plain version tries every size of first burst. It returns the cost and the registers written.
fn cheapest(values: [Span], link: Link) -> (Int, Int) {
  var best = List.filled(values.size + 1, (0, 0))
  for first in reverse 0..values.size {
    best[first] = (Int.max_value(), 0)
    for last in first..values.size {
      size = values[last].end - values[first].start
      (cost, written) = best[last + 1]
      choice = (cost + link.transfer_cost + size * link.register_cost, written + size)
      if size <= link.max_burst and choice < best[first] { best[first] = choice }
    }
  }

  best[0]
}

fn expect_cheapest(values: [Span], link: Link) {
  bursts = planned_values(values, link)
  for value in values {
    expect bursts.count(((start, end)) => start < value.end and value.start < end) == 1
    expect bursts.any(((start, end)) => start <= value.start and value.end <= end)
  }

  for (start, end) in bursts {
    expect 1 <= end - start <= link.max_burst
    expect values.any(value => value.start == start) and values.any(value => value.end == end)
  }

  written = bursts.sum(((start, end)) => end - start)
  cost = bursts.size * link.transfer_cost + written * link.register_cost
  expect (cost, written) == cheapest(values, link)
}

test "every choice from ten registers gets the cheapest plan" {
  link = Link {
    transfer_cost: each(0, 2, 5),
    register_cost: each(0, 1, 2),
    max_burst: each(1, 3, 4, 10),
  }

  for chosen in 0..1 << 10 {
    var positions = List<Size>()
    for at in 0..10 {
      if (chosen >> at) & 1 == 1 { positions.push(at) }
    }

    expect_cheapest(singles(positions), link)
  }
}

test "a generated choice gets the cheapest plan" (steps: List<u8>, link: Link, limit: u8) {
  var positions = List<Size>()
  for step in steps { positions.push((positions.last() else 0) + 1 + step % 5) }
  expect_cheapest(singles(positions), link)
  expect_cheapest(singles(positions), Link { ..link, max_burst: 1 + limit % 16 })
}

test "generated wide values get the cheapest plan" (steps: List<u8>, cost: u8, limit: u8) {
  link = Link { transfer_cost: cost % 8, register_cost: cost / 8 % 3, max_burst: 1 + limit % 12 }
  var values = List<Span>()
  for step in steps {
    start = (values.last()?.end else 0) + step % 4
    values.push(Span { start, end: start + 1 + step / 4 % min(link.max_burst, 4) })
  }

  expect_cheapest(values, link)
}
