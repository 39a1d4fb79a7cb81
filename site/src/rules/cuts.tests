fn history(entries: [(Day, Price)]) -> List<Asking> {
  entries.map(((day, price)) => Asking { day, price })
}

// For each price after the first, what would have been enough if it's too small.
fn needed(least: LeastCut, entries: [(Day, Price)]) -> List<Int?> {
  prices = history(entries)
  prices[1..].map(it => price_needed(it, prices, least))
}

fn earned(least: LeastCut, entries: [(Day, Price)]) -> List<Price> {
  prices = history(entries)
  prices.filter(it => earns_reduced(it, prices, least)).map(it => it.price)
}

test "exactly the least cut is enough, with no rounding" {
  (first, least, enough) = each(
    (500_000, 2, 490_000),
    (333_333, 2, 326_666),
    (999_999_999_999, 20, 799_999_999_999),
    (7, 20, 5),
  )

  (from, to, percent) = (Price(first), Price(enough), LeastCut(least))
  expect earned(percent, [(0, from), (9, to)]) == [to]
  expect earned(percent, [(0, from), (9, to + 1)]).is_empty()
  expect needed(percent, [(0, from), (9, to + 1)]) == [some(enough)]
}

test "small cuts add up, and the next is measured from the one that earned the badge" {
  entries: List<(Day, Price)> = [(0, 500), (1, 495), (2, 490), (3, 485), (4, 480)]
  expect earned(2, entries) == [490, 480]
  expect needed(2, entries) == [some(490), none, some(480), none]
  expect earned(3, entries) == [485]
  expect earned(0, entries) == [495, 490, 485, 480]
  expect earned(2, entries.reversed()) == [480, 490]
}

test "a rise isn't measured from, and a price that's no new low isn't called too small" {
  entries: List<(Day, Price)> = [(0, 500), (1, 600), (2, 500), (3, 499)]
  expect earned(2, entries).is_empty() and needed(2, entries) == [none, none, some(490)]
}

test "of one day's prices only the lowest counts, and it isn't measured from until the next" {
  expect earned(2, [(0, 520), (0, 500), (1, 495)]).is_empty()
  expect earned(2, [(0, 500), (1, 490), (1, 490)]) == [490, 490]
  expect earned(2, [(0, 500), (1, 490), (1, 485), (2, 480)]) == [485]
  expect needed(2, [(0, 500), (1, 499), (1, 495)]) == [some(490), some(490)]
  expect needed(2, [(0, 500), (1, 499), (1, 490), (1, 480)]) == [some(480), none, none]
}
