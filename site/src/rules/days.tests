type Small = Int where 0 <= it <= 20

fn span(start: Day, end: Day) -> Span { Span { start, end } }

test "days that spans share are counted once" {
  expect count_once([]) == 0
  expect count_once([span(5, 5)]) == 0
  expect count_once([span(10, 40), span(0, 30)]) == 40
  expect count_once([span(0, 100), span(10, 20), span(90, 110)]) == 110
}

test "the days between spans aren't counted" {
  expect count_once([span(50, 60), span(0, 30)]) == 40
}

test "spans that touch become one stretch" {
  expect merge([span(30, 40), span(0, 30), span(41, 50)]) == [span(0, 40), span(41, 50)]
}

test "the count and the stretches agree with ticking off a calendar" (pairs: List<(Small, Small)>) {
  spans = pairs.map(((start, length)) => span(start, start + length))
  var ticked = Set<Int>()
  for it in spans {
    for day in it.start..it.end { ticked.add(day) }
  }

  stretches = merge(spans)
  expect count_once(spans) == ticked.size
  expect stretches.sum(it => it.days()) == ticked.size
  for day in ticked { expect stretches.any(it => it.start <= day < it.end) }
}
