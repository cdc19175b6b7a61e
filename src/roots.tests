fn may(day: Int) -> time.Date { time.Date.of(2027, 5, day) else panic("May has that day") }

fn roots_of(points: [(Int, Depth)]) -> Roots {
  var roots = Roots()
  for (day, depth) in points { roots.add(may(day), depth) }
  roots
}

test "roots grow evenly between dates, and then stay" {
  roots = roots_of([(2, 100), (5, 110), (7, 210)])
  depths = may(2).through(may(9)).filter_map(date => roots.depth_on(date))
  expect depths == [100, 103, 106, 110, 160, 210, 210, 210]
}

test "there's no depth before the first date" {
  expect roots_of([(2, 100)]).depth_on(may(1)) is none
  expect Roots().depth_on(may(1)) is none
}

test "dates have to advance, and roots can't shrink" {
  expect roots_of([(2, 100), (each(1, 2), 100)]) fails :out_of_order
  expect roots_of([(2, 100), (3, 99)]) fails :shrinking
}

type MayDay = Int where 1 <= it <= 31

test "the depth meets every given point, and never shrinks" (
  days: List<MayDay>,
  depths: List<Depth>,
) {
  dates = Set.of(days).keys().sorted().first_items(depths.size).map(day => may(day))
  rising = depths.sorted()
  var roots = Roots()
  for i, date in dates { roots.add(date, rising[i]) }

  for i, date in dates { expect roots.depth_on(date) == rising[i] }
  expect may(1).through(may(31)).filter_map(date => roots.depth_on(date)).is_sorted()
}
