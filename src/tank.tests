// A day for a tank of 50 mm.
fn day_with(rain: Water = 0, demand: Water = 0, new_soil_water: Water = 0) -> Day {
  date = time.Date { year: 2027, month: 5, day: 1 }
  Day { date, capacity: 50, allowable_depletion: 20, new_soil_water, rain, demand }
}

test "every flow counts toward what is stored" {
  entry = day_with(rain: 2.5, demand: 4.01, new_soil_water: 1).run(35, 10)
  expect (entry.used, entry.drained, entry.closing) == (4.01, 0, 44.49)
  expect entry.depletion() == 5.51
}

test "the crop drinks before the overflow drains" {
  entry = day_with(rain: 30, demand: 5).run(45, 0)
  expect (entry.used, entry.drained, entry.closing) == (5, 20, 50)
}

test "a day at the limit is safe, and one just past it falls short" {
  expect not day_with(demand: 5).run(35, 0).falls_short()
  expect day_with(demand: 5.01).run(35, 0).shortfall() == 0.01
}

test "the crop can't use water that isn't there" {
  entry = day_with(demand: 8).run(2, 1)
  expect (entry.used, entry.closing) == (3, 0)
  expect entry.shortfall() == 35
}

test "going without falls short even if the whole tank may be spent" {
  day = Day { ..day_with(demand: 8), allowable_depletion: 50 }
  expect not day.run(8, 0).falls_short()
  expect day.run(6, 0).shortfall() == 2
}
