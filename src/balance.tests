import time
import ./equipment { Equipment }
import ./tank { Day }

test "adds up each flow" {
  date = time.Date { year: 2027, month: 5, day: 1 }
  dry = Day { date, capacity: 50, allowable_depletion: 20, new_soil_water: 1, rain: 0, demand: 8 }
  season = Season { opening: 35, days: [dry, Day { ..dry, rain: 40 }, dry] }
  total = Balance(season, schedule.plan(season, Equipment { max_irrigation: 10, step: 0.01 }))
  expect (total.opening, total.new_soil_water, total.rain, total.irrigation) == (35, 3, 40, 2)
  expect (total.used, total.drained, total.closing) == (24, 13, 43)
}
