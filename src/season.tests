import ./weather { NotNextDay, Reading }

const loam = Soil { holds: 150, start_moisture: 80, deep_moisture: 60, allowable_depletion: 40 }

fn may(day: Int) -> time.Date { time.Date.of(2027, 5, day) else panic("May has that day") }

fn growing_roots() -> Roots {
  var roots = Roots()
  roots.add(may(2), 100)
  roots.add(may(4), 300)
  roots
}

fn weather_on(days: [Int]) -> Weather {
  var weather = Weather()
  for day in days { weather.add(Reading { date: may(day), rain: 1, demand: 2 }) }
  weather
}

test "the tank grows with the roots, from their depth on the first day of weather" {
  season = Season(loam, growing_roots(), weather_on([3, 4, 5]))
  expect season.opening == 24
  expect season.days.map(day => day.capacity) == [30, 45, 45]
  expect season.days.map(day => day.allowable_depletion) == [12, 18, 18]
  expect season.days.map(day => day.new_soil_water) == [0, 9, 0]
}

test "the end level is a share of the last day's capacity, rounded down" {
  soil = Soil { ..loam, holds: 151 }
  expect Season(soil, growing_roots(), weather_on([3, 4]), end_moisture: 33).end_level == 14.94
}

test "a season needs weather, and a root depth for its first day" {
  expect Season(loam, growing_roots(), Weather()) fails Problem.no_weather
  expect Season(loam, growing_roots(), weather_on([1, 2])) fails Problem.no_root_depth(_)
}

test "the weather can't go back, repeat a day or skip one" {
  expect weather_on([2, each(1, 2, 4)]) fails NotNextDay { .. }
}
