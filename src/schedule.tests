import time
import ./equipment { Step }
import ./water { Millimeters }

const date = time.Date { year: 2027, month: 5, day: 1 }

// A season for a tank of 50 mm that starts full, and may lose 20. Each pair is rain and demand.
fn season_of(weather: [(Water, Water)]) -> Season {
  days = weather.map(((rain, demand)) => {
    Day { date, capacity: 50, allowable_depletion: 20, new_soil_water: 0, rain, demand }
  })

  Season { opening: 50, days }
}

fn dry_season(demands: [Water]) -> Season { season_of(demands.map(demand => (Water(0), demand))) }

fn Season.giving(take self, day: Int, amount: Water) -> Season {
  @days[day].given_irrigation = amount
  self
}

fn up_to(max_irrigation: Water, step: Step = 0.01) -> Equipment {
  Equipment { max_irrigation, step }
}

fn irrigations(entries: [Entry]) -> List<Water> { entries.map(entry => entry.irrigation) }
fn shortfalls(entries: [Entry]) -> List<Millimeters> { entries.map(entry => entry.shortfall()) }

test "a season with no days has no entries" { expect plan(dry_season([]), up_to(10)).is_empty() }

test "waits until the limit would be passed, and then refills" {
  entries = plan(dry_season([10, 10, 10, 10, 10, 10, 10, 10]), up_to(100))
  expect irrigations(entries) == [0, 0, 30, 0, 0, 30, 0, 0]
}

test "leaves room for coming rain" {
  entries = plan(season_of([(0, 20), (0, 5), (0, 5), (60, 0), (0, 20)]), up_to(100))
  expect irrigations(entries) == [0, 10, 0, 0, 0]
}

test "the last watering only has to last the season" {
  expect irrigations(plan(dry_season([20, 3, 3]), up_to(100))) == [0, 6, 0]
}

test "waters ahead of a hot spell that the equipment couldn't match" {
  entries = plan(dry_season([5, 5, 5, 12, 12]), up_to(5))
  expect irrigations(entries) == [0, 5, 5, 5, 4]
  expect shortfalls(entries) == [0, 0, 0, 0, 0]
}

test "meets a hopeless hot spell with a full tank, and catches up afterward" {
  entries = plan(dry_season([5, 20, 20, 1, 1, 1]), up_to(5))
  expect irrigations(entries) == [5, 5, 5, 5, 5, 3]
  expect shortfalls(entries) == [0, 0, 10, 6, 2, 0]
}

test "given irrigation is applied exactly, even if it drains or isn't enough" {
  entries = plan(dry_season([5, 30]).giving(0, 8).giving(1, 1), up_to(100))
  expect irrigations(entries) == [8, 1]
  expect entries[0].drained == 3
  expect shortfalls(entries) == [0, 9]
}

test "waters ahead of days off" {
  entries = plan(dry_season([8, 8, 8, 8]).giving(2, 0).giving(3, 0), up_to(100))
  expect irrigations(entries) == [0, 12, 0, 0]
}

test "leaves room for booked water, as it does for rain" {
  entries = plan(dry_season([20, 5, 5, 0, 20]).giving(3, 60), up_to(100))
  expect irrigations(entries) == [0, 10, 0, 60, 0]
}

test "the end level is a reason not to wait, and the water for it is kept" {
  season = Season { ..dry_season([4, 4, 4, 4]), end_level: 45 }
  expect irrigations(plan(season, up_to(5))) == [0, 5, 5, 1]
  expect irrigations(plan(season, up_to(100))) == [0, 0, 0, 11]
}

test "a low end level doesn't lower the usual limit" {
  expect irrigations(plan(Season { ..dry_season([20, 3, 3]), end_level: 10 }, up_to(100)))
    == [0, 6, 0]
}

test "a refill rounds down, where a step more would drain and use more water in all" {
  entries = plan(dry_season([11, 11, 9, 9, 9, 9, 6, 6]), up_to(100, step: 5))
  expect irrigations(entries) == [0, 20, 0, 0, 25, 0, 0, 5]
  expect entries.all(entry => entry.drained == 0)
}

test "a refill rounds down to leave room for rain that fills the tank" {
  season = season_of([(0, 22), (10, 0), (0, 18), (0, 10)])
  expect irrigations(plan(season, up_to(100, step: 5))) == [10, 0, 0, 10]
}

test "a watering that can see out the season isn't split, even if some of it drains" {
  entries = plan(dry_season([22, 10, each(9, 10)]), up_to(100, step: 5))
  expect irrigations(entries) == [25, 0, 0]
  expect entries[0].drained == 3
}

test "a watering isn't split when days off will fall short whatever is done" {
  entries = plan(season_of([(0, 22), (10, 0), (0, 30)]).giving(2, 0), up_to(100, step: 5))
  expect irrigations(entries) == [15, 0, 0]
  expect shortfalls(entries) == [0, 0, 10]
}

test "a watering rounds up to last until the rain" {
  season = season_of([(0, 22), (0, 5), (60, 0), (0, 15), (0, 15)])
  expect irrigations(plan(season, up_to(100, step: 5))) == [10, 0, 0, 0, 10]
}

test "a step that's more than the tank has room for is still applied in time" {
  entries = plan(dry_season([21, 21]), up_to(40, step: 40))
  expect irrigations(entries) == [40, 40]
  expect shortfalls(entries) == [0, 0]
}

test "starts earlier when whole steps can't reach the daily limit" {
  season = dry_season([10, 10, 9])
  expect irrigations(plan(season, up_to(9))) == [0, 0, 9]
  expect irrigations(plan(season, up_to(9, step: 5))) == [0, 5, 5]
}

test "a step above the daily limit leaves only the given irrigation" {
  entries = plan(dry_season([15, 15]).giving(1, 3.5), up_to(4, step: 5))
  expect irrigations(entries) == [0, 3.5]
  expect shortfalls(entries) == [0, 6.5]
}

// These are whole hundredths of a millimeter, and so few that every schedule can be tried.
type Few = Int where 0 <= it <= 3
type Several = Int where 0 <= it <= 7
type SmallStep = Int where 1 <= it <= 4

// It can apply `steps` in a day, and its limit may be part of a step more.
data SmallEquipment { step: SmallStep, steps: Few, spare: Few }

fn SmallEquipment.top(self) -> Int { @steps * @step }

data SmallDay {
  safe_level: Few,
  allowable: Several,
  new_soil: Few,
  rain: Few,
  demand: Several,
  given: Several?,
}

type SmallDays = List<SmallDay> where it.size <= 5

// A plain model of the tank, which gives each day's shortfall under a schedule, and then how far
// the last day ends below the end level.
fn model_shortfalls(opening: Int, days: [SmallDay], end_level: Int, schedule: [Int]) -> List<Int> {
  var level = opening, missing = List<Int>()
  for i, day in days {
    level += day.new_soil + day.rain + schedule[i] - day.demand
    missing.push(max(day.safe_level - level, 0))
    level = level.clamp(0, day.safe_level + day.allowable)
  }

  missing + [max(end_level - level, 0)]
}

fn all_schedules(days: [SmallDay], timer: SmallEquipment) -> List<List<Int>> {
  last = days.last() else return [[]]
  var schedules = List<List<Int>>()
  for shorter in all_schedules(days[..days.size - 1], timer) {
    for amount in (last.given else 0)..=(last.given else timer.top()) by timer.step {
      schedules.push(shorter + [amount])
    }
  }

  schedules
}

fn plan_small(
  opening: Several,
  small_days: [SmallDay],
  end_level: Several,
  timer: SmallEquipment,
) -> List<Entry> {
  days = small_days.map(day => Day {
    date,
    capacity: Water.units(day.safe_level + day.allowable),
    allowable_depletion: Water.units(day.allowable),
    new_soil_water: Water.units(day.new_soil),
    rain: Water.units(day.rain),
    demand: Water.units(day.demand),
    given_irrigation: day.given.map(given => Water.units(given)),
  })

  plan(
    Season { opening: Water.units(opening), days, end_level: Water.units(end_level) },
    up_to(Water.units(timer.top() + timer.spare % timer.step), Water.units(timer.step)),
  )
}

test "no other schedule does better on any day or at the end, or as well with less water" (
  opening: Several,
  small_days: SmallDays,
  end_level: Several,
  timer: SmallEquipment,
) {
  entries = plan_small(opening, small_days, end_level, timer)
  planned = entries.map(entry => entry.irrigation.units)
  missing = model_shortfalls(opening, small_days, end_level, planned)
  expect entries.map(entry => entry.shortfall().units) == missing[..small_days.size]

  schedules = all_schedules(small_days, timer)
  expect schedules.has(planned)
  for other in schedules {
    other_missing = model_shortfalls(opening, small_days, end_level, other)
    for i in 0..missing.size { expect missing[i] <= other_missing[i] }
    if other_missing == missing { expect planned.sum() <= other.sum() }
  }
}

test "a watering that's put off for a day leaves some day shorter, or the end further off" (
  opening: Several,
  small_days: SmallDays,
  end_level: Several,
  timer: SmallEquipment,
) {
  planned = plan_small(opening, small_days, end_level, timer).map(entry => entry.irrigation.units)
  missing = model_shortfalls(opening, small_days, end_level, planned)
  for i, amount in planned {
    if amount == 0 or small_days[i].given is not none { continue }

    // The best that can be done after skipping a day is to run flat out.
    var delayed = copy planned
    for later in i..delayed.size {
      delayed[later] = if later == i { 0 } else { small_days[later].given else timer.top() }
    }

    expect model_shortfalls(opening, small_days, end_level, delayed).sum() > missing.sum()
  }
}

fn chosen_count(days: [SmallDay], schedule: [Int], from: Int) -> Int {
  var count = 0
  for i in from..days.size {
    if days[i].given is none and schedule[i] > 0 { count += 1 }
  }

  count
}

test "if one watering can see out the season, there's no second" (
  opening: Several,
  small_days: SmallDays,
  end_level: Several,
  timer: SmallEquipment,
) {
  planned = plan_small(opening, small_days, end_level, timer).map(entry => entry.irrigation.units)
  missing = model_shortfalls(opening, small_days, end_level, planned)
  for other in all_schedules(small_days, timer) {
    if model_shortfalls(opening, small_days, end_level, other) != missing { continue }
    for i in 0..planned.size {
      if other[..i] == planned[..i] and chosen_count(small_days, other, from: i) == 1 {
        expect chosen_count(small_days, planned, from: i) <= 1
      }
    }
  }
}
