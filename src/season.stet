// The run of days that a schedule is made for.
import time
import ./roots { Roots, never_shrinks }
import ./soil { Percent, Soil, share }
import ./tank { Day }
import ./water { Water }
import ./weather { Weather }

pub data Season {
  opening: Water,
  days: List<Day>,
  first_planned: Size = 0,  // today's position in `days`, after those of the record
  end_level: Water = 0,     // what the last day should end with, if that can be done
}

pub type Problem =
  | no_weather
  | no_root_depth(time.Date)
  | no_such_day(time.Date)
  | overbooked(time.Date, Water)

pub fn Problem.message(self) -> Text {
  match self {
    :no_weather => "there are no days"
    :no_root_depth(date) => "there's no root depth on or before {date}, when the weather begins"
    :no_such_day(date) => "--today is {date}, which isn't one of its dates"
    :overbooked(date, amount) => "the {amount} mm booked for {date} is more than --max-irrigation"
  }
}

// Whether the opening store and each day's tank are what the grower's figures say.
pub spec fn follows_figures(season: Season, soil: Soil, roots: Roots) -> Bool {
  season.days.size > 0
    and season.opening == share(season.days[0].capacity, soil.start_moisture)
    and every i in 0..season.days.size { tank_follows_figures(season.days, i, soil, roots) }
}

// The first day is its own yesterday, so it reaches no new soil.
spec fn tank_follows_figures(days: [Day], i: Int, soil: Soil, roots: Roots) -> Bool {
  day = days.get(i) else return false
  depth = roots.depth_on(day.date) else return false
  yesterday = roots.depth_on(days[max(i - 1, 0)].date) else return false
  day.capacity == soil.capacity(depth)
    and day.allowable_depletion == share(day.capacity, soil.allowable_depletion)
    and yesterday <= depth
    and day.new_soil_water == soil.water_between(yesterday, depth)
}

// Whether the end level is that share of the last day's capacity.
pub spec fn aims_for(season: Season, end_moisture: Percent) -> Bool {
  season.days.last() is some(day) and season.end_level == share(day.capacity, end_moisture)
}

// Whether each day's weather is as it was given. In the record, an empty cell means no water.
pub spec fn follows_weather(season: Season, weather: Weather) -> Bool {
  season.days.size == weather.readings.size and every i, day in season.days {
    reading = weather.readings[i]
    day.date == reading.date
      and day.rain == reading.rain
      and day.demand == reading.demand
      and day.given_irrigation
        == if i < season.first_planned and reading.irrigation is none {
          0
        } else {
          reading.irrigation
        }
  }
}

// The season is as long as the weather. Without `today`, all of it can still be planned.
pub fn Season.new(
  soil: Soil,
  roots: Roots,
  weather: Weather,
  today: time.Date? = none,
  end_moisture: Percent = 0,
) -> Season {
  claim never panics
  claim succeeds
    == (weather.readings.first() is some(reading)
      and roots.depth_on(reading.date) is not none
      and (today is none or weather.readings.any(other => other.date == today)))

  claim if succeeds {
    result.first_planned < result.days.size
      and if today is some(date) {
        result.days[result.first_planned].date == date
      } else {
        result.first_planned == 0
      }
  }

  claim if succeeds { follows_weather(result, weather) }
  claim if succeeds { follows_figures(result, soil, roots) }
  claim if succeeds { aims_for(result, end_moisture) }

  first = weather.readings.first() else fail Problem.no_weather
  start_depth = roots.depth_on(first.date) else fail Problem.no_root_depth(first.date)
  first_planned = if today is some(date) {
    weather.readings.find_where(reading => reading.date == date) else fail Problem.no_such_day(date)
  } else {
    0
  }

  var days = List<Day>(), reached = start_depth
  for at, reading in weather.readings {
    invariant days.size == at
    invariant every i in 0..at { days[i].date == weather.readings[i].date }
    invariant roots.depth_on(weather.readings[max(at - 1, 0)].date) == reached
    invariant every i in 0..at { tank_follows_figures(days, i, soil, roots) }

    proof never_shrinks(roots, weather.readings[max(at - 1, 0)].date, reading.date)

    depth = roots.depth_on(reading.date) else panic("an earlier day had a root depth")
    capacity = soil.capacity(depth)
    is_past = at < first_planned
    days.push(Day {
      date: reading.date,
      capacity,
      allowable_depletion: share(capacity, soil.allowable_depletion),
      new_soil_water: soil.water_between(reached, depth),
      rain: reading.rain,
      demand: reading.demand,
      given_irrigation: if is_past { reading.irrigation else 0 } else { reading.irrigation },
    })

    reached = depth
  }

  Season {
    opening: share(soil.capacity(start_depth), soil.start_moisture),
    days,
    first_planned,
    end_level: share(soil.capacity(reached), end_moisture),
  }
}

// How far a last day that ends with `closing` is below the end moisture.
pub fn Season.end_miss(self, closing: Water) -> Water {
  claim if closing >= @end_level { result == 0 } else { closing + result == @end_level }

  max(@end_level - closing, 0)
}

pub spec fn Season.can_apply_bookings(self, max_irrigation: Water) -> Bool {
  every i in @first_planned..@days.size {
    if @days[i].given_irrigation is some(amount) { amount <= max_irrigation }
  }
}

// Fails at the first booking that's more than the equipment can apply. The record may have more.
pub fn Season.check_bookings(self, max_irrigation: Water) {
  require @first_planned <= @days.size
  claim succeeds == @can_apply_bookings(max_irrigation)

  for day in @days[@first_planned..] {
    if day.given_irrigation is some(amount) and amount > max_irrigation {
      fail Problem.overbooked(day.date, amount)
    }
  }
}

// The books only take from the soil what it had. By any day, it has brought just what one step
// through the whole layer would have, so rounding never builds up. With the opening store, that's
// no more than the soil within the roots' reach could hold.
pub proof fn soil_gives_what_it_had(season: Season, soil: Soil, roots: Roots, i: Int) {
  require follows_figures(season, soil, roots), 0 <= i < season.days.size
  claim season.opening.units + found_by(season, i) <= season.days[i].capacity.units
  claim roots.depth_on(season.days[0].date) is some(top)
    and roots.depth_on(season.days[i].date) is some(bottom)
    and top <= bottom
    and found_by(season, i) == soil.water_between(top, bottom).units
    and is_close_to_layer(found_by(season, i), soil, bottom - top)

  days_add_up(season, soil, roots, i)
}

// The hundredths of a millimeter that newly reached soil has brought by the end of day i.
spec fn found_by(season: Season, i: Int) -> Int {
  season.days.first_items(i + 1).sum(day => day.new_soil_water.units)
}

// Whether that much water is less than 0.02 mm from what the layer holds with no rounding at all.
// Millimeters times millimeters per meter times percent gives thousandths of a hundredth.
spec fn is_close_to_layer(hundredths: Int, soil: Soil, thickness: Int) -> Bool {
  (hundredths - 2) * 1000 < thickness * soil.holds * soil.deep_moisture < (hundredths + 2) * 1000
}

// The induction over days, which the prover needs apart from the products in `is_close_to_layer`.
proof fn days_add_up(season: Season, soil: Soil, roots: Roots, i: Int) {
  require follows_figures(season, soil, roots), 0 <= i < season.days.size
  claim roots.depth_on(season.days[0].date) is some(top)
    and roots.depth_on(season.days[i].date) is some(bottom)
    and top <= bottom
    and found_by(season, i) == soil.water_between(top, bottom).units

  if i > 0 { days_add_up(season, soil, roots, i - 1) }
}
