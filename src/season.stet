// The run of days that a schedule is made for.
import time
import ./roots { Roots }
import ./soil { Soil, share }
import ./tank { Day }
import ./water { Water }
import ./weather { Weather }

pub data Season { opening: Water, days: List<Day> }

pub type Problem = no_weather | no_root_depth(time.Date)

// The season is as long as the weather.
pub fn Season.new(soil: Soil, roots: Roots, weather: Weather) -> Season {
  // Each day's weather is passed on as it was given.
  claim if succeeds {
    result.days.size == weather.readings.size and every i, day in result.days {
      reading = weather.readings[i]
      day.date == reading.date and day.rain == reading.rain and day.demand == reading.demand
    }
  }

  first = weather.readings.first() else fail Problem.no_weather
  start_depth = roots.depth_on(first.date) else fail Problem.no_root_depth(first.date)
  var days = List<Day>(), reached = start_depth
  for reading in weather.readings {
    depth = roots.depth_on(reading.date) else panic("an earlier day had a root depth")
    capacity = soil.capacity(depth)
    days.push(Day {
      date: reading.date,
      capacity,
      allowable_depletion: share(capacity, soil.allowable_depletion),
      new_soil_water: soil.water_between(reached, depth),
      rain: reading.rain,
      demand: reading.demand,
    })

    reached = depth
  }

  Season { opening: share(soil.capacity(start_depth), soil.start_moisture), days }
}
