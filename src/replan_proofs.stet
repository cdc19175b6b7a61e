// Compares a run with a later one, by a grower who has followed its plan and written that down.
part of schedule

// Moving today on changes no day's figures. The requirements on the two seasons are what
// `Season.new` claims of its result.
pub proof fn replanning_changes_nothing(
  soil: Soil,
  roots: Roots,
  equipment: Equipment,
  end_moisture: Percent,
  weather: Weather,
  season: Season,
  recorded: Weather,
  rerun: Season,
  i: Int,
) {
  require follows_figures(season, soil, roots), follows_weather(season, weather)
  require follows_figures(rerun, soil, roots), follows_weather(rerun, recorded)
  require aims_for(season, end_moisture), aims_for(rerun, end_moisture)
  require season.first_planned <= rerun.first_planned, 0 <= i < season.days.size
  require is_record_of(recorded, weather, plan(season, equipment), rerun.first_planned)
  claim has_same_figures(plan(rerun, equipment)[i], plan(season, equipment)[i])

  planned = plan(season, equipment)
  prove every day in 0..season.days.size { is_same_day(rerun.days[day], season.days[day]) } by {
    prove rerun.days[max(day - 1, 0)].date == season.days[max(day - 1, 0)].date
  }

  retraces(season, rerun, equipment, planned, plan(rerun, equipment), i)
}

// Whether `recorded` is `weather`, with what was planned written in for the days before
// `first_planned`. A day with no watering may have 0 or an empty cell.
spec fn is_record_of(
  recorded: Weather,
  weather: Weather,
  planned: [Entry],
  first_planned: Int,
) -> Bool {
  recorded.readings.size == weather.readings.size
    and planned.size == weather.readings.size
    and every i, reading in recorded.readings {
      if i < first_planned {
        reading == Reading { ..weather.readings[i], irrigation: reading.irrigation }
          and (reading.irrigation else 0) == planned[i].irrigation
      } else {
        reading == weather.readings[i]
      }
    }
}

// Whether two entries differ in nothing but who chose the irrigation.
spec fn has_same_figures(a: Entry, b: Entry) -> Bool {
  is_same_day(a.day, b.day)
    and a.opening == b.opening
    and a.irrigation == b.irrigation
    and a.used == b.used
    and a.drained == b.drained
    and a.closing == b.closing
}

spec fn is_same_day(a: Day, b: Day) -> Bool {
  a == Day { ..b, given_irrigation: a.given_irrigation }
}

// Whether `rerun` is `season`, with what was planned as the given irrigation before its today.
spec fn is_rerun(rerun: Season, season: Season, planned: [Entry]) -> Bool {
  rerun.opening == season.opening
    and rerun.end_level == season.end_level
    and rerun.days.size == season.days.size
    and planned.size == season.days.size
    and every i, day in rerun.days {
      is_same_day(day, season.days[i])
        and day.given_irrigation
          == if i < rerun.first_planned {
            planned[i].irrigation
          } else {
            season.days[i].given_irrigation
          }
    }
}

// Each day opens with the same store. In the record it's then given the same water, and from today
// on it's decided by the same levels.
proof fn retraces(
  season: Season,
  rerun: Season,
  equipment: Equipment,
  planned: [Entry],
  replanned: [Entry],
  i: Int,
) {
  require is_plan(planned, season, equipment), is_plan(replanned, rerun, equipment)
  require is_rerun(rerun, season, planned), 0 <= i < season.days.size
  claim has_same_figures(replanned[i], planned[i])

  if i > 0 {
    retraces(season, rerun, equipment, planned, replanned, i - 1)
  }

  if i >= rerun.first_planned { levels_only_look_ahead(season, rerun, planned, i, equipment) }
}

// The prover finds this by itself, but it's the reason: no level depends on an earlier day.
proof fn levels_only_look_ahead(
  season: Season,
  rerun: Season,
  planned: [Entry],
  i: Int,
  equipment: Equipment,
) {
  require is_rerun(rerun, season, planned), rerun.first_planned <= i < season.days.size
  claim trigger_level(rerun, i, equipment) == trigger_level(season, i, equipment)
  claim target_level(rerun, i) == target_level(season, i)
  claim lasting_level(rerun, i, equipment) == lasting_level(season, i, equipment)
  decreases season.days.size - i

  if i + 1 < season.days.size {
    levels_only_look_ahead(season, rerun, planned, i + 1, equipment)
  }
}
