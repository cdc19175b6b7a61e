// The three levels that decide a day's watering. Each is an amount of water in the tank at the end
// of that day, and each depends on the days ahead. From lowest to highest, they are:
//
// - The trigger level, which says when to water. Waiting for the soil to reach its limit is too
//   late if the days ahead use more than the equipment can supply.
// - The lasting level, which says which way to round to a whole step. Rounding down saves water,
//   unless that only splits one watering in two.
// - The target level, which says how much to apply. More would only drain or be left over.
//
// The spec functions define them one day at a time, for the claims and proofs. The code below them
// works out a whole season's at once, and is proved to agree.
import ./equipment { Equipment }
import ./season { Season }
import ./water { Millimeters, Water }

// The least that day i can end with, if the equipment runs flat out from the next day on.
pub spec fn trigger_level(season: Season, i: Int, equipment: Equipment) -> Water {
  reserve(season, i, equipment.top_setting())
}

// The least that day i can end with, if the schedule never waters again.
pub spec fn target_level(season: Season, i: Int) -> Water { reserve(season, i, 0) }

// The least that a watering on day i can leave, and still put off the next one for as long as
// reaching the target level would. That's until the season ends, or until a day when even a full
// tank wouldn't see out the rest, since more water is needed after that day in any case. Up to
// then, every day has to end at its trigger level or above.
pub spec fn lasting_level(season: Season, i: Int, equipment: Equipment) -> Water {
  claim trigger_level(season, i, equipment) <= result <= target_level(season, i)
  decreases season.days.size - i

  trigger = trigger_level(season, i, equipment)
  day = season.days.get(i) else return trigger
  next = season.days.get(i + 1) else return trigger
  gain = next.net_gain() + (next.given_irrigation else 0)
  if target_level(season, i + 1) - gain > day.capacity { return trigger }
  max(trigger, lasting_level(season, i + 1, equipment) - gain)
}

// The least that day i can end with so that no day from then on falls short and the end level is
// reached, if each later day gets its given irrigation, or else `daily_irrigation`. Where even a
// full tank isn't enough, it's a full tank.
spec fn reserve(season: Season, i: Int, daily_irrigation: Water) -> Water {
  claim if season.days.get(i) is some(day) { day.safe_level() <= result <= day.capacity }
  decreases season.days.size - i

  day = season.days.get(i) else return 0
  needed = if season.days.get(i + 1) is some(next) {
    irrigation = next.given_irrigation else daily_irrigation
    reserve(season, i + 1, daily_irrigation) - next.net_gain() - irrigation
  } else {
    season.end_level
  }

  max(day.safe_level(), min(needed, day.capacity))
}

pub fn trigger_levels(season: Season, equipment: Equipment) -> List<Water> {
  claim result.size == season.days.size
  claim every i in 0..result.size { result[i] == trigger_level(season, i, equipment) }

  reserves(season, equipment.top_setting())
}

pub fn target_levels(season: Season) -> List<Water> {
  claim result.size == season.days.size
  claim every i in 0..result.size { result[i] == target_level(season, i) }

  reserves(season, 0)
}

pub fn lasting_levels(season: Season, equipment: Equipment, targets: [Water]) -> List<Water> {
  require targets.size == season.days.size
  proved require every i in 0..targets.size { targets[i] == target_level(season, i) }
  claim result.size == season.days.size
  claim every i in 0..result.size { result[i] == lasting_level(season, i, equipment) }

  var levels = trigger_levels(season, equipment)
  for at in reverse 0..levels.size {
    invariant every i in 0..at { levels[i] == trigger_level(season, i, equipment) }
    invariant every i in at..levels.size { levels[i] == lasting_level(season, i, equipment) }

    next = season.days.get(at + 1) else continue
    gain = next.net_gain() + (next.given_irrigation else 0)
    if targets[at + 1] - gain <= season.days[at].capacity {
      levels[at] = max(levels[at], levels[at + 1] - gain)
    }
  }

  levels
}

fn reserves(season: Season, daily_irrigation: Water) -> List<Water> {
  claim result.size == season.days.size
  claim every i in 0..result.size { result[i] == reserve(season, i, daily_irrigation) }

  var levels = List.filled(season.days.size, Water(0)), needed: Millimeters = season.end_level
  for at, day in reverse season.days {
    // `needed` is what the day that's worked out next has to leave.
    invariant if at > 0 {
      reserve(season, at - 1, daily_irrigation)
        == max(season.days[at - 1].safe_level(), min(needed, season.days[at - 1].capacity))
    }

    // The later days are done.
    invariant every i in at..levels.size { levels[i] == reserve(season, i, daily_irrigation) }

    levels[at] = max(day.safe_level(), min(needed, day.capacity))
    needed = levels[at] - day.net_gain() - (day.given_irrigation else daily_irrigation)
  }

  levels
}
