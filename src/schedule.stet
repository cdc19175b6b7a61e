// Decides when to irrigate, and how much.
//
// Waiting for the soil to reach its limit is too late if the days ahead use more than the equipment
// can supply. So the season is first worked through backward, to find what each day has to leave
// in the tank for those that follow.
part schedule_proofs, replan_proofs, step_proofs

import ./equipment { Equipment }
import ./roots { Roots }
import ./season { Season, follows_figures, follows_weather }
import ./soil { Soil }
import ./tank { Day, Entry }
import ./water { Millimeters, Water }
import ./weather { Reading, Weather }

// Whether `entries` is one way to get through the season with this equipment: it has every day,
// each opens with what the one before left, and each gets the irrigation that was given for it, or
// else an amount that the equipment can be set to.
pub spec fn is_feasible(entries: [Entry], season: Season, equipment: Equipment) -> Bool {
  entries.size == season.days.size and every i in 0..entries.size {
    entries[i].day == season.days[i]
      and entries[i].opening == stored_before(entries, i, season)
      and match season.days[i].given_irrigation {
        some(given) => entries[i].irrigation == given
        none => equipment.can_be_set_to(entries[i].irrigation)
      }
  }
}

// Whether the day has a watering that the grower didn't give.
spec fn is_scheduled(entry: Entry) -> Bool {
  entry.day.given_irrigation is none and entry.irrigation > 0
}

pub spec fn stored_before(entries: [Entry], i: Int, season: Season) -> Water {
  if 0 < i <= entries.size { entries[i - 1].closing } else { season.opening }
}

pub fn plan(season: Season, equipment: Equipment) -> List<Entry> {
  claim is_feasible(result, season, equipment)
  claim every i in 0..result.size { follows_reserves(result[i], season, i, equipment) }

  // Less than a step drains on a day that the schedule chose to water. At 0.01 mm, that's nothing.
  claim every entry in result {
    if is_scheduled(entry) { entry.drained < equipment.step }
  }

  triggers = reserves(season, equipment.top_setting())
  targets = reserves(season, 0)
  floors = lasting_levels(season, equipment.top_setting(), targets)
  var entries = List<Entry>(), stored = season.opening
  for i, day in season.days {
    irrigation = irrigation_for(day, stored, triggers[i], floors[i], targets[i], equipment)
    entry = day.run(stored, irrigation)
    entries.push(entry)
    stored = entry.closing
  }

  entries
}

// Below `trigger`, watering can't be put off for another day. Above `target`, more water would
// only drain or be left over, beyond the end level. A watering rounds down from there, since part
// of a step that drains may have to be made up with a whole one, but it doesn't go below `floor`.
fn irrigation_for(
  day: Day,
  opening: Water,
  trigger: Water,
  floor: Water,
  target: Water,
  equipment: Equipment,
) -> Water {
  require trigger <= floor <= target

  if day.given_irrigation is some(given) { return given }
  unwatered = opening + day.net_gain()
  if unwatered >= trigger { return 0 }
  refill = max(equipment.round_down(target - unwatered), equipment.round_up(floor - unwatered))
  min(refill, equipment.top_setting())
}

// For each day, the least that it can end with so that no day from then on falls short and the end
// level is reached, if each later day gets its given irrigation, or else `daily_irrigation`. Where
// even a full tank isn't enough, it's a full tank.
fn reserves(season: Season, daily_irrigation: Water) -> List<Water> {
  claim result.size == season.days.size
  claim every i in 0..result.size { result[i] == reserve(season, i, daily_irrigation) }

  var levels = List.filled(season.days.size, Water(0)), needed: Millimeters = season.end_level
  for at, day in reverse season.days {
    // `needed` is what the day that's worked out next has to leave, and the later days are done.
    invariant if at > 0 {
      reserve(season, at - 1, daily_irrigation)
        == max(season.days[at - 1].safe_level(), min(needed, season.days[at - 1].capacity))
    }

    invariant every i in at..levels.size { levels[i] == reserve(season, i, daily_irrigation) }

    levels[at] = max(day.safe_level(), min(needed, day.capacity))
    needed = levels[at] - day.net_gain() - (day.given_irrigation else daily_irrigation)
  }

  levels
}

// For each day, the least that a watering can leave and still last: no trigger is passed before the
// season ends, or before the targets are cut off by a full tank. One that left less would need
// another step by then, so applying that step now costs nothing.
fn lasting_levels(season: Season, daily_irrigation: Water, targets: [Water]) -> List<Water> {
  require targets.size == season.days.size
  proved require every i in 0..targets.size { targets[i] == reserve(season, i, 0) }
  claim result.size == season.days.size
  claim every i in 0..result.size { result[i] == lasting_level(season, i, daily_irrigation) }

  var levels = reserves(season, daily_irrigation)
  for at in reverse 0..levels.size {
    invariant every i in 0..at { levels[i] == reserve(season, i, daily_irrigation) }
    invariant every i in at..levels.size { levels[i] == lasting_level(season, i, daily_irrigation) }

    next = season.days.get(at + 1) else continue
    gain = next.net_gain() + (next.given_irrigation else 0)
    if targets[at + 1] - gain <= season.days[at].capacity {
      levels[at] = max(levels[at], levels[at + 1] - gain)
    }
  }

  levels
}
