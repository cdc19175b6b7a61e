// Decides when to irrigate, and how much, by the three levels that levels.stet explains.
part schedule_proofs, replan_proofs, step_proofs

import ./equipment { Equipment }
import ./levels {
  lasting_level, lasting_levels, target_level, target_levels, trigger_level, trigger_levels,
}
import ./roots { Roots }
import ./season { Season, aims_for, follows_figures, follows_weather }
import ./soil { Percent, Soil }
import ./tank { Day, Entry }
import ./water { Water }
import ./weather { Reading, Weather }

// Whether `entries` is one way to get through the season with this equipment: it has every day,
// each opens with what the one before left, and each gets the irrigation that was given for it, or
// else an amount that the equipment can be set to.
pub spec fn is_feasible(entries: [Entry], season: Season, equipment: Equipment) -> Bool {
  entries.size == season.days.size and every i in 0..entries.size {
    entries[i].day == season.days[i]
      and entries[i].opening == stored_before(entries, i, season)
      and match season.days[i].given_irrigation {
        some(given) => entries[i].irrigation == given
        none => equipment.can_be_set_to(entries[i].irrigation)
      }
  }
}

// The rule for a day that's left to the schedule. It's watered only if it would otherwise end below
// its trigger level. It then gets the most steps that don't pass its target level, since part of a
// step that drains may have to be made up with a whole one. If those don't reach its lasting
// level, it gets one more. It never gets more than the equipment's top setting.
spec fn follows_levels(entry: Entry, season: Season, i: Int, equipment: Equipment) -> Bool {
  unwatered = entry.opening + entry.day.net_gain()
  if entry.day.given_irrigation is some(given) {
    entry.irrigation == given
  } else if unwatered < trigger_level(season, i, equipment) {
    down = equipment.round_down(target_level(season, i) - unwatered)
    up = equipment.round_up(lasting_level(season, i, equipment) - unwatered)
    entry.irrigation == min(max(down, up), equipment.top_setting())
  } else {
    entry.irrigation == 0
  }
}

// Whether the day has a watering that the grower didn't give.
spec fn is_scheduled(entry: Entry) -> Bool {
  entry.day.given_irrigation is none and entry.irrigation > 0
}

pub spec fn stored_before(entries: [Entry], i: Int, season: Season) -> Water {
  if 0 < i <= entries.size { entries[i - 1].closing } else { season.opening }
}

pub fn plan(season: Season, equipment: Equipment) -> List<Entry> {
  claim is_feasible(result, season, equipment)
  claim every i in 0..result.size { follows_levels(result[i], season, i, equipment) }

  // Less than a step drains on a day that the schedule chose to water. At 0.01 mm, that's nothing.
  claim every entry in result {
    if is_scheduled(entry) { entry.drained < equipment.step }
  }

  triggers = trigger_levels(season, equipment)
  targets = target_levels(season)
  lasting = lasting_levels(season, equipment, targets)
  var entries = List<Entry>(), stored = season.opening
  for i, day in season.days {
    irrigation = irrigation_for(day, stored, triggers[i], lasting[i], targets[i], equipment)
    entry = day.run(stored, irrigation)
    entries.push(entry)
    stored = entry.closing
  }

  entries
}

// Applies the rule in `follows_levels` to one day, given its three levels.
fn irrigation_for(
  day: Day,
  opening: Water,
  trigger: Water,
  lasting: Water,
  target: Water,
  equipment: Equipment,
) -> Water {
  require trigger <= lasting <= target

  if day.given_irrigation is some(given) { return given }
  unwatered = opening + day.net_gain()
  if unwatered >= trigger { return 0 }
  refill = max(equipment.round_down(target - unwatered), equipment.round_up(lasting - unwatered))
  min(refill, equipment.top_setting())
}
