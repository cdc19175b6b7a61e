// What rounding to whole steps does to the plan, and what it doesn't.
part of schedule

// A watering is the exact refill, or one of the two steps on either side of it.
pub proof fn rounds_to_a_neighbor(season: Season, equipment: Equipment, i: Int) {
  require 0 <= i < season.days.size, is_scheduled(plan(season, equipment)[i])

  spec entry = plan(season, equipment)[i]
  spec refill = exact_refill(entry, season, i, equipment.max_irrigation)
  claim refill - equipment.step.units < entry.irrigation.units < refill + equipment.step.units
}

// With a step of 0.01 mm, neither the daily limit nor any watering is rounded.
pub proof fn finest_step_rounds_nothing(season: Season, equipment: Equipment, i: Int) {
  require equipment.step == 0.01, 0 <= i < season.days.size
  claim equipment.top_setting() == equipment.max_irrigation
  claim is_unrounded(plan(season, equipment)[i], season, i, equipment)
}

// If one watering can see out the season, it isn't split in two. Say that a rival begins day i with
// no more in the tank, chooses no watering after that day, and does as well. Then the plan chooses
// none after its watering on day i either.
pub proof fn last_watering_is_not_split(
  season: Season,
  equipment: Equipment,
  rival: [Entry],
  i: Int,
  later: Int,
) {
  require is_feasible(rival, season, equipment), 0 <= i < later < season.days.size
  require is_scheduled(plan(season, equipment)[i])
  require rival[i].opening <= plan(season, equipment)[i].opening, chooses_none_after(rival, i)
  require does_as_well(rival, plan(season, equipment), season, from: i)
  claim not is_scheduled(plan(season, equipment)[later])

  sees_out(season, equipment, plan(season, equipment), rival, i, later)
}

// The hundredths of a millimeter that would reach day i's target level, or the equipment's limit.
spec fn exact_refill(entry: Entry, season: Season, i: Int, max_irrigation: Water) -> Int {
  min(target_level(season, i) - entry.opening - entry.day.net_gain(), max_irrigation).units
}

// Whether an open day gets its exact refill if it would end below its trigger level, and otherwise
// nothing.
spec fn is_unrounded(entry: Entry, season: Season, i: Int, equipment: Equipment) -> Bool {
  if entry.day.given_irrigation is some(given) {
    entry.irrigation == given
  } else if entry.opening + entry.day.net_gain() < trigger_level(season, i, equipment) {
    entry.irrigation.units == exact_refill(entry, season, i, equipment.max_irrigation)
  } else {
    entry.irrigation == 0
  }
}

spec fn chooses_none_after(entries: [Entry], day: Int) -> Bool {
  every i in max(day + 1, 0)..entries.size { not is_scheduled(entries[i]) }
}

// From day i on, the plan has either its target level or as much as the rival, so it needs no more.
proof fn sees_out(
  season: Season,
  equipment: Equipment,
  planned: [Entry],
  rival: [Entry],
  i: Int,
  later: Int,
) {
  require is_plan(planned, season, equipment), is_feasible(rival, season, equipment)
  require 0 <= i <= later < season.days.size, is_scheduled(planned[i])
  require rival[i].opening <= planned[i].opening, chooses_none_after(rival, i)
  require does_as_well(rival, planned, season, from: i)
  claim planned[later].closing >= min(target_level(season, later), rival[later].closing)
  claim if later > i { not is_scheduled(planned[later]) }

  if later > i {
    sees_out(season, equipment, planned, rival, i, later - 1)
    rival_needs_trigger_level(season, equipment, planned, rival, later)
  } else if planned[i].closing >= trigger_level(season, i, equipment) {
    only_target_lasts(season, equipment, planned, rival, i)
  }
}

// If a rival can get from day i to the end with no more watering, one tankful can see out the
// season. The lasting level is then the target level, so the plan rounds up to it.
proof fn only_target_lasts(
  season: Season,
  equipment: Equipment,
  planned: [Entry],
  rival: [Entry],
  i: Int,
) {
  require is_plan(planned, season, equipment), is_feasible(rival, season, equipment)
  require 0 <= i < season.days.size, chooses_none_after(rival, i)
  require does_as_well(rival, planned, season, from: i)
  require planned[i].closing >= trigger_level(season, i, equipment)
  claim rival[i].closing >= target_level(season, i)
  claim lasting_level(season, i, equipment) == target_level(season, i)
  decreases season.days.size - i

  rival_needs_trigger_level(season, equipment, planned, rival, i)
  if trigger_level(season, i, equipment) < target_level(season, i) {
    only_target_lasts(season, equipment, planned, rival, i + 1)
  }
}
