// What rounding to whole steps does to the plan, and what it doesn't.
part of schedule

// A watering is the exact refill, or one of the two steps on either side of it.
pub proof fn rounds_to_a_neighbor(season: Season, equipment: Equipment, i: Int) {
  require 0 <= i < season.days.size, is_scheduled(plan(season, equipment)[i])

  spec entry = plan(season, equipment)[i]
  spec refill = exact_refill(entry, season, i, equipment.max_irrigation)
  claim refill - equipment.step.units < entry.irrigation.units < refill + equipment.step.units
}

// With a step of 0.01 mm, each day gets what the rule without steps gives it.
pub proof fn finest_step_changes_nothing(season: Season, equipment: Equipment, i: Int) {
  require equipment.step == 0.01, 0 <= i < season.days.size
  claim follows_exact_rule(plan(season, equipment)[i], season, i, equipment.max_irrigation)
}

// If one watering can see out the season, it isn't split in two. Say that a rival begins day i with
// no more in the tank, chooses no watering after that day, and does as well. Then the plan chooses
// none after its watering on day i either.
pub proof fn last_watering_is_not_split(
  season: Season,
  equipment: Equipment,
  rival: [Entry],
  i: Int,
  later: Int,
) {
  require is_feasible(rival, season, equipment), 0 <= i < later < season.days.size
  require is_scheduled(plan(season, equipment)[i])
  require rival[i].opening <= plan(season, equipment)[i].opening, chooses_none_after(rival, i)
  require does_as_well(rival, plan(season, equipment), season, from: i)
  claim not is_scheduled(plan(season, equipment)[later])

  sees_out(season, equipment, plan(season, equipment), rival, i, later)
}

// The hundredths of a millimeter that would reach day i's target, or the equipment's limit.
spec fn exact_refill(entry: Entry, season: Season, i: Int, max_irrigation: Water) -> Int {
  min(reserve(season, i, 0) - entry.opening - entry.day.net_gain(), max_irrigation).units
}

// How each day was decided before there were steps.
spec fn follows_exact_rule(entry: Entry, season: Season, i: Int, max_irrigation: Water) -> Bool {
  if entry.day.given_irrigation is some(given) {
    entry.irrigation == given
  } else if entry.opening + entry.day.net_gain() < reserve(season, i, max_irrigation) {
    entry.irrigation.units == exact_refill(entry, season, i, max_irrigation)
  } else {
    entry.irrigation == 0
  }
}

spec fn chooses_none_after(entries: [Entry], day: Int) -> Bool {
  every i in max(day + 1, 0)..entries.size { not is_scheduled(entries[i]) }
}

// From day i on, the plan has either its target or as much as the rival, so it needs no more.
proof fn sees_out(
  season: Season,
  equipment: Equipment,
  planned: [Entry],
  rival: [Entry],
  i: Int,
  later: Int,
) {
  require is_plan(planned, season, equipment), is_feasible(rival, season, equipment)
  require 0 <= i <= later < season.days.size, is_scheduled(planned[i])
  require rival[i].opening <= planned[i].opening, chooses_none_after(rival, i)
  require does_as_well(rival, planned, season, from: i)
  claim planned[later].closing >= min(reserve(season, later, 0), rival[later].closing)
  claim if later > i { not is_scheduled(planned[later]) }

  if later > i {
    sees_out(season, equipment, planned, rival, i, later - 1)
    rival_needs_reserve(season, equipment, planned, rival, later)
  } else if planned[i].closing >= reserve(season, i, equipment.top_setting()) {
    only_target_lasts(season, equipment, planned, rival, i)
  }
}

// If a rival can coast from day i to the end, a full tank doesn't cut off that day's target. So
// nothing less than the target lasts, and the plan rounds up to it.
proof fn only_target_lasts(
  season: Season,
  equipment: Equipment,
  planned: [Entry],
  rival: [Entry],
  i: Int,
) {
  require is_plan(planned, season, equipment), is_feasible(rival, season, equipment)
  require 0 <= i < season.days.size, chooses_none_after(rival, i)
  require does_as_well(rival, planned, season, from: i)
  require planned[i].closing >= reserve(season, i, equipment.top_setting())
  claim rival[i].closing >= reserve(season, i, 0)
  claim lasting_level(season, i, equipment.top_setting()) == reserve(season, i, 0)
  decreases season.days.size - i

  rival_needs_reserve(season, equipment, planned, rival, i)
  if reserve(season, i, equipment.top_setting()) < reserve(season, i, 0) {
    only_target_lasts(season, equipment, planned, rival, i + 1)
  }
}
