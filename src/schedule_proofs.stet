// Compares the plan with a rival: any other way to water the same season with the same equipment,
// that keeps the given irrigation.
part of schedule

// No rival leaves any day less short. So a day only falls short if nothing could have saved it.
pub proof fn no_rival_protects_better(
  season: Season,
  equipment: Equipment,
  rival: [Entry],
  i: Int,
) {
  require is_feasible(rival, season, equipment), 0 <= i < season.days.size
  claim plan(season, equipment)[i].shortfall() <= rival[i].shortfall()

  keeps_up(season, equipment, plan(season, equipment), rival, i)
}

// No rival misses the end moisture by less.
pub proof fn no_rival_ends_nearer(season: Season, equipment: Equipment, rival: [Entry]) {
  require is_feasible(rival, season, equipment)
  claim final_miss(plan(season, equipment), season) <= final_miss(rival, season)

  if rival.size > 0 {
    keeps_up(season, equipment, plan(season, equipment), rival, rival.size - 1)
  }
}

// A rival that does as well, on every day and at the end, uses at least as much water.
pub proof fn no_rival_uses_less(season: Season, equipment: Equipment, rival: [Entry]) {
  require is_feasible(rival, season, equipment)
  require does_as_well(rival, plan(season, equipment), season, from: 0)
  claim applied(plan(season, equipment)) <= applied(rival)

  planned = plan(season, equipment)
  if planned.size > 0 {
    spends_no_more(season, equipment, planned, rival, planned.size - 1)
    differ_by_steps(season, equipment, planned, rival, planned.size)
  }
}

// No watering could have waited. A rival that begins that day with no more in the tank, and skips
// it, ends up shorter on that day or a later one, or further from the end moisture, whatever else
// it does.
pub proof fn no_watering_can_wait(season: Season, equipment: Equipment, rival: [Entry], i: Int) {
  require is_feasible(rival, season, equipment), 0 <= i < season.days.size
  require is_scheduled(plan(season, equipment)[i])
  require rival[i].irrigation == 0, rival[i].opening <= plan(season, equipment)[i].opening
  claim not does_as_well(rival, plan(season, equipment), season, from: i)

  planned = plan(season, equipment)
  if does_as_well(rival, planned, season, from: i) {
    rival_needs_trigger_level(season, equipment, planned, rival, i)
  }
}

// No watering is cut short to be made up later. If the equipment could have applied a step more on
// day i, the next watering only comes after the tank has had no room for a step.
pub proof fn no_watering_stops_short(season: Season, equipment: Equipment, i: Int, later: Int) {
  require 0 <= i < later < season.days.size
  require is_scheduled(plan(season, equipment)[i])
  require plan(season, equipment)[i].irrigation + equipment.step <= equipment.max_irrigation
  require is_scheduled(plan(season, equipment)[later])
  claim not always_has_room(plan(season, equipment), equipment.step, i, later)

  planned = plan(season, equipment)
  if always_has_room(planned, equipment.step, i, later) {
    coasts(season, equipment, planned, i, later)
  }
}

spec fn always_has_room(entries: [Entry], room: Water, from: Int, to: Int) -> Bool {
  every i in max(from, 0)..min(to, entries.size) {
    entries[i].closing + room <= entries[i].day.capacity
  }
}

spec fn final_miss(entries: [Entry], season: Season) -> Water {
  season.end_miss(stored_before(entries, entries.size, season))
}

// Whether the rival ends as near the end moisture, and no day from day `from` on is shorter for it.
spec fn does_as_well(rival: [Entry], planned: [Entry], season: Season, from: Int) -> Bool {
  rival.size == planned.size
    and final_miss(rival, season) <= final_miss(planned, season)
    and every i in max(from, 0)..rival.size { rival[i].shortfall() <= planned[i].shortfall() }
}

spec fn applied(entries: [Entry]) -> Int { entries.sum(entry => entry.irrigation.units) }

spec fn is_plan(entries: [Entry], season: Season, equipment: Equipment) -> Bool {
  is_feasible(entries, season, equipment)
    and every i in 0..entries.size { follows_levels(entries[i], season, i, equipment) }
}

// After each day, the plan is either at its trigger level or above, or has as much as any rival.
proof fn keeps_up(season: Season, equipment: Equipment, planned: [Entry], rival: [Entry], i: Int) {
  require is_plan(planned, season, equipment), is_feasible(rival, season, equipment)
  require 0 <= i < season.days.size
  claim planned[i].closing >= min(trigger_level(season, i, equipment), rival[i].closing)
  claim planned[i].shortfall() <= rival[i].shortfall()

  if i > 0 { keeps_up(season, equipment, planned, rival, i - 1) }
}

// A rival that fell below both the trigger level and the plan would be shorter on some later day,
// or further from the end moisture.
proof fn rival_needs_trigger_level(
  season: Season,
  equipment: Equipment,
  planned: [Entry],
  rival: [Entry],
  i: Int,
) {
  require is_plan(planned, season, equipment), is_feasible(rival, season, equipment)
  require does_as_well(rival, planned, season, from: i), 0 <= i < season.days.size
  claim rival[i].closing >= min(trigger_level(season, i, equipment), planned[i].closing)
  decreases season.days.size - i

  if i + 1 < season.days.size {
    rival_needs_trigger_level(season, equipment, planned, rival, i + 1)
  }
}

// The part of what day i leaves in the tank that the crop or the end moisture will need.
spec fn useful_stock(entry: Entry, season: Season, i: Int) -> Int {
  min(entry.closing, target_level(season, i)).units
}

// If the plan has applied more than a rival so far, the difference is still in the tank, and
// useful. Or else the plan has rounded up, to a step that the rival still has to apply.
proof fn spends_no_more(
  season: Season,
  equipment: Equipment,
  planned: [Entry],
  rival: [Entry],
  i: Int,
) {
  require is_plan(planned, season, equipment), is_feasible(rival, season, equipment)
  require does_as_well(rival, planned, season, from: 0), 0 <= i < season.days.size

  spec extra = applied(planned[..i + 1]) - applied(rival[..i + 1])
  spec rival_stock = useful_stock(rival[i], season, i)
  spec lasting = lasting_level(season, i, equipment).units
  claim extra <= useful_stock(planned[i], season, i) - rival_stock
    or (planned[i].closing >= target_level(season, i)
      and extra - equipment.step.units < lasting - rival_stock)

  if i > 0 {
    spends_no_more(season, equipment, planned, rival, i - 1)
    differ_by_steps(season, equipment, planned, rival, i)
    rival_needs_trigger_level(season, equipment, planned, rival, i - 1)
  }
}

// Two schedules have the same given irrigation, so their totals are whole steps apart.
proof fn differ_by_steps(season: Season, equipment: Equipment, a: [Entry], b: [Entry], days: Int) {
  require is_feasible(a, season, equipment), is_feasible(b, season, equipment)
  require 0 <= days <= season.days.size
  claim (applied(a[..days]) - applied(b[..days])) % equipment.step.units == 0

  if days > 0 { differ_by_steps(season, equipment, a, b, days - 1) }
}

// A watering that comes within a step of its target level lasts, with no other, until the tank is
// within a step of full.
proof fn coasts(season: Season, equipment: Equipment, planned: [Entry], i: Int, later: Int) {
  require is_plan(planned, season, equipment), 0 <= i <= later < season.days.size
  require is_scheduled(planned[i]),
    planned[i].irrigation + equipment.step <= equipment.max_irrigation
  require always_has_room(planned, equipment.step, i, later)
  claim planned[later].closing + equipment.step > target_level(season, later)
  claim planned[later].closing >= lasting_level(season, later, equipment)
  claim if later > i { not is_scheduled(planned[later]) }

  if later > i { coasts(season, equipment, planned, i, later - 1) }
}
