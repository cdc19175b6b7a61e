// The root zone as a tank, and what one day does to it.
import time
import ./water { Millimeters, Water }

// All that is known about a day before the schedule decides whether to irrigate.
pub data Day {
  date: time.Date,
  capacity: Water,
  allowable_depletion: Water,
  new_soil_water: Water,  // what was already in the soil that the roots reached today
  rain: Water,
  demand: Water,                    // what the crop uses, if the water is there
  given_irrigation: Water? = none,  // exactly what the day gets, if the grower has settled that
} where allowable_depletion <= capacity

// The least that the tank can hold at the end of the day without the crop suffering.
pub fn Day.safe_level(self) -> Water { @capacity - @allowable_depletion }

// What the day adds to the tank without irrigation. It's negative on a drying day.
pub fn Day.net_gain(self) -> Millimeters { @new_soil_water + @rain - @demand }

// One day's line in the ledger.
pub type Entry {
  pub readonly day: Day,
  pub readonly opening: Water,
  pub readonly irrigation: Water,
  pub readonly used: Water,
  pub readonly drained: Millimeters,
  pub readonly closing: Water,
}
  // Water is never invented or lost.
  claim @closing == @opening + @day.new_soil_water + @day.rain + @irrigation - @used - @drained
  claim @closing <= @day.capacity
  claim @drained >= 0
  claim if @drained > 0 { @closing == @day.capacity }
  // The crop only goes without when there's nothing left.
  claim @used <= @day.demand
  claim if @used < @day.demand { @closing == 0 and @drained == 0 }

// The day's water comes in, then the crop drinks, and then whatever doesn't fit drains away.
pub fn Day.run(self, opening: Water, irrigation: Water) -> Entry {
  claim result.day == self and result.opening == opening and result.irrigation == irrigation

  available = opening + @new_soil_water + @rain + irrigation
  used = min(@demand, available)
  closing = min(available - used, @capacity)
  Entry { day: self, opening, irrigation, used, drained: available - used - closing, closing }
}

pub fn Entry.depletion(self) -> Water { @day.capacity - @closing }

// How much more water the day needed. Use that an empty tank couldn't supply counts too, or a crop
// whose allowable depletion is 100% could go without and never be reported.
pub fn Entry.shortfall(self) -> Millimeters {
  claim result >= 0

  // It's what the day's water lacks, to meet the crop's use and still end within the limit.
  spec supply = @opening + @day.new_soil_water + @day.rain + @irrigation
  claim result == max(@day.demand + @day.capacity - @day.allowable_depletion - supply, 0)

  max(@day.safe_level() - @closing, 0) + (@day.demand - @used)
}

// The day ended past the allowable depletion, or the crop went without.
pub spec fn is_short(entry: Entry) -> Bool {
  entry.day.capacity - entry.closing > entry.day.allowable_depletion
    or entry.used < entry.day.demand
}

pub fn Entry.falls_short(self) -> Bool {
  claim result == is_short(self)

  @shortfall() > 0
}

// The shortfall is exactly the extra water that would have saved the day. Schedules are compared
// by it, so this says what it means without the formula.
pub proof fn shortfall_would_save(entry: Entry, irrigation: Water) {
  require irrigation >= entry.irrigation
  claim entry.day.run(entry.opening, irrigation).falls_short()
    == (irrigation - entry.irrigation < entry.shortfall())
}
