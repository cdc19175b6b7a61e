// The water balance for a whole season.
import ./schedule { stored_before }
import ./season { Season }
import ./tank { Entry }
import ./water { Millimeters, Water }
import ./weather { calendar_days }

pub type Balance {
  pub readonly opening: Water,
  pub readonly new_soil_water: Millimeters = 0,
  pub readonly rain: Millimeters = 0,
  pub readonly irrigation: Millimeters = 0,
  pub readonly used: Millimeters = 0,
  pub readonly drained: Millimeters = 0,
  pub readonly closing: Water,
}
  // Water is never invented or lost.
  claim @closing == @opening + @new_soil_water + @rain + @irrigation - @used - @drained

pub fn Balance.new(season: Season, entries: [Entry]) -> Balance {
  require entries.size <= calendar_days
  proved require every i in 0..entries.size {
    entries[i].opening == stored_before(entries, i, season)
  }

  claim result.opening == season.opening
  claim result.new_soil_water == entries.sum(entry => entry.day.new_soil_water)
  claim result.rain == entries.sum(entry => entry.day.rain)
  claim result.irrigation == entries.sum(entry => entry.irrigation)
  claim result.used == entries.sum(entry => entry.used)
  claim result.drained == entries.sum(entry => entry.drained)
  claim result.closing == stored_before(entries, entries.size, season)

  var total = Balance { opening: season.opening, closing: season.opening }
  for at, entry in entries {
    // No total can overflow. A day drains at most its opening store and its three inflows.
    spec most = at * 100_000_000_000  // Water's limit for each day so far, in hundredths

    invariant 0 <= total.new_soil_water.units <= most and 0 <= total.rain.units <= most
    invariant 0 <= total.irrigation.units <= most and 0 <= total.used.units <= most
    invariant 0 <= total.drained.units <= 4 * most

    total = Balance {
      opening: total.opening,
      new_soil_water: total.new_soil_water + entry.day.new_soil_water,
      rain: total.rain + entry.day.rain,
      irrigation: total.irrigation + entry.irrigation,
      used: total.used + entry.used,
      drained: total.drained + entry.drained,
      closing: entry.closing,
    }
  }

  total
}
