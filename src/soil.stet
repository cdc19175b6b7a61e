// The grower's figures for the soil, and how much water it holds down to a given root depth.
// Everything here rounds down to a hundredth of a millimeter.
import ./water { Water }

// These are whole numbers, so that a depth in meters such as 0.3, or a fraction such as 0.5, is
// refused and not misread.
pub type Depth = Int where 0 <= it <= 1_000_000_000  // in millimeters, with Water's limit
pub type MillimetersPerMeter = Int where 1 <= it <= 1000
pub type Percent = Int where 0 <= it <= 100

// Each percentage is a share of capacity.
pub data Soil {
  holds: MillimetersPerMeter,
  start_moisture: Percent,
  deep_moisture: Percent,
  allowable_depletion: Percent,
}

pub fn Soil.capacity(self, depth: Depth) -> Water {
  // Millimeters times millimeters per meter gives thousandths of a millimeter.
  claim result.units * 10 <= depth * @holds < (result.units + 1) * 10

  Water.units(depth * @holds / 10)
}

pub fn share(whole: Water, percent: Percent) -> Water {
  claim result.units * 100 <= whole.units * percent < (result.units + 1) * 100
  claim result <= whole

  Water.units(whole.units * percent / 100)
}

// The water that roots find as they grow from one depth to another. It's the difference of two
// rounded amounts, since rounding each day's thin layer by itself would lose a little every day.
pub fn Soil.water_between(self, from: Depth, to: Depth) -> Water {
  require from <= to

  // New soil never brings more than it can hold.
  claim result <= @capacity(to) - @capacity(from)

  // It's as moist as the deep soil, to less than 0.01 mm.
  claim (result.units - 1) * 100
    < (@capacity(to) - @capacity(from)).units * @deep_moisture
    < (result.units + 1) * 100

  share(@capacity(to), @deep_moisture) - share(@capacity(from), @deep_moisture)
}
