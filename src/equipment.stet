// The amounts that the grower's equipment can be set to.
import ./water { Millimeters, Water }

pub type Step = Millimeters where 0.01 <= it <= 1_000_000_000  // with Water's limit

pub data Equipment {
  max_irrigation: Water,  // the most that it can apply in a day
  step: Step,             // it can only be set to whole multiples of this
}

pub spec fn Equipment.can_be_set_to(self, amount: Water) -> Bool {
  amount <= @max_irrigation and amount.units % @step.units == 0
}

// It's 0 if even one step is too much for a day.
pub fn Equipment.top_setting(self) -> Water {
  claim @can_be_set_to(result) and result + @step > @max_irrigation

  @round_down(@max_irrigation)
}

pub fn Equipment.round_down(self, amount: Millimeters) -> Millimeters {
  require amount >= 0
  claim result.units % @step.units == 0 and 0 <= result <= amount and amount - result < @step

  Millimeters.units(amount.units - amount.units % @step.units)
}

pub fn Equipment.round_up(self, amount: Millimeters) -> Millimeters {
  require 0 <= amount <= 2_000_000_000  // enough to fill the largest tank and meet a day's use
  claim result.units % @step.units == 0 and amount <= result and result - amount < @step

  Millimeters.units(amount.units.round_up(@step.units))
}
