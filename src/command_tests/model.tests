// A plain, slow model of the spec. It calls none of the program's code, and has to stay that way,
// or one slip would change both.
import ../soil { Soil }
import ./samples { Run, Sample, decimal }

// The ledger's columns after the date.
pub type Column =
  | capacity
  | start
  | rain
  | irrigation
  | new_soil
  | used
  | drainage
  | end
  | depletion
  | allowable
  | short

pub fn column_of(rows: [List<Int>], column: Column) -> List<Int> {
  rows.map(row => row[Int(column)])
}

// Adds up each step's growth, as far as it has got by that day.
fn model_depth(sample: Sample, day: Int) -> Int {
  var depth = Int(sample.planting_depth), days_left = day + sample.days_since_planting
  for step in sample.root_steps {
    length = 1 + step.days_skipped
    depth += step.growth * days_left.clamp(0, length) / length
    days_left -= length
  }

  depth
}

// The numbers in the ledger's rows, for a given schedule.
pub fn model_ledger(soil: Soil, sample: Sample, irrigations: [Int]) -> List<List<Int>> {
  var capacity = model_depth(sample, 0) * soil.holds / 10
  var stored = capacity * soil.start_moisture / 100, rows = List<List<Int>>()
  for i, day in sample.days {
    found_before = capacity * soil.deep_moisture / 100
    capacity = model_depth(sample, i) * soil.holds / 10
    found = capacity * soil.deep_moisture / 100 - found_before
    allowable = capacity * soil.allowable_depletion / 100
    rain = day.rain else 0
    level = stored + found + rain + irrigations[i] - day.demand
    end = level.clamp(0, capacity)
    used = day.demand + min(level, 0)
    drained = max(level - capacity, 0)
    short = max(capacity - level - allowable, 0)
    flows: List<Int> = [capacity, stored, rain, irrigations[i], found, used, drained]
    rows.push(flows + [end, capacity - end, allowable, short])
    stored = end
  }

  rows
}

pub fn model_end_miss(sample: Sample, rows: [List<Int>]) -> Int {
  last = rows[rows.size - 1]
  max(last[Int(Column.capacity)] * sample.end_moisture / 100 - last[Int(Column.end)], 0)
}

// Carries on from `start` to the season's end, with `amount` on each day that's left open.
pub fn finish(sample: Sample, run: Run, start: [Int], amount: Int) -> List<Int> {
  var irrigations = copy start
  for day in start.size..sample.days.size { irrigations.push(run.given(day) else amount) }
  irrigations
}

// More water never makes any part of this worse, so equal totals mean that every part is equal.
fn model_harm(soil: Soil, sample: Sample, irrigations: [Int]) -> Int {
  rows = model_ledger(soil, sample, irrigations)
  column_of(rows, :short).sum() + model_end_miss(sample, rows)
}

// The irrigation for the day after `so_far`, found by trying amounts on the model.
pub fn model_irrigation(soil: Soil, sample: Sample, run: Run, so_far: [Int]) -> Int {
  if run.given(so_far.size) is some(given) { return given }

  // It waits if running flat out from tomorrow does as well as from today.
  best = model_harm(soil, sample, finish(sample, run, so_far, run.top()))
  if model_harm(soil, sample, finish(sample, run, so_far + [0], run.top())) == best { return 0 }

  // The refill is all that would do any good if this were the last watering.
  least_harm = model_harm(soil, sample, finish(sample, run, so_far + [run.top()], 0))
  refill = List.filled_by(run.top(), amount => amount).partition_point(amount => {
    model_harm(soil, sample, finish(sample, run, so_far + [amount], 0)) > least_harm
  })

  settings = run.settings()
  above = settings.partition_point(amount => amount < refill)
  if settings[above] == refill { return refill }

  // Between two steps, it takes the lower if that does as well with no other watering for a while.
  days = model_horizon(soil, sample, finish(sample, run, so_far + [refill], 0), so_far.size)
  coasting = finish(sample, run, so_far + [settings[above - 1]], 0)[..days]
  lasts = model_harm(soil, sample, finish(sample, run, coasting, run.top())) == best
  settings[if lasts { above - 1 } else { above }]
}

// How many of the season's days a refill on day `from` has to cover. That's all of them if it sees
// out the season, and otherwise up to the last full tank before it runs short.
fn model_horizon(soil: Soil, sample: Sample, irrigations: [Int], from: Int) -> Int {
  rows = model_ledger(soil, sample, irrigations)
  var days = from + 1
  for day in from..rows.size {
    if rows[day][Int(Column.short)] > 0 { return days }
    if rows[day][Int(Column.depletion)] == 0 { days = day + 1 }
  }

  if model_end_miss(sample, rows) > 0 { days } else { rows.size }
}

fn nonzero_days(sample: Sample, amounts: [Int], from: Int, to: Int) -> List<Text> {
  var lines = List<Text>()
  for i in from..to {
    if amounts[i] > 0 { lines.push("{sample.date(i)} {decimal(amounts[i])}") }
  }

  lines
}

// The lines of the whole report, with single spaces.
pub fn model_summary(sample: Sample, rows: [List<Int>], first_planned: Int) -> List<Text> {
  waterings = nonzero_days(sample, column_of(rows, :irrigation), first_planned, rows.size)
  shortfalls = nonzero_days(sample, column_of(rows, :short), first_planned, rows.size)
  past_waterings = nonzero_days(sample, column_of(rows, :irrigation), 0, first_planned)
  past_shortfalls = nonzero_days(sample, column_of(rows, :short), 0, first_planned)
  watering = match waterings.size {
    0 => "no irrigation"
    1 => "irrigate on 1 day"
    else => "irrigate on {waterings.size} days"
  }

  verdict = match shortfalls.size {
    0 => "No day falls short."
    1 => "The equipment can't keep up: 1 day falls short."
    else => "The equipment can't keep up: {shortfalls.size} days fall short."
  }

  var lines: List<Text> = [
    "{sample.date(first_planned)} to {sample.date(rows.size - 1)}: {watering}.",
    verdict,
  ]
  miss = model_end_miss(sample, rows)
  if miss > 0 {
    lines.push("The last day ends {decimal(miss)} mm below the end moisture.")
  }

  if not waterings.is_empty() { lines += ["", "Irrigate on mm"] + waterings }
  if not shortfalls.is_empty() { lines += ["", "Falls short on by mm"] + shortfalls }
  if not past_waterings.is_empty() { lines += ["", "Irrigated on mm"] + past_waterings }
  if not past_shortfalls.is_empty() { lines += ["", "Fell short on by mm"] + past_shortfalls }
  lines + [
    "",
    "Water balance mm",
    "Stored at the start {decimal(column_of(rows, :start)[0])}",
    "+ Rain {decimal(column_of(rows, :rain).sum())}",
    "+ Irrigation {decimal(column_of(rows, :irrigation).sum())}",
    "+ Newly reached soil {decimal(column_of(rows, :new_soil).sum())}",
    "- Crop use {decimal(column_of(rows, :used).sum())}",
    "- Drainage {decimal(column_of(rows, :drainage).sum())}",
    "= Stored at the end {decimal(column_of(rows, :end)[rows.size - 1])}",
  ]
}
