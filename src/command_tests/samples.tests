// Generated seasons, and the files and options that give them to the command. Amounts of water are
// whole hundredths of a millimeter.
import time
import ../soil { Percent, Soil }
import ./harness { Field }

pub type Hundredths = Int where 0 <= it <= 1500
type Growth = Int where 0 <= it <= 200
type DayCount = Int where 0 <= it <= 20
pub data SampleDay { rain: Hundredths?, demand: Hundredths, irrigation: Hundredths? }
type SampleDays = List<SampleDay> where 1 <= it.size <= 45
pub data RootStep { days_skipped: DayCount, growth: Growth }

// Each season begins shortly before one of these dates, so that it's likely to cross it.
table Landmark   | date: Str {
  new_month      | "2027-08-01"
  new_year       | "2028-01-01"
  leap_day       | "2028-02-29"
  no_leap_day    | "2100-03-01"
  computer_epoch | "1970-01-01"
}

// The root dates may be days or weeks apart, and may end before the weather does, or after.
pub data Sample {
  landmark: Landmark,
  days_to_landmark: DayCount,
  days_since_planting: DayCount,
  planting_depth: Growth,
  root_steps: List<RootStep>,
  days: SampleDays,
  end_moisture: Percent,
} where root_steps.size <= 45

// Days are counted from the first day of weather.
pub fn Sample.date(self, day: Int) -> Text {
  date = time.Date.parse(@landmark.date)?.plus_days(day - @days_to_landmark)
  "{date else panic("it's far from the calendar's ends")}"
}

// Each given root depth, after its day.
fn Sample.root_points(self) -> List<(Int, Int)> {
  var day = -@days_since_planting, depth = Int(@planting_depth)
  var points: List<(Int, Int)> = [(day, depth)]
  for step in @root_steps {
    day += 1 + step.days_skipped
    depth += step.growth
    points.push((day, depth))
  }

  points
}

pub fn decimal(hundredths: Int) -> Text { "{hundredths / 100}.{(hundredths % 100).zero_pad(2)}" }

// What the grower adds to a sample. With no `cells`, the weather has no irrigation column.
pub data Run { limit: Int, step: Int? = none, cells: List<Int?> = [], first_planned: Int? = none }

// Every amount that the equipment can be set to, in order.
pub fn Run.settings(self) -> List<Int> {
  var amounts = List<Int>()
  for amount in 0..=@limit by (@step else 1) { amounts.push(amount) }
  amounts
}

pub fn Run.top(self) -> Int { @limit - @limit % (@step else 1) }

// What a day gets, if that isn't up to the schedule.
pub fn Run.given(self, day: Int) -> Int? {
  cell = if @cells.is_empty() { none } else { @cells[day] }
  if day < (@first_planned else 0) { cell else 0 } else { cell }
}

// The sample's irrigation is the record before today, and after that is cut to what can be booked.
pub fn replan_of(sample: Sample, limit: Int, first_planned: Int) -> Run {
  var cells = List<Int?>()
  for i, day in sample.days {
    is_past = i < first_planned
    cells.push(day.irrigation.map(amount => if is_past { amount } else { min(amount, limit) }))
  }

  Run { limit, cells, first_planned }
}

// Writes the files, and returns the command line.
pub fn prepare(soil: Soil, sample: Sample, run: Run) -> Text {
  var roots_csv = "date,root_depth_mm\n"
  var weather = "date,rain_mm,use_mm{if run.cells.is_empty() { "" } else { ",irrigation_mm" }}\n"
  for (day, depth) in sample.root_points() { roots_csv.add("{sample.date(day)},{depth}\n") }
  for i, day in sample.days {
    weather.add("{sample.date(i)},{decimal(day.rain else 0)},{decimal(day.demand)}")
    if not run.cells.is_empty() {
      weather.add(",{run.cells[i].map(amount => decimal(amount)) else ""}")
    }

    weather.push('\n')
  }

  var options = "--max-irrigation {decimal(run.limit)}"
  if run.step is some(step) { options.add(" --irrigation-step {decimal(step)}") }
  if run.first_planned is some(day) { options.add(" --today {sample.date(day)}") }
  if sample.end_moisture > 0 { options.add(" --end-moisture {sample.end_moisture}") }
  Field { soil, roots_csv }.prepare(weather, options)
}
