// Runs the real main on a simulated machine, for the tests of the whole command.
import time
import server/scenarios { CommandResult, run_command, write_file }
import ../main
import ../soil { Soil }

pub fn with_tool(scene: fn()) { scenarios.run(main.main, autostart: false, scene) }

// All that a run needs besides its weather and its options.
pub data Field { soil: Soil, roots_csv: Text }

pub fn Field.with_roots(self, rows: Str) -> Field {
  Field { soil: @soil, roots_csv: "date,root_depth_mm\n{rows}" }
}

// Writes the two files, and returns the command line that reads them.
pub fn Field.prepare(self, weather_csv: Str, options: Str) -> Text {
  write_file("roots.csv", @roots_csv)
  write_file("weather.csv", weather_csv)
  "roots.csv weather.csv --soil-holds {@soil.holds} --start-moisture {@soil.start_moisture}"
    + " --deep-moisture {@soil.deep_moisture} --allowable-depletion {@soil.allowable_depletion}"
    + " {options}"
}

pub fn Field.run(self, weather_csv: Str, options: Str) -> CommandResult {
  run_command(@prepare(weather_csv, options))
}

// A tank of 20 mm that starts full and may lose 10.
pub const shallow = Field {
  soil: Soil { holds: 100, start_moisture: 100, deep_moisture: 50, allowable_depletion: 50 },
  roots_csv: "date,root_depth_mm\n2027-06-01,200\n",
}

// A tank of 40 mm that starts full and may lose 20.
pub const deep = Field {
  soil: Soil { ..shallow.soil, deep_moisture: 80 },
  roots_csv: "date,root_depth_mm\n2027-06-01,400\n",
}

// A tank that starts with 16 mm, holds 20, 25 and then 30, and may lose half.
pub const growing = Field {
  soil: Soil { ..shallow.soil, start_moisture: 80, deep_moisture: 60 },
  roots_csv: "date,root_depth_mm\n2027-06-01,200\n2027-06-03,300\n",
}

// Weather from 1 June 2027. Each day is its rain and use.
pub fn june(days: [Str]) -> Text { from_june("date,rain_mm,use_mm", days) }

// Weather from 1 June 2027. Each day is its rain, use and irrigation.
pub fn irrigated_june(days: [Str]) -> Text { from_june("date,rain_mm,use_mm,irrigation_mm", days) }

// Five days that dry the `growing` field past its limit, and then fill it.
pub fn hot_spell() -> Text { june(["0,4", "0,5", "0,12", "0,12.5", "40,3"]) }

fn from_june(header: Str, days: [Str]) -> Text {
  var weather = "{header}\n"
  for i, cells in days {
    date = time.Date { year: 2027, month: 6, day: 1 }.plus_days(i) else panic("tests are short")
    weather.add("{date},{cells}\n")
  }

  weather
}

pub fn refusal(message: Str) -> CommandResult {
  CommandResult { exit_code: 2, stderr: "rootzone: {message}\n" }
}

pub fn no_today_refusal() -> CommandResult {
  refusal(
    "weather.csv: the irrigation_mm column needs --today (to plan the whole season, give the"
      + " weather's first day), on line 1"
  )
}
