// The command: it reads the options and the files, and prints the report.
must only panic explicitly

import cli
import io
import system
import time
import ./balance { Balance }
import ./equipment { Equipment, Step }
import ./input
import ./report
import ./roots { Roots }
import ./schedule
import ./season { Season }
import ./soil { MillimetersPerMeter, Percent, Soil }
import ./tank { is_short }
import ./water { Water }
import ./weather { Weather }

// Says when to irrigate and how much, and names the days that fall short even so.
data Options {
  roots: cli.File,  // a CSV file with the columns date and root_depth_mm
  weather: cli.File,  // a CSV file with date, rain_mm, use_mm and, with --today, irrigation_mm
  soil_holds: MillimetersPerMeter,  // mm of usable water that a meter of soil can hold
  start_moisture: Percent,  // how full the root zone is when the first day begins
  deep_moisture: Percent,  // how full the soil below the roots is
  allowable_depletion: Percent,  // the share of capacity that can be spent before the crop suffers
  max_irrigation: Water,  // the most that the equipment can apply in a day
  irrigation_step: Step = 0.01,  // the equipment can only be set to whole multiples of this
  today: Text?,  // the first day left to plan (needed with irrigation_mm, and refused without it)
  end_moisture: Percent = 0,  // how full the root zone should be when the last day ends
  daily: Bool,  // print each day's water balance as CSV, in place of the report
}

Options is cli.Cli {
  roots as "ROOTS",
  weather as "WEATHER",
  soil_holds as "--soil-holds MM_PER_M",
  start_moisture as "--start-moisture PERCENT",
  deep_moisture as "--deep-moisture PERCENT",
  allowable_depletion as "--allowable-depletion PERCENT",
  max_irrigation as "--max-irrigation MM",
  irrigation_step as "--irrigation-step MM",
  today as "--today DATE",
  end_moisture as "--end-moisture PERCENT"
}

fn Options.equipment(self) -> Equipment {
  claim result.max_irrigation == @max_irrigation and result.step == @irrigation_step

  Equipment { max_irrigation: @max_irrigation, step: @irrigation_step }
}

fn Options.soil(self) -> Soil {
  claim result.holds == @soil_holds and result.allowable_depletion == @allowable_depletion
  claim result.start_moisture == @start_moisture and result.deep_moisture == @deep_moisture

  Soil {
    holds: @soil_holds,
    start_moisture: @start_moisture,
    deep_moisture: @deep_moisture,
    allowable_depletion: @allowable_depletion,
  }
}

// The file that the grower should look at.
fn Options.file_with(self, problem: season.Problem) -> cli.File {
  match problem {
    :no_root_depth(_) => @roots
    :no_weather | :no_such_day(_) | :overbooked(_, _) => @weather
  }
}

table Exit    | code: u8 {
  kept_up     | 0
  gave_help   | 0
  fell_short  | 1
  bad_input   | 2
  output_lost | 3
}

// A reason is worded by the module that finds the mistake. This one adds the file or the option.
type BadInput { source: Text, reason: Text }

fn bad_file(file: cli.File, reason: Str) -> BadInput { BadInput { source: file.text(), reason } }

fn read_text(file: cli.File) -> Text {
  // It passes on all that was read, and only fails if the read does.
  claim if succeeds { io.read_text returned result } else { io.read_text failed _ }

  io.read_text(file.path()) catch e { fail bad_file(file, "{e.reason}") }
}

fn load_roots(file: cli.File) -> Roots {
  claim if succeeds {
    any read_text(path) returned text { path == file and input.parse_roots(text) returned result }
  } else {
    read_text failed _ or input.parse_roots failed _
  }

  text = read_text(file)
  input.parse_roots(text) catch e { fail bad_file(file, "{e}") }
}

fn load_weather(file: cli.File, has_today: Bool) -> Weather {
  claim if succeeds {
    any read_text(path) returned text {
      path == file and input.parse_weather(text, has_today) returned result
    }
  } else {
    read_text failed _ or input.parse_weather failed _
  }

  text = read_text(file)
  input.parse_weather(text, has_today) catch e { fail bad_file(file, "{e}") }
}

// The option is read as text, since cli's refusal of a date such as 2027-06-31 wouldn't name it.
fn parse_today(option: Text?) -> time.Date? {
  claim fails == (option is some(text) and time.Date.parse(text) is none)
  claim if succeeds {
    result == if option is some(text) { time.Date.parse(text) } else { none }
  }

  text = try option
  date = time.Date.parse(text)
    else fail BadInput { source: "--today", reason: "{text} isn't a date, such as 2026-01-02" }
  date
}

fn load_season(options: Options) -> Season {
  // The season is made from both files, and from the figures that the options give.
  claim if succeeds {
    any Season.new(soil, roots, weather, today, end_moisture) returned season {
      season == result
        and parse_today(options.today) returned today
        and soil == options.soil()
        and end_moisture == options.end_moisture
        and load_roots(options.roots) returned roots
        and load_weather(options.weather, today is not none) returned weather
    }
  }

  claim if succeeds { result.can_apply_bookings(options.max_irrigation) }

  // It has no reasons of its own to refuse them.
  claim if fails {
    parse_today failed _
      or load_roots failed _
      or load_weather failed _
      or Season.new failed _
      or Season.check_bookings failed _
  }

  today = parse_today(options.today)
  roots = load_roots(options.roots)
  weather = load_weather(options.weather, has_today: today is not none)
  {
    season = Season(options.soil(), roots, weather, today, options.end_moisture)
    season.check_bookings(options.max_irrigation)
    season
  } catch problem {
    fail bad_file(options.file_with(problem), problem.message())
  }
}

fn stop(exit: Exit, message: Str) -> u8 {
  io.report(exit.code, "rootzone: {system.unquoted_line(message)}")
}

// Returns the code for `exit`, unless the output is lost.
fn print(output: Str, exit: Exit) -> u8 {
  io.with_stdout(add => add(output)) catch e {
    return stop(:output_lost, "the output is incomplete: {e}")
  }

  exit.code
}

fn main() -> u8 {
  // Every run either gives help, refuses its options, or loads the season that they give.
  claim cli.read<Options> returned _ or any cli.read<Options>(_, _, _, _, _) failed e {
    if e.reason is :help {
      io.with_stdout failed _ or (io.with_stdout returned _ and result == 0)
    } else {
      cli.report returned result
    }
  }

  claim after cli.read<Options>(_, _, _, _, _) returned options { load_season(options) called }
  claim if load_season failed _ { result == 2 and io.printed() == [] }

  // Whatever it prints goes by `with_stdout`, which notices lost output, and that exits with 3.
  claim Console.print never called and Console.line never called
  claim if io.with_stdout failed _ { result == 3 }

  // What's printed is the report on the plan, and the exit code says whether a day from today on
  // falls short.
  claim every load_season(options) returned season {
    entries = schedule.plan(season, options.equipment())
    expected = if options.daily {
      report.ledger(entries)
    } else {
      report.summary(season, entries, Balance(season, entries))
    }

    if io.with_stdout failed _ {
      result == 3
    } else {
      io.printed() == expected.bytes
        and result
          == if entries[season.first_planned..].any(entry => is_short(entry)) { 1 } else { 0 }
    }
  }

  // The grower is never told to apply more than the equipment can, even on a booked day. What
  // the schedule chooses is a whole number of their steps.
  claim every load_season(options) returned season {
    every i, entry in schedule.plan(season, options.equipment()) {
      (i < season.first_planned or entry.irrigation <= options.max_irrigation)
        and (season.days[i].given_irrigation is not none
          or entry.irrigation.units % options.irrigation_step.units == 0)
    }
  }

  options = cli.read<Options>("rootzone", prints_help: false) catch e {
    if e.reason is not :help { return cli.report(e) }
    return print(e.help.map(line => "{line.unquoted()}\n").join(""), :gave_help)
  }

  season = load_season(options) catch e { return stop(:bad_input, "{e.source}: {e.reason}") }
  entries = schedule.plan(season, options.equipment())
  output = if options.daily {
    report.ledger(entries)
  } else {
    report.summary(season, entries, Balance(season, entries))
  }

  falls_short = entries[season.first_planned..].any(entry => entry.falls_short())
  print(output, if falls_short { :fell_short } else { :kept_up })
}
