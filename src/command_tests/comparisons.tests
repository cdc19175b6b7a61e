// Runs the command on generated seasons, and compares it with the model and with its other runs.
import server/scenarios { CommandResult, run_command }
import ../soil { Soil }
import ./harness { no_today_refusal, with_tool }
import ./model { column_of, finish, model_end_miss, model_irrigation, model_ledger, model_summary }
import ./samples { Hundredths, Run, Sample, prepare, replan_of }

type Position = Int where 0 <= it < 45
type StepSize = Int where 1 <= it <= 1500

// The limit is drawn as steps and a remainder, so that it's seldom less than one step.
type StepCount = Int where 0 <= it <= 8

fn ledger_numbers(daily: CommandResult) -> List<List<Int>> {
  printed = daily.stdout.lines()[1..]
  printed.map(row => row.split(',').filter_map(cell => cell.replace(".", "").to_int()))
}

fn compare_with_model(soil: Soil, sample: Sample, run: Run) {
  line = prepare(soil, sample, run)
  daily = run_command("{line} --daily")
  for i, row in daily.stdout.lines()[1..] { expect row.starts_with("{sample.date(i)},") }

  numbers = ledger_numbers(daily)
  irrigations = column_of(numbers, :irrigation)
  rows = model_ledger(soil, sample, irrigations)
  expect numbers == rows
  for i, amount in irrigations {
    expect amount == model_irrigation(soil, sample, run, irrigations[..i])
  }

  first_planned = run.first_planned else 0
  expect irrigations[first_planned..].all(amount => amount <= run.limit)
  for i, amount in irrigations {
    if run.given(i) is none { expect amount % (run.step else 1) == 0 }
  }

  // A day is only as short as it would be with the equipment running flat out whenever it may.
  flat_out = model_ledger(soil, sample, finish(sample, run, [], run.top()))
  shortfalls = column_of(flat_out, :short)
  expect column_of(rows, :short) == shortfalls
  expect model_end_miss(sample, rows) == model_end_miss(sample, flat_out)

  summary = run_command(line)
  expect summary.stdout.lines().map(text => text.words().list().join(" "))
    == model_summary(sample, rows, first_planned)
  expect summary.exit_code == if shortfalls[first_planned..].sum() == 0 { 0 } else { 1 }
  expect daily.exit_code == summary.exit_code
}

test "a whole season's ledger and report agree with the model" (
  soil: Soil,
  sample: Sample,
  limit: Hundredths,
) with scenarios {
  with_tool(() => compare_with_model(soil, Sample { ..sample, end_moisture: 0 }, Run { limit }))
}

test "a replan's ledger and report agree with the model" (
  soil: Soil,
  sample: Sample,
  limit: Hundredths,
  first_planned: Position?,
) with scenarios {
  run = replan_of(sample, limit, (first_planned else 0) % sample.days.size)
  with_tool(() => compare_with_model(soil, sample, run))
}

test "every replan is refused without --today" (
  soil: Soil,
  sample: Sample,
  limit: Hundredths,
  first_planned: Position?,
) with scenarios {
  run = replan_of(sample, limit, (first_planned else 0) % sample.days.size)
  with_tool(() => {
    expect run_command(prepare(soil, sample, Run { ..run, first_planned: none }))
      == no_today_refusal()
  })
}

test "the ledger and report for whole steps agree with the model" (
  soil: Soil,
  sample: Sample,
  step: StepSize,
  steps: StepCount,
  spare: Hundredths,
  first_planned: Position?,
) with scenarios {
  limit = steps * step + spare % step
  run = if first_planned is some(day) {
    replan_of(sample, limit, day % sample.days.size)
  } else {
    Run { limit }
  }

  with_tool(() => compare_with_model(soil, sample, Run { ..run, step }))
}

test "a step of 0.01 gives the same ledger as no --irrigation-step" (
  soil: Soil,
  sample: Sample,
  limit: Hundredths,
) with scenarios {
  with_tool(() => {
    line = "{prepare(soil, sample, replan_of(sample, limit, 0))} --daily"
    expect run_command("{line} --irrigation-step 0.01") == run_command(line)
  })
}

test "following the plan, recording it and moving today on changes no day's figures" (
  soil: Soil,
  sample: Sample,
  limit: Hundredths,
  step: StepSize?,
  start: Position,
  days_later: Position,
  writes_zeros: Bool,
) with scenarios {
  first_planned = start % sample.days.size
  later = first_planned + days_later % (sample.days.size - first_planned)
  run = Run { ..replan_of(sample, limit, first_planned), step }
  with_tool(() => {
    planned = run_command("{prepare(soil, sample, run)} --daily")
    var rerun = Run { ..run, first_planned: later }
    for i, amount in column_of(ledger_numbers(planned), :irrigation)[..later] {
      rerun.cells[i] = if amount > 0 or writes_zeros { amount } else { none }
    }

    expect run_command("{prepare(soil, sample, rerun)} --daily").stdout == planned.stdout
  })
}
