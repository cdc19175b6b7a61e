// These tests run the real main on a simulated machine.
import server/scenarios { CommandResult, run_command, start_command, write_file }

const roots_csv = "date,root_depth_mm\n2027-06-01,200\n2027-06-03,300\n"
const weather_csv = """
  date,rain_mm,use_mm
  2027-06-01,0,4
  2027-06-02,0,5
  2027-06-03,0,12
  2027-06-04,0,12.5
  2027-06-05,40,3
  """

fn with_tool(scene: fn()) {
  scenarios.run(
    main,
    autostart: false,
    files: [("roots.csv", roots_csv), ("weather.csv", weather_csv)],
    scene,
  )
}

fn arguments(max_irrigation: Str = "10", allowable_depletion: Str = "50") -> Text {
  "roots.csv weather.csv --soil-holds 100 --start-moisture 80 --deep-moisture 60"
    + " --allowable-depletion {allowable_depletion} --max-irrigation {max_irrigation}"
}

fn refusal(message: Str) -> CommandResult {
  CommandResult { exit_code: 2, stderr: "rootzone: {message}\n" }
}

// By hand: the tank starts with 16 mm and holds 20, 25 and then 30. Left alone, it ends the first
// days with 12, 10 and 1, against limits of 10, 12.5 and 15.
test "says when to irrigate and how much" with scenarios {
  stdout = """
    2027-06-01 to 2027-06-05: irrigate on 3 days.
    No day falls short.

    Irrigate on     mm
    2027-06-02   10.00
    2027-06-03   10.00
    2027-06-04    6.50

    Water balance             mm
      Stored at the start  16.00
    + Rain                 40.00
    + Irrigation           26.50
    + Newly reached soil    6.00
    - Crop use             36.50
    - Drainage             22.00
    = Stored at the end    30.00

    """
  with_tool(() => { expect run_command(arguments()) == CommandResult { stdout } })
}

test "names the days when the equipment can't keep up" with scenarios {
  stdout = """
    2027-06-01 to 2027-06-05: irrigate on 4 days.
    The equipment can't keep up: 2 days fall short.

    Irrigate on    mm
    2027-06-01   4.00
    2027-06-02   4.00
    2027-06-03   4.00
    2027-06-04   4.00

    Falls short on  by mm
    2027-06-03       2.00
    2027-06-04      10.50

    Water balance             mm
      Stored at the start  16.00
    + Rain                 40.00
    + Irrigation           16.00
    + Newly reached soil    6.00
    - Crop use             36.50
    - Drainage             11.50
    = Stored at the end    30.00

    """
  with_tool(() => {
    expect run_command(arguments(max_irrigation: "4")) == CommandResult { exit_code: 1, stdout }
  })
}

test "a crop that runs dry falls short, even with all of its water allowed" with scenarios {
  with_tool(() => {
    outcome = run_command(arguments(max_irrigation: "0", allowable_depletion: "100"))
    expect outcome.exit_code == 1
    expect outcome.stdout.contains(
      "no irrigation.\nThe equipment can't keep up: 1 day falls short."
    )
    expect outcome.stdout.contains("\n2027-06-04      11.50\n")
    expect outcome.stdout.contains("\n- Crop use             25.00\n")
  })
}

test "a bad file is named, and no schedule is printed" with scenarios {
  with_tool(() => {
    expect run_command(arguments().replace("weather.csv", "gone.csv"))
      == refusal("gone.csv: no such file or folder")

    write_file("roots.csv", "date,root_depth_mm\n2027-06-01,0.3\n")
    expect run_command(arguments())
      == refusal("roots.csv: root_depth_mm: must be a whole number, on line 2")

    write_file("roots.csv", "date,root_depth_mm\n2027-06-02,300\n")
    expect run_command(arguments()) == refusal(
      "roots.csv: there's no root depth on or before 2027-06-01, when the weather begins"
    )

    write_file("weather.csv", "date,rain_mm,use_mm\n2027-06-02,-1,0\n")
    expect run_command(arguments())
      == refusal("weather.csv: rain_mm: must be 0 to 1000000000, on line 2")

    write_file("weather.csv", each("", "date,rain_mm,use_mm\n"))
    expect run_command(arguments()) == refusal("weather.csv: there are no days")
  })
}

test "a figure that's missing or out of range is refused" with scenarios {
  (line, option) = each(
    (arguments(allowable_depletion: "0.5"), "--allowable-depletion"),
    (arguments(allowable_depletion: "101"), "--allowable-depletion"),
    (arguments(max_irrigation: "-1"), "--max-irrigation"),
    (arguments().replace("--deep-moisture 60", ""), "--deep-moisture"),
  )

  with_tool(() => {
    outcome = run_command(line)
    expect outcome.exit_code == 2 and outcome.stdout == ""
    expect outcome.stderr.lines()[0].contains(option)
  })
}

test "a reader that goes away ends the tool with 141" with scenarios {
  with_tool(() => {
    process = start_command(arguments())
    process.close_output()
    expect process.wait_for_exit(1m) == 141
  })
}

test "--daily prints each day's balance" with scenarios {
  stdout = """
    date,capacity_mm,start_mm,rain_mm,irrigation_mm,new_soil_mm,used_mm,drainage_mm,end_mm,depletion_mm,allowable_mm,short_mm
    2027-06-01,20.00,16.00,0.00,4.00,0.00,4.00,0.00,16.00,4.00,10.00,0.00
    2027-06-02,25.00,16.00,0.00,4.00,3.00,5.00,0.00,18.00,7.00,12.50,0.00
    2027-06-03,30.00,18.00,0.00,4.00,3.00,12.00,0.00,13.00,17.00,15.00,2.00
    2027-06-04,30.00,13.00,0.00,4.00,0.00,12.50,0.00,4.50,25.50,15.00,10.50
    2027-06-05,30.00,4.50,40.00,0.00,0.00,3.00,11.50,30.00,0.00,15.00,0.00

    """
  with_tool(() => {
    expect run_command("{arguments(max_irrigation: "4")} --daily")
      == CommandResult { exit_code: 1, stdout }
  })
}

type Hundredths = Int where 0 <= it <= 1500
type Growth = Int where 0 <= it <= 200
data SampleDay { growth: Growth, rain: Hundredths?, demand: Hundredths }
type SampleDays = List<SampleDay> where 1 <= it.size <= 31

fn decimal(hundredths: Int) -> Text { "{hundredths / 100}.{(hundredths % 100).zero_pad(2)}" }
fn july(index: Int) -> Text { "2027-07-{(index + 1).zero_pad(2)}" }

fn write_sample(days: [SampleDay]) {
  var roots = "date,root_depth_mm\n", weather = "date,rain_mm,use_mm\n", depth = 0
  for i, day in days {
    depth += day.growth
    roots.add("{july(i)},{depth}\n")
    weather.add("{july(i)},{decimal(day.rain else 0)},{decimal(day.demand)}\n")
  }

  write_file("roots.csv", roots)
  write_file("weather.csv", weather)
}

// A plain model of the spec, which gives the numbers in the ledger's rows for a given schedule.
fn model_ledger(soil: Soil, days: [SampleDay], irrigations: [Int]) -> List<List<Int>> {
  var depth = 0, capacity = days[0].growth * soil.holds / 10
  var stored = capacity * soil.start_moisture / 100, rows = List<List<Int>>()
  for i, day in days {
    found_before = capacity * soil.deep_moisture / 100
    depth += day.growth
    capacity = depth * soil.holds / 10
    found = capacity * soil.deep_moisture / 100 - found_before
    allowable = capacity * soil.allowable_depletion / 100
    rain = day.rain else 0
    level = stored + found + rain + irrigations[i] - day.demand
    end = level.clamp(0, capacity)
    used = day.demand + min(level, 0)
    drained = max(level - capacity, 0)
    short = max(capacity - level - allowable, 0)
    flows: List<Int> = [capacity, stored, rain, irrigations[i], found, used, drained]
    rows.push(flows + [end, capacity - end, allowable, short])
    stored = end
  }

  rows
}

const irrigation_column = 3
const short_column = 10

// The rows under one of the report's titles, with single spaces.
fn listed_under(title: Str, summary: Str) -> List<Text> {
  section = summary.split_text("\n\n").first_where(text => text.starts_with(title)) else return []
  section.lines()[1..].map(line => line.words().list().join(" "))
}

fn nonzero_days(rows: [List<Int>], column: Int) -> List<Text> {
  var lines = List<Text>()
  for i, row in rows {
    if row[column] > 0 { lines.push("{july(i)} {decimal(row[column])}") }
  }

  lines
}

test "following the printed schedule does what the ledger and the report say" (
  soil: Soil,
  days: SampleDays,
  limit: Hundredths,
) with scenarios {
  line = "roots.csv weather.csv --soil-holds {soil.holds} --start-moisture {soil.start_moisture}"
    + " --deep-moisture {soil.deep_moisture} --allowable-depletion {soil.allowable_depletion}"
    + " --max-irrigation {decimal(limit)}"

  with_tool(() => {
    write_sample(days)
    daily = run_command("{line} --daily")
    printed = daily.stdout.lines()[1..]
      .map(row => row.split(',').filter_map(cell => cell.replace(".", "").to_int()))
    rows = model_ledger(soil, days, printed.map(row => row[irrigation_column]))
    expect printed == rows

    // A day is only as short as it would be with the equipment running flat out all season.
    flat_out = model_ledger(soil, days, List.filled(days.size, Int(limit)))
    short_days = nonzero_days(flat_out, short_column)
    expect nonzero_days(rows, short_column) == short_days
    expect rows.all(row => row[irrigation_column] <= limit)

    summary = run_command(line)
    expect listed_under("Irrigate on", summary.stdout) == nonzero_days(rows, irrigation_column)
    expect listed_under("Falls short on", summary.stdout) == short_days
    expect summary.exit_code == if short_days.is_empty() { 0 } else { 1 }
    expect daily.exit_code == summary.exit_code
  })
}
