// These tests run the real main on a simulated machine.
import server/scenarios { CommandResult, run_command, start_command }
import ./command_tests/harness {
  Field, deep, growing, irrigated_june, june, no_today_refusal, refusal, shallow, with_tool,
}

fn hot_spell() -> Text { june(["0,4", "0,5", "0,12", "0,12.5", "40,3"]) }

// By hand: left alone, the tank ends the first days with 12, 10 and 1, against limits of 10, 12.5
// and 15.
test "says when to irrigate and how much" with scenarios {
  stdout = """
    2027-06-01 to 2027-06-05: irrigate on 3 days.
    No day falls short.

    Irrigate on     mm
    2027-06-02   10.00
    2027-06-03   10.00
    2027-06-04    6.50

    Water balance             mm
      Stored at the start  16.00
    + Rain                 40.00
    + Irrigation           26.50
    + Newly reached soil    6.00
    - Crop use             36.50
    - Drainage             22.00
    = Stored at the end    30.00

    """
  with_tool(() => {
    expect growing.run(hot_spell(), "--max-irrigation 10") == CommandResult { stdout }
  })
}

test "names the days when the equipment can't keep up" with scenarios {
  stdout = """
    2027-06-01 to 2027-06-05: irrigate on 4 days.
    The equipment can't keep up: 2 days fall short.

    Irrigate on    mm
    2027-06-01   4.00
    2027-06-02   4.00
    2027-06-03   4.00
    2027-06-04   4.00

    Falls short on  by mm
    2027-06-03       2.00
    2027-06-04      10.50

    Water balance             mm
      Stored at the start  16.00
    + Rain                 40.00
    + Irrigation           16.00
    + Newly reached soil    6.00
    - Crop use             36.50
    - Drainage             11.50
    = Stored at the end    30.00

    """
  with_tool(() => {
    expect growing.run(hot_spell(), "--max-irrigation 4") == CommandResult { exit_code: 1, stdout }
  })
}

test "a crop that runs dry falls short, even with all of its water allowed" with scenarios {
  field = Field { ..growing, soil: Soil { ..growing.soil, allowable_depletion: 100 } }
  with_tool(() => {
    outcome = field.run(hot_spell(), "--max-irrigation 0")
    expect outcome.exit_code == 1
    expect outcome.stdout.contains(
      "no irrigation.\nThe equipment can't keep up: 1 day falls short."
    )
    expect outcome.stdout.contains("\n2027-06-04      11.50\n")
    expect outcome.stdout.contains("\n- Crop use             25.00\n")
  })
}

test "a bad file is named, and no schedule is printed" with scenarios {
  options = "--max-irrigation 10"
  late_roots = growing.with_roots("2027-06-02,300\n")
  with_tool(() => {
    expect run_command(growing.prepare(hot_spell(), options).replace("weather.csv", "gone.csv"))
      == refusal("gone.csv: no such file or folder")
    expect growing.with_roots("2027-06-01,0.3\n").run(hot_spell(), options)
      == refusal("roots.csv: root_depth_mm: must be a whole number, on line 2")
    expect late_roots.run(hot_spell(), options) == refusal(
      "roots.csv: there's no root depth on or before 2027-06-01, when the weather begins"
    )
    expect late_roots.run("date,rain_mm,use_mm\n2027-06-02,-1,0\n", options)
      == refusal("weather.csv: rain_mm: must be 0 to 1000000000, on line 2")
    expect late_roots.run(each("", "date,rain_mm,use_mm\n"), options)
      == refusal("weather.csv: there are no days")
  })
}

fn stray_quote(file: Str, line: Int) -> CommandResult {
  refusal(
    "{file}: a quoted cell can't hold both a comma and a line break (remove any stray quote or"
      + " ditto mark, or put the note on one line), on line {line}"
  )
}

test "ditto marks and a malformed date don't hide a root depth" with scenarios {
  roots_csv = "date,root_depth_mm,note\n2027-05-01,100,\"\n2027-6-5,200,\"\n2027-06-20,1200,\n"
  with_tool(() => {
    expect Field { ..growing, roots_csv }.run(hot_spell(), "--max-irrigation 10")
      == stray_quote("roots.csv", line: 2)
  })
}

test "ditto marks and a malformed date don't hide the weather's first day or its last"
    with scenarios {
  (weather, line) = each(
    ("date,rain_mm,use_mm,\"\n2027-6-1,0,8,\"\n2027-06-02,0,8,\n2027-06-03,0,8,\n", 1),
    ("date,rain_mm,use_mm,note\n2027-06-01,0,8,hot\n2027-06-02,0,8,\"\n3 June,0,8,\"\n", 3),
  )

  with_tool(() => {
    expect growing.run(weather, "--max-irrigation 10") == stray_quote("weather.csv", line)
  })
}

test "one note may have a comma, and another a second line" with scenarios {
  stdout = """
    2027-06-01 to 2027-06-02: irrigate on 1 day.
    No day falls short.

    Irrigate on    mm
    2027-06-02   6.00

    Water balance             mm
      Stored at the start  20.00
    + Rain                  0.00
    + Irrigation            6.00
    + Newly reached soil    0.00
    - Crop use             16.00
    - Drainage              0.00
    = Stored at the end    10.00

    """
  weather = """
    date,rain_mm,use_mm,note
    2027-06-01,0,8,"hot, dry"
    2027-06-02,0,8,"sprayed
    2027-06-01 at noon"
    """
  with_tool(() => {
    expect shallow.run(weather, "--max-irrigation 10.00") == CommandResult { stdout }
  })
}

test "a figure that's missing or out of range is refused" with scenarios {
  with_tool(() => {
    valid = growing.prepare(hot_spell(), "--max-irrigation 10")
    (line, option) = each(
      (valid.replace("depletion 50", "depletion 0.5"), "--allowable-depletion"),
      (valid.replace("depletion 50", "depletion 101"), "--allowable-depletion"),
      (valid.replace("--max-irrigation 10", "--max-irrigation -1"), "--max-irrigation"),
      (valid.replace("--deep-moisture 60", ""), "--deep-moisture"),
      ("{valid} --end-moisture 0.5", "--end-moisture"),
      ("{valid} --end-moisture 101", "--end-moisture"),
      ("{valid} --irrigation-step 0", "--irrigation-step"),
      ("{valid} --irrigation-step 0.00", "--irrigation-step"),
      ("{valid} --irrigation-step -1", "--irrigation-step"),
      ("{valid} --irrigation-step 0.005", "--irrigation-step"),
      ("{valid} --irrigation-step 1000000000.01", "--irrigation-step"),
    )

    outcome = run_command(line)
    expect outcome.exit_code == 2 and outcome.stdout == ""
    expect outcome.stderr.lines()[0].contains(option)
  })
}

test "help goes to standard output, and exits with 0" with scenarios {
  with_tool(() => {
    valid = growing.prepare(hot_spell(), "--max-irrigation 10")
    outcome = run_command(each("--help", "-h", "{valid} --help"))
    expect outcome.exit_code == 0 and outcome.stderr == ""
    expect outcome.stdout.starts_with("usage: rootzone [options] ROOTS WEATHER\nSays when to")
    expect outcome.stdout.ends_with("\n  -h, --help\n")
  })
}

test "a reader that goes away ends the tool with 141" with scenarios {
  with_tool(() => {
    valid = growing.prepare(hot_spell(), "--max-irrigation 10")
    process = start_command(each(valid, "--help"))
    process.close_output()
    expect process.wait_for_exit(1m) == 141
  })
}

test "--daily prints each day's balance" with scenarios {
  stdout = """
    date,capacity_mm,start_mm,rain_mm,irrigation_mm,new_soil_mm,used_mm,drainage_mm,end_mm,depletion_mm,allowable_mm,short_mm
    2027-06-01,20.00,16.00,0.00,4.00,0.00,4.00,0.00,16.00,4.00,10.00,0.00
    2027-06-02,25.00,16.00,0.00,4.00,3.00,5.00,0.00,18.00,7.00,12.50,0.00
    2027-06-03,30.00,18.00,0.00,4.00,3.00,12.00,0.00,13.00,17.00,15.00,2.00
    2027-06-04,30.00,13.00,0.00,4.00,0.00,12.50,0.00,4.50,25.50,15.00,10.50
    2027-06-05,30.00,4.50,40.00,0.00,0.00,3.00,11.50,30.00,0.00,15.00,0.00

    """
  with_tool(() => {
    expect growing.run(hot_spell(), "--max-irrigation 4 --daily")
      == CommandResult { exit_code: 1, stdout }
  })
}

test "waters ahead of days off" with scenarios {
  stdout = """
    2027-06-01 to 2027-06-05: irrigate on 3 days.
    No day falls short.

    Irrigate on    mm
    2027-06-01   4.00
    2027-06-02   4.00
    2027-06-05   2.00

    Water balance             mm
      Stored at the start  20.00
    + Rain                  0.00
    + Irrigation           10.00
    + Newly reached soil    0.00
    - Crop use             20.00
    - Drainage              0.00
    = Stored at the end    10.00

    """
  weather = irrigated_june(["0,4,", "0,4,", "0,4,0.00", "0,4,0.00", "0,4,"])
  options = "--max-irrigation 5.00 --today 2027-06-01"
  with_tool(() => {
    expect shallow.run(weather, options) == CommandResult { stdout }
  })
}

test "a booking can't be more than the equipment can apply" with scenarios {
  weather = irrigated_june(["0,4,5", "0,4,", "0,4,5.01"])
  with_tool(() => {
    expect shallow.run(weather, "--max-irrigation 5 --today 2027-06-01")
      == refusal("weather.csv: the 5.01 mm booked for 2027-06-03 is more than --max-irrigation")
  })
}

test "counts on a booking to reach the end moisture" with scenarios {
  stdout = """
    2027-06-01 to 2027-06-05: irrigate on 2 days.
    No day falls short.

    Irrigate on    mm
    2027-06-03   8.00
    2027-06-04   6.00

    Water balance             mm
      Stored at the start  20.00
    + Rain                  0.00
    + Irrigation           14.00
    + Newly reached soil    0.00
    - Crop use             20.00
    - Drainage              0.00
    = Stored at the end    14.00

    """
  weather = irrigated_june(["0,4,", "0,4,", "0,4,", "0,4,6.00", "0,4,"])
  options = "--max-irrigation 12.00 --end-moisture 70 --today 2027-06-01"
  with_tool(() => {
    expect shallow.run(weather, options) == CommandResult { stdout }
  })
}

test "a missed end moisture is reported, but isn't a short day" with scenarios {
  stdout = """
    2027-06-01 to 2027-06-03: irrigate on 2 days.
    No day falls short.
    The last day ends 4.00 mm below the end moisture.

    Irrigate on    mm
    2027-06-01   2.00
    2027-06-02   2.00

    Water balance             mm
      Stored at the start  20.00
    + Rain                  0.00
    + Irrigation            4.00
    + Newly reached soil    0.00
    - Crop use             12.00
    - Drainage              0.00
    = Stored at the end    12.00

    """
  weather = irrigated_june(["0,4,", "0,4,", "0,4,0.00"])
  options = "--max-irrigation 2.00 --end-moisture 80 --today 2027-06-01"
  with_tool(() => {
    expect shallow.run(weather, options) == CommandResult { stdout }
  })
}

test "an end moisture below the usual limit is only missed by what's lacking of it" with scenarios {
  options = "--max-irrigation 0 --end-moisture 30 --today 2027-06-01"
  with_tool(() => {
    expect shallow.run(irrigated_june(["0,16,"]), options).stdout.lines()[2]
      == "The last day ends 2.00 mm below the end moisture."
    expect shallow.run(irrigated_june(["0,25,"]), options).stdout.lines()[2]
      == "The last day ends 6.00 mm below the end moisture."
    expect shallow.run(irrigated_june(["0,14,"]), options).stdout.lines()[2] == ""
  })
}

test "replans from today, and a short day in the record doesn't change the exit code"
    with scenarios {
  stdout = """
    2027-06-04 to 2027-06-07: irrigate on 2 days.
    No day falls short.

    Irrigate on    mm
    2027-06-06   8.00
    2027-06-07   2.00

    Irrigated on     mm
    2027-06-03    18.00

    Fell short on  by mm
    2027-06-02      2.00

    Water balance             mm
      Stored at the start  20.00
    + Rain                  0.00
    + Irrigation           28.00
    + Newly reached soil    0.00
    - Crop use             36.00
    - Drainage              2.00
    = Stored at the end    10.00

    """
  weather = irrigated_june(["0,6,", "0,6,", "0,4,18.00", "0,5,", "0,5,", "0,5,", "0,5,"])
  with_tool(() => {
    expect shallow.run(weather, "--max-irrigation 8.00 --today 2027-06-04")
      == CommandResult { stdout }
  })
}

test "the record's tables follow the plan's" with scenarios {
  stdout = """
    2027-06-03 to 2027-06-05: irrigate on 2 days.
    The equipment can't keep up: 2 days fall short.
    The last day ends 7.00 mm below the end moisture.

    Irrigate on    mm
    2027-06-03   5.00
    2027-06-05   5.00

    Falls short on  by mm
    2027-06-03       3.00
    2027-06-04      10.00

    Irrigated on    mm
    2027-06-01    3.00

    Fell short on  by mm
    2027-06-02      2.00

    Water balance             mm
      Stored at the start  20.00
    + Rain                  9.00
    + Irrigation           13.00
    + Newly reached soil    0.00
    - Crop use             31.00
    - Drainage              0.00
    = Stored at the end    11.00

    """
  weather = irrigated_june(["0,7,3.00", "0,8,", "0,6,", "0,7,0.00", "9,3,"])
  with_tool(() => {
    expect shallow.run(weather, "--max-irrigation 5.00 --today 2027-06-03 --end-moisture 90")
      == CommandResult { exit_code: 1, stdout }
  })
}

test "--daily covers the record too" with scenarios {
  stdout = """
    date,capacity_mm,start_mm,rain_mm,irrigation_mm,new_soil_mm,used_mm,drainage_mm,end_mm,depletion_mm,allowable_mm,short_mm
    2027-06-01,20.00,16.00,0.00,0.00,0.00,8.00,0.00,8.00,12.00,10.00,2.00
    2027-06-02,22.00,8.00,1.50,12.25,1.00,3.00,0.00,19.75,2.25,11.00,0.00
    2027-06-03,24.00,19.75,0.00,6.00,1.00,6.00,0.00,20.75,3.25,12.00,0.00
    2027-06-04,26.00,20.75,0.00,2.00,1.00,6.00,0.00,17.75,8.25,13.00,0.00
    2027-06-05,28.00,17.75,0.00,4.05,1.00,6.00,0.00,16.80,11.20,14.00,0.00

    """
  field = Field { ..shallow, soil: Soil { ..shallow.soil, start_moisture: 80 } }.with_roots(
    "2027-06-01,200\n2027-06-05,280\n"
  )
  weather =
    irrigated_june(["0.00,8.00,", "1.50,3.00,12.25", "0.00,6.00,", "0.00,6.00,2.00", "0.00,6.00,"])
  options = "--max-irrigation 6.00 --today 2027-06-03 --end-moisture 60 --daily"
  with_tool(() => {
    expect field.run(weather, options) == CommandResult { stdout }
  })
}

test "only the record may have more than the equipment can apply" with scenarios {
  today = each("2027-06-02", "2027-06-03")
  weather = irrigated_june(["0,4,9.00", "0,4,", "0,4,5.01"])
  with_tool(() => {
    expect shallow.run(weather, "--max-irrigation 5.00 --today {today}")
      == refusal("weather.csv: the 5.01 mm booked for 2027-06-03 is more than --max-irrigation")
  })
}

test "--today has to be one of the weather's dates" with scenarios {
  today = each("2027-05-31", "2027-06-04")
  weather = irrigated_june(["0,4,3.00", "0,4,", "0,4,"])
  with_tool(() => {
    expect shallow.run(weather, "--max-irrigation 5.00 --today {today}")
      == refusal("weather.csv: --today is {today}, which isn't one of its dates")
  })
}

test "a --today that isn't a date is refused by name" with scenarios {
  today = each("2027-06-31", "tomorrow")
  with_tool(() => {
    expect shallow.run(irrigated_june(["0,4,"]), "--max-irrigation 5 --today {today}")
      == refusal("--today: {today} isn't a date, such as 2026-01-02")
  })
}

test "--today needs the irrigation column, even on the first day" with scenarios {
  weather = "date,rain_mm,use_mm,irigation_mm\n2027-06-01,0,4,9\n2027-06-02,0,4,"
  today = each("2027-06-01", "2027-06-02")
  with_tool(() => {
    expect growing.run(weather, "--max-irrigation 10 --today {today}") == refusal(
      "weather.csv: expected a header such as date,rain_mm,use_mm,irrigation_mm, but found no"
        + " irrigation_mm column, on line 1"
    )
  })
}

test "a record isn't taken for bookings when --today is forgotten" with scenarios {
  weather = irrigated_june(["0.00,8.00,", "0.00,8.00,", "0.00,8.00,5.00", "0.00,8.00,"])
  with_tool(() => {
    replan = shallow.run(weather, "--max-irrigation 10.00 --today 2027-06-04")
    expect replan.exit_code == 1 and replan.stdout.contains("\n2027-06-04       7.00\n")
    expect shallow.run(weather, "--max-irrigation 10.00") == no_today_refusal()
  })
}

test "days off and bookings are refused without --today" with scenarios {
  (weather, options) = each(
    (irrigated_june(["0,4,", "0,4,", "0,4,0.00", "0,4,0.00", "0,4,"]), "--max-irrigation 5.00"),
    (
      irrigated_june(["0,4,", "0,4,", "0,4,", "0,4,6.00", "0,4,"]),
      "--max-irrigation 12.00 --end-moisture 70",
    ),
    (irrigated_june(["0,4,", "0,4,", "0,4,0.00"]), "--max-irrigation 2.00 --end-moisture 80"),
  )

  with_tool(() => { expect shallow.run(weather, options) == no_today_refusal() })
}

test "the irrigation column needs --today, even if all of its cells are empty" with scenarios {
  weather = irrigated_june(["0,8,", "0,8,"])
  with_tool(() => {
    expect shallow.run(weather, "--max-irrigation 10.00 {each("", "--daily")}")
      == no_today_refusal()
  })
}

test "a misspelled irrigation column is ignored, and needs no --today" with scenarios {
  column = each("irigation_mm", "Irrigation_mm", "irrigation mm", "irrigation")
  misspelled = "date,rain_mm,use_mm,{column}\n2027-06-01,0,8,0\n2027-06-02,0,8,3\n"
  with_tool(() => {
    plain = growing.run(june(["0,8", "0,8"]), "--max-irrigation 10")
    expect plain.exit_code == 0 and growing.run(misspelled, "--max-irrigation 10") == plain
  })
}

test "a last watering of 0.50 mm becomes a whole step" with scenarios {
  stdout = """
    2027-06-01 to 2027-06-05: irrigate on 1 day.
    No day falls short.

    Irrigate on    mm
    2027-06-05   5.00

    Water balance             mm
      Stored at the start  40.00
    + Rain                  0.00
    + Irrigation            5.00
    + Newly reached soil    0.00
    - Crop use             20.50
    - Drainage              0.00
    = Stored at the end    24.50

    """
  weather = june(["0,4.1", "0,4.1", "0,4.1", "0,4.1", "0,4.1"])
  options = "--max-irrigation 25.00 --irrigation-step 5.00"
  with_tool(() => {
    expect deep.run(weather, options) == CommandResult { stdout }
  })
}

test "a watering that can see out the season rounds up" with scenarios {
  stdout = """
    2027-06-01 to 2027-06-07: irrigate on 1 day.
    No day falls short.

    Irrigate on     mm
    2027-06-05   15.00

    Water balance             mm
      Stored at the start  40.00
    + Rain                  0.00
    + Irrigation           15.00
    + Newly reached soil    0.00
    - Crop use             32.30
    - Drainage              0.00
    = Stored at the end    22.70

    """
  weather = june(["0,5", "0,5", "0,5", "0,5", "0,4.1", "0,4.1", "0,4.1"])
  options = "--max-irrigation 25.00 --irrigation-step 5.00"
  with_tool(() => {
    expect deep.run(weather, options) == CommandResult { stdout }
  })
}

test "only the last watering is less than the top setting" with scenarios {
  stdout = """
    2027-06-01 to 2027-06-09: irrigate on 3 days.
    No day falls short.

    Irrigate on     mm
    2027-06-05   10.00
    2027-06-07   10.00
    2027-06-09    5.00

    Water balance             mm
      Stored at the start  40.00
    + Rain                  0.00
    + Irrigation           25.00
    + Newly reached soil    0.00
    - Crop use             43.20
    - Drainage              0.00
    = Stored at the end    21.80

    """
  weather = june(["0,5", "0,5", "0,5", "0,5", "0,5", "0,5", "0,5", "0,5", "0,3.2"])
  options = "--max-irrigation 10.00 --irrigation-step 2.50"
  with_tool(() => {
    expect deep.run(weather, options) == CommandResult { stdout }
  })
}

test "--daily shows whole steps, and shortfalls to 0.01 mm" with scenarios {
  stdout = """
    date,capacity_mm,start_mm,rain_mm,irrigation_mm,new_soil_mm,used_mm,drainage_mm,end_mm,depletion_mm,allowable_mm,short_mm
    2027-06-01,40.00,40.00,0.00,4.00,0.00,4.00,0.00,40.00,0.00,20.00,0.00
    2027-06-02,40.00,40.00,0.00,6.00,0.00,12.00,0.00,34.00,6.00,20.00,0.00
    2027-06-03,40.00,34.00,0.00,6.00,0.00,12.00,0.00,28.00,12.00,20.00,0.00
    2027-06-04,40.00,28.00,0.00,6.00,0.00,12.00,0.00,22.00,18.00,20.00,0.00
    2027-06-05,40.00,22.00,0.00,6.00,0.00,12.35,0.00,15.65,24.35,20.00,4.35
    2027-06-06,40.00,15.65,1.00,4.00,0.00,0.00,0.00,20.65,19.35,20.00,0.00

    """
  weather = june(["0,4", "0,12", "0,12", "0,12", "0,12.35", "1,0"])
  options = "--max-irrigation 6.00 --irrigation-step 2.00 --daily"
  with_tool(() => {
    expect deep.run(weather, options) == CommandResult { exit_code: 1, stdout }
  })
}

test "the record and bookings needn't be whole steps" with scenarios {
  stdout = """
    2027-06-04 to 2027-06-08: irrigate on 3 days.
    No day falls short.

    Irrigate on     mm
    2027-06-04   16.00
    2027-06-05    1.25
    2027-06-07    4.00

    Irrigated on    mm
    2027-06-02    7.35

    Water balance             mm
      Stored at the start  40.00
    + Rain                  0.00
    + Irrigation           28.60
    + Newly reached soil    0.00
    - Crop use             43.40
    - Drainage              0.00
    = Stored at the end    25.20

    """
  weather =
    irrigated_june(["0,6,", "0,6,7.35", "0,6,", "0,6,", "0,5,1.25", "0,5,", "0,5.1,", "0,4.3,0"])
  options = "--max-irrigation 16.00 --today 2027-06-04 --end-moisture 60 --irrigation-step 2.00"
  with_tool(() => {
    expect deep.run(weather, options) == CommandResult { stdout }
  })
}

test "equipment with only one setting keeps up with growing roots" with scenarios {
  stdout = """
    2027-06-01 to 2027-06-10: irrigate on 3 days.
    No day falls short.

    Irrigate on     mm
    2027-06-04   20.00
    2027-06-07   20.00
    2027-06-10   20.00

    Water balance             mm
      Stored at the start  40.00
    + Rain                  0.00
    + Irrigation           60.00
    + Newly reached soil   14.40
    - Crop use             70.00
    - Drainage              0.00
    = Stored at the end    44.40

    """
  weather = june(["0,7", "0,7", "0,7", "0,7", "0,7", "0,7", "0,7", "0,7", "0,7", "0,7"])
  field = deep.with_roots("2027-06-01,400\n2027-06-11,600\n")
  options = "--max-irrigation 20.00 --irrigation-step 20.00"
  with_tool(() => {
    expect field.run(weather, options) == CommandResult { stdout }
  })
}

test "a booking may be above the most whole steps, up to --max-irrigation" with scenarios {
  weather = irrigated_june(["0,4,12"])
  with_tool(() => {
    outcome = deep.run(weather, "--max-irrigation 12 --irrigation-step 5 --today 2027-06-01")
    expect outcome.exit_code == 0 and outcome.stdout.contains("\n2027-06-01   12.00\n")
  })
}
