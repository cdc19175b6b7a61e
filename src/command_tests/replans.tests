// Worked examples with a record, bookings, days off and an end moisture.
import server/scenarios { CommandResult }
import ../soil { Soil }
import ./harness { Field, irrigated_june, refusal, shallow, with_tool }

test "waters ahead of days off" with scenarios {
  stdout = """
    2027-06-01 to 2027-06-05: irrigate on 3 days.
    No day falls short.

    Irrigate on    mm
    2027-06-01   4.00
    2027-06-02   4.00
    2027-06-05   2.00

    Water balance             mm
      Stored at the start  20.00
    + Rain                  0.00
    + Irrigation           10.00
    + Newly reached soil    0.00
    - Crop use             20.00
    - Drainage              0.00
    = Stored at the end    10.00

    """
  weather = irrigated_june(["0,4,", "0,4,", "0,4,0.00", "0,4,0.00", "0,4,"])
  options = "--max-irrigation 5.00 --today 2027-06-01"
  with_tool(() => {
    expect shallow.run(weather, options) == CommandResult { stdout }
  })
}

test "a booking can't be more than the equipment can apply" with scenarios {
  weather = irrigated_june(["0,4,5", "0,4,", "0,4,5.01"])
  with_tool(() => {
    expect shallow.run(weather, "--max-irrigation 5 --today 2027-06-01")
      == refusal("weather.csv: the 5.01 mm booked for 2027-06-03 is more than --max-irrigation")
  })
}

test "counts on a booking to reach the end moisture" with scenarios {
  stdout = """
    2027-06-01 to 2027-06-05: irrigate on 2 days.
    No day falls short.

    Irrigate on    mm
    2027-06-03   8.00
    2027-06-04   6.00

    Water balance             mm
      Stored at the start  20.00
    + Rain                  0.00
    + Irrigation           14.00
    + Newly reached soil    0.00
    - Crop use             20.00
    - Drainage              0.00
    = Stored at the end    14.00

    """
  weather = irrigated_june(["0,4,", "0,4,", "0,4,", "0,4,6.00", "0,4,"])
  options = "--max-irrigation 12.00 --end-moisture 70 --today 2027-06-01"
  with_tool(() => {
    expect shallow.run(weather, options) == CommandResult { stdout }
  })
}

test "a missed end moisture is reported, but isn't a short day" with scenarios {
  stdout = """
    2027-06-01 to 2027-06-03: irrigate on 2 days.
    No day falls short.
    The last day ends 4.00 mm below the end moisture.

    Irrigate on    mm
    2027-06-01   2.00
    2027-06-02   2.00

    Water balance             mm
      Stored at the start  20.00
    + Rain                  0.00
    + Irrigation            4.00
    + Newly reached soil    0.00
    - Crop use             12.00
    - Drainage              0.00
    = Stored at the end    12.00

    """
  weather = irrigated_june(["0,4,", "0,4,", "0,4,0.00"])
  options = "--max-irrigation 2.00 --end-moisture 80 --today 2027-06-01"
  with_tool(() => {
    expect shallow.run(weather, options) == CommandResult { stdout }
  })
}

test "an end moisture below the usual limit is only missed by what's lacking of it" with scenarios {
  options = "--max-irrigation 0 --end-moisture 30 --today 2027-06-01"
  with_tool(() => {
    expect shallow.run(irrigated_june(["0,16,"]), options).stdout.lines()[2]
      == "The last day ends 2.00 mm below the end moisture."
    expect shallow.run(irrigated_june(["0,25,"]), options).stdout.lines()[2]
      == "The last day ends 6.00 mm below the end moisture."
    expect shallow.run(irrigated_june(["0,14,"]), options).stdout.lines()[2] == ""
  })
}

test "replans from today, and a short day in the record doesn't change the exit code"
    with scenarios {
  stdout = """
    2027-06-04 to 2027-06-07: irrigate on 2 days.
    No day falls short.

    Irrigate on    mm
    2027-06-06   8.00
    2027-06-07   2.00

    Irrigated on     mm
    2027-06-03    18.00

    Fell short on  by mm
    2027-06-02      2.00

    Water balance             mm
      Stored at the start  20.00
    + Rain                  0.00
    + Irrigation           28.00
    + Newly reached soil    0.00
    - Crop use             36.00
    - Drainage              2.00
    = Stored at the end    10.00

    """
  weather = irrigated_june(["0,6,", "0,6,", "0,4,18.00", "0,5,", "0,5,", "0,5,", "0,5,"])
  with_tool(() => {
    expect shallow.run(weather, "--max-irrigation 8.00 --today 2027-06-04")
      == CommandResult { stdout }
  })
}

test "the record's tables follow the plan's" with scenarios {
  stdout = """
    2027-06-03 to 2027-06-05: irrigate on 2 days.
    The equipment can't keep up: 2 days fall short.
    The last day ends 7.00 mm below the end moisture.

    Irrigate on    mm
    2027-06-03   5.00
    2027-06-05   5.00

    Falls short on  by mm
    2027-06-03       3.00
    2027-06-04      10.00

    Irrigated on    mm
    2027-06-01    3.00

    Fell short on  by mm
    2027-06-02      2.00

    Water balance             mm
      Stored at the start  20.00
    + Rain                  9.00
    + Irrigation           13.00
    + Newly reached soil    0.00
    - Crop use             31.00
    - Drainage              0.00
    = Stored at the end    11.00

    """
  weather = irrigated_june(["0,7,3.00", "0,8,", "0,6,", "0,7,0.00", "9,3,"])
  with_tool(() => {
    expect shallow.run(weather, "--max-irrigation 5.00 --today 2027-06-03 --end-moisture 90")
      == CommandResult { exit_code: 1, stdout }
  })
}

test "--daily covers the record too" with scenarios {
  stdout = """
    date,capacity_mm,start_mm,rain_mm,irrigation_mm,new_soil_mm,used_mm,drainage_mm,end_mm,depletion_mm,allowable_mm,short_mm
    2027-06-01,20.00,16.00,0.00,0.00,0.00,8.00,0.00,8.00,12.00,10.00,2.00
    2027-06-02,22.00,8.00,1.50,12.25,1.00,3.00,0.00,19.75,2.25,11.00,0.00
    2027-06-03,24.00,19.75,0.00,6.00,1.00,6.00,0.00,20.75,3.25,12.00,0.00
    2027-06-04,26.00,20.75,0.00,2.00,1.00,6.00,0.00,17.75,8.25,13.00,0.00
    2027-06-05,28.00,17.75,0.00,4.05,1.00,6.00,0.00,16.80,11.20,14.00,0.00

    """
  field = Field { ..shallow, soil: Soil { ..shallow.soil, start_moisture: 80 } }.with_roots(
    "2027-06-01,200\n2027-06-05,280\n"
  )
  weather =
    irrigated_june(["0.00,8.00,", "1.50,3.00,12.25", "0.00,6.00,", "0.00,6.00,2.00", "0.00,6.00,"])
  options = "--max-irrigation 6.00 --today 2027-06-03 --end-moisture 60 --daily"
  with_tool(() => {
    expect field.run(weather, options) == CommandResult { stdout }
  })
}

test "only the record may have more than the equipment can apply" with scenarios {
  today = each("2027-06-02", "2027-06-03")
  weather = irrigated_june(["0,4,9.00", "0,4,", "0,4,5.01"])
  with_tool(() => {
    expect shallow.run(weather, "--max-irrigation 5.00 --today {today}")
      == refusal("weather.csv: the 5.01 mm booked for 2027-06-03 is more than --max-irrigation")
  })
}
