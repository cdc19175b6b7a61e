// When --today and the irrigation column are refused.
import server/scenarios
import ./harness { growing, irrigated_june, june, no_today_refusal, refusal, shallow, with_tool }

test "--today has to be one of the weather's dates" with scenarios {
  today = each("2027-05-31", "2027-06-04")
  weather = irrigated_june(["0,4,3.00", "0,4,", "0,4,"])
  with_tool(() => {
    expect shallow.run(weather, "--max-irrigation 5.00 --today {today}")
      == refusal("weather.csv: --today is {today}, which isn't one of its dates")
  })
}

test "a --today that isn't a date is refused by name" with scenarios {
  today = each("2027-06-31", "tomorrow")
  with_tool(() => {
    expect shallow.run(irrigated_june(["0,4,"]), "--max-irrigation 5 --today {today}")
      == refusal("--today: {today} isn't a date, such as 2026-01-02")
  })
}

test "--today needs the irrigation column, even on the first day" with scenarios {
  weather = each(
    june(["0.00,8.00", "1.50,8.00", "0.00,4.00"]),
    "date,rain_mm,use_mm,irigation_mm\n2027-06-01,0,4,9\n2027-06-02,0,4,",
  )

  today = each("2027-06-01", "2027-06-02")
  with_tool(() => {
    expect growing.run(weather, "--max-irrigation 10 --today {today}") == refusal(
      "weather.csv: expected a header such as date,rain_mm,use_mm,irrigation_mm, but found no"
        + " irrigation_mm column, on line 1"
    )
  })
}

test "a record isn't taken for bookings when --today is forgotten" with scenarios {
  weather = irrigated_june(["0.00,8.00,", "0.00,8.00,", "0.00,8.00,5.00", "0.00,8.00,"])
  with_tool(() => {
    replan = shallow.run(weather, "--max-irrigation 10.00 --today 2027-06-04")
    expect replan.exit_code == 1 and replan.stdout.contains("\n2027-06-04       7.00\n")
    expect shallow.run(weather, "--max-irrigation 10.00") == no_today_refusal()
  })
}

test "days off and bookings are refused without --today" with scenarios {
  (weather, options) = each(
    (irrigated_june(["0,4,", "0,4,", "0,4,0.00", "0,4,0.00", "0,4,"]), "--max-irrigation 5.00"),
    (
      irrigated_june(["0,4,", "0,4,", "0,4,", "0,4,6.00", "0,4,"]),
      "--max-irrigation 12.00 --end-moisture 70",
    ),
    (irrigated_june(["0,4,", "0,4,", "0,4,0.00"]), "--max-irrigation 2.00 --end-moisture 80"),
  )

  with_tool(() => { expect shallow.run(weather, options) == no_today_refusal() })
}

test "the irrigation column needs --today, even if all of its cells are empty" with scenarios {
  weather = irrigated_june(["0,8,", "0,8,"])
  with_tool(() => {
    expect shallow.run(weather, "--max-irrigation 10.00 {each("", "--daily")}")
      == no_today_refusal()
  })
}

test "a misspelled irrigation column is ignored, and needs no --today" with scenarios {
  column = each("irigation_mm", "Irrigation_mm", "irrigation mm", "irrigation")
  misspelled = "date,rain_mm,use_mm,{column}\n2027-06-01,0,8,0\n2027-06-02,0,8,3\n"
  with_tool(() => {
    plain = growing.run(june(["0,8", "0,8"]), "--max-irrigation 10")
    expect plain.exit_code == 0 and growing.run(misspelled, "--max-irrigation 10") == plain
  })
}
