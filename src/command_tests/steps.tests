// Worked examples of watering in whole steps.
import server/scenarios { CommandResult }
import ./harness { deep, irrigated_june, june, shallow, with_tool }

test "a last watering of 0.50 mm becomes a whole step" with scenarios {
  stdout = """
    2027-06-01 to 2027-06-05: irrigate on 1 day.
    No day falls short.

    Irrigate on    mm
    2027-06-05   5.00

    Water balance             mm
      Stored at the start  40.00
    + Rain                  0.00
    + Irrigation            5.00
    + Newly reached soil    0.00
    - Crop use             20.50
    - Drainage              0.00
    = Stored at the end    24.50

    """
  weather = june(["0,4.1", "0,4.1", "0,4.1", "0,4.1", "0,4.1"])
  options = "--max-irrigation 25.00 --irrigation-step 5.00"
  with_tool(() => {
    expect deep.run(weather, options) == CommandResult { stdout }
  })
}

test "a watering that can see out the season rounds up" with scenarios {
  stdout = """
    2027-06-01 to 2027-06-07: irrigate on 1 day.
    No day falls short.

    Irrigate on     mm
    2027-06-05   15.00

    Water balance             mm
      Stored at the start  40.00
    + Rain                  0.00
    + Irrigation           15.00
    + Newly reached soil    0.00
    - Crop use             32.30
    - Drainage              0.00
    = Stored at the end    22.70

    """
  weather = june(["0,5", "0,5", "0,5", "0,5", "0,4.1", "0,4.1", "0,4.1"])
  options = "--max-irrigation 25.00 --irrigation-step 5.00"
  with_tool(() => {
    expect deep.run(weather, options) == CommandResult { stdout }
  })
}

test "only the last watering is less than the top setting" with scenarios {
  stdout = """
    2027-06-01 to 2027-06-09: irrigate on 3 days.
    No day falls short.

    Irrigate on     mm
    2027-06-05   10.00
    2027-06-07   10.00
    2027-06-09    5.00

    Water balance             mm
      Stored at the start  40.00
    + Rain                  0.00
    + Irrigation           25.00
    + Newly reached soil    0.00
    - Crop use             43.20
    - Drainage              0.00
    = Stored at the end    21.80

    """
  weather = june(["0,5", "0,5", "0,5", "0,5", "0,5", "0,5", "0,5", "0,5", "0,3.2"])
  options = "--max-irrigation 10.00 --irrigation-step 2.50"
  with_tool(() => {
    expect deep.run(weather, options) == CommandResult { stdout }
  })
}

test "--daily shows whole steps, and shortfalls to 0.01 mm" with scenarios {
  stdout = """
    date,capacity_mm,start_mm,rain_mm,irrigation_mm,new_soil_mm,used_mm,drainage_mm,end_mm,depletion_mm,allowable_mm,short_mm
    2027-06-01,40.00,40.00,0.00,4.00,0.00,4.00,0.00,40.00,0.00,20.00,0.00
    2027-06-02,40.00,40.00,0.00,6.00,0.00,12.00,0.00,34.00,6.00,20.00,0.00
    2027-06-03,40.00,34.00,0.00,6.00,0.00,12.00,0.00,28.00,12.00,20.00,0.00
    2027-06-04,40.00,28.00,0.00,6.00,0.00,12.00,0.00,22.00,18.00,20.00,0.00
    2027-06-05,40.00,22.00,0.00,6.00,0.00,12.35,0.00,15.65,24.35,20.00,4.35
    2027-06-06,40.00,15.65,1.00,4.00,0.00,0.00,0.00,20.65,19.35,20.00,0.00

    """
  weather = june(["0,4", "0,12", "0,12", "0,12", "0,12.35", "1,0"])
  options = "--max-irrigation 6.00 --irrigation-step 2.00 --daily"
  with_tool(() => {
    expect deep.run(weather, options) == CommandResult { exit_code: 1, stdout }
  })
}

test "the record and bookings needn't be whole steps" with scenarios {
  stdout = """
    2027-06-04 to 2027-06-08: irrigate on 3 days.
    No day falls short.

    Irrigate on     mm
    2027-06-04   16.00
    2027-06-05    1.25
    2027-06-07    4.00

    Irrigated on    mm
    2027-06-02    7.35

    Water balance             mm
      Stored at the start  40.00
    + Rain                  0.00
    + Irrigation           28.60
    + Newly reached soil    0.00
    - Crop use             43.40
    - Drainage              0.00
    = Stored at the end    25.20

    """
  weather =
    irrigated_june(["0,6,", "0,6,7.35", "0,6,", "0,6,", "0,5,1.25", "0,5,", "0,5.1,", "0,4.3,0"])
  options = "--max-irrigation 16.00 --today 2027-06-04 --end-moisture 60 --irrigation-step 2.00"
  with_tool(() => {
    expect deep.run(weather, options) == CommandResult { stdout }
  })
}

test "equipment with only one setting keeps up with growing roots" with scenarios {
  stdout = """
    2027-06-01 to 2027-06-10: irrigate on 3 days.
    No day falls short.

    Irrigate on     mm
    2027-06-04   20.00
    2027-06-07   20.00
    2027-06-10   20.00

    Water balance             mm
      Stored at the start  40.00
    + Rain                  0.00
    + Irrigation           60.00
    + Newly reached soil   14.40
    - Crop use             70.00
    - Drainage              0.00
    = Stored at the end    44.40

    """
  weather = june(["0,7", "0,7", "0,7", "0,7", "0,7", "0,7", "0,7", "0,7", "0,7", "0,7"])
  field = deep.with_roots("2027-06-01,400\n2027-06-11,600\n")
  options = "--max-irrigation 20.00 --irrigation-step 20.00"
  with_tool(() => {
    expect field.run(weather, options) == CommandResult { stdout }
  })
}

test "a booking may be above the most whole steps, up to --max-irrigation" with scenarios {
  weather = irrigated_june(["0,4,12"])
  with_tool(() => {
    outcome = deep.run(weather, "--max-irrigation 12 --irrigation-step 5 --today 2027-06-01")
    expect outcome.exit_code == 0 and outcome.stdout.contains("\n2027-06-01   12.00\n")
  })
}

test "refills round down so that nothing drains, and the last rounds up" with scenarios {
  stdout = """
    2027-06-01 to 2027-06-08: irrigate on 3 days.
    No day falls short.

    Irrigate on     mm
    2027-06-02   20.00
    2027-06-05   25.00
    2027-06-08    5.00

    Water balance             mm
      Stored at the start  40.00
    + Rain                  0.00
    + Irrigation           50.00
    + Newly reached soil    0.00
    - Crop use             70.00
    - Drainage              0.00
    = Stored at the end    20.00

    """
  weather = june(["0,11", "0,11", "0,9", "0,9", "0,9", "0,9", "0,6", "0,6"])
  options = "--max-irrigation 27.00 --irrigation-step 5.00"
  with_tool(() => {
    expect deep.run(weather, options) == CommandResult { stdout }
  })
}

test "with a step above --max-irrigation, only bookings are applied" with scenarios {
  stdout = """
    2027-06-01 to 2027-06-03: irrigate on 1 day.
    The equipment can't keep up: 1 day falls short.

    Irrigate on    mm
    2027-06-02   7.00

    Falls short on  by mm
    2027-06-03       7.00

    Water balance             mm
      Stored at the start  20.00
    + Rain                  0.00
    + Irrigation            7.00
    + Newly reached soil    0.00
    - Crop use             24.00
    - Drainage              0.00
    = Stored at the end     3.00

    """
  weather = irrigated_june(["0,8,", "0,8,7.00", "0,8,"])
  options = "--max-irrigation 10.00 --today 2027-06-01 --irrigation-step 11.00"
  with_tool(() => {
    expect shallow.run(weather, options) == CommandResult { exit_code: 1, stdout }
  })
}

test "a whole step is applied to gain 0.01 mm of the end moisture" with scenarios {
  stdout = """
    2027-06-01 to 2027-06-01: irrigate on 1 day.
    No day falls short.

    Irrigate on     mm
    2027-06-01   25.00

    Water balance             mm
      Stored at the start  20.00
    + Rain                  0.00
    + Irrigation           25.00
    + Newly reached soil    0.00
    - Crop use              0.01
    - Drainage             24.99
    = Stored at the end    20.00

    """
  options = "--max-irrigation 25.00 --end-moisture 100 --irrigation-step 25.00"
  with_tool(() => {
    expect shallow.run(june(["0,0.01"]), options) == CommandResult { stdout }
  })
}
