// The report, the ledger, the options and the help. The other tests of the whole command are in
// command_tests/.
import server/scenarios { CommandResult, run_command, start_command }
import ./command_tests/harness { Field, growing, hot_spell, june, shallow, with_tool }

// By hand: left alone, the tank ends the first days with 12, 10 and 1, against limits of 10, 12.5
// and 15.
test "says when to irrigate and how much" with scenarios {
  stdout = """
    2027-06-01 to 2027-06-05: irrigate on 3 days.
    No day falls short.

    Irrigate on     mm
    2027-06-02   10.00
    2027-06-03   10.00
    2027-06-04    6.50

    Water balance             mm
      Stored at the start  16.00
    + Rain                 40.00
    + Irrigation           26.50
    + Newly reached soil    6.00
    - Crop use             36.50
    - Drainage             22.00
    = Stored at the end    30.00

    """
  with_tool(() => {
    expect growing.run(hot_spell(), "--max-irrigation 10") == CommandResult { stdout }
  })
}

test "names the days when the equipment can't keep up" with scenarios {
  stdout = """
    2027-06-01 to 2027-06-05: irrigate on 4 days.
    The equipment can't keep up: 2 days fall short.

    Irrigate on    mm
    2027-06-01   4.00
    2027-06-02   4.00
    2027-06-03   4.00
    2027-06-04   4.00

    Falls short on  by mm
    2027-06-03       2.00
    2027-06-04      10.50

    Water balance             mm
      Stored at the start  16.00
    + Rain                 40.00
    + Irrigation           16.00
    + Newly reached soil    6.00
    - Crop use             36.50
    - Drainage             11.50
    = Stored at the end    30.00

    """
  with_tool(() => {
    expect growing.run(hot_spell(), "--max-irrigation 4") == CommandResult { exit_code: 1, stdout }
  })
}

test "a crop that runs dry falls short, even with all of its water allowed" with scenarios {
  field = Field { ..growing, soil: Soil { ..growing.soil, allowable_depletion: 100 } }
  with_tool(() => {
    outcome = field.run(hot_spell(), "--max-irrigation 0")
    expect outcome.exit_code == 1
    expect outcome.stdout.contains(
      "no irrigation.\nThe equipment can't keep up: 1 day falls short."
    )
    expect outcome.stdout.contains("\n2027-06-04      11.50\n")
    expect outcome.stdout.contains("\n- Crop use             25.00\n")
  })
}

test "use that went unmet is that day's shortfall, and isn't owed on later days" with scenarios {
  stdout = """
    2027-06-01 to 2027-06-04: no irrigation.
    The equipment can't keep up: 2 days fall short.

    Falls short on  by mm
    2027-06-02       2.00
    2027-06-03       5.00

    Water balance             mm
      Stored at the start  10.00
    + Rain                 21.00
    + Irrigation            0.00
    + Newly reached soil    0.00
    - Crop use             14.00
    - Drainage              7.00
    = Stored at the end    10.00

    """
  field = Field { ..shallow, soil: Soil { ..shallow.soil, allowable_depletion: 100 } }.with_roots(
    "2027-06-01,100\n"
  )
  weather = june(["0,6", "0,6", "1,6", "20,3"])
  with_tool(() => {
    expect field.run(weather, "--max-irrigation 0.00") == CommandResult { exit_code: 1, stdout }
  })
}

test "--daily prints each day's balance" with scenarios {
  stdout = """
    date,capacity_mm,start_mm,rain_mm,irrigation_mm,new_soil_mm,used_mm,drainage_mm,end_mm,depletion_mm,allowable_mm,short_mm
    2027-06-01,20.00,16.00,0.00,4.00,0.00,4.00,0.00,16.00,4.00,10.00,0.00
    2027-06-02,25.00,16.00,0.00,4.00,3.00,5.00,0.00,18.00,7.00,12.50,0.00
    2027-06-03,30.00,18.00,0.00,4.00,3.00,12.00,0.00,13.00,17.00,15.00,2.00
    2027-06-04,30.00,13.00,0.00,4.00,0.00,12.50,0.00,4.50,25.50,15.00,10.50
    2027-06-05,30.00,4.50,40.00,0.00,0.00,3.00,11.50,30.00,0.00,15.00,0.00

    """
  with_tool(() => {
    expect growing.run(hot_spell(), "--max-irrigation 4 --daily")
      == CommandResult { exit_code: 1, stdout }
  })
}

test "--daily rounds down, with roots that began earlier and grow over a leap day" with scenarios {
  stdout = """
    date,capacity_mm,start_mm,rain_mm,irrigation_mm,new_soil_mm,used_mm,drainage_mm,end_mm,depletion_mm,allowable_mm,short_mm
    2028-02-28,30.45,22.83,0.00,0.00,0.00,4.20,0.00,18.63,11.82,13.70,0.00
    2028-02-29,30.88,18.63,0.00,8.00,0.28,5.10,0.00,21.81,9.07,13.89,0.00
    2028-03-01,31.32,21.81,1.25,0.00,0.28,4.80,0.00,18.54,12.78,14.09,0.00
    2028-03-02,31.90,18.54,0.00,4.63,0.38,6.00,0.00,17.55,14.35,14.35,0.00

    """
  field = Field {
    soil: Soil { holds: 145, start_moisture: 75, deep_moisture: 65, allowable_depletion: 45 },
    roots_csv: "date,root_depth_mm\n2028-02-25,200\n2028-03-02,220\n",
  }

  weather = """
    date,rain_mm,use_mm
    2028-02-28,0.00,4.20
    2028-02-29,0.00,5.10
    2028-03-01,1.25,4.80
    2028-03-02,0.00,6.00
    """
  with_tool(() => {
    expect field.run(weather, "--max-irrigation 8.00 --daily") == CommandResult { stdout }
  })
}

test "a figure that's missing or out of range is refused" with scenarios {
  with_tool(() => {
    valid = growing.prepare(hot_spell(), "--max-irrigation 10")
    (line, option) = each(
      (valid.replace("depletion 50", "depletion 0.5"), "--allowable-depletion"),
      (valid.replace("depletion 50", "depletion 101"), "--allowable-depletion"),
      (valid.replace("--max-irrigation 10", "--max-irrigation -1"), "--max-irrigation"),
      (valid.replace("--deep-moisture 60", ""), "--deep-moisture"),
      ("{valid} --end-moisture 0.5", "--end-moisture"),
      ("{valid} --end-moisture 101", "--end-moisture"),
      ("{valid} --irrigation-step 0", "--irrigation-step"),
      ("{valid} --irrigation-step 0.00", "--irrigation-step"),
      ("{valid} --irrigation-step -1", "--irrigation-step"),
      ("{valid} --irrigation-step 0.005", "--irrigation-step"),
      ("{valid} --irrigation-step 1000000000.01", "--irrigation-step"),
    )

    outcome = run_command(line)
    expect outcome.exit_code == 2 and outcome.stdout == ""
    expect outcome.stderr.lines()[0].contains(option)
  })
}

test "help goes to standard output, and exits with 0" with scenarios {
  with_tool(() => {
    valid = growing.prepare(hot_spell(), "--max-irrigation 10")
    outcome = run_command(each("--help", "-h", "{valid} --help"))
    expect outcome.exit_code == 0 and outcome.stderr == ""
    expect outcome.stdout.starts_with("usage: rootzone [options] ROOTS WEATHER\nSays when to")
    expect outcome.stdout.ends_with("\n  -h, --help\n")
  })
}

test "a reader that goes away ends the tool with 141" with scenarios {
  with_tool(() => {
    valid = growing.prepare(hot_spell(), "--max-irrigation 10")
    process = start_command(each(valid, "--help"))
    process.close_output()
    expect process.wait_for_exit(1m) == 141
  })
}
