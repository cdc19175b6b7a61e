// These tests run the real main on a simulated machine.
import server/scenarios { CommandResult, run_command, start_command, write_file }

const roots_csv = "date,root_depth_mm\n2027-06-01,200\n2027-06-03,300\n"
const weather_csv = """
  date,rain_mm,use_mm
  2027-06-01,0,4
  2027-06-02,0,5
  2027-06-03,0,12
  2027-06-04,0,12.5
  2027-06-05,40,3
  """

fn with_tool(scene: fn()) {
  scenarios.run(
    main,
    autostart: false,
    files: [("roots.csv", roots_csv), ("weather.csv", weather_csv)],
    scene,
  )
}

fn arguments(max_irrigation: Str = "10", allowable_depletion: Str = "50") -> Text {
  "roots.csv weather.csv --soil-holds 100 --start-moisture 80 --deep-moisture 60"
    + " --allowable-depletion {allowable_depletion} --max-irrigation {max_irrigation}"
}

fn refusal(message: Str) -> CommandResult {
  CommandResult { exit_code: 2, stderr: "rootzone: {message}\n" }
}

// By hand: the tank starts with 16 mm and holds 20, 25 and then 30. Left alone, it ends the first
// days with 12, 10 and 1, against limits of 10, 12.5 and 15.
test "says when to irrigate and how much" with scenarios {
  stdout = """
    2027-06-01 to 2027-06-05: irrigate on 3 days.
    No day falls short.

    Irrigate on     mm
    2027-06-02   10.00
    2027-06-03   10.00
    2027-06-04    6.50

    Water balance             mm
      Stored at the start  16.00
    + Rain                 40.00
    + Irrigation           26.50
    + Newly reached soil    6.00
    - Crop use             36.50
    - Drainage             22.00
    = Stored at the end    30.00

    """
  with_tool(() => { expect run_command(arguments()) == CommandResult { stdout } })
}

test "names the days when the equipment can't keep up" with scenarios {
  stdout = """
    2027-06-01 to 2027-06-05: irrigate on 4 days.
    The equipment can't keep up: 2 days fall short.

    Irrigate on    mm
    2027-06-01   4.00
    2027-06-02   4.00
    2027-06-03   4.00
    2027-06-04   4.00

    Falls short on  by mm
    2027-06-03       2.00
    2027-06-04      10.50

    Water balance             mm
      Stored at the start  16.00
    + Rain                 40.00
    + Irrigation           16.00
    + Newly reached soil    6.00
    - Crop use             36.50
    - Drainage             11.50
    = Stored at the end    30.00

    """
  with_tool(() => {
    expect run_command(arguments(max_irrigation: "4")) == CommandResult { exit_code: 1, stdout }
  })
}

test "a crop that runs dry falls short, even with all of its water allowed" with scenarios {
  with_tool(() => {
    outcome = run_command(arguments(max_irrigation: "0", allowable_depletion: "100"))
    expect outcome.exit_code == 1
    expect outcome.stdout.contains(
      "no irrigation.\nThe equipment can't keep up: 1 day falls short."
    )
    expect outcome.stdout.contains("\n2027-06-04      11.50\n")
    expect outcome.stdout.contains("\n- Crop use             25.00\n")
  })
}

test "a bad file is named, and no schedule is printed" with scenarios {
  with_tool(() => {
    expect run_command(arguments().replace("weather.csv", "gone.csv"))
      == refusal("gone.csv: no such file or folder")

    write_file("roots.csv", "date,root_depth_mm\n2027-06-01,0.3\n")
    expect run_command(arguments())
      == refusal("roots.csv: root_depth_mm: must be a whole number, on line 2")

    write_file("roots.csv", "date,root_depth_mm\n2027-06-02,300\n")
    expect run_command(arguments()) == refusal(
      "roots.csv: there's no root depth on or before 2027-06-01, when the weather begins"
    )

    write_file("weather.csv", "date,rain_mm,use_mm\n2027-06-02,-1,0\n")
    expect run_command(arguments())
      == refusal("weather.csv: rain_mm: must be 0 to 1000000000, on line 2")

    write_file("weather.csv", each("", "date,rain_mm,use_mm\n"))
    expect run_command(arguments()) == refusal("weather.csv: there are no days")
  })
}

test "a figure that's missing or out of range is refused" with scenarios {
  (line, option) = each(
    (arguments(allowable_depletion: "0.5"), "--allowable-depletion"),
    (arguments(allowable_depletion: "101"), "--allowable-depletion"),
    (arguments(max_irrigation: "-1"), "--max-irrigation"),
    (arguments().replace("--deep-moisture 60", ""), "--deep-moisture"),
  )

  with_tool(() => {
    outcome = run_command(line)
    expect outcome.exit_code == 2 and outcome.stdout == ""
    expect outcome.stderr.lines()[0].contains(option)
  })
}

test "a reader that goes away ends the tool with 141" with scenarios {
  with_tool(() => {
    process = start_command(arguments())
    process.close_output()
    expect process.wait_for_exit(1m) == 141
  })
}
