// Which files the command accepts, and how it refuses the others.
import server/scenarios { CommandResult, run_command }
import ./harness { Field, growing, hot_spell, refusal, shallow, with_tool }

fn stray_quote(file: Str, line: Int) -> CommandResult {
  refusal(
    "{file}: a quoted cell can't hold both a comma and a line break (remove any stray quote or"
      + " ditto mark, or put the note on one line), on line {line}"
  )
}

test "a bad file is named, and no schedule is printed" with scenarios {
  options = "--max-irrigation 10"
  late_roots = growing.with_roots("2027-06-02,300\n")
  with_tool(() => {
    expect run_command(growing.prepare(hot_spell(), options).replace("weather.csv", "gone.csv"))
      == refusal("gone.csv: no such file or folder")
    expect growing.with_roots("2027-06-01,0.3\n").run(hot_spell(), options)
      == refusal("roots.csv: root_depth_mm: must be a whole number, on line 2")
    expect late_roots.run(hot_spell(), options) == refusal(
      "roots.csv: there's no root depth on or before 2027-06-01, when the weather begins"
    )
    expect late_roots.run("date,rain_mm,use_mm\n2027-06-02,-1,0\n", options)
      == refusal("weather.csv: rain_mm: must be 0 to 1000000000, on line 2")
    expect late_roots.run(each("", "date,rain_mm,use_mm\n"), options)
      == refusal("weather.csv: there are no days")
  })
}

test "ditto marks and a malformed date don't hide a root depth" with scenarios {
  roots_csv = "date,root_depth_mm,note\n2027-05-01,100,\"\n2027-6-5,200,\"\n2027-06-20,1200,\n"
  with_tool(() => {
    expect Field { ..growing, roots_csv }.run(hot_spell(), "--max-irrigation 10")
      == stray_quote("roots.csv", line: 2)
  })
}

test "ditto marks and a malformed date don't hide the weather's first day or its last"
    with scenarios {
  (weather, line) = each(
    ("date,rain_mm,use_mm,\"\n2027-6-1,0,8,\"\n2027-06-02,0,8,\n2027-06-03,0,8,\n", 1),
    ("date,rain_mm,use_mm,note\n2027-06-01,0,8,hot\n2027-06-02,0,8,\"\n3 June,0,8,\"\n", 3),
  )

  with_tool(() => {
    expect growing.run(weather, "--max-irrigation 10") == stray_quote("weather.csv", line)
  })
}

test "one note may have a comma, and another a second line" with scenarios {
  stdout = """
    2027-06-01 to 2027-06-02: irrigate on 1 day.
    No day falls short.

    Irrigate on    mm
    2027-06-02   6.00

    Water balance             mm
      Stored at the start  20.00
    + Rain                  0.00
    + Irrigation            6.00
    + Newly reached soil    0.00
    - Crop use             16.00
    - Drainage              0.00
    = Stored at the end    10.00

    """
  weather = """
    date,rain_mm,use_mm,note
    2027-06-01,0,8,"hot, dry"
    2027-06-02,0,8,"sprayed
    2027-06-01 at noon"
    """
  with_tool(() => {
    expect shallow.run(weather, "--max-irrigation 10.00") == CommandResult { stdout }
  })
}

test "untidy files are read by column name, whatever their spaces, quotes and line ends"
    with scenarios {
  stdout = """
    2027-06-01 to 2027-06-03: irrigate on 1 day.
    No day falls short.

    Irrigate on    mm
    2027-06-02   8.50

    Water balance             mm
      Stored at the start  20.00
    + Rain                  1.50
    + Irrigation            8.50
    + Newly reached soil    0.00
    - Crop use             20.00
    - Drainage              0.00
    = Stored at the end    10.00

    """
  field = Field { ..shallow, roots_csv: "root_depth_mm, date\r\n200.0, 2027-06-01\r\n" }
  weather = "\u{feff}use_mm, note, date, rain_mm, irigation_mm\r\n"
    + "8, \"hot, dry\" , 2027-06-01, 0, 9\r\n"
    + "  \r\n"
    + " \"8\" ,, 2027-06-02, 1.5,\r\n"
    + "4.000,,2027-06-03,0,0"
  with_tool(() => {
    expect field.run(weather, "--max-irrigation 10.00") == CommandResult { stdout }
  })
}

test "a skipped day is refused by its line, counting blank ones" with scenarios {
  weather = "date,rain_mm,use_mm\n2027-06-01,0,8\n\n2027-06-03,0,8\n"
  with_tool(() => {
    expect shallow.run(weather, "--max-irrigation 10.00")
      == refusal("weather.csv: expected the day after 2027-06-01, but found 2027-06-03, on line 4")
  })
}
