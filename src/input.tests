type Outcome = accepted(List<Text>) | refused(Text)

fn roots_outcome(text: Str) -> Outcome {
  parsed = parse_roots(text) catch e { return :refused("{e}") }
  :accepted(parsed.points.map(point => "{point.date} {point.depth}"))
}

fn weather_outcome(text: Str, has_today: Bool = false) -> Outcome {
  parsed = parse_weather(text, has_today) catch e { return :refused("{e}") }
  :accepted(parsed.readings.map(day => "{day.date} {day.rain} {day.demand}"))
}

fn roots_csv(rows: Str) -> Text { "date,root_depth_mm\n{rows}" }
fn weather_csv(rows: Str) -> Text { "date,rain_mm,use_mm\n{rows}" }

// ## Generated files

// What may be written in a column that the program ignores, or as its name.
table Note  | cell: Str                         | is_allowed: Bool {
  plain     | "hot"                             | true
  empty     | ""                                | true
  quoted    | "\"hail, 1\"\"\""                 | true
  dated     | "\"sprayed, 2027-04-30\""         | true
  diary     | "\"sprayed\n2027-04-30 at noon\"" | true
  two_lines | "\"hot, dry,\nand windy, too\""   | false
  ditto     | "\""                              | false
  unclosed  | "\"hot"                           | false
  inches    | "hail 1\""                        | false
}

type Place = Int where 0 <= it <= 3

// A file with a row for each note, on consecutive days.
data Sheet {
  title: Note,
  notes: List<Note>,
  note_place: Place,
  is_date_last: Bool,
  has_times: Bool,
} where notes.size <= 6

// Each column in `names` has the day of the month as its value.
fn Sheet.rows(self, names: [Text]) -> List<List<Text>> {
  var rows: List<List<Text>> = [@arrange("date", names, @title)]
  for i, note in @notes {
    date = "2027-05-0{i + 1}{if @has_times { " 00:00:00" } else { "" }}"
    rows.push(@arrange(date, names.map(_ => "{i + 1}"), note))
  }

  rows
}

fn Sheet.arrange(self, date: Str, figures: [Text], note: Note) -> List<Text> {
  var cells = copy figures
  cells.insert(if @is_date_last { cells.size } else { 0 }, date)
  cells.insert(min(@note_place, cells.size), note.cell)
  cells
}

fn csv_of(rows: [List<Text>]) -> Text { rows.map(cells => cells.join(",")).join("\n") }

// ## Rows and their values

test "reads a spreadsheet's export, with its columns in any order" {
  text = "\u{feff}use_mm, note, date, rain_mm\r\n4.250,\"hot, dry\", 2028-02-28, 0\r\n\r\n3,,2028-02-29,1.5"
  expect weather_outcome(text) == :accepted(["2028-02-28 0.00 4.25", "2028-02-29 1.50 3.00"])
}

test "reads root depths" {
  parsed = parse_roots("date,root_depth_mm\n2027-12-31,100\n2028-01-02,200\n")
  expect parsed.depth_on(time.Date { year: 2028, month: 1, day: 1 }) == 150
}

test "an amount is never guessed or rounded" {
  expect weather_outcome(weather_csv("2027-05-01,-1,2"))
    == :refused("rain_mm: must be 0 to 1000000000, on line 2")
  expect weather_outcome(weather_csv("2027-05-01,0,1000000000.01"))
    == :refused("use_mm: must be 0 to 1000000000, on line 2")
  expect weather_outcome(weather_csv("2027-05-01,,2"))
    == :refused("rain_mm: is empty, but must be a number with at most 2 decimal places, on line 2")
  expect weather_outcome(weather_csv("2027-05-01,0,2.345"))
    == :refused("use_mm: must be a number with at most 2 decimal places, on line 2")
  expect roots_outcome(roots_csv("2027-05-01,0.3"))
    == :refused("root_depth_mm: must be a whole number, on line 2")
}

test "irrigation is written like rain, except that a cell may be empty" {
  header = "date,rain_mm,use_mm,irrigation_mm"
  empty = each("", " ", "\"\"", "\" \"")
  text = "{header}\n2027-05-01,0,2, 1.5\n2027-05-02,0,2,{empty}\n2027-05-03,0,2,0"
  expect parse_weather(text, has_today: true).readings.map(day => day.irrigation) == [1.5, none, 0]
  expect weather_outcome("{header}\n2027-05-01,0,2,-1", has_today: true)
    == :refused("irrigation_mm: must be 0 to 1000000000, on line 2")
  malformed = each("2.345", "none", "null", "-")
  expect weather_outcome("{header}\n2027-05-01,0,2,{malformed}", has_today: true)
    == :refused("irrigation_mm: must be a number with at most 2 decimal places, on line 2")
}

test "a malformed row is refused" {
  expect weather_outcome(weather_csv("2027-02-29,0,2"))
    == :refused("date: must be a date, such as 2026-01-02, on line 2")
  expect weather_outcome(weather_csv("2027-05-01,0,2,5"))
    == :refused("a row has a different number of cells than the header, on line 2")
}

test "a row that can't follow the one before is named by its line" {
  expect weather_outcome(weather_csv("2027-05-01,0,2\n\n2027-05-03,0,2"))
    == :refused("expected the day after 2027-05-01, but found 2027-05-03, on line 4")
  expect roots_outcome(roots_csv("2027-05-01,200\n2027-05-01,200"))
    == :refused("each date has to be later than the one before, on line 3")
  expect roots_outcome(roots_csv("2027-05-01,200\n2027-05-09,150"))
    == :refused("the roots can't get shallower, on line 3")
}

test "a row of empty cells isn't a blank line" {
  expect weather_outcome(weather_csv("2027-05-01,0,2\n , , "))
    == :refused("date: must be a date, such as 2026-01-02, on line 3")
}

// ## Headers

test "a missing column is blamed on the header" {
  expect weather_outcome("date,rain,use_mm\n{each("2027-05-01,0,2", "2027-05-01,0")}") == :refused(
    "expected a header such as date,rain_mm,use_mm, but found no rain_mm column, on line 1"
  )
  expect roots_outcome("2027-05-01,200\n")
    == :refused("expected a header such as date,root_depth_mm, but found no date column, on line 1")
}

test "the irrigation column needs today, even with spaces or quotes around its name" {
  column = each("irrigation_mm", " irrigation_mm\t", "\" irrigation_mm \"")
  header = "{column},date,rain_mm,use_mm"
  expect weather_outcome("{header}\n5,2027-05-01,0,2", has_today: true) is :accepted(_)
  expect weather_outcome("{header}\n5,2027-05-01,0,2") is :refused(reason)
    and reason.contains("needs --today")
}

type BlankLines = Int where 0 <= it <= 3

test "a header that lacks a column is refused on its own line, whatever follows" (
  sheet: Sheet,
  blank_lines: BlankLines,
) {
  missing = each("date", "root_depth_mm", "rain_mm", "use_mm")
  rows = Sheet { ..sheet, title: :plain }.rows(["root_depth_mm", "rain_mm", "use_mm"])
  text = "\n".repeat(blank_lines) + csv_of(rows).replace(missing, "other")
  outcome = if missing == "root_depth_mm" { roots_outcome(text) } else { weather_outcome(text) }
  expect outcome is :refused(reason)
    and reason.contains(missing)
    and reason.ends_with("on line {blank_lines + 1}")
}

// ## Spaces and blank lines

test "a line of spaces is blank, and still counts as a line" {
  blank = each(" ", "\t", " \t \r")
  expect weather_outcome(weather_csv("2027-05-01,0,2\n{blank}\n2027-05-02,0,2\n{blank}"))
    is :accepted(_)
  expect weather_outcome("{blank}\ndate,rain_mm,use_mm\n2027-05-01,0,2") is :accepted(_)
  expect weather_outcome("\u{feff}{blank}\ndate,rain_mm,use_mm\n2027-05-01,0,2") is :accepted(_)
  expect roots_outcome(roots_csv("2027-05-01,200\n{blank}\n2027-05-09,150"))
    == :refused("the roots can't get shallower, on line 4")
}

test "a blank line is skipped whether or not the file has a space elsewhere" {
  expect weather_outcome(weather_csv("2027-05-01,0,{each("", " ")}2\n{each("\r\r", "\u{c}")}\n"))
    is :accepted(_)
}

test "spaces around a quoted cell are ignored" {
  text =
    "date, \"rain_mm\", use_mm, note\n2027-05-01, \"1.5\" , 2, \"hot\n \ndry\"\n2027-05-02, 0, 3,"
  expect weather_outcome(text) == :accepted(["2027-05-01 1.50 2.00", "2027-05-02 0.00 3.00"])
  expect roots_outcome(roots_csv(" \"2027-05-01\" , \"200\"")) is :accepted(_)
}

test "spaces inside quotes are ignored too, around a name or a value" {
  text = "\" date \",rain_mm,use_mm,root_depth_mm\n\" 2027-05-01 \",\" 1.5\",\"2\t\",\" 200 \""
  expect weather_outcome(text) == :accepted(["2027-05-01 1.50 2.00"])
  expect roots_outcome(text) == :accepted(["2027-05-01 200"])
}

test "spaces are no part of a column's name" {
  expect weather_outcome("date, rain_mm, use_mm, , \n2027-05-01, 0, 2, , ") is :accepted(_)
  header = "{each("note", "rain_mm")}, date, rain_mm, use_mm, note"
  expect weather_outcome("{header}\n1, 2027-05-01, 0, 2, 3")
    == :refused("two columns have the same name, on line 1")
}

table Spaces | spaces: Str {
  no_space   | ""
  one_space  | " "
  tab        | "\t"
  several    | "  \t "
}

table ExtraColumn | title: Str {
  unnamed         | ""
  note            | "note"
  quoted_note     | "\"note\""
  second_date     | "date"
}

table LineEnd | ending: Str {
  lf          | "\n"
  cr_lf       | "\r\n"
  cr_cr_lf    | "\r\r\n"
  blank_line  | "\n\n"
  page_break  | "\n\u{c}\n"
}

type Paddings = List<(Spaces, Spaces)> where it.size > 0
type ExtraColumns = List<ExtraColumn> where it.size <= 3

fn pad(rows: [List<Text>], paddings: Paddings) -> List<List<Text>> {
  var padded = copy rows, turn = 0
  for edit cells in padded {
    for edit cell in cells {
      (left, right) = paddings[turn % paddings.size]
      cell = "{left.spaces}{cell}{right.spaces}"
      turn += 1
    }
  }

  padded
}

test "spaces around cells change neither what is read nor why it's refused" (
  sheet: Sheet,
  extras: ExtraColumns,
  paddings: Paddings,
  line_end: LineEnd,
) {
  names: List<Text> = ["root_depth_mm", "rain_mm", "use_mm"]
  rows = sheet.rows(names + extras.map(extra => "{extra.title}"))
  bare = csv_of(rows).replace("\n", line_end.ending)
  spaced = csv_of(pad(rows, paddings)).replace("\n", line_end.ending)
  expect roots_outcome(spaced) == roots_outcome(bare)
  expect weather_outcome(spaced) == weather_outcome(bare)
}

// ## Quotes

const comma_and_break =
  "a quoted cell can't hold both a comma and a line break (remove any stray quote or ditto mark,"
    + " or put the note on one line)"

test "a quote that's never closed doesn't swallow the rest of the season" {
  rows = "2027-05-01,0,2,{each("", " ")}\"hot\n2027-05-02,0,2,dry"
  expect weather_outcome("date,rain_mm,use_mm,note\n{rows}")
    == :refused("a quote isn't closed, on line 2")
}

test "two ditto marks don't swallow the days between them" {
  rows = "2027-05-01,0,2,hot\n2027-05-02,0,2,\"\n2027-05-03,0,80,\""
  expect weather_outcome("date,rain_mm,use_mm,note\n{rows}")
    == :refused("{comma_and_break}, on line 3")
}

test "two ditto marks don't swallow a root depth" {
  rows = "sown,2027-05-01,20\n\",2027-05-09,300\n\",2027-07-01,600"
  expect roots_outcome("note,date,root_depth_mm\n{rows}")
    == :refused("{comma_and_break}, on line 3")
}

test "two ditto marks don't swallow a day that follows a lone carriage return" {
  rows = "2027-05-01,0,2,\",\r2027-05-02,0,80,\","
  expect weather_outcome("date,rain_mm,use_mm,note,\n{rows}")
    == :refused("{comma_and_break}, on line 2")
}

test "a note may hold commas or line breaks, and one with both is refused where its row begins" {
  header = "date,root_depth_mm,rain_mm,use_mm,note,more"
  row = "2027-05-01,1,1,1,\"two\nlines\""
  marks = ["", ",", " , ", "\"\"", "\n", "\r\n", "\r"]
  note = "\"hot{each(marks)}{each("", "dry")}{each(marks)}windy\""
  has_both = note.has(',') and (note.has('\n') or note.has('\r'))
  (text, line) = each(
    ("\n{header.replace("more", note)}\n{row},", 2),
    ("{header}\n{row},\n{row.replace("05-01", "05-02")},{note}", 4),
  )

  for outcome in [roots_outcome(text), weather_outcome(text)] {
    match outcome {
      :accepted(_) => expect not has_both
      :refused(reason) => expect has_both and reason == "{comma_and_break}, on line {line}"
    }
  }
}

test "every row is read, unless the file is refused for one of its notes" (sheet: Sheet) {
  days = List.filled_by(sheet.notes.size, i => i + 1)
  (outcome, written) = if each(true, false) {
    (roots_outcome(csv_of(sheet.rows(["root_depth_mm"]))), days.map(n => "2027-05-0{n} {n}"))
  } else {
    text = csv_of(sheet.rows(["rain_mm", "use_mm"]))
    (weather_outcome(text), days.map(n => "2027-05-0{n} {n}.00 {n}.00"))
  }

  match outcome {
    :accepted(rows) => expect rows == written
    :refused(_) => expect (sheet.notes + [sheet.title]).any(note => not note.is_allowed)
  }
}

// What else may be wrong with the second row of a file.
table Damage     | cells: Str {
  undamaged      | "2027-05-02,2,2,2"
  short_date     | "2027-5-2,2,2,2"
  date_in_words  | "2 May,2,2,2"
  no_date        | ",2,2,2"
  no_figures     | "2027-05-02,,,"
  too_few_cells  | "2"
  too_many_cells | "Sunday,2 May,2,2,2"
  all_empty      | ",,,"
}

test "stray quotes with a comma between them never hide a row, whatever else is wrong with it" {
  var lines: List<Str> = ["date,root_depth_mm,rain_mm,use_mm", "2027-05-01,1,1,1"]
  lines.push(each(Damage.all).cells)
  if each(true, false) { lines.push("2027-05-03,3,3,3") }

  opens = each(0..lines.size - 1)
  closes = each(opens + 1..lines.size)
  (opening, closing) = each(("\"", "\""), ("\"hot", "hail 1\""), ("hot", "hail"))
  (note_place, has_spare_column) = (each(0, 1, 4), each(true, false))
  line_break = each("\n", "\r\n", "\r")
  var text = ""
  for i, line in lines {
    var cells = line.split(',').map(cell => "{cell}")
    note = if i == opens { opening } else if i == closes { closing } else { "" }
    cells.insert(min(note_place, cells.size), note)
    if has_spare_column { cells.push("") }
    text.add(cells.join(",") + if opens <= i < closes { line_break } else { "\n" })
  }

  for outcome in [roots_outcome(text), weather_outcome(text)] {
    if outcome is :accepted(rows) { expect rows.size == lines.size - 1 }
  }
}
