// What the grower reads.
import csv
import time
import unicode
import ./balance { Balance }
import ./season { Season }
import ./tank { Entry, is_short }
import ./water { Millimeters }

data Row { label: Text, amount: Millimeters }

pub fn summary(season: Season, entries: [Entry], total: Balance) -> Text {
  require season.first_planned < entries.size

  // The headline counts the days from today on, and each list is left out only if it has none.
  spec before = entries[..season.first_planned]
  spec onward = entries[season.first_planned..]
  spec watered_days = onward.count(entry => entry.irrigation > 0)
  spec short_days = onward.count(entry => is_short(entry))
  claim result.bytes
    == headline(onward, watered_days, short_days, season.end_miss(total.closing)).bytes
      + after_gap(section("Irrigate on", "mm", watering_rows(onward)), watered_days > 0)
      + after_gap(section("Falls short on", "by mm", shortfall_rows(onward)), short_days > 0)
      + after_gap(
        section("Irrigated on", "mm", watering_rows(before)),
        before.any(entry => entry.irrigation > 0),
      )
      + after_gap(
        section("Fell short on", "by mm", shortfall_rows(before)),
        before.any(entry => is_short(entry)),
      )
      + after_gap(section("Water balance", "mm", balance_rows(total)), true)

  record = entries[..season.first_planned]
  planned = entries[season.first_planned..]
  waterings = watering_rows(planned)
  shortfalls = shortfall_rows(planned)
  var text = headline(planned, waterings.size, shortfalls.size, season.end_miss(total.closing))
  add_section(edit text, "Irrigate on", "mm", waterings)
  add_section(edit text, "Falls short on", "by mm", shortfalls)
  add_section(edit text, "Irrigated on", "mm", watering_rows(record))
  add_section(edit text, "Fell short on", "by mm", shortfall_rows(record))
  add_section(edit text, "Water balance", "mm", balance_rows(total))
  text
}

// An empty table is left out.
fn add_section(edit text: Text, title: Str, unit: Str, rows: [Row]) {
  claim text.bytes == (old text).bytes + after_gap(section(title, unit, rows), rows.size > 0)

  if rows.is_empty() { return }
  text.push('\n')
  text.add(section(title, unit, rows))
}

spec fn after_gap(text: [u8], is_shown: Bool) -> [u8] {
  if is_shown { ['\n'] + text } else { [] }
}

fn watering_rows(entries: [Entry]) -> List<Row> {
  claim names_each(result, entries.filter(entry => entry.irrigation > 0))
  claim result.sum(row => row.amount.units) == entries.sum(entry => entry.irrigation.units)
  claim every i, entry in entries.filter(entry => entry.irrigation > 0) {
    result[i].amount == entry.irrigation
  }

  entries
    .filter(entry => entry.irrigation > 0)
    .map(entry => Row { label: "{entry.day.date}", amount: entry.irrigation })
}

fn shortfall_rows(entries: [Entry]) -> List<Row> {
  // Every day that falls short is named, in order, and no other.
  claim names_each(result, entries.filter(entry => is_short(entry)))
  claim every i, entry in entries.filter(entry => is_short(entry)) {
    result[i].amount == entry.shortfall()
  }

  entries
    .filter(entry => entry.falls_short())
    .map(entry => Row { label: "{entry.day.date}", amount: entry.shortfall() })
}

spec fn names_each(rows: [Row], entries: [Entry]) -> Bool {
  rows.size == entries.size and every i, row in rows { row.label == "{entries[i].day.date}" }
}

fn headline(entries: [Entry], watered_days: Int, short_days: Int, end_miss: Millimeters) -> Text {
  require not entries.is_empty()

  dates = "{entries[0].day.date} to {entries[entries.size - 1].day.date}"
  watering = if watered_days == 0 {
    "no irrigation"
  } else {
    "irrigate on {watered_days.with_noun("day", "days")}"
  }

  verdict = if short_days == 0 {
    "No day falls short."
  } else {
    "The equipment can't keep up: {short_days.with_noun("day falls", "days fall")} short."
  }

  var text = "{dates}: {watering}.\n{verdict}\n"
  if end_miss > 0 {
    text.add("The last day ends {end_miss} mm below the end moisture.\n")
  }

  text
}

fn balance_rows(total: Balance) -> List<Row> {
  // The grower can add up the lines, by their signs.
  claim result.size == 7
    and result[6].amount.units == result[0].amount.units + result.sum(row => signed(row))

  [
    Row { label: "  Stored at the start", amount: total.opening },
    Row { label: "+ Rain", amount: total.rain },
    Row { label: "+ Irrigation", amount: total.irrigation },
    Row { label: "+ Newly reached soil", amount: total.new_soil_water },
    Row { label: "- Crop use", amount: total.used },
    Row { label: "- Drainage", amount: total.drained },
    Row { label: "= Stored at the end", amount: total.closing },
  ]
}

spec fn signed(row: Row) -> Int {
  if row.label.starts_with("+") {
    row.amount.units
  } else if row.label.starts_with("-") {
    -row.amount.units
  } else {
    0
  }
}

fn section(title: Str, unit: Str, rows: [Row]) -> Text {
  // The table has a line for each row. How it's laid out is only tested.
  claim any unicode.format_table(cells, _) returned text {
    result == text
      and cells.size == rows.size + 1
      and cells[0] == [title, unit]
      and every i, row in rows { cells[i + 1] == [row.label, "{row.amount}"] }
  }

  var cells: List<List<Text>> = [[title, unit]]
  for row in rows { cells.push([row.label, "{row.amount}"]) }
  unicode.format_table(cells, [:left, :right])
}

data LedgerRow {
  date: time.Date,
  capacity_mm: Millimeters,
  start_mm: Millimeters,
  rain_mm: Millimeters,
  irrigation_mm: Millimeters,
  new_soil_mm: Millimeters,
  used_mm: Millimeters,
  drainage_mm: Millimeters,
  end_mm: Millimeters,
  depletion_mm: Millimeters,
  allowable_mm: Millimeters,
  short_mm: Millimeters,
}

LedgerRow is csv.Csv

// Every day's flows, as CSV.
pub fn ledger(entries: [Entry]) -> Text {
  // The writer is given each day's row, in order. How it writes them is only tested.
  claim csv.Writer.write_record<LedgerRow>.calls.size == entries.size
  claim before csv.Writer.write_record<LedgerRow>(_, row) {
    entries.get(csv.Writer.write_record<LedgerRow>.calls.size) is some(entry)
      and row == ledger_row(entry)
  }

  var writer = csv.Writer.for_programs(',', line_ending: :lf)
  writer.write_header<LedgerRow>()
  for entry in entries {
    writer.write_record(ledger_row(entry)) catch _ {
      panic("dates and decimals can always be written")
    }
  }

  writer.take_text()
}

fn ledger_row(entry: Entry) -> LedgerRow {
  claim result.end_mm
    == result.start_mm
      + result.rain_mm
      + result.irrigation_mm
      + result.new_soil_mm
      - result.used_mm
      - result.drainage_mm
  claim result.date == entry.day.date and (result.short_mm > 0) == is_short(entry)

  // The grower acts on these two, so it isn't enough that the row adds up.
  claim result.irrigation_mm == entry.irrigation and result.short_mm == entry.shortfall()

  LedgerRow {
    date: entry.day.date,
    capacity_mm: entry.day.capacity,
    start_mm: entry.opening,
    rain_mm: entry.day.rain,
    irrigation_mm: entry.irrigation,
    new_soil_mm: entry.day.new_soil_water,
    used_mm: entry.used,
    drainage_mm: entry.drained,
    end_mm: entry.closing,
    depletion_mm: entry.depletion(),
    allowable_mm: entry.day.allowable_depletion,
    short_mm: entry.shortfall(),
  }
}
