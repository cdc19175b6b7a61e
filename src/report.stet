// What the grower reads.
import csv
import time
import unicode
import ./balance { Balance }
import ./tank { Entry }
import ./water { Millimeters }

data Row { label: Text, amount: Millimeters }

pub fn summary(entries: [Entry], total: Balance) -> Text {
  require not entries.is_empty()

  waterings = entries
    .filter(entry => entry.irrigation > 0)
    .map(entry => Row { label: "{entry.day.date}", amount: entry.irrigation })
  shortfalls = entries
    .filter(entry => entry.falls_short())
    .map(entry => Row { label: "{entry.day.date}", amount: entry.shortfall() })

  var sections: List<Text> = [headline(entries, waterings.size, shortfalls.size)]
  if not waterings.is_empty() { sections.push(section("Irrigate on", "mm", waterings)) }
  if not shortfalls.is_empty() {
    sections.push(section("Falls short on", "by mm", shortfalls))
  }

  sections.push(section("Water balance", "mm", balance_rows(total)))
  sections.join("\n")
}

fn headline(entries: [Entry], watered_days: Int, short_days: Int) -> Text {
  dates = "{entries[0].day.date} to {entries[entries.size - 1].day.date}"
  watering = if watered_days == 0 {
    "no irrigation"
  } else {
    "irrigate on {watered_days.with_noun("day", "days")}"
  }

  verdict = if short_days == 0 {
    "No day falls short."
  } else {
    "The equipment can't keep up: {short_days.with_noun("day falls", "days fall")} short."
  }

  "{dates}: {watering}.\n{verdict}\n"
}

fn balance_rows(total: Balance) -> List<Row> {
  [
    Row { label: "  Stored at the start", amount: total.opening },
    Row { label: "+ Rain", amount: total.rain },
    Row { label: "+ Irrigation", amount: total.irrigation },
    Row { label: "+ Newly reached soil", amount: total.new_soil_water },
    Row { label: "- Crop use", amount: total.used },
    Row { label: "- Drainage", amount: total.drained },
    Row { label: "= Stored at the end", amount: total.closing },
  ]
}

fn section(title: Str, unit: Str, rows: [Row]) -> Text {
  var cells: List<List<Text>> = [[title, unit]]
  for row in rows { cells.push([row.label, "{row.amount}"]) }
  unicode.format_table(cells, [:left, :right])
}

data LedgerRow {
  date: time.Date,
  capacity_mm: Millimeters,
  start_mm: Millimeters,
  rain_mm: Millimeters,
  irrigation_mm: Millimeters,
  new_soil_mm: Millimeters,
  used_mm: Millimeters,
  drainage_mm: Millimeters,
  end_mm: Millimeters,
  depletion_mm: Millimeters,
  allowable_mm: Millimeters,
  short_mm: Millimeters,
}

LedgerRow is csv.Csv

// Every day's flows, as CSV.
pub fn ledger(entries: [Entry]) -> Text {
  var writer = csv.Writer.for_programs(',', line_ending: :lf)
  writer.write_header<LedgerRow>()
  for entry in entries {
    writer.write_record(ledger_row(entry)) catch _ {
      panic("dates and decimals can always be written")
    }
  }

  writer.take_text()
}

fn ledger_row(entry: Entry) -> LedgerRow {
  LedgerRow {
    date: entry.day.date,
    capacity_mm: entry.day.capacity,
    start_mm: entry.opening,
    rain_mm: entry.day.rain,
    irrigation_mm: entry.irrigation,
    new_soil_mm: entry.day.new_soil_water,
    used_mm: entry.used,
    drainage_mm: entry.drained,
    end_mm: entry.closing,
    depletion_mm: entry.depletion(),
    allowable_mm: entry.day.allowable_depletion,
    short_mm: entry.shortfall(),
  }
}
