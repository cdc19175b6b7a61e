// Rain, crop use and any given irrigation, for an unbroken run of days.
import time { epoch_day }
import ./water { Water }

pub const calendar_days = 3_652_425  // in the years 0 to 9999

pub data Reading { date: time.Date, rain: Water, demand: Water, irrigation: Water? = none }

pub type Weather { pub readonly readings: List<Reading> }
  // A day that was missed or repeated would have its water lost or counted twice.
  claim every i in 1..@readings.size {
    time.days_between(@readings[i - 1].date, @readings[i].date) == 1
  }
  claim if @readings.size > 0 {
    @readings.size
      == epoch_day(@readings[@readings.size - 1].date) - epoch_day(@readings[0].date) + 1
  }
  claim @readings.size <= calendar_days

pub data NotNextDay { previous: time.Date, found: time.Date }

pub fn NotNextDay.message(self) -> Text { "expected the day after {@previous}, but found {@found}" }

pub fn Weather.new() -> Weather { Weather { readings: [] } }

pub fn Weather.add(edit self, reading: Reading) {
  claim succeeds
    == (old @readings).last_items(1).all(last => last.date.plus_days(1) == reading.date)
  claim @readings == if succeeds { old @readings + [reading] } else { old @readings }

  if @readings.last() is some(last) and time.days_between(last.date, reading.date) != 1 {
    fail NotNextDay { previous: last.date, found: reading.date }
  }

  @readings.push(reading)
}
