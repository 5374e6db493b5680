// The lab's clock. Saudi Arabia is three hours ahead of UTC all year.
import time

const utc_offset = 3h

// Seconds since the lab's clock read 1970-01-01 00:00, as far as the end of the year 9999.
pub type Seconds = Int where 0 <= it <= 253_402_300_799
pub data Time { seconds: Seconds }

pub Time is Ordered

pub Time is Shown {
  fn text(self) -> Text {
    if @seconds % 60 == 0 { @to_minute() } else { "{@to_minute()}:{(@seconds % 60).zero_pad(2)}" }
  }
}

pub Time is FromText {
  misfit = "must be a time such as 2027-01-08 09:30"

  fn read(text: Str) -> Time? {
    if time.parse(text) is some(moment) { return Time.at(moment) }
    (day, some(clock)) = text.cut(if text.has('T') { 'T' } else { ' ' }) else return none

    // Spreadsheets write 9:30.
    padded: Text = if clock.find(':') == 1 { "0{clock}" } else { clock }
    Time.from_wall_clock((try time.Date.parse(day)).at(try time.TimeOfDay.parse(padded)))
  }
}

pub fn Time.at(moment: Moment) -> Time? { Time.from_wall_clock(moment + utc_offset) }

// Returns none for a day before 1970.
pub fn Time.start_of(day: time.Date) -> Time? { Time.from_wall_clock(day.start_of_day()) }

fn Time.from_wall_clock(reading: Moment) -> Time? {
  Time { seconds: try Seconds.of(reading.seconds()) }
}

pub fn Time.date(self) -> time.Date { time.date(Moment.from_seconds(@seconds)) }

pub fn Time.to_minute(self) -> Text { "{@date()} {clock_text(@minute())}" }

// The minute that a time is printed as, counted from the start of 1970.
pub fn Time.minute(self) -> Int { @seconds / 60 }

pub const minutes_a_day = 24 * 60

pub fn clock_text(minute: Int) -> Text {
  "{(minute / 60 % 24).zero_pad(2)}:{(minute % 60).zero_pad(2)}"
}

pub const weekdays = ["Mon", "Tue", "Wed", "Thu", "Fri", "Sat", "Sun"]

// A position in `weekdays`.
pub type Weekday = Int where 0 <= it <= 6

// Days are counted from 1970-01-01, which was a Thursday.
pub fn weekday_of(day: Int) -> Weekday { (day + 3).floor_mod(7) }

// The lab's next opening can be up to a week past the end of the calendar.
pub fn with_weekday(minute: Int) -> Text {
  last_day = time.Date { year: 9999, month: 12, day: 31 }.day_number()
  day = minute / minutes_a_day
  date = if day <= last_day {
    "{time.Date.from_day_number(day)}"
  } else {
    "10000-01-{(day - last_day).zero_pad(2)}"
  }

  "{weekdays[weekday_of(day)]} {date} {clock_text(minute)}"
}

test "a time is the lab's unless it has an offset" {
  written =
    each("2027-01-08 09:30", "2027-01-08 9:30", "2027-01-08T09:30:00", "2027-01-08T06:30:00Z")
  expect Time.read(written)?.text() == "2027-01-08 09:30"
}

expect Time.read(each("", "2027-01-08", "08/01/2027 09:30", "2027-02-30 09:30")) is none
expect Time.read(each("1969-12-31 23:59", "9999-12-31T23:00:00Z")) is none

test "a time reads back as it was written" (moment: Time) {
  expect Time.read(moment.text()) == moment
}

test "the days of the week are the calendar's" (moment: Time) {
  expect weekday_of(moment.minute() / minutes_a_day) == moment.date().weekday() - 1
}
