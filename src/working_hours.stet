// When there's someone in the lab. Minutes and days are counted from the start of 1970.
import ./lab_time { Weekday, clock_text, minutes_a_day, weekday_of, weekdays }

pub type MinuteOfDay = Int where 0 <= it < minutes_a_day

// Each range includes both of its ends, and the days may wrap round the week.
pub data WorkingHours {
  first_day: Weekday,
  last_day: Weekday,
  opens: MinuteOfDay,
  closes: MinuteOfDay,
} where opens < closes

pub const all_hours = WorkingHours {
  first_day: 0,
  last_day: 6,
  opens: 0,
  closes: minutes_a_day - 1,
}

pub WorkingHours is Shown {
  fn text(self) -> Text {
    "{weekdays[@first_day]}-{weekdays[@last_day]} {clock_text(@opens)}-{clock_text(@closes)}"
  }
}

pub WorkingHours is FromText {
  misfit = "must be days and times such as Sun-Thu 08:00-16:00, with the earlier time first"

  fn read(text: Str) -> WorkingHours? {
    (days, some(times)) = text.cut(' ') else return none
    (first_day, some(last_day)) = days.cut('-') else return none
    (first_time, some(last_time)) = times.cut('-') else return none
    (opens, closes) = (try read_clock(first_time), try read_clock(last_time))
    if opens >= closes { return none }
    WorkingHours {
      first_day: try weekdays.find(first_day),
      last_day: try weekdays.find(last_day),
      opens,
      closes,
    }
  }
}

fn read_clock(text: Str) -> MinuteOfDay? {
  (hour_digits, some(minute_digits)) = text.cut(':') else return none
  if hour_digits.size != 2 or minute_digits.size != 2 { return none }
  (hour, minute) = (try hour_digits.parse_digits(10), try minute_digits.parse_digits(10))
  if hour < 24 and minute < 60 { hour * 60 + minute } else { none }
}

spec fn is_among_days(day: Int, first: Int, last: Int) -> Bool {
  if first <= last { first <= day <= last } else { first <= day or day <= last }
}

fn WorkingHours.has_day(self, day: Int) -> Bool {
  (weekday_of(day) - @first_day).floor_mod(7) <= (@last_day - @first_day).floor_mod(7)
}

pub fn WorkingHours.has(self, minute: Int) -> Bool {
  claim result
    == (is_among_days(weekday_of(minute.floor_div(1440)), @first_day, @last_day)
      and @opens <= minute.floor_mod(1440) <= @closes)

  @has_day(minute.floor_div(minutes_a_day)) and @opens <= minute.floor_mod(minutes_a_day) <= @closes
}

// The working minutes on either side of a time when the lab is shut.
pub data Closure { closing: Int, opening: Int }

// Returns none for a working minute.
pub fn WorkingHours.closure_at(self, minute: Int) -> Closure? {
  claim (result is none) == @has(minute)
  claim if result is some(closure) {
    closure.closing < minute < closure.opening and @has(closure.closing) and @has(closure.opening)
  }

  claim if result is some(closure) {
    every between in closure.closing + 1..closure.opening { not @has(between) }
  }

  if @has(minute) { return none }
  today = minute.floor_div(minutes_a_day)
  is_before_opening = minute.floor_mod(minutes_a_day) < @opens
  var earlier = if is_before_opening { today - 1 } else { today }
  var later = earlier + 1
  while not @has_day(earlier) { earlier -= 1 }
  while not @has_day(later) { later += 1 }
  Closure { closing: earlier * minutes_a_day + @closes, opening: later * minutes_a_day + @opens }
}
