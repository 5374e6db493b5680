import ./lab_time { Time }
import ./samples { january }

fn hours_of(text: Str) -> WorkingHours { WorkingHours.read(text) else panic("it's well formed") }

test "working hours read back as they were written" (hours: WorkingHours) {
  expect WorkingHours.read(hours.text()) == hours
}

test "days that aren't written as in Sun-Thu are refused" {
  days = each("", "Sun", "Sun-", "sun-thu", "Sunday-Thursday", "Sun-Tue-Thu", "Sun,Thu", " Sun-Thu")
  expect WorkingHours.read("{days} 08:00-16:00") is none
}

test "times that aren't written as in 08:00-16:00, with the earlier first, are refused" {
  times = each(
    "",
    "08:00",
    "08:00-",
    "16:00-08:00",
    "08:00-08:00",
    "08:00-24:00",
    "08:60-16:00",
    "8:00-16:00",
    "+8:00-16:00",
    "0800-1600",
    "08:00-16:00:00",
    "08:00-12:00-16:00",
    " 08:00-16:00",
    "08:00-16:00 ",
    "08:00–16:00",
  )

  expect WorkingHours.read("Sun-Thu {times}") is none
}

test "the days may wrap round the week, or be just one" {
  (days, expected) = each(
    ("Mon-Fri", "05 06 07 08 09"),
    ("Sun-Thu", "04 05 06 07 08"),
    ("Fri-Mon", "04 05 09 10"),
    ("Tue-Tue", "06"),
    ("Wed-Tue", "04 05 06 07 08 09 10"),
  )

  week = ["04", "05", "06", "07", "08", "09", "10"]
  hours = hours_of("{days} 00:00-23:59")
  expect week.filter(day => hours.has(january("{day} 12:00").minute())).join(" ") == expected
}

test "the opening and the closing are working minutes, to their last second" {
  hours = hours_of("Sun-Thu 08:00-16:00")
  expect hours.has(january(each("05 08:00", "05 16:00", "05 16:00:59")).minute())
  expect not hours.has(january(each("05 07:59:59", "05 16:01")).minute())
}

test "a weekend is one closure" {
  expect hours_of("Sun-Thu 08:00-16:00")
      .closure_at(january(each("08 16:01", "09 12:00", "11 07:59")).minute())
    == Closure { closing: january("08 16:00").minute(), opening: january("11 08:00").minute() }
}

test "a closure's ends are the nearest working minutes" (hours: WorkingHours, time: Time) {
  var closing = time.minute(), opening = time.minute()
  while not hours.has(closing) { closing -= 1 }
  while not hours.has(opening) { opening += 1 }
  expect hours.closure_at(time.minute())
    == if closing == opening { none } else { Closure { closing, opening } }
}
