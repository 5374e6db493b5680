import ./plan { plan }
import ./report { report }
import ./samples { add_reserved_strip, add_strip, new_study }
import ./strips { Move }
import ./study { Study }

fn january(day_and_time: Str) -> Time {
  Time.read("2026-01-{day_and_time}") else panic("it's a time")
}

const office = WorkingHours.read("Sun-Thu 08:00-16:00") else panic("it's well formed")

// Strips a, b, c and so on, which reach their aim of 96 hours at these times.
fn due_at(times: [Str]) -> Study {
  var study = new_study()
  for at, due in times {
    strip = "{Char(u8('a' + at))}"
    add_strip(edit study, strip, 120)
    load(edit study, strip, Time { seconds: january(due).seconds - 96 * 3600 })
  }

  study
}

fn load(edit study: Study, strip: Str, time: Time) {
  _ = study.add_move(strip, Move { time, oven: "A" })
}

// Each strip with its day and time. The 8th is a Thursday.
fn booked(study: Study, now: Str, hours: WorkingHours = office) -> Text {
  bookings = schedule(plan(study, january(now)).steps, hours, january(now))
  bookings
    .map(booking => {
      "{booking.step.strip} {Time { seconds: booking.minute * 60 }}".replace("2026-01-", "")
    })
    .join(", ")
}

test "a pull moves to the nearest working minute, or the earlier on a tie" {
  (due, expected) = each(
    ("07 16:00", "a 07 16:00"),
    ("07 16:01", "a 07 16:00"),
    ("08 00:00", "a 07 16:00"),
    ("08 00:01", "a 08 08:00"),
    ("08 07:59", "a 08 08:00"),
  )

  expect booked(due_at([due]), "05 08:00") == expected
}

test "a line waits for the opening once the closing minute is past" {
  study = due_at(["08 17:00"])
  expect booked(study, each("08 16:00", "08 16:00:59")) == "a 08 16:00"
  expect booked(study, each("08 16:01", "08 18:00", "11 07:59:59")) == "a 11 08:00"
}

fn reserved_until(day: Time) -> Study {
  var study = new_study()
  add_reserved_strip(edit study, "r", 120, (day.seconds - january("01 00:00").seconds) / 3600)
  load(edit study, "r", january("01 00:00"))
  study
}

test "a final test never moves to an earlier day, though that's nearer" {
  expect booked(reserved_until(january("08 00:00")), "05 08:00") == "r 08 08:00"
  expect booked(reserved_until(january("09 00:00")), "05 08:00") == "r 11 08:00"

  var shelved = reserved_until(january("10 00:00"))
  _ = shelved.add_move("r", Move { time: january("02 00:00"), oven: none })
  expect booked(shelved, "05 08:00") == "r 11 08:00"
}

test "a final test on the calendar's last day waits for an opening too" {
  study = reserved_until(Time.read("9999-12-31 00:00") else panic("it's a time"))
  expect report(study, january("05 08:00"), office).contains(
    "  Sun 10000-01-02 08:00  pull r from oven A  PP at 120 °C  final test (due Fri 9999-12-31 00:00)\n"
  )
}
