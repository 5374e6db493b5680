import random
import ./materials { Material }
import ./oven_log { Reading }
import ./report { report }
import ./samples { add_reserved_strip, add_strip, january, new_study, plastic }
import ./strips { Move, Purpose }

const office = WorkingHours.read("Sun-Thu 08:00-16:00") else panic("it's well formed")

// A set of strips a, b, c and so on, which reach their aim of 96 hours at these times.
fn due_at(times: [Str]) -> Study {
  var study = new_study()
  _ = study.set_material("PP", Material { ..plastic, set_size: times.size })
  for at, due in times {
    strip = "{Char(u8('a' + at))}"
    add_strip(edit study, strip, 120)
    load(edit study, strip, Time { seconds: january(due).seconds - 96 * 3600 })
  }

  study
}

fn load(edit study: Study, strip: Str, time: Time) {
  _ = study.add_moves(strip, [Move { time, oven: "A" }])
}

// Each strip with its day and time. The 8th is a Thursday.
fn booked(study: Study, now: Str, hours: WorkingHours = office) -> Text {
  bookings = schedule(study, plan(study, january(now)).steps, hours, january(now))
  bookings
    .map(booking => {
      "{booking.step.strip} {Time { seconds: booking.minute * 60 }}".replace("2026-01-", "")
    })
    .join(", ")
}

test "a pull moves to the nearest working minute, or the earlier on a tie" {
  long_days = WorkingHours { ..office, opens: 4 * 60, closes: 20 * 60 }
  (due, expected) = each(
    ("07 20:00", "a 07 20:00"),
    ("07 20:01", "a 07 20:00"),
    ("08 00:00", "a 07 20:00"),
    ("08 00:01", "a 08 04:00"),
    ("08 03:59", "a 08 04:00"),
  )

  expect booked(due_at([due]), "05 08:00", long_days) == expected
}

test "a line waits for the opening once the closing minute is past" {
  study = due_at(["08 17:00"])
  expect booked(study, each("08 16:00", "08 16:00:59")) == "a 08 16:00"
  expect booked(study, each("08 16:01", "08 18:00", "11 07:59:59")) == "a 11 08:00"
}

test "a pull isn't brought forward so far that its aim is over 5% above its exposure" {
  // 96 hours is 5% above 91 hours and 25.7 minutes, whatever second the clock is at.
  now = each("05 08:00", "05 08:00:20", "08 16:00")
  expect booked(due_at(["08 20:34"]), now) == "a 08 16:00"
  expect booked(due_at(["08 20:35"]), now) == "a 11 08:00"
}

test "a pull is brought forward if its aim is just 5% above its exposure" {
  study = due_at(["08 12:00"])  // So it has had 100 hours by closing time.
  (aim, expected) = each((105.0, "08 16:00"), (105.001, "11 08:00"))
  step = Step {
    strip: "a",
    action: :pull,
    time: january("08 21:00"),
    goal: :exposure(aim, :searching),
  }

  expect schedule(study, [step], office, january("05 08:07"))[0].minute
    == january(expected).minute()
}

test "how far a pull is brought forward goes by how hot its oven is running" {
  // At 140 °C, the aim takes 21 hours and 50 minutes, of which only 62 minutes can be spared.
  (loaded, expected) = each(("07 19:12", "a 08 16:00"), ("07 19:13", "a 11 08:00"))
  var study = new_study()
  add_strip(edit study, "a", 120)
  load(edit study, "a", january(loaded))
  _ = study.add_readings("A", [Reading { time: january(loaded), celsius: 140.0 }])
  expect booked(study, "07 22:00") == expected
}

test "a pull waits for the opening with another of its set, but only from the same closure" {
  (times, expected): (List<Text>, Str) = each(
    (["07 17:00", "07 18:00"], "a 07 16:00, b 07 16:00"),
    (["07 17:00", "07 22:00"], "a 08 08:00, b 08 08:00"),
    (["08 07:00", "07 17:00"], "b 08 08:00, a 08 08:00"),
    (["07 16:00", "08 07:00"], "a 07 16:00, b 08 08:00"),
    (["07 17:00", "08 08:00"], "a 07 16:00, b 08 08:00"),
    (["07 17:00", "07 07:00", "09 07:00"], "b 07 08:00, a 07 16:00, c 11 08:00"),
  )

  expect booked(due_at(times.map(time => time[..])), "05 08:00") == expected
}

test "a reserved strip isn't of a pull's set, and nor is one of another material" {
  var study = due_at(["08 17:00"])
  add_reserved_strip(edit study, "r", 120, 8 * 24)
  load(edit study, "r", january("01 00:00"))
  _ = study.set_material("PE", plastic)
  _ = study.add_strip("e", Purpose { material: "PE", aging_c: 120, final_test: none })
  load(edit study, "e", january("05 08:00"))
  expect booked(study, "05 08:00") == "a 08 16:00, r 11 08:00, e 11 08:00"
}

test "lines in one minute keep their order, whatever second the clock is at" {
  expect booked(due_at(["08 16:05", "08 16:00"]), "05 08:00:20") == "b 08 16:00, a 08 16:00"
}

fn reserved_until(day: Time) -> Study {
  var study = new_study()
  add_reserved_strip(edit study, "r", 120, (day.seconds - january("01 00:00").seconds) / 3600)
  load(edit study, "r", january("01 00:00"))
  study
}

test "a final test never moves to an earlier day, though that's nearer" {
  expect booked(reserved_until(january("08 00:00")), "05 08:00") == "r 08 08:00"
  expect booked(reserved_until(january("09 00:00")), "05 08:00") == "r 11 08:00"

  var shelved = reserved_until(january("10 00:00"))
  _ = shelved.add_moves("r", [Move { time: january("02 00:00"), oven: none }])
  expect booked(shelved, "05 08:00") == "r 11 08:00"
}

test "a final test on the calendar's last day waits for an opening too" {
  study = reserved_until(Time.read("9999-12-31 00:00") else panic("it's a time"))
  expect report(study, january("05 08:00"), office).contains(
    "  Sun 10000-01-02 08:00  pull r from oven A  PP at 120 °C  final test (due Fri 9999-12-31 00:00)\n"
  )
}

// Two temperatures' strips, which were loaded within hours of each other, in ovens with no logs.
// Some are fresh, shelved or reserved.
fn drawn_study(edit rng: random.Rng, now: Time) -> Study {
  var study = new_study()
  _ = study.set_material("PP", Material { ..plastic, set_size: 1 + rng.below(4) })
  for aging_c in [120, 105] {
    latest = now.minute() - 1 - rng.below(100 * 60)
    for number in 1..=5 {
      strip = "{aging_c}-{number}"
      day = now.date().plus_days(rng.below(10)) else panic("it's soon")
      final_test = if rng.chance(0.2) { some(day) } else { none }
      _ = study.add_strip(strip, Purpose { material: "PP", aging_c, final_test })
      if rng.chance(0.1) { continue }
      load(edit study, strip, Time { seconds: (latest - rng.below(8 * 60)) * 60 })
      if rng.chance(0.1) { _ = study.add_moves(strip, [Move { time: now, oven: none }]) }
    }
  }

  study
}

// README.md's rules for working hours, a minute at a time, for a study whose ovens are at their
// aging temperatures.
fn model(study: Study, steps: [Step], hours: WorkingHours, now: Time) -> List<Booking> {
  var sides = List<(Int, Int)>(), waits = List<Bool>()
  for step in steps {
    strip = study.strips[step.strip]
    due = step.time.seconds / 60
    var earlier = due, later = due
    while not hours.has(earlier) { earlier -= 1 }
    while not hours.has(later) { later += 1 }
    sides.push((earlier, later))
    waits.push(
      later - due < due - earlier or earlier < now.seconds / 60 or match step.goal {
        :final_test =>
          strip.purpose.final_test is some(day) and Time { seconds: earlier * 60 }.date() < day
        :exposure(aim, _) => step.action is :pull
          and aim * 3600.0
            > 1.05 * F64(max(earlier * 60, now.seconds) - strip.moves[0].time.seconds)
      }
    )
  }

  var bookings = List<Booking>()
  for at, step in steps {
    is_held = List.filled_by(steps.size, other => other).any(other => {
      waits[other]
        and sides[other] == sides[at]
        and steps[other].action is :pull
        and steps[other].goal == step.goal
        and step.goal is not :final_test
        and steps[other].strip[..3] == step.strip[..3]
    })

    minute = if waits[at] or is_held { sides[at].1 } else { sides[at].0 }
    bookings.insert(bookings.count(other => other.minute <= minute), Booking { step, minute })
  }

  bookings
}

test "the schedule is a plain model's, and the rest of the report is untouched" (seed: Int) {
  var rng = random.new(seed)
  opens = rng.below(12 * 60)
  closes = 12 * 60 + rng.below(12 * 60)
  hours = WorkingHours { first_day: rng.below(7), last_day: rng.below(7), opens, closes }
  now = Time { seconds: january("11 00:00").seconds + rng.below(7 * 24 * 3600) }
  study = drawn_study(edit rng, now)
  steps = plan(study, now).steps
  expect schedule(study, steps, hours, now) == model(study, steps, hours, now)

  (next, below) = report(study, now, hours).cut_text("\n\n")
  (plain_next, plain_below) = report(study, now).cut_text("\n\n")
  expect below == plain_below
  expect next.lines().map(without_times).sorted() == plain_next.lines().map(without_times).sorted()
}

fn without_times(line: Str) -> Text {
  line.trim().cut_text(" (due ").0.cut_text("  ").1?.trim() else line
}
