// Moves the plan's steps into working hours. It changes nothing about them but when they're done.
import ./lab_time { Time }
import ./plan { Step, expected_hours, plan }
import ./sets { reaches }
import ./study { Study }
import ./working_hours { Closure, WorkingHours }

// The step keeps the time that it's due, and is to be done at `minute`.
pub data Booking { step: Step, minute: Int }

pub fn Booking.is_moved(self) -> Bool { @minute != @step.time.minute() }

// It's in working hours, and moves past no working minute. It's brought forward only to one that
// isn't past, never for a final test, and with its aim at most 5% above the expected exposure.
spec fn is_sound(study: Study, booking: Booking, hours: WorkingHours, now: Time) -> Bool {
  due = booking.step.time.seconds / 60
  hours.has(booking.minute)
    and every between in min(booking.minute + 1, due)..max(booking.minute, due + 1) {
      between == booking.minute or not hours.has(between)
    }
    and (booking.minute >= due
      or (booking.minute >= now.seconds / 60
        and booking.step.goal is :exposure(aim, _)
        and aim
          <= expected_hours(study, study.strips[booking.step.strip], booking.minute, now)
            * (1.05 * (1.0 + 1e-9))))
}

// The bookings are in order of time, with ties in the order of `steps`.
pub fn schedule(study: Study, steps: [Step], hours: WorkingHours, now: Time) -> List<Booking> {
  // No step is lost, added or changed.
  claim result.size == steps.size
  claim every step in steps {
    any booking in result { identical(booking.step, step) }
  }

  claim every booking in result {
    any step in steps { identical(booking.step, step) }
  }

  claim every booking in result { is_sound(study, booking, hours, now) }
  claim every i in 1..result.size { result[i - 1].minute <= result[i].minute }

  alone = steps.map(step => Booking { step, minute: minute_alone(study, step, hours, now) })
  together = alone.map(booking => with_its_set(study, booking, alone, hours))
  together.sorted_by(booking => booking.minute)
}

// The harms to rule out: the lab is told to do something when it's shut, or at a time that has gone
// by, or to spend a reserved strip before its day.
pub proof fn every_booking_can_be_kept(study: Study, hours: WorkingHours, now: Time) {
  claim if plan(study, now) returns planned {
    if schedule(study, planned.steps, hours, now) returns bookings {
      every booking in bookings {
        hours.has(booking.minute)
          and booking.minute >= now.seconds / 60
          and if study.strips[booking.step.strip].purpose.final_test is some(day) {
            booking.minute >= day.day_number() * 1440
          }
      }
    }
  }
}

// A pull isn't brought forward to a closing if another of its set is put back to the next opening.
fn with_its_set(
  study: Study,
  booking: Booking,
  bookings: [Booking],
  hours: WorkingHours,
) -> Booking {
  closure = hours.closure_at(booking.step.time.minute()) else return booking
  is_held = booking.minute == closure.closing and bookings.any(other => {
    other.step.time.minute() < other.minute
      and other.minute == closure.opening
      and is_same_set(study, booking.step, other.step)
  })

  if is_held { Booking { ..booking, minute: closure.opening } } else { booking }
}

// The plan has one set at a time for each material and temperature, and no reserved strip is in it.
fn is_same_set(study: Study, one: Step, other: Step) -> Bool {
  study.strips[one.strip].purpose == study.strips[other.strip].purpose
}

fn minute_alone(study: Study, step: Step, hours: WorkingHours, now: Time) -> Int {
  due = step.time.minute()
  closure = hours.closure_at(due) else return due
  is_closing_nearest = due - closure.closing <= closure.opening - due
  if is_closing_nearest and can_be_early(study, step, closure, now) {
    closure.closing
  } else {
    closure.opening
  }
}

fn can_be_early(study: Study, step: Step, closure: Closure, now: Time) -> Bool {
  if closure.closing < now.minute() { return false }
  match step.goal {
    // It's due as its day begins, so any sooner would spend a reserved strip early.
    :final_test => false
    :exposure(aim, _) =>
      reaches(expected_hours(study, study.strips[step.strip], closure.closing, now), aim)
  }
}
