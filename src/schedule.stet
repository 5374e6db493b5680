// Moves the plan's steps into working hours. It changes nothing about them but when they're done.
import ./lab_time { Time }
import ./plan { Step, expected_hours }
import ./sets { reaches }
import ./study { Study }
import ./working_hours { Closure, WorkingHours }

// The step keeps the time that it's due, and is to be done at `minute`.
pub data Booking { step: Step, minute: Int }

pub fn Booking.is_moved(self) -> Bool { @minute != @step.time.minute() }

// The bookings are in order of time, with ties in the order of `steps`.
pub fn schedule(study: Study, steps: [Step], hours: WorkingHours, now: Time) -> List<Booking> {
  bookings = steps.map(step => Booking { step, minute: minute_for(study, step, hours, now) })
  bookings.sorted_by(booking => booking.minute)
}

fn minute_for(study: Study, step: Step, hours: WorkingHours, now: Time) -> Int {
  due = step.time.minute()
  closure = hours.closure_at(due) else return due
  is_closing_nearest = due - closure.closing <= closure.opening - due
  if is_closing_nearest and can_be_early(study, step, closure, now) {
    closure.closing
  } else {
    closure.opening
  }
}

fn can_be_early(study: Study, step: Step, closure: Closure, now: Time) -> Bool {
  if closure.closing < now.minute() { return false }
  match step.goal {
    // It's due as its day begins, so any sooner would spend a reserved strip early.
    :final_test => false
    :exposure(aim, _) =>
      reaches(expected_hours(study, study.strips[step.strip], closure.closing, now), aim)
  }
}
