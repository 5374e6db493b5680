// A lab that does just what the plan says, with a material whose real behavior only this file
// knows.
import ./forecast { forecast }
import ./materials { FourPlaces, SetCelsius }
import ./plan { Plan, plan }
import ./samples { add_log, add_strip, hour, move, new_study, record }
import ./study { Study }

const temperatures: [SetCelsius; 3] = [140, 125, 110]

// The power is off between these hours, for the loggers as well.
const outage = (150, 230)

type Shape = straight | slowing | cliff

data Truth { hours_at_140: F64, kj: F64, shape: Shape }

fn Truth.failure_hours(self, celsius: Int) -> F64 {
  @hours_at_140 * (@kj / 0.0083145 * (1.0 / (F64(celsius) + 273.15) - 1.0 / 413.15)).exp()
}

fn Truth.percent_left(self, celsius: Int, hours: Int) -> F64 {
  age = F64(hours) / @failure_hours(celsius)
  match @shape {
    :straight => max(100.0 - 50.0 * age, 0.0)
    :slowing => 100.0 * 0.5.pow(age)
    :cliff => 100.0 / (1.0 + age.powi(8))
  }
}

fn hot_hours(start: Int, end: Int) -> Int {
  end - start - max(min(end, outage.1) - max(start, outage.0), 0)
}

fn log_ovens(edit study: Study, start: Int, end: Int) {
  for celsius in temperatures {
    if start <= outage.0 {
      add_log(edit study, "{celsius}", start, min(end, outage.0), F64(celsius))
    }

    if end >= outage.1 {
      add_log(edit study, "{celsius}", max(start, outage.1), end, F64(celsius))
    }
  }
}

// Each oven starts with five strips, and has a sixth on the shelf. Returns the last plan.
fn follow_the_plan(truth: Truth) -> Plan {
  var study = new_study(), loaded_at = Map<Text, Int>(), now = 0
  for celsius in temperatures {
    for number in 1..=6 {
      strip = "{celsius}-{number}"
      add_strip(edit study, strip, celsius)
      if number <= 5 {
        move(edit study, strip, 0, "{celsius}")
        loaded_at[strip] = 0
      }
    }
  }

  log_ovens(edit study, 0, 0)
  loop {
    current = plan(study, hour(now))
    step = current.steps.first() else return current
    celsius = study.strips[step.strip].purpose.aging_c
    due = (step.time.seconds - hour(0).seconds).ceil_div(3600)
    if due > now {
      // Nobody comes in during the outage. The lab adds its logs, and asks again.
      next = if outage.0 < due < outage.1 { outage.1 } else { due }
      log_ovens(edit study, now, next)
      now = next
    } else if step.action is :load {
      move(edit study, step.strip, now, "{celsius}")
      loaded_at[step.strip] = now
    } else {
      percent = truth.percent_left(celsius, hot_hours(loaded_at[step.strip], now))
      record(
        edit study,
        step.strip,
        now,
        :strength(FourPlaces.from_float(percent, :half_even) else panic("it's small")),
      )
    }
  }
}

test "following the plan brackets every failure, and finds the lifetime" {
  set_time_limit(120s)

  // The lab assumes 100 kJ/mol, whatever the truth is.
  truth = Truth {
    hours_at_140: each(60.0, 250.0, 900.0),
    kj: each(75.0, 100.0, 125.0),
    shape: each(Shape.all),
  }

  all_series = follow_the_plan(truth).outlooks.map(outlook => outlook.series)
  for series in all_series {
    :measured(passed, failed) = series.failure() else panic("{series.aging_c} °C wasn't measured")
    expect passed.hours < truth.failure_hours(series.aging_c) <= failed.hours * 1.0001
  }

  life = forecast(all_series, 60) else panic("there are results")
  expect life.basis is :fit(3, _, low, high) and low <= truth.failure_hours(60) <= high
  expect 0.8 <= life.hours / truth.failure_hours(60) <= 1.05
}
