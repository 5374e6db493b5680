// A lab that does just what the plan says, with a material whose real behavior only this file
// knows.
import random
import ./estimate { estimate }
import ./forecast { forecast }
import ./materials { FourPlaces, Material, SetCelsius, SetSize }
import ./plan { Plan, Step, plan }
import ./samples { add_log, add_reserved_strip, add_strip, hour, move, new_study, plastic, record }
import ./series { Series }
import ./strips { Outcome }
import ./study { Study }

const temperatures: [SetCelsius; 3] = [140, 125, 110]

// The power is off between these hours, for the loggers as well.
const outage = (150, 230)

type Shape = straight | slowing | cliff

data Truth { hours_at_140: F64, kj: F64, shape: Shape }

fn Truth.failure_hours(self, celsius: Int) -> F64 {
  @hours_at_140 * (@kj / 0.0083145 * (1.0 / (F64(celsius) + 273.15) - 1.0 / 413.15)).exp()
}

fn Truth.percent_left(self, celsius: Int, hours: Int) -> F64 {
  age = F64(hours) / @failure_hours(celsius)
  match @shape {
    :straight => max(100.0 - 50.0 * age, 0.0)
    :slowing => 100.0 * 0.5.pow(age)
    :cliff => 100.0 / (1.0 + age.powi(8))
  }
}

fn hot_hours(start: Int, end: Int) -> Int {
  end - start - max(min(end, outage.1) - max(start, outage.0), 0)
}

fn log_ovens(edit study: Study, start: Int, end: Int) {
  for celsius in temperatures {
    if start <= outage.0 {
      add_log(edit study, "{celsius}", start, min(end, outage.0), F64(celsius))
    }

    if end >= outage.1 {
      add_log(edit study, "{celsius}", max(start, outage.1), end, F64(celsius))
    }
  }
}

// How far a lab's results are from the truth.
data Noise {
  seed: Int = 0,
  // The standard deviation of a strength, as a share of it.
  scatter: F64 = 0.0,
  // The chance that a strip is spoiled, and again that a flaw takes away half of its strength.
  mishaps: F64 = 0.0,
}

fn Noise.outcome(self, edit rng: random.Rng, percent: F64) -> Outcome {
  if rng.chance(@mishaps) { return :spoiled }
  flaw = if rng.chance(@mishaps) { 0.5 } else { 1.0 }
  measured = percent * flaw * max(1.0 + @scatter * rng.normal(), 0.0)
  :strength(FourPlaces.from_float(measured, :half_even) else panic("it's small"))
}

// What the lab itself writes down about a test.
data Note { celsius: Int, tested_at: Int, hours: Int, outcome: Outcome }

data Ending { plan: Plan, notebook: Map<Text, Note> }

fn Ending.all_series(self) -> List<Series> { @plan.outlooks.map(outlook => outlook.series) }

// Each oven starts with five sets of strips, and has a sixth on the shelf. If there's a final test,
// at that hour, it also has a reserved one.
fn follow_the_plan(
  truth: Truth,
  noise: Noise = Noise {},
  final_test: Int? = none,
  set_size: SetSize = 1,
) -> Ending {
  var study = new_study(), loaded_at = Map<Text, Int>(), now = 0
  var rng = random.new(noise.seed), notebook = Map<Text, Note>()
  _ = study.set_material("PP", Material { ..plastic, set_size })
  for celsius in temperatures {
    for number in 1..=6 * set_size {
      strip = "{celsius}-{number}"
      add_strip(edit study, strip, celsius)
      if number <= 5 * set_size {
        move(edit study, strip, 0, "{celsius}")
        loaded_at[strip] = 0
      }
    }

    if final_test is some(at) {
      add_reserved_strip(edit study, "{celsius}-reserved", celsius, at)
      move(edit study, "{celsius}-reserved", 0, "{celsius}")
      loaded_at["{celsius}-reserved"] = 0
    }
  }

  log_ovens(edit study, 0, 0)
  loop {
    current = plan(study, hour(now))
    step = current.steps.first() else return Ending { plan: current, notebook }
    celsius = study.strips[step.strip].purpose.aging_c
    due = (step.time.seconds - hour(0).seconds).ceil_div(3600)
    if due > now {
      // Nobody comes in during the outage. The lab adds its logs, and asks again.
      next = if outage.0 < due < outage.1 { outage.1 } else { due }
      log_ovens(edit study, now, next)
      now = next
      continue
    }

    // It does all that's due for this set before it asks again.
    for Step { strip, action, time, goal } in current.steps {
      if goal != step.goal or time > hour(now) or study.strips[strip].purpose.aging_c != celsius {
        continue
      }

      if action is :load {
        move(edit study, strip, now, "{celsius}")
        loaded_at[strip] = now
      } else {
        expect not notebook.has(strip)
        hours = hot_hours(loaded_at[strip], now)
        outcome = noise.outcome(edit rng, truth.percent_left(celsius, hours))
        notebook[strip] = Note { celsius, tested_at: now, hours, outcome }
        record(edit study, strip, now, outcome)
      }
    }
  }
}

// The lab assumes 100 kJ/mol, whatever the truth is.
fn truths() -> List<Truth> {
  [60.0, 250.0, 900.0].flat_map(hours_at_140 => {
    [75.0, 100.0, 125.0].flat_map(kj => Shape.all.map(shape => Truth { hours_at_140, kj, shape }))
  })
}

test "following the plan brackets every failure, and finds the lifetime" {
  set_time_limit(120s)

  truth = each(truths())
  all_series = follow_the_plan(truth).all_series()
  for series in all_series {
    :measured(passed, failed) = series.failure() else panic("{series.aging_c} °C wasn't measured")
    expect passed.hours < truth.failure_hours(series.aging_c) <= failed.hours * 1.0001
  }

  life = forecast(all_series, 60) else panic("there are results")
  expect life.basis is :fit(3, _, low, high) and low <= truth.failure_hours(60) <= high
  expect 0.8 <= life.hours / truth.failure_hours(60) <= 1.05
}

// What the plan achieves on the seeds below. The errors are factors, either way. One strip at a
// pull can't average out scatter, so not every bracket holds the real failure time.
table Scatter | share: F64 | failure_error: F64 | usual_life_error: F64 | life_error: F64
    | holding: Int {
  slight | 0.05 | 1.25 | 1.15 | 2.0 | 260
  heavy  | 0.1  | 1.5  | 1.25 | 3.0 | 216
}

// Each material is aged four times over, which makes 108 lifetimes and 324 series.
test "with scatter, the plan still measures every failure, and comes near the real one" {
  set_time_limit(120s)
  scatter = each(Scatter.all)
  var life_errors = List<F64>(), holding = 0
  for at, truth in truths() {
    for repeat in 1..=4 {
      noise = Noise { seed: at * 4 + repeat, scatter: scatter.share }
      all_series = follow_the_plan(truth, noise).all_series()
      for series in all_series {
        :measured(passed, failed) =
          series.failure() else panic("{series.aging_c} °C wasn't measured")
        real = truth.failure_hours(series.aging_c)
        expect estimate(series) is some(hours) and factor(hours, real) <= scatter.failure_error
        if passed.hours < real <= failed.hours { holding += 1 }
      }

      life = forecast(all_series, 60) else panic("there are results")
      life_errors.push(factor(life.hours, truth.failure_hours(60)))
    }
  }

  expect holding >= scatter.holding
  expect life_errors.all(error => error <= scatter.life_error)
  expect life_errors.count(error => error <= scatter.usual_life_error) * 2 >= life_errors.size
}

// How many times too large or too small an estimate is.
fn factor(estimate: F64, real: F64) -> F64 { max(estimate / real, real / estimate) }

type Percent = Int where 0 <= it <= 40

test "however bad the results, the plan ends, and says no more than the lab's notebook shows" (
  seed: Int,
  scatter: Percent,
  mishaps: Percent,
  shape: Shape,
) {
  set_time_limit(120s)
  noise = Noise { seed, scatter: F64(scatter) / 100.0, mishaps: F64(mishaps) / 100.0 }
  final_test = 15 * 24
  Ending { plan: last_plan, notebook } =
    follow_the_plan(Truth { hours_at_140: 60.0, kj: 75.0, shape }, noise, final_test)

  expect last_plan.outlooks.size == temperatures.size
  for outlook in last_plan.outlooks {
    celsius = outlook.series.aging_c
    expect notebook["{celsius}-reserved"].tested_at == final_test

    notes = notebook.values().filter(note => note.celsius == celsius and note.hours > 0)
    passes =
      notes.filter(note => note.outcome is :strength(left) and left > 50).map(note => note.hours)
    failures =
      notes.filter(note => note.outcome is :strength(left) and left <= 50).map(note => note.hours)
    start = passes.filter(pass => failures.all(failure => pass < failure)).max()
    end = failures.filter(failure => passes.all(pass => pass < failure)).min()
    if outlook.series.failure() is :measured(passed, failed) {
      expect start is some(hours) and passed.hours == F64(hours)
      expect end is some(hours) and failed.hours == F64(hours)
    } else {
      expect start is none or end is none

      // The plan gives up only when the strips are all spent, or a failure has to be looked for
      // earlier than their age. Either way, it asks for more.
      is_all_spent = notebook.count((_, note) => note.celsius == celsius) == 7
      expect outlook.idle == if is_all_spent { :no_strips } else { :too_old }
      expect is_all_spent or not failures.is_empty()
    }
  }
}

test "with no scatter, six sets find just what six strips do" {
  set_time_limit(120s)
  truth = each(truths())
  in_threes = follow_the_plan(truth, set_size: 3)
  singly = follow_the_plan(truth)
  expect in_threes.notebook.size == 3 * singly.notebook.size
  expect forecast(in_threes.all_series(), 60) == forecast(singly.all_series(), 60)
}

test "with heavy scatter, sets of three come nearer the real lifetime than single strips" {
  set_time_limit(120s)
  var life_errors = List<F64>(), holding = 0
  for at, truth in truths() {
    for repeat in 1..=4 {
      noise = Noise { seed: at * 4 + repeat, scatter: Scatter.heavy.share }
      all_series = follow_the_plan(truth, noise, set_size: 3).all_series()
      for series in all_series {
        :measured(passed, failed) =
          series.failure() else panic("{series.aging_c} °C wasn't measured")
        if passed.hours < truth.failure_hours(series.aging_c) <= failed.hours { holding += 1 }
      }

      life = forecast(all_series, 60) else panic("there are results")
      life_errors.push(factor(life.hours, truth.failure_hours(60)))
    }
  }

  // Single strips manage 216, 3 and 1.25, in the table above.
  expect holding >= 243
  expect life_errors.all(error => error <= 2.0)
  expect life_errors.count(error => error <= 1.15) * 2 >= life_errors.size
}

test "however bad the results, a plan in sets ends, and each end of a bracket is a real set" (
  seed: Int,
  scatter: Percent,
  mishaps: Percent,
  shape: Shape,
) {
  set_time_limit(120s)
  noise = Noise { seed, scatter: F64(scatter) / 100.0, mishaps: F64(mishaps) / 100.0 }
  final_test = 15 * 24
  Ending { plan: last_plan, notebook } =
    follow_the_plan(Truth { hours_at_140: 60.0, kj: 75.0, shape }, noise, final_test, 3)

  for outlook in last_plan.outlooks {
    expect notebook["{outlook.series.aging_c}-reserved"].tested_at == final_test
    expect outlook.idle is some(:finished | :too_few(2 | 3))
    if outlook.series.failure() is :measured(passed, failed) {
      for (set, is_pass) in [(passed, true), (failed, false)] {
        strengths = set.members.map(member => {
          :strength(left) = notebook[member.strip].outcome else panic("it wasn't spoiled")
          left.units
        })

        expect strengths.size >= 2 and (strengths.sum() > 500_000 * strengths.size) == is_pass
      }
    }
  }
}
