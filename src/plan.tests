import ./materials { Material }
import ./samples { add_log, add_reserved_strip, add_strip, hour, move, new_study, plastic, record }
import ./series { series_of }

// Oven A has been at 120 °C for this many hours, with these strips in it from the start.
fn aging(strips: [Str], hours: Int) -> Study {
  var study = new_study()
  add_log(edit study, "A", 0, hours, 120.0)
  for strip in strips {
    add_strip(edit study, strip, 120)
    move(edit study, strip, 0, "A")
  }

  study
}

fn describe(step: Step) -> Text {
  "{step.action.name} {step.strip} at {(step.time.seconds - hour(0).seconds) / 3600}"
}

fn next(study: Study, at: Int) -> Text {
  match advise(study, series_of(study, "PP", hour(at))[0], [], hour(at)) {
    :step(step) => describe(step)
    :idle(why) => "{why.name}"
  }
}

test "a pull is timed as if the oven has stayed hot since its log ended" {
  study = aging(["P1", "P2"], 10)
  expect next(study, each(10, 50)) == "pull P1 at 96"
  expect next(study, 150) == "pull P1 at 150"
}

test "an oven with no log yet is taken to be at the aging temperature" {
  var study = new_study()
  add_strip(edit study, "P1", 120)
  move(edit study, "P1", 0, "A")
  expect next(study, 50) == "pull P1 at 96"
}

test "an outage puts a pull back" {
  var study = aging(["P1", "P2"], 10)
  add_log(edit study, "A", 11, 20, 25.0)
  expect next(study, 40) == "pull P1 at 125"

  add_log(edit study, "A", 31, 40, 120.0)
  expect next(study, 40) == "pull P1 at 116"
}

test "a strip that's rescued from a dead oven isn't taken to have aged there" {
  var study = aging(["P1"], 9)
  add_log(edit study, "A", 10, 10, 25.0)
  add_log(edit study, "B", 0, 100, 120.0)
  (place, expected): (Name?, Str) = each((some("B"), "pull P1 at 186"), (none, "load P1 at 100"))
  move(edit study, "P1", 100, place)
  expect next(study, 100) == expected
}

test "a strip that's moved to a hotter oven is pulled sooner" {
  var study = aging(["P1"], 10)
  add_log(edit study, "B", 0, 10, 140.0)
  move(edit study, "P1", 10, "B")
  expect next(study, 10) == "pull P1 at 29"  // 10 + 86 / 4.397

  _ = study.set_material("PP", Material { ..plastic, activation_kj: 50 })
  expect next(study, 10) == "pull P1 at 51"  // 10 + 86 / 2.097
}

test "a thermostat's swings don't move a pull" {
  var study = aging(["P1"], 0)
  last = each(29, 30)
  for at in 1..=last {
    add_log(edit study, "A", at, at, if at % 2 == 0 { 122.0 } else { 118.0 })
  }

  expect (pace(study, study.strips["P1"]) - 1.0).abs() < 0.01
}

test "a strip that's been pulled is tested before another is, unless it came out too soon" {
  var study = aging(["P1", "P2", "P3"], 100)
  move(edit study, "P1", 40, none)
  expect next(study, 100) == "pull P2 at 100"
  move(edit study, "P2", 95, none)
  expect next(study, 100) == "test P2 at 100"
}

test "a wide bracket is narrowed with a younger strip" {
  var study = aging(["P1", "P2", "P3"], 300)
  record(edit study, "P1", 100, :strength(90))
  record(edit study, "P2", 300, :strength(20))
  expect next(study, 300) == "too_old"

  add_strip(edit study, "spare", 120)
  expect next(study, 300) == "load spare at 300"
  move(edit study, "spare", 300, "A")
  expect next(study, 300) == "pull spare at 500"
}

test "the plan waits for a result's log" {
  var study = aging(["P1", "P2"], 10)
  record(edit study, "P1", 100, :strength(90))
  expect next(study, 100) == "awaiting_log"
}

test "a reserved strip isn't spent even when there's no other" {
  var study = aging(["P1"], 100)
  add_reserved_strip(edit study, "R1", 120, 240)
  move(edit study, "R1", 0, "A")
  record(edit study, "P1", 100, :spoiled)
  expect next(study, each(100, 300)) == "no_strips"
  expect final_test_steps(study, hour(100)).map(describe) == ["pull R1 at 240"]
  expect final_test_steps(study, hour(300)).map(describe) == ["pull R1 at 300"]

  var shelved = copy study
  move(edit shelved, "R1", 100, none)
  expect final_test_steps(shelved, hour(100)).map(describe) == ["test R1 at 240"]

  record(edit study, "R1", 300, :strength(40))
  expect final_test_steps(study, hour(300)).is_empty()
}

test "an oven that's far too cool gets no date" {
  var study = aging(["P1"], 10)
  add_strip(edit study, "C1", -50)
  series = series_of(study, "PP", hour(10))
  expect advise(study, series[1], series[..1], hour(10)) == :idle(:too_far)
}

type Oven = a | b
type Hour = Int where 0 <= it <= 40
type Heat = Int where 20 <= it <= 150

test "if each oven stays as it last read, its log bears out the exposure that the plan supposed" (
  moves: Map<Hour, Oven?>,
  logs: [(Hour, Heat); 2],
) {
  var study = new_study()
  add_strip(edit study, "P1", 120)
  for at in moves.keys().sorted() {
    oven: Name? = if moves[at] is some(oven) { "{oven.name}" } else { none }
    if oven is not none or study.strips["P1"].oven() is not none {
      move(edit study, "P1", at, oven)
    }
  }

  var caught_up = copy study
  for oven in Oven.all {
    (last, heat) = logs[Int(oven)]
    add_log(edit study, "{oven.name}", 0, last, F64(heat))
    add_log(edit caught_up, "{oven.name}", 0, 40, F64(heat))
  }

  supposed = candidates(study, series_of(study, "PP", hour(40))[0], hour(40))[0].hours
  real = exposure(caught_up, caught_up.strips["P1"], hour(40)).hours
  expect (supposed - real).abs() <= real * 1e-9
}

type WorkingHeat = Int where 115 <= it <= 150

test "a strip that's pulled when the plan says has the exposure that it aimed for" (
  earlier_heat: Heat,
  heat: WorkingHeat,
  loaded: Hour,
) {
  // The oven may have been set to quite another temperature until the strip went in.
  var study = new_study()
  add_strip(edit study, "P1", 120)
  old_setting = if (earlier_heat - heat).abs() > 5 { earlier_heat } else { heat }
  add_log(edit study, "A", -30, loaded - 1, F64(old_setting))
  add_log(edit study, "A", loaded, loaded + 2, F64(heat))
  move(edit study, "P1", loaded, "A")
  [step] = plan(study, hour(loaded + 4)).steps else panic("there's one strip")

  add_log(edit study, "A", loaded, loaded + 200, F64(heat))
  at_pull = exposure(study, study.strips["P1"], step.time).hours
  expect step.goal == :exposure(96.0, :first_look) and (at_pull - 96.0).abs() < 0.1
}
