import ./materials { FourPlaces, Material, SetSize, Strength }
import ./samples {
  add_log, add_reserved_strip, add_strip, hour, loaded_study, move, new_study, plastic, record,
}
import ./series { series_of }
import ./strips { Move, Test }

// Oven A has been at 120 °C for this many hours, with these strips in it from the start.
fn aging(strips: [Str], hours: Int) -> Study {
  var study = loaded_study(strips)
  add_log(edit study, "A", 0, hours, 120.0)
  study
}

fn describe(step: Step) -> Text {
  "{step.action.name} {step.strip} at {(step.time.seconds - hour(0).seconds) / 3600}"
}

// The plan for a study's one series at this hour: its aim and each step, or else why it has none.
// Final tests are left out.
fn plan_text(study: Study, at: Int) -> Text {
  Plan { steps, outlooks } = plan(study, hour(at))
  if outlooks[0].idle is some(why) { return "{why}" }
  set = steps.filter(step => step.goal is not :final_test)
  :exposure(hours, reason) = set[0].goal else panic("final tests were left out")
  expect set.all(step => step.goal == set[0].goal)
  "{hours.round()} {reason.name}: {set.map(describe).join(", ")}"
}

test "a pull is timed as if the oven has stayed hot since its log ended" {
  study = aging(["P1", "P2"], 10)
  expect plan_text(study, each(10, 50)) == "96 first_look: pull P1 at 96"
  expect plan_text(study, 150) == "96 first_look: pull P1 at 150"
}

test "an oven with no log yet is taken to be at the aging temperature" {
  expect plan_text(loaded_study(["P1"]), 50) == "96 first_look: pull P1 at 96"
}

test "an outage puts a pull back" {
  var study = aging(["P1", "P2"], 10)
  add_log(edit study, "A", 11, 20, 25.0)
  expect plan_text(study, 40) == "96 first_look: pull P1 at 125"

  add_log(edit study, "A", 31, 40, 120.0)
  expect plan_text(study, 40) == "96 first_look: pull P1 at 116"
}

test "a strip that's rescued from a dead oven isn't taken to have aged there" {
  var study = aging(["P1"], 9)
  add_log(edit study, "A", 10, 10, 25.0)
  add_log(edit study, "B", 0, 100, 120.0)
  (place, expected): (Name?, Str) =
    each((some("B"), "96 first_look: pull P1 at 186"), (none, "96 first_look: load P1 at 100"))
  move(edit study, "P1", 100, place)
  expect plan_text(study, 100) == expected
}

test "a strip that's moved to a hotter oven is pulled sooner" {
  var study = aging(["P1"], 10)
  add_log(edit study, "B", 0, 10, 140.0)
  move(edit study, "P1", 10, "B")
  expect plan_text(study, 10) == "96 first_look: pull P1 at 29"  // 10 + 86 / 4.397

  _ = study.set_material("PP", Material { ..plastic, activation_kj: 50 })
  expect plan_text(study, 10) == "96 first_look: pull P1 at 51"  // 10 + 86 / 2.097
}

test "a thermostat's swings don't move a pull" {
  var study = aging(["P1"], 0)
  last = each(29, 30)
  for at in 1..=last {
    add_log(edit study, "A", at, at, if at % 2 == 0 { 122.0 } else { 118.0 })
  }

  expect (pace(study, study.strips["P1"]) - 1.0).abs() < 0.01
}

test "a strip that's been pulled is tested before another is, unless it came out too soon" {
  var study = aging(["P1", "P2", "P3"], 100)
  move(edit study, "P1", 40, none)
  expect plan_text(study, 100) == "96 first_look: pull P2 at 100"
  move(edit study, "P2", 95, none)
  expect plan_text(study, 100) == "96 first_look: test P2 at 100"
}

test "a wide bracket is narrowed with a younger strip" {
  var study = aging(["P1", "P2", "P3"], 300)
  record(edit study, "P1", 100, :strength(90))
  record(edit study, "P2", 300, :strength(20))
  expect plan_text(study, 300) == "too_old"

  add_strip(edit study, "spare", 120)
  expect plan_text(study, 300) == "200 narrowing: load spare at 300"
  move(edit study, "spare", 300, "A")
  expect plan_text(study, 300) == "200 narrowing: pull spare at 500"
}

test "the plan waits for a result's log" {
  var study = aging(["P1", "P2"], 10)
  record(edit study, "P1", 100, :strength(90))
  expect plan_text(study, 100) == "awaiting_log"
}

test "a reserved strip isn't spent even when there's no other" {
  var study = aging(["P1"], 100)
  add_reserved_strip(edit study, "R1", 120, 240)
  move(edit study, "R1", 0, "A")
  record(edit study, "P1", 100, :spoiled)
  expect plan_text(study, each(100, 300)) == "no_strips"
  expect final_test_steps(study, hour(100)).map(describe) == ["pull R1 at 240"]
  expect final_test_steps(study, hour(300)).map(describe) == ["pull R1 at 300"]

  var shelved = copy study
  move(edit shelved, "R1", 100, none)
  expect final_test_steps(shelved, hour(100)).map(describe) == ["test R1 at 240"]

  record(edit study, "R1", 300, :strength(40))
  expect final_test_steps(study, hour(300)).is_empty()
}

test "an oven that's far too cool gets no date" {
  var study = aging(["P1"], 10)
  add_strip(edit study, "C1", -50)
  series = series_of(study, "PP", hour(10))
  expect advise(study, series[1], series[..1], hour(10)) == :idle(:too_far)
}

type Oven = a | b
type Hour = Int where 0 <= it <= 40
type Heat = Int where 20 <= it <= 150

test "if each oven stays as it last read, its log bears out the exposure that the plan supposed" (
  moves: Map<Hour, Oven?>,
  logs: [(Hour, Heat); 2],
) {
  var study = new_study()
  add_strip(edit study, "P1", 120)
  for at in moves.keys().sorted() {
    oven: Name? = if moves[at] is some(oven) { "{oven.name}" } else { none }
    if oven is not none or study.strips["P1"].oven() is not none {
      move(edit study, "P1", at, oven)
    }
  }

  var caught_up = copy study
  for oven in Oven.all {
    (last, heat) = logs[Int(oven)]
    add_log(edit study, "{oven.name}", 0, last, F64(heat))
    add_log(edit caught_up, "{oven.name}", 0, 40, F64(heat))
  }

  supposed = candidates(study, series_of(study, "PP", hour(40))[0], hour(40))[0].hours
  real = exposure(caught_up, caught_up.strips["P1"], hour(40)).hours
  expect (supposed - real).abs() <= real * 1e-9
}

type WorkingHeat = Int where 115 <= it <= 150

test "a strip that's pulled when the plan says has the exposure that it aimed for" (
  earlier_heat: Heat,
  heat: WorkingHeat,
  loaded: Hour,
) {
  // The oven may have been set to quite another temperature until the strip went in.
  var study = new_study()
  add_strip(edit study, "P1", 120)
  old_setting = if (earlier_heat - heat).abs() > 5 { earlier_heat } else { heat }
  add_log(edit study, "A", -30, loaded - 1, F64(old_setting))
  add_log(edit study, "A", loaded, loaded + 2, F64(heat))
  move(edit study, "P1", loaded, "A")
  [step] = plan(study, hour(loaded + 4)).steps else panic("there's one strip")

  add_log(edit study, "A", loaded, loaded + 200, F64(heat))
  at_pull = exposure(study, study.strips["P1"], step.time).hours
  expect step.goal == :exposure(96.0, :first_look) and (at_pull - 96.0).abs() < 0.1
}

// Where a strip is, and the hours that it has had. One that's tested has a strength too.
type Place = aging(Int) | out(Int) | tested(Int, Strength)

const present = 1000

// A study at that hour, whose strips are called a, b, c and so on.
fn in_sets_of(set_size: SetSize, places: [Place]) -> Study {
  var study = aging([], present)
  _ = study.set_material("PP", Material { ..plastic, set_size })
  for at, place in places {
    strip = "{Char(u8('a' + at))}"
    add_strip(edit study, strip, 120)
    match place {
      :aging(hours) => move(edit study, strip, present - hours, "A")
      :out(hours) => if hours > 0 {
        move(edit study, strip, 0, "A")
        move(edit study, strip, hours, none)
      }
      :tested(hours, strength) => {
        move(edit study, strip, 0, "A")
        record(edit study, strip, hours, :strength(strength))
      }
    }
  }

  study
}

fn next_set(set_size: SetSize, places: [Place]) -> Text {
  plan_text(in_sets_of(set_size, places), present)
}

test "a set takes strips that are ready, then those that are aging, then those to be loaded" {
  expect next_set(3, [:out(0), :aging(10), :aging(50), :out(95), :aging(50), :aging(50)])
    == "96 first_look: test d at 1000, pull c at 1046, pull e at 1046"
  expect next_set(3, [:out(0), :out(0), :aging(96), :out(20)])
    == "96 first_look: load a at 1000, pull c at 1000, load d at 1000"
}

test "a set is planned short if it will still count, and otherwise not at all" {
  expect next_set(3, [:aging(0), :aging(0)]) == "96 first_look: pull a at 1096, pull b at 1096"
  expect next_set(4, [:aging(0), :aging(0)]) == "too_few(2)"
  expect next_set(2, [:tested(50, 90), :tested(50, 90)]) == "too_few(2)"
  expect next_set(2, [:tested(90, 10), :tested(90, 10), :aging(90), :out(0)]) == "too_few(1)"
}

test "the aim rises to the oldest strip, and falls to it only if all are ready" {
  expect next_set(2, [:aging(90), :aging(120)]) == "120 first_look: pull b at 1000, pull a at 1030"
  expect next_set(2, [:out(87), :out(90)]) == "90 first_look: test a at 1000, test b at 1000"
  expect next_set(2, [:out(87), :aging(90)]) == "96 first_look: load a at 1000, pull b at 1006"
  expect next_set(2, [:out(86), :out(90)]) == "96 first_look: load a at 1000, load b at 1000"
}

test "a strip that's out is tested if the aim is at most 5% above it" {
  expect next_set(3, [:out(99), :out(100), :out(105)])
    == "105 first_look: load a at 1000, test b at 1000, test c at 1000"
}

test "the supply is counted in sets that would count" {
  (strips, expected) = each((4, "400 last_set"), (5, "300 searching"), (8, "200 searching"))
  tested = List.filled(3, Place.tested(100, 99))
  expect next_set(3, tested + List.filled(strips, Place.aging(100))).starts_with(expected)
}

test "a short set is completed first, from the strips that are out, up to what it lacks" {
  expect next_set(3, [:aging(100), :out(104), :tested(100, 90), :out(98), :out(100)])
    == "100 completing: test b at 1000, test e at 1000"
  expect next_set(3, [:out(98), :out(100), :tested(100, 90), :tested(102, 90)])
    == "101 completing: test a at 1000"
  expect next_set(5, [:tested(100, 90), :out(105), :out(106)]) == "100 completing: test b at 1000"
}

test "the earliest set that can be added to is completed, even in a finished series" {
  finished: List<Place> = [:tested(120, 40), :tested(120, 40), :tested(100, 60), :tested(100, 60)]
  expect next_set(3, finished + [:out(110), :aging(100)]) == "finished"
  expect next_set(3, finished + [:out(120), :out(100)]) == "100 completing: test f at 1000"
  expect next_set(3, finished + [:out(120), :tested(50, 90)]) == "120 completing: test e at 1000"
}

test "a strip wouldn't join a set that it would split, or if an earlier set would take it" {
  expect next_set(3, [:tested(100, 60), :tested(105, 60), :out(99)]) == "too_few(2)"
  expect next_set(2, [:tested(100, 60), :tested(100, 60), :tested(106, 60), :out(105)])
    == "too_few(1)"
}

test "strips that would each join a set aren't tested together unless they all would" {
  expect next_set(3, [:tested(100, 90), :out(96), :out(104)]) == "100 completing: test b at 1000"
  expect next_set(3, [:tested(100, 90), :out(104), :out(96)]) == "100 completing: test b at 1000"
  expect next_set(3, [:tested(100, 90), :out(96), :out(104), :out(104)])
    == "100 completing: test c at 1000, test d at 1000"
}

test "a reserved strip doesn't complete a set, but its result can start one" {
  var study = in_sets_of(2, [:tested(100, 90), :out(200)])
  add_reserved_strip(edit study, "R", 120, 0)
  move(edit study, "R", 0, "A")
  var shelved = copy study
  move(edit shelved, "R", 100, none)
  expect plan_text(shelved, present) == "too_few(1)"

  record(edit study, "R", 200, :strength(60))
  expect plan_text(study, present) == "200 completing: test b at 1000"
}

test "a log that's behind neither keeps a strip out of its set nor lets an older one in" {
  var study = aging(["P1", "P2", "P3"], 18)
  _ = study.set_material("PP", Material { ..plastic, set_size: 3 })
  record(edit study, "P1", 20, :strength(90))
  move(edit study, "P2", 20, none)
  move(edit study, "P3", 30, none)
  expect plan_text(study, 30) == "18 completing: test P2 at 30"

  _ = study.add_test("P3", Test { time: hour(30), outcome: :strength(90) })
  expect plan_text(study, 30) == "awaiting_log"
}

// With so few ages, strips are often within 5% of each other.
type Age = Int where 85 <= it <= 130
type Left = Int where 30 <= it <= 100
type Drawn = aging(Age) | out(Age) | tested(Age, Left) | fresh

fn place_of(drawn: Drawn) -> Place {
  match drawn {
    :aging(hours) => :aging(hours)
    :out(hours) => :out(hours)
    :tested(hours, left) => :tested(hours, FourPlaces.units(left * 10_000))
    :fresh => :out(0)
  }
}

fn members_of(study: Study, now: Time) -> List<List<Name>> {
  series_of(study, "PP", now)[0].sets().map(set => set.members.map(member => member.strip))
}

// Does as the steps say, and returns the strips of each set that then has any of their strips.
fn sets_after(take study: Study, steps: [Step]) -> List<List<Name>> {
  add_log(edit study, "A", present, 2 * present, 120.0)
  for step in steps {
    :exposure(aim_hours, _) = step.goal else panic("none is reserved")
    var time = step.time
    if step.action is :load {
      had = exposure(study, study.strips[step.strip], time).hours
      move(edit study, step.strip, present, "A")
      time = hours_after(time, aim_hours - had) else panic("it's soon")
    }

    if step.action is not :test { _ = study.add_moves(step.strip, [Move { time, oven: none }]) }
    _ = study.add_test(step.strip, Test { time, outcome: :strength(70) })
  }

  members_of(study, hour(2 * present)).filter(set => steps.any(step => set.has(step.strip)))
}

test "the strips that the plan names end up in one set, which counts or was already there" (
  first: Drawn,
  others: List<Drawn>,
) {
  set_time_limit(120s)
  set_size = each(2, 3, 5)
  study = in_sets_of(set_size, ([first] + others.first_items(20)).map(place_of))
  before = members_of(study, hour(present))
  steps = plan(study, hour(present)).steps
  is_completing = steps.any(step => step.goal is :exposure(_, :completing))
  if not steps.is_empty() {
    [set] = sets_after(study, steps) else panic("the strips were split")
    expect Set.of(steps.map(step => step.strip)).size == steps.size <= set_size
    if is_completing {
      expect set.size <= set_size
      expect before.has(set.filter(strip => not steps.any(step => step.strip == strip)))
    } else {
      expect steps.size * 2 > set_size
    }
  }

  // Otherwise, no strip on the shelf would have joined a short set.
  for name, strip in study.strips {
    if not is_completing and strip.test is none and strip.oven() is none and strip.moves.size > 0 {
      step = Step {
        strip: name,
        action: :test,
        time: hour(present),
        goal: :exposure(0.0, :earlier),
      }

      rest = sets_after(study, [step])[0].filter(other => other != name)
      expect rest.size >= set_size or not before.has(rest)
    }
  }
}

test "in narrowing, a strip serves up to 25% past the stretch's start, or three quarters along it" {
  set_size = each(1, 3)
  end = each(126, 130, 136, 200)
  hours = each(110, 119, 124, 125, 126, 127, 128, 175, 176)
  var places = List.filled(set_size, each(Place.out(hours), Place.aging(hours)))

  // The stretch is the whole bracket, or the later of two.
  earlier: List<(Int, Strength)> = each([], [(70, 60), (80, 40)])
  for (at, strength) in earlier + [(100, 60), (end, 40)] {
    places.append(List.filled(set_size, Place.tested(at, strength)))
  }

  does_serve = hours <= 125 or hours * 4 <= 100 + 3 * end
  expect next_set(set_size, places).contains("narrowing") == does_serve
}

test "no other strip is asked for while one on the shelf would finish the series either way" {
  (end, hours) = (each(126, 130, 133, 140, 156), each(101..=130))
  bracket: List<Place> = [:tested(100, 60), :tested(end, 40)]
  if next_set(1, bracket + [:tested(hours, 55)]) == "finished"
      and next_set(1, bracket + [:tested(hours, 45)]) == "finished" {
    expect next_set(1, bracket + [:out(hours)]).contains("narrowing")
  }
}
