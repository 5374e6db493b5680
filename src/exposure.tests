import ./oven_log { Reading }
import ./samples { add_log, add_strip, hour, loaded_study, move, new_study }
import ./strips { RefusedMove }

fn exposure_at(study: Study, at: Int) -> Exposure { exposure(study, study.strips["P1"], hour(at)) }

test "time before loading and on the shelf earns nothing" {
  var study = loaded_study(["P1"], at: 10)
  add_log(edit study, "A", 0, 100, 120.0)
  move(edit study, "P1", 30, none)
  move(edit study, "P1", 90, "A")
  expect exposure_at(study, 100) == Exposure {
    hours: 30.0,
    oven_seconds: 30 * 3600,
    gap_seconds: 0,
    pending_seconds: 0,
    pending_hours: 0.0,
    peak_c: 120.0,
  }
}

test "an outage earns next to nothing if it's logged, and nothing if it isn't" {
  var study = loaded_study(["P1"], at: 10)
  add_log(edit study, "A", 0, 20, 120.0)
  add_log(edit study, "A", 50, 60, 120.0)
  expect exposure_at(study, 65).hours == 20.0
  expect exposure_at(study, 65).gap_seconds == 30 * 3600
  expect exposure_at(study, 65).pending_seconds == 5 * 3600

  add_log(edit study, "A", 21, 49, 25.0)
  expect exposure_at(study, 65).hours.to_fixed(2) == "21.00"
  expect exposure_at(study, 65).gap_seconds == 0
}

test "after a transfer, a strip ages at its new oven's speed" {
  var study = loaded_study(["P1"], at: 10)
  add_log(edit study, "A", 0, 100, 120.0)
  add_log(edit study, "B", 0, 100, 130.0)
  move(edit study, "P1", 20, "B")
  expect exposure_at(study, 100).hours.to_fixed(0) == "181"  // 10 + 80 * 2.136
}

test "the logs of the ovens that a strip has left are awaited if they lack over two hours in all" {
  var study = loaded_study(["P1"])
  add_log(edit study, "A", 0, 9, 120.0)
  add_log(edit study, "B", 0, 19, 120.0)
  move(edit study, "P1", 10, "B")
  (left_b, awaited): (Int, List<Name>) = each((20, []), (21, ["A", "B"]))
  move(edit study, "P1", left_b, each(none, some("C")))
  expect exposure_at(study, 100).awaited_logs == awaited
}

type Oven = a | b
type Tick = Int where 0 <= it < 40
type Heat = Int where 0 <= it <= 200

const tick_minutes = 17
const last_minute = 40 * tick_minutes

fn minute(count: Int) -> Time { Time { seconds: hour(0).seconds + count * 60 } }

// The temperature around the strip during this minute, if it was in an oven and that was logged.
fn model_celsius(moves: Map<Tick, Oven?>, log: Map<(Oven, Tick), Heat>, at: Int) -> Int? {
  oven = try moves[try moves.keys().filter(tick => tick * tick_minutes <= at).max()]
  ticks = log.keys().filter(key => key.0 == oven).map(key => key.1)
  before = try ticks.filter(tick => tick * tick_minutes <= at).max()
  after = try ticks.filter(tick => tick * tick_minutes > at).min()
  if (after - before) * tick_minutes <= 120 { log[(oven, before)] } else { none }
}

test "exposure matches a count of each minute" (
  moves: Map<Tick, Oven?>,
  log: Map<(Oven, Tick), Heat>,
) {
  var study = new_study()
  add_strip(edit study, "P1", 120)
  for tick in moves.keys().sorted() {
    oven: Name? = if moves[tick] is some(oven) { "{oven.name}" } else { none }

    // The model treats a second removal as the strip staying out, and so does a refusal.
    _ = study.add_moves("P1", [
      Move { time: minute(tick * tick_minutes), oven },
    ]) catch RefusedMove { refusal: :not_in_an_oven, .. } {
      0
    }
  }

  for (oven, tick), heat in log {
    _ = study.add_readings(oven.name, [
      Reading { time: minute(tick * tick_minutes), celsius: F64(heat) },
    ])
  }

  heats = List.filled_by(last_minute, at => model_celsius(moves, log, at)).filter_map(heat => heat)
  expected =
    heats.sum(heat => (12027.2355 * (1.0 / 393.15 - 1.0 / (F64(heat) + 273.15))).exp()) / 60.0
  actual = exposure(study, study.strips["P1"], minute(last_minute))
  expect (actual.hours - expected).abs() <= expected * 1e-6
  expect actual.oven_seconds - actual.gap_seconds - actual.pending_seconds == heats.size * 60
  expect actual.gap_seconds >= 0
}
