import ./samples { add_log, add_reserved_strip, hour, loaded_study, move, new_study, record }

fn listed(study: Study, at: Int) -> List<Text> {
  warnings(study, hour(at)).map((message, strips) => "{message}: {strips.join(" ")}")
}

test "a log that's missing or behind is reported" {
  var study = loaded_study(["P1", "P2"])
  expect listed(study, 10) == ["Oven A has no log yet: P1 P2"]
  add_log(edit study, "A", 0, 10, 124.0)
  expect listed(study, 34).is_empty()

  record(edit study, "P1", 20, :strength(90))
  expect listed(study, 35) == [
    "Oven A's log must reach the time that these left it, or their results won't count: P1",
    "Oven A's log ends at 2026-01-01 10:00, so add the rest before pulling: P2",
  ]
}

test "outages and overheating are reported" {
  var study = loaded_study(["P1", "P2"])
  add_log(edit study, "A", 0, 10, 131.0)
  add_log(edit study, "A", 20, 30, 40.0)
  record(edit study, "P1", 5, :strength(90))
  expect listed(study, 30) == [
    "Overheated, to 131.0 °C: P1 P2",
    "Oven A last read 40.0 °C, but the plan needs 120 °C: P2",
    "Gaps in the logs earned nothing for 10.0 h: P2",
  ]
}

test "a reserved strip should stay in its oven until its day" {
  var study = new_study()
  add_log(edit study, "A", 0, 10, 120.0)
  add_reserved_strip(edit study, "R1", 120, 48)
  expect listed(study, each(10, 48)) == ["These are reserved, but aren't aging in an oven: R1"]

  move(edit study, "R1", 0, "A")
  move(edit study, "R1", 10, none)
  expect listed(study, 47).size == 1
  expect listed(study, 48).is_empty()
}

test "a strip that was rescued from a dead oven is reported before it's tested" {
  var study = loaded_study(["P1", "P2"])
  add_log(edit study, "A", 0, 10, 120.0)
  add_log(edit study, "B", 0, 60, 120.0)
  move(edit study, "P1", 12, "B")
  move(edit study, "P2", 50, "B")
  expect listed(study, 60)
    == ["Oven A's log must reach the time that these left it, or their results won't count: P2"]

  add_log(edit study, "A", 50, 50, 25.0)
  expect listed(study, 60).all(message => message.starts_with("Gaps in the logs"))
}

test "a result with no exposure is reported, since it doesn't count" {
  var study = loaded_study(["P1", "P2"])
  add_log(edit study, "A", 0, 0, 120.0)
  record(edit study, "P1", 2, :strength(90))
  record(edit study, "P2", 2, :spoiled)
  expect listed(study, 2) == ["These earned no exposure, so their results don't count: P1"]

  add_log(edit study, "A", 2, 2, 120.0)
  expect listed(study, 2).is_empty()
}
