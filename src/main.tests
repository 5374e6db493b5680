// These tests run the real main on a simulated machine. This file sets that up, with a small study
// of three strips, and tests the clock. Every other subject has a file in scenes/.
import server/scenarios { CommandResult, read_file, run_command, write_file }
import ./samples { hour }
import ./scenes/studies {
  add_at, add_marginal_pair, add_nearly_finished_series, rows, run_at, sized_material, steady_log,
  tested_in,
}

pub const materials_csv = "material,unaged_strength,service_c\nPP,30,60\n"

const strips_csv = """
  strip,material,aging_c,final_test
  P1,PP,120,
  P2,PP,120,
  R1,PP,120,2026-01-10
  """

const moves_csv = """
  strip,time,oven
  P1,2026-01-02 00:00,out
  P1,2026-01-01 00:00,A
  P2,2026-01-01 00:00,A
  R1,2026-01-01 00:00,A
  """

pub fn with_lab(scene: fn()) {
  scenarios.run(
    main,
    autostart: false,
    files: [("materials.csv", materials_csv), ("strips.csv", strips_csv), ("moves.csv", moves_csv)],
    scene,
  )
}

// The arguments for a command on the study, at a fixed time.
pub fn on_study(command: Str) -> Text { "study --now 2026-01-12T00:00 {command}" }

pub fn ovens(command: Str) -> CommandResult { run_command(on_study(command)) }

pub fn with_loaded_ovens(scene: fn()) {
  with_lab(() => {
    expect ovens("add moves.csv strips.csv materials.csv").exit_code == 0
    scene()
  })
}

pub fn add(rows: Str) -> CommandResult {
  write_file("new.csv", rows)
  ovens("add new.csv")
}

// Returns why the rows are refused, after checking that the study is left as it was.
pub fn refusal(rows: Str) -> Text {
  before = read_file("study")
  run = add(rows)
  expect run.exit_code == 1 and run.stdout == ""
  expect read_file("study") == before
  run.stderr.trim_prefix("ovens: new.csv: ").trim_suffix(". Nothing was saved.\n")
}

pub fn withdraw(rows: Str) -> CommandResult {
  write_file("wrong.csv", rows)
  ovens("withdraw wrong.csv")
}

// Oven A's hourly readings, for this many days from the start of 2026.
pub fn log_csv(days: Int) -> Text {
  "oven,time,celsius\n" + List.filled_by(days * 24 + 1, at => "A,{hour(at)},120\n").join("")
}

test "a clock that's behind the study is an error" with scenarios {
  with_loaded_ovens(() => {
    expect run_command("study --now 2026-01-01T12:00 report") == CommandResult {
      exit_code: 2,
      stderr: "ovens: it's 2026-01-01 12:00, but the study runs to 2026-01-02 00:00\n",
    }
  })
}

test "a clock that's behind only a reading, or only a result, is an error" with scenarios {
  with_loaded_ovens(() => {
    _ = add(
      each(
        "oven,time,celsius\nB,2026-01-03 00:00,120\n",
        "strip,time,strength\nP1,2026-01-03 00:00,28\n",
      )
    )
    expect run_command("study --now 2026-01-02T23:59 report").stderr
      == "ovens: it's 2026-01-02 23:59, but the study runs to 2026-01-03 00:00\n"
  })
}

test "without --now, the time is the clock's, as it reads in the lab" with scenarios {
  with_lab(() => {
    // The simulated clock starts at 09:00 UTC.
    expect run_command("study add materials.csv").stdout.contains("As of Mon 2027-03-01 12:00,")
  })
}

test "a failure time is measured once there's a result on each side" with scenarios {
  with_loaded_ovens(() => {
    _ = add(log_csv(11))
    expect add("strip,time,strength\nP1,2026-01-02 09:00,24\n").stdout
      .contains("  120 °C: unmeasured, intact at 24.0 h (P1, 80.0%); about 60.0 h\n")

    _ = add("strip,time,oven\nP2,2026-01-04 00:00,out\n")
    expect add("strip,time,strength\nP2,2026-01-04 09:00,12\n").stdout.contains(
      "  120 °C: measured, between 24.0 h (P1, 80.0%) and 72.0 h (P2, 40.0%); about 60.0 h\n"
    )
  })
}

test "a minute is enough for a bracket, and its two ends never read the same" with scenarios {
  with_loaded_ovens(() => {
    _ = add(log_csv(11))
    _ = add("strip,time,oven\nP2,2026-01-02 00:01,out\n")
    results = "strip,time,strength\nP1,2026-01-02 09:00,24\nP2,2026-01-02 09:00,12\n"
    expect add(results).stdout
      .contains("measured, between 24.00 h (P1, 80.0%) and 24.02 h (P2, 40.0%); about 24.01 h\n")
  })
}

test "a minute in the oven is enough for a result, and doesn't read as none" with scenarios {
  with_loaded_ovens(() => {
    _ = add(log_csv(11))
    _ = add("strip,time,oven\nP2,2026-01-01 00:01,out\n")
    expect add("strip,time,strength\nP2,2026-01-02 09:00,30\n").stdout
      .contains("unmeasured, intact at 0.02 h (P2, 100.0%)\n")
  })
}

test "the lifetime says what it rests on" with scenarios {
  with_loaded_ovens(() => {
    expect add(log_csv(11)).stdout.contains("Provisional lifetime at 60 °C: no estimate yet\n")
    expect add("strip,time,strength\nP1,2026-01-02 09:00,30\n").stdout.contains(
      "60 °C: more than 5,929 h\n    From what's intact at 120 °C, and an assumed 100 kJ/mol.\n"
    )

    _ = add("strip,time,oven\nP2,2026-01-04 00:00,out\n")
    expect add("strip,time,strength\nP2,2026-01-04 09:00,10\n").stdout.contains(
      "60 °C: 1.7 years\n    From the failure time at 120 °C, and an assumed 100 kJ/mol.\n"
    )
  })
}

test "the report says how much the results show, as they come in" with scenarios {
  with_lab(() => {
    _ = add_at(264, ["material,unaged_strength,service_c M,30,60", steady_log("A", 120, 264)])
    expect add_at(264, tested_in("A", 120, [("H1", 100, 18)])).ends_with("""
        120 °C: unmeasured, intact at 100 h (H1, 60.0%); about 125 h
          Nothing to pull: there are no strips left to spend.
        Provisional lifetime at 60 °C: roughly 3.5 years
          From the loss of strength at 120 °C, and an assumed 100 kJ/mol.

      """)

    _ = add_at(264, tested_in("A", 120, [("H2", 150, 12)]))
    expect add_at(264, tested_in("A", 110, [("C1", 100, 12)])).ends_with(
      "That may be too long, since a strip at 110 °C failed sooner than it implies.\n\nCheck\n  Overheated, to 120.0 °C: C1\n"
    )
    expect add_at(264, tested_in("A", 110, [("C2", 75, 18)])).contains(
      "Fitted to 2 measured failure times, at 55 kJ/mol. Their brackets allow 310 h to 2.8 years.\n"
    )
  })
}

test "results that disagree aren't called measured" with scenarios {
  with_lab(() => {
    _ = add_at(264, ["material,unaged_strength,service_c M,30,60", steady_log("A", 120, 264)])
    _ = add_at(264, tested_in("A", 120, [("H1", 100, 12)]))
    expect add_at(264, tested_in("A", 120, [("H2", 150, 30)])).contains("""
        120 °C: unmeasured, the results disagree
          A strip passed after as much aging as another failed with.

      """)
  })
}

// A pass, a failure, a pass and a failure, after these hours.
fn disagreeing_study(hours: [Int; 4]) -> List<Text> {
  results = [("a1", hours[0], 35), ("a2", hours[1], 19), ("a3", hours[2], 21), ("a4", hours[3], 5)]
  [sized_material("1"), steady_log("A", 140, hours[3])] + tested_in("A", 140, results)
}

const spare = "strip,material,aging_c x,M,140"

test "where results disagree, a spare narrows the stretch before them, if that's the wider"
    with scenarios {
  with_lab(() => {
    expect add_at(150, [spare] + disagreeing_study([10, 40, 50, 150])) == """
      Next, as of Sat 2026-01-10 14:00
        now  load x from the shelf  M at 140 °C  aim for 25.0 h, to narrow the bracket

      M (fails at 50% of 40)
        140 °C: measured, between 10.0 h (a1, 87.5%) and 150 h (a4, 12.5%); about 47.2 h
          A strip passed after as much aging as another failed with.
        Provisional lifetime at 60 °C: 5.8 years
          From the failure time at 140 °C, and an assumed 100 kJ/mol.

      """
  })
}

test "where results disagree, a spare narrows the stretch after them, if that's the wider"
    with scenarios {
  with_lab(() => {
    expect add_at(140, [spare] + disagreeing_study([30, 40, 50, 140])) == """
      Next, as of Sat 2026-01-10 04:00
        now  load x from the shelf  M at 140 °C  aim for 95.0 h, to narrow the bracket

      M (fails at 50% of 40)
        140 °C: measured, between 30.0 h (a1, 87.5%) and 140 h (a4, 12.5%); about 47.5 h
          A strip passed after as much aging as another failed with.
        Provisional lifetime at 60 °C: 5.9 years
          From the failure time at 140 °C, and an assumed 100 kJ/mol.

      """
  })
}

test "where results disagree, a bracket is finished once both stretches are narrow" with scenarios {
  with_lab(() => {
    expect add_at(60, [spare] + disagreeing_study([34, 40, 50, 60])) == """
      As of Tue 2026-01-06 20:00, there are no strips to pull.

      M (fails at 50% of 40)
        140 °C: measured, between 34.0 h (a1, 87.5%) and 60.0 h (a4, 12.5%); about 45.1 h
          A strip passed after as much aging as another failed with.
          Nothing to pull: no more strips are needed.
        Provisional lifetime at 60 °C: 5.6 years
          From the failure time at 140 °C, and an assumed 100 kJ/mol.

      """
  })
}

test "while a stretch is still wide, the report says why no strip will serve" with scenarios {
  with_lab(() => {
    expect add_at(150, disagreeing_study([10, 40, 50, 150]))
      .contains("pull: there are no strips left to spend.\n")
    expect add_at(184, [spare, "strip,time,oven x,@0,A"])
      .contains("pull: the strips that are left have aged too much to help")
  })
}

test "an early failure in the hottest oven doesn't say which way the lifetime is wrong"
    with scenarios {
  with_lab(() => {
    sheets = [sized_material("1")]
      + tested_in("A", 140, [("a1", 2, 5)])
      + tested_in("B", 125, [("b1", 54, 22), ("b2", 66, 18)])
      + tested_in("C", 110, [("c1", 180, 22), ("c2", 220, 18)])
      + [steady_log("A", 140, 2), steady_log("B", 125, 66), steady_log("C", 110, 220)]
    expect add_at(220, sheets) == """
      As of Tue 2026-01-13 12:00, there are no strips to pull.

      M (fails at 50% of 40)
        140 °C: unmeasured, already failed at 2.0 h (a1, 12.5%); about 1.1 h
          Nothing to pull: there are no strips left to spend.
        125 °C: measured, between 54.0 h (b1, 55.0%) and 66.0 h (b2, 45.0%); about 60.0 h
          Nothing to pull: no more strips are needed.
        110 °C: measured, between 180 h (c1, 55.0%) and 220 h (c2, 45.0%); about 200 h
          Nothing to pull: no more strips are needed.
        Provisional lifetime at 60 °C: 2.8 years
          Fitted to 2 measured failure times, at 102 kJ/mol. Their brackets allow 1.1 years to 6.8 years.
          That's in doubt, since a strip at 140 °C failed sooner than it implies.

      """
  })
}

test "failures that fit no straight line keep their lifetime, with a warning" with scenarios {
  with_lab(() => {
    sheets = [sized_material("1")]
      + tested_in("A", 140, [("a1", 9, 22), ("a2", 11, 18)])
      + tested_in("B", 125, [("b1", 90, 22), ("b2", 110, 18)])
      + tested_in("C", 110, [("c1", 90, 22), ("c2", 110, 18)])
      + [steady_log("A", 140, 12), steady_log("B", 125, 110), steady_log("C", 110, 110)]
    expect add_at(110, sheets) == """
      As of Thu 2026-01-08 22:00, there are no strips to pull.

      M (fails at 50% of 40)
        140 °C: measured, between 9.0 h (a1, 55.0%) and 11.0 h (a2, 45.0%); about 10.0 h
          Nothing to pull: no more strips are needed.
        125 °C: measured, between 90.0 h (b1, 55.0%) and 110 h (b2, 45.0%); about 100 h
          Nothing to pull: no more strips are needed.
        110 °C: measured, between 90.0 h (c1, 55.0%) and 110 h (c2, 45.0%); about 100 h
          Nothing to pull: no more strips are needed.
        Provisional lifetime at 60 °C: 1.8 years
          Fitted to 3 measured failure times, at 100 kJ/mol. Their brackets allow 1.1 years to 3.1 years.
          That's in doubt, since the measured failures fit no straight line.

      """
  })
}

test "a gap in a log earns nothing, but the report gives the other reading too" with scenarios {
  with_lab(() => {
    sheets = [sized_material("1")]
      + tested_in("A", 140, [("a1", 180, 22), ("a2", 220, 18)])
      + tested_in("B", 125, [("b1", 540, 22), ("b2", 660, 18)])
      + [steady_log("A", 140, 24), steady_log("A", 140, 220, first: 96), steady_log("B", 125, 660)]
    expect add_at(660, sheets) == """
      As of Sat 2026-01-31 20:00, there are no strips to pull.

      M (fails at 50% of 40)
        140 °C: measured, between 108 h (a1, 55.0%) and 148 h (a2, 45.0%); about 128 h
          Nothing to pull: there are no strips left to spend.
        125 °C: measured, between 540 h (b1, 55.0%) and 660 h (b2, 45.0%); about 600 h
          Nothing to pull: no more strips are needed.
        Provisional lifetime at 60 °C: 276 years
          Fitted to 2 measured failure times, at 141 kJ/mol. Their brackets allow 64.6 years to 1,263 years.
          If the ovens stayed hot through the gaps in their logs: 25.1 years.

      Check
        Gaps in the logs earned nothing for 72.0 h: a1, a2

      """
  })
}

test "a pull that's due later today isn't due now" with scenarios {
  with_loaded_ovens(() => {
    _ = add("strip,time,oven\nP2,2026-01-02 00:00,out\nP2,2026-01-02 09:00,A\n")
    expect run_command("study --now 2026-01-05T08:59 report").stdout
      .contains("Mon 2026-01-05 09:00  pull P2")
    expect run_command("study --now 2026-01-05T09:00 report").stdout
      .contains("now                   pull P2")
  })
}

test "a strip is aged and judged by its own material's values, and among its own kind"
    with scenarios {
  with_loaded_ovens(() => {
    _ = add("material,unaged_strength,service_c,activation_kj\nPE,60,60,50\n")
    _ = add("strip,material,aging_c\nE1,PE,110\nE2,PE,120\n")
    _ = add(log_csv(11))
    for strip in ["E1", "E2"] {
      _ = add("strip,time,oven\n{strip},2026-01-01 00:00,A\n{strip},2026-01-03 00:00,out\n")
      _ = add("strip,time,strength\n{strip},2026-01-03 09:00,24\n")
    }

    report = add("strip,time,strength\nP1,2026-01-02 09:00,24\n").stdout
    expect report.contains("of 30)\n  120 °C: unmeasured, intact at 24.0 h (P1, 80.0%)")
    expect report.contains("of 60)\n  120 °C: unmeasured, already failed at 48.0 h (E2, 40.0%)")
    expect report.contains("110 °C: unmeasured, already failed at 71.6 h (E1, 40.0%)")
  })
}

test "the report leads with the strips to pull" with scenarios {
  with_loaded_ovens(() => {
    _ = add(log_csv(2))
    _ = add("strip,time,strength\nP1,2026-01-02 09:00,29\n")
    _ = add("strip,material,aging_c\nC1,PP,110\n")
    expect run_command("study --now 2026-01-03T00:00 report").stdout == """
      Next, as of Sat 2026-01-03 00:00
        now                   load C1 from the shelf  PP at 110 °C  aim for 213 h, first look
        Mon 2026-01-05 00:00  pull P2 from oven A     PP at 120 °C  aim for 96.0 h, with the last strip
        Sat 2026-01-10 00:00  pull R1 from oven A     PP at 120 °C  final test

      PP (fails at 50% of 30)
        120 °C: unmeasured, intact at 24.0 h (P1, 96.7%)
        110 °C: unmeasured, no results yet
        Provisional lifetime at 60 °C: more than 5,929 h
          From what's intact at 120 °C, and an assumed 100 kJ/mol.

      """
  })
}

test "the report ends with what to check" with scenarios {
  with_loaded_ovens(() => {
    expect ovens("report").stdout.ends_with("""

      Check
        Oven A's log must reach the time that these left it, or their results won't count: P1
        Oven A has no log yet: P2, R1

      """)
  })
}

test "sets take the place of strips in brackets, disagreements, lifetimes and doubts"
    with scenarios {
  with_lab(() => {
    sheets = [sized_material("2")]
      + tested_in("A", 140, [("a", 62, 25), ("b", 62, 23), ("c", 72, 21), ("d", 72, 17)])
      + tested_in("A", 140, [("e", 92, 23), ("f", 92, 19), ("g", 104, 15), ("h", 104, 17)])
      + tested_in("B", 130, [("p", 160, 26), ("q", 160, 22), ("r", 190, 19), ("s", 190, 17)])
      + tested_in("C", 120, [("x", 120, 21), ("y", 120, 15)])
      + [steady_log("A", 140, 10), steady_log("A", 140, 104, first: 22)]
      + [steady_log("B", 130, 190), steady_log("C", 120, 120)]
    expect add_at(260, sheets) == """
      As of Thu 2026-01-15 04:00, there are no strips to pull.

      M (fails at 50% of 40, in sets of 2)
        140 °C: measured, between 50.0 h (mean of 2, 60.0%) and 92.0 h (mean of 2, 40.0%); about 70.2 h
          Set at 50.0 h: 60.0% (a 62.5%, b 57.5%)
          Set at 60.0 h: 47.5% (c 52.5%, d 42.5%)
          Set at 80.0 h: 52.5% (e 57.5%, f 47.5%)
          Set at 92.0 h: 40.0% (g 37.5%, h 42.5%)
          A set passed after as much aging as another failed with.
          Nothing to pull: no more strips are needed.
        130 °C: measured, between 160 h (mean of 2, 60.0%) and 190 h (mean of 2, 45.0%); about 180 h
          Set at 160 h: 60.0% (p 65.0%, q 55.0%)
          Set at 190 h: 45.0% (r 47.5%, s 42.5%)
          Nothing to pull: no more strips are needed.
        120 °C: unmeasured, already failed at 120 h (mean of 2, 45.0%); about 109 h
          Set at 120 h: 45.0% (x 52.5%, y 37.5%)
          Nothing to pull: too few strips will serve, so add 2 more.
        Provisional lifetime at 60 °C: 72.8 years
          Fitted to 2 measured failure times, at 130 kJ/mol. Their brackets allow 2.2 years to 2,339 years.
          That may be too long, since a set at 120 °C failed sooner than it implies.
          If the ovens stayed hot through the gaps in their logs: 18.5 years.

      Check
        Gaps in the logs earned nothing for 12.0 h: a, b, c, d, e, f and 2 more

      """
  })
}

test "a set with too few results is listed, but not judged" with scenarios {
  with_lab(() => {
    sheets = [sized_material("4"), steady_log("A", 140, 200)]
      + tested_in("A", 140, [("d", 200, 12), ("c", 101, 21), ("a", 99, 23)])
    expect add_at(260, sheets).contains("""
        140 °C: unmeasured, no set counts yet
          Set at 100 h: too few to count (c 52.5%, a 57.5%)
          Set at 200 h: too few to count (d 30.0%)

      """)
  })
}

fn load_first_set() -> Text {
  add_at(24, [
    sized_material("3"),
    "strip,material,aging_c,final_test r,M,140,2026-03-01" + rows("abcd", "M,140,"),
    "strip,time,oven" + rows("rab", "@0,A") + " c,@4,A",
    steady_log("A", 140, 24),
  ])
}

test "each strip of a set is pulled when it reaches the aim" with scenarios {
  with_lab(() => {
    expect load_first_set() == """
      Next, as of Mon 2026-01-05 08:00
        Thu 2026-01-08 08:00  pull a from oven A  M at 140 °C  aim for 96.0 h, first look
        Thu 2026-01-08 08:00  pull b from oven A  M at 140 °C  aim for 96.0 h, first look
        Thu 2026-01-08 12:00  pull c from oven A  M at 140 °C  aim for 96.0 h, first look
        Sun 2026-03-01 00:00  pull r from oven A  M at 140 °C  final test

      M (fails at 50% of 40, in sets of 3)
        140 °C: unmeasured, no results yet
        Provisional lifetime at 60 °C: no estimate yet

      """
  })
}

test "a set narrows a bracket, and the same results are read singly without a size" with scenarios {
  with_lab(() => {
    expect add_at(200, [
      sized_material("3"),
      "strip,material,aging_c" + rows("abcdefghijk", "M,140"),
      "strip,time,oven" + rows("abcdefgh", "@0,A") + " i,@150,A",
      "strip,time,oven a,@100,out b,@101,out c,@105,out d,@106,out" + rows("efg", "@200,out"),
      "strip,time,strength a,@200,30 b,@200,19 c,@200,29 d,@200,12 e,@200,22 f,@200,21 g,@200,17",
      steady_log("A", 140, 200),
    ]) == """
      Next, as of Mon 2026-01-12 16:00
        now                   load j from the shelf  M at 140 °C  aim for 151 h, to narrow the bracket
        now                   load k from the shelf  M at 140 °C  aim for 151 h, to narrow the bracket
        Fri 2026-01-16 21:00  pull i from oven A     M at 140 °C  aim for 151 h, to narrow the bracket

      M (fails at 50% of 40, in sets of 3)
        140 °C: measured, between 102 h (mean of 3, 65.0%) and 200 h (mean of 3, 50.0%); about 200 h
          Set at 102 h: 65.0% (a 75.0%, b 47.5%, c 72.5%)
          Set at 106 h: too few to count (d 30.0%)
          Set at 200 h: 50.0% (e 55.0%, f 52.5%, g 42.5%)
        Provisional lifetime at 60 °C: 24.8 years
          From the failure time at 140 °C, and an assumed 100 kJ/mol.

      """

    expect add_at(200, ["material,unaged_strength,service_c M,40,60"]) == """
      Next, as of Mon 2026-01-12 16:00
        Wed 2026-01-14 18:00  pull h from oven A  M at 140 °C  aim for 250 h, past the expected failure

      M (fails at 50% of 40)
        140 °C: unmeasured, intact at 100 h (a, 75.0%); about 216 h
          A strip passed after as much aging as another failed with.
        Provisional lifetime at 60 °C: roughly 26.8 years
          From the loss of strength at 140 °C, and an assumed 100 kJ/mol.

      """
  })
}

test "a set's aim follows its oldest strip, and the last set is called so" with scenarios {
  with_lab(() => {
    expect add_at(200, [
      sized_material("3"),
      "strip,material,aging_c"
        + rows("abcdefg", "M,140")
        + rows("hij", "M,135")
        + rows("klm", "M,130"),
      "strip,time,oven" + rows("abcdefg", "@0,A") + rows("abc", "@96,out"),
      "strip,time,oven h,@0,B i,@10,B j,@0,B j,@192,out",
      "strip,time,oven" + rows("klm", "@0,C") + " k,@190,out l,@192,out m,@192,out",
      "strip,time,strength a,@200,38 b,@200,36 c,@200,37",
      steady_log("A", 140, 200),
      steady_log("B", 135, 200),
      steady_log("C", 130, 200),
    ]) == """
      Next, as of Mon 2026-01-12 16:00
        now                   pull h from oven B     M at 135 °C  aim for 200 h, first look
        now                   test j from the shelf  M at 135 °C  aim for 200 h, first look
        now                   test k from the shelf  M at 130 °C  aim for 192 h, first look
        now                   test l from the shelf  M at 130 °C  aim for 192 h, first look
        now                   test m from the shelf  M at 130 °C  aim for 192 h, first look
        Tue 2026-01-13 02:00  pull i from oven B     M at 135 °C  aim for 200 h, first look
        Tue 2026-01-20 08:00  pull d from oven A     M at 140 °C  aim for 384 h, with the last set
        Tue 2026-01-20 08:00  pull e from oven A     M at 140 °C  aim for 384 h, with the last set
        Tue 2026-01-20 08:00  pull f from oven A     M at 140 °C  aim for 384 h, with the last set

      M (fails at 50% of 40, in sets of 3)
        140 °C: unmeasured, intact at 96.0 h (mean of 3, 92.5%)
          Set at 96.0 h: 92.5% (a 95.0%, b 90.0%, c 92.5%)
        135 °C: unmeasured, no results yet
        130 °C: unmeasured, no results yet
        Provisional lifetime at 60 °C: more than 11.9 years
          From what's intact at 140 °C, and an assumed 100 kJ/mol.

      """
  })
}

test "a set is completed from the shelf, and counts though one strip is spoiled" with scenarios {
  with_lab(() => {
    _ = load_first_set()
    expect add_at(100, [
      "strip,time,oven a,@96,out b,@96,out c,@100,out",
      "strip,time,strength a,@100,32",
      steady_log("A", 140, 100),
    ]) == """
      Next, as of Thu 2026-01-08 12:00
        now                   test b from the shelf  M at 140 °C  aim for 96.0 h, to complete the set
        now                   test c from the shelf  M at 140 °C  aim for 96.0 h, to complete the set
        Sun 2026-03-01 00:00  pull r from oven A     M at 140 °C  final test

      M (fails at 50% of 40, in sets of 3)
        140 °C: unmeasured, no set counts yet
          Set at 96.0 h: too few to count (a 80.0%)
        Provisional lifetime at 60 °C: no estimate yet

      """

    results = "strip,time,strength b,@102,spoiled c,@102,30"
    expect add_at(102, [results, steady_log("A", 140, 102)]) == """
      Next, as of Thu 2026-01-08 14:00
        Sun 2026-03-01 00:00  pull r from oven A  M at 140 °C  final test

      M (fails at 50% of 40, in sets of 3)
        140 °C: unmeasured, intact at 96.0 h (mean of 2, 77.5%); about 213 h
          Set at 96.0 h: 77.5% (a 80.0%, c 75.0%)
          Nothing to pull: too few strips will serve, so add 2 more.
        Provisional lifetime at 60 °C: roughly 26.4 years
          From the loss of strength at 140 °C, and an assumed 100 kJ/mol.

      """
  })
}

const office = "--working-hours 'Sun-Thu 08:00-16:00'"

fn load_three_ovens(options: Str) -> Text {
  add_at(
    0,
    [
      sized_material("1"),
      "strip,material,aging_c,final_test a,M,140, b,M,125, c,M,120, r,M,120,2026-03-01",
      "strip,time,oven a,@0,A b,@0,B c,@0,C r,@0,C",
      "oven,time,celsius A,@0,140 B,@0,125 C,@0,120",
    ],
    options,
  )
}

const three_ovens_below = """

  M (fails at 50% of 40)
    140 °C: unmeasured, no results yet
    125 °C: unmeasured, no results yet
    120 °C: unmeasured, no results yet
    Provisional lifetime at 60 °C: no estimate yet

  """

test "lines move into the working hours that this run was given" with scenarios {
  with_lab(() => {
    expect load_three_ovens(office)
      == """
        Next, as of Sun 2026-01-04 08:00
          Thu 2026-01-08 08:00  pull a from oven A  M at 140 °C  aim for 96.0 h, first look
          Sun 2026-01-18 08:00  pull b from oven B  M at 125 °C  aim for 287 h, first look (due Fri 2026-01-16 07:28)
          Wed 2026-01-21 16:00  pull c from oven C  M at 120 °C  aim for 422 h, first look (due Wed 2026-01-21 22:06)
          Sun 2026-03-01 08:00  pull r from oven C  M at 120 °C  final test (due Sun 2026-03-01 00:00)

        """
        + three_ovens_below

    expect run_at(0, "report").stdout
      == """
        Next, as of Sun 2026-01-04 08:00
          Thu 2026-01-08 08:00  pull a from oven A  M at 140 °C  aim for 96.0 h, first look
          Fri 2026-01-16 07:28  pull b from oven B  M at 125 °C  aim for 287 h, first look
          Wed 2026-01-21 22:06  pull c from oven C  M at 120 °C  aim for 422 h, first look
          Sun 2026-03-01 00:00  pull r from oven C  M at 120 °C  final test

        """
        + three_ovens_below

    other_hours = "--working-hours 'Mon-Fri 07:00-15:30'"
    expect run_at(0, "{other_hours} report").stdout
      == """
        Next, as of Sun 2026-01-04 08:00
          Thu 2026-01-08 08:00  pull a from oven A  M at 140 °C  aim for 96.0 h, first look
          Fri 2026-01-16 07:28  pull b from oven B  M at 125 °C  aim for 287 h, first look
          Wed 2026-01-21 15:30  pull c from oven C  M at 120 °C  aim for 422 h, first look (due Wed 2026-01-21 22:06)
          Mon 2026-03-02 07:00  pull r from oven C  M at 120 °C  final test (due Sun 2026-03-01 00:00)

        """
        + three_ovens_below
  })
}

test "a pull moves to now at closing time, and a minute later everything waits" with scenarios {
  with_lab(() => {
    below = three_ovens_below.replace("125", "130")
    expect add_at(
      104,
      [
        sized_material("1"),
        "strip,material,aging_c a,M,140 b,M,130 c,M,120",
        "strip,time,oven a,@10,A",
        steady_log("A", 140, 104),
      ],
      office,
    )
      == """
        Next, as of Thu 2026-01-08 16:00
          now  load b from the shelf  M at 130 °C  aim for 198 h, first look
          now  load c from the shelf  M at 120 °C  aim for 422 h, first look
          now  pull a from oven A     M at 140 °C  aim for 96.0 h, first look (due Thu 2026-01-08 18:00)

        """
        + below

    write_file("log.csv", "oven,time,celsius\nA,2026-01-08 16:01,140\n")
    expect run_command("study --now 2026-01-08T16:01 {office} add log.csv").stdout
      == """
        Added 1 row, and already had 0.

        Next, as of Thu 2026-01-08 16:01
          Sun 2026-01-11 08:00  load b from the shelf  M at 130 °C  aim for 198 h, first look (due now)
          Sun 2026-01-11 08:00  load c from the shelf  M at 120 °C  aim for 422 h, first look (due now)
          Sun 2026-01-11 08:00  pull a from oven A     M at 140 °C  aim for 96.0 h, first look (due Thu 2026-01-08 18:00)

        """
        + below
  })
}

test "wrong working hours are a wrong command, and nothing is saved" with scenarios {
  with_lab(() => {
    command = each("add materials.csv", "withdraw materials.csv", "report", "strips")
    run = ovens("--working-hours 'Sun-Thu 16:00-08:00' {command}")
    expect run.exit_code == 2 and run.stdout == "" and run.stderr.contains("--working-hours")
    expect read_file("study") is none
  })
}

test "working hours change neither what's saved nor the list of strips" with scenarios {
  with_loaded_ovens(() => {
    saved = read_file("study")
    expect ovens("{office} strips") == ovens("strips")

    // These moves were all made at midnight.
    expect ovens("--working-hours 'Tue-Tue 08:00-16:00' withdraw moves.csv").stdout
      .contains("  Tue 2026-01-13 08:00  load P1 from the shelf")
    expect ovens("{office} add moves.csv").exit_code == 0
    expect read_file("study") == saved
  })
}

test "a tie goes to the closing, and a pull that would fall too short waits" with scenarios {
  with_lab(() => {
    expect add_at(
      2,
      [
        sized_material("1"),
        "strip,material,aging_c a,M,140 b,M,120 c,M,125",
        "strip,time,oven a,@0,A c,@0,C b,2026-01-04T09:54,B",
        steady_log("A", 140, 2),
        steady_log("B", 120, 2),
        steady_log("C", 125, 2),
      ],
      "--working-hours 'Sat-Thu 08:00-16:00'",
    )
      == """
        Next, as of Sun 2026-01-04 10:00
          Thu 2026-01-08 08:00  pull a from oven A  M at 140 °C  aim for 96.0 h, first look
          Sat 2026-01-17 08:00  pull c from oven C  M at 125 °C  aim for 287 h, first look (due Fri 2026-01-16 07:28)
          Wed 2026-01-21 16:00  pull b from oven B  M at 120 °C  aim for 422 h, first look (due Thu 2026-01-22 00:00)

        """
        + three_ovens_below
  })
}

test "a set's pulls wait together if one of them has to" with scenarios {
  with_lab(() => {
    expect add_at(
      24,
      [
        sized_material("3"),
        "strip,material,aging_c"
          + rows("abc", "M,140")
          + rows("def", "M,120")
          + rows("ghi", "M,110"),
        "strip,time,oven a,2026-01-04T15:50,A b,2026-01-04T16:00,A c,2026-01-04T16:10,A",
        "strip,time,oven d,2026-01-04T09:49,B e,2026-01-04T09:54,B f,2026-01-04T09:59,B",
        "strip,time,oven" + rows("ghi", "@23,C"),
        steady_log("A", 140, 24),
        steady_log("B", 120, 24),
        steady_log("C", 110, 24),
      ],
      office,
    ) == """
      Next, as of Mon 2026-01-05 08:00
        Thu 2026-01-08 15:50  pull a from oven A  M at 140 °C  aim for 96.0 h, first look
        Thu 2026-01-08 16:00  pull b from oven A  M at 140 °C  aim for 96.0 h, first look
        Thu 2026-01-08 16:00  pull c from oven A  M at 140 °C  aim for 96.0 h, first look (due Thu 2026-01-08 16:10)
        Thu 2026-01-22 08:00  pull d from oven B  M at 120 °C  aim for 422 h, first look (due Wed 2026-01-21 23:55)
        Thu 2026-01-22 08:00  pull e from oven B  M at 120 °C  aim for 422 h, first look (due Thu 2026-01-22 00:00)
        Thu 2026-01-22 08:00  pull f from oven B  M at 120 °C  aim for 422 h, first look (due Thu 2026-01-22 00:05)
        Thu 2026-02-12 16:00  pull g from oven C  M at 110 °C  aim for 938 h, first look (due Fri 2026-02-13 08:57)
        Thu 2026-02-12 16:00  pull h from oven C  M at 110 °C  aim for 938 h, first look (due Fri 2026-02-13 08:57)
        Thu 2026-02-12 16:00  pull i from oven C  M at 110 °C  aim for 938 h, first look (due Fri 2026-02-13 08:57)

      M (fails at 50% of 40, in sets of 3)
        140 °C: unmeasured, no results yet
        120 °C: unmeasured, no results yet
        110 °C: unmeasured, no results yet
        Provisional lifetime at 60 °C: no estimate yet

      """
  })
}

test "a marginal pass beside an early failure leaves the lifetime in doubt" with scenarios {
  with_lab(() => {
    expect add_marginal_pair("cdefg").ends_with("""
        Provisional lifetime at 60 °C: 27.3 years
          From the failure time at 140 °C, and an assumed 100 kJ/mol.
          That may be too long, since a strip at 110 °C failed sooner than it implies.

      """)
  })
}

test "a set that passes after one has failed early leaves the lifetime in doubt" with scenarios {
  with_lab(() => {
    expect add_at(250, [
      sized_material("3"),
      "strip,material,aging_c" + rows("abcdef", "M,140") + rows("ghijkl", "M,110"),
      "strip,time,oven" + rows("abcdef", "@0,A") + rows("ghijkl", "@0,B"),
      "strip,time,oven"
        + rows("abcghi", "@200,out")
        + rows("def", "@240,out")
        + rows("jkl", "@250,out"),
      "strip,time,strength a,@250,21 b,@250,22 c,@250,23 d,@250,17 e,@250,18 f,@250,19",
      "strip,time,strength g,@250,17 h,@250,18 i,@250,19 j,@250,19.4 k,@250,20.4 l,@250,21.4",
      steady_log("A", 140, 250),
      steady_log("B", 110, 250),
    ]) == """
      As of Wed 2026-01-14 18:00, there are no strips to pull.

      M (fails at 50% of 40, in sets of 3)
        140 °C: measured, between 200 h (mean of 3, 55.0%) and 240 h (mean of 3, 45.0%); about 220 h
          Set at 200 h: 55.0% (a 52.5%, b 55.0%, c 57.5%)
          Set at 240 h: 45.0% (d 42.5%, e 45.0%, f 47.5%)
          Nothing to pull: no more strips are needed.
        110 °C: unmeasured, the results disagree
          Set at 200 h: 45.0% (g 42.5%, h 45.0%, i 47.5%)
          Set at 250 h: 51.0% (j 48.5%, k 51.0%, l 53.5%)
          A set passed after as much aging as another failed with.
          Nothing to pull: too few strips will serve, so add 3 more.
        Provisional lifetime at 60 °C: 27.3 years
          From the failure time at 140 °C, and an assumed 100 kJ/mol.
          That may be too long, since a set at 110 °C failed sooner than it implies.

      """
  })
}

test "strips that tie are shown and estimated from by their mean, however they're listed"
    with scenarios {
  with_lab(() => {
    expect add_at(200, [
      sized_material("1"),
      "strip,material,aging_c" + rows(each("abcdef", "cbafed", "fbdcea"), "M,140"),
      "strip,time,oven"
        + rows("abcdef", "@0,A")
        + rows("abc", "@100,out")
        + rows("def", "@200,out"),
      "strip,time,strength a,@200,21 b,@200,26 c,@200,31 d,@200,11 e,@200,15 f,@200,19",
      steady_log("A", 140, 200),
    ]) == """
      As of Mon 2026-01-12 16:00, there are no strips to pull.

      M (fails at 50% of 40)
        140 °C: measured, between 100 h (mean of 3, 65.0%) and 200 h (mean of 3, 37.5%); about 155 h
          Nothing to pull: there are no strips left to spend.
        Provisional lifetime at 60 °C: 19.2 years
          From the failure time at 140 °C, and an assumed 100 kJ/mol.

      """
  })
}

test "after a pass and a failure at one pull, the next is aimed by the pass" with scenarios {
  with_lab(() => {
    expect add_marginal_pair(each("cdefg", "dcefg")).starts_with("""
      Next, as of Wed 2026-01-14 08:00
        Wed 2026-01-14 18:00  pull e from oven B  M at 110 °C  aim for 250 h, past the expected failure

      M (fails at 50% of 40)
        140 °C: measured, between 200 h (a, 55.0%) and 240 h (b, 45.0%); about 220 h
          Nothing to pull: no more strips are needed.
        110 °C: unmeasured, the results disagree
          A strip passed after as much aging as another failed with.
        Provisional lifetime
      """)
  })
}

test "a bracket of exactly 25% is finished" with scenarios {
  with_lab(() => {
    // The pass had 7,204 minutes, and the failure 9,005.
    expect add_at(
      152,
      [
        sized_material("1"),
        "strip,material,aging_c,final_test r,M,140,2026-01-16" + rows("abc", "M,140,"),
        "strip,time,oven a,2026-01-09T08:04,out b,2026-01-10T14:05,out" + rows("abr", "@0,A"),
        "strip,time,strength a,@152,25 b,@152,15",
        steady_log("A", 140, 152),
      ],
      office,
    ) == """
      Next, as of Sat 2026-01-10 16:00
        Sun 2026-01-18 08:00  pull r from oven A  M at 140 °C  final test (due Fri 2026-01-16 00:00)

      M (fails at 50% of 40)
        140 °C: measured, between 120 h (a, 62.5%) and 150 h (b, 37.5%); about 135 h
          Nothing to pull: no more strips are needed.
        Provisional lifetime at 60 °C: 16.7 years
          From the failure time at 140 °C, and an assumed 100 kJ/mol.

      """
  })
}

test "a strip that would finish the series isn't too old" with scenarios {
  with_lab(() => {
    expect add_nearly_finished_series() == """
      Next, as of Fri 2026-01-16 00:00
        now  test c from the shelf  M at 140 °C  aim for 115 h, to narrow the bracket

      M (fails at 50% of 40)
        140 °C: measured, between 100 h (a, 60.0%) and 130 h (b, 45.0%); about 120 h
        Provisional lifetime at 60 °C: 14.9 years
          From the failure time at 140 °C, and an assumed 100 kJ/mol.

      """
    expect add_at(280, ["strip,time,strength c,@280,{each(19, 21)}"])
      .contains("no more strips are needed")
  })
}
