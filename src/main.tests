// These tests run the real main on a simulated machine. This file sets that up, with a small study
// of three strips, and tests the clock. Every other subject has a file in scenes/.
import server/scenarios { CommandResult, read_file, run_command, write_file }
import ./samples { hour }
import ./scenes/studies { add_at, office, rows, run_at, sized_material, steady_log, tested_in }

pub const materials_csv = "material,unaged_strength,service_c\nPP,30,60\n"

const strips_csv = """
  strip,material,aging_c,final_test
  P1,PP,120,
  P2,PP,120,
  R1,PP,120,2026-01-10
  """

const moves_csv = """
  strip,time,oven
  P1,2026-01-02 00:00,out
  P1,2026-01-01 00:00,A
  P2,2026-01-01 00:00,A
  R1,2026-01-01 00:00,A
  """

pub fn with_lab(scene: fn()) {
  scenarios.run(
    main,
    autostart: false,
    files: [("materials.csv", materials_csv), ("strips.csv", strips_csv), ("moves.csv", moves_csv)],
    scene,
  )
}

// The arguments for a command on the study, at a fixed time.
pub fn on_study(command: Str) -> Text { "study --now 2026-01-12T00:00 {command}" }

pub fn ovens(command: Str) -> CommandResult { run_command(on_study(command)) }

pub fn with_loaded_ovens(scene: fn()) {
  with_lab(() => {
    expect ovens("add moves.csv strips.csv materials.csv").exit_code == 0
    scene()
  })
}

pub fn add(rows: Str) -> CommandResult {
  write_file("new.csv", rows)
  ovens("add new.csv")
}

// Returns why the rows are refused, after checking that the study is left as it was.
pub fn refusal(rows: Str) -> Text {
  before = read_file("study")
  run = add(rows)
  expect run.exit_code == 1 and run.stdout == ""
  expect read_file("study") == before
  run.stderr.trim_prefix("ovens: new.csv: ").trim_suffix(". Nothing was saved.\n")
}

pub fn withdraw(rows: Str) -> CommandResult {
  write_file("wrong.csv", rows)
  ovens("withdraw wrong.csv")
}

// Oven A's hourly readings, for this many days from the start of 2026.
pub fn log_csv(days: Int) -> Text {
  "oven,time,celsius\n" + List.filled_by(days * 24 + 1, at => "A,{hour(at)},120\n").join("")
}

test "a clock that's behind the study is an error" with scenarios {
  with_loaded_ovens(() => {
    expect run_command("study --now 2026-01-01T12:00 report") == CommandResult {
      exit_code: 2,
      stderr: "ovens: it's 2026-01-01 12:00, but the study runs to 2026-01-02 00:00\n",
    }
  })
}

test "a clock that's behind only a reading, or only a result, is an error" with scenarios {
  with_loaded_ovens(() => {
    _ = add(
      each(
        "oven,time,celsius\nB,2026-01-03 00:00,120\n",
        "strip,time,strength\nP1,2026-01-03 00:00,28\n",
      )
    )
    expect run_command("study --now 2026-01-02T23:59 report").stderr
      == "ovens: it's 2026-01-02 23:59, but the study runs to 2026-01-03 00:00\n"
  })
}

test "without --now, the time is the clock's, as it reads in the lab" with scenarios {
  with_lab(() => {
    // The simulated clock starts at 09:00 UTC.
    expect run_command("study add materials.csv").stdout.contains("As of Mon 2027-03-01 12:00,")
  })
}

test "sets take the place of strips in brackets, disagreements, lifetimes and doubts"
    with scenarios {
  with_lab(() => {
    sheets = [sized_material("2")]
      + tested_in("A", 140, [("a", 62, 25), ("b", 62, 23), ("c", 72, 21), ("d", 72, 17)])
      + tested_in("A", 140, [("e", 92, 23), ("f", 92, 19), ("g", 104, 15), ("h", 104, 17)])
      + tested_in("B", 130, [("p", 160, 26), ("q", 160, 22), ("r", 190, 19), ("s", 190, 17)])
      + tested_in("C", 120, [("x", 120, 21), ("y", 120, 15)])
      + [steady_log("A", 140, 10), steady_log("A", 140, 104, first: 22)]
      + [steady_log("B", 130, 190), steady_log("C", 120, 120)]
    expect add_at(260, sheets) == """
      As of Thu 2026-01-15 04:00, there are no strips to pull.

      M (fails at 50% of 40, in sets of 2)
        140 °C: measured, between 50.0 h (mean of 2, 60.0%) and 92.0 h (mean of 2, 40.0%); about 70.2 h
          Set at 50.0 h: 60.0% (a 62.5%, b 57.5%)
          Set at 60.0 h: 47.5% (c 52.5%, d 42.5%)
          Set at 80.0 h: 52.5% (e 57.5%, f 47.5%)
          Set at 92.0 h: 40.0% (g 37.5%, h 42.5%)
          A set passed after as much aging as another failed with.
          Nothing to pull: no more strips are needed.
        130 °C: measured, between 160 h (mean of 2, 60.0%) and 190 h (mean of 2, 45.0%); about 180 h
          Set at 160 h: 60.0% (p 65.0%, q 55.0%)
          Set at 190 h: 45.0% (r 47.5%, s 42.5%)
          Nothing to pull: no more strips are needed.
        120 °C: unmeasured, already failed at 120 h (mean of 2, 45.0%); about 109 h
          Set at 120 h: 45.0% (x 52.5%, y 37.5%)
          Nothing to pull: too few strips will serve, so add 2 more.
        Provisional lifetime at 60 °C: 72.8 years
          Fitted to 2 measured failure times, at 130 kJ/mol. Their brackets allow 2.2 years to 2,339 years.
          That may be too long, since a set at 120 °C failed sooner than it implies.
          If the ovens stayed hot through the gaps in their logs: 18.5 years.

      Check
        Gaps in the logs earned nothing for 12.0 h: a, b, c, d, e, f and 2 more

      """
  })
}

test "a set with too few results is listed, but not judged" with scenarios {
  with_lab(() => {
    sheets = [sized_material("4"), steady_log("A", 140, 200)]
      + tested_in("A", 140, [("d", 200, 12), ("c", 101, 21), ("a", 99, 23)])
    expect add_at(260, sheets).contains("""
        140 °C: unmeasured, no set counts yet
          Set at 100 h: too few to count (c 52.5%, a 57.5%)
          Set at 200 h: too few to count (d 30.0%)

      """)
  })
}

fn load_first_set() -> Text {
  add_at(24, [
    sized_material("3"),
    "strip,material,aging_c,final_test r,M,140,2026-03-01" + rows("abcd", "M,140,"),
    "strip,time,oven" + rows("rab", "@0,A") + " c,@4,A",
    steady_log("A", 140, 24),
  ])
}

test "each strip of a set is pulled when it reaches the aim" with scenarios {
  with_lab(() => {
    expect load_first_set() == """
      Next, as of Mon 2026-01-05 08:00
        Thu 2026-01-08 08:00  pull a from oven A  M at 140 °C  aim for 96.0 h, first look
        Thu 2026-01-08 08:00  pull b from oven A  M at 140 °C  aim for 96.0 h, first look
        Thu 2026-01-08 12:00  pull c from oven A  M at 140 °C  aim for 96.0 h, first look
        Sun 2026-03-01 00:00  pull r from oven A  M at 140 °C  final test

      M (fails at 50% of 40, in sets of 3)
        140 °C: unmeasured, no results yet
        Provisional lifetime at 60 °C: no estimate yet

      """
  })
}

test "a set narrows a bracket, and the same results are read singly without a size" with scenarios {
  with_lab(() => {
    expect add_at(200, [
      sized_material("3"),
      "strip,material,aging_c" + rows("abcdefghijk", "M,140"),
      "strip,time,oven" + rows("abcdefgh", "@0,A") + " i,@150,A",
      "strip,time,oven a,@100,out b,@101,out c,@105,out d,@106,out" + rows("efg", "@200,out"),
      "strip,time,strength a,@200,30 b,@200,19 c,@200,29 d,@200,12 e,@200,22 f,@200,21 g,@200,17",
      steady_log("A", 140, 200),
    ]) == """
      Next, as of Mon 2026-01-12 16:00
        now                   load j from the shelf  M at 140 °C  aim for 151 h, to narrow the bracket
        now                   load k from the shelf  M at 140 °C  aim for 151 h, to narrow the bracket
        Fri 2026-01-16 21:00  pull i from oven A     M at 140 °C  aim for 151 h, to narrow the bracket

      M (fails at 50% of 40, in sets of 3)
        140 °C: measured, between 102 h (mean of 3, 65.0%) and 200 h (mean of 3, 50.0%); about 200 h
          Set at 102 h: 65.0% (a 75.0%, b 47.5%, c 72.5%)
          Set at 106 h: too few to count (d 30.0%)
          Set at 200 h: 50.0% (e 55.0%, f 52.5%, g 42.5%)
        Provisional lifetime at 60 °C: 24.8 years
          From the failure time at 140 °C, and an assumed 100 kJ/mol.

      """

    expect add_at(200, ["material,unaged_strength,service_c M,40,60"]) == """
      Next, as of Mon 2026-01-12 16:00
        Wed 2026-01-14 18:00  pull h from oven A  M at 140 °C  aim for 250 h, past the expected failure

      M (fails at 50% of 40)
        140 °C: unmeasured, intact at 100 h (a, 75.0%); about 216 h
          A strip passed after as much aging as another failed with.
        Provisional lifetime at 60 °C: roughly 26.8 years
          From the loss of strength at 140 °C, and an assumed 100 kJ/mol.

      """
  })
}

test "a set's aim follows its oldest strip, and the last set is called so" with scenarios {
  with_lab(() => {
    expect add_at(200, [
      sized_material("3"),
      "strip,material,aging_c"
        + rows("abcdefg", "M,140")
        + rows("hij", "M,135")
        + rows("klm", "M,130"),
      "strip,time,oven" + rows("abcdefg", "@0,A") + rows("abc", "@96,out"),
      "strip,time,oven h,@0,B i,@10,B j,@0,B j,@192,out",
      "strip,time,oven" + rows("klm", "@0,C") + " k,@190,out l,@192,out m,@192,out",
      "strip,time,strength a,@200,38 b,@200,36 c,@200,37",
      steady_log("A", 140, 200),
      steady_log("B", 135, 200),
      steady_log("C", 130, 200),
    ]) == """
      Next, as of Mon 2026-01-12 16:00
        now                   pull h from oven B     M at 135 °C  aim for 200 h, first look
        now                   test j from the shelf  M at 135 °C  aim for 200 h, first look
        now                   test k from the shelf  M at 130 °C  aim for 192 h, first look
        now                   test l from the shelf  M at 130 °C  aim for 192 h, first look
        now                   test m from the shelf  M at 130 °C  aim for 192 h, first look
        Tue 2026-01-13 02:00  pull i from oven B     M at 135 °C  aim for 200 h, first look
        Tue 2026-01-20 08:00  pull d from oven A     M at 140 °C  aim for 384 h, with the last set
        Tue 2026-01-20 08:00  pull e from oven A     M at 140 °C  aim for 384 h, with the last set
        Tue 2026-01-20 08:00  pull f from oven A     M at 140 °C  aim for 384 h, with the last set

      M (fails at 50% of 40, in sets of 3)
        140 °C: unmeasured, intact at 96.0 h (mean of 3, 92.5%)
          Set at 96.0 h: 92.5% (a 95.0%, b 90.0%, c 92.5%)
        135 °C: unmeasured, no results yet
        130 °C: unmeasured, no results yet
        Provisional lifetime at 60 °C: more than 11.9 years
          From what's intact at 140 °C, and an assumed 100 kJ/mol.

      """
  })
}

test "a set is completed from the shelf, and counts though one strip is spoiled" with scenarios {
  with_lab(() => {
    _ = load_first_set()
    expect add_at(100, [
      "strip,time,oven a,@96,out b,@96,out c,@100,out",
      "strip,time,strength a,@100,32",
      steady_log("A", 140, 100),
    ]) == """
      Next, as of Thu 2026-01-08 12:00
        now                   test b from the shelf  M at 140 °C  aim for 96.0 h, to complete the set
        now                   test c from the shelf  M at 140 °C  aim for 96.0 h, to complete the set
        Sun 2026-03-01 00:00  pull r from oven A     M at 140 °C  final test

      M (fails at 50% of 40, in sets of 3)
        140 °C: unmeasured, no set counts yet
          Set at 96.0 h: too few to count (a 80.0%)
        Provisional lifetime at 60 °C: no estimate yet

      """

    results = "strip,time,strength b,@102,spoiled c,@102,30"
    expect add_at(102, [results, steady_log("A", 140, 102)]) == """
      Next, as of Thu 2026-01-08 14:00
        Sun 2026-03-01 00:00  pull r from oven A  M at 140 °C  final test

      M (fails at 50% of 40, in sets of 3)
        140 °C: unmeasured, intact at 96.0 h (mean of 2, 77.5%); about 213 h
          Set at 96.0 h: 77.5% (a 80.0%, c 75.0%)
          Nothing to pull: too few strips will serve, so add 2 more.
        Provisional lifetime at 60 °C: roughly 26.4 years
          From the loss of strength at 140 °C, and an assumed 100 kJ/mol.

      """
  })
}

fn load_three_ovens(options: Str) -> Text {
  add_at(
    0,
    [
      sized_material("1"),
      "strip,material,aging_c,final_test a,M,140, b,M,125, c,M,120, r,M,120,2026-03-01",
      "strip,time,oven a,@0,A b,@0,B c,@0,C r,@0,C",
      "oven,time,celsius A,@0,140 B,@0,125 C,@0,120",
    ],
    options,
  )
}

const three_ovens_below = """

  M (fails at 50% of 40)
    140 °C: unmeasured, no results yet
    125 °C: unmeasured, no results yet
    120 °C: unmeasured, no results yet
    Provisional lifetime at 60 °C: no estimate yet

  """

test "lines move into the working hours that this run was given" with scenarios {
  with_lab(() => {
    expect load_three_ovens(office)
      == """
        Next, as of Sun 2026-01-04 08:00
          Thu 2026-01-08 08:00  pull a from oven A  M at 140 °C  aim for 96.0 h, first look
          Sun 2026-01-18 08:00  pull b from oven B  M at 125 °C  aim for 287 h, first look (due Fri 2026-01-16 07:28)
          Wed 2026-01-21 16:00  pull c from oven C  M at 120 °C  aim for 422 h, first look (due Wed 2026-01-21 22:06)
          Sun 2026-03-01 08:00  pull r from oven C  M at 120 °C  final test (due Sun 2026-03-01 00:00)

        """
        + three_ovens_below

    expect run_at(0, "report").stdout
      == """
        Next, as of Sun 2026-01-04 08:00
          Thu 2026-01-08 08:00  pull a from oven A  M at 140 °C  aim for 96.0 h, first look
          Fri 2026-01-16 07:28  pull b from oven B  M at 125 °C  aim for 287 h, first look
          Wed 2026-01-21 22:06  pull c from oven C  M at 120 °C  aim for 422 h, first look
          Sun 2026-03-01 00:00  pull r from oven C  M at 120 °C  final test

        """
        + three_ovens_below

    other_hours = "--working-hours 'Mon-Fri 07:00-15:30'"
    expect run_at(0, "{other_hours} report").stdout
      == """
        Next, as of Sun 2026-01-04 08:00
          Thu 2026-01-08 08:00  pull a from oven A  M at 140 °C  aim for 96.0 h, first look
          Fri 2026-01-16 07:28  pull b from oven B  M at 125 °C  aim for 287 h, first look
          Wed 2026-01-21 15:30  pull c from oven C  M at 120 °C  aim for 422 h, first look (due Wed 2026-01-21 22:06)
          Mon 2026-03-02 07:00  pull r from oven C  M at 120 °C  final test (due Sun 2026-03-01 00:00)

        """
        + three_ovens_below
  })
}

test "a pull moves to now at closing time, and a minute later everything waits" with scenarios {
  with_lab(() => {
    below = three_ovens_below.replace("125", "130")
    expect add_at(
      104,
      [
        sized_material("1"),
        "strip,material,aging_c a,M,140 b,M,130 c,M,120",
        "strip,time,oven a,@10,A",
        steady_log("A", 140, 104),
      ],
      office,
    )
      == """
        Next, as of Thu 2026-01-08 16:00
          now  load b from the shelf  M at 130 °C  aim for 198 h, first look
          now  load c from the shelf  M at 120 °C  aim for 422 h, first look
          now  pull a from oven A     M at 140 °C  aim for 96.0 h, first look (due Thu 2026-01-08 18:00)

        """
        + below

    write_file("log.csv", "oven,time,celsius\nA,2026-01-08 16:01,140\n")
    expect run_command("study --now 2026-01-08T16:01 {office} add log.csv").stdout
      == """
        Added 1 row, and already had 0.

        Next, as of Thu 2026-01-08 16:01
          Sun 2026-01-11 08:00  load b from the shelf  M at 130 °C  aim for 198 h, first look (due now)
          Sun 2026-01-11 08:00  load c from the shelf  M at 120 °C  aim for 422 h, first look (due now)
          Sun 2026-01-11 08:00  pull a from oven A     M at 140 °C  aim for 96.0 h, first look (due Thu 2026-01-08 18:00)

        """
        + below
  })
}

test "wrong working hours are a wrong command, and nothing is saved" with scenarios {
  with_lab(() => {
    command = each("add materials.csv", "withdraw materials.csv", "report", "strips")
    run = ovens("--working-hours 'Sun-Thu 16:00-08:00' {command}")
    expect run.exit_code == 2 and run.stdout == "" and run.stderr.contains("--working-hours")
    expect read_file("study") is none
  })
}

test "working hours change neither what's saved nor the list of strips" with scenarios {
  with_loaded_ovens(() => {
    saved = read_file("study")
    expect ovens("{office} strips") == ovens("strips")

    // These moves were all made at midnight.
    expect ovens("--working-hours 'Tue-Tue 08:00-16:00' withdraw moves.csv").stdout
      .contains("  Tue 2026-01-13 08:00  load P1 from the shelf")
    expect ovens("{office} add moves.csv").exit_code == 0
    expect read_file("study") == saved
  })
}

test "a tie goes to the closing, and a pull that would fall too short waits" with scenarios {
  with_lab(() => {
    expect add_at(
      2,
      [
        sized_material("1"),
        "strip,material,aging_c a,M,140 b,M,120 c,M,125",
        "strip,time,oven a,@0,A c,@0,C b,2026-01-04T09:54,B",
        steady_log("A", 140, 2),
        steady_log("B", 120, 2),
        steady_log("C", 125, 2),
      ],
      "--working-hours 'Sat-Thu 08:00-16:00'",
    )
      == """
        Next, as of Sun 2026-01-04 10:00
          Thu 2026-01-08 08:00  pull a from oven A  M at 140 °C  aim for 96.0 h, first look
          Sat 2026-01-17 08:00  pull c from oven C  M at 125 °C  aim for 287 h, first look (due Fri 2026-01-16 07:28)
          Wed 2026-01-21 16:00  pull b from oven B  M at 120 °C  aim for 422 h, first look (due Thu 2026-01-22 00:00)

        """
        + three_ovens_below
  })
}

test "a set's pulls wait together if one of them has to" with scenarios {
  with_lab(() => {
    expect add_at(
      24,
      [
        sized_material("3"),
        "strip,material,aging_c"
          + rows("abc", "M,140")
          + rows("def", "M,120")
          + rows("ghi", "M,110"),
        "strip,time,oven a,2026-01-04T15:50,A b,2026-01-04T16:00,A c,2026-01-04T16:10,A",
        "strip,time,oven d,2026-01-04T09:49,B e,2026-01-04T09:54,B f,2026-01-04T09:59,B",
        "strip,time,oven" + rows("ghi", "@23,C"),
        steady_log("A", 140, 24),
        steady_log("B", 120, 24),
        steady_log("C", 110, 24),
      ],
      office,
    ) == """
      Next, as of Mon 2026-01-05 08:00
        Thu 2026-01-08 15:50  pull a from oven A  M at 140 °C  aim for 96.0 h, first look
        Thu 2026-01-08 16:00  pull b from oven A  M at 140 °C  aim for 96.0 h, first look
        Thu 2026-01-08 16:00  pull c from oven A  M at 140 °C  aim for 96.0 h, first look (due Thu 2026-01-08 16:10)
        Thu 2026-01-22 08:00  pull d from oven B  M at 120 °C  aim for 422 h, first look (due Wed 2026-01-21 23:55)
        Thu 2026-01-22 08:00  pull e from oven B  M at 120 °C  aim for 422 h, first look (due Thu 2026-01-22 00:00)
        Thu 2026-01-22 08:00  pull f from oven B  M at 120 °C  aim for 422 h, first look (due Thu 2026-01-22 00:05)
        Thu 2026-02-12 16:00  pull g from oven C  M at 110 °C  aim for 938 h, first look (due Fri 2026-02-13 08:57)
        Thu 2026-02-12 16:00  pull h from oven C  M at 110 °C  aim for 938 h, first look (due Fri 2026-02-13 08:57)
        Thu 2026-02-12 16:00  pull i from oven C  M at 110 °C  aim for 938 h, first look (due Fri 2026-02-13 08:57)

      M (fails at 50% of 40, in sets of 3)
        140 °C: unmeasured, no results yet
        120 °C: unmeasured, no results yet
        110 °C: unmeasured, no results yet
        Provisional lifetime at 60 °C: no estimate yet

      """
  })
}
