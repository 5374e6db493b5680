// The option that moves the plan's lines into working hours.
import server/scenarios { read_file, run_command, write_file }
import ../main { ovens, with_lab, with_loaded_ovens }
import ./studies { add_at, office, rows, run_at, sized_material, steady_log }

fn load_three_ovens(options: Str) -> Text {
  add_at(
    0,
    [
      sized_material("1"),
      "strip,material,aging_c,final_test a,M,140, b,M,125, c,M,120, r,M,120,2026-03-01",
      "strip,time,oven a,@0,A b,@0,B c,@0,C r,@0,C",
      "oven,time,celsius A,@0,140 B,@0,125 C,@0,120",
    ],
    options,
  )
}

const three_ovens_below = """

  M (fails at 50% of 40)
    140 °C: unmeasured, no results yet
    125 °C: unmeasured, no results yet
    120 °C: unmeasured, no results yet
    Provisional lifetime at 60 °C: no estimate yet

  """

test "lines move into the working hours that this run was given" with scenarios {
  with_lab(() => {
    expect load_three_ovens(office)
      == """
        Next, as of Sun 2026-01-04 08:00
          Thu 2026-01-08 08:00  pull a from oven A  M at 140 °C  aim for 96.0 h, first look
          Sun 2026-01-18 08:00  pull b from oven B  M at 125 °C  aim for 287 h, first look (due Fri 2026-01-16 07:28)
          Wed 2026-01-21 16:00  pull c from oven C  M at 120 °C  aim for 422 h, first look (due Wed 2026-01-21 22:06)
          Sun 2026-03-01 08:00  pull r from oven C  M at 120 °C  final test (due Sun 2026-03-01 00:00)

        """
        + three_ovens_below

    expect run_at(0, "report").stdout
      == """
        Next, as of Sun 2026-01-04 08:00
          Thu 2026-01-08 08:00  pull a from oven A  M at 140 °C  aim for 96.0 h, first look
          Fri 2026-01-16 07:28  pull b from oven B  M at 125 °C  aim for 287 h, first look
          Wed 2026-01-21 22:06  pull c from oven C  M at 120 °C  aim for 422 h, first look
          Sun 2026-03-01 00:00  pull r from oven C  M at 120 °C  final test

        """
        + three_ovens_below

    other_hours = "--working-hours 'Mon-Fri 07:00-15:30'"
    expect run_at(0, "{other_hours} report").stdout
      == """
        Next, as of Sun 2026-01-04 08:00
          Thu 2026-01-08 08:00  pull a from oven A  M at 140 °C  aim for 96.0 h, first look
          Fri 2026-01-16 07:28  pull b from oven B  M at 125 °C  aim for 287 h, first look
          Wed 2026-01-21 15:30  pull c from oven C  M at 120 °C  aim for 422 h, first look (due Wed 2026-01-21 22:06)
          Mon 2026-03-02 07:00  pull r from oven C  M at 120 °C  final test (due Sun 2026-03-01 00:00)

        """
        + three_ovens_below
  })
}

test "a pull moves to now at closing time, and a minute later everything waits" with scenarios {
  with_lab(() => {
    below = three_ovens_below.replace("125", "130")
    expect add_at(
      104,
      [
        sized_material("1"),
        "strip,material,aging_c a,M,140 b,M,130 c,M,120",
        "strip,time,oven a,@10,A",
        steady_log("A", 140, 104),
      ],
      office,
    )
      == """
        Next, as of Thu 2026-01-08 16:00
          now  load b from the shelf  M at 130 °C  aim for 198 h, first look
          now  load c from the shelf  M at 120 °C  aim for 422 h, first look
          now  pull a from oven A     M at 140 °C  aim for 96.0 h, first look (due Thu 2026-01-08 18:00)

        """
        + below

    write_file("log.csv", "oven,time,celsius\nA,2026-01-08 16:01,140\n")
    expect run_command("study --now 2026-01-08T16:01 {office} add log.csv").stdout
      == """
        Added 1 row, and already had 0.

        Next, as of Thu 2026-01-08 16:01
          Sun 2026-01-11 08:00  load b from the shelf  M at 130 °C  aim for 198 h, first look (due now)
          Sun 2026-01-11 08:00  load c from the shelf  M at 120 °C  aim for 422 h, first look (due now)
          Sun 2026-01-11 08:00  pull a from oven A     M at 140 °C  aim for 96.0 h, first look (due Thu 2026-01-08 18:00)

        """
        + below
  })
}

test "a tie goes to the closing, and a pull that would fall too short waits" with scenarios {
  with_lab(() => {
    expect add_at(
      2,
      [
        sized_material("1"),
        "strip,material,aging_c a,M,140 b,M,120 c,M,125",
        "strip,time,oven a,@0,A c,@0,C b,2026-01-04T09:54,B",
        steady_log("A", 140, 2),
        steady_log("B", 120, 2),
        steady_log("C", 125, 2),
      ],
      "--working-hours 'Sat-Thu 08:00-16:00'",
    )
      == """
        Next, as of Sun 2026-01-04 10:00
          Thu 2026-01-08 08:00  pull a from oven A  M at 140 °C  aim for 96.0 h, first look
          Sat 2026-01-17 08:00  pull c from oven C  M at 125 °C  aim for 287 h, first look (due Fri 2026-01-16 07:28)
          Wed 2026-01-21 16:00  pull b from oven B  M at 120 °C  aim for 422 h, first look (due Thu 2026-01-22 00:00)

        """
        + three_ovens_below
  })
}

test "a set's pulls wait together if one of them has to" with scenarios {
  with_lab(() => {
    expect add_at(
      24,
      [
        sized_material("3"),
        "strip,material,aging_c"
          + rows("abc", "M,140")
          + rows("def", "M,120")
          + rows("ghi", "M,110"),
        "strip,time,oven a,2026-01-04T15:50,A b,2026-01-04T16:00,A c,2026-01-04T16:10,A",
        "strip,time,oven d,2026-01-04T09:49,B e,2026-01-04T09:54,B f,2026-01-04T09:59,B",
        "strip,time,oven" + rows("ghi", "@23,C"),
        steady_log("A", 140, 24),
        steady_log("B", 120, 24),
        steady_log("C", 110, 24),
      ],
      office,
    ) == """
      Next, as of Mon 2026-01-05 08:00
        Thu 2026-01-08 15:50  pull a from oven A  M at 140 °C  aim for 96.0 h, first look
        Thu 2026-01-08 16:00  pull b from oven A  M at 140 °C  aim for 96.0 h, first look
        Thu 2026-01-08 16:00  pull c from oven A  M at 140 °C  aim for 96.0 h, first look (due Thu 2026-01-08 16:10)
        Thu 2026-01-22 08:00  pull d from oven B  M at 120 °C  aim for 422 h, first look (due Wed 2026-01-21 23:55)
        Thu 2026-01-22 08:00  pull e from oven B  M at 120 °C  aim for 422 h, first look (due Thu 2026-01-22 00:00)
        Thu 2026-01-22 08:00  pull f from oven B  M at 120 °C  aim for 422 h, first look (due Thu 2026-01-22 00:05)
        Thu 2026-02-12 16:00  pull g from oven C  M at 110 °C  aim for 938 h, first look (due Fri 2026-02-13 08:57)
        Thu 2026-02-12 16:00  pull h from oven C  M at 110 °C  aim for 938 h, first look (due Fri 2026-02-13 08:57)
        Thu 2026-02-12 16:00  pull i from oven C  M at 110 °C  aim for 938 h, first look (due Fri 2026-02-13 08:57)

      M (fails at 50% of 40, in sets of 3)
        140 °C: unmeasured, no results yet
        120 °C: unmeasured, no results yet
        110 °C: unmeasured, no results yet
        Provisional lifetime at 60 °C: no estimate yet

      """
  })
}

test "wrong working hours are a wrong command, and nothing is saved" with scenarios {
  with_lab(() => {
    command = each("add materials.csv", "withdraw materials.csv", "report", "strips")
    run = ovens("--working-hours 'Sun-Thu 16:00-08:00' {command}")
    expect run.exit_code == 2 and run.stdout == "" and run.stderr.contains("--working-hours")
    expect read_file("study") is none
  })
}

test "working hours change neither what's saved nor the list of strips" with scenarios {
  with_loaded_ovens(() => {
    saved = read_file("study")
    expect ovens("{office} strips") == ovens("strips")

    // These moves were all made at midnight.
    expect ovens("--working-hours 'Tue-Tue 08:00-16:00' withdraw moves.csv").stdout
      .contains("  Tue 2026-01-13 08:00  load P1 from the shelf")
    expect ovens("{office} add moves.csv").exit_code == 0
    expect read_file("study") == saved
  })
}
