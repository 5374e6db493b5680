// Which single strips are to be pulled next, and when a series is finished.
import server/scenarios { run_command }
import ../main { add, log_csv, with_lab, with_loaded_ovens }
import ./studies {
  add_at, add_marginal_pair, add_nearly_finished_series, office, rows, sized_material, steady_log,
  tested_in,
}

test "the report leads with the strips to pull" with scenarios {
  with_loaded_ovens(() => {
    _ = add(log_csv(2))
    _ = add("strip,time,strength\nP1,2026-01-02 09:00,29\n")
    _ = add("strip,material,aging_c\nC1,PP,110\n")
    expect run_command("study --now 2026-01-03T00:00 report").stdout == """
      Next, as of Sat 2026-01-03 00:00
        now                   load C1 from the shelf  PP at 110 °C  aim for 213 h, first look
        Mon 2026-01-05 00:00  pull P2 from oven A     PP at 120 °C  aim for 96.0 h, with the last strip
        Sat 2026-01-10 00:00  pull R1 from oven A     PP at 120 °C  final test

      PP (fails at 50% of 30)
        120 °C: unmeasured, intact at 24.0 h (P1, 96.7%)
        110 °C: unmeasured, no results yet
        Provisional lifetime at 60 °C: more than 5,929 h
          From what's intact at 120 °C, and an assumed 100 kJ/mol.

      """
  })
}

test "a pull that's due later today isn't due now" with scenarios {
  with_loaded_ovens(() => {
    _ = add("strip,time,oven\nP2,2026-01-02 00:00,out\nP2,2026-01-02 09:00,A\n")
    expect run_command("study --now 2026-01-05T08:59 report").stdout
      .contains("Mon 2026-01-05 09:00  pull P2")
    expect run_command("study --now 2026-01-05T09:00 report").stdout
      .contains("now                   pull P2")
  })
}

test "after a pass and a failure at one pull, the next is aimed by the pass" with scenarios {
  with_lab(() => {
    expect add_marginal_pair(each("cdefg", "dcefg")).starts_with("""
      Next, as of Wed 2026-01-14 08:00
        Wed 2026-01-14 18:00  pull e from oven B  M at 110 °C  aim for 250 h, past the expected failure

      M (fails at 50% of 40)
        140 °C: measured, between 200 h (a, 55.0%) and 240 h (b, 45.0%); about 220 h
          Nothing to pull: no more strips are needed.
        110 °C: unmeasured, the results disagree
          A strip passed after as much aging as another failed with.
        Provisional lifetime
      """)
  })
}

test "a bracket of exactly 25% is finished" with scenarios {
  with_lab(() => {
    // The pass had 7,204 minutes, and the failure 9,005.
    expect add_at(
      152,
      [
        sized_material("1"),
        "strip,material,aging_c,final_test r,M,140,2026-01-16" + rows("abc", "M,140,"),
        "strip,time,oven a,2026-01-09T08:04,out b,2026-01-10T14:05,out" + rows("abr", "@0,A"),
        "strip,time,strength a,@152,25 b,@152,15",
        steady_log("A", 140, 152),
      ],
      office,
    ) == """
      Next, as of Sat 2026-01-10 16:00
        Sun 2026-01-18 08:00  pull r from oven A  M at 140 °C  final test (due Fri 2026-01-16 00:00)

      M (fails at 50% of 40)
        140 °C: measured, between 120 h (a, 62.5%) and 150 h (b, 37.5%); about 135 h
          Nothing to pull: no more strips are needed.
        Provisional lifetime at 60 °C: 16.7 years
          From the failure time at 140 °C, and an assumed 100 kJ/mol.

      """
  })
}

test "a strip that would finish the series isn't too old" with scenarios {
  with_lab(() => {
    expect add_nearly_finished_series() == """
      Next, as of Fri 2026-01-16 00:00
        now  test c from the shelf  M at 140 °C  aim for 115 h, to narrow the bracket

      M (fails at 50% of 40)
        140 °C: measured, between 100 h (a, 60.0%) and 130 h (b, 45.0%); about 120 h
        Provisional lifetime at 60 °C: 14.9 years
          From the failure time at 140 °C, and an assumed 100 kJ/mol.

      """
    expect add_at(280, ["strip,time,strength c,@280,{each(19, 21)}"])
      .contains("no more strips are needed")
  })
}

// A pass, a failure, a pass and a failure, after these hours.
fn disagreeing_study(hours: [Int; 4]) -> List<Text> {
  results = [("a1", hours[0], 35), ("a2", hours[1], 19), ("a3", hours[2], 21), ("a4", hours[3], 5)]
  [sized_material("1"), steady_log("A", 140, hours[3])] + tested_in("A", 140, results)
}

const spare = "strip,material,aging_c x,M,140"

test "where results disagree, a spare narrows the stretch before them, if that's the wider"
    with scenarios {
  with_lab(() => {
    expect add_at(150, [spare] + disagreeing_study([10, 40, 50, 150])) == """
      Next, as of Sat 2026-01-10 14:00
        now  load x from the shelf  M at 140 °C  aim for 25.0 h, to narrow the bracket

      M (fails at 50% of 40)
        140 °C: measured, between 10.0 h (a1, 87.5%) and 150 h (a4, 12.5%); about 47.2 h
          A strip passed after as much aging as another failed with.
        Provisional lifetime at 60 °C: 5.8 years
          From the failure time at 140 °C, and an assumed 100 kJ/mol.

      """
  })
}

test "where results disagree, a spare narrows the stretch after them, if that's the wider"
    with scenarios {
  with_lab(() => {
    expect add_at(140, [spare] + disagreeing_study([30, 40, 50, 140])) == """
      Next, as of Sat 2026-01-10 04:00
        now  load x from the shelf  M at 140 °C  aim for 95.0 h, to narrow the bracket

      M (fails at 50% of 40)
        140 °C: measured, between 30.0 h (a1, 87.5%) and 140 h (a4, 12.5%); about 47.5 h
          A strip passed after as much aging as another failed with.
        Provisional lifetime at 60 °C: 5.9 years
          From the failure time at 140 °C, and an assumed 100 kJ/mol.

      """
  })
}

test "where results disagree, a bracket is finished once both stretches are narrow" with scenarios {
  with_lab(() => {
    expect add_at(60, [spare] + disagreeing_study([34, 40, 50, 60])) == """
      As of Tue 2026-01-06 20:00, there are no strips to pull.

      M (fails at 50% of 40)
        140 °C: measured, between 34.0 h (a1, 87.5%) and 60.0 h (a4, 12.5%); about 45.1 h
          A strip passed after as much aging as another failed with.
          Nothing to pull: no more strips are needed.
        Provisional lifetime at 60 °C: 5.6 years
          From the failure time at 140 °C, and an assumed 100 kJ/mol.

      """
  })
}

test "while a stretch is still wide, the report says why no strip will serve" with scenarios {
  with_lab(() => {
    expect add_at(150, disagreeing_study([10, 40, 50, 150]))
      .contains("pull: there are no strips left to spend.\n")
    expect add_at(184, [spare, "strip,time,oven x,@0,A"])
      .contains("pull: the strips that are left have aged too much to help")
  })
}
