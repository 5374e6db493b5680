// What the lab is told to check, and how the report changes as it does so.
import server/scenarios { CommandResult, read_file }
import ../main { ovens, with_lab, with_loaded_ovens }
import ./studies { rows, run_at, sized_material, steady_log }

test "the report ends with what to check" with scenarios {
  with_loaded_ovens(() => {
    expect ovens("report").stdout.ends_with("""

      Check
        Oven A's log must reach the time that these left it, or their results won't count: P1
        Oven A has no log yet: P2, R1

      """)
  })
}

// Oven A's log has a gap, and ends 26 hours before c came out. Strip b was moved to an oven that's
// too hot, e was spoiled, and the reserved strip r was left on the shelf.
fn add_troubled_study() -> CommandResult {
  run_at(72, "add", [
    sized_material("1"),
    "strip,material,aging_c,final_test" + rows("abcdef", "M,140,") + " r,M,140,2026-03-01",
    "strip,time,oven" + rows("abcder", "@0,A"),
    "strip,time,oven b,@10,B e,@10,out r,@12,out a,@30,out b,@30,out c,@70,out",
    "strip,time,strength e,@11,spoiled a,@31,30 b,@31,22 c,@71,16",
    steady_log("A", 140, 20),
    steady_log("A", 140, 44, first: 26),
    steady_log("B", 148, 30, first: 10),
  ])
}

fn rest_of_the_log() -> Text { steady_log("A", 140, 72, first: 44) }

test "each warning names its strips, and nothing is pulled while a result waits for a log"
    with scenarios {
  with_lab(() => {
    expect add_troubled_study().stdout == """
      Added 56 rows, and already had 0.

      Next, as of Wed 2026-01-07 08:00
        Sun 2026-03-01 00:00  test r from the shelf  M at 140 °C  final test

      M (fails at 50% of 40)
        140 °C: unmeasured, intact at 44.8 h (b, 55.0%); about 49.7 h
          Nothing to pull: a result is waiting for an oven's log.
        Provisional lifetime at 60 °C: roughly 6.2 years
          From the loss of strength at 140 °C, and an assumed 100 kJ/mol.

      Check
        Gaps in the logs earned nothing for 6.0 h: a, c, d
        Overheated, to 148.0 °C: b
        Oven A's log must reach the time that these left it, or their results won't count: c
        Oven A's log ends at 2026-01-06 04:00, so add the rest before pulling: d
        These are reserved, but aren't aging in an oven: r

      """
  })
}

test "the list of strips shows the time that gaps and a late log leave unlogged" with scenarios {
  with_lab(() => {
    _ = add_troubled_study()
    expect run_at(72, "strips").stdout == """
      strip  material   aging  in ovens  unlogged  exposure  state
      a      M         140 °C    30.0 h     6.0 h    24.0 h  tested on 2026-01-05: 30
      b      M         140 °C    30.0 h     0.0 h    44.8 h  tested on 2026-01-05: 22
      c      M         140 °C    70.0 h    32.0 h    38.0 h  tested on 2026-01-07: 16
      d      M         140 °C    72.0 h    34.0 h    38.0 h  in oven A
      e      M         140 °C    10.0 h     0.0 h    10.0 h  tested on 2026-01-04: spoiled
      f      M         140 °C     0.0 h     0.0 h     0.0 h  on the shelf
      r      M         140 °C    12.0 h     0.0 h    12.0 h  on the shelf, reserved for 2026-03-01

      """
  })
}

test "a result for a spoiled or a reserved strip is refused, and keeps out the log beside it"
    with scenarios {
  with_lab(() => {
    _ = add_troubled_study()
    before = read_file("study")
    (result, reason) = each(("e,@72,25", "only be tested once"), ("r,@72,35", "is reserved"))
    run = run_at(72, "add", [rest_of_the_log(), "strip,time,strength {result}"])
    expect run.exit_code == 1 and run.stdout == "" and run.stderr.contains(reason)
    expect read_file("study") == before
  })
}

test "a result counts once its log has come, until it's withdrawn" with scenarios {
  with_lab(() => {
    _ = add_troubled_study()
    expect run_at(72, "add", [rest_of_the_log()]).stdout == """
      Added 14 rows, and already had 1.

      Next, as of Wed 2026-01-07 08:00
        now                   load f from the shelf  M at 140 °C  aim for 54.4 h, to narrow the bracket
        Sun 2026-03-01 00:00  test r from the shelf  M at 140 °C  final test

      M (fails at 50% of 40)
        140 °C: measured, between 44.8 h (b, 55.0%) and 64.0 h (c, 40.0%); about 51.2 h
        Provisional lifetime at 60 °C: 6.3 years
          From the failure time at 140 °C, and an assumed 100 kJ/mol.
          If the ovens stayed hot through the gaps in their logs: 6.6 years.

      Check
        Gaps in the logs earned nothing for 6.0 h: a, c, d
        Overheated, to 148.0 °C: b
        These are reserved, but aren't aging in an oven: r

      """

    expect run_at(72, "withdraw", ["strip,time,strength b,@31,22"]).stdout == """
      Withdrew 1 row.

      Next, as of Wed 2026-01-07 08:00
        now                   test b from the shelf  M at 140 °C  aim for 44.0 h, to narrow the bracket
        Sun 2026-03-01 00:00  test r from the shelf  M at 140 °C  final test

      M (fails at 50% of 40)
        140 °C: measured, between 24.0 h (a, 75.0%) and 64.0 h (c, 40.0%); about 52.6 h
        Provisional lifetime at 60 °C: 6.5 years
          From the failure time at 140 °C, and an assumed 100 kJ/mol.
          If the ovens stayed hot through the gaps in their logs: 7.3 years.

      Check
        Gaps in the logs earned nothing for 6.0 h: a, c, d
        Overheated, to 148.0 °C: b
        These are reserved, but aren't aging in an oven: r

      """
  })
}
