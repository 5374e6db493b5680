// Moves that are added or withdrawn after their strip's result.
import server/scenarios { read_file }
import ../main { add, ovens, refusal, with_lab, with_loaded_ovens, withdraw }
import ./studies { add_nearly_finished_series, run_at }

test "a result's exposure can't be cut short by a second removal, or lose its loading"
    with scenarios {
  with_loaded_ovens(() => {
    _ = add("strip,time,strength\nP1,2026-01-02 09:00,28\n")
    expect refusal("strip,time,oven\nP1,2026-01-01 10:00,out\n")
      == "the strip already has a later removal, with no loading between the two, on line 2"

    before = read_file("study")
    expect withdraw("strip,time,oven\nP1,2026-01-01 00:00,A\n").stderr
      .contains("the strip's removal has to be withdrawn before its loading, on line 2")
    expect read_file("study") == before
  })
}

test "time on the shelf can be entered late, and withdrawn, as a pair of rows" with scenarios {
  with_loaded_ovens(() => {
    _ = add("strip,time,strength\nP1,2026-01-02 09:00,28\n")
    before = read_file("study")
    (removal, loading) = ("P1,2026-01-01 10:00,out\n", "P1,2026-01-01 14:00,A\n")
    pair = "strip,time,oven\n" + each(removal + loading, loading + removal)
    expect add(pair).exit_code == 0
    expect ovens("strips").stdout.contains("P1     PP        120 °C    20.0 h")
    expect withdraw(pair).exit_code == 0
    expect read_file("study") == before
  })
}

test "a tested strip's second stay can be entered late, and withdrawn" with scenarios {
  with_lab(() => {
    report = add_nearly_finished_series()
    before = read_file("study")
    loading = "strip,time,oven b,@144,A"

    // It was tested at 08:00 on the 15th.
    expect run_at(280, "add", [loading + each("", " b,2026-01-15T08:01,out")]).stderr
      .contains("last move must be a removal, no later than its test")
    expect read_file("study") == before

    stay = loading + " b,@240,out"
    expect run_at(280, "add", [stay]).stdout == """
      Added 2 rows, and already had 0.

      Next, as of Fri 2026-01-16 00:00
        now  load c from the shelf  M at 140 °C  aim for 163 h, to narrow the bracket

      M (fails at 50% of 40)
        140 °C: measured, between 100 h (a, 60.0%) and 226 h (b, 45.0%); about 184 h
        Provisional lifetime at 60 °C: 22.8 years
          From the failure time at 140 °C, and an assumed 100 kJ/mol.

      """

    expect run_at(280, "withdraw", [stay]).stdout == "Withdrew 2 rows.\n\n{report}"
    expect read_file("study") == before
  })
}

test "a refused move is named by its own line, among other strips' moves" with scenarios {
  with_loaded_ovens(() => {
    _ = add("strip,time,strength\nP1,2026-01-04 00:00,28\n")
    others = "strip,time,oven\nP2,2026-01-02 00:00,B\nP1,2026-01-03 00:00,A\n"
    expect refusal(others + "P1,2026-01-04 00:01,out\n")
      == "a strip's last move must be a removal, no later than its test, on line 4"

    _ = add(others + "P1,2026-01-04 00:00,out\n")
    expect withdraw(others + "P1,2026-01-04 00:00,out\nP1,2026-01-02 00:00,out\n").stderr
      .contains("the strip's result has to be withdrawn before its removal, on line 4")
    expect withdraw(others + "P1,2026-01-04 00:00,out\nP1,2026-01-04 00:00,Out\n").stdout
      .starts_with("Withdrew 3 rows.")
  })
}
