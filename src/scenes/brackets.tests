// What the report says of one temperature's results, when strips are judged singly.
import server/scenarios
import ../main { add, log_csv, with_lab, with_loaded_ovens }
import ./studies { add_at, rows, sized_material, steady_log, tested_in }

test "a failure time is measured once there's a result on each side" with scenarios {
  with_loaded_ovens(() => {
    _ = add(log_csv(11))
    expect add("strip,time,strength\nP1,2026-01-02 09:00,24\n").stdout
      .contains("  120 °C: unmeasured, intact at 24.0 h (P1, 80.0%); about 60.0 h\n")

    _ = add("strip,time,oven\nP2,2026-01-04 00:00,out\n")
    expect add("strip,time,strength\nP2,2026-01-04 09:00,12\n").stdout.contains(
      "  120 °C: measured, between 24.0 h (P1, 80.0%) and 72.0 h (P2, 40.0%); about 60.0 h\n"
    )
  })
}

test "a minute is enough for a bracket, and its two ends never read the same" with scenarios {
  with_loaded_ovens(() => {
    _ = add(log_csv(11))
    _ = add("strip,time,oven\nP2,2026-01-02 00:01,out\n")
    results = "strip,time,strength\nP1,2026-01-02 09:00,24\nP2,2026-01-02 09:00,12\n"
    expect add(results).stdout
      .contains("measured, between 24.00 h (P1, 80.0%) and 24.02 h (P2, 40.0%); about 24.01 h\n")
  })
}

test "a minute in the oven is enough for a result, and doesn't read as none" with scenarios {
  with_loaded_ovens(() => {
    _ = add(log_csv(11))
    _ = add("strip,time,oven\nP2,2026-01-01 00:01,out\n")
    expect add("strip,time,strength\nP2,2026-01-02 09:00,30\n").stdout
      .contains("unmeasured, intact at 0.02 h (P2, 100.0%)\n")
  })
}

test "results that disagree aren't called measured" with scenarios {
  with_lab(() => {
    _ = add_at(264, ["material,unaged_strength,service_c M,30,60", steady_log("A", 120, 264)])
    _ = add_at(264, tested_in("A", 120, [("H1", 100, 12)]))
    expect add_at(264, tested_in("A", 120, [("H2", 150, 30)])).contains("""
        120 °C: unmeasured, the results disagree
          A strip passed after as much aging as another failed with.

      """)
  })
}

test "strips that tie are shown and estimated from by their mean, however they're listed"
    with scenarios {
  with_lab(() => {
    expect add_at(200, [
      sized_material("1"),
      "strip,material,aging_c" + rows(each("abcdef", "cbafed", "fbdcea"), "M,140"),
      "strip,time,oven"
        + rows("abcdef", "@0,A")
        + rows("abc", "@100,out")
        + rows("def", "@200,out"),
      "strip,time,strength a,@200,21 b,@200,26 c,@200,31 d,@200,11 e,@200,15 f,@200,19",
      steady_log("A", 140, 200),
    ]) == """
      As of Mon 2026-01-12 16:00, there are no strips to pull.

      M (fails at 50% of 40)
        140 °C: measured, between 100 h (mean of 3, 65.0%) and 200 h (mean of 3, 37.5%); about 155 h
          Nothing to pull: there are no strips left to spend.
        Provisional lifetime at 60 °C: 19.2 years
          From the failure time at 140 °C, and an assumed 100 kJ/mol.

      """
  })
}

test "a strip is aged and judged by its own material's values, and among its own kind"
    with scenarios {
  with_loaded_ovens(() => {
    _ = add("material,unaged_strength,service_c,activation_kj\nPE,60,60,50\n")
    _ = add("strip,material,aging_c\nE1,PE,110\nE2,PE,120\n")
    _ = add(log_csv(11))
    for strip in ["E1", "E2"] {
      _ = add("strip,time,oven\n{strip},2026-01-01 00:00,A\n{strip},2026-01-03 00:00,out\n")
      _ = add("strip,time,strength\n{strip},2026-01-03 09:00,24\n")
    }

    report = add("strip,time,strength\nP1,2026-01-02 09:00,24\n").stdout
    expect report.contains("of 30)\n  120 °C: unmeasured, intact at 24.0 h (P1, 80.0%)")
    expect report.contains("of 60)\n  120 °C: unmeasured, already failed at 48.0 h (E2, 40.0%)")
    expect report.contains("110 °C: unmeasured, already failed at 71.6 h (E1, 40.0%)")
  })
}
