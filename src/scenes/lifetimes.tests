// The provisional lifetime, what it rests on, and the doubts about it.
import server/scenarios
import ../main { add, log_csv, with_lab, with_loaded_ovens }
import ./studies { add_at, add_marginal_pair, rows, sized_material, steady_log, tested_in }

test "the lifetime says what it rests on" with scenarios {
  with_loaded_ovens(() => {
    expect add(log_csv(11)).stdout.contains("Provisional lifetime at 60 °C: no estimate yet\n")
    expect add("strip,time,strength\nP1,2026-01-02 09:00,30\n").stdout.contains(
      "60 °C: more than 5,929 h\n    From what's intact at 120 °C, and an assumed 100 kJ/mol.\n"
    )

    _ = add("strip,time,oven\nP2,2026-01-04 00:00,out\n")
    expect add("strip,time,strength\nP2,2026-01-04 09:00,10\n").stdout.contains(
      "60 °C: 1.7 years\n    From the failure time at 120 °C, and an assumed 100 kJ/mol.\n"
    )
  })
}

test "the report says how much the results show, as they come in" with scenarios {
  with_lab(() => {
    _ = add_at(264, ["material,unaged_strength,service_c M,30,60", steady_log("A", 120, 264)])
    expect add_at(264, tested_in("A", 120, [("H1", 100, 18)])).ends_with("""
        120 °C: unmeasured, intact at 100 h (H1, 60.0%); about 125 h
          Nothing to pull: there are no strips left to spend.
        Provisional lifetime at 60 °C: roughly 3.5 years
          From the loss of strength at 120 °C, and an assumed 100 kJ/mol.

      """)

    _ = add_at(264, tested_in("A", 120, [("H2", 150, 12)]))
    expect add_at(264, tested_in("A", 110, [("C1", 100, 12)])).ends_with(
      "That may be too long, since a strip at 110 °C failed sooner than it implies.\n\nCheck\n  Overheated, to 120.0 °C: C1\n"
    )
    expect add_at(264, tested_in("A", 110, [("C2", 75, 18)])).contains(
      "Fitted to 2 measured failure times, at 55 kJ/mol. Their brackets allow 310 h to 2.8 years.\n"
    )
  })
}

test "an early failure in the hottest oven doesn't say which way the lifetime is wrong"
    with scenarios {
  with_lab(() => {
    sheets = [sized_material("1")]
      + tested_in("A", 140, [("a1", 2, 5)])
      + tested_in("B", 125, [("b1", 54, 22), ("b2", 66, 18)])
      + tested_in("C", 110, [("c1", 180, 22), ("c2", 220, 18)])
      + [steady_log("A", 140, 2), steady_log("B", 125, 66), steady_log("C", 110, 220)]
    expect add_at(220, sheets) == """
      As of Tue 2026-01-13 12:00, there are no strips to pull.

      M (fails at 50% of 40)
        140 °C: unmeasured, already failed at 2.0 h (a1, 12.5%); about 1.1 h
          Nothing to pull: there are no strips left to spend.
        125 °C: measured, between 54.0 h (b1, 55.0%) and 66.0 h (b2, 45.0%); about 60.0 h
          Nothing to pull: no more strips are needed.
        110 °C: measured, between 180 h (c1, 55.0%) and 220 h (c2, 45.0%); about 200 h
          Nothing to pull: no more strips are needed.
        Provisional lifetime at 60 °C: 2.8 years
          Fitted to 2 measured failure times, at 102 kJ/mol. Their brackets allow 1.1 years to 6.8 years.
          That's in doubt, since a strip at 140 °C failed sooner than it implies.

      """
  })
}

test "failures that fit no straight line keep their lifetime, with a warning" with scenarios {
  with_lab(() => {
    sheets = [sized_material("1")]
      + tested_in("A", 140, [("a1", 9, 22), ("a2", 11, 18)])
      + tested_in("B", 125, [("b1", 90, 22), ("b2", 110, 18)])
      + tested_in("C", 110, [("c1", 90, 22), ("c2", 110, 18)])
      + [steady_log("A", 140, 12), steady_log("B", 125, 110), steady_log("C", 110, 110)]
    expect add_at(110, sheets) == """
      As of Thu 2026-01-08 22:00, there are no strips to pull.

      M (fails at 50% of 40)
        140 °C: measured, between 9.0 h (a1, 55.0%) and 11.0 h (a2, 45.0%); about 10.0 h
          Nothing to pull: no more strips are needed.
        125 °C: measured, between 90.0 h (b1, 55.0%) and 110 h (b2, 45.0%); about 100 h
          Nothing to pull: no more strips are needed.
        110 °C: measured, between 90.0 h (c1, 55.0%) and 110 h (c2, 45.0%); about 100 h
          Nothing to pull: no more strips are needed.
        Provisional lifetime at 60 °C: 1.8 years
          Fitted to 3 measured failure times, at 100 kJ/mol. Their brackets allow 1.1 years to 3.1 years.
          That's in doubt, since the measured failures fit no straight line.

      """
  })
}

test "a marginal pass beside an early failure leaves the lifetime in doubt" with scenarios {
  with_lab(() => {
    expect add_marginal_pair("cdefg").ends_with("""
        Provisional lifetime at 60 °C: 27.3 years
          From the failure time at 140 °C, and an assumed 100 kJ/mol.
          That may be too long, since a strip at 110 °C failed sooner than it implies.

      """)
  })
}

test "a set that passes after one has failed early leaves the lifetime in doubt" with scenarios {
  with_lab(() => {
    expect add_at(250, [
      sized_material("3"),
      "strip,material,aging_c" + rows("abcdef", "M,140") + rows("ghijkl", "M,110"),
      "strip,time,oven" + rows("abcdef", "@0,A") + rows("ghijkl", "@0,B"),
      "strip,time,oven"
        + rows("abcghi", "@200,out")
        + rows("def", "@240,out")
        + rows("jkl", "@250,out"),
      "strip,time,strength a,@250,21 b,@250,22 c,@250,23 d,@250,17 e,@250,18 f,@250,19",
      "strip,time,strength g,@250,17 h,@250,18 i,@250,19 j,@250,19.4 k,@250,20.4 l,@250,21.4",
      steady_log("A", 140, 250),
      steady_log("B", 110, 250),
    ]) == """
      As of Wed 2026-01-14 18:00, there are no strips to pull.

      M (fails at 50% of 40, in sets of 3)
        140 °C: measured, between 200 h (mean of 3, 55.0%) and 240 h (mean of 3, 45.0%); about 220 h
          Set at 200 h: 55.0% (a 52.5%, b 55.0%, c 57.5%)
          Set at 240 h: 45.0% (d 42.5%, e 45.0%, f 47.5%)
          Nothing to pull: no more strips are needed.
        110 °C: unmeasured, the results disagree
          Set at 200 h: 45.0% (g 42.5%, h 45.0%, i 47.5%)
          Set at 250 h: 51.0% (j 48.5%, k 51.0%, l 53.5%)
          A set passed after as much aging as another failed with.
          Nothing to pull: too few strips will serve, so add 3 more.
        Provisional lifetime at 60 °C: 27.3 years
          From the failure time at 140 °C, and an assumed 100 kJ/mol.
          That may be too long, since a set at 110 °C failed sooner than it implies.

      """
  })
}

test "a gap in a log earns nothing, but the report gives the other reading too" with scenarios {
  with_lab(() => {
    sheets = [sized_material("1")]
      + tested_in("A", 140, [("a1", 180, 22), ("a2", 220, 18)])
      + tested_in("B", 125, [("b1", 540, 22), ("b2", 660, 18)])
      + [steady_log("A", 140, 24), steady_log("A", 140, 220, first: 96), steady_log("B", 125, 660)]
    expect add_at(660, sheets) == """
      As of Sat 2026-01-31 20:00, there are no strips to pull.

      M (fails at 50% of 40)
        140 °C: measured, between 108 h (a1, 55.0%) and 148 h (a2, 45.0%); about 128 h
          Nothing to pull: there are no strips left to spend.
        125 °C: measured, between 540 h (b1, 55.0%) and 660 h (b2, 45.0%); about 600 h
          Nothing to pull: no more strips are needed.
        Provisional lifetime at 60 °C: 276 years
          Fitted to 2 measured failure times, at 141 kJ/mol. Their brackets allow 64.6 years to 1,263 years.
          If the ovens stayed hot through the gaps in their logs: 25.1 years.

      Check
        Gaps in the logs earned nothing for 72.0 h: a1, a2

      """
  })
}
