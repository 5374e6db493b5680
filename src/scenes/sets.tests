// Materials whose strips are pulled and judged in sets.
import server/scenarios
import ../main { with_lab }
import ./studies { add_at, rows, sized_material, steady_log, tested_in }

test "sets take the place of strips in brackets, disagreements, lifetimes and doubts"
    with scenarios {
  with_lab(() => {
    sheets = [sized_material("2")]
      + tested_in("A", 140, [("a", 62, 25), ("b", 62, 23), ("c", 72, 21), ("d", 72, 17)])
      + tested_in("A", 140, [("e", 92, 23), ("f", 92, 19), ("g", 104, 15), ("h", 104, 17)])
      + tested_in("B", 130, [("p", 160, 26), ("q", 160, 22), ("r", 190, 19), ("s", 190, 17)])
      + tested_in("C", 120, [("x", 120, 21), ("y", 120, 15)])
      + [steady_log("A", 140, 10), steady_log("A", 140, 104, first: 22)]
      + [steady_log("B", 130, 190), steady_log("C", 120, 120)]
    expect add_at(260, sheets) == """
      As of Thu 2026-01-15 04:00, there are no strips to pull.

      M (fails at 50% of 40, in sets of 2)
        140 °C: measured, between 50.0 h (mean of 2, 60.0%) and 92.0 h (mean of 2, 40.0%); about 70.2 h
          Set at 50.0 h: 60.0% (a 62.5%, b 57.5%)
          Set at 60.0 h: 47.5% (c 52.5%, d 42.5%)
          Set at 80.0 h: 52.5% (e 57.5%, f 47.5%)
          Set at 92.0 h: 40.0% (g 37.5%, h 42.5%)
          A set passed after as much aging as another failed with.
          Nothing to pull: no more strips are needed.
        130 °C: measured, between 160 h (mean of 2, 60.0%) and 190 h (mean of 2, 45.0%); about 180 h
          Set at 160 h: 60.0% (p 65.0%, q 55.0%)
          Set at 190 h: 45.0% (r 47.5%, s 42.5%)
          Nothing to pull: no more strips are needed.
        120 °C: unmeasured, already failed at 120 h (mean of 2, 45.0%); about 109 h
          Set at 120 h: 45.0% (x 52.5%, y 37.5%)
          Nothing to pull: too few strips will serve, so add 2 more.
        Provisional lifetime at 60 °C: 72.8 years
          Fitted to 2 measured failure times, at 130 kJ/mol. Their brackets allow 2.2 years to 2,339 years.
          That may be too long, since a set at 120 °C failed sooner than it implies.
          If the ovens stayed hot through the gaps in their logs: 18.5 years.

      Check
        Gaps in the logs earned nothing for 12.0 h: a, b, c, d, e, f and 2 more

      """
  })
}

test "a set with too few results is listed, but not judged" with scenarios {
  with_lab(() => {
    sheets = [sized_material("4"), steady_log("A", 140, 200)]
      + tested_in("A", 140, [("d", 200, 12), ("c", 101, 21), ("a", 99, 23)])
    expect add_at(260, sheets).contains("""
        140 °C: unmeasured, no set counts yet
          Set at 100 h: too few to count (c 52.5%, a 57.5%)
          Set at 200 h: too few to count (d 30.0%)

      """)
  })
}

fn load_first_set() -> Text {
  add_at(24, [
    sized_material("3"),
    "strip,material,aging_c,final_test r,M,140,2026-03-01" + rows("abcd", "M,140,"),
    "strip,time,oven" + rows("rab", "@0,A") + " c,@4,A",
    steady_log("A", 140, 24),
  ])
}

test "each strip of a set is pulled when it reaches the aim" with scenarios {
  with_lab(() => {
    expect load_first_set() == """
      Next, as of Mon 2026-01-05 08:00
        Thu 2026-01-08 08:00  pull a from oven A  M at 140 °C  aim for 96.0 h, first look
        Thu 2026-01-08 08:00  pull b from oven A  M at 140 °C  aim for 96.0 h, first look
        Thu 2026-01-08 12:00  pull c from oven A  M at 140 °C  aim for 96.0 h, first look
        Sun 2026-03-01 00:00  pull r from oven A  M at 140 °C  final test

      M (fails at 50% of 40, in sets of 3)
        140 °C: unmeasured, no results yet
        Provisional lifetime at 60 °C: no estimate yet

      """
  })
}

test "a set narrows a bracket, and the same results are read singly without a size" with scenarios {
  with_lab(() => {
    expect add_at(200, [
      sized_material("3"),
      "strip,material,aging_c" + rows("abcdefghijk", "M,140"),
      "strip,time,oven" + rows("abcdefgh", "@0,A") + " i,@150,A",
      "strip,time,oven a,@100,out b,@101,out c,@105,out d,@106,out" + rows("efg", "@200,out"),
      "strip,time,strength a,@200,30 b,@200,19 c,@200,29 d,@200,12 e,@200,22 f,@200,21 g,@200,17",
      steady_log("A", 140, 200),
    ]) == """
      Next, as of Mon 2026-01-12 16:00
        now                   load j from the shelf  M at 140 °C  aim for 151 h, to narrow the bracket
        now                   load k from the shelf  M at 140 °C  aim for 151 h, to narrow the bracket
        Fri 2026-01-16 21:00  pull i from oven A     M at 140 °C  aim for 151 h, to narrow the bracket

      M (fails at 50% of 40, in sets of 3)
        140 °C: measured, between 102 h (mean of 3, 65.0%) and 200 h (mean of 3, 50.0%); about 200 h
          Set at 102 h: 65.0% (a 75.0%, b 47.5%, c 72.5%)
          Set at 106 h: too few to count (d 30.0%)
          Set at 200 h: 50.0% (e 55.0%, f 52.5%, g 42.5%)
        Provisional lifetime at 60 °C: 24.8 years
          From the failure time at 140 °C, and an assumed 100 kJ/mol.

      """

    expect add_at(200, ["material,unaged_strength,service_c M,40,60"]) == """
      Next, as of Mon 2026-01-12 16:00
        Wed 2026-01-14 18:00  pull h from oven A  M at 140 °C  aim for 250 h, past the expected failure

      M (fails at 50% of 40)
        140 °C: unmeasured, intact at 100 h (a, 75.0%); about 216 h
          A strip passed after as much aging as another failed with.
        Provisional lifetime at 60 °C: roughly 26.8 years
          From the loss of strength at 140 °C, and an assumed 100 kJ/mol.

      """
  })
}

test "a set's aim follows its oldest strip, and the last set is called so" with scenarios {
  with_lab(() => {
    expect add_at(200, [
      sized_material("3"),
      "strip,material,aging_c"
        + rows("abcdefg", "M,140")
        + rows("hij", "M,135")
        + rows("klm", "M,130"),
      "strip,time,oven" + rows("abcdefg", "@0,A") + rows("abc", "@96,out"),
      "strip,time,oven h,@0,B i,@10,B j,@0,B j,@192,out",
      "strip,time,oven" + rows("klm", "@0,C") + " k,@190,out l,@192,out m,@192,out",
      "strip,time,strength a,@200,38 b,@200,36 c,@200,37",
      steady_log("A", 140, 200),
      steady_log("B", 135, 200),
      steady_log("C", 130, 200),
    ]) == """
      Next, as of Mon 2026-01-12 16:00
        now                   pull h from oven B     M at 135 °C  aim for 200 h, first look
        now                   test j from the shelf  M at 135 °C  aim for 200 h, first look
        now                   test k from the shelf  M at 130 °C  aim for 192 h, first look
        now                   test l from the shelf  M at 130 °C  aim for 192 h, first look
        now                   test m from the shelf  M at 130 °C  aim for 192 h, first look
        Tue 2026-01-13 02:00  pull i from oven B     M at 135 °C  aim for 200 h, first look
        Tue 2026-01-20 08:00  pull d from oven A     M at 140 °C  aim for 384 h, with the last set
        Tue 2026-01-20 08:00  pull e from oven A     M at 140 °C  aim for 384 h, with the last set
        Tue 2026-01-20 08:00  pull f from oven A     M at 140 °C  aim for 384 h, with the last set

      M (fails at 50% of 40, in sets of 3)
        140 °C: unmeasured, intact at 96.0 h (mean of 3, 92.5%)
          Set at 96.0 h: 92.5% (a 95.0%, b 90.0%, c 92.5%)
        135 °C: unmeasured, no results yet
        130 °C: unmeasured, no results yet
        Provisional lifetime at 60 °C: more than 11.9 years
          From what's intact at 140 °C, and an assumed 100 kJ/mol.

      """
  })
}

test "a set is completed from the shelf, and counts though one strip is spoiled" with scenarios {
  with_lab(() => {
    _ = load_first_set()
    expect add_at(100, [
      "strip,time,oven a,@96,out b,@96,out c,@100,out",
      "strip,time,strength a,@100,32",
      steady_log("A", 140, 100),
    ]) == """
      Next, as of Thu 2026-01-08 12:00
        now                   test b from the shelf  M at 140 °C  aim for 96.0 h, to complete the set
        now                   test c from the shelf  M at 140 °C  aim for 96.0 h, to complete the set
        Sun 2026-03-01 00:00  pull r from oven A     M at 140 °C  final test

      M (fails at 50% of 40, in sets of 3)
        140 °C: unmeasured, no set counts yet
          Set at 96.0 h: too few to count (a 80.0%)
        Provisional lifetime at 60 °C: no estimate yet

      """

    results = "strip,time,strength b,@102,spoiled c,@102,30"
    expect add_at(102, [results, steady_log("A", 140, 102)]) == """
      Next, as of Thu 2026-01-08 14:00
        Sun 2026-03-01 00:00  pull r from oven A  M at 140 °C  final test

      M (fails at 50% of 40, in sets of 3)
        140 °C: unmeasured, intact at 96.0 h (mean of 2, 77.5%); about 213 h
          Set at 96.0 h: 77.5% (a 80.0%, c 75.0%)
          Nothing to pull: too few strips will serve, so add 2 more.
        Provisional lifetime at 60 °C: roughly 26.4 years
          From the loss of strength at 140 °C, and an assumed 100 kJ/mol.

      """
  })
}

// README.md gives this as a limit.
test "strips that narrow a bracket may merge with its failed set, and leave it unmeasured"
    with scenarios {
  with_lab(() => {
    expect add_at(132, [
      sized_material("3"),
      "strip,material,aging_c" + rows("abcdefghi", "M,140"),
      "strip,time,oven" + rows("abcdefghi", "@0,A"),
      "strip,time,oven"
        + rows("abc", "@100,out")
        + rows("def", "@130,out")
        + rows("ghi", "@124,out"),
      "strip,time,strength a,@132,23 b,@132,24 c,@132,25 d,@132,18 e,@132,19 f,@132,20",
      steady_log("A", 140, 132),
    ]) == """
      Next, as of Fri 2026-01-09 20:00
        now  test g from the shelf  M at 140 °C  aim for 124 h, to narrow the bracket
        now  test h from the shelf  M at 140 °C  aim for 124 h, to narrow the bracket
        now  test i from the shelf  M at 140 °C  aim for 124 h, to narrow the bracket

      M (fails at 50% of 40, in sets of 3)
        140 °C: measured, between 100 h (mean of 3, 60.0%) and 130 h (mean of 3, 47.5%); about 124 h
          Set at 100 h: 60.0% (a 57.5%, b 60.0%, c 62.5%)
          Set at 130 h: 47.5% (d 45.0%, e 47.5%, f 50.0%)
        Provisional lifetime at 60 °C: 15.4 years
          From the failure time at 140 °C, and an assumed 100 kJ/mol.

      """

    expect add_at(132, ["strip,time,strength g,@132,22 h,@132,23 i,@132,24"]) == """
      As of Fri 2026-01-09 20:00, there are no strips to pull.

      M (fails at 50% of 40, in sets of 3)
        140 °C: unmeasured, intact at 127 h (mean of 6, 52.5%); about 134 h
          Set at 100 h: 60.0% (a 57.5%, b 60.0%, c 62.5%)
          Set at 127 h: 52.5% (d 45.0%, e 47.5%, f 50.0%, g 55.0%, h 57.5%, i 60.0%)
          Nothing to pull: too few strips will serve, so add 3 more.
        Provisional lifetime at 60 °C: roughly 16.6 years
          From the loss of strength at 140 °C, and an assumed 100 kJ/mol.

      """
  })
}
