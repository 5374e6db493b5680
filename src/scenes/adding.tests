// Which rows are added to a study, and which are refused.
import server/scenarios { CommandResult, read_file, write_file }
import ../main { add, materials_csv, ovens, refusal, with_lab, with_loaded_ovens, withdraw }
import ./studies { sized_material }

test "a material is saved, and a later row revises it" with scenarios {
  with_lab(() => {
    expect add(materials_csv).stdout.starts_with("Added 1 row, and already had 0.\n")
    expect add(materials_csv).stdout.starts_with("Added 0 rows, and already had 1.\n")
    expect ovens("report").stdout.contains("PP (fails at 50% of 30)\n")

    _ = add("material,unaged_strength,service_c,fails_at_percent\nPP,31.5,60,70\n")
    expect ovens("report").stdout.contains("PP (fails at 70% of 31.5)\n")
  })
}

test "a run can't give one material two sets of values" with scenarios {
  with_loaded_ovens(() => {
    expect refusal(materials_csv + "PP,31.5,60\n")
      == "this run has another row for the material, with other values, on line 3"
    expect add(materials_csv + "PP,30.0,60\n").stdout
      .starts_with("Added 0 rows, and already had 2.")
  })
}

test "a set size is replaced and withdrawn like a material's other values" with scenarios {
  with_lab(() => {
    expect add(sized_material("10")).stdout.contains("M (fails at 50% of 40, in sets of 10)\n")
    expect add(sized_material("")).stdout.contains("M (fails at 50% of 40)\n")
    expect add(sized_material("1")).stdout.starts_with("Added 0 rows")

    _ = add(sized_material("3"))
    expect ovens("report").stdout.contains("M (fails at 50% of 40, in sets of 3)\n")
    expect withdraw(sized_material("2")).exit_code == 1
    expect withdraw(sized_material("3")).stdout.starts_with("Withdrew 1 row.")
  })
}

test "a set size is a whole number from 1 to 10" with scenarios {
  with_lab(() => {
    for size in ["0", "11", "-1", "2.5", "three"] {
      expect refusal(sized_material(size)).starts_with("set_size: ")
    }
  })
}

test "strips are loaded, transferred and removed" with scenarios {
  with_loaded_ovens(() => {
    _ = add("strip,time,oven\nP2,2026-01-03 08:00,B\n")
    _ = add("oven,time,celsius\nA,2026-01-01 23:00,120\nA,2026-01-02 01:00,120\n")
    expect ovens("strips").stdout == """
      strip  material   aging  in ovens  unlogged  exposure  state
      P1     PP        120 °C    24.0 h    23.0 h     1.0 h  on the shelf
      P2     PP        120 °C     264 h     262 h     2.0 h  in oven B
      R1     PP        120 °C     264 h     262 h     2.0 h  in oven A, reserved for 2026-01-10

      """
  })
}

test "a strip or a move that contradicts the study is refused" with scenarios {
  with_loaded_ovens(() => {
    expect refusal("strip,material,aging_c\nP3,PP,120\nP4,PE,120\n")
      == "the study has no such material, on line 3"
    expect refusal("strip,material,aging_c\nR1,PP,120\n")
      == "the study already has this strip, with other values, on line 2"
    expect refusal("strip,time,oven\nP9,2026-01-03 08:00,B\n")
      == "the study has no such strip, on line 2"
    expect refusal("strip,time,oven\nP2,2026-01-12 00:01,OUT\n")
      == "that time hasn't come yet, on line 2"
  })
}

test "a strip's result is kept, and a second one is refused" with scenarios {
  with_loaded_ovens(() => {
    expect refusal("strip,time,strength\nP1,2026-01-02 09:00,28\nP1,2026-01-02 10:00,27\n")
      == "the strip already has another result, and can only be tested once, on line 3"

    _ = add("strip,time,strength\nP1,2026-01-02 09:00,28.25\n")
    expect ovens("strips").stdout.contains("tested on 2026-01-02: 28.25\n")
    expect refusal("strip,time,strength\nP1,2026-01-03 09:00,spoiled\n").contains("tested once")
  })
}

test "a reserved strip's result is refused until the final test" with scenarios {
  with_loaded_ovens(() => {
    _ = add("strip,time,oven\nR1,2026-01-09 08:00,out\n")
    expect refusal("strip,time,strength\nR1,2026-01-09 23:59,20\n")
      == "the strip is reserved for the final test, and that day hadn't come, on line 2"
    expect refusal("strip,time,strength\nR1,2026-01-13 00:00,20\n").contains("hasn't come yet")
    expect add("strip,time,strength\nR1,2026-01-10 00:00,20\n").exit_code == 0
  })
}

test "a reserved strip can't be first loaded after its final test, as with a mistyped year"
    with scenarios {
  with_lab(() => {
    write_file("strips.csv", "strip,material,aging_c,final_test\nr,PP,140,2025-06-01\n")
    write_file("moves.csv", "strip,time,oven\nr,2026-01-04 08:00,A\n")
    expect ovens("add materials.csv strips.csv moves.csv") == CommandResult {
      exit_code: 1,
      stderr: "ovens: moves.csv: the strip's first loading can't be on a later day than its "
        + "final test, on line 2. Nothing was saved.\n",
    }

    expect read_file("study") is none
  })
}

test "a reserved strip can be first loaded on its final test's day, and moved on later ones"
    with scenarios {
  with_loaded_ovens(() => {
    _ = add("strip,material,aging_c,final_test\nr,PP,140,2026-01-04\n")
    expect refusal("strip,time,oven\nr,2026-01-04T21:00:00Z,A\n").contains("final test")
    expect add("strip,time,oven\nr,2026-01-05 00:30,B\nr,2026-01-04 23:59,A\n").stdout
      .contains("  now                   pull r from oven B   PP at 140 °C  final test\n")
    expect add("strip,time,oven\nr,2026-01-06 00:00,out\nr,2026-01-07 00:00,A\n").exit_code == 0
  })
}

test "oven logs may overlap, but not disagree" with scenarios {
  with_loaded_ovens(() => {
    first = "oven,time,celsius\nA,2026-01-01 00:00,120.1\nB,2026-01-01 00:00,90\n"
    _ = add(first)
    expect add(first + "A,2026-01-01 00:00:30,119.875\n").stdout
      .starts_with("Added 1 row, and already had 2.")
    expect refusal(first + "B,2026-01-01 00:00,91\n")
      == "the oven already has another temperature at that time, on line 4"
    expect refusal(first + "B,2027-01-01 00:00,91\n") == "that time hasn't come yet, on line 4"
    expect refusal(first + "out,2026-01-01 00:00,91\n").contains("marks a removal")
    for glitch in ["-999", "9999", "NaN", ""] {
      expect refusal(first + "B,2026-01-02 00:00,{glitch}\n").starts_with("celsius: ")
    }
  })
}
