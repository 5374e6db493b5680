// Taking back rows that were added by mistake.
import server/scenarios { read_file }
import ../main { add, log_csv, materials_csv, ovens, with_loaded_ovens, withdraw }

test "a mistyped result is withdrawn, and the right one added" with scenarios {
  with_loaded_ovens(() => {
    mistyped = "strip,time,strength\nP1,2026-01-02 09:00,2.8\n"
    correct = "strip,time,strength\nP1,2026-01-02 09:00,28\n"
    _ = add(mistyped)
    expect withdraw(correct).stderr.contains("no row just like this one, on line 2")
    expect withdraw("strip,time,oven\nP1,2026-01-02 00:00,out\n").stderr
      .contains("result has to be")
    expect withdraw(mistyped).stdout.starts_with("Withdrew 1 row.\n")
    expect add(correct).exit_code == 0
  })
}

test "a file that repeats a row can be withdrawn as it was added" with scenarios {
  with_loaded_ovens(() => {
    before = read_file("study")
    twice = "strip,time,strength\nP1,2026-01-02 09:00,2.8\nP1,2026-01-02 09:00,2.8\n"
    expect add(twice).stdout.starts_with("Added 1 row, and already had 1.\n")
    expect withdraw(twice).stdout.starts_with("Withdrew 1 row.\n")
    expect read_file("study") == before
  })
}

test "only a row just like a saved one is withdrawn" with scenarios {
  with_loaded_ovens(() => {
    _ = add("material,unaged_strength,service_c\nPE,30,60\n")
    _ = add("strip,material,aging_c,final_test\nR2,PP,120,2026-01-10\n")
    before = read_file("study")
    for rows in [
      "material,unaged_strength,service_c\nPE,31,60\n",
      "strip,material,aging_c\nR2,PP,120\n",
      "strip,material,aging_c\nP9,PP,120\n",
      "strip,time,oven\nP2,2026-01-01 00:00,B\n",
      "strip,time,oven\nP9,2026-01-01 00:00,A\n",
      "strip,time,strength\nP9,2026-01-02 09:00,28\n",
      "oven,time,celsius\nA,2026-01-01 00:00,120\n",
    ] {
      expect withdraw(rows).stderr.starts_with("ovens: wrong.csv: the study has no ")
      expect read_file("study") == before
    }
  })
}

test "withdrawing readings leaves the study as it was without them" with scenarios {
  with_loaded_ovens(() => {
    _ = add(log_csv(2))
    before = read_file("study")
    glitch = "oven,time,celsius\nA,2026-01-01 05:30,420\n"
    _ = add(glitch)
    expect withdraw(glitch.replace("420", "421")).exit_code == 1
    expect withdraw(glitch).exit_code == 0
    expect read_file("study") == before
  })
}

test "a row can't be withdrawn from under those that depend on it" with scenarios {
  with_loaded_ovens(() => {
    expect withdraw("strip,material,aging_c,final_test\nR1,PP,120,2026-01-10\n").stderr
      .contains("moves have to be")
    expect withdraw(materials_csv).stderr.contains("strips have to be")
    expect ovens("withdraw materials.csv strips.csv moves.csv").stdout
      == "Withdrew 8 rows.\n\nAs of Mon 2026-01-12 00:00, there are no strips to pull.\n"
  })
}
