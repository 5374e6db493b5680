// The saved study: damaged, written by an earlier version, shared by two runs, or cut off midway.
import server/scenarios {
  CommandResult, check_all_or_nothing, check_concurrent, read_file, run_command, write_file,
}
import ../main {
  add, log_csv, materials_csv, on_study, ovens, with_lab, with_loaded_ovens, withdraw,
}

test "a study that's missing or damaged is an error, and isn't written over" with scenarios {
  with_lab(() => {
    expect ovens("report")
      == CommandResult { exit_code: 2, stderr: "ovens: study: no such file or folder\n" }

    run = run_command("materials.csv add materials.csv")
    expect run.exit_code == 2 and run.stderr.starts_with("ovens: materials.csv isn't a study: ")
    expect read_file("materials.csv") == materials_csv
  })
}

test "a saved study that was edited to break a rule isn't read" with scenarios {
  with_loaded_ovens(() => {
    _ = add("strip,time,oven\nR1,2026-01-09 08:00,out\n")
    _ = add("strip,time,strength\nR1,2026-01-10 09:00,20\n")
    saved = read_file("study") else panic("the study was saved")
    write_file("study", saved.replace("2026-01-10 09:00", "2026-01-09 09:00"))
    expect ovens("report").exit_code == 2
  })
}

// An earlier version let P1 be removed twice, and P2's loading be withdrawn.
const study_with_stray_removals: [u8] = embed "stray_removals.json"

test "stray removals that an earlier version saved are reported, and can be mended" with scenarios {
  with_lab(() => {
    write_file("study", study_with_stray_removals)
    expect add(log_csv(5)).stdout.ends_with("""

      Check
        These have a removal with no loading, so add that or withdraw the removal: P1, P2
        These earned no exposure, so their results don't count: P2

      """)

    _ = withdraw("strip,time,oven\nP1,2026-01-01 10:00,out\n")
    mended = add("strip,time,oven\nP2,2026-01-01 00:00,A\n").stdout
    expect not mended.contains("Check")
    expect ovens("strips").stdout.count("100 h  tested") == 2
  })
}

test "a mistyped year that an earlier version saved holds up no rows, and can be mended"
    with scenarios {
  with_loaded_ovens(() => {
    saved = read_file("study") else panic("the study was saved")
    write_file("study", saved.replace("2026-01-10", "2025-01-10"))
    expect ovens("add moves.csv").stdout.starts_with("Added 0 rows, and already had 4.")
    expect add(log_csv(2)).exit_code == 0

    (loading, transfer) = ("R1,2026-01-01 00:00,A\n", "R1,2026-01-02 00:00,B\n")
    expect add("strip,time,oven\n{transfer}").exit_code == 0
    expect withdraw("strip,time,oven\n{loading}").exit_code == 0
    expect withdraw("strip,time,oven\n{transfer}").exit_code == 0
    expect withdraw("strip,material,aging_c,final_test\nR1,PP,120,2025-01-10\n").exit_code == 0
    expect ovens("add strips.csv moves.csv").stdout.starts_with("Added 2 rows")
  })
}

test "a study that was saved before there were sets has a size of 1" with scenarios {
  with_lab(() => {
    write_file("study", study_with_stray_removals)
    expect add("material,unaged_strength,service_c,set_size\nPP,30,60,1\n").stdout
      .starts_with("Added 0 rows")
    expect read_file("study") is some(saved) and not saved.contains("set_size")
  })
}

table Concurrent | command: Str {
  result         | "add result.csv"
  rival_result   | "add rival.csv"
  log            | "add log.csv"
  undo_removal   | "withdraw removal.csv"
  look           | "strips"
}

fn with_pending_files(scene: fn()) {
  with_loaded_ovens(() => {
    write_file("result.csv", "strip,time,strength\nP1,2026-01-02 09:00,28\n")
    write_file("rival.csv", "strip,time,strength\nP1,2026-01-02 10:00,14\n")
    write_file("log.csv", "oven,time,celsius\nA,2026-01-01 00:00,120\nA,2026-01-01 01:00,120\n")
    write_file("removal.csv", "strip,time,oven\nP1,2026-01-02 00:00,out\n")
    scene()
  })
}

test "two runs at once act as if one came after the other" with scenarios {
  set_time_limit(120s)
  (first, second) = (on_study(each(Concurrent.all).command), on_study(each(Concurrent.all).command))
  with_pending_files(() => check_concurrent(first, second, reads: [on_study("strips")]))
}

test "whatever fails, the study has all of a run's rows or none" with scenarios {
  command = on_study(each("add result.csv log.csv", "withdraw removal.csv"))
  with_pending_files(() => check_all_or_nothing(command, reads: [on_study("strips")]))
}

test "a refusal in one file keeps out the others' rows too" with scenarios {
  with_pending_files(() => {
    before = read_file("study")
    expect ovens("add log.csv result.csv rival.csv").stderr.starts_with("ovens: rival.csv: ")
    expect read_file("study") == before
  })
}

test "the same files change nothing when they're added again" with scenarios {
  with_pending_files(() => {
    everything = "add result.csv log.csv moves.csv strips.csv materials.csv"
    _ = ovens(everything)
    before = read_file("study")
    expect ovens(everything).stdout.starts_with("Added 0 rows, and already had 11.")
    expect read_file("study") == before
  })
}
