// These tests run the real main on a simulated machine. This file sets that up, with a small study
// of three strips, and tests the clock. Every other subject has a file in scenes/.
import server/scenarios { CommandResult, read_file, run_command, write_file }
import ./samples { hour }

pub const materials_csv = "material,unaged_strength,service_c\nPP,30,60\n"

const strips_csv = """
  strip,material,aging_c,final_test
  P1,PP,120,
  P2,PP,120,
  R1,PP,120,2026-01-10
  """

const moves_csv = """
  strip,time,oven
  P1,2026-01-02 00:00,out
  P1,2026-01-01 00:00,A
  P2,2026-01-01 00:00,A
  R1,2026-01-01 00:00,A
  """

pub fn with_lab(scene: fn()) {
  scenarios.run(
    main,
    autostart: false,
    files: [("materials.csv", materials_csv), ("strips.csv", strips_csv), ("moves.csv", moves_csv)],
    scene,
  )
}

// The arguments for a command on the study, at a fixed time.
pub fn on_study(command: Str) -> Text { "study --now 2026-01-12T00:00 {command}" }

pub fn ovens(command: Str) -> CommandResult { run_command(on_study(command)) }

pub fn with_loaded_ovens(scene: fn()) {
  with_lab(() => {
    expect ovens("add moves.csv strips.csv materials.csv").exit_code == 0
    scene()
  })
}

pub fn add(rows: Str) -> CommandResult {
  write_file("new.csv", rows)
  ovens("add new.csv")
}

// Returns why the rows are refused, after checking that the study is left as it was.
pub fn refusal(rows: Str) -> Text {
  before = read_file("study")
  run = add(rows)
  expect run.exit_code == 1 and run.stdout == ""
  expect read_file("study") == before
  run.stderr.trim_prefix("ovens: new.csv: ").trim_suffix(". Nothing was saved.\n")
}

pub fn withdraw(rows: Str) -> CommandResult {
  write_file("wrong.csv", rows)
  ovens("withdraw wrong.csv")
}

// Oven A's hourly readings, for this many days from the start of 2026.
pub fn log_csv(days: Int) -> Text {
  "oven,time,celsius\n" + List.filled_by(days * 24 + 1, at => "A,{hour(at)},120\n").join("")
}

test "a clock that's behind the study is an error" with scenarios {
  with_loaded_ovens(() => {
    expect run_command("study --now 2026-01-01T12:00 report") == CommandResult {
      exit_code: 2,
      stderr: "ovens: it's 2026-01-01 12:00, but the study runs to 2026-01-02 00:00\n",
    }
  })
}

test "a clock that's behind only a reading, or only a result, is an error" with scenarios {
  with_loaded_ovens(() => {
    _ = add(
      each(
        "oven,time,celsius\nB,2026-01-03 00:00,120\n",
        "strip,time,strength\nP1,2026-01-03 00:00,28\n",
      )
    )
    expect run_command("study --now 2026-01-02T23:59 report").stderr
      == "ovens: it's 2026-01-02 23:59, but the study runs to 2026-01-03 00:00\n"
  })
}

test "without --now, the time is the clock's, as it reads in the lab" with scenarios {
  with_lab(() => {
    // The simulated clock starts at 09:00 UTC.
    expect run_command("study add materials.csv").stdout.contains("As of Mon 2027-03-01 12:00,")
  })
}
