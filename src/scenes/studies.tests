// The one way that scenes build a study of their own: by adding short sheets at a given hour.
import server/scenarios { CommandResult, run_command, write_file }
import ../lab_time { Time }

// The studies that `add_at` builds start as the lab opens on a Sunday, which begins its week.
const study_start = Time.read("2026-01-04 08:00") else panic("it's a time")

fn after_start(hours: Int) -> Text {
  "{Time { seconds: study_start.seconds + hours * 3600 }}".replace(" ", "T")
}

// Runs a command on these sheets, at this many hours after the start. In a sheet, a space ends a
// row, and a time may be given as such hours too, as in @96.
pub fn run_at(hours: Int, command: Str, sheets: [Str] = []) -> CommandResult {
  var files = ""
  for at, sheet in sheets {
    lines = sheet.split(' ').map(row => row.split(',').map(with_time).join(","))
    write_file("{at}.csv", lines.join("\n"))
    files.add(" {at}.csv")
  }

  run_command("study --now {after_start(hours)} {command}{files}")
}

fn with_time(cell: Str) -> Text {
  if cell.strip_prefix("@")?.to_int() is some(hours) { after_start(hours) } else { cell }
}

// Adds the sheets, which mustn't be refused, and returns the report.
pub fn add_at(hours: Int, sheets: [Str], options: Str = "") -> Text {
  run = run_at(hours, "{options} add", sheets)
  expect run.exit_code == 0
  run.stdout.cut_text("\n\n").1 else panic("a blank line follows the count of rows")
}

pub const office = "--working-hours 'Sun-Thu 08:00-16:00'"

// The sheet for material M, which fails at a strength of 20.
pub fn sized_material(set_size: Str) -> Text {
  "material,unaged_strength,service_c,set_size\nM,40,60,{set_size}\n"
}

// A reading every two hours, from `first` hours after the start to `last`.
pub fn steady_log(oven: Str, celsius: Int, last: Int, first: Int = 0) -> Text {
  var sheet = "oven,time,celsius"
  for at in first..=last by 2 { sheet.add(" {oven},@{at},{celsius}") }
  sheet
}

// A row for each of these strips, whose names are single letters.
pub fn rows(strips: Str, rest: Str) -> Text {
  strips.char_list().map(strip => " {strip},{rest}").join("")
}

// The sheets for strips of M that went into this oven at the start, and were tested as they came
// out. Each is given as its name, its hours in the oven and its strength.
pub fn tested_in(oven: Str, aging_c: Int, results: [(Str, Int, Int)]) -> List<Text> {
  results.flat_map(((strip, hours, strength)) => [
    "strip,material,aging_c {strip},M,{aging_c}",
    "strip,time,oven {strip},@0,{oven} {strip},@{hours},out",
    "strip,time,strength {strip},@{hours},{strength}",
  ])
}

// 140 °C fails at about 220 h, which implies 2,150 h at 110 °C. There, c and d are both at the
// limit after just 200 h. The strips at 110 °C are listed in this order.
pub fn add_marginal_pair(cool_strips: Str) -> Text {
  add_at(240, [
    sized_material("1"),
    "strip,material,aging_c" + rows("ab", "M,140") + rows(cool_strips, "M,110"),
    "strip,time,oven" + rows("ab", "@0,A") + rows("cdefg", "@0,B"),
    "strip,time,oven b,@240,out" + rows("acd", "@200,out"),
    "strip,time,strength a,@240,22 b,@240,18 c,@240,18 d,@240,20.4",
    steady_log("A", 140, 240),
    steady_log("B", 110, 240),
  ])
}

// The bracket is 100 to 130 h, and c is on the shelf with 124 h. a and b were tested after 264 h.
pub fn add_nearly_finished_series() -> Text {
  add_at(280, [
    sized_material("1"),
    "strip,material,aging_c" + rows("abc", "M,140"),
    "strip,time,oven a,@100,out b,@130,out c,@124,out" + rows("abc", "@0,A"),
    "strip,time,strength a,@264,24 b,@264,18",
    steady_log("A", 140, 280),
  ])
}
