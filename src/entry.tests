// Throws rows of every kind at a study, fair and unfair, and checks it after each.
import json
import ./exposure { exposure }
import ./materials { Material, Percent, SetCelsius }
import ./oven_log { Celsius }
import ./report { report, strip_list }
import ./samples { add_reserved_strip, add_strip, hour, new_study }
import ./series { series_of }
import ./strips { Outcome }
import ./warnings { warnings }

// With few names and times, rows often meet.
table Specimen | aging: Int | final_test: Str {
  hot          | 0          | ""
  also_hot     | 0          | ""
  cool         | 1          | ""
  also_cool    | 1          | ""
  reserved     | 1          | "2026-01-02"
}

type Place = a | b | out
type Hour = Int where 0 <= it <= 30

type Row =
  | material(fails_at: Percent)
  | move(Specimen, Hour, Place)
  | result(Specimen, Hour, Outcome)
  | log(is_oven_a: Bool, first: Hour, last: Hour, Celsius)
  // The three rows that it takes to get a result, which seldom turn up one by one.
  | life(Specimen, removed: Hour, Outcome)

fn sheets_of(row: Row) -> List<Text> {
  match row {
    :material(fails_at) => [
      "material,unaged_strength,service_c,fails_at_percent\nPE,30,60,{fails_at}",
    ]
    :move(strip, at, place) => ["strip,time,oven\n{strip.name},{hour(at)},{place.name}"]
    :result(strip, at, outcome) => ["strip,time,strength\n{strip.name},{hour(at)},{outcome}"]
    :log(is_oven_a, first, last, celsius) => {
      var text = "oven,time,celsius\n"
      for at in first..=last {
        text.add("{if is_oven_a { "a" } else { "b" }},{hour(at)},{celsius}\n")
      }

      [text]
    }
    :life(strip, removed, outcome) => sheets_of(:move(strip, 0, :a))
      + sheets_of(:move(strip, removed, :out))
      + sheets_of(:result(strip, removed, outcome))
  }
}

fn batch_of(sheets: [Text]) -> Batch {
  var batch = Batch {}
  for sheet in sheets { batch.add_file("rows.csv", sheet) }
  batch
}

fn expect_no_result_is_dropped_in_silence(study: Study, now: Time) {
  counted = series_of(study, "PP", now).flat_map(series => series.findings.map(one => one.strip))
  for name, strip in study.strips {
    if strip.test?.outcome is some(:strength(_)) {
      is_warned_of = warnings(study, now)
        .any((message, strips) => { message.contains("n't count") and strips.has(name) })

      expect counted.has(name) != is_warned_of
    }
  }
}

test "no rows can break the rules, the saved study or the report" (
  material: Material,
  temperatures: [SetCelsius; 2],
  first_log: Celsius,
  rows: List<(Row, Bool)>,
) {
  now = hour(30)
  var study = Study.new(), strips = "strip,material,aging_c,final_test\n"
  _ = study.set_material("PP", material)
  for strip in Specimen.all {
    strips.add("{strip.name},PP,{temperatures[strip.aging]},{strip.final_test}\n")
  }

  _ = add(edit study, batch_of([strips] + sheets_of(:log(true, 0, 26, first_log))), now)

  for (row, is_added) in rows.first_items(25) {
    batch = batch_of(sheets_of(row))
    var next = copy study
    if is_added {
      _ = add(edit next, batch, now) catch _ { continue }
      expect add(edit next, batch, now) == 0
      expect study.strips.all((name, was) => was.test is none or next.strips[name].test == was.test)
    } else {
      _ = withdraw(edit next, batch) catch _ { continue }
    }

    study = next
    if study.strips["reserved"].test is some(test) { expect test.time >= hour(24) }
    for _, strip in study.strips {
      earned = exposure(study, strip, now)
      if earned.oven_seconds == 0 { expect earned.hours == 0.0 }
    }

    expect_no_result_is_dropped_in_silence(study, now)
    text = report(study, now) + strip_list(study, now)
    expect not text.contains("NaN") and not text.contains("inf")
  }

  expect json.decode_saved<Study>(json.encode(study)) == study
}

// Every specimen, on the shelf.
fn unused_study() -> Study {
  var study = new_study()
  for strip in Specimen.all { add_strip(edit study, "{strip.name}", 120) }
  study
}

fn with_sheets(study: Study, sheets: [Text]) -> Study? {
  var next = copy study
  _ = add(edit next, batch_of(sheets), hour(30)) catch _ { return none }
  next
}

test "the order of a run's files changes nothing, and nor does a repeat" (rows: List<Row>) {
  for size in 1..=min(rows.size, 5) {
    sheets = rows[..size].flat_map(sheets_of)
    added = with_sheets(unused_study(), sheets)
    expect with_sheets(unused_study(), sheets.reversed()) == added

    var again = added else continue
    expect add(edit again, batch_of(sheets), hour(30)) == 0
  }
}

test "whatever a run adds, the same files withdraw" (rows: List<(Row, Bool)>) {
  for size in 1..=min(rows.size, 5) {
    sheets = rows[..size].flat_map(((row, is_repeated)) => {
      if is_repeated { sheets_of(row) + sheets_of(row) } else { sheets_of(row) }
    })

    var study = unused_study()
    added = add(edit study, batch_of(sheets), hour(30)) catch _ { continue }
    expect withdraw(edit study, batch_of(sheets)) == added
    expect study.materials == unused_study().materials and study.strips == unused_study().strips
    expect study.latest_time() is none
  }
}

// What a strip does in each of four hours: nothing, go into oven a, or come out.
const histories = 81

fn moves_in(history: Int) -> Set<(Int, Place)> {
  Set.of([0, 1, 2, 3].filter_map(at => {
    match history / 3.pow(at) % 3 {
      0 => none
      1 => (at, Place.a)
      else => (at, Place.out)
    }
  }))
}

fn could_happen(moves: Set<(Int, Place)>) -> Bool {
  var is_inside = false, last_hour = -1
  for (at, place) in moves.keys().sorted_by(move => move.0) {
    if at == last_hour or (place is :out and not is_inside) { return false }
    is_inside = place is not :out
    last_hour = at
  }

  true
}

fn batch_of_moves(moves: Set<(Int, Place)>) -> Batch {
  batch_of(moves.keys().flat_map(((at, place)) => sheets_of(:move(:hot, Hour(at), place))))
}

// A strip that was tested at this hour had been in an oven, and was out by then.
fn could_happen_with_test(moves: Set<(Int, Place)>, tested: Int?) -> Bool {
  at = tested else return could_happen(moves)
  could_happen(moves) and moves.keys().max_by(move => move.0) is some((last, :out)) and last <= at
}

test "a run's moves are added or withdrawn just when the history that's left could happen" {
  had = moves_in(each(0..histories))
  tested: Int? = each(none, 1, 2, 3)
  if not could_happen_with_test(had, tested) { return }
  var study = new_study()
  add_strip(edit study, "hot", 120)
  _ = add(edit study, batch_of_moves(had), hour(30))
  if tested is some(at) {
    _ = add(edit study, batch_of(sheets_of(:result(:hot, Hour(at), :spoiled))), hour(30))
  }

  for history in 0..histories {
    given = moves_in(history)
    batch = batch_of_moves(given)
    var added = copy study, withdrawn = copy study
    if could_happen_with_test(had.union(given), tested) {
      _ = add(edit added, batch, hour(30))
      expect added.strips["hot"].moves.size == had.union(given).size
      expect added.strips["hot"].test == study.strips["hot"].test
    } else {
      expect add(edit added, batch, hour(30)) fails _
    }

    if had.has_all(given) and could_happen_with_test(had.difference(given), tested) {
      _ = withdraw(edit withdrawn, batch)
      expect withdrawn.strips["hot"].moves.size == had.size - given.size
      expect withdrawn.strips["hot"].test == study.strips["hot"].test
    } else {
      expect withdraw(edit withdrawn, batch) fails _
    }
  }
}

test "a reservation keeps out just the runs that would begin a strip's aging after its day" (
  runs: List<Set<(Hour, Place)>>,
) {
  day = each(-1, 0, 1)
  var study = new_study(), had = Set<(Int, Place)>()
  add_reserved_strip(edit study, "hot", 120, day * 24)
  for run in runs {
    given = Set.of(run.keys().first_items(2).map(((at, place)) => (Int(at), place)))
    moves = had.union(given)
    is_in_time = moves.is_empty() or moves.any(((at, _)) => at / 24 <= day)
    var next = copy study
    if could_happen(moves) and is_in_time {
      _ = add(edit next, batch_of_moves(given), hour(30))
      study = next
      had = moves
    } else {
      expect add(edit next, batch_of_moves(given), hour(30)) fails _
    }
  }
}

// Each column has its heading and two values that it might hold.
const sample_sheets = [
  "material PP PE,unaged_strength 30 31,service_c 60 61,fails_at_percent 70 71,activation_kj 90 91",
  "strip P1 P2,material PP PE,aging_c 120 121,final_test 2026-06-01 2026-06-02",
  "strip P1 P2,time 2026-01-01T09:00 2026-01-01T10:00,oven A B",
  "strip P1 P2,time 2026-01-01T09:00 2026-01-01T10:00,strength 28 29",
  "oven A B,time 2026-01-01T09:00 2026-01-01T10:00,celsius 120 121",
]

test "under any heading but note, a cell is either read or refused" {
  columns = each(sample_sheets).split(',').map(column => column.words().list())
  at = each(0..columns.size)
  var headings = columns.map(column => "{column[0]}"), cells = columns.map(column => "{column[1]}")
  headings[at] = each("{headings[at]}", "", " ", "{headings[at]}s", "notes")

  one = batch_of(["{headings.join(",")}\n{cells.join(",")}"]) catch _ { return }
  cells[at] = columns[at][2]
  expect batch_of(["{headings.join(",")}\n{cells.join(",")}"]) != one
}

test "a damaged file is read or refused" (position: u16, new_byte: u8?) {
  var bytes = copy "strip,time,strength,note\r\nP1,2026-01-02 09:00,28.5,\"a, b\"\r\n".bytes
  at = Int(position) % bytes.size
  if new_byte is some(byte) { bytes[at] = byte } else { bytes.truncate(at) }
  batch = batch_of([bytes.utf8_lossy()]) catch e {
    expect e.message.starts_with("rows.csv: ")
    return
  }

  expect batch.results.size <= 1
}
