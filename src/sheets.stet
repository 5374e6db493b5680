// Reads the lab's CSV files. A file's columns say what kind of rows it has.
import csv
import time
import ./lab_time { Time }
import ./materials { KjPerMol, Material, Percent, SetCelsius, SetSize, Strength, UnagedStrength }
import ./names { Name, means_out }
import ./oven_log { Celsius, Reading }
import ./strips { Move, Outcome, Purpose, Test }

pub data MaterialRow {
  material: Name,
  unaged_strength: UnagedStrength,
  service_c: SetCelsius,
  fails_at_percent: Percent?,
  activation_kj: KjPerMol?,
  set_size: SetSize?,
}

MaterialRow is csv.Csv

pub fn MaterialRow.values(self) -> Material {
  Material {
    unaged_strength: @unaged_strength,
    fails_at_percent: @fails_at_percent else 50,
    service_c: @service_c,
    activation_kj: @activation_kj else 100,
    set_size: @set_size else 1,
  }
}

pub data StripRow { strip: Name, material: Name, aging_c: SetCelsius, final_test: time.Date? }

StripRow is csv.Csv

pub fn StripRow.purpose(self) -> Purpose {
  Purpose { material: @material, aging_c: @aging_c, final_test: @final_test }
}

pub data MoveRow { strip: Name, time: Time, oven: Name }

MoveRow is csv.Csv

pub fn MoveRow.move(self) -> Move {
  Move { time: @time, oven: if means_out(@oven) { none } else { @oven } }
}

pub data ResultRow { strip: Name, time: Time, strength: Outcome }

ResultRow is csv.Csv

pub fn ResultRow.test(self) -> Test { Test { time: @time, outcome: @strength } }

pub type OvenName = Name where not means_out(it), "can't be called out, which marks a removal"
pub data ReadingRow { oven: OvenName, time: Time, celsius: Celsius }

ReadingRow is csv.Csv

pub fn ReadingRow.reading(self) -> Reading { Reading { time: @time, celsius: @celsius } }

// Where a row came from, for messages.
pub data Place { file: Size, line: Size }
pub data Placed<T> { place: Place, row: T }

// The rows of all the files that one run was given.
pub data Batch {
  files: List<Text> = [],
  materials: List<Placed<MaterialRow>> = [],
  strips: List<Placed<StripRow>> = [],
  moves: List<Placed<MoveRow>> = [],
  results: List<Placed<ResultRow>> = [],
  readings: List<Placed<ReadingRow>> = [],
}

pub fn Batch.row_count(self) -> Int {
  @materials.size + @strips.size + @moves.size + @results.size + @readings.size
}

pub data BadInput { message: Text }

pub fn Batch.bad_row(self, place: Place, reason: Str) -> BadInput {
  BadInput { message: "{@files[place.file]}: {reason}, on line {place.line}" }
}

table Kind  | required: Str                        | optional: Str {
  materials | "material,unaged_strength,service_c" | "fails_at_percent,activation_kj,set_size"
  strips    | "strip,material,aging_c"             | "final_test"
  moves     | "strip,time,oven"                    | ""
  results   | "strip,time,strength"                | ""
  readings  | "oven,time,celsius"                  | ""
}

// An unknown column is refused, since it may be an optional one that's misspelled. Spreadsheets
// leave columns with no name, which have to be empty.
fn Kind.fits(self, columns: [Text]) -> Bool {
  @required.split(',').all(name => columns.any(column => column == name))
    and columns.all(column => {
      column == ""
        or column == "note"
        or @required.split(',').has(column)
        or @optional.split(',').has(column)
    })
}

pub fn Batch.add_file(edit self, name: Str, text: Str) {
  file = @files.size
  @files.push(name)
  @add_rows(file, text) catch e {
    reason = match e {
      csv.ParseError(problem) => "{problem}"
      csv.RecordError(problem) => "{problem}"
      UnnamedValue(cell) => "column {cell.column} has a value but no name "
        + "(call it note to have it ignored), on line {cell.line}"
      UnknownColumns(_) => {
        "its first line must name one of these sets of columns: "
          + Kind.all.map(kind => "{kind.required}").join(" | ")
      }
    }

    fail BadInput { message: "{name}: {reason}" }
  }
}

data UnknownColumns {}

data UnnamedValue { column: Int, line: Size }

fn Batch.add_rows(edit self, file: Size, text: Str) {
  var reader = csv.named_reader(text, csv.guess_separator(text))
  reader.rename_columns(name => name.trim().lower_ascii())
  kind = Kind.all.first_where(kind => kind.fits(reader.names)) else fail UnknownColumns {}
  options = csv.RecordOptions { trim_cells: true, allow_missing: kind.optional.split(',').list() }
  while reader.next() {
    if reader.row.all(cell => cell.is_blank()) { continue }  // Spreadsheets leave such rows.
    for at, name in reader.names {
      if name == "" and not reader.row[at].is_blank() {
        fail UnnamedValue { column: at + 1, line: reader.line }
      }
    }

    place = Place { file, line: reader.line }
    match kind {
      :materials => @materials.push(Placed { place, row: reader.decode<MaterialRow>(options) })
      :strips => @strips.push(Placed { place, row: reader.decode<StripRow>(options) })
      :moves => @moves.push(Placed { place, row: reader.decode<MoveRow>(options) })
      :results => @results.push(Placed { place, row: reader.decode<ResultRow>(options) })
      :readings => @readings.push(Placed { place, row: reader.decode<ReadingRow>(options) })
    }
  }
}
