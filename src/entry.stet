// Adds a batch of rows to the study, or withdraws it.
import ./lab_time { Time }
import ./names { Name }
import ./oven_log { ReadingDiffers }
import ./refusal { Refusal }
import ./sheets { BadInput, Batch, MoveRow, Placed }
import ./strips { RefusedMove }
import ./study { Study }

// Returns how many rows changed the study. The files and their rows may be in any order. If this
// fails, the study is only partly changed, and mustn't be saved.
pub fn add(edit study: Study, batch: Batch, now: Time) -> Int {
  // A row replaces the saved values, but within a run no row comes later than another.
  given = Map.of(batch.materials.reversed(), placed => (placed.row.material, placed.row.values()))
  materials = add_each(batch, batch.materials, row => {
    if given[row.material] != row.values() { fail Refusal.material_differs }
    study.set_material(row.material, row.values())
  })

  strips = add_each(batch, batch.strips, row => study.add_strip(row.strip, row.purpose()))
  moves = add_moves(edit study, batch, now)
  results = add_each(batch, batch.results, row => {
    refuse_future(row.time, now)
    study.add_test(row.strip, row.test())
  })

  materials + strips + moves + results + add_readings(edit study, batch, now)
}

fn refuse_future(time: Time, now: Time) {
  if time > now { fail Refusal.in_the_future }
}

// Returns how many of the rows `add_row` says were new.
fn add_each<T>(batch: Batch, rows: [Placed<T>], add_row: fn(T) -> Bool fails Refusal) -> Int {
  var added = 0
  each_row(batch, rows, row => if add_row(row) { added += 1 })
  added
}

fn add_moves(edit study: Study, batch: Batch, now: Time) -> Int {
  in_order = in_adding_order(batch.moves)
  each_row(batch, in_order, row => refuse_future(row.time, now))
  by_strip(batch, in_order, (strip, rows) => {
    study.add_moves(strip, rows.map(placed => placed.row.move()))
  })
}

// Logs are long, so each oven's readings are merged into its log in one go.
fn add_readings(edit study: Study, batch: Batch, now: Time) -> Int {
  each_row(batch, batch.readings, row => refuse_future(row.time, now))

  var added = 0
  for oven, rows in batch.readings.group_by(placed => placed.row.oven) {
    readings = rows.map(placed => placed.row.reading())
    added += study.add_readings(oven, readings) catch ReadingDiffers(e) {
      fail blame(batch, rows, :reading_differs, row => row.reading() == e.reading)
    }
  }

  added
}

// Takes back rows that were added by mistake, and returns how many. It fails as `add` does.
pub fn withdraw(edit study: Study, batch: Batch) -> Int {
  results = withdraw_each(batch, batch.results, row => study.withdraw_test(row.strip, row.test()))
  moves = withdraw_moves(edit study, batch)
  strips = withdraw_each(batch, batch.strips, row => study.withdraw_strip(row.strip, row.purpose()))
  materials = withdraw_each(batch, batch.materials, row => {
    study.withdraw_material(row.material, row.values())
  })

  results + moves + strips + materials + withdraw_readings(edit study, batch)
}

// A repeated row was added once, so it's withdrawn once. Returns the rows' keys, in their order.
fn without_repeats<T, K: Key + Copy>(rows: [Placed<T>], key: fn(T) -> K) -> Set<K> {
  Set.of(rows.map(placed => key(placed.row)))
}

fn withdraw_each<T: Key + Copy>(
  batch: Batch,
  rows: [Placed<T>],
  withdraw_row: fn(T) fails Refusal,
) -> Int {
  distinct = without_repeats(rows, row => row)
  for row in distinct {
    withdraw_row(row) catch refusal { fail blame(batch, rows, refusal, other => other == row) }
  }

  distinct.size
}

fn withdraw_moves(edit study: Study, batch: Batch) -> Int {
  by_strip(batch, in_adding_order(batch.moves).reversed(), (strip, rows) => {
    moves = without_repeats(rows, row => row.move())
    study.withdraw_moves(strip, moves.keys())
    moves.size
  })
}

fn withdraw_readings(edit study: Study, batch: Batch) -> Int {
  each_row(batch, batch.readings, row => {
    if not study.has_reading(row.oven, row.reading()) { fail Refusal.not_in_study }
  })

  var withdrawn = 0
  for oven, rows in batch.readings.group_by(placed => placed.row.oven) {
    withdrawn += study.withdraw_readings(oven, without_repeats(rows, row => row.time))
  }

  withdrawn
}

// The order in which a strip needs its moves to be added. They're withdrawn in the reverse.
fn in_adding_order(moves: [Placed<MoveRow>]) -> List<Placed<MoveRow>> {
  moves.sorted_by(placed => placed.row.move().loadings_first())
}

// A strip's moves are judged together, so `enter` gets all of its rows at once, in their order.
// Returns the sum of its counts.
fn by_strip(
  batch: Batch,
  all_rows: [Placed<MoveRow>],
  enter: fn(Name, [Placed<MoveRow>]) -> Int fails Refusal | RefusedMove,
) -> Int {
  var changed = 0
  for strip, rows in all_rows.group_by(placed => placed.row.strip) {
    changed += enter(strip, rows) catch e {
      fail match e {
        Refusal(refusal) => batch.bad_row(rows[0].place, refusal.message)
        RefusedMove(refused) =>
          blame(batch, rows, refused.refusal, row => row.move() == refused.move)
      }
    }
  }

  changed
}

// Stops at the first row that `visit` refuses, and names its line.
fn each_row<T>(batch: Batch, rows: [Placed<T>], visit: fn(T) fails Refusal) {
  for placed in rows {
    visit(placed.row) catch refusal { fail batch.bad_row(placed.place, refusal.message) }
  }
}

// Names the line of the first row that gave a value which was refused.
fn blame<T>(batch: Batch, rows: [Placed<T>], refusal: Refusal, gave_it: fn(T) -> Bool) -> BadInput {
  culprit = rows.first_where(placed => gave_it(placed.row))
    else panic("only a value from this run is refused")
  batch.bad_row(culprit.place, refusal.message)
}
