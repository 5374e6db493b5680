// Adds a batch of rows to the study, or withdraws it.
import ./lab_time { Time }
import ./names { Name }
import ./oven_log { ReadingDiffers }
import ./refusal { Refusal }
import ./sheets { Batch, MoveRow, Placed }
import ./strips { Move, RefusedMove }
import ./study { Study }

pub data Tally { changed: Int = 0, unchanged: Int = 0 }

// Counts the rows that `enter` says changed the study, and stops at the first that it refuses.
fn Tally.count<T>(edit self, batch: Batch, rows: [Placed<T>], enter: fn(T) -> Bool fails Refusal) {
  for placed in rows {
    has_changed = enter(placed.row) catch e { fail batch.bad_row(placed.place, e.message) }
    if has_changed { @changed += 1 } else { @unchanged += 1 }
  }
}

// The files and their rows may be in any order. If this fails, the study is only partly changed,
// and mustn't be saved.
pub fn add(edit study: Study, batch: Batch, now: Time) -> Tally {
  var tally = Tally {}

  // A row replaces the saved values, but within a run no row comes later than another.
  given = Map.of(batch.materials.reversed(), placed => (placed.row.material, placed.row.values()))
  tally.count(batch, batch.materials, row => {
    if given[row.material] != row.values() { fail Refusal.material_differs }
    study.set_material(row.material, row.values())
  })

  tally.count(batch, batch.strips, row => study.add_strip(row.strip, row.purpose()))
  var added = add_moves(edit study, batch, now)
  tally.count(batch, batch.results, row => {
    refuse_future(row.time, now)
    study.add_test(row.strip, row.test())
  })

  added += add_readings(edit study, batch, now)
  repeated = batch.moves.size + batch.readings.size - added
  Tally { changed: tally.changed + added, unchanged: tally.unchanged + repeated }
}

fn add_moves(edit study: Study, batch: Batch, now: Time) -> Int {
  rows = loadings_first(batch.moves)
  if rows.first_where(placed => placed.row.time > now) is some(placed) {
    fail batch.bad_row(placed.place, Refusal.in_the_future.message)
  }

  by_strip(batch, rows, (strip, moves) => study.add_moves(strip, moves))
}

// A strip's moves are judged together, so `enter` gets them all at once, in the order of the rows.
// Returns the sum of its counts.
fn by_strip(
  batch: Batch,
  all_rows: [Placed<MoveRow>],
  enter: fn(Name, [Move]) -> Int fails Refusal | RefusedMove,
) -> Int {
  var changed = 0
  for strip, rows in all_rows.group_by(placed => placed.row.strip) {
    changed += enter(strip, rows.map(placed => placed.row.move())) catch e {
      match e {
        Refusal(refusal) => fail batch.bad_row(rows[0].place, refusal.message)
        RefusedMove(refused) => {
          culprit = rows.first_where(placed => placed.row.move() == refused.move)
            else panic("only a move of this run is refused")
          fail batch.bad_row(culprit.place, refused.refusal.message)
        }
      }
    }
  }

  changed
}

// A removal needs a loading before it, and another before the next removal, while a loading needs
// nothing. So if the moves are sound together, each is sound when it's added in this order, or
// withdrawn in the opposite one.
fn loadings_first(moves: [Placed<MoveRow>]) -> List<Placed<MoveRow>> {
  moves.sorted_by(placed => (placed.row.move().oven is none, placed.row.time))
}

// Logs are long, so each oven's readings are merged into its log in one go.
fn add_readings(edit study: Study, batch: Batch, now: Time) -> Int {
  if batch.readings.first_where(placed => placed.row.time > now) is some(placed) {
    fail batch.bad_row(placed.place, Refusal.in_the_future.message)
  }

  var added = 0
  for oven, rows in batch.readings.group_by(placed => placed.row.oven) {
    added += study.add_readings(
      oven,
      rows.map(placed => placed.row.reading()),
    ) catch ReadingDiffers(e) {
      culprit = rows.first_where(placed => placed.row.reading() == e.reading)
        else panic("the later of two readings is a new one")
      fail batch.bad_row(culprit.place, Refusal.reading_differs.message)
    }
  }

  added
}

fn refuse_future(time: Time, now: Time) {
  if time > now { fail Refusal.in_the_future }
}

// Takes back rows that were added by mistake, and returns how many. It fails as `add` does.
pub fn withdraw(edit study: Study, batch: Batch) -> Int {
  results = withdraw_each(batch, batch.results, row => study.withdraw_test(row.strip, row.test()))
  moves = by_strip(batch, loadings_first(batch.moves).reversed(), (strip, given) => {
    distinct = Set.of(given).keys()
    study.withdraw_moves(strip, distinct)
    distinct.size
  })

  strips = withdraw_each(batch, batch.strips, row => study.withdraw_strip(row.strip, row.purpose()))
  materials = withdraw_each(batch, batch.materials, row => {
    study.withdraw_material(row.material, row.values())
  })

  results + moves + strips + materials + withdraw_readings(edit study, batch)
}

// A repeated row was added once, so it's withdrawn once. Returns how many were.
fn withdraw_each<T: Key + Copy>(
  batch: Batch,
  rows: [Placed<T>],
  withdraw_row: fn(T) fails Refusal,
) -> Int {
  var done = Set<T>()
  for placed in rows {
    if done.has(placed.row) { continue }
    withdraw_row(placed.row) catch e { fail batch.bad_row(placed.place, e.message) }
    done.add(placed.row)
  }

  done.size
}

fn withdraw_readings(edit study: Study, batch: Batch) -> Int {
  if batch.readings.first_where(
    placed => not study.has_reading(placed.row.oven, placed.row.reading())
  ) is some(placed) {
    fail batch.bad_row(placed.place, Refusal.not_in_study.message)
  }

  var withdrawn = 0
  for oven, rows in batch.readings.group_by(placed => placed.row.oven) {
    withdrawn += study.withdraw_readings(oven, Set.of(rows.map(placed => placed.row.time)))
  }

  withdrawn
}
