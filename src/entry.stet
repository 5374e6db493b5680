// Enters a batch of rows in the study.
import ./lab_time { Time }
import ./refusal { Refusal }
import ./sheets { Batch, Placed }
import ./study { Study }

pub data Tally { changed: Int = 0, unchanged: Int = 0 }

// Counts the rows that `enter` says changed the study, and stops at the first that it refuses.
fn Tally.count<T>(edit self, batch: Batch, rows: [Placed<T>], enter: fn(T) -> Bool fails Refusal) {
  for placed in rows {
    has_changed = enter(placed.row) catch e { fail batch.bad_row(placed.place, e.message) }
    if has_changed { @changed += 1 } else { @unchanged += 1 }
  }
}

// The files and their rows may be in any order. If this fails, the study is only partly changed,
// and mustn't be saved.
pub fn add(edit study: Study, batch: Batch, now: Time) -> Tally {
  var tally = Tally {}
  tally.count(batch, batch.materials, row => study.set_material(row.material, row.values()))
  tally.count(batch, batch.strips, row => study.add_strip(row.strip, row.purpose()))
  tally.count(batch, batch.moves.sorted_by(placed => placed.row.time), row => {
    refuse_future(row.time, now)
    study.add_move(row.strip, row.move())
  })

  tally.count(batch, batch.results, row => {
    refuse_future(row.time, now)
    study.add_test(row.strip, row.test())
  })

  tally
}

fn refuse_future(time: Time, now: Time) {
  if time > now { fail Refusal.in_the_future }
}
