// Enters a batch of rows in the study.
import ./sheets { Batch }
import ./study { Study }

pub data Tally { changed: Int = 0, unchanged: Int = 0 }

fn Tally.count(edit self, has_changed: Bool) {
  if has_changed { @changed += 1 } else { @unchanged += 1 }
}

pub fn add(edit study: Study, batch: Batch) -> Tally {
  var tally = Tally {}
  for placed in batch.materials {
    row = placed.row
    tally.count(study.set_material(row.material, row.values()))
  }

  tally
}
