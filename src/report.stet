// Puts the state of the study into words.
import ./materials { Material }
import ./study { Study }

pub fn report(study: Study) -> Text {
  study.materials.map((name, material) => heading(name, material)).join("\n")
}

fn heading(name: Str, material: Material) -> Text {
  unaged = material.unaged_strength.text().without_trailing_zeros()
  "{name} (fails at {material.fails_at_percent}% of {unaged})\n"
}
