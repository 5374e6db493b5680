// Puts the state of the study into words.
import unicode
import ./materials { Material }
import ./strips { Strip }
import ./study { Study }

pub fn report(study: Study) -> Text {
  study.materials.map((name, material) => heading(name, material)).join("\n")
}

fn heading(name: Str, material: Material) -> Text {
  unaged = material.unaged_strength.text().without_trailing_zeros()
  "{name} (fails at {material.fails_at_percent}% of {unaged})\n"
}

pub fn strip_list(study: Study) -> Text {
  var rows: List<List<Text>> = [["strip", "material", "aging", "state"]]
  for name, strip in study.strips {
    rows.push([name, strip.purpose.material, "{strip.purpose.aging_c} °C", state(strip)])
  }

  unicode.format_table(rows, [:left, :left, :right])
}

fn state(strip: Strip) -> Text {
  if strip.test is some(test) { return "tested on {test.time.date()}: {test.outcome}" }
  place = if strip.oven() is some(oven) { "in oven {oven}" } else { "on the shelf" }
  if strip.purpose.final_test is some(day) { "{place}, reserved for {day}" } else { place }
}
