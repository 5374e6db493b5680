// Reading the lab's CSV files.
import server/scenarios
import ../main { add, refusal, with_lab, with_loaded_ovens }

test "a file is read as a spreadsheet writes it" with scenarios {
  with_lab(() => {
    sheet = "\u{feff}Service_C; Material;Note;unaged_strength\r\n60; PP ;lot 4;30\r\n;;;\r\n"
    expect add(sheet).stdout.contains("PP (fails at 50% of 30)\n")

    blanks = "material,unaged_strength,service_c,fails_at_percent,activation_kj,,\nPP,30,60,,,,\n"
    expect add(blanks).stdout.starts_with("Added 0 rows, and already had 1.")
  })
}

test "a file that can't be understood is refused" with scenarios {
  with_lab(() => {
    expect refusal("material,unaged_strength,service_c\nPP,30,60\nPE,0,60\n")
      == "unaged_strength: must be above 0, on line 3"
    for header in ["", "material,service_c", "material,unaged_strength,service_c,fails_at"] {
      expect refusal(header).starts_with("its first line must name one of these sets of columns")
    }
  })
}

test "a value in a column with no name is refused, since it may be a reservation" with scenarios {
  with_loaded_ovens(() => {
    expect refusal("strip,material,aging_c,\nP3,PP,120,\nR2,PP,120,2026-06-01\n")
      == "column 4 has a value but no name (call it note to have it ignored), on line 3"
  })
}
