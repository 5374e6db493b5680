// Why a well-formed row can't be added to the study, or withdrawn from it.
pub table Refusal  | message: Str {
  unknown_material | "the study has no such material"
  unknown_strip    | "the study has no such strip"
  material_differs | "this run has another row for the material, with other values"
  strip_differs    | "the study already has this strip, with other values"
  move_differs     | "the strip already has another move at that time (a transfer is one row)"
  not_in_an_oven   | "the strip can't be removed, since it wasn't in an oven then"
  removed_later    | "the strip already has a later removal, with no loading between the two"
  already_tested   | "the strip already has another result, and can only be tested once"
  reserved         | "the strip is reserved for the final test, and that day hadn't come"
  loaded_too_late  | "the strip's first loading can't be on a later day than its final test"
  not_removed      | "a strip's last move must be a removal, no later than its test"
  reading_differs  | "the oven already has another temperature at that time"
  not_in_study     | "the study has no row just like this one"
  has_result       | "the strip's result has to be withdrawn before its removal"
  has_removal      | "the strip's removal has to be withdrawn before its loading"
  has_moves        | "the strip's moves have to be withdrawn first"
  has_strips       | "the material's strips have to be withdrawn first"
  in_the_future    | "that time hasn't come yet"
}
