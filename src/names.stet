import unicode

// What the lab calls a material, a strip or an oven. Names are compared exactly.
pub type Name = Text where is_name(it), "must be a name, on one line"

fn is_name(text: Str) -> Bool {
  not text.is_empty()
    and unicode.trim(text) == text
    and not text.chars.any(char => char.is_unsafe_to_print() or char == '\n' or char == '\t')
}

// A move to this "oven" is a removal.
pub fn means_out(oven: Str) -> Bool { oven.equals_no_case_ascii("out") }

expect is_name("PP-12") and is_name("فرن ١")
expect not is_name(each("", " A", "A\u{a0}", "A\nB", "A\u{1b}[2J"))
