// What a terminal sends for some keys, for tests.

pub const up = "\x1b[A"
pub const down = "\x1b[B"
pub const right = "\x1b[C"
pub const left = "\x1b[D"
pub const shift_down = "\x1b[1;2B"
pub const shift_right = "\x1b[1;2C"
pub const delete = "\x1b[3~"
pub const escape = "\x1b"
pub const page_down = "\x1b[6~"
pub const backspace = "\x7f"
pub const ctrl_c = "\x03"
pub const ctrl_y = "\x19"
pub const clear_field = "\x15"  // Ctrl-U

pub fn pasted(text: Str) -> Text { "\x1b[200~{text}\x1b[201~" }

// Opens the options, types over those that are given, and accepts the form.
pub fn set_options(
  unit: Str? = none,
  tolerance: Str? = none,
  fit: Str? = none,
  recovery: Str? = none,
) -> Text {
  var keys = "o"
  for answer in [unit, tolerance, fit, recovery] {
    if answer is some(text) { keys.add("{clear_field}{text}") }
    keys.add("\r")
  }

  keys
}
