// What a terminal sends for each key that the tests press.
pub const up = "\x1b[A"
pub const down = "\x1b[B"
pub const right = "\x1b[C"
pub const left = "\x1b[D"
pub const home = "\x1b[H"
pub const end = "\x1b[F"
pub const page_down = "\x1b[6~"
pub const backspace = "\x7f"
pub const escape = "\x1b"
pub const ctrl_c = "\x03"
pub const ctrl_q = "\x11"

// The keys that compare a year with the next one that has figures. `first` is that year's position,
// so in the example, whose figures begin in 2000, `compare(1)` compares 2010 with 2020.
pub fn compare(first: Size = 0) -> Text { "\t{down.repeat(first)}\r\r" }
