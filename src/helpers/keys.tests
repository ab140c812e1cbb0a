// What a terminal sends for the keys that aren't letters. Enter is "\r", and Tab is "\t".
pub const escape = "\x1b"
pub const left = "\x1b[D"
pub const right = "\x1b[C"
pub const up = "\x1b[A"
pub const down = "\x1b[B"
pub const page_up = "\x1b[5~"
pub const page_down = "\x1b[6~"
pub const delete = "\x1b[3~"
pub const ctrl_c = "\x03"
pub const ctrl_z = "\x1a"

// On a calendar that's no more than 12 weeks ahead, these keys choose the first day that he may
// promise, or one that's this long after it.
pub const soonest = page_up.repeat(3)

pub fn soonest_plus(days: Size) -> Text {
  soonest + page_down.repeat(days / 28) + right.repeat(days % 28)
}
