// Keys, and runs of keys, for the tests that type into the program.

pub const up = "\x1b[A"
pub const down = "\x1b[B"
pub const right = "\x1b[C"
pub const left = "\x1b[D"
pub const end = "\x1b[F"
pub const escape = "\x1b"
pub const clear = "\x15"

pub const add_family = "aAnn\r41\raBob\r39\raCy\r11\r"
pub const add_ann_and_cy = "aAnn\r41\raCy\r11\r"
pub const add_wishes = "wa{down}t\r"  // Ann apart from Bob, and then Ann with Cy

pub fn add_adults(count: Size) -> Text { "a\r30\r".repeat(count) }

pub fn set_dates(arrival: Str, length: Str) -> Text { "d{clear}{arrival}\r{clear}{length}\r" }
