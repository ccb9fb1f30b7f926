// The sets of ASCII characters that more than one format is written with.

pub const decimal_digits = ascii_set("0123456789")
pub const hex_digits = ascii_set("0123456789abcdefABCDEF")

// JSON and XML agree on this.
pub const white_space = ascii_set(" \t\n\r")
