// How much memory a search's table may take. These are estimates, and each table counts its own.

// A table stops growing at about this many bytes, so that a large budget doesn't fill memory.
pub const capacity = 128 << 20

pub const bytes_per_entry = 64
const bytes_per_item = 8

// An entry that holds a row of this many items.
pub fn bytes_per_row(width: Size) -> Int { bytes_per_entry + width * bytes_per_item }
