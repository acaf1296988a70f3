// Rows of symbols in no particular order, kept a column at a time so that loops over them are
// simple.

// Each column has `size` values.
pub data Rows { columns: List<List<u32>>, size: Size = 0 }

pub fn Rows.new(width: Size) -> Rows { Rows { columns: List.filled(width, List<u32>()) } }

pub fn Rows.row(self, number: Int) -> List<u32> { @columns.map(column => column[number]) }
