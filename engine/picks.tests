// Rows for generated tests, whose values often tie and may lie close together or far apart.

import ./rows { Rows }

pub table Pick | symbol: u32 {
  zero         | 0
  one          | 1
  two          | 2
  far          | 1000
  next_to_far  | 1001
  highest      | 0xffff_fffe
}

pub fn symbols_of(picks: [[Pick; 3]]) -> List<List<u32>> {
  picks.map(row => row.map(pick => pick.symbol))
}

pub fn rows_of(lists: [List<u32>], width: Size) -> Rows {
  Rows { columns: List.filled_by(width, column => lists.map(row => row[column])), size: lists.size }
}

pub fn lists_of(rows: Rows) -> List<List<u32>> { List.filled_by(rows.size, row => rows.row(row)) }

// Returns every key of this many values.
pub fn all_keys(size: Size) -> List<List<u32>> {
  var keys: List<List<u32>> = [[]]
  for _ in 0..size {
    keys = keys.flat_map(key => Pick.all.map(pick => key + [pick.symbol]))
  }

  keys
}
