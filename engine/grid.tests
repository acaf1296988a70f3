test "a grid behaves like a set, each time that it's used" (
  uses: List<List<List<[u8; 2]>>>,
  base: u16,
) {
  has_seconds = each(true, false)
  var grid = Grid(if has_seconds { 2 } else { 1 })
  for batches in uses {
    var firsts = List<u32>(), seconds = List<u32>(), model = Set<(u8, u8)>()
    for batch in batches {
      new_firsts = batch.map(pair => u32(pair[0]) + base)
      new_seconds = if has_seconds { batch.map(pair => u32(pair[1]) + base) } else { [] }
      new = Pairs { firsts: new_firsts, seconds: new_seconds }
      expect grid.admit(new, Pairs { firsts, seconds })

      var fresh = List.filled(batch.size, u32(0)), expected = List<u32>()
      for lane, pair in batch {
        key = (pair[0], if has_seconds { pair[1] } else { 0 })
        if not model.has(key) { expected.push(u32(lane)) }
        model.add(key)
      }

      count = grid.claim(new, edit fresh)
      expect fresh[..count] == expected
      firsts.extend(new_firsts)
      seconds.extend(new_seconds)
    }

    grid.clear(Pairs { firsts, seconds })
  }
}

test "pairs that are far apart are refused" {
  var grid = Grid(2)
  expect not grid.admit(
    Pairs { firsts: [0, 5000], seconds: [0, 5000] },
    Pairs { firsts: [], seconds: [] },
  )
}
