// What every way of finding repeats has to do. A key is a row's values, as a list.

pub type Keys = List<List<u32>>

// Whether a key in a batch is neither known nor earlier in the batch.
pub spec fn is_new(batch: [[u32]], lane: Int, known: [[u32]]) -> Bool {
  0 <= lane < batch.size and not known.has(batch[lane]) and not batch[..lane].has(batch[lane])
}

// Whether `fresh` has the numbers of the new keys among a batch's first `count`, in order.
pub spec fn are_fresh(fresh: [u32], batch: [[u32]], count: Int, known: [[u32]]) -> Bool {
  (every at, lane in fresh {
    at <= lane <= count - fresh.size + at and is_new(batch, lane, known)
  })
    and (every later in 0..fresh.size {
      every at in 0..later { fresh[at] < fresh[later] }
    })
    and every lane in 0..count {
      if is_new(batch, lane, known) {
        any it in fresh { it == lane }
      }
    }
}

pub spec fn includes(keys: [[u32]], others: [[u32]]) -> Bool {
  every key in others { keys.has(key) }
}

// The keys that are known once a batch's fresh ones have been added.
pub spec fn with_fresh(known: [[u32]], batch: [[u32]], fresh: [u32]) -> [[u32]] {
  known + fresh.map(lane => batch.get(lane) else [])
}

pub spec fn are_distinct(keys: [[u32]]) -> Bool {
  every later in 0..keys.size {
    every at in 0..later { keys[at] != keys[later] }
  }
}

// Adding just the fresh keys loses none of the batch, and repeats none.
pub proof fn fresh_keys_are_enough(fresh: [u32], batch: [[u32]], known: [[u32]]) {
  require are_fresh(fresh, batch, batch.size, known)

  spec keys = with_fresh(known, batch, fresh)
  claim includes(keys, known + batch) and includes(known + batch, keys)
  claim if are_distinct(known) { are_distinct(keys) }

  prove every key in batch { keys.has(key) }
}

pub proof fn new_means_not_yet_added(fresh: [u32], batch: [[u32]], lane: Int, known: [[u32]]) {
  require 0 <= lane < batch.size, are_fresh(fresh, batch, lane, known)
  claim is_new(batch, lane, known) == not with_fresh(known, batch, fresh).has(batch[lane])

  fresh_keys_are_enough(fresh, batch[..lane], known)
}
