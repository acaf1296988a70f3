// The sizes that tune a run. None of them changes its final facts, so tests lower them to reach
// with a few facts what would otherwise take millions.

pub data Pace {
  // A stratum is planned for its facts if it reads a relation that has more than this many.
  small_size: Size = 32,

  // How many rows a loop takes at once. It's enough that starting costs little, and stays in a
  // core's cache.
  lane_limit: Size where it > 0 = 1024,
  // About how many facts a slice should derive, and how many rows the first one starts from.
  slice_size: Size where it > 0 = 4096,
  first_step: Size where it > 0 = 256,

  // How many of a choice's candidates a core collects before it sorts them, to drop the losers.
  leader_limit: Size where it > 0 = 1 << 18,
  // That's only worth doing if a typical group has this many.
  large_group: F64 = 16.0,
  // With this many candidates for each symbol, it pays to rank all the numbers first.
  rows_worth_ranking: Size = 64,
}
