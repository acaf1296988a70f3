// Decides how a stratum's rules run: which pivots slice it, and where each of its starters goes.
//
// A starter usually runs in each slice, from a condition that has the pivot. But its head may have
// a value there, or that condition may be a slow place to start. Then it runs ahead, by a plan of
// its own, so that the stratum keeps its slices. A recursive rule always runs in the slices.

import ./clause { Clause, witness_counts }
import ./routes { sorting_cost }
import ./starters { Start, Starter }

// How much slower a rule's loops are with no pivot, since they then get one core and miss its
// cache. A recursive stratum loses that in all of its rounds, which aren't otherwise counted.
const unsliced_penalty = 4.0
const unsliced_recursion_penalty = 50.0

// A fact that's derived ahead is sorted for its own table, and again for the slices.
const handover_cost = 2.0 * sorting_cost

// Every fact of a relation has room for as many witnesses as any of them needs. So the rules with
// the most run ahead, and keep their own, if they find less than this share of the starting facts.
const minor_share = 0.25

// A relation that's stored by a column with fewer values than this is sorted on fewer cores.
const fewest_pivot_values = 4.0

// A column for each member, if the stratum is sliced.
pub type Pivots = List<Size>?

// All that the decision goes by.
pub data Stratum {
  starters: [Starter],
  recursive: [read Clause],
  // How many facts its members are given.
  given: Size,
  may_run_ahead: Bool,
}

// It has a placement for each starter.
pub data Strategy { pivots: Pivots, placements: List<Placement>, cost: F64 }

pub data Placement { starter: read Starter, start: Start, runs_ahead: Bool = false }

// Whether a starter runs ahead, as far as that's known before the pivots are.
type AheadPolicy = forbidden | if_cheaper | required

// Returns the cheapest strategy, which has one of these choices of pivots or else none.
pub fn Stratum.best_strategy(self, pivot_choices: [List<Size>]) -> Strategy {
  claim if result.pivots is some(pivots) { pivot_choices.has(pivots) }

  policies = @ahead_policies()
  var strategies = pivot_choices.filter_map(pivots => {
    if @is_crowded(pivots) { none } else { @strategy_with(pivots, policies) }
  })

  strategies.push(@strategy_with(none, policies) else panic("any rule can run with no pivot"))
  strategies.swap_remove(strategies.find_min_by(it => it.cost) else panic("one was just added"))
}

// Returns none if one of the starters can't run with these pivots.
fn Stratum.strategy_with(self, take pivots: Pivots, policies: [AheadPolicy]) -> Strategy? {
  claim if result is some(it) { it.pivots == old pivots }

  var placements = List<Placement>()
  for at, starter in @starters {
    placements.push(try @place(starter, pivots.map(it => it[starter.member]), policies[at]))
  }

  given_cost = F64(@given) * if pivots is none { @penalty() } else { 1.0 }
  Strategy { pivots, cost: placements.sum(it => it.cost()) + given_cost, placements }
}

// Decides how a starter runs if its relation has this pivot. Returns none if it neither fits the
// slices nor may run ahead of them.
fn Stratum.place(self, starter: read Starter, pivot: Size?, policy: AheadPolicy) -> Placement? {
  if policy is :required { return placed_ahead(starter) }
  column = pivot else return Placement { starter, start: starter.unsliced(@penalty()) }
  if policy is :forbidden {
    return Placement { starter, start: try starter.sliced[column] }
  }

  ahead = placed_ahead(starter)
  start = starter.sliced[column] else return ahead
  if ahead.cost() < start.cost { ahead } else { Placement { starter, start } }
}

// By itself, a rule can have whichever pivot suits it.
fn placed_ahead(starter: read Starter) -> Placement {
  starts = starter.sliced.filter_map(it => it) + [starter.unsliced(unsliced_penalty)]
  start = starts.min_by(it => it.cost) else panic("any rule can run with no pivot")
  Placement { starter, start, runs_ahead: true }
}

fn Placement.cost(self) -> F64 {
  @start.cost + if @runs_ahead { @starter.matches() * handover_cost } else { 0.0 }
}

// How many times as slow the stratum is with no pivots.
fn Stratum.penalty(self) -> F64 {
  if @recursive.is_empty() { unsliced_penalty } else { unsliced_recursion_penalty }
}

// Returns one for each starter.
fn Stratum.ahead_policies(self) -> List<AheadPolicy> {
  // A stratum's only source of facts has nothing to gain by running ahead.
  has_one_source = @given == 0 and @starters.size + @recursive.size == 1
  if has_one_source or not @may_run_ahead { return @starters.map(_ => :forbidden) }

  // The matches for each member, by how many witnesses they have.
  var matches = Map<(Size, Size), F64>()
  for it in @starters {
    matches.get_or_insert((it.member, it.clause.witnesses.size), 0.0) += it.matches()
  }

  (total, room) = (F64(@given) + matches.values().sum(), witness_counts(@recursive))
  @starters.map(it => {
    width = it.clause.witnesses.size
    if width <= (room.get(it.clause.head.relation) else 0) { return AheadPolicy.if_cheaper }
    var as_wide = 0.0
    for (member, count), found in matches {
      if member == it.member and count >= width { as_wide += found }
    }

    if as_wide < minor_share * total { :required } else { :if_cheaper }
  })
}

// Whether nearly all of its facts would have the few values that some rules write in these pivots,
// so that slicing it would gain nothing.
fn Stratum.is_crowded(self, pivots: [Size]) -> Bool {
  var written = Set<Size>(), others = F64(@given)
  for it in @starters {
    if it.clause.head.operands[pivots[it.member]] is :constant(number) {
      written.add(number)
    } else {
      others += it.matches()
    }
  }

  written.size > 0 and F64(written.size) + others < fewest_pivot_values
}
