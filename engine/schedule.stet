// What it means for a list of plans to be in an order that they can run in.
//
// strata.stet chooses that order from the rules' names. This is about the numbered clauses and the
// plans that really run, so it also covers a slip in getting from one to the other.

import ./clause { Rulebook }
import ./plan { Plan }

pub spec fn derives(plan: Plan, relation: Size) -> Bool {
  any member in plan.members { member.relation == relation }
}

// Whether one of a plan's rules needs a relation to be absent, or reads it and doesn't derive it.
// A relation that no rule derives is complete from the start.
pub spec fn waits_for(plan: Plan, relation: Size, book: Rulebook) -> Bool {
  book.deriving(relation).size > 0 and any member in plan.members {
    any clause in book.deriving(member.relation) {
      (any goal in clause.absent { goal.relation == relation })
        or (not derives(plan, relation)
          and any goal in clause.present { goal.relation == relation })
    }
  }
}

// Whether each plan comes after all that it waits for, and every rule is in some plan.
pub spec fn is_schedule(plans: [Plan], book: Rulebook) -> Bool {
  (every at, plan in plans {
    every relation: Size {
      if waits_for(plan, relation, book) { is_derived(relation, plans, at) }
    }
  })
    and every relation: Size {
      if book.deriving(relation).size > 0 { is_derived(relation, plans, plans.size) }
    }
}

// Whether one of the first `count` plans derives a relation.
pub spec fn is_derived(relation: Size, plans: [Plan], count: Int) -> Bool {
  any at in 0..min(count, plans.size) { derives(plans[at], relation) }
}

pub fn can_run_in_order(plans: [Plan], book: Rulebook) -> Bool {
  claim if result { is_schedule(plans, book) }

  // The first plan that derives each relation. A relation that needs none comes before them all.
  var ranks = book.clauses.map(clauses => if clauses.is_empty() { -1 } else { plans.size })
  for at, plan in plans {
    invariant are_ranks(ranks, plans, book)

    for member in plan.members { ranks[member.relation] = min(ranks[member.relation], at) }
  }

  for at, plan in plans {
    invariant every earlier in 0..at {
      every relation: Size {
        if waits_for(plans[earlier], relation, book) { is_derived(relation, plans, earlier) }
      }
    }

    if not is_ready(plan, at, ranks, book) { return false }
  }

  ranks.all(rank => rank < plans.size)
}

spec fn are_ranks(ranks: [Int], plans: [Plan], book: Rulebook) -> Bool {
  ranks.size == book.clauses.size and every relation, rank in ranks {
    if book.deriving(relation).size > 0 {
      rank == plans.size or (0 <= rank < plans.size and derives(plans[rank], relation))
    }
  }
}

fn is_ready(plan: Plan, at: Int, ranks: [Int], book: Rulebook) -> Bool {
  plan.members.all(member => book.deriving(member.relation).all(clause => {
    clause.absent.all(goal => ranks[goal.relation] < at)
      and clause.present.all(goal => ranks[goal.relation] <= at)
  }))
}
