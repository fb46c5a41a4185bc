// What a bill's claims mean for the households, in terms of the drawing.
part of bill

// The shares and the unshared amount add up, to the cent, to the cost of all the work in the plan.
// Only work that's beyond every driveway is unshared.
pub proof fn adds_up(plan: Plan, bill: Bill) {
  require bill.is_of(plan)
  claim if bill.unshared() returns unshared {
    bill.division.shares.sum() + unshared == work_in(plan).sum(work => work.cents)
      and unshared == shares.cost_beyond(work_in(plan), bill.payers.map(payer => payer.home))
  }

  homes = bill.payers.map(payer => payer.home)
  shares.all_is_shared_or_beyond(work_in(plan), homes)
}

// Each household has a line with its name on it. It's never more than the cost of the turnouts and
// trims up to that household's own driveway, and so it's nothing if there are none.
pub proof fn pays_nothing_beyond(plan: Plan, bill: Bill, household: Household, home: Size) {
  require bill.is_of(plan),
    plan.households.has(household),
    joins_at(plan.lane, household.driveway, home)
  claim bill.payers.size == plan.households.size and bill.payers.size == bill.division.shares.size

  spec its_home = Home { at: home, is_excused: household.is_excused }
  claim bill.payers.has(Payer { name: household.name, home: its_home })
  claim every line, payer in bill.payers {
    if payer.name == household.name {
      0 <= bill.division.shares[line] <= shares.cost_up_to(work_in(plan), its_home)
    }
  }

  permutation_has_same_items(bill.payers, payers_in(plan))
}
