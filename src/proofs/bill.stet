// What a bill's claims mean for the households, in terms of the drawing.
part of bill

// The shares and the two unshared amounts add up, to the cent, to the cost of all the work in the
// plan. One is just the work that's beyond every driveway, and the other is just the work that only
// excused households pass. So the neighbors make up all the rest.
pub proof fn adds_up(plan: Plan, bill: Bill) {
  require bill.is_of(plan)

  spec homes = bill.households.map(line => line.home)
  claim if bill.unpassed_cost() returns unpassed {
    unpassed == shares.unpassed_cost(work_in(plan), homes)
  }

  claim if bill.excused_only_cost() returns excused_only {
    excused_only == shares.excused_only_cost(work_in(plan), homes)
      and bill.division.shares.sum() + excused_only == bill.passed_cost()
      and bill.passed_cost() + bill.unpassed_cost() == work_in(plan).sum(work => work.cents)
  }

  shares.all_is_accounted_for(work_in(plan), homes)
}

// Each household has a line with its name on it. It's never more than the cost of the turnouts and
// trims up to that household's own driveway, and so it's nothing if there are none.
pub proof fn pays_nothing_beyond(plan: Plan, bill: Bill, household: Household, home: Size) {
  require bill.is_of(plan),
    plan.households.has(household),
    joins_at(plan.lane, household.driveway, home)
  claim bill.households.size == plan.households.size
    and bill.households.size == bill.division.shares.size

  spec its_home = Home { at: home, is_excused: household.is_excused }
  claim bill.households.has(HouseholdLine { name: household.name, home: its_home })
  claim every index, line in bill.households {
    if line.name == household.name {
      0 <= bill.division.shares[index] <= shares.cost_up_to(work_in(plan), its_home)
    }
  }

  permutation_has_same_items(bill.households, household_lines_in(plan))
}

// An excused household has a line with its name on it, which is marked, and comes to nothing.
pub proof fn excused_pays_nothing(plan: Plan, bill: Bill, household: Household) {
  require bill.is_of(plan), plan.households.has(household), household.is_excused
  claim any line in bill.households { line.name == household.name }
  claim every index, line in bill.households {
    if line.name == household.name { line.home.is_excused and bill.division.shares[index] == 0 }
  }

  permutation_has_same_items(bill.households, household_lines_in(plan))
}
