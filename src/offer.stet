// The work that's on offer on the map, which isn't part of the plan until it's taken.
import ./advice { Advice, suggest }
import ./bill { Bill }
import ./grid { Point }
import ./plan { Plan }
import ./scheme { Scheme, changes_the_plan }
import ./survey { Survey }

pub type Offer = suggestion(Suggestion) | scheme(Scheme)

// The plan as it'll be if the offer is taken.
pub fn Offer.plan(self) -> read Plan {
  match self {
    :suggestion(suggestion) => suggestion.plan
    :scheme(scheme) => scheme.plan
  }
}

// The bill as it'll be if the offer is taken.
pub fn Offer.bill(self) -> read Bill {
  match self {
    :suggestion(suggestion) => suggestion.bill
    :scheme(scheme) => scheme.bill
  }
}

// Where the work would be done.
pub fn Offer.squares(self) -> List<Point> {
  match self {
    :suggestion(suggestion) => suggestion.advice.squares()
    :scheme(scheme) => scheme.additions.map(addition => addition.turnout.square)
  }
}

// It was worked out from this plan, at the going prices, and builds on no square that's ruled out.
pub spec fn Offer.is_for(self, plan: Plan) -> Bool {
  match self {
    :suggestion(suggestion) => suggestion.is_for(plan)
    :scheme(scheme) => scheme.is_for(plan)
  }
}

// An edit is skipped if it leaves the plan `==`, which ignores the order of the hedges. No offer
// changes just that order, so taking one always gives its own bill.
pub proof fn any_change_is_noticed(offer: Offer, plan: Plan) {
  require offer.is_for(plan)
  claim identical(offer.plan(), plan) or offer.plan() != plan

  // A scheme always changes a turnout. For a suggestion, this is part of `is_for`.
  if offer is :scheme(scheme) { changes_the_plan(scheme, plan) }
}

// One turnout or one trim.
pub type Suggestion {
  pub readonly advice: Advice,
  // The best work of the other kind, if any helps.
  pub readonly other: Advice?,
  plan: Plan,
  bill: Bill,
}
  claim @bill == Bill.new(@plan)

// The last part is for `any_change_is_noticed`.
pub spec fn Suggestion.is_for(self, plan: Plan) -> Bool {
  is_allowed(@advice, plan)
    and (if @other is some(other) { is_allowed(other, plan) } else { true })
    and identical(@plan, @advice.plan_after(plan))
    and (identical(@plan, plan) or @plan != plan)
}

spec fn is_allowed(advice: Advice, plan: Plan) -> Bool {
  advice.fits(plan.lane) and advice.is_at_going_price(plan) and advice.avoids(plan.ruled_out)
}

fn Suggestion.new(plan: Plan, take advice: Advice, take other: Advice?) -> Suggestion {
  after = advice.plan_after(plan)
  Suggestion { advice, other, bill: Bill.new(after), plan: after }
}

// Returns none if no one turnout or trim would help.
pub fn most_helpful(plan: Plan, survey: Survey) -> Suggestion? {
  claim if result is some(suggestion) { suggestion.is_for(plan) }

  ranked = suggest(plan, survey)
  Suggestion.new(plan, try ranked.first(), ranked.get(1))
}

// Returns the best work of the other kind, or this again if there's none.
pub fn Suggestion.another_way(self, plan: Plan) -> Suggestion {
  proved require @is_for(plan)
  claim result.is_for(plan)

  other = @other else return self
  Suggestion.new(plan, other, @advice)
}

pub fn Suggestion.is_most_helpful(self) -> Bool {
  other = @other else return true
  @advice.rank() <= other.rank()
}
