// The dialogs that ask for a name or a number, and how what's typed in them is read.
import unicode
import ./grid { Point }
import ./plan { Household, Length, Money, Name, Plan, Price, Prices, Turnout, car_length }
import ./scheme { Goal, Request }

pub type Subject = driveway(Point) | turnout(Point) | prices | scheme

// `hint` says what a blank field means.
pub data Field { label: Text, value: Text, hint: Text = "" }

pub data Form {
  subject: Subject,
  title: Text,
  fields: List<Field>,
  note: Text = "",
  // Why it was refused, the last time that it was submitted.
  problem: Text = "",
}

// What a form asks for, once it's filled in.
pub type Submission = household(Household) | turnout(Turnout) | prices(Prices) | scheme(Request)

// Why a field can't be read.
pub table Mistake | message: Str {
  bad_name        | "A household needs a name, on one line."
  bad_length      | "A length is a whole number of meters, from 1 to 100."
  bad_answer      | "Answer yes or no."
  bad_price       | "A price is in dollars and cents, from 0 to 1,000,000."
  bad_goal        | "A goal is a whole number of meters, from 0 to 10,000."
  bad_budget      | "A budget is in dollars and cents, from 0 to 1,000,000."
}

pub fn for_driveway(plan: Plan, point: Point) -> Form {
  household = plan.household_at(point)
  Form {
    subject: :driveway(point),
    title: "Driveway",
    fields: [
      Field { label: "Household's name", value: household?.name else "" },
      Field {
        label: "Longest vehicle, in meters (van 7, truck 10)",
        value: if household is some(known) { "{known.vehicle}" } else { "" },
        hint: "{car_length}, a car",
      },
      Field {
        label: "Pays a share (yes or no)",
        value: if household?.is_excused == true { "no" } else { "" },
        hint: "yes",
      },
    ],
  }
}

pub fn for_turnout(turnout: Turnout) -> Form {
  Form {
    subject: :turnout(turnout.square),
    title: "Turnout",
    fields: [
      Field { label: "Longest vehicle that fits, in meters", value: "{turnout.length}" },
      Field {
        label: "Quoted cost, in dollars (0 if it's already there)",
        value: turnout.quote.map(quote => quote.text()) else "",
        hint: "estimated from its length",
      },
    ],
  }
}

pub fn for_prices(prices: Prices) -> Form {
  Form {
    subject: :prices,
    title: "Prices, in dollars",
    fields: [
      Field { label: "Each meter of a turnout", value: prices.turnout_per_meter.text() },
      Field { label: "Trimming each square (5 m) of hedge", value: prices.trim_per_square.text() },
    ],
  }
}

pub fn for_scheme() -> Form {
  Form {
    subject: :scheme,
    title: "Plan all the turnouts",
    fields: [
      Field { label: "Goal: the longest reverse to allow, in meters", value: "", hint: "0" },
      Field { label: "Budget, in dollars", value: "", hint: "no limit" },
    ],
    note: "A scheme only uses turnouts that fit everyone who passes. "
      + "A shorter turnout or a trim may meet the goal for less.",
  }
}

pub fn Form.read(self) -> Submission {
  values = @fields.map(field => unicode.trim(field.value))
  match @subject {
    :driveway(driveway) => {
      name = Name.of(values[0]) else fail Mistake.bad_name
      vehicle = if values[1].is_empty() { car_length } else { parse_length(values[1]) }
      pays = values[2].is_empty() or parse_answer(values[2])
      :household(Household { name, driveway, vehicle, is_excused: not pays })
    }
    :turnout(square) => {
      quote: Price? = if values[1].is_empty() { none } else { parse_price(values[1]) }
      :turnout(Turnout { square, length: parse_length(values[0]), quote })
    }
    :prices => :prices(Prices {
      turnout_per_meter: parse_price(values[0]),
      trim_per_square: parse_price(values[1]),
    })
    :scheme => {
      goal: Goal? = if values[0].is_empty() { none } else { parse_goal(values[0]) }
      budget: Price? = if values[1].is_empty() { none } else { parse_budget(values[1]) }
      :scheme(Request { goal, budget })
    }
  }
}

fn parse_length(text: Str) -> Length {
  meters = text.to_int() else fail Mistake.bad_length
  Length.of(meters) else fail Mistake.bad_length
}

fn parse_answer(text: Str) -> Bool {
  match text.lower_ascii() {
    "yes" | "y" => true
    "no" | "n" => false
    else => fail Mistake.bad_answer
  }
}

// Commas have to group thousands, so that "12,50" isn't taken for 1,250.
fn without_commas(digits: Str) -> Text? {
  bare = digits.replace(",", "")
  if digits == bare or digits == bare.with_commas() { bare } else { none }
}

fn parse_goal(text: Str) -> Goal {
  bare = without_commas(text) else fail Mistake.bad_goal
  meters = bare.to_int() else fail Mistake.bad_goal
  Goal.of(meters) else fail Mistake.bad_goal
}

fn parse_price(text: Str) -> Price {
  bare = without_commas(text.trim_prefix("$")) else fail Mistake.bad_price
  amount = Money.read(bare) else fail Mistake.bad_price
  Price.of(amount) else fail Mistake.bad_price
}

fn parse_budget(text: Str) -> Price {
  parse_price(text) catch _ { fail Mistake.bad_budget }
}

expect parse_price("$1,250.5") == 1250.50
  and parse_price("0") == 0
  and parse_price("1000000") == 1_000_000

test "a price is never rounded or guessed at" {
  expect parse_price(each("", "12,50", "0.001", "-1", "1000000.01", "ten")) fails :bad_price
}

expect parse_goal("0") == 0 and parse_goal("10000") == 10_000 and parse_goal("1,250") == 1250

test "a goal is never rounded or guessed at" {
  expect parse_goal(each("12.5", "12,5", "-1", "10001", "ten")) fails :bad_goal
}

test "an answer is yes or no in either case, and is never guessed at" {
  expect parse_answer(each("yes", "y", "YES", "Y", "Yes"))
  expect not parse_answer(each("no", "n", "NO", "N", "nO"))
  expect parse_answer(each("maybe", "ye", "nope", "n o", "yes no", "0")) fails :bad_answer
}
