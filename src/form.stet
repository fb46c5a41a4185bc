// The dialogs that ask for a name or a number, and what they do to the plan.
import unicode
import ./grid { Point }
import ./plan { Household, Length, Money, Name, Plan, Price, Prices, Refusal, Turnout, car_length }
import ./scheme { Goal, Request }

pub type Subject = driveway(Point) | turnout(Point) | prices | scheme

// `hint` says what a blank field means.
pub data Field { label: Text, value: Text, hint: Text = "" }

pub data Form {
  subject: Subject,
  title: Text,
  fields: List<Field>,
  note: Text = "",
  problem: Text = "",
}

pub fn for_driveway(plan: Plan, point: Point) -> Form {
  household = plan.household_at(point)
  Form {
    subject: :driveway(point),
    title: "Driveway",
    fields: [
      Field { label: "Household's name", value: household?.name else "" },
      Field {
        label: "Longest vehicle, in meters (van 7, truck 10)",
        value: if household is some(known) { "{known.vehicle}" } else { "" },
        hint: "{car_length}, a car",
      },
      Field {
        label: "Pays a share (yes or no)",
        value: if household?.is_excused == true { "no" } else { "" },
        hint: "yes",
      },
    ],
  }
}

pub fn for_turnout(turnout: Turnout) -> Form {
  Form {
    subject: :turnout(turnout.square),
    title: "Turnout",
    fields: [
      Field { label: "Longest vehicle that fits, in meters", value: "{turnout.length}" },
      Field {
        label: "Quoted cost, in dollars (0 if it's already there)",
        value: turnout.quote.map(quote => quote.text()) else "",
        hint: "estimated from its length",
      },
    ],
  }
}

pub fn for_prices(prices: Prices) -> Form {
  Form {
    subject: :prices,
    title: "Prices, in dollars",
    fields: [
      Field { label: "Each meter of a turnout", value: prices.turnout_per_meter.text() },
      Field { label: "Trimming each square (5 m) of hedge", value: prices.trim_per_square.text() },
    ],
  }
}

pub fn for_scheme() -> Form {
  Form {
    subject: :scheme,
    title: "Plan all the turnouts",
    fields: [
      Field { label: "Goal: the longest reverse to allow, in meters", value: "", hint: "0" },
      Field { label: "Budget, in dollars", value: "", hint: "no limit" },
    ],
    note: "A scheme only uses turnouts that fit everyone who passes. "
      + "A shorter turnout or a trim may meet the goal for less.",
  }
}

fn Form.values(self) -> List<Str> { @fields.map(field => unicode.trim(field.value)) }

pub fn Form.request(self) -> Request {
  require @subject == :scheme

  values = @values()
  var request = Request {}
  if not values[0].is_empty() { request.goal = parse_goal(values[0]) }
  if not values[1].is_empty() {
    request.budget = parse_price(values[1]) catch _ { fail Refusal.bad_budget }
  }

  request
}

pub fn Form.apply(self, edit plan: Plan) {
  values = @values()
  match @subject {
    :driveway(driveway) => {
      name = Name.of(values[0]) else fail Refusal.bad_name
      vehicle = if values[1].is_empty() { car_length } else { parse_length(values[1]) }
      pays = values[2].is_empty() or parse_answer(values[2])
      plan.put_household(Household { name, driveway, vehicle, is_excused: not pays })
    }
    :turnout(square) => {
      quote: Price? = if values[1].is_empty() { none } else { parse_price(values[1]) }
      plan.put_turnout(Turnout { square, length: parse_length(values[0]), quote })
    }
    :prices => plan.set_prices(Prices {
      turnout_per_meter: parse_price(values[0]),
      trim_per_square: parse_price(values[1]),
    })
    :scheme => {}  // Asking for one changes nothing.
  }
}

fn parse_length(text: Str) -> Length {
  meters = text.to_int() else fail Refusal.bad_length
  Length.of(meters) else fail Refusal.bad_length
}

fn parse_answer(text: Str) -> Bool {
  match text.lower_ascii() {
    "yes" | "y" => true
    "no" | "n" => false
    else => fail Refusal.bad_answer
  }
}

// Commas have to group thousands, so that "12,50" isn't taken for 1,250.
fn without_commas(digits: Str) -> Text? {
  bare = digits.replace(",", "")
  if digits == bare or digits == bare.with_commas() { bare } else { none }
}

fn parse_goal(text: Str) -> Goal {
  bare = without_commas(text) else fail Refusal.bad_goal
  meters = bare.to_int() else fail Refusal.bad_goal
  Goal.of(meters) else fail Refusal.bad_goal
}

fn parse_price(text: Str) -> Price {
  bare = without_commas(text.trim_prefix("$")) else fail Refusal.bad_price
  amount = Money.read(bare) else fail Refusal.bad_price
  Price.of(amount) else fail Refusal.bad_price
}

expect parse_price("$1,250.5") == 1250.50
  and parse_price("0") == 0
  and parse_price("1000000") == 1_000_000

test "a price is never rounded or guessed at" {
  expect parse_price(each("", "12,50", "0.001", "-1", "1000000.01", "ten")) fails :bad_price
}

expect parse_goal("0") == 0 and parse_goal("10000") == 10_000 and parse_goal("1,250") == 1250

test "a goal is never rounded or guessed at" {
  expect parse_goal(each("12.5", "12,5", "-1", "10001", "ten")) fails :bad_goal
}

test "an answer is yes or no in either case, and is never guessed at" {
  expect parse_answer(each("yes", "y", "YES", "Y", "Yes"))
  expect not parse_answer(each("no", "n", "NO", "N", "nO"))
  expect parse_answer(each("maybe", "ye", "nope", "n o", "yes no", "0")) fails :bad_answer
}
