// The dialogs that ask for a name or a number, and what they do to the plan.
import unicode
import ./grid { Point }
import ./plan { Household, Length, Money, Name, Plan, Price, Prices, Refusal, Turnout, car_length }

pub type Subject = driveway(Point) | turnout(Point) | prices

// `hint` says what a blank field means.
pub data Field { label: Text, value: Text, hint: Text = "" }

pub data Form { subject: Subject, title: Text, fields: List<Field>, problem: Text = "" }

pub fn for_driveway(plan: Plan, point: Point) -> Form {
  household = plan.household_at(point)
  Form {
    subject: :driveway(point),
    title: "Driveway",
    fields: [
      Field { label: "Household's name", value: household?.name else "" },
      Field {
        label: "Longest vehicle, in meters (van 7, truck 10)",
        value: if household is some(known) { "{known.vehicle}" } else { "" },
        hint: "{car_length}, a car",
      },
    ],
  }
}

pub fn for_turnout(turnout: Turnout) -> Form {
  Form {
    subject: :turnout(turnout.square),
    title: "Turnout",
    fields: [
      Field { label: "Longest vehicle that fits, in meters", value: "{turnout.length}" },
      Field {
        label: "Quoted cost, in dollars (0 if it's already there)",
        value: turnout.quote.map(quote => quote.text()) else "",
        hint: "estimated from its length",
      },
    ],
  }
}

pub fn for_prices(prices: Prices) -> Form {
  Form {
    subject: :prices,
    title: "Prices, in dollars",
    fields: [
      Field { label: "Each meter of a turnout", value: prices.turnout_per_meter.text() },
      Field { label: "Trimming each square (5 m) of hedge", value: prices.trim_per_square.text() },
    ],
  }
}

pub fn Form.apply(self, edit plan: Plan) {
  values = @fields.map(field => unicode.trim(field.value))
  match @subject {
    :driveway(driveway) => {
      name = Name.of(values[0]) else fail Refusal.bad_name
      vehicle = if values[1].is_empty() { car_length } else { parse_length(values[1]) }
      plan.put_household(Household { name, driveway, vehicle })
    }
    :turnout(square) => {
      quote: Price? = if values[1].is_empty() { none } else { parse_price(values[1]) }
      plan.put_turnout(Turnout { square, length: parse_length(values[0]), quote })
    }
    :prices => plan.set_prices(Prices {
      turnout_per_meter: parse_price(values[0]),
      trim_per_square: parse_price(values[1]),
    })
  }
}

fn parse_length(text: Str) -> Length {
  meters = text.to_int() else fail Refusal.bad_length
  Length.of(meters) else fail Refusal.bad_length
}

// Commas have to group thousands, so that "12,50" isn't taken for $1,250.
fn parse_price(text: Str) -> Price {
  digits = text.trim_prefix("$")
  bare = digits.replace(",", "")
  if digits != bare and digits != bare.with_commas() { fail Refusal.bad_price }
  amount = Money.read(bare) else fail Refusal.bad_price
  Price.of(amount) else fail Refusal.bad_price
}

expect parse_price("$1,250.5") == 1250.50
  and parse_price("0") == 0
  and parse_price("1000000") == 1_000_000

test "a price is never rounded or guessed at" {
  expect parse_price(each("", "12,50", "0.001", "-1", "1000000.01", "ten")) fails :bad_price
}
