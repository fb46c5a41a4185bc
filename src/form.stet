// The dialogs that ask for a name or a number, and what they do to the plan.
import unicode
import ./grid { Point }
import ./plan { Household, Length, Name, Plan, Refusal, Turnout, car_length }

pub type Subject = driveway(Point) | turnout(Point)

// `hint` says what a blank field means.
pub data Field { label: Text, value: Text, hint: Text = "" }

pub data Form { subject: Subject, title: Text, fields: List<Field>, problem: Text = "" }

pub fn for_driveway(plan: Plan, point: Point) -> Form {
  household = plan.household_at(point)
  Form {
    subject: :driveway(point),
    title: "Driveway",
    fields: [
      Field { label: "Household's name", value: household?.name else "" },
      Field {
        label: "Longest vehicle, in meters (van 7, truck 10)",
        value: if household is some(known) { "{known.vehicle}" } else { "" },
        hint: "{car_length}, a car",
      },
    ],
  }
}

pub fn for_turnout(turnout: Turnout) -> Form {
  Form {
    subject: :turnout(turnout.square),
    title: "Turnout",
    fields: [Field { label: "Longest vehicle that fits, in meters", value: "{turnout.length}" }],
  }
}

pub fn Form.apply(self, edit plan: Plan) {
  values = @fields.map(field => unicode.trim(field.value))
  match @subject {
    :driveway(driveway) => {
      name = Name.of(values[0]) else fail Refusal.bad_name
      vehicle = if values[1].is_empty() { car_length } else { parse_length(values[1]) }
      plan.put_household(Household { name, driveway, vehicle })
    }
    :turnout(square) => plan.put_turnout(Turnout { square, length: parse_length(values[0]) })
  }
}

fn parse_length(text: Str) -> Length {
  meters = text.to_int() else fail Refusal.bad_length
  Length.of(meters) else fail Refusal.bad_length
}
