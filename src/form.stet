// The dialogs that ask for a name or a number, and what they do to the plan.
import unicode
import ./grid { Point }
import ./plan { Household, Length, Name, Plan, Refusal, car_length }

pub type Subject = driveway(Point)

// `hint` says what a blank field means.
pub data Field { label: Text, value: Text, hint: Text = "" }

pub data Form { subject: Subject, title: Text, fields: List<Field>, problem: Text = "" }

pub fn for_driveway(plan: Plan, point: Point) -> Form {
  household = plan.household_at(point)
  Form {
    subject: :driveway(point),
    title: "Driveway",
    fields: [
      Field { label: "Household's name", value: household?.name else "" },
      Field {
        label: "Longest vehicle, in meters (van 7, truck 10)",
        value: if household is some(known) { "{known.vehicle}" } else { "" },
        hint: "{car_length}, a car",
      },
    ],
  }
}

pub fn Form.apply(self, edit plan: Plan) {
  (first, second) = (unicode.trim(@fields[0].value), unicode.trim(@fields[1].value))
  match @subject {
    :driveway(driveway) => {
      name = Name.of(first) else fail Refusal.bad_name
      vehicle = if second.is_empty() { car_length } else { parse_length(second) }
      plan.put_household(Household { name, driveway, vehicle })
    }
  }
}

fn parse_length(text: Str) -> Length {
  meters = text.to_int() else fail Refusal.bad_length
  Length.of(meters) else fail Refusal.bad_length
}
