// What the editor is shown of an import before confirming it.
import fields
import ../rules/register { Register }
import ./attempt { RowOutcome }
import ./plan { Plan }
import ./sheet { Sheet }

pub data Figure { label: Text, count: Int }

pub data NewAddress { id: Text, address: Text, neighborhood: Text }
pub NewAddress is fields.Fields

pub data Problem { row: Int, reason: Text }
pub Problem is fields.Fields

pub fn additions(before: Register, plan: Plan) -> List<Figure> {
  after = plan.register
  [
    Figure { label: "Homes", count: after.homes.size - before.homes.size },
    Figure { label: "Apartments", count: apartments_in(after) - apartments_in(before) },
    Figure { label: "Agents", count: after.agents.size - before.agents.size },
    Figure { label: "Listings", count: rows_with(:new_listing, plan) },
    Figure { label: "References for typed listings", count: rows_with(:new_reference, plan) },
    Figure { label: "Later events", count: rows_with(:new_event, plan) },
  ]
}

pub fn left_out(plan: Plan) -> List<Figure> {
  [
    Figure { label: "Rows skipped", count: rows_with(:skipped, plan) },
    Figure { label: "Rows held back", count: plan.outcomes.count((_, it) => it.is_held()) },
  ]
}

fn rows_with(outcome: RowOutcome, plan: Plan) -> Int {
  plan.outcomes.count((_, it) => it == outcome)
}

fn apartments_in(register: Register) -> Int {
  register.homes.map((_, home) => home.apartments.size).sum()
}

pub fn new_addresses(before: Register, plan: Plan) -> List<NewAddress> {
  var found = List<NewAddress>()
  for id, home in plan.register.homes {
    for position, part in home.parts() {
      if before.homes.get(id) is some(known) and known.has_part(part) { continue }
      found.push(NewAddress {
        id: "{Int(id)}-{position}",
        address: home.full_address(part),
        neighborhood: home.neighborhood,
      })
    }
  }

  found
}

pub fn problems(plan: Plan) -> List<Problem> {
  var found = List<Problem>()
  for row, outcome in plan.outcomes {
    if outcome is :problem(reason) { found.push(Problem { row, reason }) }
  }

  found.sorted_by(it => it.row)
}

// The rows to mend and import again. One that's only held back by another has no problem to give.
pub fn held_file(sheet: Sheet, plan: Plan) -> Text {
  var held = Map<Int, Text>()
  for row, outcome in plan.outcomes {
    if outcome.is_held() {
      held[row] = if outcome is :problem(reason) { reason } else { "" }
    }
  }

  sheet.with_problems(held)
}
