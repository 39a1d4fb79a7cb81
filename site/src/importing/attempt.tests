import ../rules/builders { sold, today }
import ../rules/register { Register, Terms }
import ./files { elm_file, file_of, rows_in }

// The outcomes are in the order of the file's rows.
fn take_file(edit register: Register, file: Str) -> List<RowOutcome> {
  rows = rows_in(file)
  tried = take_rows(Directory(register), rows)
  outcomes = tried.outcomes
  register = tried.register
  List.filled_by(rows.size, at => at).sorted_by(at => rows[at].number).map(at => copy outcomes[at])
}

fn after_elm(rows: [Str]) -> List<RowOutcome> {
  var register = Register()
  _ = take_file(edit register, elm_file())
  take_file(edit register, file_of(rows))
}

test "a row is skipped if it's on record or repeats the price, and otherwise goes in" {
  (row, outcome) = each(
    ("a1,2026-10-01,posted,500k,12 ELM ST,,Harbor,ann lee", RowOutcome.skipped),
    ("A1,2026-10-01,price,500k", RowOutcome.skipped),
    ("A1,2026-10-31,price,500k", RowOutcome.skipped),
    ("A1,2026-12-01,price,480k", RowOutcome.skipped),
    ("A1,2026-10-31,price,480k", RowOutcome.new_event),
    ("A1,2026-11-02,price,500k", RowOutcome.new_event),
    ("A1,2026-11-20,fell through,,,,,,2026-11-10", RowOutcome.skipped),
    ("A1,2026-11-21,fell through,,,,,,2026-11-10", RowOutcome.new_event),
    ("A1,2026-11-20,fell through,,,,,,2026-11-11", RowOutcome.new_event),
    ("A1,2026-12-01,withdrawn", RowOutcome.skipped),
    ("A1,2026-12-01,sold,470k", RowOutcome.new_event),
    ("C3,2026-10-01,posted,500k,12 Elm Street,,,Ann Lee", RowOutcome.new_listing),
  )

  expect after_elm([row]) == [outcome]
}

test "a known reference can't be posted with another place, agent, day or price" {
  row = each(
    "A1,2026-10-01,posted,500k,14 Elm Street,,Elmwood,Ann Lee",
    "A1,2026-10-01,posted,500k,12 Elm Street,Attic,Elmwood,Ann Lee",
    "A1,2026-10-01,posted,500k,12 Elm Street,,Elmwood,Bob Ray",
    "A1,2027-01-01,posted,500k,12 Elm Street,,Elmwood,Ann Lee",
    "A1,2026-10-01,posted,501k,12 Elm Street,,Elmwood,Ann Lee",
  )

  expect after_elm([row]) == [
    :problem(
      "A1 is already posted for 12 Elm Street by Ann Lee, on 2026-10-01 at $500,000. A relisting needs its own reference."
    ),
  ]
}

test "an event that contradicts the record is a problem" {
  (row, reason) = each(
    ("A1,2026-09-30,price,500k", Flaw.change_too_soon.message),
    ("A1,2026-10-01,price,490k", Flaw.change_too_soon.message),
    ("A1,2026-11-01,price,500k", Flaw.changes_out_of_turn.message),
    ("A1,2026-12-02,price,480k", Flaw.change_too_late.message),
    ("A1,2026-11-20,fell through,,,,,,2026-11-21", Flaw.offer_backward.message),
    ("A1,2026-11-30,sold,470k", Flaw.sold_before_withdrawal.message),
    ("A1,2026-12-02,withdrawn", "This listing has already ended."),
    ("Z9,2027-02-01,withdrawn", "Z9 is never posted, in this file or in the register."),
  )

  expect after_elm([row]) == [:problem(reason)]
}

test "a withdrawal is skipped from the day of its sale, and can't be added before one on record" {
  var register = Register()
  sale = "B2,2027-02-26,sold,470k"
  outcomes = take_file(edit register, elm_file(more: ["B2,2027-02-26,withdrawn", sale]))
  expect outcomes[5..] == [:skipped, :new_event]

  sold = RowOutcome.problem("This listing is already sold, on 2027-02-26 for $470,000.")
  later = file_of([sale, "B2,2027-02-25,withdrawn", "B2,2027-02-26,sold,407k"])
  expect take_file(edit register, later) == [:skipped, sold, sold]
}

test "two prices for one day are a problem in either order, even if one is the old price" {
  (same, cut) = ("B2,2027-02-26,price,490k", "B2,2027-02-26,price,475k")
  expect after_elm([same, cut])
    == [:problem("Another row for the same day contradicts this one."), :new_event]
  expect after_elm([cut, same]) == [:new_event, :problem(Flaw.changes_out_of_turn.message)]
  expect after_elm([cut, cut]) == [:new_event, :skipped]
}

test "the events of a posting that can't be read aren't problems of their own" {
  expect after_elm(["C3,2027-02-20,posted,soon", "c3,2027-02-21,withdrawn"])[1] == :held_back
}

test "a new home takes the earliest neighborhood that's given" {
  var register = Register()
  _ = take_file(edit register, file_of([
    "C,2027-02-03,posted,5k,7 Quay Street,Apt 2,Hill,Ann Lee",
    "B,2027-02-02,posted,5k,7 Quay Street,Apt 2,Harbor,Ann Lee",
    each(
      "A,2027-02-01,posted,5k,7 Quay St #2,,,Ann Lee",
      "A,2027-02-01,posted,5k,7 Quay St,,,Ann Lee",
    ),
  ]))

  expect register.homes.map((_, home) => (copy home.neighborhood, home.listings.size))
    == [("Harbor", 3)]
}

test "a reference goes to the first typed listing with the same place, agent and day" {
  var register = Register()
  [ann, bob] = ["Ann Lee", "Bob Ray"].map(name => register.put_agent(none, name, "Key Realty"))
    else panic("there are two")
  home = register.put_home(none, "12 Elm Street", "Old Town")
  attic = register.put_apartment(home, none, "Attic")
  fits = Terms { agent: ann, part: :whole, opening: Asking { day: today, price: 5000 } }
  for terms in [
    Terms { ..fits, part: :apartment(attic) },
    Terms { ..fits, agent: bob },
    Terms { ..fits, opening: Asking { day: today - 1, price: 5000 } },
    Terms { ..fits, reference: "Z9" },
    fits,
    fits,
  ] {
    _ = register.put_listing(home, none, terms)
  }

  expect take_file(edit register, file_of(["A1,2027-03-01,posted,5000,12 Elm St,,,Ann Lee"]))
    == [:new_reference]
  expect register.homes[home].listings.map((_, it) => (it.reference else "").text())
    == ["", "", "", "Z9", "A1", ""]
}

test "a price below $1,000 is skipped if it's on record or being asked, and is otherwise a problem" {
  var register = Register()
  agent = register.put_agent(none, "Ann Lee", "")
  home = register.put_home(none, "12 Elm Street", "Old Town")
  typed = Terms { agent, part: :whole, opening: Asking { day: today - 9, price: 999 } }
  id = register.put_listing(home, none, Terms { ..typed, reference: "A1" })
  register.record(home, id, sold(today, 998))
  _ = register.put_listing(home, none, typed)

  (row, is_skipped) = each(
    ("A1,2027-02-20,posted,999,12 Elm St,,,Ann Lee", true),
    ("A1,2027-02-21,price,999", true),
    ("A1,2027-03-01,sold,998", true),
    ("A1,2027-03-01,withdrawn,5", true),
    ("A1,2027-02-21,price,998", false),
    ("B2,2027-02-20,posted,999,12 Elm St,,,Ann Lee", false),
  )

  [outcome] = take_file(edit register, file_of([row])) else panic("there's one row")
  if is_skipped {
    expect outcome == :skipped
  } else {
    expect outcome is :problem(reason) and reason.starts_with("The price was read as $99")
  }
}
