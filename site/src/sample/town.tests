import ../rules/policy { Policy }
import ../rules/survey { BadgeCount, Tally }

const today = 20_000

test "each home in the sample tells the story that it's meant to" {
  listed = survey.on_site(survey.all_efforts(sample(today), 90, today), Policy {}, today)
  told = listed.map(it => {
    found = it.audit
    "{it.place.address}: {found.advertised_days}/{found.true_days} {found.new.name} {found.reduced.name}"
  })

  expect told == [
    "31 Furnace Lane: 11/120 undeserved undeserved",
    "14 Alder Court: 4/167 undeserved absent",
    "2 Orchard Row, Upper flat: 12/102 undeserved missed",
    "8 Quay Street: 62/132 absent undeserved",
    "77 Millrace Road: 8/60 undeserved absent",
    "3 Beacon Hill: 34/88 absent absent",
    "40 Chandler Street: 70/109 absent absent",
    "2 Orchard Row, Attic studio: 6/6 deserved absent",
    "63 Meadow Road: 7/7 deserved absent",
    "5 Heron Walk: 10/10 deserved absent",
    "19 Linden Avenue: 58/58 absent deserved",
    "31 Furnace Lane: 120/120 absent absent",
  ]
  expect survey.tally(listed) == Tally {
    listings: 12,
    misleading: 7,
    new: BadgeCount { shown: 7, deserved: 3 },
    reduced: BadgeCount { shown: 3, deserved: 1 },
    most_hidden: 163,
  }
}

test "the sample can be made on any day" {
  expect sample(0).homes.size == 63 and sample(2_932_896).homes.size == 63
}
