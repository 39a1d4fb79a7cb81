import ./register { Register }

// Each row has the ways in which a keyboard or a web page writes one mark.
const look_alikes: List<List<Text>> = [
  [" ", "  ", "\t", "\u{a0}", "\u{2009}", "\u{202f}", "\u{3000}", " \u{200b} "],
  ["", "\u{ad}", "\u{200b}", "\u{200e}", "\u{2060}", "\u{feff}"],
  ["'", "’", "‘", "ʼ"],
  ["-", "\u{2010}", "\u{2011}", "–", "—"],
]

type Picks = [u8; 4]

fn written(picks: Picks) -> Name {
  marks = List.filled_by(4, at => copy look_alikes[at][Int(picks[at]) % look_alikes[at].size])
  (space, hidden, apostrophe, dash) = (marks[0], marks[1], marks[2], marks[3])
  tidy("{hidden}2{dash}4{space}O{apostrophe}De{hidden}ll{space}Row") else panic("it isn't blank")
}

test "names that look alike are one home, apartment, agent or neighborhood" (a: Picks, b: Picks) {
  (first, again) = (written(a), written(b))
  var register = Register()
  home = register.put_home(none, first, first)
  _ = register.put_apartment(home, none, first)
  _ = register.put_agent(none, first, first)
  expect register.put_home(none, again, "Harbor") fails _
  expect register.put_apartment(home, none, again) fails _
  expect register.put_agent(none, again, again) fails _
  _ = register.put_home(none, "1 Elm Street", again)
  expect register.neighborhoods() == [first]
}

test "a mark that can be seen still tells two addresses apart" {
  addresses = [
    "2-4 O'Dell Row", "24 O'Dell Row", "2 4 O'Dell Row", "2-4 O Dell Row", "2-4 O'Déll Row",
  ]
  expect Set.of(addresses.map(it => address_key(it))).size == addresses.size
}

const flats: List<Name> = ["Apt 2", "Apt. 2", "apt, 2", "Apt 3", "North flat", "N. flat", "S flat"]

test "two apartments are one just when their addresses would be as homes" {
  (first, again) = (flats[each(0..flats.size)], flats[each(0..flats.size)])
  var register = Register()
  home = register.put_home(none, "12 Elm Street", "Harbor")
  _ = register.put_apartment(home, none, first)
  if address_key("12 Elm Street, {first}") == address_key("12 Elm Street, {again}") {
    expect register.put_apartment(home, none, again) fails _
  } else {
    expect register.put_apartment(home, none, again) succeeds
  }
}

const apartment_two: List<Name> = [
  "Apt 2", "Apartment 2", "Unit 2", "#2", "# 2", "Apt #2", "Apt. #2", "Apt#2", "UNIT # 2",
]

test "Apartment, Apt, Unit and # are one word, in a name and in an address" {
  (first, again) =
    (apartment_two[each(0..apartment_two.size)], apartment_two[each(0..apartment_two.size)])
  var register = Register()
  home = register.put_home(none, "12 Elm Street", "Harbor")
  _ = register.put_apartment(home, none, first)
  expect register.put_apartment(home, none, again) fails :name_taken(_)
  expect register.put_home(none, "12 Elm St {again}", "Harbor") fails :address_taken(_)

  _ = register.put_home(none, "14 Elm Street, {first}", "Harbor")
  expect register.put_home(none, "14 Elm St {again}", "Harbor") fails :address_taken(_)
}

test "no other way of naming an apartment is matched" {
  others = ["Apt 2", "Flat 2", "2", "Apt 21", "Apt 2 2", "Apt2", "Suite 2", "No. 2", "Units 2"]
  expect Set.of(others.map(it => address_key(it))).size == others.size
}
