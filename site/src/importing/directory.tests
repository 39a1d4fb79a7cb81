import json
import ../forms/entries { problem_with }

test "an agent is found by name alone, unless two share it" {
  var register = Register()
  ann = register.put_agent(none, "Ann Lee", "Lee Homes")
  for agency in ["Key Realty", "Ray Homes"] { _ = register.put_agent(none, "Bob Ray", agency) }
  var directory = Directory(register)
  expect directory.agent("ANN LEE") == ann
  expect directory.agent("Cy Dunn") == directory.agent("cy dunn")
  expect problem_with(() => _ = directory.agent("Bob Ray"))
    == "2 agents are named Bob Ray, so there's no telling which is meant."
}

test "the two ways to spell an apartment are one place, whichever comes first" {
  (joined, split) = (PlaceName("7 Quay St #2"), PlaceName("7 Quay Street", apartment: "Apt 2"))
  (first, second, shown) =
    each((joined, split, "7 Quay St #2"), (split, joined, "7 Quay Street, Apt 2"))
  var directory = Directory(Register())
  id = directory.place(first, "Harbor")
  if each(true, false) { directory = Directory(directory.register) }
  expect directory.place(second, none) == id
  expect directory.register.homes.map((_, home) => home.full_address(id.part)) == [shown]
}

test "a new home needs a neighborhood, which keeps the spelling that it has" {
  var directory = Directory(Register())
  expect problem_with(() => _ = directory.place(PlaceName("1 Dock Road"), none))
    == "Enter the neighborhood of this new home."
  _ = directory.place(PlaceName("1 Dock Road"), "Old Town")
  _ = directory.place(PlaceName("1 Dock Rd", apartment: "Attic"), "Harbor")
  directory = Directory(directory.register)
  _ = directory.place(PlaceName("2 Dock Road"), "old town")
  expect directory.register.homes.size == 2 and directory.register.neighborhoods() == ["Old Town"]
}

test "an apartment isn't made a home, and a place that's entered twice isn't guessed at" {
  var directory = Directory(Register())
  _ = directory.place(PlaceName("7 Quay Street", apartment: "Apt 2"), "Harbor")
  _ = directory.place(PlaceName("9 Quay Street"), "Harbor")
  expect directory.place(
    PlaceName("7 Quay St #2", apartment: "Attic"),
    "Harbor",
  ) fails Refusal.address_taken("7 Quay Street, Apt 2")

  twice = json.encode(directory.register).replace("9 Quay Street", "7 Quay St #2")
  directory = Directory(json.decode<Register>(twice))
  expect problem_with(() => _ = directory.place(PlaceName("7 Quay St Unit 2"), none))
    == "7 Quay St Unit 2 is in the register twice. Put that right first."
}
