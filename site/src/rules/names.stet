// Compares the names that people type. A home that got into the register twice would have its
// history split between the two, which is just what a relisting seller hopes for.
import unicode

pub type Name = Text where not it.is_blank(), "can't be blank"

// Trims a name and closes up its spaces. It's none if nothing is left.
pub fn tidy(typed: Str) -> Name? {
  // A byte order mark has no width, but `words` would split at it.
  bare = typed.replace("\u{feff}", "")
  Name.of(unicode.words(bare).join(" "))
}

pub fn are_same(a: Str, b: Str) -> Bool { name_key(a) == name_key(b) }

// Text that's pasted from a web page, or typed on a phone, has marks that only look like plain
// ones.
pub fn name_key(name: Str) -> Text {
  var plain = ""
  for mark in name.chars {
    match mark {
      '‘' | '’' | 'ʼ' => plain.add("'")
      '\u{2010}'..='\u{2015}' => plain.add("-")
      else => if not unicode.is_default_ignorable(mark) { plain.push_char(mark) }
    }
  }

  unicode.words(unicode.name_key(plain)).join(" ")
}

// Two spellings of an address have the same key, as "12 Elm St." and "12 elm street" do. An
// apartment's name is part of its address, and so is compared in the same way.
pub fn address_key(address: Str) -> Text {
  bare = name_key(address).replace(".", " ").replace(",", " ").replace("#", " # ")
  var words = List<Text>()
  for word in bare.words() {
    short = abbreviation(word)

    // "Apt #2" says the same word twice.
    if not (short == "apt" and words.last() == "apt") { words.push(short) }
  }

  words.join(" ")
}

fn abbreviation(word: Str) -> Text {
  match word {
    "street" => "st"
    "avenue" => "ave"
    "road" => "rd"
    "lane" => "ln"
    "drive" => "dr"
    "court" => "ct"
    "place" => "pl"
    "terrace" => "ter"
    "boulevard" => "blvd"
    "north" => "n"
    "south" => "s"
    "east" => "e"
    "west" => "w"
    "apartment" | "unit" | "#" => "apt"
    else => word
  }
}

expect tidy("  12   Elm Street ") == "12 Elm Street" and tidy(" \u{a0} ") is none
expect address_key("12 N. Elm St.") == address_key("12 north elm  STREET")
expect address_key("12 Elm Street") != address_key("12 Elm Road")
expect address_key("12 Elm Street") != address_key("1 2 Elm Street")

expect address_key(
  "Street Avenue Road Lane Drive Court Place Terrace Boulevard North South East West"
) == "st ave rd ln dr ct pl ter blvd n s e w"
