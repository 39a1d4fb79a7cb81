// Reads what has been typed into a form, or says what's wrong with it.
import time
import ../rules/days { Day, day_of }
import ../rules/listing { Price }
import ../rules/names { Name }
import ../rules/refusal { Refusal }

pub data Mistake { message: Text }

// `what` finishes the sentence "Enter …".
pub fn read_name(typed: Str, what: Str) -> Name {
  names.tidy(typed) else fail Mistake { message: "Enter {what}." }
}

// Reads whole dollars, such as "450000", "$450,000" or "450k". Commas have to be in threes, since
// "45,00" is more likely a slip than a price.
pub fn parse_price(typed: Str) -> Price? {
  lower = typed.trim().lower_ascii()
  bare = (lower.strip_prefix("$") else lower).trim()
  (digits, unit) = if bare.strip_suffix("k") is some(thousands) {
    (thousands, 1000)
  } else {
    (bare, 1)
  }

  number = try digits.replace(",", "").parse_digits(10)
  if digits.has(',') and digits != number.with_commas() { return none }
  Price.of(try number.checked_mul(unit))
}

pub fn read_price(typed: Str) -> Price {
  parse_price(typed)
    else fail Mistake { message: "Enter a price in whole dollars, such as 450,000." }
}

pub fn past_day(date: time.Date?, today: Day) -> Day? {
  day = try day_of(try date)
  if day <= today { day } else { none }
}

pub fn read_day(date: time.Date?, what: Str, today: Day) -> Day {
  if date is none { fail Mistake { message: "Enter {what}." } }
  past_day(date, today)
    else fail Mistake { message: "Check {what}, which has to be between 1970 and today." }
}

// Tries to save a form, and gives the sentence to show if that can't be done.
pub fn problem_with(save: fn() fails Mistake | Refusal) -> Text? {
  save() catch failure {
    return match failure {
      Mistake(mistake) => mistake.message
      Refusal(refusal) => refusal.message()
    }
  }

  none
}
