// Reads what has been typed into a form, or says what's wrong with it.
import ../rules/names { Name }
import ../rules/register { Refusal }

pub data Mistake { message: Text }

// `what` finishes the sentence "Enter …".
pub fn read_name(typed: Str, what: Str) -> Name {
  names.tidy(typed) else fail Mistake { message: "Enter {what}." }
}

// Tries to save a form, and gives the sentence to show if that can't be done.
pub fn problem_with(save: fn() fails Mistake | Refusal) -> Text? {
  save() catch failure {
    return match failure {
      Mistake(mistake) => mistake.message
      Refusal(refusal) => refusal.message()
    }
  }

  none
}
