// Removing something asks no question, since Undo brings it back.
import widgets/toasts
import ../rules/refusal { Refusal }
import ../rules/register { Register }
import ../state/desk

// Returns false if the register refused.
pub fn remove(what: Str, removal: pure fn(edit Register) fails Refusal) -> ignorable Bool {
  desk.change(removal) catch refusal {
    toasts.show(refusal.message(), kind: :error)
    return false
  }

  toasts.show("Removed {what}. Undo brings it back.")
  true
}
