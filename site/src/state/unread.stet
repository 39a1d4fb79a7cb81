// Saved registers that can't be read, which are kept until the editor discards them.
import json
import storage
import ../rules/register { Register }
import ./desk { register_key }

// Before the slot saves over such a text, it copies it to this key, or to this key and a number.
const copy_key = "{register_key}.unread"

// `is_current` says that nothing has been saved over it yet.
pub data Unread { text: Text, is_current: Bool }

pub var found: List<Unread> = []

live other_tabs = storage.watch(register_key, on.outside_change: look_again())

task follow_the_register {
  restart on desk.register, desk.is_unreadable

  look_again()
}

fn copy_keys() -> List<Text> {
  Storage.keys(:unsent).filter(key => key.starts_with(copy_key))
}

// The text is read again, since a slot that has failed to save doesn't hear another tab replace it.
fn current_text() -> Text? {
  if not desk.is_unreadable { return none }
  text = try Storage.get(:unsent, register_key)
  if json.try_decode<Register>(text) is none { text } else { none }
}

fn look_again() {
  current = current_text()
  texts = [copy current] + copy_keys().map(key => Storage.get(:unsent, key))
  @found = Set.of(texts.filter_map(it => it))
    .keys()
    .map(text => Unread { text, is_current: text == current })
}

// This goes by the text and not by its key, since another tab may have saved meanwhile.
pub fn discard(text: Str) {
  if current_text() == text { desk.erase_unreadable() }
  for key in copy_keys() {
    if Storage.get(:unsent, key) == text { _ = Storage.set(:unsent, key, none) }
  }

  // There may be room now. But a slot that still holds this text would only set it aside again.
  is_stale = desk.is_unreadable and current_text() is none
  if not is_stale { desk.retry_save() }
  look_again()
}
