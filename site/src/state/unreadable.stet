// Saved registers that can't be read, which are kept until the editor discards them.
import storage
import ./desk { register_key }

// Before the slot saves over such a text, it copies it to this key, or to this key and a number.
// Stet chooses that name.
const copy_key = "{register_key}.unread"

// `is_current` says that nothing has been saved over it yet.
pub data Unreadable { text: Text, is_current: Bool }

pub var found: List<Unreadable> = []

live other_tabs = storage.watch(register_key, on.outside_change: look_again())

task follow_the_register {
  restart on desk.register, desk.is_unreadable

  look_again()
}

fn copy_keys() -> List<Text> {
  Storage.keys(:unsent).filter(key => key.starts_with(copy_key))
}

fn look_again() {
  current = desk.unreadable_text()
  texts = [copy current] + copy_keys().map(key => Storage.get(:unsent, key))
  @found = Set.of(texts.filter_map(it => it))
    .keys()
    .map(text => Unreadable { text, is_current: text == current })
}

// This goes by the text and not by its key, since another tab may have saved meanwhile.
pub fn discard(text: Str) {
  if desk.unreadable_text() == text { desk.erase_unreadable() }
  for key in copy_keys() {
    if Storage.get(:unsent, key) == text { _ = Storage.set(:unsent, key, none) }
  }

  // That may have made room for a register that's unsaved.
  desk.retry_save()
  look_again()
}
