// The register and the policy, which are saved in the browser, and what follows from them.
//
// Two things can go wrong. The register on show is *unsaved* if a reload would lose it, and a text
// in storage is *unreadable* if it isn't a register. unreadable.stet keeps track of those texts.
//
// After a save fails, the register's slot keeps the change but stops hearing other tabs, so what it
// knows of storage may be out of date. Its `set` would then erase another tab's work, whereas its
// `change` saves only if no other tab has, and otherwise goes on failing.
import json
import storage
import extra/undo
import ../rules/listing { AgentId }
import ../rules/policy { Policy }
import ../rules/refusal { Refusal }
import ../rules/register { Register }
import ../rules/survey
import ../sample/town
import ./calendar

pub const register_key = "register"

var history = undo.History<Register>.new(max_steps: 100)

// The sample stands in until something is saved. The area `:unsent` survives a browser's crash.
// After another tab's change, Undo would erase that tab's work, so the history is dropped.
live saved_register = storage.slot(
  register_key,
  town.sample(calendar.today),
  area: :unsent,
  shows_notice: false,
  on.outside_change: @history.clear(),
)

live saved_policy = storage.slot("policy", Policy {})

// If Undo brings back the town that an import replaced, the next import has to replace it too.
var replaced_sample: Register? = none

pub live register = @saved_register.value
pub live is_sample = @saved_register.found is none or @replaced_sample == @register
pub live is_unreadable = @saved_register.is_unreadable

// Whether a reload would lose the register on show, as it also would once its saved text is
// damaged.
pub live is_unsaved = @saved_register.has_failed or (@is_unreadable and not @is_sample)

pub live policy = @saved_policy.value
pub live efforts = survey.all_efforts(@register, @policy.gap, calendar.viewed_day)
pub live on_site = survey.on_site(@efforts, @policy, calendar.viewed_day)
pub live can_undo = @history.can_undo()
pub live can_redo = @history.can_redo()

pub fn agent_name(id: AgentId) -> Text { @register.agents.get(id)?.name else "An agent" }

pub fn set_policy(chosen: Policy) { @saved_policy.set(chosen) }

// Makes a change as one step of the history, unless the register refuses it.
pub fn change<R: Owned>(make_change: pure fn(edit Register) -> R fails Refusal) -> R {
  (before, made) = @saved_register.change(it => (copy it, make_change(edit it)))
  if before != @register { @history.record(before) }
  made
}

// Puts in what an import makes of the register on show. Returns false, and changes nothing, if
// another tab has saved since that was worked out.
pub fn put_import(imported: Register) -> Bool {
  (shown, was_sample) = (copy @register, @is_sample)
  is_put = change(it => {
    if it != shown { return false }
    it = imported
    true
  })

  if is_put and was_sample { @replaced_sample = shown }
  is_put
}

pub fn undo_change() -> Bool {
  var restored = copy @register
  if not @history.undo(edit restored) { return false }
  put_back(restored)
  true
}

pub fn redo_change() -> Bool {
  var restored = copy @register
  if not @history.redo(edit restored) { return false }
  put_back(restored)
  true
}

// This isn't a `set`, so that Undo in a tab that's unsaved can't erase another tab's work.
fn put_back(restored: Register) { @saved_register.change(it => it = restored) }

// What's saved as the register, if it can't be read. This looks in storage, since another tab may
// have replaced it without the slot hearing.
pub fn unreadable_text() -> Text? {
  if not @is_unreadable { return none }
  text = try Storage.get(:unsent, register_key)
  if json.try_decode<Register>(text) is none { text } else { none }
}

// Erases what's saved as the register, for when it can't be read. If the editor's own register is
// on show all the same, that's saved in its place.
pub fn erase_unreadable() {
  own = copy @saved_register.found
  _ = Storage.set(:unsent, register_key, none)
  @saved_register.read_again()
  if own is some(shown) { @saved_register.set(shown) }
}

// Tries again to save the register on show, if the last try failed.
pub fn retry_save() {
  if not @saved_register.has_failed { return }

  // A slot copies an unreadable text aside as it saves. If it still holds one that has gone from
  // storage, that would bring back what the editor has just discarded.
  if @is_unreadable and unreadable_text() is none { return }

  // A slot saves after any change, and an empty one is the only way to save without a `set`.
  @saved_register.change(_ => {})
}
