// What's done with the register as a whole, by its menu, the notices and an import.
import browser
import json
import router
import widgets/dialog
import widgets/toasts
import ../rules/days { date_of }
import ../rules/register { Register }
import ../state/calendar
import ../state/desk

pub action start_over(replacement: Register, name: Text) {
  skip if running

  if not desk.is_sample and not desk.register.is_empty() {
    is_sure = await dialog.confirm(
      "Replace the register with {name}?",
      detail: "Undo can bring it back, but only until this page is closed or reloaded.",
      accept: "Replace",
      is_destructive: true,
    )
    if not is_sure { return }
  }

  desk.change(it => it = replacement)
  calendar.view_today()
  router.push("/")
  report_change(saved: "Opened {name}.", unsaved: "Opened {name}, but it isn't saved.")
}

pub fn download_backup() {
  Files.download(File([json.encode(desk.register)], "register-{date_of(calendar.today)}.json"))
}

// Tells of a change that has just been made, which is a success only if it was saved.
pub fn report_change(saved: Str, unsaved: Str) {
  if desk.is_unsaved {
    toasts.show(unsaved, kind: :warning)
  } else {
    toasts.show(saved, kind: :success)
  }
}
