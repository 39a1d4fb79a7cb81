// Warns, on every screen, while the register on show isn't saved, and offers it as a backup.
import browser
import json
import widgets/toasts
import ../rules/days { date_of }
import ../state/calendar
import ../state/desk

pub view UnsavedNotice() {
  if not desk.is_unsaved { return }

  <div class="alert danger unsaved" role="alert">
    <div class="row">
      <p>
        <strong>"This register isn't saved."</strong>
        " A reload would lose your changes. Storage may be full, or another tab may have saved."
      </p>
      <button class="small" on.click={download_backup()}>"Download it as a backup"</button>
    </div>
  </div>
}

pub fn download_backup() {
  Files.download(File([json.encode(desk.register)], "register-{date_of(calendar.today)}.json"))
}

// Tells of a change that has just been made, which is a success only if it was saved.
pub fn report(saved: Str, unsaved: Str) {
  if desk.is_unsaved {
    toasts.show(unsaved, kind: :warning)
  } else {
    toasts.show(saved, kind: :success)
  }
}
