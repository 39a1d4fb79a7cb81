// Warns, on every screen, while the register on show isn't saved, and offers it as a backup.
import ../state/desk
import ./register_actions { download_backup }

pub view UnsavedNotice() {
  if not desk.is_unsaved { return }

  <div class="alert danger unsaved" role="alert">
    <div class="row">
      <p>
        <strong>"This register isn't saved."</strong>
        " A reload would lose your changes. Storage may be full, or another tab may have saved."
      </p>
      <button class="small" on.click={download_backup()}>"Download it as a backup"</button>
    </div>
  </div>
}
