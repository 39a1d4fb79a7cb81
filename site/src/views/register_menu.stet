// What can be done with the register as a whole: importing, exporting, restoring and starting over.
import browser
import icons { Icon }
import json
import router
import widgets/dialog
import widgets/menus { Menu, MenuItem }
import ../rules/days { date_of }
import ../rules/register { Register }
import ../sample/town
import ../state/calendar
import ../state/desk
import ../words/verdict_sheet { verdict_sheet }
import ./file_drop { FileDrop }
import ./import_dialog { ImportDialog }
import ./unsaved_notice { download_backup, report }

pub view RegisterMenu() {
  var is_importing = false
  var is_restoring = false

  <Menu aria-label="Backups and files" data-tip="Backups and files" class="ghost icon">
    view label() { <Icon name={icons.archive}/> }
    <MenuItem on.click={@is_importing = true}>"Import a spreadsheet (CSV)"</MenuItem>
    <MenuItem on.click={download_verdicts()}>"Download the verdicts (CSV)"</MenuItem>
    <MenuItem on.click={download_backup()}>"Download a backup"</MenuItem>
    <MenuItem on.click={@is_restoring = true}>"Restore a backup"</MenuItem>
    <MenuItem on.click={start_over(town.sample(calendar.today), "the sample town")}>
      "Load the sample town"
    </MenuItem>
    <MenuItem class="danger" on.click={start_over(Register(), "an empty register")}>
      "Start an empty register"
    </MenuItem>
  </Menu>
  if @is_importing { <ImportDialog on.close={@is_importing = false}/> }
  if @is_restoring { <RestoreDialog on.close={@is_restoring = false}/> }
}

// Says so if what's on show isn't the editor's own register, unless UnreadNotice is saying that.
pub view SampleNotice() {
  if desk.is_sample and not desk.is_unreadable {
    <p class="sample-notice">
      "This is a made-up town. Change anything in it, or "
      <button class="link" on.click={start_over(Register(), "an empty register")}>
        "start your own register"
      </button>
      "."
    </p>
  }
}

fn download_verdicts() {
  sheet = verdict_sheet(desk.on_site, desk.register)
  Files.download(File([sheet], "verdicts-{date_of(calendar.viewed_day)}.csv"))
}

action start_over(replacement: Register, name: Text) {
  skip if running

  if not desk.is_sample and not desk.register.is_empty() {
    is_sure = await dialog.confirm(
      "Replace the register with {name}?",
      detail: "Undo can bring it back, but only until this page is closed or reloaded.",
      accept: "Replace",
      is_destructive: true,
    )
    if not is_sure { return }
  }

  desk.change(it => it = replacement)
  calendar.view_today()
  router.push("/")
  report(saved: "Opened {name}.", unsaved: "Opened {name}, but it isn't saved.")
}

view RestoreDialog(on.close) {
  var problem: Text? = none

  action restore(file: File) {
    skip if running

    text = await Files.read_text(file)
    if json.try_decode<Register>(text else "") is some(backup) {
      start_over(backup, "the backup")
      await on.close()
    } else {
      @problem =
        "{Files.name(file)} isn't a backup of a register, or it's damaged. Nothing has changed."
    }
  }

  <dialog.Dialog aria-label="Restore a backup" on.close={on.close()}>
    <div class="stack">
      <h2>"Restore a backup"</h2>
      <FileDrop accept=".json" problem={edit @problem} on.file={restore(value)}>
        "Drop a backup here. It takes the place of the whole register."
      </FileDrop>
      <button class="end" on.click={on.close()}>"Cancel"</button>
    </div>
  </dialog.Dialog>
}
