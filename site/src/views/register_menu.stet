// The menu for the register as a whole: importing, exporting, restoring and starting over.
import browser
import icons { Icon }
import json
import widgets/dialog
import widgets/menus { Menu, MenuItem }
import ../rules/days { date_of }
import ../rules/register { Register }
import ../sample/town
import ../state/calendar
import ../state/desk
import ../words/verdict_sheet { verdict_sheet }
import ./file_drop { FileDrop }
import ./import_dialog { ImportDialog }
import ./register_actions

pub view RegisterMenu() {
  var is_importing = false
  var is_restoring = false

  <Menu aria-label="Backups and files" data-tip="Backups and files" class="ghost icon">
    view label() { <Icon name={icons.archive}/> }
    <MenuItem on.click={@is_importing = true}>"Import a spreadsheet (CSV)"</MenuItem>
    <MenuItem on.click={download_verdicts()}>"Download the verdicts (CSV)"</MenuItem>
    <MenuItem on.click={register_actions.download_backup()}>"Download a backup"</MenuItem>
    <MenuItem on.click={@is_restoring = true}>"Restore a backup"</MenuItem>
    <MenuItem
      on.click={register_actions.start_over(town.sample(calendar.today), "the sample town")}
    >
      "Load the sample town"
    </MenuItem>
    <MenuItem
      class="danger"
      on.click={register_actions.start_over(Register(), "an empty register")}
    >
      "Start an empty register"
    </MenuItem>
  </Menu>
  if @is_importing { <ImportDialog on.close={@is_importing = false}/> }
  if @is_restoring { <RestoreDialog on.close={@is_restoring = false}/> }
}

fn download_verdicts() {
  sheet = verdict_sheet(desk.on_site, desk.register)
  Files.download(File([sheet], "verdicts-{date_of(calendar.viewed_day)}.csv"))
}

view RestoreDialog(on.close) {
  var problem: Text? = none

  action restore(file: File) {
    skip if running

    text = await Files.read_text(file)
    if json.try_decode<Register>(text else "") is some(backup) {
      register_actions.start_over(backup, "the backup")
      await on.close()
    } else {
      @problem =
        "{Files.name(file)} isn't a backup of a register, or it's damaged. Nothing has changed."
    }
  }

  <dialog.Dialog aria-label="Restore a backup" on.close={on.close()}>
    <div class="stack">
      <h2>"Restore a backup"</h2>
      <FileDrop accept=".json" problem={edit @problem} on.file={restore(value)}>
        "Drop a backup here. It takes the place of the whole register."
      </FileDrop>
      <button class="end" on.click={on.close()}>"Cancel"</button>
    </div>
  </dialog.Dialog>
}
