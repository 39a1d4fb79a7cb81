// Imports a file of listings' events, once the editor has seen what it would do.
import browser
import router
import uploads
import extra/data_table { column }
import widgets/dialog
import widgets/toasts
import ../importing/plan { plan_import }
import ../importing/preview { Figure, NewAddress, Problem }
import ../importing/rows { rows_of }
import ../importing/sheet { Sheet }
import ../rules/register { Register }
import ../state/calendar
import ../state/desk

pub view ImportDialog(on.close) {
  var chosen: Sheet? = none

  <dialog.Dialog class="import" aria-label="Import a spreadsheet" on.close={on.close()}>
    <div class="stack">
      <h2>"Import a spreadsheet"</h2>
      if @chosen is some(sheet) {
        <Preview sheet={sheet} on.back={@chosen = none} on.close={on.close()}/>
      } else {
        <Chooser on.read={@chosen = value}/>
        <button class="end" on.click={on.close()}>"Cancel"</button>
      }
    </div>
  </dialog.Dialog>
}

view Chooser(on.read: Sheet) {
  var problem: Text? = none

  action open(files: List<File>) {
    skip if running

    file = files.first() else return
    refused = "{Files.name(file)} can't be imported."
    text = await Files.read_text(file) else {
      @problem = "{refused} In your spreadsheet, save it as “CSV UTF-8”."
      return
    }

    sheet = Sheet.read(text) catch mistake {
      @problem = "{refused} {mistake.message}"
      return
    }

    await on.read(sheet)
  }

  <uploads.DropZone class="empty" on.files={open(value)}>
    <p>"Drop a CSV file here. Nothing changes until you've seen what it would add."</p>
    <uploads.FileButton accept=".csv" multiple={false} on.files={open(value)}>
      "Choose a file"
    </uploads.FileButton>
  </uploads.DropZone>
  if @problem is some(message) { <p class="alert danger" role="alert">{message}</p> }
}

// It follows the register, which another tab may change while it's open.
view Preview(sheet: Sheet, on.back, on.close) {
  live before = if desk.is_sample { Register() } else { desk.register }
  live plan = plan_import(@before, rows_of(sheet, calendar.today))
  live added = preview.additions(@before, @plan)
  live is_empty = @added.all(it => it.count == 0)
  live addresses = preview.new_addresses(@before, @plan)
  live problems = preview.problems(@plan)

  fn confirm() {
    was_sample = desk.is_sample
    if not desk.put_import(copy @plan.register) {
      toasts.show(
        "Another tab has just changed the register. Check the preview again.",
        kind: :error,
      )
      return
    }

    on.close()
    calendar.view_today()
    if was_sample { router.push("/") }
    toasts.show("Imported the file. Undo takes it back.", kind: :success)
  }

  if @is_empty {
    <p class="alert" role="status">"This file has nothing to add."</p>
  } else if desk.is_sample {
    <p class="alert warning" role="status">"This import replaces the made-up town."</p>
  }
  <h3>"To be added"</h3>
  <Figures figures={@added}/>
  <h3>"To be left out"</h3>
  <Figures figures={preview.left_out(@plan)}/>
  if not @problems.is_empty() { <Problems problems={@problems}/> }
  if not @addresses.is_empty() { <Addresses addresses={@addresses}/> }
  <footer>
    <button class="ghost" on.click={on.back()}>"Choose another file"</button>
    <button on.click={on.close()}>"Cancel"</button>
    <button class="primary" disabled={@is_empty} on.click={confirm()}>"Import"</button>
  </footer>
}

view Figures(figures: List<Figure>) {
  <dl class="figures">
    for figure in figures key figure.label {
      <div><dt>{figure.label}</dt><dd>{figure.count.with_commas()}</dd></div>
    }
  </dl>
}

view Problems(problems: List<Problem>) {
  live columns = [column("row", "Row"), column("reason", "Problem")]
  live table = data_table.table(problems, it => "{it.row}", @columns)

  <div class="stack problems">
    <h3>"Problems"</h3>
    <p class="muted">
      "A problem holds back all of the file's rows for that home and its apartments, since half a history can give a false New."
    </p>
    <data_table.Table table={@table} label="Problems"/>
    if @table.page_count > 1 {
      <data_table.Footer table={@table} label="Pages of problems"/>
    }
  </div>
}

view Addresses(addresses: List<NewAddress>) {
  live columns = [column("address", "Address"), column("neighborhood", "Neighborhood")]
  live table = data_table.table(addresses, it => it.id, @columns, default_sort: "address")

  <div class="stack addresses">
    <h3>"New addresses"</h3>
    <p class="muted">"Check their spelling. A misspelled address would split a home's history."</p>
    <data_table.Table table={@table} label="New addresses"/>
    if @table.page_count > 1 {
      <data_table.Footer table={@table} label="Pages of addresses"/>
    }
  </div>
}
