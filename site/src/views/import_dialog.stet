// Imports a file of listings' events, once the editor has seen what it would do.
import browser
import router
import extra/data_table { column }
import widgets/dialog
import widgets/toasts
import ../importing/example { example_file }
import ../importing/plan { plan_import }
import ../importing/preview { Figure, NewAddress, Problem }
import ../importing/rows { rows_of }
import ../importing/sheet { Sheet }
import ../rules/register { Register }
import ../state/calendar
import ../state/desk
import ./file_drop { FileDrop }
import ./register_actions { report_change }

data Chosen { name: Text, sheet: Sheet }

pub view ImportDialog(on.close) {
  var chosen: Chosen? = none

  <dialog.Dialog class="import" aria-label="Import a spreadsheet" on.close={on.close()}>
    <div class="stack">
      <h2>"Import a spreadsheet"</h2>
      if @chosen is some(file) {
        <p>"From " <strong class="file-name">{file.name}</strong></p>
        <Preview sheet={file.sheet} on.back={@chosen = none} on.close={on.close()}/>
      } else {
        <Chooser on.read={@chosen = value}/>
        <Columns/>
        <footer>
          <button class="ghost" on.click={Files.download(File([example_file], "example.csv"))}>
            "Download an example"
          </button>
          <button on.click={on.close()}>"Cancel"</button>
        </footer>
      }
    </div>
  </dialog.Dialog>
}

view Chooser(on.read: Chosen) {
  var problem: Text? = none

  action open(file: File) {
    skip if running

    refused = "{Files.name(file)} can't be imported."
    text = await Files.read_text(file) else {
      @problem = "{refused} In your spreadsheet, save it as “CSV UTF-8”."
      return
    }

    sheet = Sheet.read(text) catch mistake {
      @problem = "{refused} {mistake.message}"
      return
    }

    await on.read(Chosen { name: Files.name(file), sheet })
  }

  <FileDrop accept=".csv" problem={edit @problem} on.file={open(value)}>
    "Drop a CSV file here. Nothing changes until you've seen what it would add."
  </FileDrop>
}

view Columns() {
  <p>
    "Row 1 names the columns, in any order, and has to have the first three of these. Each row after it is one event. Rows can come in any order, and any that are already on record are skipped."
  </p>
  <dl class="column-guide">
    <dt>"Reference"</dt>
    <dd>"Your site's name for the listing, such as A1. A relisting needs its own."</dd>
    <dt>"Date"</dt><dd>"The day of the event, such as 2027-01-15."</dd>
    <dt>"Event"</dt><dd>"“posted”, “price”, “fell through”, “withdrawn” or “sold”."</dd>
    <dt>"Price"</dt>
    <dd>
      "For “posted”, “price” and “sold”, such as 450000 or 450k. One with commas needs quotation marks round it."
    </dd>
    <dt>"Address, Agent"</dt>
    <dd>
      "For “posted”. Another event's address, if it has one, is checked against its listing's."
    </dd>
    <dt>"Apartment"</dt><dd>"For “posted”, unless it's the whole house."</dd>
    <dt>"Neighborhood"</dt><dd>"For “posted”, if the home is new."</dd>
    <dt>"Accepted"</dt><dd>"For “fell through”, the day that the offer was accepted."</dd>
  </dl>
}

// It follows the register, which another tab may change while it's open.
view Preview(sheet: Sheet, on.back, on.close) {
  live before = if desk.is_sample { Register() } else { desk.register }
  live plan = plan_import(@before, rows_of(sheet, calendar.today))
  live added = preview.additions(@before, @plan)
  live is_empty = @added.all(it => it.count == 0)
  live addresses = preview.new_addresses(@before, @plan)
  live problems = preview.problems(@plan)

  fn download_held() {
    Files.download(File([preview.held_file(sheet, @plan)], "held-back.csv"))
  }

  fn confirm() {
    was_sample = desk.is_sample
    if not desk.put_import(copy @plan.register) {
      toasts.show(
        "Another tab has just changed the register. Check the preview again.",
        kind: :error,
      )
      return
    }

    on.close()
    calendar.view_today()
    if was_sample { router.push("/") }
    report_change(
      saved: "Imported the file. Undo takes it back.",
      unsaved: "The import isn't saved, so a reload would lose it. Undo takes it back.",
    )
  }

  if @is_empty {
    <p class="alert" role="status">"This file has nothing to add."</p>
  } else if desk.is_sample {
    <p class="alert warning" role="status">"This import replaces the made-up town."</p>
  }
  <h3>"To be added"</h3>
  <Figures figures={@added}/>
  <h3>"To be left out"</h3>
  <Figures figures={preview.left_out(@plan)}/>
  if not @problems.is_empty() {
    <Problems problems={@problems} on.download={download_held()}/>
  }
  if not @addresses.is_empty() { <Addresses addresses={@addresses}/> }
  <footer>
    <button class="ghost" on.click={on.back()}>"Choose another file"</button>
    <button autofocus on.click={on.close()}>"Cancel"</button>
    <button class="primary" disabled={@is_empty} on.click={confirm()}>"Import"</button>
  </footer>
}

view Figures(figures: List<Figure>) {
  <dl class="figures">
    for figure in figures key figure.label {
      <div><dt>{figure.label}</dt><dd>{figure.count.with_commas()}</dd></div>
    }
  </dl>
}

view Problems(problems: List<Problem>, on.download) {
  live columns = [column("row", "Row"), column("reason", "Problem")]
  live table = data_table.table(problems, it => "{it.row}", @columns)

  <div class="stack problems">
    <div class="row">
      <h3>"Problems"</h3>
      <button class="small end" on.click={on.download()}>"Download the held-back rows"</button>
    </div>
    <p class="muted">
      "A problem holds back all of the file's rows for that home and its apartments, since half a history can give a false New."
    </p>
    <data_table.Table table={@table} label="Problems" cards={false}/>
    if @table.page_count > 1 {
      <data_table.Footer table={@table} label="Pages of problems"/>
    }
  </div>
}

view Addresses(addresses: List<NewAddress>) {
  live columns = [column("address", "Address"), column("neighborhood", "Neighborhood")]
  live table = data_table.table(addresses, it => it.id, @columns, default_sort: "address")

  <div class="stack addresses">
    <h3>"New addresses"</h3>
    <p class="muted">"Check their spelling. A misspelled address would split a home's history."</p>
    <data_table.Table table={@table} label="New addresses" cards={false}/>
    if @table.page_count > 1 {
      <data_table.Footer table={@table} label="Pages of addresses"/>
    }
  </div>
}
