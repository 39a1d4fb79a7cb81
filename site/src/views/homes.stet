// Every home and apartment in the register, each with its latest selling effort.
import fields
import icons { Icon }
import extra/data_table { DataTable, FilterOption, Query, column }
import ../forms/home_form { HomeForm }
import ../rules/effort { Effort }
import ../rules/home { Home }
import ../rules/listing { Part }
import ../state/calendar
import ../state/desk
import ../words/format { dollars }
import ../words/history { Status, status_of }
import ./effort_card { StatusBadge }
import ./layout { Layout }

data HomeRow {
  id: Text,
  home: Int,
  address: Text,
  neighborhood: Text,
  status: Status,
  listings: Int?,
  days: Int?,
  price: Int?,
  cut: Int?,
}

HomeRow is fields.Fields

fn row_for(home: Home, position: Int, part: Part, latest: read Effort?) -> HomeRow {
  HomeRow {
    id: "{Int(home.id)}-{position}",
    home: Int(home.id),
    address: home.full_address(part),
    neighborhood: home.neighborhood,
    status: latest.map(it => status_of(it)) else :unlisted,
    listings: latest?.stints.size,
    days: latest?.days_on_market(),
    price: latest?.latest_price(),
    cut: latest.map(it => it.first_price() - it.latest_price()),
  }
}

fn rows_for(home: Home) -> List<HomeRow> {
  var rows = List<HomeRow>()
  for position, part in home.parts() {
    efforts = home.efforts(part, desk.policy.gap, calendar.viewed_day)

    // A divided house that was never offered whole is shown by its apartments alone.
    if part == :whole and efforts.is_empty() and not home.apartments.is_empty() { continue }
    rows.push(row_for(home, position, part, efforts.last()))
  }

  rows
}

pub view Homes(
  edit search: Text = "",
  edit filter: Text = "",
  edit sort: Text = "",
  edit page: Int = 1,
  edit page_size: Int = 25,
) at "/homes" in Layout {
  var is_adding = false

  live rows = desk.register.homes.values().flat_map(home => rows_for(home))
  live columns = [
    column("address", "Address"),
    column("neighborhood", "Neighborhood", filter: true),
    column("status", "Status", options: Status.all.map(it => FilterOption {
      value: it.name,
      label: it.label,
    })),
    column("listings", "Listings", searchable: false),
    column("days", "True days", searchable: false),
    column("price", "Latest price", searchable: false),
    column("cut", "Total cut", searchable: false),
  ]
  live query = Query {
    search: @search,
    filter: @filter,
    sort: @sort,
    page: @page,
    page_size: @page_size,
  }

  live table = data_table.table(
    @rows,
    row => row.id,
    @columns,
    @query,
    on.query: (@search, @filter, @sort, @page, @page_size) = value.parts(),
  )

  <title>"Homes · Listing Register"</title>
  <div class="lede">
    <hgroup>
      <h1>"Homes"</h1>
      <p>
        "Every home and apartment in the register, with the figures of its latest selling effort."
      </p>
    </hgroup>
    <button class="primary" on.click={@is_adding = true}>
      <Icon name={icons.plus}/>"Add a home"
    </button>
  </div>
  if @is_adding { <HomeForm on.close={@is_adding = false}/> }
  <div class="panel">
    <DataTable
      table={@table}
      label="Homes"
      empty="There are no homes yet. Add one, and then its listings."
    >
      view cell(row, field) {
        match field {
          "address" => <a class="row-link" href="/homes/{row.home}">{row.address}</a>
          "status" => <StatusBadge status={row.status}/>
          "price" => if row.price is some(price) { "{dollars(price)}" }
          "cut" => if row.cut is some(cut) { "{cut_text(cut)}" }
          else => "{@table.cell_text(row, field)}"
        }
      }
    </DataTable>
  </div>
}

fn cut_text(cut: Int) -> Text {
  if cut < 0 { "Up {dollars(-cut)}" } else if cut == 0 { "None" } else { dollars(cut) }
}
