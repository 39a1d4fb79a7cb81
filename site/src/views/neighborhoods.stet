// Advertised and true selling times, by neighborhood.
import fields
import extra/data_table { column }
import ../rules/comparison { Summary, by_neighborhood, sales_of, summarize }
import ../state/desk
import ../words/format { median_days, percent }
import ./closer_look { CloserLook }
import ./day_bar { DayBar }
import ./layout { Layout }

data AreaRow {
  name: Text,
  sales: Int,
  advertised_days: F64,
  true_days: F64,
  advertised_cut: F64,
  true_cut: F64,
}

AreaRow is fields.Fields

fn row_for(name: Str, summary: Summary) -> AreaRow {
  Summary { sales, advertised_days, true_days, advertised_cut, true_cut, .. } = summary
  AreaRow { name, sales, advertised_days, true_days, advertised_cut, true_cut }
}

pub view Neighborhoods() at "/neighborhoods" in Layout {
  live sales = sales_of(desk.efforts)
  live rows = by_neighborhood(@sales).map(((name, summary)) => row_for(name, summary))

  <title>"Neighborhoods · Listing Register"</title>
  if summarize(@sales) is some(town) {
    <Headline town={town}/>
    <AreaTable rows={@rows}/>
    <CloserLook sales={@sales} areas={@rows.map(it => it.name).sorted()}/>
  } else {
    <div class="empty">
      <h1>"Nothing has sold yet"</h1>
      <p>"Once a listing is marked sold, its neighborhood's selling times are compared here."</p>
    </div>
  }
}

view Headline(town: Summary) {
  <div class="lede">
    <hgroup>
      <h1>
        if town.true_days == town.advertised_days {
          "Homes sell in {median_days(town.true_days)}, as advertised"
        } else {
          "“Sold in {median_days(town.advertised_days)}” really took {format.tenths(town.true_days)}"
        }
      </h1>
      <p>
        "The advertised time is that of the listing that made the sale. The true time counts every day of the effort on which the home was on the market. Times and cuts are medians."
      </p>
    </hgroup>
    <dl class="figures">
      <div>
        <dt>"Sales that took longer than advertised"</dt>
        <dd>"{town.understated} of {town.sales}"</dd>
      </div>
      <div>
        <dt>"Advertised cut, from asking to sale"</dt><dd>{percent(town.advertised_cut)}</dd>
      </div>
      <div><dt>"True cut, from the effort's first price"</dt><dd>{percent(town.true_cut)}</dd></div>
    </dl>
  </div>
}

view AreaTable(rows: List<AreaRow>) {
  live longest = F64(rows.map(it => it.true_days.ceil().to_int() else 0).max() else 0)
  live columns = [
    column("name", "Neighborhood"),
    column("bar", "Days to sell", width: 360, has_data: false),
    column("advertised_days", "Advertised days"),
    column("true_days", "True days"),
    column("advertised_cut", "Advertised cut"),
    column("true_cut", "True cut"),
    column("sales", "Sales"),
  ]
  live table = data_table.table(rows, row => row.name, @columns, default_sort: "-true_days")

  <div class="panel stack">
    <data_table.Table table={@table} label="Selling times by neighborhood">
      view cell(row, field) {
        match field {
          "bar" => <DayBar
            advertised={row.advertised_days}
            actual={row.true_days}
            longest={@longest}
          />
          "true_days" => <strong>{format.tenths(row.true_days)}</strong>
          "advertised_cut" => "{percent(row.advertised_cut)}"
          "true_cut" => <strong>{percent(row.true_cut)}</strong>
          else => "{@table.cell_text(row, field)}"
        }
      }
    </data_table.Table>
    if @table.page_count > 1 { <data_table.Footer table={@table}/> }
    <p class="key">
      <span class="key-shown">"Advertised"</span><span class="key-hidden">"Left out"</span>
    </p>
  </div>
}
