// The agents, and how often each one's listings mislead.
import fields
import icons { Icon }
import extra/data_table { column }
import widgets/menus { Menu, MenuItem }
import ../forms/agent_form { AgentForm }
import ../forms/removal { remove }
import ../rules/conduct { Conduct }
import ../rules/listing { AgentId }
import ../rules/register { Agent }
import ../state/desk
import ./layout { Layout }

data AgentRow { id: Int, name: Text, agency: Text, conduct: Conduct }
AgentRow is fields.Fields

pub view Agents() at "/agents" in Layout {
  var is_adding = false

  live conducts = conduct.by_agent(desk.efforts, desk.on_site, desk.policy.gap)
  live rows = desk.register.agents.values().map(it => {
    AgentRow {
      id: Int(it.id),
      name: it.name,
      agency: it.agency,
      conduct: @conducts.get(it.id) else Conduct {},
    }
  })

  live columns = [
    column("name", "Agent"),
    column("agency", "Agency"),
    column("conduct.listings", "Listings"),
    column("conduct.relistings", "Relistings"),
    column("conduct.sales", "Sales"),
    column("conduct.on_site", "Up now"),
    column("conduct.false_badges", "Undeserved badges"),
    column("conduct.hidden_days", "Days left out"),
    data_table.actions_column("Actions"),
  ]
  live table =
    data_table.table(@rows, row => "{row.id}", @columns, default_sort: "-conduct.hidden_days")

  <title>"Agents · Listing Register"</title>
  <div class="lede">
    <hgroup>
      <h1>"Agents"</h1>
      <p>
        "A relisting brings a withdrawn home back within the same effort, or repeats one of the agent's own listings in it. The badges and the days left out are those of the listings that are up now."
      </p>
    </hgroup>
    <button class="primary" on.click={@is_adding = true}>
      <Icon name={icons.plus}/>"Add an agent"
    </button>
  </div>
  if @is_adding { <AgentForm on.close={@is_adding = false}/> }
  <div class="panel stack">
    <data_table.Table table={@table} label="Agents" empty="There are no agents yet.">
      view cell(row, field) {
        if field != "actions" {
          "{@table.cell_text(row, field)}"
        } else if desk.register.agents.get(AgentId(row.id)) is some(agent) {
          <AgentActions key={row.id} agent={agent}/>
        }
      }
    </data_table.Table>
    if @table.page_count > 1 { <data_table.Footer table={@table}/> }
  </div>
}

view AgentActions(agent: Agent) {
  var is_editing = false

  fn remove_agent() {
    id = agent.id
    remove(agent.name, it => it.remove_agent(id))
  }

  <Menu aria-label="More for {agent.name}" class="ghost icon small">
    view label() { <Icon name={icons.ellipsis}/> }
    <MenuItem on.click={@is_editing = true}>"Edit"</MenuItem>
    <MenuItem class="danger" on.click={remove_agent()}>"Remove the agent"</MenuItem>
  </Menu>
  if @is_editing {
    <AgentForm agent={agent} on.close={@is_editing = false}/>
  }
}
