// Adds an agent, or corrects their details.
import ../rules/names
import ../rules/register { Agent }
import ../state/desk
import ./entries { problem_with, read_name }
import ./form_dialog { FormDialog }

pub view AgentForm(agent: read Agent? = none, on.close) {
  var name: Text = agent?.name else ""
  var agency: Text = agent?.agency else ""
  var problem: Text? = none

  fn save() {
    (known, person, firm) =
      (agent?.id, read_name(@name, "the agent's name"), names.tidy(@agency) else "")
    _ = desk.change(it => it.put_agent(known, person, firm))
    on.close()
  }

  <FormDialog
    title={if agent is none { "Add an agent" } else { "Edit the agent" }}
    accept="Save agent"
    problem={@problem}
    on.submit={@problem = problem_with(() => save())}
    on.close={on.close()}
  >
    <label>"Full name" <input value={edit @name} autocomplete="off"/></label>
    <label>"Agency, if any" <input value={edit @agency} autocomplete="off"/></label>
  </FormDialog>
}
