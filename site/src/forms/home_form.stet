// Adds a home, or corrects its address.
import router
import text_search
import widgets/combobox
import ../rules/home { Home }
import ../state/desk
import ./entries { problem_with, read_name }
import ./form_dialog { FormDialog }

pub view HomeForm(home: read Home? = none, on.close) {
  var address: Text = home?.address else ""
  var neighborhood: Text = home?.neighborhood else ""
  var problem: Text? = none

  live suggestions = desk.register.neighborhoods().filter(it => {
    it != @neighborhood and text_search.contains(it, @neighborhood)
  })

  fn save() {
    known = home?.id
    street = read_name(@address, "the address")
    area = read_name(@neighborhood, "the neighborhood")
    id = desk.change(it => it.put_home(known, street, area))
    on.close()
    if known is none { router.push("/homes/{Int(id)}") }
  }

  <FormDialog
    title={if home is none { "Add a home" } else { "Edit the address" }}
    accept="Save home"
    problem={@problem}
    on.submit={@problem = problem_with(() => save())}
    on.close={on.close()}
  >
    <label>
      "Address" <input value={edit @address} placeholder="12 Elm Street" autocomplete="off"/>
    </label>
    <label>
      "Neighborhood"
      <combobox.Combobox
        aria-label="Neighborhood"
        text={@neighborhood}
        options={@suggestions}
        on.input={@neighborhood = value}
        on.pick={@neighborhood = value}
      >
        view row(name) { "{name}" }
      </combobox.Combobox>
    </label>
  </FormDialog>
}
