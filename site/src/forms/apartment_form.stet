// Divides a home by adding an apartment, or renames one.
import ../rules/home { Home }
import ../rules/listing { ApartmentId }
import ../state/desk
import ./entries { problem_with, read_name }
import ./form_dialog { FormDialog }

pub view ApartmentForm(home: Home, apartment: ApartmentId? = none, on.close) {
  var typed: Text = apartment.map(id => home.part_name(:apartment(id))) else ""
  var problem: Text? = none

  fn save() {
    (home_id, known) = (home.id, apartment)
    name = read_name(@typed, "the apartment's name or number")
    _ = desk.change(it => it.put_apartment(home_id, known, name))
    on.close()
  }

  <FormDialog
    title={if apartment is none { "Add an apartment" } else { "Rename the apartment" }}
    accept="Save apartment"
    problem={@problem}
    on.submit={@problem = problem_with(() => save())}
    on.close={on.close()}
  >
    <p class="muted">
      "Each apartment has its own selling efforts, and its prices are never compared with the whole house's."
    </p>
    <label>
      "Name or number" <input value={edit @typed} placeholder="Apartment 2" autocomplete="off"/>
    </label>
  </FormDialog>
}
