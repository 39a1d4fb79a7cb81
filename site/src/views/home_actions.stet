// The buttons that change a home or one of its apartments, and the forms that they open.
import icons { Icon }
import router
import widgets/menus { Menu, MenuItem }
import ../forms/apartment_form { ApartmentForm }
import ../forms/home_form { HomeForm }
import ../forms/listing_form { ListingForm }
import ../forms/removal { remove }
import ../rules/home { Home }
import ../rules/listing { ApartmentId }

type Form = address | apartment | listing

pub view HomeActions(home: Home) {
  var open: Form? = none

  fn remove_home() {
    id = home.id
    if remove(home.address, it => it.remove_home(id)) { router.push("/homes") }
  }

  <div class="row">
    <button class="primary" on.click={@open = :listing}>
      <Icon name={icons.plus}/>"Add a listing"
    </button>
    <Menu aria-label="More for this home" class="icon">
      view label() { <Icon name={icons.ellipsis}/> }
      <MenuItem on.click={@open = :address}>"Edit the address"</MenuItem>
      <MenuItem on.click={@open = :apartment}>
        if home.apartments.is_empty() { "Divide into apartments" } else { "Add an apartment" }
      </MenuItem>
      <MenuItem class="danger" on.click={remove_home()}>
        "Remove the home and its listings"
      </MenuItem>
    </Menu>
  </div>
  if @open == :listing { <ListingForm home={home} on.close={@open = none}/> }
  if @open == :address { <HomeForm home={home} on.close={@open = none}/> }
  if @open == :apartment { <ApartmentForm home={home} on.close={@open = none}/> }
}

pub view ApartmentActions(home: Home, id: ApartmentId) {
  var is_renaming = false

  live name = home.part_name(:apartment(id))

  fn remove_apartment() {
    (home_id, apartment) = (home.id, id)
    remove(@name, it => it.remove_apartment(home_id, apartment))
  }

  <Menu aria-label="More for {@name}" class="ghost icon small">
    view label() { <Icon name={icons.ellipsis}/> }
    <MenuItem on.click={@is_renaming = true}>"Rename"</MenuItem>
    <MenuItem class="danger" on.click={remove_apartment()}>"Remove the apartment"</MenuItem>
  </Menu>
  if @is_renaming {
    <ApartmentForm home={home} apartment={id} on.close={@is_renaming = false}/>
  }
}
