// Warns, on every screen, of entries that can't both be true.
import ../rules/conflicts { conflicts_in }
import ../rules/places { Place }
import ../state/desk
import ../words/format { date, dollars }

pub view ConflictNotice() {
  live found = conflicts_in(desk.register)

  if @found.is_empty() { return }

  <div class="alert warning conflicts" role="status">
    <div>
      <strong>"These homes' days and badges may be wrong, because their entries disagree."</strong>
      <ul>
        for at, conflict in @found key at {
          <li>
            match conflict {
              :sold_twice(place, first, again) => {
                <HomeLink place={place}/>
                " is marked sold on {date(first)}, and again on {date(again)} by a listing that the first sale had ended. Remove the wrong sale."
              }
              :priced_twice(place, day, first, again) => {
                <HomeLink place={place}/>
                " is marked sold on {date(day)} for both {dollars(first)} and {dollars(again)}. Remove the wrong sale."
              }
              :entered_twice(first, again) => {
                <HomeLink place={first}/>" is also entered as "<HomeLink place={again}/>
                ". Enter all its listings under one of them, and remove the other."
              }
            }
          </li>
        }
      </ul>
    </div>
  </div>
}

view HomeLink(place: Place) {
  <a href="/homes/{Int(place.home)}">{place.address}</a>
}
