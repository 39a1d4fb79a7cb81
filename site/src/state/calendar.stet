// Today's date, and the day that the register is being looked at as of.
import locale
import ../rules/days { Day, day_of }

pub var today = local_day()

// It's none while the page shows the present, so that it moves on at midnight.
var past_day: Day? = none

pub live viewed_day: Day = min(@past_day else @today, @today)
pub live is_in_past = @viewed_day < @today

fn local_day() -> Day {
  date = locale.local_date(Clock.now()) else return 0
  day_of(date) else 0
}

task follow_the_clock {
  loop {
    await sleep(1m)
    @today = local_day()
  }
}

pub fn view_as_of(day: Day) {
  @past_day = if day < @today { day } else { none }
}

pub fn view_today() { @past_day = none }

// Comes back to the present if something that has just been recorded would otherwise be hidden.
pub fn reveal_day(day: Day) {
  if day > @viewed_day { view_today() }
}

// The day that will be on show once `reveal_day` has been given this one.
pub fn shown_after(day: Day) -> Day {
  if day > @viewed_day { @today } else { @viewed_day }
}
