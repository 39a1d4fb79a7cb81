// A bar for a true number of days, of which the first part is what was advertised.

// `longest` is the number of days that fills the bar's room.
pub view DayBar(advertised: F64, actual: F64, longest: F64) {
  <span class="day-bar" aria-hidden="true">
    <span class="true" style.width="{share(actual, longest)}%"></span>
    <span class="advertised" style.width="{share(advertised, longest)}%"></span>
  </span>
}

pub fn share(days: F64, longest: F64) -> F64 {
  if longest <= 0.0 { 0.0 } else { (days * 1000.0 / longest).round() / 10.0 }
}
