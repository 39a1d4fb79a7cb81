// The controls that every screen's figures depend on: the gap rule, the badges and the day.
import icons { Icon }
import time
import widgets/menus
import ../rules/days { date_of, day_of }
import ../rules/policy { BadgeDays, Policy, largest_least_cut, longest_gap }
import ../state/calendar
import ../state/desk
import ../words/format { day_count }

pub view RuleBar() {
  <div class="rule-bar" class.in-past={calendar.is_in_past}>
    <label class="gap">
      <span>"Join a relisting within " <strong>{day_count(desk.policy.gap)}</strong></span>
      <input
        type="range"
        aria-label="Gap in days"
        min="0"
        max={longest_gap}
        value={desk.policy.gap}
        on.input={desk.set_policy(Policy { ..desk.policy, gap: value })}
      />
    </label>
    <menus.Popover popup_label="Badge rules" class="ghost small">
      view label() { <Icon name={icons.tags}/>"Badge rules" }
      <BadgeRules/>
    </menus.Popover>
    <ViewedDay/>
  </div>
}

view BadgeRules() {
  <div class="stack">
    <BadgeSlider
      name="New"
      days={desk.policy.new_days}
      on.slide={desk.set_policy(Policy { ..desk.policy, new_days: value })}
    >
      "It's deserved only at the start of an effort, and not at each relisting."
    </BadgeSlider>
    <BadgeSlider
      name="Reduced"
      days={desk.policy.reduced_days}
      on.slide={desk.set_policy(Policy { ..desk.policy, reduced_days: value })}
    >
      "It's deserved only for a price below the lowest earlier one in the same effort."
    </BadgeSlider>
    <label>
      <span>"The least cut for “Reduced” is " <strong>"{desk.policy.least_cut}%"</strong></span>
      <input
        type="range"
        aria-label="Least cut"
        min="0"
        max={largest_least_cut}
        value={desk.policy.least_cut}
        on.input={desk.set_policy(Policy { ..desk.policy, least_cut: value })}
      />
      <small>
        "Small cuts add up, from the price that last earned it, or else the first price."
      </small>
    </label>
    <button disabled={desk.policy == Policy {}} on.click={desk.set_policy(Policy {})}>
      "Reset these and the gap"
    </button>
  </div>
}

view BadgeSlider(name: Str, days: BadgeDays, children: view(), on.slide: BadgeDays) {
  <label>
    <span>"“{name}” lasts " <strong>{day_count(days)}</strong></span>
    <input
      type="range"
      aria-label="Days for {name}"
      min="1"
      max="90"
      value={days}
      on.input={on.slide(value)}
    />
    <small>children()</small>
  </label>
}

view ViewedDay() {
  // The field has a var of its own, since a half-typed year such as 0020 isn't a day to show.
  var typed: time.Date? = none

  task follow_viewed_day {
    restart on calendar.viewed_day

    @typed = date_of(calendar.viewed_day)
  }

  fn show_typed() {
    if @typed is some(chosen) and day_of(chosen) is some(day) { calendar.view_as_of(day) }
  }

  <div class="viewed-day">
    if calendar.is_in_past {
      <button class="small" on.click={calendar.view_today()}>"Back to today"</button>
    }
    <label>
      "As of"
      <input
        type="date"
        value={edit @typed}
        on.change={show_typed()}
        on.blur={@typed = date_of(calendar.viewed_day)}
      />
    </label>
  </div>
}
