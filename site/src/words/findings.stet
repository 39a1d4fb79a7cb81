// Puts the reasons for an audit's verdicts into sentences.
import ../rules/badges { Audit }
import ../rules/days { Day }
import ../rules/home { Home }
import ../rules/left_up { sold_apartments }
import ../rules/survey { Origin }
import ./format { date, day_count, dollars }

pub type Tone = good | bad | plain

pub data Finding { tone: Tone, text: Text }

fn good(text: Str) -> Finding { Finding { tone: :good, text } }

fn bad(text: Str) -> Finding { Finding { tone: :bad, text } }

// The mark on a listing that's left up after a sale, and the reason for it.
pub data LeftUp { mark: Text, reason: Text }

pub fn left_up(audit: Audit, home: Home, today: Day) -> LeftUp? {
  if not audit.is_left_up() { return none }
  sold = sold_apartments(audit.stint, home.listings.values(), today).map(it => home.part_name(it))
  ended = "on {date(audit.stint.span.end)} ended this effort, but the listing is still up."
  if sold.is_empty() {
    LeftUp { mark: "Already sold", reason: "A sale {ended}" }
  } else {
    LeftUp { mark: "An apartment has sold", reason: "The sale of {sold.join(" and ")} {ended}" }
  }
}

pub fn findings(audit: Audit, origin: Origin, home: Home, today: Day) -> List<Finding> {
  if left_up(audit, home, today) is some(found) { return [bad(found.reason)] }

  reasons = [
    about_new(audit, origin),
    about_reduced(audit),
    about_small_cut(audit),
    about_days(audit),
  ]
  found = reasons.filter_map(it => it)
  if found.is_empty() {
    [Finding { tone: :plain, text: "This listing is what it seems." }]
  } else {
    found
  }
}

fn about_new(audit: Audit, origin: Origin) -> Finding? {
  if audit.new == :undeserved {
    return bad("Not new: it was first listed on {date(audit.effort.start())}.")
  }

  if audit.new != :deserved { return none }
  match origin {
    :first => good("New: this is the first effort to sell it.")
    :after_sale(day) => good("New: a sale on {date(day)} ended the last effort.")
    :after_gap(days) =>
      good("New: it came back after {day_count(days)}, which is more than the gap.")
  }
}

fn about_reduced(audit: Audit) -> Finding? {
  if audit.reduced == :absent { return none }
  match audit.standing {
    :first_price => none
    :not_lower(lowest) =>
      bad("Not reduced: it was already offered at {dollars(lowest.price)} on {date(lowest.day)}.")
    :undercut(lower) => bad(
      "Not reduced: another listing went lower, to {dollars(lower.price)}, on {date(lower.day)}."
    )
    :true_cut(lowest) => {
      earned = try audit.earned_by
      if earned != audit.asking {
        return good(
          "Reduced: its cut to {dollars(earned.price)} on {date(earned.day)} still counts."
        )
      }

      cut = "{dollars(lowest.price - audit.asking.price)} below its lowest earlier price"
      good(
        if audit.reduced == :missed {
          "Reduced, though it doesn't say so: {cut}."
        } else {
          "Reduced: {cut}."
        }
      )
    }
  }
}

fn about_small_cut(audit: Audit) -> Finding? {
  enough = "{dollars(try audit.price_needed)} or less would have been enough."
  cut = "cut to {dollars(audit.asking.price)} is too small"
  if audit.earned_by is not none {
    return Finding { tone: :plain, text: "The later {cut} to restart the badge's days. {enough}" }
  }

  Finding {
    tone: if audit.reduced == :undeserved { Tone.bad } else { :plain },
    text: "Not reduced: the {cut}. {enough}",
  }
}

fn about_days(audit: Audit) -> Finding? {
  if audit.hidden_days() == 0 { return none }
  bad("Its count leaves out {day_count(audit.hidden_days())} on the market.")
}
