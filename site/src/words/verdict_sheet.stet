// The verdicts as a spreadsheet, from which a listings site can set its badges and day counts.
import csv
import ../rules/badges { Verdict }
import ../rules/days { date_of }
import ../rules/register { Register }
import ../rules/survey { PlacedAudit }

const headings: List<Text> = [
  "Address", "Neighborhood", "Agent", "Posted", "Price", "First price of effort", "Advertised days",
  "True days", "Deserves New", "Deserves Reduced", "Left up after a sale", "Reference",
]

pub fn verdict_sheet(on_site: [PlacedAudit], register: Register) -> Text {
  var sheet = csv.Writer.for_people(',')
  sheet.write_row(headings)
  for listed in on_site {
    (audit, listing) = (listed.audit, listed.audit.stint.listing)
    sheet.write_row([
      listed.place.address,
      listed.place.neighborhood,
      register.agents[listing.agent].name,
      "{date_of(listing.posted())}",
      "{audit.asking.price}",
      "{audit.effort.first_price()}",
      "{audit.advertised_days}",
      "{audit.true_days}",
      yes_or_no(is_earned(audit.new)),
      yes_or_no(is_earned(audit.reduced)),
      yes_or_no(audit.is_left_up()),
      listing.reference else "",
    ])
  }

  sheet.take_text()
}

fn is_earned(verdict: Verdict) -> Bool { verdict is :deserved | :missed }

fn yes_or_no(is_so: Bool) -> Text {
  if is_so { "yes" } else { "no" }
}
