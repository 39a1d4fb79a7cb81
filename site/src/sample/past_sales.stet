// Two years of sales for the sample town, so that its neighborhoods can be compared.
import random { Rng }
import ../rules/names { Name }
import ./author { Author, Broker, Step }

// `relisting` is the chance, in percent, that a listing is withdrawn and posted again.
table Area | title: Name        | street: Str      | sales: Int | thousands: Int | relisting: Int {
  harbor   | "Old Harbor"       | "Ropewalk"       | 11         | 620            | 75
  heights  | "Maple Heights"    | "Sycamore Drive" | 13         | 710            | 70
  foundry  | "Foundry District" | "Anvil Street"   | 9          | 430            | 62
  river    | "Riverside"        | "Weir View"      | 11         | 470            | 50
  larks    | "Larkfield"        | "Skylark Way"    | 9          | 390            | 12
}

const most_listings = 4

pub fn write(edit author: Author) {
  var rng = random.new(2)
  for area in Area.all {
    for at in 0..area.sales {
      author.begin_home("{at * 6 + rng.between(1, 6)} {area.street}", area.title)
      write_sale(edit author, area, edit rng)
    }
  }
}

// The history is planned as days from its start, and then placed so that it ends in the past.
fn write_sale(edit author: Author, area: Area, edit rng: Rng) {
  var stages = [Stage { rest: 0, days: rng.between(18, 65) }].list()
  while stages.size < most_listings and rng.below(100) < area.relisting {
    stages.push(Stage { rest: rng.between(2, 12) * rng.between(1, 14), days: rng.between(12, 55) })
  }

  var ago = stages.sum(it => it.rest + it.days) + rng.between(5, 600)
  var price = area.thousands * rng.between(80, 125) / 100
  for at, stage in stages {
    ago -= stage.rest
    opening = price
    var steps = List<Step>()
    if stage.days > 35 {
      price -= rng.between(5, 20)
      steps.push(:repriced(ago - 28, price))
    }

    end = ago - stage.days
    price -= rng.between(0, 12)
    steps.push(if at == stages.size - 1 { :sold(end, price) } else { :withdrawn(end) })
    author.list(broker_for(at > 0, edit rng), ago, opening, steps)
    ago = end
  }
}

// One listing, which is up for `days` after the home has been off the market for `rest`.
data Stage { rest: Int, days: Int }

fn broker_for(is_relisting: Bool, edit rng: Rng) -> Broker {
  if is_relisting and rng.chance(0.4) { :tom } else { Broker.all[rng.below(Broker.all.size)] }
}
