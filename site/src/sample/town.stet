// The made-up town that a first visit shows. Each home that's for sale tells a different story.
import ../rules/days { Day }
import ../rules/register { Register }
import ./author { Author }
import ./past_sales

// The town's history goes back less far than this.
const days_of_history = 1500

pub fn sample(today: Day) -> Register {
  {
    var author = Author(max(today, days_of_history))
    write_tricks(edit author)
    write_complications(edit author)
    write_honest_sellers(edit author)
    past_sales.write(edit author)
    author.register
  } catch refusal {
    panic("the sample was refused: {refusal.message()}")
  }
}

fn write_tricks(edit author: Author) {
  // It's posted afresh whenever it goes stale.
  author.begin_home("14 Alder Court", "Maple Heights")
  author.list(:tom, 236, 689, [:repriced(190, 669), :withdrawn(160)])
  author.list(:tom, 139, 669, [:repriced(101, 649), :withdrawn(52)])
  author.list(:tom, 4, 649, [])

  // It comes back at a higher price, which is then "cut".
  author.begin_home("8 Quay Street", "Old Harbor")
  author.list(:priya, 150, 540, [:repriced(110, 515), :withdrawn(80)])
  author.list(:tom, 62, 559, [:repriced(9, 529)])

  // A quiet relisting, which is too old for a badge but still hides days.
  author.begin_home("3 Beacon Hill", "Old Harbor")
  author.list(:dana, 95, 780, [:withdrawn(41)])
  author.list(:dana, 34, 780, [])

  // It's off the market for 120 days, so whether it's new depends on the gap rule.
  author.begin_home("63 Meadow Road", "Larkfield")
  author.list(:lucia, 220, 398, [:repriced(170, 385), :withdrawn(127)])
  author.list(:lucia, 7, 389, [])
}

fn write_complications(edit author: Author) {
  // Two agents have it at once.
  author.begin_home("31 Furnace Lane", "Foundry District")
  author.list(:marcus, 120, 435, [:repriced(45, 415)])
  author.list(:dana, 11, 429, [:repriced(3, 419)])

  // It didn't sell whole, and was divided.
  author.begin_home("2 Orchard Row", "Maple Heights")
  author.list(:dana, 300, 1150, [:repriced(240, 1080), :withdrawn(190)])
  author.begin_apartment("Garden flat")
  author.list(:wen, 130, 420, [:sold(70, 410)])
  author.begin_apartment("Upper flat")
  author.list(:wen, 130, 465, [:withdrawn(40)])
  author.list(:marcus, 12, 449, [])
  author.begin_apartment("Attic studio")
  author.list(:wen, 6, 289, [])

  // It was taken down under offer, and the offer fell through months later.
  author.begin_home("77 Millrace Road", "Riverside")
  author.list(:priya, 190, 472, [
    :offered(140, 30, "The buyer's loan was refused"),
    :withdrawn(138),
  ])
  author.list(:priya, 8, 472, [])

  // One agent sold it, and the other hasn't noticed.
  author.begin_home("40 Chandler Street", "Old Harbor")
  author.list(:priya, 130, 610, [:repriced(85, 590), :sold(21, 575)])
  author.list(:tom, 70, 599, [])
}

fn write_honest_sellers(edit author: Author) {
  // It was bought, done up and put back on the market.
  author.begin_home("5 Heron Walk", "Riverside")
  author.list(:marcus, 120, 350, [:sold(75, 338)])
  author.list(:lucia, 10, 489, [])

  author.begin_home("19 Linden Avenue", "Larkfield")
  author.list(:wen, 58, 615, [:offered(40, 26, "The survey found damp"), :repriced(12, 595)])
}
