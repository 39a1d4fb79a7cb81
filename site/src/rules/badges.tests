import random
import ./builders { in_apartment, posted, repriced, sold, withdrawn }
import ../views/slow_model { live_through }
import ./effort { efforts_of }
import ./home { Home, HomeId }
import ./listing { ListingId, Part }
import ./policy { LeastCut }

// Audits the listings that are up on day 100, under the usual policy.
fn audited(listings: [Listing], part: Part = :whole) -> List<Audit> {
  efforts_of(listings, part, 90, 100).flat_map(it => audits(it, Policy {}, 100))
}

fn new_verdicts(listings: [Listing]) -> List<Verdict> { audited(listings).map(it => it.new) }

fn reduced_verdicts(listings: [Listing]) -> List<Verdict> {
  audited(listings).map(it => it.reduced)
}

test "a home is new for the first fourteen days of its effort" {
  expect new_verdicts([posted(87, 500, [])]) == [:deserved]
  expect new_verdicts([posted(86, 500, [])]) == [:absent]
}

test "neither a relisting nor a second agent makes a home new, but a sale does" {
  expect new_verdicts([posted(20, 500, [withdrawn(21)]), posted(98, 500, [])]) == [:undeserved]
  expect new_verdicts([posted(20, 500, []), posted(98, 500, [])]) == [:absent, :undeserved]
  expect new_verdicts([posted(20, 500, [sold(97)]), posted(98, 500, [])]) == [:deserved]
}

test "a cut has to go below the lowest earlier price, and not just reach it" {
  first = posted(0, 500, [repriced(20, 470), withdrawn(40)])
  expect reduced_verdicts([first, posted(50, 520, [repriced(90, 480)])]) == [:undeserved]
  expect reduced_verdicts([first, posted(50, 520, [repriced(90, 470)])]) == [:undeserved]
  expect reduced_verdicts([first, posted(50, 520, [repriced(90, 469)])]) == [:deserved]
}

test "raising a price in order to cut it earns nothing" {
  expect reduced_verdicts([posted(0, 500, [repriced(80, 550), repriced(90, 500)])]) == [:undeserved]
  expect reduced_verdicts([posted(0, 500, [repriced(90, 550)])]) == [:absent]
}

test "a cut earns its badge for thirty days" {
  expect reduced_verdicts([posted(0, 500, [repriced(71, 490)])]) == [:deserved]
  expect reduced_verdicts([posted(0, 500, [repriced(70, 490)])]) == [:absent]
  expect reduced_verdicts([posted(0, 500, [repriced(101, 490)])]) == [:absent]
}

test "a relisting at a lower price has missed a badge that it earned" {
  [found] = audited([posted(0, 500, [withdrawn(60)]), posted(95, 480, [])]) else panic("one is up")
  expect (found.new, found.reduced) == (:undeserved, :missed)
  expect (found.advertised_days, found.true_days, found.total_cut()) == (5, 65, 20)
}

test "two agents' prices are compared with each other" {
  first = posted(0, 500, [repriced(80, 480)])
  expect reduced_verdicts([first, posted(1, 500, [repriced(80, 480)])]) == [:deserved, :deserved]
  expect reduced_verdicts([first, posted(1, 500, [repriced(81, 480)])]) == [:deserved, :undeserved]
  expect reduced_verdicts([first, posted(1, 500, [repriced(81, 470)])]) == [:undeserved, :deserved]
}

test "the last owner's prices and the whole house's aren't earlier prices" {
  expect reduced_verdicts([posted(0, 400, [sold(50)]), posted(60, 600, [repriced(90, 550)])])
    == [:deserved]
  flat = in_apartment(1, posted(95, 300, []))
  [found] =
    audited([posted(0, 900, [withdrawn(90)]), flat], part: flat.part) else panic("one is up")
  expect (found.new, found.reduced, found.standing) == (:deserved, :absent, :first_price)
}

test "a listing that's left up after the sale deserves no badge" {
  listings = [posted(90, 500, [sold(95)]), posted(91, 500, [repriced(93, 400)])]
  [found] = audited(listings) else panic("one is up")
  expect found.is_left_up() and found.false_badges() == 2 and found.true_days == 5
}

test "a cut stays true in the history once it's undercut, but one made after the sale never was" {
  listings = [
    posted(0, 500, [repriced(10, 480), repriced(20, 460), sold(30)]),
    posted(5, 500, [repriced(40, 400)]),
  ]
  prices = efforts_of(listings, :whole, 90, 100)[0].prices()
  expect was_true_cut(Asking { day: 10, price: 480 }, prices)
  expect not was_true_cut(Asking { day: 40, price: 400 }, prices)
}

test "an undeserved badge is misleading even if no days are left out" {
  [found] =
    audited([posted(0, 500, [repriced(80, 550), repriced(90, 520)])]) else panic("one is up")
  expect found.hidden_days() == 0 and found.is_misleading()
}

fn with_two_percent(listings: [Listing], today: Day = 100) -> List<Verdict> {
  efforts = efforts_of(listings, :whole, 90, today)
  efforts.flat_map(it => audits(it, Policy { least_cut: 2 }, today)).map(it => it.reduced)
}

test "a small cut neither restarts the badge's days nor ends them" {
  listings = [posted(0, 500, [repriced(71, 480), repriced(80, 479), repriced(90, 478)])]
  expect with_two_percent(listings, today: 100) == [:deserved]
  expect with_two_percent(listings, today: 101) == [:undeserved]
}

test "a small cut doesn't bring back a badge that was lost by a rise" {
  expect with_two_percent([
    posted(0, 500, [repriced(80, 480), repriced(85, 481), repriced(90, 479)]),
  ]) == [:undeserved]
}

test "another listing's small cut costs the badge for good, unless it's matched that day" {
  (rival, expected) = each(
    (repriced(85, 479), Verdict.undeserved),
    (repriced(90, 477), Verdict.undeserved),
    (repriced(90, 478), Verdict.deserved),
    (repriced(85, 480), Verdict.deserved),
    (repriced(95, 479), Verdict.deserved),
  )

  first = posted(0, 500, [repriced(80, 480), repriced(90, 478)])
  expect with_two_percent([first, posted(1, 500, [rival])]) == [expected, :undeserved]
}

test "a cut is measured from one that a withdrawn listing made, but not from the last owner's" {
  cut = repriced(40, 490)
  expect with_two_percent([posted(0, 500, [cut, withdrawn(40)]), posted(95, 481, [])]) == [:absent]
  expect with_two_percent([posted(0, 500, [cut, withdrawn(40)]), posted(95, 480, [])]) == [:missed]
  expect with_two_percent([posted(0, 500, [cut, sold(50)]), posted(60, 600, [repriced(90, 589)])])
    == [:undeserved]
}

test "Reduced agrees with the model on every day" (seed: u32, least_cut: LeastCut) {
  var rng = random.new(seed)
  var home = Home { id: HomeId(0), address: "1 Dock Road", neighborhood: "Harbor" }
  for id in 0..=rng.below(3) {
    var listing = posted(rng.below(4), 100 - rng.below(3), []), price = listing.opening.price
    end = rng.between(4, 20)
    for day in listing.posted() + 1..=end {
      if rng.below(2) == 0 { continue }
      price = max(price + [-1, -1, -2, -Int(least_cut) - 1, 1][rng.below(5)], 1)
      if price != listing.asking_on(day).price { listing.record(repriced(day, price)) }
    }

    listing.record(withdrawn(end))
    home.listings[ListingId(id)] = Listing { ..listing, id: ListingId(id) }
  }

  policy = Policy { reduced_days: rng.between(1, 9), least_cut }
  for today in 3..20 {
    [effort] = home.efforts(:whole, policy.gap, today) else panic("they all overlap")
    lived = live_through(home, :whole, policy.gap, today)[0]
    for it in audits(effort, policy, today) {
      expect (it.reduced is :deserved | :missed)
        == lived.judge(it.stint.listing, policy, today).earns_reduced
    }
  }
}

type Few = Int where 0 <= it <= 3
data Step { wait: Few, level: Few }
type Steps = List<Step> where it.size <= 5

test "an entry that repeats the price before it changes no verdict" (steps: Steps, rival: Step) {
  var entered = posted(50, 500, []), changed = posted(50, 500, [])
  var day: Day = 50, asked = 500
  for step in steps {
    day += step.wait * 3 + 1
    price = 502 - step.level
    entered.record(repriced(day, price))
    if price != asked { changed.record(repriced(day, price)) }
    asked = price
  }

  other = posted(60 + rival.wait * 10, 502 - rival.level, [])
  expect audited([entered, other])
      .map(it => (it.asking, it.advertised_cut, it.standing, it.reduced))
    == audited([changed, other]).map(it => (it.asking, it.advertised_cut, it.standing, it.reduced))
}
