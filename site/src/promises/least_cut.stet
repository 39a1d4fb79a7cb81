// What the least cut has to prevent, and what it has to leave alone.
import ../rules/badges { audit, deserves_reduced, is_true_cut }
import ../rules/cuts { baseline, earns }
import ../rules/days { Day }
import ../rules/effort { Effort }
import ../rules/listing { Asking }
import ../rules/policy { LeastCut, Policy }
import ../rules/register { Register }
import ../rules/stint { Stint }
import ../rules/survey { all_efforts, on_site }
import ./listings

// Whether it's the least cut or more below every price of the effort's first day, and below every
// price that earned Reduced on an earlier day.
pub spec fn is_real_cut(cut: Asking, prices: [Asking], least: Int) -> Bool {
  prices.any(it => it.day < cut.day) and every other in prices {
    is_first = prices.all(it => other.day <= it.day)
    if other.day < cut.day and (is_first or earns(other, prices, least)) {
      cut.price < other.price and cut.price * 100 <= other.price * (100 - least)
    }
  }
}

// No agent can win the badge, or keep it going, by taking a dollar off.
pub proof fn reduced_takes_a_real_cut(register: Register, policy: Policy, today: Day) {
  claim every it in on_site(all_efforts(register, policy.gap, today), policy, today) {
    if it.audit.reduced is :deserved | :missed {
      any cut in it.audit.stint.listing.prices() {
        today - policy.reduced_days < cut.day <= today
          and is_real_cut(cut, it.audit.effort.prices(), policy.least_cut)
      }
    }
  } by {
    listings.each_verdict_is_from_its_own_effort(register, policy, today)
    prove it.audit.stint.span.end <= today and it.audit.stint.listing.posted() <= today
    if it.audit.earned_by is some(cut) {
      earning_takes_a_real_cut(cut, it.audit.effort.prices(), policy.least_cut)
    }
  }
}

proof fn earning_takes_a_real_cut(cut: Asking, prices: [Asking], least: LeastCut) {
  require earns(cut, prices, least)
  claim is_real_cut(cut, prices, least)

  baseline_only_falls(prices, least, cut.day)
}

proof fn baseline_only_falls(prices: [Asking], least: LeastCut, day: Int) {
  claim every other in prices {
    if other.day < day and (prices.all(it => other.day <= it.day) or earns(other, prices, least)) {
      baseline(prices, least, day) is some(from) and from <= other.price
    }
  }

  if day > 0 { baseline_only_falls(prices, least, day - 1) }
}

// The efforts go by the gap alone, so a listing has the same one under any least cut.
pub proof fn only_reduced_follows_the_least_cut(
  stint: Stint,
  effort: Effort,
  policy: Policy,
  least_cut: LeastCut,
  today: Day,
) {
  spec one = audit(stint, effort, policy, today)
  spec other = audit(stint, effort, Policy { ..policy, least_cut }, today)
  claim one.advertised_days == other.advertised_days and one.true_days == other.true_days
  claim one.new == other.new
  claim one.asking == other.asking and one.advertised_cut == other.advertised_cut
  claim (one.reduced is :deserved | :undeserved) == (other.reduced is :deserved | :undeserved)
}

// With no least cut, any recent true cut earns the badge.
pub proof fn at_zero_any_true_cut_is_enough(
  stint: Stint,
  effort: Effort,
  policy: Policy,
  today: Day,
) {
  require policy.least_cut == 0
  require effort.stints.has(stint) and stint.listing.posted() <= stint.span.end

  spec now = stint.asking()
  claim deserves_reduced(stint, effort, policy, today)
    == (stint.state == :live
      and today - now.day < policy.reduced_days
      and is_true_cut(now, effort.prices()))

  prove if today - now.day < policy.reduced_days and is_true_cut(now, effort.prices()) {
    badges.still_counts(now, stint, effort, policy, today)
  }
}
