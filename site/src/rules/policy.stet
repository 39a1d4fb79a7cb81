// The settings that an editor can adjust.
import json { Json }

pub const longest_gap = 365
pub const largest_least_cut = 20

pub type Gap = Int where 0 <= it <= longest_gap
pub type BadgeDays = Int where 1 <= it <= 90

// How large a cut has to be to earn Reduced, as a percentage.
pub type LeastCut = Int where 0 <= it <= largest_least_cut

pub data Policy {
  gap: Gap = 90,
  new_days: BadgeDays = 14,
  reduced_days: BadgeDays = 30,
  least_cut: LeastCut = 0,
}

pub Policy is Json
