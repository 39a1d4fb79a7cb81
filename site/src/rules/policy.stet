// The settings that an editor can adjust, each a number of days.
import json { Json }

pub const longest_gap = 365

pub type Gap = Int where 0 <= it <= longest_gap
pub type BadgeDays = Int where 1 <= it <= 90

pub data Policy { gap: Gap = 90, new_days: BadgeDays = 14, reduced_days: BadgeDays = 30 }
pub Policy is Json
