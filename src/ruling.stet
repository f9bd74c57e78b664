// What a coordinator decides about a conflict in one area.
import ./area { Area }

pub type Use = figure | places | rules

pub data Ruling {
  flood: Text,
  area: Area,
  use: Use,
  report: Text?,  // For `figure`, what was the last report of the figure that's chosen.
  reason: Text,
  by: Text,
  at: Moment,
} where (use is :figure) == (report is not none)

// A ruling that stands. Its id and those of reports sort in the order that they were received.
pub data Verdict { id: Text, area: Area, favors: Favored }

pub type Favored = source(Text) | places
