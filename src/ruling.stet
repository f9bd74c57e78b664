// What a coordinator decides about a conflict in one area, and which figures that sets aside.
import ./area { Area }
import ./figure { Figure }

pub type Use = figure | places | rules

pub data Ruling {
  flood: Text,
  area: Area,
  use: Use,
  report: Text?,  // For `figure`, what was the last report of the figure that's chosen.
  reason: Text,
  by: Text,
  at: Moment,
} where (use is :figure) == (report is not none)

// A ruling that stands. Its id and those of reports sort in the order that they were received.
pub data Verdict { id: Text, area: Area, favors: Favored }

// `checked` is the source's figure as of the ruling's report.
pub type Favored = source(code: Text, checked: Int) | places

// The figure is one of the ruled area's own, or is from anywhere inside it.
pub fn sets_aside(ruling: Verdict?, figure: Figure, has_figure_inside: Bool) -> Bool {
  verdict = ruling else return false
  figure.latest_id < verdict.id and match verdict.favors {
    :source(source, _) => figure.area != verdict.area or figure.source != source
    :places => figure.area == verdict.area and has_figure_inside
  }
}

// Returns the id before which the figures inside an area are set aside, by its own ruling or by the
// larger areas' that gave `outer`. No id comes before "".
pub fn cutoff_inside(ruling: Verdict?, outer: Str = "") -> Text {
  if ruling is some(verdict) and verdict.favors is :source(_, _) and verdict.id > outer {
    verdict.id
  } else {
    outer
  }
}
