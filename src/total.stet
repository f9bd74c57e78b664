// A total for an area, made of figures that don't overlap. Only this module can add figures up.
import ./area { Area }
import ./figure { Figure }

pub type Total {
  pub readonly area: Area,
  pub readonly figures: List<Frozen<Figure>>,
  // The largest areas that none of the figures says anything about.
  pub readonly missing: List<Area>,
}

pub fn unknown(area: Area) -> Total { Total { area, figures: [], missing: [area] } }

pub fn of_figure(figure: Frozen<Figure>) -> Total {
  Total { area: figure.area, figures: [figure], missing: [] }
}

// Adds up the totals of places that are directly inside `area`. They have to be in order, which is
// how a place that comes twice is noticed.
pub fn of_parts(area: Area, parts: [Total]) -> Total {
  require every part in parts { part.area.parent() == area }
  require every at in 1..parts.size { parts[at - 1].area < parts[at].area }

  var figures = List<Frozen<Figure>>(), missing = List<Area>()
  for part in parts {
    figures.extend(part.figures)
    missing.extend(part.missing)
  }

  if figures.is_empty() { unknown(area) } else { Total { area, figures, missing } }
}

// Returns none if nothing is known, which isn't the same as a count of zero.
pub fn Total.families(self) -> Int? {
  if @figures.is_empty() { none } else { @figures.sum(figure => figure.families) }
}

pub fn Total.is_complete(self) -> Bool { @missing.is_empty() }

pub type Status = fresh | stale | unknown

// One stale figure makes the whole total stale.
pub fn Total.status(self) -> Status {
  if @figures.is_empty() { return :unknown }
  if @figures.any(figure => figure.is_stale) { :stale } else { :fresh }
}
