// A total for one area or several, made of figures that don't overlap. Only this module can add
// figures up.
import ./area { Area }
import ./figure { Figure }
import ./report { Entry }

pub type Total {
  pub readonly area: Area,  // For a total of several areas, this is the nation that they're in.
  pub readonly figures: List<Frozen<Figure>>,
  // The largest areas that none of the figures says anything about.
  pub readonly missing: List<Area>,
}
  // Nobody is counted twice: wherever they live, at most one of the figures is about that place.
  claim every home: Area { @figures.count(figure => figure.area.covers(home)) <= 1 }
  claim every figure in @figures { @area.covers(figure.area) }

  // Nowhere is listed as missing twice, or is both counted and missing.
  claim every home: Area { mentions(@figures, @missing, home) <= 1 }
  claim every absent in @missing { @area.covers(absent) }

  // A total with no figures never passes for a complete one.
  claim if @figures.is_empty() { not @missing.is_empty() }

// How many of the figures and missing areas are about the place `home`.
spec fn mentions(figures: [Frozen<Figure>], missing: [Area], home: Area) -> Int {
  figures.count(figure => figure.area.covers(home)) + missing.count(absent => absent.covers(home))
}

// Whether `home` is under exactly one figure, or else under exactly one area that's missing.
pub spec fn Total.accounts_for(self, home: Area) -> Bool { mentions(@figures, @missing, home) == 1 }

pub fn unknown(area: Area) -> Total { Total { area, figures: [], missing: [area] } }

pub fn of_figure(figure: Frozen<Figure>) -> Total {
  Total { area: figure.area, figures: [figure], missing: [] }
}

// Adds up the totals of places that are directly inside `area`. They have to be in order, which is
// how a place that comes twice is noticed.
pub fn of_parts(area: Area, parts: [Total]) -> Total {
  require every part in parts { part.area.parent() == area }
  require every at in 1..parts.size { parts[at - 1].area < parts[at].area }
  claim result.area == area

  // No place's figure is dropped, and no missing area is forgotten.
  claim result.figures == parts.flat_map(part => part.figures)
  claim if result.figures.is_empty() { result.missing == [area] }
  claim if not result.figures.is_empty() { result.missing == parts.flat_map(part => part.missing) }
  claim every home: Area {
    if parts.any(part => part.accounts_for(home)) { result.accounts_for(home) }
  }

  var figures = List<Frozen<Figure>>(), missing = List<Area>()
  for at, part in parts {
    invariant every home: Area { mentions(figures, missing, home) <= 1 }
    invariant every home: Area {
      if parts[..at].any(done => done.accounts_for(home)) { mentions(figures, missing, home) >= 1 }
    }

    // What's been added so far lies in this part's predecessors, so none of it overlaps this part.
    invariant at > 0 or (figures.is_empty() and missing.is_empty())
    invariant every figure in figures {
      area.covers(figure.area)
        and figure.area != area
        and branch(area, figure.area) <= branch(area, parts[at - 1].area)
    }

    invariant every absent in missing {
      area.covers(absent)
        and absent != area
        and branch(area, absent) <= branch(area, parts[at - 1].area)
    }

    figures.extend(part.figures)
    missing.extend(part.missing)
  }

  if figures.is_empty() { unknown(area) } else { Total { area, figures, missing } }
}

// The code of the place directly inside `area` that leads down to `inner`.
spec fn branch(area: Area, inner: Area) -> Text {
  if area.district == "" {
    inner.district
  } else if area.division == "" {
    inner.division
  } else {
    inner.village
  }
}

// Adds up the totals of areas at any level, which have to be in order. One that's inside another is
// left out, since its families are among that one's.
pub fn of_areas(parts: [Total]) -> Total {
  require not parts.is_empty()
  require every at in 1..parts.size { parts[at - 1].area < parts[at].area }

  // It has all the figures and missing areas of the outermost parts, and no others.
  claim result.figures == outermost(parts, parts).flat_map(part => part.figures)
  claim result.missing == outermost(parts, parts).flat_map(part => part.missing)
  claim every home: Area {
    if outermost(parts, parts).any(part => part.accounts_for(home)) { result.accounts_for(home) }
  }

  var figures = List<Frozen<Figure>>(), missing = List<Area>()
  for at, part in parts {
    invariant figures == outermost(parts[..at], parts).flat_map(done => done.figures)
    invariant missing == outermost(parts[..at], parts).flat_map(done => done.missing)
    invariant every done in parts[..at] { done.area <= parts[at - 1].area }
    invariant at == 0 or not (figures.is_empty() and missing.is_empty())
    invariant every home: Area { mentions(figures, missing, home) <= 1 }
    invariant every home: Area {
      mentions(figures, missing, home) == 0 or parts[..at].any(done => done.area.covers(home))
    }

    invariant every home: Area {
      if outermost(parts[..at], parts).any(done => done.accounts_for(home)) {
        mentions(figures, missing, home) >= 1
      }
    }

    if not parts.any(other => part.area.is_inside(other.area)) {
      prove every done in parts[..at] { done.area < part.area }
      prove every done in parts[..at] { not part.area.covers(done.area) }
      prove every done in parts[..at] { not done.area.covers(part.area) }
      figures.extend(part.figures)
      missing.extend(part.missing)
    }
  }

  Total { area: Area {}, figures, missing }
}

// The parts that aren't inside any of `all`.
pub spec fn outermost(parts: [Total], all: [Total]) -> List<Total> {
  parts.filter(part => not all.any(other => part.area.is_inside(other.area)))
}

// Leaving out the inner parts leaves out no place.
pub proof fn outermost_cover(parts: [Total], home: Area) {
  require parts.any(part => part.area.covers(home))
  claim outermost(parts, parts).any(part => part.area.covers(home))
  decreases Int(home.level())

  if parts.first_where(part => home.is_inside(part.area)) is some(larger) {
    outermost_cover(parts, larger.area)
  }
}

// Returns none if nothing is known, which isn't the same as a count of zero.
pub fn Total.families(self) -> Int? {
  if @figures.is_empty() { none } else { @figures.sum(figure => figure.families) }
}

// The reports of all its figures.
pub spec fn Total.entries(self) -> List<Entry> { @figures.flat_map(figure => figure.entries) }

pub fn Total.is_complete(self) -> Bool { @missing.is_empty() }

pub type Status = fresh | stale | unknown

// One stale figure makes the whole total stale.
pub fn Total.status(self) -> Status {
  if @figures.is_empty() { return :unknown }
  if @figures.any(figure => figure.is_stale) { :stale } else { :fresh }
}
