// Helpers that several modules' tests use.
import ./area { Area }
import ./figure { Figure, Freshness, Priority }
import ./place { Place }
import ./report { Amount, Entry, Report }

pub fn area_at(path: Str) -> Area { Area.read(path) else panic("{path} isn't an area") }

pub fn one_day() -> Freshness { Freshness { now: Moment.epoch(), lasts: 24h } }

pub fn full_count(
  id: Str,
  path: Str,
  families: Amount,
  age: Duration = 0s,
  source: Str = "dmc",
) -> Entry {
  observed_at = one_day().now - age
  Entry { id, report: Report { area: area_at(path), source, observed_at, since: none, families } }
}

// A figure from a source that's named after its priority.
pub fn figure_of(
  path: Str,
  families: Amount,
  priority: Priority = 1,
  age: Duration = 0s,
) -> Frozen<Figure> {
  entry = full_count("{path}/{priority}", path, families, age, "source-{priority}")
  Frozen.of(Figure([entry], priority, one_day()))
}

pub fn place_of(
  path: Str,
  take figures: List<Frozen<Figure>> = [],
  take inside: List<Place> = [],
) -> Place {
  Place(area_at(path), path, figures, inside, ruling: none)
}

// A place with one figure of its own.
pub fn reported(
  path: Str,
  families: Amount,
  priority: Priority = 1,
  age: Duration = 0s,
  take inside: List<Place> = [],
) -> Place {
  place_of(path, [figure_of(path, families, priority, age)], inside)
}
