// Finding the areas that have gone quiet, or were never heard from.
import json { Json }
import ./area { Area }
import ./figure { Figure, Freshness }
import ./place { Place }
import ./total { Status }

pub data QuietArea {
  area: Area,
  name: Text,
  status: Status,
  last_heard: Moment?,
  covered_by: Area?,  // The larger area whose own figure stands in for this one's.
}

pub QuietArea is Json { writes_null = true }

// Whether there's no figure for the place, or for anywhere inside it.
pub spec fn is_unknown(place: Place) -> Bool {
  place.figures.is_empty() and every inner in place.inside { is_unknown(inner) }
}

// A place is judged by its own figures. If it has none, it's judged by all those anywhere inside
// it.
spec fn is_judged_by(place: Place, figure: Frozen<Figure>) -> Bool {
  if place.figures.is_empty() { place.has_figure(figure) } else { place.figures.has(figure) }
}

pub spec fn is_lively(place: Place, freshness: Freshness) -> Bool {
  any figure: Frozen<Figure> {
    is_judged_by(place, figure) and is_fresh(figure.observed_at, freshness)
  }
}

// Whether this is the time of the newest figure that the place is judged by, or none if it has
// none.
spec fn was_last_heard(place: Place, heard: Moment?) -> Bool {
  time = heard else return is_unknown(place)
  (any figure: Frozen<Figure> { is_judged_by(place, figure) and figure.observed_at == time })
    and every figure: Frozen<Figure> {
      if is_judged_by(place, figure) { figure.observed_at <= time }
    }
}

pub spec fn lists_as_stale(found: [QuietArea], area: Area) -> Bool {
  any quiet in found { quiet.status is :stale and quiet.area == area }
}

pub spec fn lists_as_unknown(found: [QuietArea], area: Area) -> Bool {
  any quiet in found { quiet.status is :unknown and quiet.area.covers(area) }
}

// Whether the place is listed, if it ought to be.
pub spec fn is_noticed(found: [QuietArea], place: Place, freshness: Freshness) -> Bool {
  if is_unknown(place) {
    lists_as_unknown(found, place.area)
  } else {
    is_lively(place, freshness) or lists_as_stale(found, place.area)
  }
}

// Whether the place is quiet, in the way that this says.
spec fn QuietArea.is_true_of(self, place: Place, freshness: Freshness) -> Bool {
  @area == place.area
    and not is_lively(place, freshness)
    and was_last_heard(place, @last_heard)
    and if is_unknown(place) { @status is :unknown } else { @status is :stale }
}

// Returns the quiet areas among this place and those inside it. The places inside an unknown area
// are all unknown too, so they're left out.
pub fn find(place: Place, freshness: Freshness, covered_by: Area? = none) -> List<QuietArea> {
  claim every other: Place {
    if place.contains(other) { is_noticed(result, other, freshness) }
  }

  claim every quiet in result {
    any other: Place { place.contains(other) and quiet.is_true_of(other, freshness) }
  }

  (area, name) = (place.area, place.name)
  prove every other: Place {
    if place.contains(other) and is_unknown(place) { is_unknown(other) and area.covers(other.area) }
  } by {
    unknown_throughout(place, other)
    place.takes_in(other)
  }

  time = last_heard(place)
    else return [QuietArea { area, name, status: :unknown, last_heard: none, covered_by }]

  var found = List<QuietArea>()
  if freshness.is_stale(time) {
    found.push(QuietArea { area, name, status: :stale, last_heard: time, covered_by })
  }

  for at, inner in place.inside {
    invariant every other: Place {
      if place.inside[..at].any(done => done.contains(other)) {
        is_noticed(found, other, freshness)
      }
    }

    found.append(find(inner, freshness, covered_by else place.chosen?.area))
  }

  found
}

// An area that has sent figures of its own is judged by those, so that a busy village doesn't hide
// a district office's silence.
fn last_heard(place: Place) -> Moment? {
  claim (result is none) == is_unknown(place)
  claim was_last_heard(place, result)
  claim every freshness: Freshness { is_fresh(result, freshness) == is_lively(place, freshness) }

  place.figures.map(figure => figure.observed_at).max() else newest_time(place)
}

// Returns the time of the newest figure for the place, or for anywhere inside it.
fn newest_time(place: Place) -> Moment? {
  claim (result is none) == is_unknown(place)
  claim if result is some(time) {
    any figure: Frozen<Figure> { place.has_figure(figure) and figure.observed_at == time }
  }

  claim every figure: Frozen<Figure> {
    if place.has_figure(figure) { result is some(time) and figure.observed_at <= time }
  }

  var latest = place.figures.map(figure => figure.observed_at).max()
  for at, inner in place.inside {
    invariant (latest is none)
      == (place.figures.is_empty() and place.inside[..at].all(done => is_unknown(done)))

    invariant every figure: Frozen<Figure> {
      if place.figures.has(figure) or place.inside[..at].any(done => done.has_figure(figure)) {
        latest is some(time) and figure.observed_at <= time
      }
    }

    if newest_time(inner) is some(time) { latest = max(time, latest else time) }
  }

  latest
}

spec fn is_fresh(heard: Moment?, freshness: Freshness) -> Bool {
  heard is some(time) and freshness.now - time <= freshness.lasts
}

proof fn unknown_throughout(place: Place, other: Place) {
  require is_unknown(place), place.contains(other)
  claim is_unknown(other)

  if place.inside.first_where(inner => inner.contains(other)) is some(inner) {
    unknown_throughout(inner, other)
  }
}
