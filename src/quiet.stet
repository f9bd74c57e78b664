// Finding the areas that have gone quiet, or were never heard from.
import json { Json }
import ./area { Area }
import ./figure { Freshness }
import ./place { Place }
import ./total { Status }

pub data QuietArea {
  area: Area,
  name: Text,
  status: Status,
  last_heard: Moment?,
  covered_by: Area?,  // The larger area whose own figure stands in for this one's.
}

pub QuietArea is Json { writes_null = true }

// Returns the quiet areas among this place and those inside it. The places inside an unknown area
// are all unknown too, so they're left out.
pub fn find(place: Place, freshness: Freshness, covered_by: Area? = none) -> List<QuietArea> {
  (area, name) = (place.area, place.name)
  time = last_heard(place)
    else return [QuietArea { area, name, status: :unknown, last_heard: none, covered_by }]

  var found = List<QuietArea>()
  if freshness.is_stale(time) {
    found.push(QuietArea { area, name, status: :stale, last_heard: time, covered_by })
  }

  for inner in place.inside {
    found.append(find(inner, freshness, covered_by else place.chosen?.area))
  }

  found
}

// An area that has sent figures of its own is judged by those, so that a busy village doesn't hide
// a district office's silence.
fn last_heard(place: Place) -> Moment? {
  place.figures.map(figure => figure.observed_at).max()
    else place.inside.filter_map(inner => last_heard(inner)).max()
}
