// The choice between an area's own figures and its places' total.
part of place

// Returns the one of an area's own figures to use, or none to use its places' total. `own` has
// those that aren't set aside, and the area's ruling sets aside what its places sent before
// `cutoff`.
fn choose(
  own: [Frozen<Figure>],
  inside: [Place],
  from_inside: Total,
  cutoff: Str,
) -> Frozen<Figure>? {
  best = try best_of(own)
  families = from_inside.families() else return best
  if not gives_way(best, inside, from_inside, cutoff) { return best }

  // The places have shown that the best figure is out of date, but they may be only a few villages.
  // So a later count of the whole area that found more than they did is still a better answer, even
  // from a less trusted source, unless it gives way too.
  best_of(own.filter(other => {
    other.observed_at > best.observed_at
      and other.families > families
      and not gives_way(other, inside, from_inside, cutoff)
  }))
}

// Returns true if the places' total is to be used rather than this figure. A sum that leaves places
// out is only a lower bound, so it can show that a figure is too low but never that it's too high.
fn gives_way(own: Figure, inside: [Place], from_inside: Total, cutoff: Str) -> Bool {
  families = from_inside.families() else return false
  is_all_better = from_inside.is_complete()
    and from_inside.figures.all(figure => figure.outranks(own))
    and not uses_set_aside(inside, cutoff)
  is_all_better
    or (families > own.families and families_against(own, inside, cutoff) > own.families)
}

// Returns true if these places' best totals have a figure that was received before `cutoff`, or
// that one of their own rulings sets aside.
fn uses_set_aside(places: [Place], cutoff: Str) -> Bool {
  claim every id: Text {
    if id <= cutoff
        and are_all_before(id, places)
        and places.any(place => not place.used().is_empty()) {
      result
    }
  }

  for at, place in places {
    invariant every id: Text {
      if id <= cutoff and are_all_before(id, places) {
        places[..at].all(done => done.used().is_empty())
      }
    }

    is_found = match place.chosen {
      some(figure) => figure.latest_id < cutoff
      none => uses_set_aside(place.inside, cutoff_inside(place.ruling, cutoff))
    }

    if is_found { return true }
  }

  false
}

// Returns how many families in these places are vouched for by figures that aren't set aside, and
// that outrank `rival` or were observed after it. It looks beneath a division's figure that doesn't
// count, which would otherwise hide its villages'.
fn families_against(rival: Figure, places: [Place], cutoff: Str) -> Int {
  claim result >= families_after(rival.observed_at, passed_up_since(cutoff, places)) >= 0
  claim every id: Text {
    if id <= cutoff and are_all_before(id, places) { result == 0 }
  }

  var families = 0
  for at, place in places {
    invariant families
      >= families_after(rival.observed_at, passed_up_since(cutoff, places[..at]))
      >= 0
    invariant every id: Text {
      if id <= cutoff and are_all_before(id, places) { families == 0 }
    }

    proof one_cutoff_is_enough(place.ruling, place.from_inside, place.inside, cutoff)
    families += match place.chosen {
      some(figure) if figure.latest_id >= cutoff and is_better_or_later(figure, rival) =>
        figure.families
      else => families_against(rival, place.inside, cutoff_inside(place.ruling, cutoff))
    }
  }

  families
}

fn is_better_or_later(figure: Figure, rival: Figure) -> Bool {
  figure.outranks(rival) or figure.observed_at > rival.observed_at
}
