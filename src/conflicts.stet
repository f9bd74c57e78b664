// Finding the claims that disagree with the ones that were chosen.
import ./place { is_set_aside, Place }
import ./ruling { sets_aside }
import ./total { Total }

pub data Conflict { name: Text, chosen: Total, rejected: List<Rejected>, gap: Int }

pub data Rejected { total: Total, is_set_aside: Bool }

// Whether `other` is one source's figure for the place, or the sum of the places inside it, and
// disagrees with its best total. A sum that leaves places out only disagrees if it's higher.
pub spec fn disagrees(place: Place, other: Total) -> Bool {
  chosen = place.used().sum(figure => figure.families)
  families = other.figures.sum(figure => figure.families)
  is_own = other.area == place.area
    and other.missing.is_empty()
    and other.figures is [figure]
    and place.figures.has(figure)
  is_sum = other == place.from_inside and not other.figures.is_empty()
  (is_own or is_sum) and families != chosen and (families > chosen or other.missing.is_empty())
}

// Whether this is the place's best total, with just the claims that disagree with it. Those are
// marked whose figures are all set aside by the place's own ruling.
pub spec fn Conflict.is_about(self, place: Place) -> Bool {
  @chosen.area == place.area
    and @chosen.figures == place.used()
    and @has_true_gap(place)
    and (every other: Total {
      @rejected.any(it => it.total == other) == disagrees(place, other)
    })
    and every other in @rejected {
      other.is_set_aside == every figure in other.total.figures {
        is_set_aside(place.ruling, place.from_inside, figure)
      }
    }
}

// Whether `gap` is the furthest that the chosen claim is from one that isn't set aside, or from
// what it was when a coordinator checked it, or else 0.
spec fn Conflict.has_true_gap(self, place: Place) -> Bool {
  moved = match (place.ruling?.favors, @chosen.figures) {
    (some(:source(source, checked)), [own]) if own.area == place.area and own.source == source =>
      (own.families - checked).abs()
    else => 0
  }

  moved <= @gap
    and (every other in @rejected { other.is_set_aside or distance(@chosen, other.total) <= @gap })
    and (@gap == moved or any other in @rejected {
      not other.is_set_aside and distance(@chosen, other.total) == @gap
    })
}

spec fn distance(one: Total, other: Total) -> Int {
  (one.figures.sum(figure => figure.families) - other.figures.sum(figure => figure.families)).abs()
}

// Returns the conflicts about this place and all those inside it, including the places that a
// larger area's figure stands in for. The largest gap comes first.
pub fn find(place: Place) -> List<Conflict> {
  claim every conflict in result {
    place.backs(conflict.chosen) and every other in conflict.rejected { place.backs(other.total) }
  }

  // No claim that disagrees is hidden, however deep its place lies.
  claim every inner: Place {
    if place.contains(inner) and (any other: Total { disagrees(inner, other) }) {
      any conflict in result { conflict.is_about(inner) }
    }
  }

  claim every conflict in result {
    any inner: Place { place.contains(inner) and conflict.is_about(inner) }
  }

  claim every at in 1..result.size { result[at - 1].gap >= result[at].gap }

  by_area(place).sorted_by(conflict => -conflict.gap)
}

// Returns them with each area before its places.
fn by_area(place: Place) -> List<Conflict> {
  claim every conflict in result {
    place.backs(conflict.chosen) and every other in conflict.rejected { place.backs(other.total) }
  }

  claim every inner: Place {
    if place.contains(inner) and (any other: Total { disagrees(inner, other) }) {
      any conflict in result { conflict.is_about(inner) }
    }
  }

  claim every conflict in result {
    any inner: Place { place.contains(inner) and conflict.is_about(inner) }
  }

  var found = List<Conflict>()
  if about(place) is some(conflict) { found.push(conflict) }

  for at, next in place.inside {
    invariant every inner: Place {
      if (identical(place, inner) or place.inside[..at].any(done => done.contains(inner)))
          and (any other: Total { disagrees(inner, other) }) {
        any conflict in found { conflict.is_about(inner) }
      }
    }

    found.append(by_area(next))
  }

  found
}

// Returns none if no claim disagrees with the place's best total.
fn about(place: Place) -> Conflict? {
  claim if result is some(conflict) {
    conflict.is_about(place)
      and place.backs(conflict.chosen)
      and every other in conflict.rejected { place.backs(other.total) }
  } else {
    every other: Total { not disagrees(place, other) }
  }

  rejected = rejected_claims(place).map(other => marked(place, other))
  if rejected.is_empty() { return none }
  chosen = place.best()
  prove every figure in place.from_inside.figures { figure.area != place.area }
  gap = max(gap_to_rejected(chosen, rejected), gap_to_checked(place))
  Conflict { name: place.name, chosen, rejected, gap }
}

fn rejected_claims(place: Place) -> List<Total> {
  claim every other in result { other.area == place.area and place.backs(other) } by {
    place.backs_its_totals()
  }

  claim every other: Total { result.has(other) == disagrees(place, other) }

  // No source that disagrees is left out.
  claim every figure in place.figures {
    figure.families == place.best().families() or result.any(other => other.figures == [figure])
  }

  chosen = place.best().families() else return []
  var rejected =
    place.figures.filter(figure => figure.families != chosen).map(figure => total.of_figure(figure))
  if rejects_its_places(place) { rejected.push(place.from_inside) }
  rejected
}

fn marked(place: Place, total: Total) -> Rejected {
  has_figure_inside = not place.from_inside.figures.is_empty()
  is_set_aside = total.figures.all(figure => sets_aside(place.ruling, figure, has_figure_inside))
  Rejected { total, is_set_aside }
}

fn gap_to_rejected(chosen: Total, rejected: [Rejected]) -> Int {
  claim every other in rejected {
    other.is_set_aside or distance(chosen, other.total) <= result
  }

  claim result == 0 or any other in rejected {
    not other.is_set_aside and distance(chosen, other.total) == result
  }

  families = number(chosen)
  open = rejected.filter(other => not other.is_set_aside)
  open.map(other => (number(other.total) - families).abs()).max() else 0
}

// A ruling keeps its source's figure chosen as that changes, but only vouches for one number.
fn gap_to_checked(place: Place) -> Int {
  own = place.chosen else return 0
  some(:source(source, checked)) = place.ruling?.favors else return 0
  if own.source == source { (own.families - checked).abs() } else { 0 }
}

fn number(total: Total) -> Int { total.families() else panic("a conflict is between numbers") }

// A sum that leaves places out is expected to be lower.
pub fn rejects_its_places(place: Place) -> Bool {
  claim result == disagrees(place, place.from_inside)

  families = place.chosen?.families else return false
  sum = place.from_inside.families() else return false
  sum > families or (sum < families and place.from_inside.is_complete())
}
