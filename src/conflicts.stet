// Finding the claims that disagree with the ones that were chosen.
import ./place { Place }
import ./total { Total }

pub data Conflict { name: Text, chosen: Total, rejected: List<Total> }

// Returns the conflicts about this place and all those inside it, including the places that a
// larger area's figure stands in for.
pub fn find(place: Place) -> List<Conflict> {
  claim every conflict in result {
    place.backs(conflict.chosen) and every other in conflict.rejected { place.backs(other) }
  }

  var found = List<Conflict>()
  rejected = rejected_claims(place)
  if not rejected.is_empty() {
    found.push(Conflict { name: place.name, chosen: place.best(), rejected })
  }

  for inner in place.inside { found.append(find(inner)) }
  found
}

fn rejected_claims(place: Place) -> List<Total> {
  claim every other in result { other.area == place.area and place.backs(other) } by {
    place.backs_its_totals()
  }

  // No source that disagrees is left out.
  claim every figure in place.figures {
    figure.families == place.best().families() or result.any(other => other.figures == [figure])
  }

  chosen = place.best().families() else return []
  var rejected =
    place.figures.filter(figure => figure.families != chosen).map(figure => total.of_figure(figure))
  if contradicts(place.from_inside, chosen) { rejected.push(place.from_inside) }
  rejected
}

// A sum that leaves places out is expected to be lower.
fn contradicts(from_inside: Total, families: Int) -> Bool {
  sum = from_inside.families() else return false
  sum > families or (sum < families and from_inside.is_complete())
}
