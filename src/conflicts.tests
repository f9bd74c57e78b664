import ./samples { figure_of, place_of, reported }

// Returns a line for each conflict, such as "lk.a: 100 not [70]".
fn described(place: Place) -> List<Text> {
  find(place).map(conflict => {
    rejected = conflict.rejected.filter_map(other => other.total.families())
    "{conflict.chosen.area}: {conflict.chosen.families() else panic("nothing was chosen")} not {rejected}"
  })
}

test "sources conflict if their numbers differ, even once one is stale" {
  figures = [
    figure_of("lk.a", 100),
    figure_of("lk.a", 100, 2),
    figure_of("lk.a", 70, 3),
    figure_of("lk.a", 5, 4, 30h),
  ]
  expect described(place_of("lk.a", copy figures)) == ["lk.a: 100 not [70, 5]"]
  expect described(place_of("lk.a", copy figures[..2])) == []
}

test "a district conflicts with all of its places if they add up to any other number" {
  families = each(59, 60, 61)
  places = [reported("lk.a.x", 40, 2), reported("lk.a.y", families, 2)]
  found = described(reported("lk.a", 100, inside: places))
  if families == 60 {
    expect found == []
  } else {
    expect found == ["lk.a: 100 not [{40 + families}]"]
  }
}

test "a district conflicts with some of its places only if they add up to more" {
  expect described(reported("lk.a", 100, inside: [reported("lk.a.x", 99, 2), place_of("lk.a.y")]))
    == []
  expect described(reported("lk.a", 100, inside: [reported("lk.a.x", 101, 2), place_of("lk.a.y")]))
    == ["lk.a: 100 not [101]"]
}

test "a district's figure that gave way is a conflict" {
  expect described(reported("lk.a", 100, 2, inside: [reported("lk.a.x", 70)]))
    == ["lk.a: 70 not [100]"]
}

test "a conflict is shown even beneath a figure that stands in for it" {
  division = place_of("lk.a.x", [figure_of("lk.a.x", 10, 2), figure_of("lk.a.x", 20, 3)])
  expect described(reported("lk.a", 100, inside: [division, place_of("lk.a.y")]))
    == ["lk.a.x: 10 not [20]"]
}
