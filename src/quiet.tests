import ./samples { area_at, figure_of, one_day, place_of, reported }

fn described(place: Place) -> List<Text> {
  find(place, one_day()).map(quiet => "{quiet.area} {quiet.status.name}")
}

test "an area is stale once every source has gone quiet" {
  expect described(reported("lk.a", 5, age: 25h)) == ["lk.a stale"]
  expect described(place_of("lk.a", [figure_of("lk.a", 5, 1, 25h), figure_of("lk.a", 5, 2)])) == []
}

test "an unknown area stands for the places inside it" {
  silent = place_of("lk.a.y", inside: [place_of("lk.a.y.p")])
  expect described(place_of("lk.a", inside: [reported("lk.a.x", 5), silent])) == ["lk.a.y unknown"]
}

test "an area with no figure of its own is as quiet as its liveliest place" {
  places = [reported("lk.a.x", 5, age: 30h), reported("lk.a.y", 5, age: 25h)]
  expect described(place_of("lk.a", inside: places))
    == ["lk.a stale", "lk.a.x stale", "lk.a.y stale"]
  expect find(place_of("lk.a", inside: places), one_day())[0].last_heard == one_day().now - 25h
}

test "a busy place doesn't hide its district's silence" {
  expect described(reported("lk.a", 5, age: 25h, inside: [reported("lk.a.x", 1)])) == ["lk.a stale"]
}

test "a silent place names the largest area whose figure stands in for it" {
  division = reported("lk.a.x", 5, 2, inside: [place_of("lk.a.x.p")])
  expect find(division, one_day())[0].covered_by == area_at("lk.a.x")
  expect find(reported("lk.a", 9, inside: [division]), one_day())[0].covered_by == area_at("lk.a")
}
