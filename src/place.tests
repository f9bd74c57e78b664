import ./samples { area_at, figure_of, place_of, reported }

test "silence is unknown, and a count of zero is a count" {
  silent = place_of("lk.a", inside: [place_of("lk.a.x")]).best()
  expect silent.families() is none and silent.status() == :unknown
  expect silent.missing == [area_at("lk.a")]

  dry = reported("lk.a", 0).best()
  expect dry.families() == 0 and dry.status() == :fresh and dry.is_complete()
}

test "places are added up, and the silent ones are missing" {
  places = [reported("lk.a.x", 30), place_of("lk.a.y"), reported("lk.a.z", 12, age: 30h)]
  best = place_of("lk.a", inside: places).best()
  expect best.families() == 42 and best.status() == :stale
  expect best.missing == [area_at("lk.a.y")]
}

test "two sources' figures for one area aren't added" {
  expect place_of("lk.a", [figure_of("lk.a", 70, 2), figure_of("lk.a", 50, 1)]).best().families()
    == 50
}

// The district's own figure is 100, from a source of priority 2.
fn district_total(inside: [Place]) -> Int? {
  reported("lk.a", 100, 2, 1h, copy inside).best().families()
}

test "better figures replace a district's if they cover all of it" {
  expect district_total([reported("lk.a.x", 30), reported("lk.a.y", 40)]) == 70
  expect district_total([reported("lk.a.x", 30), place_of("lk.a.y")]) == 100
  expect district_total([reported("lk.a.x", 30), reported("lk.a.y", 40, 3)]) == 100
}

test "better figures replace a district's if they already add up to more" {
  expect district_total([reported("lk.a.x", 101), place_of("lk.a.y")]) == 101
  expect district_total([reported("lk.a.x", 101), reported("lk.a.y", 40, 3)]) == 141
  expect district_total([reported("lk.a.x", 100), reported("lk.a.y", 40, 3, 1h)]) == 100
}

test "later figures count toward that sum, whatever their priority" {
  expect district_total([reported("lk.a.x", 500, 3, 1h - 1ms)]) == 500
  expect district_total([reported("lk.a.x", 100, 1, 2h), reported("lk.a.y", 40, 3)]) == 140
  expect district_total([reported("lk.a.x", 100, 3), reported("lk.a.y", 40, 3, 2h)]) == 100
}

test "worse figures that are no later never replace a district's" {
  expect district_total([reported("lk.a.x", 500, 3, 1h)]) == 100
  expect district_total([reported("lk.a.x", 500, 2, 2h)]) == 100
  expect district_total([reported("lk.a.x", 500, 1, 30h)]) == 100
}

test "a division's stale figure doesn't hide its villages from the district" {
  villages = [reported("lk.a.x.p", 150), place_of("lk.a.x.q")]
  expect district_total([reported("lk.a.x", 200, age: 30h, inside: villages)]) == 200
}

// The district's best figure is 100, and a source of priority 3 has since counted 5,000.
fn recounted_total(take inside: List<Place>) -> Int? {
  place_of("lk.a", [figure_of("lk.a", 100, 1, 5h), figure_of("lk.a", 5_000, 3, 1h)], inside)
    .best()
    .families()
}

test "a recount gives way too, if better figures cover all of the district" {
  expect recounted_total([reported("lk.a.x", 60, 2), reported("lk.a.y", 50, 2)]) == 110
  expect recounted_total([reported("lk.a.x", 60, 2), reported("lk.a.y", 50, 4)]) == 5_000
  expect recounted_total([reported("lk.a.x", 110, 2), place_of("lk.a.y")]) == 5_000
}
