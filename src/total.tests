import ./samples { area_at, figure_of }

test "the totals of separate areas are added, whatever their levels" {
  sum = of_areas([
    of_figure(figure_of("lk.a.x.p", 5)),
    unknown(area_at("lk.a.y")),
    of_figure(figure_of("lk.ab", 70)),
  ])

  expect sum.families() == 75 and sum.missing == [area_at("lk.a.y")]
}

test "an area that's inside another adds neither a figure nor a missing area" {
  sum = of_areas([
    of_figure(figure_of("lk.a", 100)),
    unknown(area_at("lk.a.x")),
    of_figure(figure_of("lk.a.y.p", 30)),
    of_figure(figure_of("lk.ab", 7)),
  ])

  expect sum.families() == 107 and sum.is_complete()
}

test "if none of the areas has a figure, just those areas are missing" {
  sum = of_areas([unknown(area_at("lk.a.x")), unknown(area_at("lk.b"))])
  expect sum.families() is none and sum.missing == [area_at("lk.a.x"), area_at("lk.b")]
}
