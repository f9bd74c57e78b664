// The proof that the one cutoff in choice.stet does the work of all the rulings over a place, so
// that the choice counts every later figure that isn't set aside. Nothing here runs.
part of place

spec fn received_since(cutoff: Str, figures: [Frozen<Figure>]) -> List<Frozen<Figure>> {
  figures.filter(figure => figure.latest_id >= cutoff)
}

spec fn passed_up_since(cutoff: Str, places: [Place]) -> List<Frozen<Figure>> {
  received_since(cutoff, places.flat_map(place => place.passed_up()))
}

// The later figures that are left are within both of the sums that raising takes.
proof fn later_are_counted(time: Moment, ruling: Verdict?, from_inside: Total, inside: [Place]) {
  require every place in inside { place.area.parent() == from_inside.area }

  spec rivals = heeded(ruling, from_inside, inside.flat_map(place => place.passed_up()))
  claim families_after(time, rivals)
    == families_after(time, passed_up_since(cutoff_inside(ruling), inside))
  claim families_after(time, rivals) <= families_in(inside.flat_map(place => place.used()))

  one_cutoff_is_enough(ruling, from_inside, inside, "")
  prove every place in inside { families_in(place.passed_up()) <= families_in(place.used()) } by {
    place.passes_up_no_more()
  }

  pass_up_no_more(inside)
  heeds_no_more(ruling, from_inside, inside.flat_map(place => place.passed_up()))
  later_are_no_more(time, rivals)
}

proof fn later_are_no_more(time: Moment, figures: [Frozen<Figure>]) {
  claim families_after(time, figures) <= families_in(figures)
  claim received_since("", figures) == figures
}

proof fn one_cutoff_is_enough(ruling: Verdict?, from_inside: Total, inside: [Place], outer: Str) {
  require every place in inside { place.area.parent() == from_inside.area }

  spec passed = inside.flat_map(place => place.passed_up())
  claim received_since(outer, heeded(ruling, from_inside, passed))
    == received_since(cutoff_inside(ruling, outer), passed)

  prove every place in inside {
    every figure in place.passed_up() { place.area.covers(figure.area) }
  } by {
    place.passes_up_no_more()
  }

  cutoff_is_heeded(ruling, from_inside, passed, outer)
}

proof fn cutoff_is_heeded(
  ruling: Verdict?,
  from_inside: Total,
  figures: [Frozen<Figure>],
  outer: Str,
) {
  require every figure in figures { figure.area != from_inside.area }
  claim received_since(outer, heeded(ruling, from_inside, figures))
    == received_since(cutoff_inside(ruling, outer), figures)

  if figures.size > 0 {
    cutoff_is_heeded(ruling, from_inside, figures[..figures.size - 1], outer)
  }
}

proof fn Place.passes_up_no_more(self) {
  claim every figure in @passed_up() { @area.covers(figure.area) }
  claim families_in(@passed_up()) <= families_in(@used())

  prove every place in @inside {
    (every figure in place.passed_up() { place.area.covers(figure.area) })
      and families_in(place.passed_up()) <= families_in(place.used())
  } by {
    place.passes_up_no_more()
  }

  prove every figure in @inside.flat_map(place => place.passed_up()) { @area.covers(figure.area) }

  pass_up_no_more(@inside)
  heeds_no_more(@ruling, @from_inside, @inside.flat_map(place => place.passed_up()))
}

proof fn pass_up_no_more(places: [Place]) {
  require every place in places { families_in(place.passed_up()) <= families_in(place.used()) }
  claim families_in(places.flat_map(place => place.passed_up()))
    <= families_in(places.flat_map(place => place.used()))

  if places.size > 0 { pass_up_no_more(places[..places.size - 1]) }
}

proof fn heeds_no_more(ruling: Verdict?, from_inside: Total, figures: [Frozen<Figure>]) {
  claim families_in(heeded(ruling, from_inside, figures)) <= families_in(figures)
}
