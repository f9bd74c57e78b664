// An area with all that's known about it, and the rules that its best total follows. The choice
// between its own figures and its places' is made in choice.stet.
part choice, cutoff

import ./area { Area }
import ./figure { best_of, Figure }
import ./ruling { cutoff_inside, sets_aside, Verdict }
import ./total { Total }

pub type Place {
  pub readonly area: Area,
  pub readonly name: Text,
  pub readonly figures: List<Frozen<Figure>>,  // Each source's current figure for the whole area.
  pub readonly inside: List<Place>,
  pub readonly ruling: Verdict?,
  pub readonly from_inside: Total,       // The sum of the best totals of the places inside.
  pub readonly chosen: Frozen<Figure>?,  // Its own figure, if that's used in place of the sum.
}
  claim @from_inside.area == @area
  claim every figure in @figures { figure.area == @area }
  claim if @chosen is some(figure) { figure.area == @area and @figures.has(figure) }

  claim if @ruling is some(verdict) { verdict.area == @area }

  // Its own figure is never one that's set aside, or a stale one while there's a fresh one to use.
  // It's only a less trusted one if it's a recount that's higher than its places' total, which is
  // itself higher than its best figure.
  claim if @chosen is some(figure) {
    not is_set_aside(@ruling, @from_inside, figure) and every other in @figures {
      if not other.is_stale and not is_set_aside(@ruling, @from_inside, other) {
        not figure.is_stale
          and (figure.priority <= other.priority
            or is_higher_recount(figure, heeded(@ruling, @from_inside, @figures), @from_inside))
      }
    }
  }

  // Nor does it hide a flood that has grown since, by any count that isn't set aside.
  claim if @chosen is some(figure) {
    rivals = heeded(@ruling, @from_inside, @inside.flat_map(place => place.passed_up()))
    families_after(figure.observed_at, rivals) <= figure.families
  }

  // Its places never displace a higher recount, unless they cover it with better figures.
  claim if @chosen is none {
    every figure in @figures {
      if is_recount(figure, heeded(@ruling, @from_inside, @figures))
          and figure.families > families_in(@from_inside.figures) {
        @from_inside.missing.is_empty() and @from_inside.figures.all(it => it.outranks(figure))
      }
    }
  }

  // An area that has a figure is never shown as unknown.
  claim @figures.is_empty() or @chosen is not none or not @from_inside.figures.is_empty()

  // The sum is that of its places' best totals, with no figure added or dropped, and no missing
  // area lost.
  claim every place in @inside { place.area.parent() == @area }
  claim @from_inside.figures == @inside.flat_map(place => place.used())
  claim if @from_inside.figures.is_empty() { @from_inside.missing == [@area] }
  claim every home: Area {
    if @inside.any(place => place.accounts_for(home)) { @from_inside.accounts_for(home) }
  }

// `inside` has every place that's directly inside the area, in order.
pub fn Place.new(
  area: Area,
  name: Str,
  take figures: List<Frozen<Figure>>,
  take inside: List<Place>,
  ruling: Verdict?,
) -> Place {
  require every figure in figures { figure.area == area }
  require every place in inside { place.area.parent() == area }
  require every at in 1..inside.size { inside[at - 1].area < inside[at].area }
  require if ruling is some(verdict) { verdict.area == area }
  require if ruling?.favors is some(:source(source, _)) {
    any figure in figures { figure.source == source }
  }

  // They were all judged at one moment, so a recount of a fresh figure is fresh too.
  proved require every earlier in figures {
    every later in figures {
      if later.observed_at > earlier.observed_at and later.is_stale { earlier.is_stale }
    }
  }

  claim result.area == area
    and result.name == name
    and identical(result.figures, old figures)
    and identical(result.inside, old inside)
    and result.ruling == ruling

  // A ruling for one source makes its figure the total, until there's newer word from elsewhere.
  claim if ruling is some(verdict) and verdict.favors is :source(source, _) {
    if (every figure in result.figures { figure.source == source or figure.latest_id < verdict.id })
        and are_all_before(verdict.id, result.inside) {
      result.chosen?.source == source
    }
  }

  from_inside = total.of_parts(area, inside.map(place => place.best()))
  prove from_inside.figures == inside.flat_map(place => place.used())
  has_figure_inside = not from_inside.figures.is_empty()
  usable = figures.filter(figure => not sets_aside(ruling, figure, has_figure_inside))
  prove usable == heeded(ruling, from_inside, figures)
  chosen = choose(usable, inside, from_inside, cutoff_inside(ruling))
  proof if chosen is some(own) {
    later_are_counted(own.observed_at, ruling, from_inside, inside)
  }

  Place { area, name, figures, inside, ruling, from_inside, chosen }
}

pub fn Place.best(self) -> Total {
  claim result.area == @area and result.figures == @used()
  claim @backs(result) by { @backs_its_totals() }
  claim every home: Area { result.accounts_for(home) == @accounts_for(home) }

  if @chosen is some(figure) { total.of_figure(figure) } else { @from_inside }
}

// The rest of this file has the terms that claims about a Place use, and lemmas about them. None of
// it runs.

// Whether an area's ruling sets aside this figure, which is its own or is from inside it.
pub spec fn is_set_aside(ruling: Verdict?, from_inside: Total, figure: Frozen<Figure>) -> Bool {
  // No ruling silences what was received after it.
  claim if result { ruling is some(verdict) and figure.latest_id < verdict.id }

  verdict = ruling else return false
  if figure.latest_id >= verdict.id { return false }
  if figure.area != from_inside.area { return verdict.favors is :source(_, _) }
  match verdict.favors {
    :source(source, _) => figure.source != source
    :places => not from_inside.figures.is_empty()
  }
}

// The figures that an area's ruling doesn't set aside.
spec fn heeded(
  ruling: Verdict?,
  from_inside: Total,
  figures: [Frozen<Figure>],
) -> List<Frozen<Figure>> {
  figures.filter(figure => not is_set_aside(ruling, from_inside, figure))
}

spec fn is_best(figure: Frozen<Figure>, among: [Frozen<Figure>]) -> Bool {
  among.has(figure) and every other in among { not other.outranks(figure) }
}

// Whether it's one of these figures, and was observed later than the best of them.
spec fn is_recount(figure: Frozen<Figure>, among: [Frozen<Figure>]) -> Bool {
  among.has(figure) and every best in among {
    if is_best(best, among) { figure.observed_at > best.observed_at }
  }
}

// Whether the places' total has passed the best of these figures, but not this later one.
spec fn is_higher_recount(
  figure: Frozen<Figure>,
  among: [Frozen<Figure>],
  from_inside: Total,
) -> Bool {
  any best in among {
    is_best(best, among)
      and best.observed_at < figure.observed_at
      and best.families < families_in(from_inside.figures) < figure.families
  }
}

// The figures in its best total, but for those that a ruling on it or inside it sets aside.
spec fn Place.passed_up(self) -> List<Frozen<Figure>> {
  if @chosen is some(figure) { return [figure] }
  heeded(@ruling, @from_inside, @inside.flat_map(place => place.passed_up()))
}

// Whether every figure anywhere in these places had its last report before this id.
spec fn are_all_before(id: Str, places: [Place]) -> Bool {
  every place in places {
    (every figure in place.figures { figure.latest_id < id }) and are_all_before(id, place.inside)
  }
}

spec fn families_in(figures: [Frozen<Figure>]) -> Int { figures.sum(figure => figure.families) }

spec fn families_after(time: Moment, figures: [Frozen<Figure>]) -> Int {
  figures.sum(figure => if figure.observed_at > time { figure.families } else { 0 })
}

// The figures in its best total.
pub spec fn Place.used(self) -> List<Frozen<Figure>> {
  if @chosen is some(figure) { [figure] } else { @from_inside.figures }
}

// Whether `other` is this place, or one anywhere inside it.
pub spec fn Place.contains(self, other: Place) -> Bool {
  identical(self, other) or any place in @inside { place.contains(other) }
}

pub proof fn Place.takes_in(self, other: Place) {
  require @contains(other)
  claim @area.covers(other.area)
  claim every figure: Frozen<Figure> {
    if other.has_figure(figure) { @has_figure(figure) }
  }

  if @inside.first_where(place => place.contains(other)) is some(place) { place.takes_in(other) }
}

pub proof fn Place.covers_figure(self, figure: Frozen<Figure>) {
  require @has_figure(figure)
  claim @area.covers(figure.area)

  if @inside.first_where(place => place.has_figure(figure)) is some(place) {
    place.covers_figure(figure)
  }
}

// Whether it's a figure of this place, or of one anywhere inside it.
pub spec fn Place.has_figure(self, figure: Frozen<Figure>) -> Bool {
  @figures.has(figure) or any place in @inside { place.has_figure(figure) }
}

// Whether the total has no figure from elsewhere.
pub spec fn Place.backs(self, total: Total) -> Bool {
  every figure in total.figures { @has_figure(figure) }
}

pub proof fn Place.backs_its_totals(self) {
  claim @backs(@from_inside) and every figure in @used() { @has_figure(figure) }

  prove every place in @inside {
    every figure in place.used() { place.has_figure(figure) }
  } by {
    place.backs_its_totals()
  }
}

pub spec fn Place.accounts_for(self, home: Area) -> Bool {
  if @chosen is some(figure) { figure.area.covers(home) } else { @from_inside.accounts_for(home) }
}
