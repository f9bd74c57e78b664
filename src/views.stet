// Totals as coordinators are sent them. Each lists the reports that add up to it.
import json { Json }
import ./area { Area }
import ./figure { Figure }
import ./report { Entry, Kind }
import ./total { Status, Total }

pub data ReportLine { id: Text, kind: Kind, since: Text?, families: Int, observed_at: Moment }
pub ReportLine is Json

pub data FigureView {
  area: Area,
  source: Text,
  families: Int,
  observed_at: Moment,
  is_stale: Bool,
  reports: List<ReportLine>,
}

pub data SourceShare { source: Text, families: Int }

pub type Basis = own_figure | places_inside

pub data TotalView {
  families: Int?,
  basis: Basis??,  // It's null if the total is unknown, and is left out of one for several areas.
  status: Status,
  stale_families: Int,
  missing: List<Area>,
  sources: List<SourceShare>,
  figures: List<FigureView>,
}

pub TotalView is Json { writes_null = true }

// A lesser total, which only gives its reports' ids.
pub data Subtotal {
  area: Area,
  families: Int?,
  basis: Basis?,
  status: Status,
  is_complete: Bool,
  sources: List<SourceShare>,
  reports: List<Text>,
}

pub Subtotal is Json { writes_null = true }

// A figure is one full count plus changes, each straight after the report that it names.
spec fn is_reproducible(figure: FigureView) -> Bool {
  lines = figure.reports
  figure.families == lines.sum(line => line.families)
    and lines.size > 0
    and lines[0].kind is :full
    and every at in 1..lines.size {
      lines[at].kind is :change and lines[at].since == lines[at - 1].id
    }
}

pub spec fn ReportLine.shows(self, entry: Entry) -> Bool {
  @id == entry.id
    and (@kind is :full) == (entry.report.since is none)
    and @since == entry.report.since
    and @families == entry.report.families
    and @observed_at == entry.report.observed_at
}

pub spec fn FigureView.shows(self, figure: Figure) -> Bool {
  @area == figure.area
    and @source == figure.source
    and @families == figure.families
    and @observed_at == figure.observed_at
    and @is_stale == figure.is_stale
    and @reports.size == figure.entries.size
    and every at, line in @reports { line.shows(figure.entries[at]) }
}

// Each source that has a figure in the total is listed once, with the sum of its own figures.
spec fn are_shares_of(shares: [SourceShare], total: Total) -> Bool {
  (every figure in total.figures { shares.count(share => share.source == figure.source) == 1 })
    and every share in shares {
      (any figure in total.figures { figure.source == share.source })
        and share.families == families_from(share.source, total.figures)
    }
}

spec fn families_from(source: Str, figures: [Frozen<Figure>]) -> Int {
  figures.sum(figure => if figure.source == source { figure.families } else { 0 })
}

// What's said about a total as a whole, in either view.
spec fn is_headline_of(total: Total, families: Int?, basis: Basis?, status: Status) -> Bool {
  if total.figures.is_empty() {
    return families is none and basis is none and status is :unknown
  }

  is_own = total.figures.any(figure => figure.area == total.area)
  is_stale = total.figures.any(figure => figure.is_stale)
  families is some(number)
    and number == total.figures.sum(figure => figure.families)
    and (if is_own { basis is some(:own_figure) } else { basis is some(:places_inside) })
    and (if is_stale { status is :stale } else { status is :fresh })
}

// Every field is the total's own, and nothing is left out.
pub spec fn TotalView.shows(self, total: Total) -> Bool {
  @basis is some(stated)
    and is_headline_of(total, @families, stated, @status)
    and @stale_families == total.figures.filter(it => it.is_stale).sum(it => it.families)
    and @missing == total.missing
    and are_shares_of(@sources, total)
    and @figures.size == total.figures.size
    and every at, figure in @figures { figure.shows(total.figures[at]) }
}

// Whether `home` is under exactly one figure, or else under exactly one area that's missing.
pub spec fn TotalView.accounts_for(self, home: Area) -> Bool {
  @figures.count(figure => figure.area.covers(home)) + @missing.count(absent => absent.covers(home))
    == 1
}

// Every field is the total's own, and the reports whose ids are listed add up to it.
pub spec fn Subtotal.shows(self, total: Total) -> Bool {
  @area == total.area
    and is_headline_of(total, @families, @basis, @status)
    and @is_complete == total.missing.is_empty()
    and are_shares_of(@sources, total)
    and @reports == total.entries().map(entry => entry.id)
    and (@families else 0) == total.entries().sum(entry => entry.report.families)
}

pub fn in_full(total: Total) -> TotalView {
  claim result.shows(total)

  // Nobody is counted twice.
  claim every home: Area {
    result.figures.count(figure => figure.area.covers(home)) <= 1
  }

  claim every figure in result.figures { total.area.covers(figure.area) }
  claim every home: Area { result.accounts_for(home) == total.accounts_for(home) }

  // The listed reports reproduce the total.
  claim if result.families is some(families) {
    families == result.figures.sum(figure => figure.reports.sum(line => line.families))
  }

  claim every figure in result.figures { is_reproducible(figure) }

  // Silence is never shown as a number, and an old figure never as up to date.
  claim (result.families is none) == result.figures.is_empty()
  claim (result.status is :unknown) == result.figures.is_empty()
  claim (result.status is :stale) == result.figures.any(figure => figure.is_stale)

  TotalView {
    families: total.families(),
    basis: some(basis(total)),
    status: total.status(),
    stale_families: total.figures.sum(figure => if figure.is_stale { figure.families } else { 0 }),
    missing: total.missing,
    sources: shares(total),
    figures: total.figures.map(figure => figure_view(figure)),
  }
}

pub fn in_brief(total: Total) -> Subtotal {
  claim result.shows(total)

  proof entries_by_figure(total.figures)
  Subtotal {
    area: total.area,
    families: total.families(),
    basis: basis(total),
    status: total.status(),
    is_complete: total.is_complete(),
    sources: shares(total),
    reports: total.figures.flat_map(figure => figure.entries.map(entry => entry.id)),
  }
}

// Returns none if the total is unknown.
fn basis(total: Total) -> Basis? {
  claim (result is none) == total.figures.is_empty()
  claim (result is some(:own_figure)) == total.figures.any(figure => figure.area == total.area)

  first = try total.figures.first()
  if first.area == total.area { :own_figure } else { :places_inside }
}

fn figure_view(figure: Figure) -> FigureView {
  claim result.shows(figure) and is_reproducible(result)

  FigureView {
    area: figure.area,
    source: figure.source,
    families: figure.families,
    observed_at: figure.observed_at,
    is_stale: figure.is_stale,
    reports: figure.entries.map(entry => report_line(entry)),
  }
}

fn report_line(entry: Entry) -> ReportLine {
  ReportLine {
    id: entry.id,
    kind: entry.report.kind(),
    since: entry.report.since,
    families: entry.report.families,
    observed_at: entry.report.observed_at,
  }
}

// Returns how much of the total comes from each source, in the order of their codes.
fn shares(total: Total) -> List<SourceShare> {
  claim are_shares_of(result, total)
  claim result.sum(share => share.families) == total.figures.sum(figure => figure.families)

  var by_source = Map<Text, Int>()
  for at, figure in total.figures {
    invariant every source: Text {
      by_source.has(source) == total.figures[..at].any(done => done.source == source)
    }

    invariant every source: Text {
      (by_source.get(source) else 0) == families_from(source, total.figures[..at])
    }

    invariant by_source.values().sum() == total.figures[..at].sum(done => done.families)

    by_source.get_or_insert(figure.source, 0) += figure.families
  }

  unsorted = by_source.map((source, families) => SourceShare { source, families })
  prove every share in unsorted { by_source.get(share.source) == share.families }
  prove every figure in total.figures { by_source.has(figure.source) }
  prove are_shares_of(unsorted, total)
  unsorted.sorted_by(share => share.source[..])
}

// A total's reports can be taken figure by figure, or all together.
proof fn entries_by_figure(figures: [Frozen<Figure>]) {
  spec entries = figures.flat_map(figure => figure.entries)
  claim figures.flat_map(figure => figure.entries.map(entry => entry.id))
    == entries.map(entry => entry.id)
  claim figures.sum(figure => figure.families) == entries.sum(entry => entry.report.families)

  if figures.size > 0 { entries_by_figure(figures[..figures.size - 1]) }
}
