// Totals as coordinators are sent them. Each lists the reports that add up to it.
import json { Json }
import ./area { Area }
import ./figure { Figure }
import ./report { Entry, Kind }
import ./total { Status, Total }

pub data ReportLine { id: Text, kind: Kind, since: Text?, families: Int, observed_at: Moment }
pub ReportLine is Json

pub data FigureView {
  area: Area,
  source: Text,
  families: Int,
  observed_at: Moment,
  is_stale: Bool,
  reports: List<ReportLine>,
}

pub data SourceShare { source: Text, families: Int }

pub type Basis = own_figure | places_inside

pub data TotalView {
  families: Int?,
  basis: Basis?,
  status: Status,
  stale_families: Int,
  missing: List<Area>,
  sources: List<SourceShare>,
  figures: List<FigureView>,
}

pub TotalView is Json { writes_null = true }

// A lesser total, which only gives its reports' ids.
pub data Subtotal {
  area: Area,
  families: Int?,
  basis: Basis?,
  status: Status,
  is_complete: Bool,
  sources: List<SourceShare>,
  reports: List<Text>,
}

pub Subtotal is Json { writes_null = true }

// A figure is one full count plus changes, each straight after the report that it names.
spec fn is_reproducible(figure: FigureView) -> Bool {
  lines = figure.reports
  figure.families == lines.sum(line => line.families)
    and lines.size > 0
    and lines[0].kind is :full
    and every at in 1..lines.size {
      lines[at].kind is :change and lines[at].since == lines[at - 1].id
    }
}

pub fn in_full(total: Total) -> TotalView {
  // Nobody is counted twice.
  claim every home: Area {
    result.figures.count(figure => figure.area.covers(home)) <= 1
  }

  claim every figure in result.figures { total.area.covers(figure.area) }

  // The listed reports reproduce the total.
  claim if result.families is some(families) {
    families == result.figures.sum(figure => figure.reports.sum(line => line.families))
  }

  claim every figure in result.figures { is_reproducible(figure) }

  // Silence is never shown as a number, and an old figure never as up to date.
  claim (result.families is none) == result.figures.is_empty()
  claim (result.status is :unknown) == result.figures.is_empty()
  claim (result.status is :stale) == result.figures.any(figure => figure.is_stale)

  TotalView {
    families: total.families(),
    basis: basis(total),
    status: total.status(),
    stale_families: total.figures.sum(figure => if figure.is_stale { figure.families } else { 0 }),
    missing: total.missing,
    sources: shares(total),
    figures: total.figures.map(figure => figure_view(figure)),
  }
}

pub fn in_brief(total: Total) -> Subtotal {
  Subtotal {
    area: total.area,
    families: total.families(),
    basis: basis(total),
    status: total.status(),
    is_complete: total.is_complete(),
    sources: shares(total),
    reports: total.figures.flat_map(figure => figure.entries.map(entry => entry.id)),
  }
}

// Returns none if the total is unknown.
fn basis(total: Total) -> Basis? {
  first = try total.figures.first()
  if first.area == total.area { :own_figure } else { :places_inside }
}

fn figure_view(figure: Figure) -> FigureView {
  claim is_reproducible(result)

  FigureView {
    area: figure.area,
    source: figure.source,
    families: figure.families,
    observed_at: figure.observed_at,
    is_stale: figure.is_stale,
    reports: figure.entries.map(entry => report_line(entry)),
  }
}

fn report_line(entry: Entry) -> ReportLine {
  ReportLine {
    id: entry.id,
    kind: entry.report.kind(),
    since: entry.report.since,
    families: entry.report.families,
    observed_at: entry.report.observed_at,
  }
}

// Returns how much of the total comes from each source, in the order of their codes.
fn shares(total: Total) -> List<SourceShare> {
  var by_source = Map<Text, Int>()
  for figure in total.figures { by_source.get_or_insert(figure.source, 0) += figure.families }
  by_source
    .map((source, families) => SourceShare { source, families })
    .sorted_by(share => share.source[..])
}
