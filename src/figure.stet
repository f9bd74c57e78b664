// One source's count for one area, and how such figures are ranked.
import ./area { Area }
import ./report { Entry }

// 1 is the most trusted.
pub type Priority = Int where 1 <= it <= 1_000

// The moment that figures are judged at, and how long they stay fresh.
pub data Freshness { now: Moment, lasts: Duration }

pub fn Freshness.is_stale(self, observed_at: Moment) -> Bool { @now - observed_at > @lasts }

pub type Figure {
  pub readonly area: Area,
  pub readonly source: Text,
  pub readonly priority: Priority,
  pub readonly entries: List<Entry>,  // A full count, and then each change since it.
  pub readonly families: Int,
  pub readonly latest_id: Text,
  pub readonly observed_at: Moment,
  pub readonly is_stale: Bool,
}
  claim @families == @entries.sum(entry => entry.report.families) and @families >= 0
  claim every entry in @entries {
    entry.report.area == @area and entry.report.source == @source
  }

  // There's one full count, and each change comes straight after the report that it names.
  claim @entries.size > 0 and @entries[0].report.since is none
  claim every at in 1..@entries.size { @entries[at].report.since == @entries[at - 1].id }

  // It's as old as its last report.
  claim @latest_id == @entries[@entries.size - 1].id
  claim @observed_at == @entries[@entries.size - 1].report.observed_at

// Returns true if these are one full count and then changes, each since the report before it.
fn is_chain(entries: [Entry]) -> Bool {
  first = entries.first() else return false
  if first.report.kind() is not :full { return false }
  for at in 1..entries.size {
    if not entries[at].report.follows(entries[at - 1]) { return false }
  }

  true
}

pub fn Figure.new(take entries: List<Entry>, priority: Priority, freshness: Freshness) -> Figure {
  require is_chain(entries), entries.sum(entry => entry.report.families) >= 0
  claim result.entries == old entries and result.priority == priority
  claim result.observed_at == (old entries).last()?.report.observed_at
  claim result.is_stale == (freshness.now - result.observed_at > freshness.lasts)

  latest = entries[entries.size - 1]
  Figure {
    area: latest.report.area,
    source: latest.report.source,
    priority,
    families: entries.sum(entry => entry.report.families),
    latest_id: latest.id,
    observed_at: latest.report.observed_at,
    is_stale: freshness.is_stale(latest.report.observed_at),
    entries,
  }
}

// Among stale figures, time comes before priority. Otherwise a total would jump back to a trusted
// source's old figure at the moment that a newer one went stale.
pub fn Figure.outranks(self, other: Figure) -> Bool {
  if @is_stale != other.is_stale { return other.is_stale }
  if not @is_stale and @priority != other.priority { return @priority < other.priority }
  if @observed_at != other.observed_at { return @observed_at > other.observed_at }
  if @priority != other.priority { return @priority < other.priority }
  @latest_id > other.latest_id
}

// Returns the figure that none of the others outranks, or none if there are no figures.
pub fn best_of(figures: [Frozen<Figure>]) -> Frozen<Figure>? {
  claim (result is none) == figures.is_empty()
  claim if result is some(best) {
    figures.has(best) and every other in figures { not other.outranks(best) }
  }

  // A fresh figure is never passed over for a stale one, or for one from a less trusted source.
  claim if result is some(best) {
    every other in figures {
      if not other.is_stale { not best.is_stale and best.priority <= other.priority }
    }
  }

  var best = try figures.first()
  for figure in figures {
    if figure.outranks(best) { best = figure }
  }

  best
}
