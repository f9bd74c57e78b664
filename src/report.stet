// What a field officer says about one area.
import ./area { Area }

// More than the number of families in the country.
pub const max_families = 10_000_000

pub type Amount = Int where -max_families <= it <= max_families

pub data Report {
  area: Area,
  source: Text,
  observed_at: Moment,
  since: Text?,      // For a change, the earlier report's id. It's none for a full count.
  families: Amount,  // The full count, or how many more there are than at the earlier report.
} where since is not none or families >= 0

pub type Kind = full | change

pub fn Report.kind(self) -> Kind {
  if @since is none { :full } else { :change }
}

// A report with its id. Ids sort in the order that reports were received.
pub data Entry { id: Text, report: Report }

// Returns true if this report can be a change since `earlier`.
pub fn Report.follows(self, earlier: Entry) -> Bool {
  @since == earlier.id
    and @area == earlier.report.area
    and @source == earlier.report.source
    and @observed_at >= earlier.report.observed_at
}
