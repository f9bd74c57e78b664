// The stored data, and the rules that every change to it follows.
import server/saved_state { Tx }
import server/store
import ./area { Area }
import ./figure { Priority }
import ./names { Code, Name }
import ./report { Entry, Report }
import ./ruling { Ruling, Verdict }

// From an hour to a year.
pub type Hours = Int where 1 <= it <= 8_784

pub data Flood { name: Name, stale_after_hours: Hours }

pub data Source { name: Name, priority: Priority }

pub data AreaRow { name: Name }
pub data AreaIndexes { parent: store.Index<Area> }

pub AreaIndexes is store.Indexes<Area, AreaRow> {
  fn add_keys(edit self, area: Area, _row: AreaRow) {
    if area.parent() is some(parent) { @parent.add(parent) }
  }
}

// The agency that an officer reports for, and where. Each area includes the places inside it.
pub data Posting { source: Code, areas: List<Area> }
pub data PostingIndexes { area: store.Index<Area> }

pub PostingIndexes is store.Indexes<Text, Posting> {
  fn add_keys(edit self, _member_id: Text, posting: Posting) {
    for area in posting.areas { @area.add(area) }
  }
}

pub data Withdrawal { by: Text, at: Moment, reason: Text }

pub data Filed {
  flood: Text,
  officer: Text,
  received_at: Moment,
  report: Report,
  count_id: Text,  // The full count that it rests on, which may be itself.
  withdrawal: Withdrawal? = none,
}

pub data ReportIndexes {
  history: store.Index<(Area, Text)>,  // By area and flood.
  author: store.Index<(Text, Text)>,   // By flood and officer.

  // These leave out the reports that were withdrawn. A proof only follows their order if a key
  // spells out the area's three parts, and ends with the id that breaks ties.

  // Full counts, by flood, area, source and time.
  counts: store.Index<(Text, Text, Text, Text, Text, Moment, Text)>,
  changes: store.Index<(Text, Moment, Text)>,  // By the full count that they rest on, and time.
  since: store.Index<Text>,                    // Changes, by the report that they name.
}

pub ReportIndexes is store.Indexes<Text, Filed> {
  fn add_keys(edit self, id: Text, filed: Filed) {
    report = filed.report
    @history.add((report.area, filed.flood))
    @author.add((filed.flood, filed.officer))
    if filed.withdrawal is not none { return }

    if report.since is some(since) {
      @changes.add((filed.count_id, report.observed_at, id))
      @since.add(since)
    } else {
      Area { district, division, village } = report.area
      @counts.add((filed.flood, district, division, village, report.source, report.observed_at, id))
    }
  }
}

pub data RulingIndexes { history: store.Index<(Area, Text)> }  // By area and flood.

pub RulingIndexes is store.Indexes<Text, Ruling> {
  fn add_keys(edit self, _id: Text, ruling: Ruling) { @history.add((ruling.area, ruling.flood)) }
}

pub type State {
  pub floods: store.Table<Text, Flood> = store.Table(),
  pub sources: store.Table<Text, Source> = store.Table(),

  // The nation always exists, and has no row.
  pub areas: store.Table<Area, AreaRow, store.InMemory, AreaIndexes> = store.Table(),

  // By the officer's member id.
  pub postings: store.Table<Text, Posting, store.InMemory, PostingIndexes> = store.Table(),

  pub reports: store.Table<Text, Filed, store.InMemory, ReportIndexes> = store.Table(),
  pub rulings: store.Table<Text, Ruling, store.InMemory, RulingIndexes> = store.Table(),
}

pub State is store.Tables

pub fn State.has_area(self, area: Area) -> Bool { area.level() is :nation or @areas.has(area) }

// Returns none if there's no such area.
pub fn State.area_name(self, area: Area) -> Text? {
  if area.level() is :nation { "Sri Lanka" } else { @areas.get(area)?.name }
}

// Returns the areas that are directly inside this one, in order.
pub fn State.areas_inside(self, area: Area) -> List<(Area, AreaRow)> {
  claim every (place, _) in result { @is_loaded(place) and place.parent() == area }
  claim every place: Area {
    if @is_loaded(place) and place.parent() == area {
      any (listed, _) in result { listed == place }
    }
  }

  @areas.all_with_key(it => it.parent, area).to_list()
}

pub fn State.is_area_in_use(self, area: Area) -> Bool {
  claim every id: Text {
    if @reports.row(id)?.report.area == area { result }
  }

  @areas.count_by(it => it.parent, area) > 0
    or @postings.count_by(it => it.area, area) > 0
    or not @reports.all_by(it => it.history).under(area).limit(1).keys().is_empty()
}

// Returns the source that this member reports for in the area, or none if it isn't one of theirs.
pub fn State.source_for(self, member_id: Str, area: Area) -> Text? {
  claim if result is some(source) {
    @postings.row(member_id) is some(row)
      and row.source == source
      and any own in row.areas { own.covers(area) }
  }

  posting = try @postings.get(member_id)
  if posting.areas.any(own => own.covers(area)) { posting.source } else { none }
}

// Returns true if the report is from this member's agency, and is about one of their areas.
pub fn State.speaks_for(self, member_id: Str, report: Report) -> Bool {
  @source_for(member_id, report.area) == report.source
}

// Returns its id. Only the area's newest ruling can stand, so an earlier one never comes back.
pub fn State.standing_ruling(self, flood: Str, area: Area) -> Text? {
  claim every id: Text { @ruling_stands(flood, area, id) == (result == id) }

  history = @rulings.all_with_key(it => it.history, (area, flood))
  id = try history.reversed().limit(1).keys().first()
  ruling = @rulings.get(id) else panic("an index only has rows that are stored")
  if ruling.use is :places { return id }

  filed = @reports.get(try ruling.report) else panic("reports are never removed")
  if filed.withdrawal is none { id } else { none }
}

pub const database = saved_state.Database<State>.new()

// The least role of a member who may see totals and set things up.
pub const coordinator_role = 1

pub State is saved_state.Stored {
  keeps_members = true

  fn rules(before: State, after: State, edit tx: Tx) {
    // A new table won't compile until it's listed here.
    State { floods, sources, areas, postings, reports, rulings } = after

    is_coordinator = tx.role >= coordinator_role
    set_up_by_coordinator = floods.all_changes(before.floods, (_, _, _) => is_coordinator)
      and sources.all_changes(before.sources, (_, _, _) => is_coordinator)
      and areas.all_changes(before.areas, (_, _, _) => is_coordinator)
      and postings.all_changes(before.postings, (_, _, _) => is_coordinator)
    setup_rule = tx.keeps_rule("only coordinators set things up", set_up_by_coordinator)
    proved require setup_rule

    // Totals are worked out from the nation down, so they'd miss whatever was cut off from it.
    areas_are_connected = areas.all_changes(before.areas, (area, _, row) => match row {
      some(_) => area.parent() is some(parent) and after.has_area(parent)
      none => not after.is_area_in_use(area)
    })

    tx.guard_rule("every area that's in use is connected to the nation", areas_are_connected)

    filed_by_owner = reports.all_new_values(
      before.reports,
      filed => filed.report,
      report => before.speaks_for(tx.user_id, report),
    )
    owner_rule =
      tx.keeps_rule("officers report only for their own areas and agency", filed_by_owner)
    proved require owner_rule

    withdrawn_by_owner = is_coordinator
      or reports.all_old_rows(before.reports, filed => before.speaks_for(tx.user_id, filed.report))
    tx.guard_rule("officers withdraw only their own agency's reports", withdrawn_by_owner)

    reports_are_kept = reports.all_changes(before.reports, (_, was, now) => is_kept(was, now))
    keeping_rule = tx.keeps_rule("a report is never altered or removed", reports_are_kept)
    proved require keeping_rule

    reports_fit = reports.all_changes(before.reports, (id, _, row) => {
      row is some(filed) and after.fits(id, filed)
    })

    tx.guard_rule("a report fits the rows that it refers to", reports_fit)

    within_quota = reports.all_new_values(
      before.reports,
      filed => (filed.flood, filed.officer),
      key => reports.count_by(it => it.author, key) <= 100_000,
    )
    tx.guard_rule(
      "an officer files at most 100,000 reports in a flood",
      within_quota,
      message: "You have filed too many reports in this flood.",
    )

    ruled_by_coordinator = rulings.all_changes(before.rulings, (_, _, _) => is_coordinator)
    ruler_rule = tx.keeps_rule("only coordinators rule", ruled_by_coordinator)
    proved require ruler_rule

    rulings_are_kept = rulings.all_old_rows(before.rulings, _ => false)
    record_rule = tx.keeps_rule("a ruling is never altered or removed", rulings_are_kept)
    proved require record_rule

    // The claims about totals rely on these. They're proved of every route, and never run.
    if not tx.skips_proof {
      proved require if before.has_connected_areas() { after.has_connected_areas() }
      proved require if before.has_known_references() { after.has_known_references() }
      proved require if before.has_linked_reports() { after.has_linked_reports() }
    }
  }
}

// What's true of all the stored data, and not only of the rows that a change touches.
pub spec fn State.is_valid(self) -> Bool {
  @has_connected_areas() and @has_known_references() and @has_linked_reports()
}

pub proof fn new_state_is_valid() { claim State {}.is_valid() }

pub spec fn State.has_connected_areas(self) -> Bool {
  every area: Area {
    if @areas.row(area) is not none { area.parent() is some(parent) and @is_loaded(parent) }
  }
}

pub spec fn State.is_loaded(self, area: Area) -> Bool {
  area.level() is :nation or @areas.row(area) is not none
}

// Going down from a larger area, one reaches every loaded place inside it.
pub proof fn State.leads_down_to(self, area: Area, home: Area) {
  require @has_connected_areas(), @is_loaded(home), area.covers(home), home != area
  claim @is_loaded(area.toward(home))
}

// Whether the area is loaded, and no place inside it is.
pub spec fn State.is_smallest_place(self, area: Area) -> Bool {
  @is_loaded(area) and every other: Area {
    if @is_loaded(other) { other.parent() != area }
  }
}

// Nothing that a report or a posting refers to has gone.
spec fn State.has_known_references(self) -> Bool {
  (every id: Text {
    if @reports.row(id) is some(filed) {
      @floods.row(filed.flood) is not none
        and @areas.row(filed.report.area) is not none
        and @sources.row(filed.report.source) is not none
    }
  })
    and every member_id: Text {
      if @postings.row(member_id) is some(posting) { @sources.row(posting.source) is not none }
    }
}

// Returns the stored report, unless it has been withdrawn.
pub spec fn State.unwithdrawn(self, id: Str) -> Filed? {
  filed = try @reports.row(id)
  if filed.withdrawal is none { filed } else { none }
}

pub spec fn State.has_linked_reports(self) -> Bool {
  every id: Text {
    if @unwithdrawn(id) is some(filed) { @is_linked(id, filed) }
  }
}

// A full count rests on itself. A change rests on the same count as the report that it names, which
// isn't withdrawn, and is from the same source about the same flood and area.
pub spec fn State.is_linked(self, id: Str, filed: Filed) -> Bool {
  since = filed.report.since else return filed.count_id == id
  @unwithdrawn(since) is some(earlier)
    and (earlier.flood, earlier.count_id) == (filed.flood, filed.count_id)
    and (earlier.report.area, earlier.report.source) == (filed.report.area, filed.report.source)
}

spec fn State.is_ruling_on(self, flood: Str, area: Area, id: Str) -> Bool {
  @rulings.row(id) is some(ruling) and ruling.flood == flood and ruling.area == area
}

// Whether it's the area's newest ruling in the flood, and is neither for the usual rules nor for a
// report that has been withdrawn.
pub spec fn State.ruling_stands(self, flood: Str, area: Area, id: Str) -> Bool {
  ruling = @rulings.row(id) else return false
  @is_ruling_on(flood, area, id)
    and (every other: Text {
      if @is_ruling_on(flood, area, other) { other <= id }
    })
    and ruling.use is not :rules
    and if ruling.report is some(report) { @unwithdrawn(report) is not none } else { true }
}

// Whether this says what the ruling that stands on the area does, or is none if none stands.
pub spec fn State.is_ruled_by(self, flood: Str, area: Area, ruling: Verdict?) -> Bool {
  verdict = ruling else return every id: Text { not @ruling_stands(flood, area, id) }
  report = @rulings.row(verdict.id)?.report
  verdict.area == area and @ruling_stands(flood, area, verdict.id) and match verdict.favors {
    :source(source, checked) => report is some(id)
      and @reports.row(id)?.report.source == source
      and @is_figure_as_of(id, checked)
    :places => report is none
  }
}

// Whether this is the sum of a stored full count and the changes that lead from it to the report.
spec fn State.is_figure_as_of(self, id: Str, families: Int) -> Bool {
  any entries: List<Entry> {
    @leads_to(entries, id) and families == entries.sum(entry => entry.report.families)
  }
}

pub spec fn State.leads_to(self, entries: [Entry], id: Str) -> Bool {
  entries.last()?.id == id
    and entries[0].report.since is none
    and (every at in 1..entries.size { entries[at].report.since == entries[at - 1].id })
    and every entry in entries { @reports.row(entry.id)?.report == entry.report }
}

// The only edit that a stored report may get is one withdrawal.
fn is_kept(old_row: Filed?, new_row: Filed?) -> Bool {
  was = old_row else return true
  new_row is some(filed) and was == Filed { ..filed, withdrawal: none }
}

fn State.fits(self, id: Str, filed: Filed) -> Bool {
  report = filed.report
  if not (@floods.has(filed.flood) and @areas.has(report.area) and @sources.has(report.source)) {
    return false
  }

  if filed.withdrawal is not none { return @reports.count_by(it => it.since, id) == 0 }

  since = report.since else return filed.count_id == id
  earlier = @reports.get(since) else return false
  report.follows(Entry { id: since, report: earlier.report })
    and (filed.flood, filed.count_id) == (earlier.flood, earlier.count_id)
    and earlier.withdrawal is none
}
