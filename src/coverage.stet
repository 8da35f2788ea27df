// Reads the measurements that matching needs. Coverage is never stored. It's worked out from the
// measurements each time that it's asked for, so it can't be stale or depend on their history.
//
// A set is always one observer's, so this reads one observer at a time, which bounds its memory.
import sql
import server/db { Tx }
import server/http
import ./campaigns { Campaign }
import ./matching { Visit }
import ./photometry { Measurement, star_key }
import ./schedule { Run }
import ./access

// For the routes that match, since one observer may have a million measurements of a star.
// That takes about a second and 230 MB.
pub const route_limits = http.Options { cpu: 10s, memory: 512 << 20 }

// Returns everyone who has a measurement that might serve one of these windows, in order of id.
pub fn observers(edit tx: Tx, campaign: Campaign, windows: Run) -> List<Int> {
  tx.all<Int>("select distinct observer_id from {candidates(campaign, windows)} order by 1")
}

// Returns the observer's complete sets in these windows.
pub fn sets_of(
  edit tx: Tx,
  campaign: Campaign,
  windows: Run,
  observer_id: Int,
) -> Map<Visit, List<Measurement>> {
  measurements = tx.all<Measurement>("""
    select observer_id, "filter", taken_at, magnitude, uncertainty
    from {candidates(campaign, windows)} where observer_id = {observer_id}
    """)
  matching.complete_sets(campaign.request, measurements)
}

// Returns those of these windows in which the observer has a complete set.
pub fn windows_of(edit tx: Tx, campaign: Campaign, windows: Run, observer_id: Int) -> Set<Int> {
  Set.of(sets_of(edit tx, campaign, windows, observer_id).map((visit, _) => visit.window))
}

// The same, for everyone who has a complete set in any of these windows.
pub fn windows_by_observer(edit tx: Tx, campaign: Campaign, windows: Run) -> Map<Int, Set<Int>> {
  var completed = Map<Int, Set<Int>>()
  for observer_id in observers(edit tx, campaign, windows) {
    theirs = windows_of(edit tx, campaign, windows, observer_id)
    if not theirs.is_empty() { completed[observer_id] = theirs }
  }

  completed
}

// Returns the windows that at least one observer has completed.
pub fn filled(completed: Map<Int, Set<Int>>) -> Set<Int> {
  var all = Set<Int>()
  for _, windows in completed { all.add_all(windows) }

  all
}

fn candidates(campaign: Campaign, windows: Run) -> sql.Rows<access.Measurements> {
  request = campaign.request
  access.measurements_for_matching().where("""
    star_key = {star_key(campaign.star)} and "filter" = any({request.filters}::text[])
    and taken_at >= {request.schedule.opens_at(windows.first)}
    and taken_at < {request.schedule.closes_at(windows.last)}
    """)
}
