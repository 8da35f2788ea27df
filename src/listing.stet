// Reads a campaign's points, or its unused measurements, in order. Like coverage, they're never
// stored. This judges a stretch of time after another until it has enough, so that a page needn't
// read the whole campaign, and one observer at a time, which bounds its memory.
import sql
import server/db { Tx }
import server/http
import ./access { Measurements, MemberOrCoordinator, Observations }
import ./campaigns { Campaign }
import ./photometry { Filter, Magnitudes, Measurement, star_key }
import ./requests { Request, is_in_window }
import ./schedule { Run, Time }
import ./verdicts { Reason, Upload }

pub type Kind = points | unused

pub data Narrowing is http.Query {
  filter: Filter? = none,
  observer_id: Int? = none,
  from: Time? = none,
  until: Time? = none,
}

// The part of a list that's asked for. `after` needn't be in the list any more.
pub data Search { kind: Kind, narrowing: Narrowing, after: Measurement? = none }

pub data Judged { measurement: Measurement, reason: Reason? }

// In rows. A stretch goes past this if a verdict needs it to.
const max_stretch = 100_000

// Returns the first `count` of the entries that the user may see, or all of them if there are
// fewer.
pub fn first_entries(
  user: MemberOrCoordinator,
  edit tx: Tx,
  campaign: Campaign,
  search: Search,
  count: Int,
) -> List<Judged> {
  // Whoever's rows were read, nothing that was judged unused gets into a light curve.
  claim if succeeds {
    every it in result { (it.reason is none) == (search.kind is :points) }
  }

  // Paging never goes back.
  claim if succeeds and search.after is some(last) {
    every it in result { place(last) < place(it.measurement) }
  }

  claim if succeeds {
    every at in 1..result.size {
      place(result[at - 1].measurement) <= place(result[at].measurement)
    }
  }

  request = campaign.request
  source = source_of(user, campaign, search.kind)
  rows = narrowed(source.measurements, search.narrowing)
  end = search.narrowing.until else schedule.end_of_time
  var from = search.narrowing.from else schedule.start_of_time
  if search.after is some(last) { from = max(from, last.taken_at) }

  // While its statistics are behind, as after a large upload, Postgres would read all of the star's
  // rows for each page. Asked for them in order of time, it now has to use an index that has that.
  _ = tx.one<Text>("select set_config('enable_sort', 'off', true)")

  var found = List<Judged>(), size = min(count, max_stretch)
  while from < end and found.size < count {
    invariant every it in found { search.shows(it) }

    var until = end
    if nth_time(edit tx, during(rows, from, end), size) is some(time) {
      until = min(context(request, search.kind, time).1, end)
    }

    needed = (context(request, search.kind, from).0, context(request, search.kind, until - 1us).1)
    for observer_id in observers(edit tx, during(rows, from, until)) {
      invariant every it in found { search.shows(it) }

      theirs = judge(edit tx, request, source, observer_id, needed.0, needed.1)
      found.append(
        theirs.filter(it => from <= it.measurement.taken_at < until and search.shows(it))
      )
      if found.size > 2 * count { keep_first(edit found, count) }
    }

    from = until
    size = min(2 * size, max_stretch)
  }

  keep_first(edit found, count)
  found
}

// ## Choosing entries

// The lists' order. Two measurements tie only if they're copies.
fn place(it: Measurement) -> (Moment, Int, Literal, Magnitudes, Magnitudes) {
  (it.taken_at, it.observer_id, it.filter.name, it.magnitude, it.uncertainty)
}

fn keep_first(edit entries: List<Judged>, count: Int) {
  claim every it in entries { (old entries).has(it) }

  entries.sort_by(it => place(it.measurement))
  entries.truncate(count)
}

// Its observer and its time are already among those that are asked for.
fn Search.shows(self, entry: Judged) -> Bool {
  it = entry.measurement
  if @narrowing.filter is some(filter) and it.filter != filter { return false }
  if @after is some(last) and place(it) <= place(last) { return false }
  (entry.reason is none) == (@kind is :points)
}

// Returns the start and the end of the time whose measurements bear on one that's taken at `time`.
// Whether it's a point depends on those within the spread, but why it's unused depends on its whole
// window.
fn context(request: Request, kind: Kind, time: Moment) -> (Moment, Moment) {
  claim every window: Int {
    every other: Moment {
      if is_in_window(request, window, time)
          and is_in_window(request, window, other)
          and request.filters.size > 1
          and (kind is :unused
            or (other.micros() - time.micros()).abs() <= request.max_spread_seconds * 1_000_000) {
        result.0 <= other < result.1
      }
    }
  }

  // With one filter, a measurement is a set by itself, so nothing else need be read. That's
  // proved by `verdicts.one_filter_needs_no_others`.
  claim if request.filters.size == 1 { result == (time, time + 1us) }

  if request.filters.size == 1 { return (time, time + 1us) }
  window = request.window_at(time) else return (time, time + 1us)
  (from, until) = request.span(Run { first: window, last: window })
  spread = 1s * request.max_spread_seconds
  match kind {
    :points => (max(from, time - spread), min(until, time + spread + 1us))
    :unused => (from, until)
  }
}

// ## Reading

// Returns the rows that the user's list is made from.
fn source_of(user: MemberOrCoordinator, campaign: Campaign, kind: Kind) -> Observations {
  var source = match kind {
    :points => access.observations_for_points(user, campaign.researcher_id)
    :unused => access.visible_observations(user)
  }

  key = star_key(campaign.star)
  source.measurements = source.measurements.where("star_key = {key}")
  source.rejections = source.rejections.where("star_key = {key}")
  if kind is :points {
    request = campaign.request
    (from, until) = request.span(Run { first: 1, last: request.schedule.window_count })
    source.measurements =
      during(source.measurements, from, until).where("\"filter\" = any({request.filters}::text[])")
  }

  source
}

fn narrowed(rows: sql.Rows<Measurements>, narrowing: Narrowing) -> sql.Rows<Measurements> {
  var left = rows
  if narrowing.filter is some(filter) { left = left.where("\"filter\" = {filter}") }
  if narrowing.observer_id is some(id) { left = left.where("observer_id = {id}") }
  left
}

fn during(rows: sql.Rows<Measurements>, from: Moment, until: Moment) -> sql.Rows<Measurements> {
  rows.where("taken_at >= {from} and taken_at < {until}")
}

fn nth_time(edit tx: Tx, rows: sql.Rows<Measurements>, n: Int) -> Moment? {
  tx.one<Moment>("select taken_at from {rows} order by taken_at offset {n - 1} limit 1")
}

fn observers(edit tx: Tx, rows: sql.Rows<Measurements>) -> List<Int> {
  tx.all<Int>(
    "select distinct observer_id from (select observer_id from {rows} order by taken_at) in_order"
  )
}

// As in coverage.stet, the rejections aren't joined, since that can take quadratic time.
fn judge(
  edit tx: Tx,
  request: Request,
  source: Observations,
  observer_id: Int,
  from: Moment,
  until: Moment,
) -> List<Judged> {
  rejected = Set.of(tx.all<Measurement>("""
    select distinct observer_id, taken_at, "filter", magnitude, uncertainty from {source.rejections}
    where observer_id = {observer_id} and taken_at >= {from} and taken_at < {until}
    order by taken_at
    """))
  uploads = tx.all<Upload>("""
    select observer_id, "filter", taken_at, magnitude, uncertainty,
      withdrawn_at is not null as is_withdrawn
    from {during(source.measurements, from, until)} where observer_id = {observer_id}
    order by taken_at
    """)
  verdicts.judge(request, uploads, rejected)
    .map((measurement, reason) => Judged { measurement, reason })
}
