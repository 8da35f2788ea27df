// Reads a campaign's points, or its unused measurements, in order. Like coverage, they're never
// stored. This judges a stretch of time after another until it has enough, so that a page needn't
// read the whole campaign, and one observer at a time, which bounds its memory.
import sql
import server/db { Tx }
import server/http
import ./access { Measurements, MemberOrCoordinator, Observations }
import ./campaigns { Campaign }
import ./photometry { Filter, Magnitudes, Measurement, star_key }
import ./rejections
import ./requests { Request, is_in_window }
import ./schedule { Run, Span, Time }
import ./verdicts { Reason, Upload }

pub type Kind = points | unused

pub data Narrowing is http.Query {
  filter: Filter? = none,
  observer_id: Int? = none,
  from: Time? = none,
  until: Time? = none,
}

// The part of a list that's asked for. `after` needn't be in the list any more.
pub data Search { kind: Kind, narrowing: Narrowing, after: Measurement? = none }

pub data Judged { measurement: Measurement, reason: Reason? }

// In rows. A stretch goes past this if a verdict needs it to.
const max_stretch = 100_000

// Returns the first `count` of the entries that the user may see, or all of them if there are
// fewer.
pub fn first_entries(
  user: MemberOrCoordinator,
  edit tx: Tx,
  campaign: Campaign,
  search: Search,
  count: Int,
) -> List<Judged> {
  // Whoever's rows were read, nothing that was judged unused gets into a light curve.
  claim if succeeds {
    every it in result { (it.reason is none) == (search.kind is :points) }
  }

  // Paging never goes back.
  claim if succeeds and search.after is some(last) {
    every it in result { place(last) < place(it.measurement) }
  }

  claim if succeeds {
    every at in 1..result.size {
      place(result[at - 1].measurement) <= place(result[at].measurement)
    }
  }

  source = source_of(user, campaign, search.kind)
  reader = Reader { request: campaign.request, search, source }
  prefer_index_on_time(edit tx)

  // If most rows turn out to be entries, one short stretch is enough. Each later one is twice as
  // long, so that passing over many rows takes few statements.
  var found = List<Judged>(), left = search.span(), size = min(count, max_stretch)
  while not left.is_empty() and found.size < count {
    invariant every it in found { search.shows(it) }

    stretch = reader.first_stretch(edit tx, left, size)
    for observer_id in reader.observers(edit tx, stretch) {
      invariant every it in found { search.shows(it) }

      found.append(reader.entries(edit tx, observer_id, stretch))

      // Trimming bounds the memory. It sorts, so it waits until it can drop over half of the
      // entries, or else each of a stretch's observers could cause a sort.
      if found.size > 2 * count { keep_first(edit found, count) }
    }

    left.from = stretch.until
    size = min(2 * size, max_stretch)
  }

  keep_first(edit found, count)
  found
}

// ## Choosing entries

// The lists' order. Two measurements tie only if they're copies.
fn place(it: Measurement) -> (Moment, Int, Literal, Magnitudes, Magnitudes) {
  (it.taken_at, it.observer_id, it.filter.name, it.magnitude, it.uncertainty)
}

fn keep_first(edit entries: List<Judged>, count: Int) {
  claim every it in entries { (old entries).has(it) }

  entries.sort_by(it => place(it.measurement))
  entries.truncate(count)
}

// Returns the time in which its entries can have been taken.
fn Search.span(self) -> Span {
  var from = @narrowing.from else schedule.start_of_time
  if @after is some(last) { from = max(from, last.taken_at) }
  Span { from, until: @narrowing.until else schedule.end_of_time }
}

// Its observer and its time are already among those that are asked for.
fn Search.shows(self, entry: Judged) -> Bool {
  it = entry.measurement
  if @narrowing.filter is some(filter) and it.filter != filter { return false }
  if @after is some(last) and place(it) <= place(last) { return false }
  (entry.reason is none) == (@kind is :points)
}

// Returns the time whose measurements bear on one that's taken at `time`. Whether it's a point
// depends on those within the spread, but why it's unused depends on its whole window.
fn context(request: Request, kind: Kind, time: Moment) -> Span {
  claim every window: Int {
    every other: Moment {
      if is_in_window(request, window, time)
          and is_in_window(request, window, other)
          and request.filters.size > 1
          and (kind is :unused
            or (other.micros() - time.micros()).abs() <= request.max_spread_seconds * 1_000_000) {
        result.from <= other < result.until
      }
    }
  }

  // With one filter, a measurement is a set by itself, so nothing else need be read. That's
  // proved by `verdicts.one_filter_needs_no_others`.
  claim if request.filters.size == 1 { result == Span { from: time, until: time + 1us } }

  own_moment = Span { from: time, until: time + 1us }
  if request.filters.size == 1 { return own_moment }
  window = request.window_at(time) else return own_moment
  whole = request.span(Run { first: window, last: window })
  spread = 1s * request.max_spread_seconds
  match kind {
    :points => Span {
      from: max(whole.from, time - spread),
      until: min(whole.until, time + spread + 1us),
    }
    :unused => whole
  }
}

// Returns the time whose measurements bear on any that's taken in this stretch.
fn widened(request: Request, kind: Kind, stretch: Span) -> Span {
  Span {
    from: context(request, kind, stretch.from).from,
    until: context(request, kind, stretch.until - 1us).until,
  }
}

// ## Reading

// Returns the rows that the user's list is made from.
fn source_of(user: MemberOrCoordinator, campaign: Campaign, kind: Kind) -> Observations {
  var source = match kind {
    :points => access.observations_for_points(user, campaign.researcher_id)
    :unused => access.visible_observations(user)
  }

  key = star_key(campaign.star)
  source.measurements = source.measurements.where("star_key = {key}")
  source.rejections = source.rejections.where("star_key = {key}")
  if kind is :points {
    request = campaign.request
    all_windows = request.span(Run { first: 1, last: request.schedule.window_count })
    source.measurements =
      during(source.measurements, all_windows).where("\"filter\" = any({request.filters}::text[])")
  }

  source
}

fn during(rows: sql.Rows<Measurements>, span: Span) -> sql.Rows<Measurements> {
  rows.where("taken_at >= {span.from} and taken_at < {span.until}")
}

// While its statistics are behind, as after a large upload, Postgres would read all of the star's
// rows for each page. This discourages it from sorting for the rest of the transaction, so a
// statement that asks for them in order of time has to use an index that has that order.
fn prefer_index_on_time(edit tx: Tx) {
  _ = tx.one<Text>("select set_config('enable_sort', 'off', true)")
}

// Reads the entries that one search asks for.
type Reader { request: Request, search: Search, source: Observations }

// Returns the rows from this span that might be entries. Others can still bear on their verdicts.
fn Reader.candidates(self, span: Span) -> sql.Rows<Measurements> {
  var rows = @source.measurements
  if @search.narrowing.filter is some(filter) { rows = rows.where("\"filter\" = {filter}") }
  if @search.narrowing.observer_id is some(id) { rows = rows.where("observer_id = {id}") }
  during(rows, span)
}

// Returns the start of `left` that has `size` candidates, or all of it if it has fewer. The stretch
// goes on to the end of the last one's context, since that has to be read anyway.
fn Reader.first_stretch(self, edit tx: Tx, left: Span, size: Int) -> Span {
  last = tx.one<Moment>(
    "select taken_at from {@candidates(left)} order by taken_at offset {size - 1} limit 1"
  ) else return left
  Span { from: left.from, until: min(context(@request, @search.kind, last).until, left.until) }
}

// Returns everyone who has a candidate in the stretch.
fn Reader.observers(self, edit tx: Tx, stretch: Span) -> List<Int> {
  // The inner order isn't for the answer. It makes Postgres use the index on time, and not the one
  // by observer, which suits `distinct` but would pass over all of the star's rows.
  tx.all<Int>("""
    select distinct observer_id
    from (select observer_id from {@candidates(stretch)} order by taken_at) in_order
    """)
}

// Returns the observer's entries in the stretch, in no particular order.
fn Reader.entries(self, edit tx: Tx, observer_id: Int, stretch: Span) -> List<Judged> {
  needed = widened(@request, @search.kind, stretch)
  rejected = rejections.read_rejected(edit tx, @source.rejections, observer_id, needed, :by_time)
  judged = verdicts.judge(@request, @uploads(edit tx, observer_id, needed), Set.of(rejected))
    .map((measurement, reason) => Judged { measurement, reason })
  judged.filter(it => stretch.has(it.measurement.taken_at) and @search.shows(it))
}

fn Reader.uploads(self, edit tx: Tx, observer_id: Int, span: Span) -> List<Upload> {
  tx.all<Upload>("""
    select observer_id, "filter", taken_at, magnitude, uncertainty,
      withdrawn_at is not null as is_withdrawn
    from {during(@source.measurements, span)} where observer_id = {observer_id}
    order by taken_at
    """)
}
