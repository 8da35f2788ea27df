// A slow, plain version of the service, written from SPEC.md and NOTES.md. It imports none of the
// program, so that one slip can't be in both. model_run.tests compares the two.
import json { Json }
import time { Date }

pub type Magnitudes = Decimal(6)

// The admin's account, which is the only coordinator here.
pub const coordinator_id = 1

pub data Schedule is Json {
  starts_at: Moment,
  interval_minutes: Int,
  window_minutes: Int,
  window_count: Int,
}

pub data Request is Json {
  schedule: Schedule,
  filters: List<Text>,
  max_uncertainty: Magnitudes,
  max_spread_seconds: Int,
  grace_seconds: Int,
}

pub data Campaign is Json { id: Int, researcher_id: Int, star: Text, request: Request }

pub fn Campaign.numbers(self) -> List<Int> {
  List.filled_by(@request.schedule.window_count, at => at + 1)
}

pub fn Campaign.opens_at(self, window: Int) -> Moment {
  @request.schedule.starts_at + 1m * @request.schedule.interval_minutes * (window - 1)
}

pub fn Campaign.closes_at(self, window: Int) -> Moment {
  @opens_at(window) + 1m * @request.schedule.window_minutes
}

// A measurement serves only one window, so where a grace reaches into another, the later one wins.
fn Campaign.window_of(self, it: Upload) -> Int? {
  grace = 1s * @request.grace_seconds
  @numbers()
    .filter(window => @opens_at(window) <= it.reading.taken_at < @closes_at(window) + grace)
    .last()
}

pub data Reading is Json {
  filter: Text,
  taken_at: Moment,
  magnitude: Magnitudes,
  uncertainty: Magnitudes,
}

// It has no batch if a single measurement was rejected.
pub data Rejection { batch_id: Int?, at: Moment }

pub data Upload {
  observer_id: Int,
  batch_id: Int,
  star: Text,
  reading: Reading,
  withdrawn_after: Int? = none,      // how many uploads there were when it was first withdrawn
  rejections: List<Rejection> = [],  // those that still stand, of it or of a copy
}

// A pledge that has no windows left no longer exists.
pub data Promise { id: Int, campaign_id: Int, observer_id: Int, windows: List<Int> }

// Campaigns and uploads are in order of id, from 1.
pub data Model {
  now: Moment,
  account_ids: List<Int>,
  campaigns: List<Campaign> = [],
  uploads: List<Upload> = [],
  promises: List<Promise> = [],
}

// This knows just the characters that model_run.tests uses. photometry.tests tries the rest.
fn plain_name(star: Str) -> Text {
  name = star.replace(" ", "").replace("\u{feff}", "").replace("\u{2212}", "-").lower_ascii()
  if name.starts_with("v0") and name.size > 2 and name[2].is_digit() {
    return plain_name("v{name[2..]}")
  }

  name
}

fn is_same_star(a: Str, b: Str) -> Bool { plain_name(a) == plain_name(b) }

fn Upload.is_copy_of(self, other: Upload) -> Bool {
  @observer_id == other.observer_id
    and @reading == other.reading
    and is_same_star(@star, other.star)
}

pub fn Upload.is_withdrawn(self) -> Bool { @withdrawn_after is not none }
pub fn Upload.rejected_at(self) -> Moment? { @rejections.map(it => it.at).min() }

fn Upload.withdraw(edit self, uploads_so_far: Int) {
  if not @is_withdrawn() { @withdrawn_after = uploads_so_far }
}

// ## Changes
// Each returns the status that the server should reply with.

pub fn Model.upload(edit self, caller: Int, sent: [(Text, Reading)]) -> Int {
  if sent.any(((_, reading)) => reading.taken_at > @now) { return 400 }
  batch_id = (@uploads.last()?.batch_id else 0) + 1
  for (star, reading) in sent {
    var new = Upload { observer_id: caller, batch_id, star, reading }
    for earlier in @uploads {
      if earlier.is_copy_of(new) { new.rejections = earlier.rejections }
    }

    @uploads.push(new)
  }

  201
}

pub fn Model.delete_batch(edit self, caller: Int, id: Int) -> Int {
  batch = @uploads.filter(it => it.batch_id == id)
  first = batch.first() else return 404
  if caller != first.observer_id { return @reject(caller, batch, batch_id: id) }
  so_far = @uploads.size
  for edit it in @uploads {
    if it.batch_id == id { it.withdraw(so_far) }
  }

  204
}

pub fn Model.delete_measurement(edit self, caller: Int, id: Int) -> Int {
  chosen = @uploads.get(id - 1) else return 404
  if caller != chosen.observer_id { return @reject(caller, [chosen]) }
  so_far = @uploads.size
  for edit it in @uploads[..(chosen.withdrawn_after else so_far)] {
    if it.is_copy_of(chosen) { it.withdraw(so_far) }
  }

  204
}

fn Model.reject(edit self, caller: Int, chosen: [Upload], batch_id: Int? = none) -> Int {
  if caller != coordinator_id { return 404 }
  for edit it in @uploads {
    if chosen.any(one => it.is_copy_of(one)) {
      it.rejections.push(Rejection { batch_id, at: @now })
    }
  }

  204
}

pub fn Model.restore_batch(edit self, caller: Int, id: Int) -> Int {
  if caller != coordinator_id { return 403 }
  for edit it in @uploads { it.rejections.retain(rejection => rejection.batch_id != id) }

  204
}

pub fn Model.restore_measurement(edit self, caller: Int, chosen: Upload) -> Int {
  if caller != coordinator_id { return 403 }
  for edit it in @uploads {
    if it.is_copy_of(chosen) { it.rejections.clear() }
  }

  204
}

// `id` is the one that the server gave it.
pub fn Model.pledge(edit self, caller: Int, campaign: Campaign, run: Run, id: Int) -> Int {
  windows = campaign.numbers().filter(window => run.first <= window <= run.last)
  if not windows.has(run.first) or not windows.has(run.last) { return 400 }
  if windows.any(window => campaign.closes_at(window) <= @now) { return 409 }
  if windows.any(window => @pledgers(campaign, window).has(caller)) { return 409 }
  @promises.push(Promise { id, campaign_id: campaign.id, observer_id: caller, windows })
  201
}

pub fn Model.cancel(edit self, caller: Int, id: Int) -> Int {
  at = @promises.find_where(it => it.id == id and it.observer_id == caller) else return 404
  (campaign, now) = (@campaigns[@promises[at].campaign_id - 1], @now)
  @promises[at].windows.retain(window => campaign.closes_at(window) <= now)
  @promises.retain(it => not it.windows.is_empty())
  204
}

pub fn Model.end(edit self, caller: Int, campaign: Campaign) -> Int {
  if caller != campaign.researcher_id and caller != coordinator_id { return 403 }
  opened = campaign.numbers().filter(window => campaign.opens_at(window) <= @now)
  @campaigns[campaign.id - 1].request.schedule.window_count = opened.size
  for edit it in @promises {
    if it.campaign_id == campaign.id { it.windows.retain(window => opened.has(window)) }
  }

  @promises.retain(it => not it.windows.is_empty())
  200
}

// ## Windows

// Returns all of the observer's complete sets in the window, by trying every combination.
pub fn Model.sets(self, campaign: Campaign, window: Int, observer_id: Int) -> List<List<Reading>> {
  usable = @uploads
    .filter(
      it => it.observer_id == observer_id and not it.is_withdrawn() and it.rejected_at() is none
    )
    .filter(it => is_same_star(it.star, campaign.star))
    .filter(it => campaign.window_of(it) == window)
    .map(it => it.reading)
    .filter(it => it.uncertainty <= campaign.request.max_uncertainty)

  var sets: List<List<Reading>> = [[]]
  for filter in campaign.request.filters {
    sets = sets.flat_map(set => usable.filter(it => it.filter == filter).map(it => set + [it]))
  }

  spread = 1s * campaign.request.max_spread_seconds
  sets.filter(set => set.all(a => set.all(b => a.taken_at - b.taken_at <= spread)))
}

pub fn Model.completers(self, campaign: Campaign, window: Int) -> List<Int> {
  @account_ids.filter(id => not @sets(campaign, window, id).is_empty())
}

pub fn Model.state(self, campaign: Campaign, window: Int) -> Str {
  if not @completers(campaign, window).is_empty() { return "filled" }
  if campaign.closes_at(window) <= @now { "missed" } else { "wanted" }
}

fn Model.windows_in(self, campaign: Campaign, state: Str) -> List<Int> {
  campaign.numbers().filter(window => @state(campaign, window) == state)
}

// ## Pledges

pub data Run is Json { first: Int, last: Int }

pub data Pledge is Json {
  id: Int,
  campaign_id: Int,
  observer_id: Int,
  first_window: Int,
  last_window: Int,
}

pub data Progress is Json { pledge: Pledge, windows_kept: Int, missed: List<Run> }

fn Model.pledgers(self, campaign: Campaign, window: Int) -> List<Int> {
  @promises
    .filter(it => it.campaign_id == campaign.id and it.windows.has(window))
    .map(it => it.observer_id)
}

pub fn Model.progress(self, promise: Promise) -> Progress {
  Promise { id, campaign_id, observer_id, windows } = promise
  campaign = @campaigns[campaign_id - 1]
  kept = windows.filter(window => @completers(campaign, window).has(observer_id))
  missed = windows.filter(window => campaign.closes_at(window) <= @now and not kept.has(window))
  (first_window, last_window) = (windows[0], windows[windows.size - 1])
  Progress {
    pledge: Pledge { id, campaign_id, observer_id, first_window, last_window },
    windows_kept: kept.size,
    missed: runs_of(missed),
  }
}

// ## What's wanted

pub data WantedWindow { number: Int, opens_at: Moment, closes_at: Moment, pledges: Int }
pub data Night { night: Date, windows: List<WantedWindow> }
pub data Wanted is Json { filters: List<Text>, nights: List<Night> }
pub data Target is Json { campaign: Campaign, windows: List<WantedWindow> }

// The wanted windows in which there's still time to observe on this night, by a clock that's
// `offset` ahead of UTC.
fn Model.wanted_in(self, campaign: Campaign, night: Date, offset: Duration) -> List<WantedWindow> {
  noon = night.start_of_day() + 12h - offset
  campaign.numbers()
    .map(number => WantedWindow {
      number,
      opens_at: campaign.opens_at(number),
      closes_at: campaign.closes_at(number),
      pledges: @pledgers(campaign, number).size,
    })
    .filter(it => max(max(it.opens_at, noon), @now) < min(it.closes_at, noon + 24h))
    .filter(it => @state(campaign, it.number) == "wanted")
}

pub fn Model.wanted(self, campaign: Campaign, offset: Duration) -> Wanted {
  end = campaign.closes_at(campaign.request.schedule.window_count)
  nights = time.date(@now - 48h)
    .through(time.date(end + 48h))
    .map(night => Night { night, windows: @wanted_in(campaign, night, offset) })
  Wanted {
    filters: campaign.request.filters,
    nights: nights.filter(it => not it.windows.is_empty()),
  }
}

pub fn Model.targets(self, night: Date, offset: Duration) -> List<Target> {
  @campaigns
    .map(campaign => Target { campaign, windows: @wanted_in(campaign, night, offset) })
    .filter(it => not it.windows.is_empty())
}

// ## The report

pub data Unmet { pledge: Pledge, name: Text, missed: List<Run> }
pub data Gap { first: Int, last: Int, windows: Int, from: Moment, until: Moment }
pub data Credit { observer_id: Int, name: Text, windows: Int, sole_windows: Int }

pub data Report is Json {
  windows_filled: Int,
  windows_missed: Int,
  unmet_pledges: List<Unmet>,
  longest_gaps: List<Gap>,
  credits: List<Credit>,
}

pub fn name_of(id: Int) -> Text {
  if id == coordinator_id { "admin" } else { "member {id}" }
}

fn runs_of(windows: [Int]) -> List<Run> {
  firsts = windows.filter(window => not windows.has(window - 1))
  lasts = windows.filter(window => not windows.has(window + 1))
  List.filled_by(firsts.size, at => Run { first: firsts[at], last: lasts[at] })
}

pub fn Model.report(self, campaign: Campaign) -> Report {
  missed = @windows_in(campaign, "missed")
  gaps = runs_of(missed).map(run => Gap {
    first: run.first,
    last: run.last,
    windows: run.last - run.first + 1,
    from: campaign.opens_at(run.first),
    until: campaign.closes_at(run.last),
  })

  unmet_pledges = @promises
    .filter(it => it.campaign_id == campaign.id)
    .map(it => @progress(it))
    .filter(it => not it.missed.is_empty())
    .map(it => Unmet { pledge: it.pledge, name: name_of(it.pledge.observer_id), missed: it.missed })

  completers = campaign.numbers().map(window => @completers(campaign, window))
  credits = @account_ids.map(id => Credit {
    observer_id: id,
    name: name_of(id),
    windows: completers.count(ids => ids.has(id)),
    sole_windows: completers.count(ids => ids == [id]),
  })

  Report {
    windows_filled: @windows_in(campaign, "filled").size,
    windows_missed: missed.size,
    unmet_pledges,
    longest_gaps: gaps.sorted_by(gap => (-gap.windows, gap.first)).first_items(10),
    credits: credits.filter(it => it.windows > 0).sorted_by(it => (-it.windows, it.observer_id)),
  }
}

// ## Light curves

pub data Entry is Json {
  window: Int?,
  observer_id: Int,
  observer_name: Text,
  filter: Text,
  taken_at: Moment,
  magnitude: Magnitudes,
  uncertainty: Magnitudes,
  reason: Text? = none,
}

pub fn Entry.place(self) -> (Moment, Int, Text, Magnitudes, Magnitudes) {
  (@taken_at, @observer_id, @filter, @magnitude, @uncertainty)
}

// The first of reasons 1 to 5 that applies.
fn Model.fault(self, campaign: Campaign, it: Upload) -> Text? {
  if it.rejected_at() is not none { return "rejected" }
  if @uploads.all(other => not other.is_copy_of(it) or other.is_withdrawn()) { return "withdrawn" }
  if not campaign.request.filters.has(it.reading.filter) { return "other_filter" }
  if campaign.window_of(it) is none { return "outside_windows" }
  if it.reading.uncertainty > campaign.request.max_uncertainty { return "too_uncertain" }
  none
}

fn Model.reason(self, campaign: Campaign, it: Upload) -> Text? {
  if @fault(campaign, it) is some(fault) { return fault }
  window = campaign.window_of(it) else panic("it has no fault")
  if @sets(campaign, window, it.observer_id).any(set => set.has(it.reading)) { return none }
  taken = @uploads
    .filter(other => other.observer_id == it.observer_id and is_same_star(other.star, it.star))
    .filter(other => campaign.window_of(other) == window and @fault(campaign, other) is none)
    .map(other => other.reading.filter)
  if campaign.request.filters.all(filter => taken.has(filter)) { return "too_far_apart" }
  "missing_filter"
}

// `list` is "light-curve" or "unused".
pub fn Model.entries(self, reader: Int, campaign: Campaign, list: Str) -> List<Entry> {
  sees_all = reader == coordinator_id or (reader == campaign.researcher_id and list != "unused")
  var entries = List<Entry>()
  for it in @uploads {
    if not is_same_star(it.star, campaign.star) { continue }
    if not sees_all and it.observer_id != reader { continue }
    Reading { filter, taken_at, magnitude, uncertainty } = it.reading
    entries.push_unique(Entry {
      window: campaign.window_of(it),
      observer_id: it.observer_id,
      observer_name: name_of(it.observer_id),
      filter,
      taken_at,
      magnitude,
      uncertainty,
      reason: @reason(campaign, it),
    })
  }

  entries.filter(it => (it.reason is not none) == (list == "unused")).sorted_by(it => it.place())
}
