// Takes the same random steps in the server and in model.tests, and compares them after each one.
// The steps are drawn from few values, and from what's already there, so that they often collide.
import format
import json { Json }
import random
import time
import server/scenarios { TestClient, kill, start, wait }
import ./model { Campaign, Entry, Magnitudes, Model, Reading, Request, Schedule }

// The first two are one star.
const stars: List<Text> = ["V339 Del-B", "\u{feff}v 0339  del\u{2212}b", "V3039 Del-B"]
const uncertainties: List<Magnitudes> = [0.01, 0.02, 0.02, 0.03]

// `clients` are in order of id: the coordinator, a researcher, and then volunteers.
type Play {
  clients: List<TestClient>,
  model: Model,
  rng: random.Rng,
  withdrawals: List<(Int, Text)> = [],  // the observer and the path of each one so far
  bookmark: Bookmark? = none,
}

// Which steps a run takes. With `copies`, a few measurements are sent and deleted over and over.
// With `rejections`, batches that partly overlap are rejected and restored.
pub type Focus = everything | copies | rejections

pub fn run(clients: [TestClient], focus: Focus, seed: u32, steps: Int) {
  // The server's clock stays under a minute ahead of this one, and all times are whole minutes.
  now = time.parse("2027-03-01T09:00:00Z") else panic("that's a time")
  account_ids = List.filled_by(clients.size, at => at + 1)
  var play = Play { clients, model: Model { now, account_ids }, rng: random.new(seed) }
  campaign_count = if focus is :everything { 3 } else { 1 }
  for _ in 0..campaign_count { play.add_campaign() }

  for _ in 0..steps {
    match focus {
      :everything => play.step()
      :copies => play.step_with_copies()
      :rejections => play.step_with_rejections()
    }

    play.compare()
    expect Clock.now() < play.model.now + 1m
  }
}

fn Play.client(self, id: Int) -> TestClient { @clients[id - 1] }

fn pick<T: Copy>(edit rng: random.Rng, choices: [T]) -> T {
  rng.choice(choices) else panic("there's a choice")
}

fn Play.anyone(edit self) -> Int { pick(edit @rng, @model.account_ids) }

// Usually returns the owner, but sometimes someone who may be refused.
fn Play.usually(edit self, owner: Int) -> Int {
  if @rng.below(3) > 0 { owner } else { @anyone() }
}

// ## Steps

fn Play.step(edit self) {
  match @rng.below(26) {
    0..=5 => @upload_set()
    6..=7 => @upload_near_copy()
    8 => @delete_batch()
    9..=10 => @delete_measurement()
    11..=17 => @pledge()
    18..=19 => @cancel()
    20 => @end_campaign()
    21 => @restore()
    22 => @repeat_withdrawals()
    else => @pass_time()
  }
}

fn Play.step_with_copies(edit self) {
  if @model.uploads.is_empty() { return @upload_set() }
  match @rng.below(20) {
    0..=1 => @upload_set()
    2..=3 => @upload_near_copy()
    4..=6 => @upload_batch_again()
    7..=8 => @delete_batch()
    9..=12 => @delete_measurement()
    13..=15 => @restore()
    16..=17 => @pledge()
    18 => @repeat_withdrawals()
    else => @pass_time()
  }
}

fn Play.step_with_rejections(edit self) {
  if @model.uploads.all(it => it.observer_id == model.coordinator_id) { return @upload_set() }
  match @rng.below(12) {
    0..=2 => @upload_overlap()
    3..=5 => @delete_batch(model.coordinator_id)
    6 => @delete_measurement(model.coordinator_id)
    7..=8 => @restore()
    9 => @reject_by_mistake()
    else => @pass_time()
  }
}

fn Play.add_campaign(edit self) {
  interval_minutes = 60 * pick(edit @rng, [4, 6, 30])
  filters: List<List<Text>> = [["V"], ["B", "V"], ["V", "B"], ["R", "B", "V"]]
  request = Request {
    schedule: Schedule {
      starts_at: @model.now + 1h * pick(edit @rng, [-13, -6, -6, 0, 3]),
      interval_minutes,
      window_minutes: pick(edit @rng, [120, interval_minutes - 10, interval_minutes]),
      window_count: 4 + @rng.below(6),
    },
    filters: pick(edit @rng, filters),
    max_uncertainty: pick(edit @rng, uncertainties[1..]),
    max_spread_seconds: pick(edit @rng, [0, 600, 1200]),
    grace_seconds: pick(edit @rng, [0, 0, 300, 1200, 3600]),
  }

  (researcher_id, star) = (1 + @rng.below(2), pick(edit @rng, stars))
  body = json.object().put("title", "A watch").put("star", star).put("request", request).finish()
  id = @client(researcher_id).post("/campaigns", body).int_at("id")
  @model.campaigns.push(Campaign { id, researcher_id, star, request })
}

// Most of these are a complete set, or just miss being one, at an edge of a recent window or its
// grace.
fn Play.upload_set(edit self) {
  campaign = pick(edit @rng, @model.campaigns)
  opened = campaign.numbers().count(window => campaign.opens_at(window) <= @model.now)
  window = opened - pick(edit @rng, [0, 0, 1, 2, 3])
  end = campaign.closes_at(window) + 1s * pick(edit @rng, [0, campaign.request.grace_seconds])
  near = pick(edit @rng, [campaign.opens_at(window), end - 20m])

  var sent = List<(Text, Reading)>()
  for filter in campaign.request.filters {
    if not sent.is_empty() and @rng.below(8) == 0 { continue }
    sent.push(
      (
        campaign.star,
        Reading {
          filter,
          taken_at: near + 1m * pick(edit @rng, [-1, 0, 0, 0, 0, 0, 10, 10, 19, 20]),
          magnitude: 11.9,
          uncertainty: pick(edit @rng, uncertainties),
        },
      )
    )
  }

  @upload(@anyone(), sent)
}

// Sends an earlier measurement again, with at most one field changed.
fn Play.upload_near_copy(edit self) {
  earlier = @rng.choice(@model.uploads) else return
  var star = copy earlier.star, reading = copy earlier.reading
  match @rng.below(6) {
    0 => star = pick(edit @rng, stars)
    1 => reading.filter = pick(edit @rng, ["B", "V", "R"])
    2 => reading.taken_at -= 1m
    3 => reading.magnitude = 12.1
    4 => reading.uncertainty = pick(edit @rng, uncertainties)
    else => {}
  }

  @upload(@usually(earlier.observer_id), [(star, reading)])
}

fn Play.upload_batch_again(edit self) {
  earlier = @rng.choice(@model.uploads) else return
  batch = @model.uploads.filter(it => it.batch_id == earlier.batch_id)
  @upload(@usually(earlier.observer_id), batch.map(it => (it.star.upper_ascii(), it.reading)))
}

// Sends some of an observer's log again, with one measurement that may be new.
fn Play.upload_overlap(edit self) {
  earlier = pick(edit @rng, @model.uploads)
  log = @model.uploads.filter(it => it.observer_id == earlier.observer_id)
  again = List.filled_by(2, _ => pick(edit @rng, log)).map(it => (it.star, it.reading))
  new = Reading { ..earlier.reading, taken_at: earlier.reading.taken_at - 1m }
  @upload(earlier.observer_id, again + [(earlier.star, new)])
}

data Sent is Json { star: Text, reading: format.Flat<Reading> }

fn Play.upload(edit self, caller: Int, sent: [(Text, Reading)]) {
  measurements = sent.map(((star, reading)) => Sent { star, reading: format.Flat(reading) })
  reply = @client(caller).post("/batches", json.object().put("measurements", measurements).finish())
  expect reply.status() == @model.upload(caller, sent)
}

fn Play.deleter(edit self, observer_id: Int) -> Int {
  if @rng.below(5) == 0 { model.coordinator_id } else { @usually(observer_id) }
}

fn Play.delete_batch(edit self, deleter: Int? = none) {
  chosen = @rng.choice(@model.uploads) else return
  (caller, id) = (deleter else @deleter(chosen.observer_id), chosen.batch_id)
  expect @client(caller).delete("/batches/{id}").status() == @model.delete_batch(caller, id)
  if caller == chosen.observer_id { @withdrawals.push((caller, "/batches/{id}")) }
}

fn Play.delete_measurement(edit self, deleter: Int? = none) {
  if @model.uploads.is_empty() { return }
  id = 1 + @rng.below(@model.uploads.size)
  observer_id = @model.uploads[id - 1].observer_id
  caller = deleter else @deleter(observer_id)
  expect @client(caller).delete("/measurements/{id}").status()
    == @model.delete_measurement(caller, id)
  if caller == observer_id { @withdrawals.push((caller, "/measurements/{id}")) }
}

// The model isn't told, since a late retry must change nothing, whatever has happened meanwhile.
fn Play.repeat_withdrawals(self) {
  for (observer_id, path) in @withdrawals {
    expect @client(observer_id).delete(path).status() == 204
  }
}

fn Play.restore(edit self) {
  if @model.uploads.is_empty() { return }
  (caller, id) = (@usually(model.coordinator_id), 1 + @rng.below(@model.uploads.size))
  chosen = @model.uploads[id - 1]
  if @rng.below(2) == 0 {
    expect @client(caller).post("/measurements/{id}/restore", "").status()
      == @model.restore_measurement(caller, chosen)
  } else {
    expect @client(caller).post("/batches/{chosen.batch_id}/restore", "").status()
      == @model.restore_batch(caller, chosen.batch_id)
  }
}

// Rejects and restores each batch that isn't rejected itself. The model isn't told, since undoing a
// mistake must leave everything as it was.
fn Play.reject_by_mistake(self) {
  coordinator = @client(model.coordinator_id)
  others = @model.uploads.filter(it => it.observer_id != model.coordinator_id)
  standing = others.flat_map(it => it.rejections).filter_map(it => it.batch_id)
  for id in Set.of(others.map(it => it.batch_id)) {
    if standing.has(id) { continue }
    expect coordinator.delete("/batches/{id}").status() == 204
    expect coordinator.post("/batches/{id}/restore", "").status() == 204
  }
}

// Some of these begin too early, end too late or have no windows.
fn Play.pledge(edit self) {
  (caller, campaign) = (@anyone(), pick(edit @rng, @model.campaigns))
  closed = campaign.numbers().count(window => campaign.closes_at(window) <= @model.now)
  first = closed + pick(edit @rng, [0, 1, 1, 1, 2, 3])
  last = first + pick(edit @rng, [-1, 0, 0, 1, 1, 2, 3])
  body = json.object().put("first_window", first).put("last_window", last).finish()
  reply = @client(caller).post("/campaigns/{campaign.id}/pledges", body)
  id = if reply.status() == 201 { reply.int_at("id") } else { 0 }
  expect reply.status() == @model.pledge(caller, campaign, model.Run { first, last }, id)
}

fn Play.cancel(edit self) {
  chosen = @rng.choice(@model.promises) else return
  (caller, id) = (@usually(chosen.observer_id), chosen.id)
  expect @client(caller).post("/pledges/{id}/cancel", "").status() == @model.cancel(caller, id)
}

// Another campaign may be asked for in its place, so that there's still something to pledge.
fn Play.end_campaign(edit self) {
  campaign = pick(edit @rng, @model.campaigns)
  caller = @usually(campaign.researcher_id)
  expect @client(caller).post("/campaigns/{campaign.id}/end", "").status()
    == @model.end(caller, campaign)
  if @model.campaigns.size < 5 { @add_campaign() }
}

// The server is off meanwhile, so this also shows that it keeps nothing in memory.
fn Play.pass_time(edit self) {
  @model.now += 1h * pick(edit @rng, [1, 2, 3, 7])
  kill()
  wait(@model.now - Clock.now())  // Each step has put the server's clock about a second ahead.
  start([])
}

// ## Comparing

data Page<T> { items: List<T>, next: Text? = none }

Page<T: Json> is Json

// Reads a list in pages of a random size. `path` has to end where a query's next field can go.
fn Play.list<T: Json + Owned>(edit self, caller: Int, path: Str) -> List<T> {
  limit = pick(edit @rng, [2, 5, 50, 50])
  var items = List<T>(), after = ""
  loop {
    page = json.decode<Page<T>>(@client(caller).get("{path}limit={limit}{after}").body)
    items.append(page.items)
    after = "&after={page.next else return items}"
  }
}

fn Play.compare(edit self) {
  reader = @anyone()
  @compare_pledges(reader)
  @compare_wanted(reader)
  expect @list<Campaign>(reader, "/campaigns?") == @model.campaigns
  for campaign in copy @model.campaigns {
    @compare_windows(reader, campaign)
    report = @client(model.coordinator_id).get("/campaigns/{campaign.id}/report")
    expect json.decode<model.Report>(report.body) == @model.report(campaign)
  }

  @compare_measurements(reader)
  @compare_light_curve(reader)
  @turn_page()
}

data Stored is Json { observer_id: Int, withdrawn_at: Moment? = none, rejected_at: Moment? }

fn whole_minute(at: Moment) -> Moment { Moment.from_seconds(at.seconds() / 60 * 60) }

fn Play.compare_measurements(edit self, reader: Int) {
  stored = @list<Stored>(reader, "/measurements?")
  expect stored.map(
    it => (it.observer_id, it.withdrawn_at is not none, it.rejected_at.map(whole_minute))
  )
    == @model.uploads
      .filter(it => reader == it.observer_id or reader == model.coordinator_id)
      .map(it => (it.observer_id, it.is_withdrawn(), it.rejected_at()))
}

fn Play.compare_pledges(edit self, reader: Int) {
  visible = @model.promises
    .filter(it => reader == it.observer_id or reader == model.coordinator_id)
    .map(it => @model.progress(it))
  expect @list<model.Pledge>(reader, "/pledges?") == visible.map(it => it.pledge)
  for progress in visible {
    reply = @client(reader).get("/pledges/{progress.pledge.id}")
    expect json.decode<model.Progress>(reply.body) == progress
  }
}

// With a whole number of hours, noon is often just when a window opens or closes.
fn Play.compare_wanted(edit self, reader: Int) {
  minutes = pick(edit @rng, [60 * (@rng.below(27) - 12), @rng.below(1561) - 720])
  (site, offset) = ("utc_offset_minutes={minutes}", 1m * minutes)
  for campaign in @model.campaigns {
    reply = @client(reader).get("/campaigns/{campaign.id}/wanted?{site}")
    expect json.decode<model.Wanted>(reply.body) == @model.wanted(campaign, offset)
  }

  night = time.date(@model.now + 24h * (@rng.below(5) - 2))
  expect @list<model.Target>(reader, "/nights/{night}?{site}&") == @model.targets(night, offset)
}

data CompleteSet { observer_id: Int, measurements: List<Reading> }

data Window is Json {
  number: Int,
  opens_at: Moment,
  closes_at: Moment,
  state: Text,
  sets: List<CompleteSet>,
}

fn finished_at(set: [Reading]) -> Moment? { set.map(it => it.taken_at).max() }

fn Play.compare_windows(edit self, reader: Int, campaign: Campaign) {
  windows = @list<Window>(reader, "/campaigns/{campaign.id}/windows?")
  expect windows.map(it => it.number) == campaign.numbers()
  for window in windows {
    expect window.opens_at == campaign.opens_at(window.number)
    expect window.closes_at == campaign.closes_at(window.number)
    expect window.state == @model.state(campaign, window.number)
    expect window.sets.map(it => it.observer_id) == @model.completers(campaign, window.number)
    for shown in window.sets {
      sets = @model.sets(campaign, window.number, shown.observer_id)
      expect sets.has(shown.measurements)
      expect finished_at(shown.measurements) == sets.filter_map(finished_at).min()
    }
  }
}

const curve_lists: List<Text> = ["light-curve", "unused"]

// Half of these are narrowed, by values that some measurement has.
fn Play.compare_light_curve(edit self, reader: Int) {
  campaign = pick(edit @rng, @model.campaigns)
  for list in curve_lists {
    var expected = @model.entries(reader, campaign, list), query = ""
    is_narrowed = @rng.below(2) == 0
    for field in ["filter", "observer_id", "from", "until"] {
      if not is_narrowed or @rng.below(3) > 0 { continue }
      chosen = @rng.choice(@model.uploads) else break
      Reading { filter, taken_at, .. } = chosen.reading
      (value, left) = match field {
        "filter" => (filter, expected.filter(it => it.filter == filter))
        "from" => ("{taken_at}", expected.filter(it => it.taken_at >= taken_at))
        "until" => ("{taken_at}", expected.filter(it => it.taken_at < taken_at))
        else =>
          ("{chosen.observer_id}", expected.filter(it => it.observer_id == chosen.observer_id))
      }

      query.add("{field}={value}&")
      expected = left
    }

    expect @list<Entry>(reader, "/campaigns/{campaign.id}/{list}?{query}") == expected
  }
}

// How far the coordinator has got through one of a campaign's two lists.
data Bookmark { campaign_id: Int, list: Text, next: Text = "", last: Entry? = none }

// Reads one page after each step, so that anything may change between two of them.
fn Play.turn_page(edit self) {
  mark = @bookmark.take() else Bookmark {
    campaign_id: pick(edit @rng, @model.campaigns).id,
    list: pick(edit @rng, curve_lists),
  }

  path = "/campaigns/{mark.campaign_id}/{mark.list}?limit=2&after={mark.next}"
  page = json.decode<Page<Entry>>(@client(model.coordinator_id).get(path).body)
  var rest = @model.entries(model.coordinator_id, @model.campaigns[mark.campaign_id - 1], mark.list)
  if mark.last is some(last) { rest.retain(it => it.place() > last.place()) }
  expect page.items == rest.first_items(2) and (page.next is not none) == (rest.size > 2)
  if page.next is some(next) { @bookmark = Bookmark { ..mark, next, last: page.items[1] } }
}
