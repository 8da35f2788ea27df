// What the tests of the whole server share. Each runs it beside an empty database, on a simulated
// network and clock.
import json
import sql
import time
import server/db { Db, Schema }
import server/scenarios { Reply, TestClient, as_user, kill, start, wait }
import server/test_db
import ../access { Role }
import ../database
import ../main { run_main }

// ## The server

pub fn with_server(scene: fn()) { run_main(database.Migrations.steps, [], scene) }

// The same, on a database that already has the rows that this adds.
pub fn with_rows(inserts: Sql, scene: fn()) {
  run_main(database.Migrations.steps, [inserts], scene)
}

// Each of these is named for the first migration that it lacked, and had run this many.
pub table OlderBuild          | migrations: Int {
  before_create_campaign      | 3
  before_create_pledge        | 7
  before_add_grace            | 21
  before_add_rejection_source | 23
}

// The same, on a database where an older build left the rows. The server upgrades it as it starts.
pub fn after_upgrade(from: OlderBuild, inserts: Sql, scene: fn()) {
  run_main(database.Migrations.steps[..from.migrations], [inserts], scene)
}

// Time passes quickest while the server is off.
pub fn skip(time: Duration) {
  kill()
  wait(time)
  start([])
}

// Sends a statement as a faulty route might, and returns the status that its caller would get.
pub fn status_of(statement: sql.Statement) -> Int {
  with db.Pool = db.new_pool(), Db = test_db.of_scene() {
    db.transaction(tx => tx.execute(statement)) catch e { return e.status }
  }

  204
}

// ## Members

pub fn with_token(name: Str, token: Str) -> TestClient {
  as_user(name).with_header("authorization", "Bearer {token}")
}

pub fn admin() -> TestClient { with_token("admin", admin_token) }

// Ends the account's last token, and returns a client who has its new one.
pub fn with_new_token(name: Str, account_id: Int) -> TestClient {
  with_token(name, admin().post("/accounts/{account_id}/token", "").text_at("token"))
}

// Accounts are numbered from 2, after the admin's.
pub fn add_member(name: Str, role: Role = :volunteer) -> TestClient {
  body = json.object().put("name", name).put("role", role).finish()
  with_new_token(name, admin().post("/accounts", body).int_at("id"))
}

pub fn add_researcher() -> TestClient { add_member("rae", :researcher) }

// ## Campaigns

// What a researcher asks for. Unlike the server's own type, it can hold values that are refused.
pub data Campaign {
  title: Text = "Outburst watch",
  star: Text = "SS Cyg",
  starts_at: Text,
  interval_minutes: Int = 1440,
  window_minutes: Int,
  window_count: Int,
  filters: List<Text> = ["B", "V"],
  max_uncertainty: Text = "0.02",  // as JSON
  max_spread_seconds: Int = 600,
  grace_seconds: Text? = none,  // as JSON, or none to leave it out
}

pub fn Campaign.body(self) -> Text {
  schedule = json.object()
    .put("starts_at", @starts_at)
    .put("interval_minutes", @interval_minutes)
    .put("window_minutes", @window_minutes)
    .put("window_count", @window_count)
  var request = json
    .object()
    .object("schedule", schedule)
    .put("filters", @filters)
    .raw("max_uncertainty", @max_uncertainty)
    .put("max_spread_seconds", @max_spread_seconds)
  if @grace_seconds is some(seconds) { request = request.raw("grace_seconds", seconds) }
  json.object().put("title", @title).put("star", @star).object("request", request).finish()
}

// A scene starts at 09:00 UTC on 2027-03-01. This campaign has a window from 20:00 to 04:00 on ten
// nights. The first five are over by then, and the sixth opens that evening.
pub const running = Campaign {
  starts_at: "2027-02-24T20:00:00Z",
  window_minutes: 480,
  window_count: 10,
}

// This has just the first three of those windows, so all of its windows have closed.
pub const finished = Campaign { ..running, window_count: 3 }

// This has a window from 18:00 to 06:00 on the first three nights of 2027.
pub const january = Campaign {
  starts_at: "2027-01-01T18:00:00Z",
  window_minutes: 720,
  window_count: 3,
}

// Returns its id.
pub fn add_campaign(campaign: Campaign, by: TestClient = admin()) -> Int {
  reply = by.post("/campaigns", campaign.body())
  expect reply.status() == 201
  reply.int_at("id")
}

pub fn pledge(volunteer: TestClient, first: Int, last: Int, campaign: Int = 1) -> Reply {
  body = json.object().put("first_window", first).put("last_window", last).finish()
  volunteer.post("/campaigns/{campaign}/pledges", body)
}

// ## Measurements

// A measurement as it's written in an upload, so that a test can write one in several ways.
pub data Sent {
  star: Text,
  filter: Text,
  taken_at: Moment,
  magnitude: Text,
  uncertainty: Text,
  utc_offset_hours: u8? = none,  // to write its time with, in place of a Z
}

pub fn Sent.body(self) -> Text {
  var written_time = "{@taken_at}"
  if @utc_offset_hours is some(hours) {
    local = "{@taken_at + 1h * Int(hours)}"
    written_time = "{local.trim_suffix("Z")}+{hours.zero_pad(2)}:00"
  }

  json.object()
    .put("star", @star)
    .put("filter", @filter)
    .put("taken_at", written_time)
    .raw("magnitude", @magnitude)
    .raw("uncertainty", @uncertainty)
    .finish()
}

// By default it's just precise enough for the campaigns above.
pub fn taken(
  filter: Str,
  taken_at: Moment,
  star: Str = "SS Cyg",
  magnitude: Str = "11.9",
  uncertainty: Str = "0.02",
) -> Sent {
  Sent { star, filter, taken_at, magnitude, uncertainty }
}

// `clock` may leave out its seconds. By default, the date is that of `january`'s first evening.
pub fn utc(clock: Str, date: Str = "2027-01-01") -> Moment {
  seconds = if clock.size == 5 { ":00" } else { "" }
  time.parse("{date}T{clock}{seconds}Z") else panic("that's a time")
}

// Returns when this window of `running` or `finished` opens.
pub fn opening(window: Int) -> Moment { utc("20:00", "2027-02-24") + 24h * (window - 1) }

// Returns a set that fills this window of `running` or `finished`.
pub fn full_set(window: Int) -> List<Sent> {
  [taken("B", opening(window)), taken("V", opening(window) + 10m)]
}

// Returns a set that fills the first window of `january`.
pub fn january_set() -> List<Sent> {
  [taken("B", utc("21:00"), uncertainty: "0.01"), taken("V", utc("21:04"), uncertainty: "0.01")]
}

pub fn of_star(star: Str, measurements: [Sent]) -> List<Sent> {
  measurements.map(it => Sent { ..it, star })
}

pub fn batch_body(measurements: [Sent]) -> Text {
  json.object().raw_list("measurements", measurements.map(it => it.body())).finish()
}

pub fn upload(observer: TestClient, measurements: [Sent]) -> Reply {
  observer.post("/batches", batch_body(measurements))
}

// Uploads a log such as "B 21:00, V 21:04".
pub fn upload_log(observer: TestClient, log: Str, star: Str = "SS Cyg", date: Str = "2027-01-01") {
  measurements = log.split_text(", ").map(line => {
    [filter, clock] = line.words().list() else panic("a line has a filter and a time")
    taken(filter, utc(clock, date), star)
  })

  expect upload(observer, measurements).status() == 201
}

const allowance = 1_000_000

// Uses up all but this much of an account's allowances.
pub fn leave_room(account_id: Int, distinct: Int, copies: Int = allowance) {
  expect status_of("""
    update account set uploaded = {2 * allowance - distinct - copies}, copies = {allowance - copies}
    where id = {account_id}
    """)
    == 204
}

pub fn restore(path: Str) { expect admin().post("{path}/restore", "").status() == 204 }

// ## Reading back

// Returns a letter for each window: f if it's filled, m if it's missed and w if it's wanted.
pub fn states(campaign: Int = 1) -> Text {
  page = admin().get("/campaigns/{campaign}/windows")
  var letters = ""
  for at in 0..page.int_at("items.size") { letters.add(page.text_at("items.{at}.state")[..1]) }

  letters
}

// Returns whom the report credits and with how many windows, as in "ann:2 bo:1".
pub fn credits() -> Text {
  var listed = List<Text>()
  for credit in json.parse(admin().get("/campaigns/1/report").body).at("credits").items() {
    listed.push("{credit.at("name").text()}:{credit.at("windows").int()}")
  }

  listed.join(" ")
}

// Returns this field of each measurement that has it, by id.
pub fn times_of(field: Str) -> Map<Int, Text> {
  var times = Map<Int, Text>()
  for item in json.parse(admin().get("/measurements").body).at("items").items() {
    if item.at(field).opt_text() is some(at) { times[item.at("id").int()] = at }
  }

  times
}

pub fn withdrawn() -> List<Int> { times_of("withdrawn_at").keys() }

pub fn rejected() -> List<Int> { times_of("rejected_at").keys() }

// Returns the day of the month on which each rejected measurement was rejected, in order of id.
pub fn days_rejected() -> Text {
  times_of("rejected_at").values().map(at => copy at[8..10]).join(" ")
}

pub fn numbers_of(windows: json.Node) -> Text {
  var numbers = List<Text>()
  for window in windows.items() { numbers.push("{window.at("number").int()}") }

  numbers.join(",")
}

// Returns each wanted night's day of the month and its windows, as in "1:6 2:7,8".
pub fn wanted_nights(query: Str = "") -> Text {
  reply = admin().get("/campaigns/1/wanted{query}")
  var listed = List<Text>()
  for night in json.parse(reply.body).at("nights").items() {
    listed.push("{night.at("night").text()[8..]}:{numbers_of(night.at("windows"))}")
  }

  listed.join(" ")
}

// Follows a list to its end, and returns each page's body. `path` ends in its query, and the first
// request adds `after` to that, if it's given.
pub fn pages(reader: TestClient, path: Str, after: Str? = none) -> List<Text> {
  var bodies = List<Text>(), url = copy path
  if after is some(place) { url.add("&after={place}") }
  loop {
    reply = reader.get(url)
    expect reply.status() == 200
    bodies.push(reply.body)
    url = "{path}&after={json.parse(reply.body).at("next").opt_text() else return bodies}"
  }
}

// Returns these fields of each entry in one of campaign 1's lists, as in "ann B, bo V". `list` ends
// in its query.
pub fn fields_of(reader: TestClient, list: Str, fields: [Str]) -> Text {
  var lines = List<Text>()
  for page in pages(reader, "/campaigns/1/{list}") {
    for item in json.parse(page).at("items").items() {
      lines.push(fields.map(field => item.at(field).json().replace(`"`, "")).join(" "))
    }
  }

  lines.join(", ")
}

// Returns the points as a log, in `upload_log`'s form.
pub fn curve(query: Str = "") -> Text {
  fields_of(admin(), "light-curve?{query}", ["filter", "taken_at"])
    .replace("2027-01-01T", "")
    .replace(":00.000Z", "")
    .replace(".000Z", "")
}

pub fn unused() -> Text { fields_of(admin(), "unused?", ["filter", "reason"]) }

pub fn file_of(reader: TestClient, query: Str = "") -> Text {
  reader.get("/campaigns/1/light-curve.csv?{query}").body
}
