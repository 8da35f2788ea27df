// Tests of the whole server. Those of one feature are in scenes/, as are the helpers.
import csv
import sql
import tasks
import server/access_test { Customer }
import server/db
import server/scenarios { TestClient, anonymous, day, set_peer, wait }
import server/test_db
import server/two_worlds
import ./model
import ./model_run
import ./scenes/helpers {
  Campaign, Sent, add_campaign, add_member, add_researcher, admin, after_upgrade, batch_body,
  credits, curve, fields_of, file_of, full_set, january, of_star, opening, pages, pledge, running,
  skip, states, status_of, taken, unused, upload, upload_log, utc, wanted_nights, with_new_token,
  with_server,
}

with helpers

// Only this file can name `main`. The database starts with these migrations and rows.
pub fn run_main(steps: [db.Step], inserts: [Sql], scene: fn()) {
  test_db.run(main, steps, inserts: inserts, scene)
}

// ## Light curves

test "the light curve has every set's measurements, though the windows list shows only one set" {
  with_server(() => {
    _ = add_campaign(january, by: add_researcher())
    ann = add_member("ann")
    upload_log(ann, "B 21:00, V 21:04, V 21:10, V 21:10:01")
    expect fields_of(admin(), "light-curve?", ["window", "jd"])
      == "1 2461407.375000, 1 2461407.377778, 1 2461407.381944"
    expect fields_of(admin(), "unused?", ["taken_at", "reason"])
      == "2027-01-01T21:10:01.000Z too_far_apart"

    upload_log(ann, "B 21:20")
    expect curve() == "B 21:00, V 21:04, V 21:10, V 21:10:01, B 21:20" and unused() == ""
    windows = admin().get("/campaigns/1/windows")
    expect windows.int_at("items.0.sets.size") == 1
    expect windows.int_at("items.0.sets.0.measurements.size") == 2
    expect windows.text_at("items.0.sets.0.measurements.0.taken_at") == "2027-01-01T21:00:00.000Z"
    expect windows.text_at("items.0.sets.0.measurements.1.taken_at") == "2027-01-01T21:04:00.000Z"
  })
}

test "a point's whole set has to be within the spread" {
  with_server(() => {
    _ = add_campaign(Campaign { ..january, filters: ["B", "V", "R"] }, by: add_researcher())
    ann = add_member("ann")
    upload_log(ann, "B 21:00, V 21:08, R 21:16")
    expect curve() == "" and unused() == "B too_far_apart, V too_far_apart, R too_far_apart"

    upload_log(ann, "B 21:17")
    expect curve() == "V 21:08, R 21:16, B 21:17" and unused() == "B too_far_apart"
  })
}

test "an unused measurement has its window, if any, and the first reason that applies" {
  with_server(() => {
    _ = add_campaign(january, by: add_researcher())
    (ann, bo) = (add_member("ann"), add_member("bo"))
    _ = upload(ann, [
      taken("R", utc("12:00"), uncertainty: "0.05"),
      taken("V", utc("17:59"), uncertainty: "0.05"),
      taken("B", utc("21:00"), uncertainty: "0.021"),
      taken("V", utc("21:01")),
      taken("B", utc("05:59", "2027-01-03")),
      taken("V", utc("06:00", "2027-01-03")),
    ])
    upload_log(bo, "B 21:02")
    expect curve() == ""
    expect fields_of(admin(), "unused?", ["reason"])
      == "other_filter, outside_windows, too_uncertain, missing_filter, missing_filter, "
        + "missing_filter, outside_windows"
    expect fields_of(admin(), "unused?", ["window"]) == "null, null, 1, 1, 1, 2, null"
  })
}

test "copies make one entry, as they're withdrawn, rejected and restored" {
  with_server(() => {
    _ = add_campaign(january, by: add_researcher())
    ann = add_member("ann")
    upload_log(ann, "B 21:00, V 21:04")
    upload_log(ann, "B 21:00, V 21:04", star: "ss cyg")
    _ = ann.delete("/batches/1")
    expect curve() == "B 21:00, V 21:04" and unused() == ""

    _ = ann.delete("/measurements/4")
    expect curve() == "" and unused() == "B missing_filter, V withdrawn"

    _ = admin().delete("/batches/2")
    expect curve() == "" and unused() == "B rejected, V rejected"

    _ = admin().post("/batches/2/restore", "")
    upload_log(ann, "V 21:04")
    expect curve() == "B 21:00, V 21:04" and unused() == ""
  })
}

fn whose(reader: TestClient, list: Str) -> Text {
  fields_of(reader, list, ["observer_name", "filter"])
}

test "its researcher gets everyone's points, but only coordinators get another's unused ones" {
  with_server(() => {
    (rae, ann, bo) = (add_researcher(), add_member("ann"), add_member("bo"))
    _ = add_campaign(january, by: rae)
    for observer in [bo, ann] { upload_log(observer, "B 21:00, V 21:04, V 23:00") }

    expect whose(rae, "light-curve?") == "ann B, bo B, ann V, bo V"
    expect whose(rae, "light-curve?from=2027-01-01T21:04:00Z") == "ann V, bo V"
    expect whose(rae, "light-curve?filter=V") == "ann V, bo V"
    expect whose(rae, "light-curve?until=2027-01-01T21:04:00Z") == "ann B, bo B"
    expect whose(rae, "light-curve?observer_id=4") == "bo B, bo V"
    expect whose(ann, "light-curve?") == "ann B, ann V"
    expect whose(ann, "light-curve?observer_id=4") == ""
    rival = add_member("rival", :researcher)
    expect whose(rival, "light-curve?") == ""

    expect whose(admin(), "unused?") == "ann V, bo V"
    expect whose(ann, "unused?") == "ann V"
    expect whose(rae, "unused?") == "" and whose(rae, "unused?observer_id=3") == ""
  })
}

test "a `next` keeps its place when its own entry is withdrawn, and earlier ones are added" {
  with_server(() => {
    _ = add_campaign(january, by: add_researcher())
    ann = add_member("ann")
    upload_log(ann, "B 21:00, V 21:01, B 21:02, V 21:03")
    first = admin().get("/campaigns/1/light-curve?limit=2")
    expect first.int_at("items.size") == 2
    expect first.text_at("items.0.taken_at") == "2027-01-01T21:00:00.000Z"
    expect first.text_at("items.1.taken_at") == "2027-01-01T21:01:00.000Z"

    _ = ann.delete("/measurements/2")
    upload_log(ann, "V 20:58, B 20:59")
    expect curve("after={first.text_at("next")}") == "B 21:02, V 21:03"
  })
}

test "ties go by filter code, magnitude and uncertainty, even across pages" {
  with_server(() => {
    _ = add_campaign(Campaign { ..january, filters: ["U", "B", "R"] }, by: add_researcher())
    ann = add_member("ann")
    _ = upload(ann, [
      taken("U", utc("21:00"), magnitude: "-1", uncertainty: "0.01"),
      taken("R", utc("21:00"), magnitude: "10", uncertainty: "0.02"),
      taken("R", utc("21:00"), magnitude: "10", uncertainty: "0.01"),
      taken("R", utc("21:00"), magnitude: "9", uncertainty: "0.02"),
      taken("B", utc("21:00"), magnitude: "12", uncertainty: "0.01"),
    ])
    for limit in [1, 2, 1000] {
      expect fields_of(ann, "light-curve?limit={limit}", ["filter", "magnitude", "uncertainty"])
        == "B 12.000000 0.010000, R 9.000000 0.020000, R 10.000000 0.010000, "
          + "R 10.000000 0.020000, U -1.000000 0.010000"
    }
  })
}

test "narrowing to one microsecond changes no verdict, however far off the rest of a set is" {
  with_server(() => {
    _ = add_campaign(january, by: add_researcher())
    ann = add_member("ann")
    upload_log(ann, "V 18:00, V 20:50, B 21:00, V 21:10, V 23:59")
    for clock in ["18:00", "20:50", "21:10", "23:59"] {
      query = "filter=V&from=2027-01-01T{clock}:00Z&until=2027-01-01T{clock}:00.000001Z"
      found = (curve(query), fields_of(ann, "unused?{query}", ["reason"]))
      expect found
        == if clock is "20:50" | "21:10" { ("V {clock}", "") } else { ("", "too_far_apart") }
    }
  })
}

test "a point has just its eight fields, and an unused one adds a reason, even from 1800" {
  with_server(() => {
    _ = add_campaign(Campaign { ..january, filters: ["V"] }, by: add_researcher())
    ann = add_member("ann")
    point = taken("V", utc("21:00"), magnitude: "12", uncertainty: "0.01")
    _ = upload(ann, [point, Sent { ..point, taken_at: utc("00:00", "1800-01-01") }])
    expect ann.get("/campaigns/1/light-curve?limit=1").body
      == `{"items":[{"window":1,"observer_id":3,"observer_name":"ann","filter":"V",`
        + `"taken_at":"2027-01-01T21:00:00.000Z","jd":2461407.375000,`
        + `"magnitude":12.000000,"uncertainty":0.010000}]}`
    expect ann.get("/campaigns/1/unused?limit=1").body
      == `{"items":[{"window":null,"observer_id":3,"observer_name":"ann","filter":"V",`
        + `"taken_at":"1800-01-01T00:00:00.000Z","jd":2378496.500000,`
        + `"magnitude":12.000000,"uncertainty":0.010000,"reason":"outside_windows"}]}`
  })
}

test "the earliest and the latest times that can be stored are listed" {
  with_server(() => {
    _ = add_campaign(january, by: add_researcher())
    ann = add_member("ann")
    expect upload(ann, [taken("V", utc("23:59:59.999999", "1799-12-31"))]).status() == 400
    _ = upload(ann, [taken("V", utc("00:00", "1800-01-01")), taken("B", utc("21:00"))])
    expect status_of("update measurement set taken_at = '2999-12-31T23:59:59.999999Z' where id = 2")
      == 204
    expect fields_of(ann, "unused?limit=1", ["taken_at"])
      == "1800-01-01T00:00:00.000Z, 2999-12-31T23:59:59.999999Z"
  })
}

test "a measurement in a window that its campaign dropped is outside the windows" {
  with_server(() => {
    (ann, _) = (add_member("ann"), add_campaign(running))
    _ = admin().post("/campaigns/1/end", "")
    skip(day)
    _ = upload(ann, full_set(5) + full_set(6))
    expect fields_of(ann, "light-curve?", ["window"]) == "5, 5"
    expect fields_of(ann, "unused?", ["window", "reason"])
      == "null outside_windows, null outside_windows"
  })
}

test "a malformed value is named, and an unknown campaign has no light curve" {
  with_server(() => {
    rae = add_researcher()
    _ = add_campaign(january, by: rae)
    route = each("light-curve", "unused", "light-curve.csv")
    expect rae.get("/campaigns/2/{route}").status() == 404
    expect anonymous().get("/campaigns/1/{route}").status() == 401
    for (field, value) in [
      ("filter", "Q"),
      ("filter", "v"),
      ("observer_id", "ann"),
      ("from", "2027-01-01"),
      ("until", "3000-01-01T00:00:00Z"),
    ] {
      reply = rae.get("/campaigns/1/{route}?{field}={value}")
      expect reply.status() == 400 and reply.text_at("field") == field
    }
  })
}

test "a page of either list has a limit of 1 to 1,000, and follows a real `next`" {
  with_server(() => {
    (rae, list) = (add_researcher(), each("light-curve", "unused"))
    _ = add_campaign(january, by: rae)
    for (field, value) in [("limit", "0"), ("limit", "1001"), ("after", "1"), ("after", "e30")] {
      reply = rae.get("/campaigns/1/{list}?{field}={value}")
      expect reply.status() == 400 and reply.text_at("field") == field
    }
  })
}

// ## The file

const csv_header: Str =
  "window,observer_id,observer_name,filter,taken_at,jd,magnitude,uncertainty\r\n"

test "the file quotes a name, and writes times and numbers as the JSON does" {
  with_server(() => {
    (rae, ann) = (add_researcher(), add_member(`Ann "Vega", Jr.`))
    _ = add_campaign(january, by: rae)
    _ = upload(ann, [
      taken("B", utc("21:00"), magnitude: "12.41", uncertainty: "0.015"),
      taken("V", utc("21:00:00.0432"), magnitude: "-0.5", uncertainty: "0.02"),
    ])
    reply = admin().get("/campaigns/1/light-curve.csv")
    expect reply.header("content-type") == "text/csv; charset=utf-8"
    expect reply.body
      == csv_header
        + `1,3,"Ann ""Vega"", Jr.",B,2027-01-01T21:00:00.000Z,2461407.375000,12.410000,0.015000`
        + "\r\n"
        + `1,3,"Ann ""Vega"", Jr.",V,2027-01-01T21:00:00.043200Z,2461407.375001,-0.500000,0.020000`
        + "\r\n"
    expect fields_of(rae, "light-curve?filter=V", ["taken_at", "jd", "magnitude", "uncertainty"])
      == "2027-01-01T21:00:00.043200Z 2461407.375001 -0.500000 0.020000"
  })
}

test "a name that's no formula reads back from the file as it was entered" {
  with_server(() => {
    name = each("Åsa 星", "two\r\nlines", " spaced ", "1+1=2")
    (rae, observer) = (add_researcher(), add_member(name))
    _ = add_campaign(january, by: rae)
    upload_log(observer, "B 21:00, V 21:04")
    expect csv.rows(file_of(rae), ',').map(row => row[2]) == ["observer_name", name, name]
  })
}

test "a name that a spreadsheet would run gets an apostrophe, in the file alone" {
  with_server(() => {
    (name, cell) = each(
      (`=HYPERLINK("x")`, `"'=HYPERLINK(""x"")"`),
      ("=1+1", "'=1+1"),
      ("@ann", "'@ann"),
      ("Ann-Marie", "Ann-Marie"),
      (" +1", "' +1"),
    )
    (rae, observer) = (add_researcher(), add_member(name))
    _ = add_campaign(Campaign { ..january, filters: ["V"] }, by: rae)
    _ = upload(observer, [taken("V", utc("21:00"), magnitude: "-0.5", uncertainty: "0.01")])
    expect rae.get("/campaigns/1/light-curve").text_at("items.0.observer_name") == name
    expect file_of(rae)
      == csv_header + "1,3,{cell},V,2027-01-01T21:00:00.000Z,2461407.375000,-0.500000,0.010000\r\n"
  })
}

// A name is some white space, perhaps one other character, and then any of either.
data DrawnName { blanks: List<u8>, first: u8?, rest: [u8; 3] }

fn drawn_from(chars: Str, picks: [u8]) -> Text {
  choices = chars.char_list()
  picks.map(pick => "{choices[Int(pick) % choices.size]}").join("")
}

test "no name in the file begins as a formula, and no other is changed" (drawn: [DrawnName; 8]) {
  set_time_limit(5m)
  (blanks, signs, others) = (" \t\r\n\u{b}\u{85}\u{a0}\u{2003}\u{3000}", "=+-@", `a1'",星`)
  with_server(() => {
    rae = add_researcher()
    _ = add_campaign(Campaign { ..january, filters: ["V"] }, by: rae)
    var expected: List<Text> = ["observer_name"]
    for it in drawn {
      var name = drawn_from(blanks, it.blanks.first_items(3)), mark = ""
      if it.first is some(pick) {
        first = drawn_from(signs + others, [pick])
        name += first + drawn_from(blanks + signs + others, it.rest)
        if signs.contains(first) { mark = "'" }
      }

      if name.is_empty() { continue }
      upload_log(add_member(name), "V 21:00")
      expected.push(mark + name)
    }

    expect csv.rows(file_of(rae), ',').map(row => row[2]) == expected
  })
}

test "the file has just the caller's points, narrowed but never paged" {
  with_server(() => {
    (rae, ann, bo) = (add_researcher(), add_member("ann"), add_member("bo"))
    _ = add_campaign(january, by: rae)
    for observer in [bo, ann] { upload_log(observer, "B 21:00, V 21:04, V 23:00") }

    for (reader, query, expected) in [
      (rae, "limit=1", "ann B, bo B, ann V, bo V"),
      (rae, "filter=V", "ann V, bo V"),
      (ann, "", "ann B, ann V"),
      (ann, "observer_id=4", ""),
    ] {
      rows = csv.rows(file_of(reader, query), ',')
      expect rows[1..].map(row => "{row[2]} {row[3]}").join(", ") == expected
    }

    expect file_of(add_member("rival", :researcher)) == csv_header
  })
}

// A slow database spreads out the file's statements, and the change comes between each two in turn.
test "the file shows one moment, though everyone's data changes while it's read" {
  with_server(() => {
    (rae, ann, bo) = (add_researcher(), add_member("ann"), add_member("bo"))
    _ = add_campaign(january, by: rae)
    var sizes = Set<Int>()
    for turn in 0..16 {
      for observer in [ann, bo] { upload_log(observer, "B 21:00, V 21:04") }

      set_peer("sql", :slow(100ms))
      _ = tasks.all(
        () => {
          wait(600ms)
          sizes.add(file_of(rae).lines().size - 1)
        },
        () => {
          wait(100ms * turn)
          expect status_of("update measurement set withdrawn_at = now()") == 204
        },
      )
      set_peer("sql", :ok)
    }

    expect sizes == Set.of([0, 4])
  })
}

// ## Grace

const with_grace = Campaign { ..january, grace_seconds: "300" }

// For a campaign that's still to come, since a scene starts at 09:00 on this day.
const this_evening: Str = "2027-03-01T18:00:00Z"

test "a grace is shown wherever its request is, and is 0 if it's left out" {
  with_server(() => {
    cases: List<(Text?, Int)> = [(none, 0), ("0", 0), ("3600", 3600)]
    for (grace_seconds, seconds) in cases {
      campaign = Campaign { ..january, starts_at: this_evening, grace_seconds }
      added = admin().post("/campaigns", campaign.body())
      (id, field) = (added.int_at("id"), "request.grace_seconds")
      expect added.status() == 201 and added.int_at(field) == seconds
      expect admin().get("/campaigns/{id}").int_at(field) == seconds
      expect admin().get("/campaigns").int_at("items.{id - 1}.{field}") == seconds
      expect admin().get("/nights/2027-03-01").int_at("items.0.campaign.{field}") == seconds
      expect admin().post("/campaigns/{id}/end", "").int_at(field) == seconds
    }
  })
}

test "a grace that isn't a whole number from 0 to 3,600 is refused, and is named" {
  with_server(() => {
    for bad in ["-1", "3601", "1.5", `"300"`, "null", "true", "[300]", "99999999999999999999"] {
      refused = admin().post("/campaigns", Campaign { ..january, grace_seconds: bad }.body())
      expect refused.status() == 400 and refused.text_at("field") == "request.grace_seconds"
    }

    expect admin().get("/campaigns").int_at("items.size") == 0
  })
}

test "a campaign that an older build saved has no grace" {
  saved_earlier: Sql = """
    insert into campaign (
      researcher_id, title, star, star_key, starts_at, interval_minutes, window_minutes,
      window_count, filters, max_uncertainty, max_spread_seconds)
    values (
      1, 'New year', 'SS Cyg', 'sscyg', '2027-01-01T18:00Z', 1440, 720,
      3, array['B', 'V'], 0.02, 600);
    insert into batch (observer_id, size) values (1, 4);
    insert into measurement (
      batch_id, observer_id, star, star_key, "filter", taken_at, magnitude, uncertainty)
    values
      (1, 1, 'SS Cyg', 'sscyg', 'B', '2027-01-02T05:58Z', 12, 0.01),
      (1, 1, 'SS Cyg', 'sscyg', 'V', '2027-01-02T06:00Z', 12, 0.01),
      (1, 1, 'SS Cyg', 'sscyg', 'B', '2027-01-04T05:58Z', 12, 0.01),
      (1, 1, 'SS Cyg', 'sscyg', 'V', '2027-01-04T05:59Z', 12, 0.01)
    """
  after_upgrade(:before_add_grace, saved_earlier, () => {
    expect admin().get("/campaigns/1").int_at("request.grace_seconds") == 0
    expect states() == "mmf"
    expect admin().get("/campaigns/1/report").body
      == `{"windows_filled":1,"windows_missed":2,"unmet_pledges":[],`
        + `"longest_gaps":[{"first":1,"last":2,"windows":2,`
        + `"from":"2027-01-01T18:00:00.000Z","until":"2027-01-03T06:00:00.000Z"}],`
        + `"credits":[{"observer_id":1,"name":"admin","windows":1,"sole_windows":1}]}`
    expect curve() == "B 2027-01-04T05:58, V 2027-01-04T05:59"
    expect unused() == "B missing_filter, V outside_windows"
  })
}

// The first window closes at 06:00 on this day.
const morning: Str = "2027-01-02"

fn windows_of_points() -> Text { fields_of(admin(), "light-curve?limit=1", ["window"]) }

fn reasons_of(reader: TestClient) -> Text {
  fields_of(reader, "unused?limit=1", ["window", "reason"])
}

test "a set that ends in the grace fills its window, but not in a campaign that has none" {
  with_server(() => {
    (rae, ann) = (add_researcher(), add_member("ann"))
    _ = add_campaign(with_grace, by: rae)
    upload_log(ann, "B 05:58, V 06:02", date: morning)
    expect states() == "fmm" and credits() == "ann:1"
    windows = ann.get("/campaigns/1/windows")
    expect windows.text_at("items.0.closes_at") == "2027-01-02T06:00:00.000Z"
    expect [0, 1].map(at => windows.text_at("items.0.sets.0.measurements.{at}.taken_at"))
      == ["2027-01-02T05:58:00.000Z", "2027-01-02T06:02:00.000Z"]

    points = "1 2461407.748611, 1 2461407.751389"
    expect fields_of(rae, "light-curve?", ["window", "jd"]) == points
    expect csv.rows(file_of(rae), ',')[1..].map(row => "{row[0]} {row[5]}").join(", ") == points

    expect states(add_campaign(january)) == "mmm"
    left = ann.get("/campaigns/2/unused")
    expect [0, 1].map(at => left.text_at("items.{at}.reason"))
      == ["missing_filter", "outside_windows"]
  })
}

test "narrowing to either side of a window's closing changes no verdict" {
  with_server(() => {
    (rae, ann, bo) = (add_researcher(), add_member("ann"), add_member("bo"))
    _ = add_campaign(with_grace, by: rae)
    upload_log(ann, "B 05:58, V 06:02", date: morning)
    upload_log(bo, "B 01:00, V 06:02", date: morning)
    for side in ["from", "until"] {
      query = "{side}={morning}T06:00:00Z"
      expect fields_of(rae, "light-curve?{query}", ["window", "observer_name"]) == "1 ann"
      expect fields_of(admin(), "unused?{query}", ["observer_name", "reason"]) == "bo too_far_apart"
    }
  })
}

test "a whole set may be in the grace, to its last microsecond, and there's none before a window" {
  with_server(() => {
    _ = add_campaign(with_grace, by: add_researcher())
    (ann, bo) = (add_member("ann"), add_member("bo"))
    upload_log(ann, "B 06:00, V 06:04:59.999999", date: morning)
    upload_log(bo, "B 06:00, V 06:05, B 17:59, V 18:01", date: morning)
    expect fields_of(ann, "windows?limit=1", ["state"]) == "filled, missed, missed"
    expect credits() == "ann:1" and windows_of_points() == "1, 1"
    expect reasons_of(bo)
      == "1 missing_filter, null outside_windows, null outside_windows, 2 missing_filter"
  })
}

test "a set that uses the grace still needs one observer, the precision and the spread" {
  with_server(() => {
    _ = add_campaign(with_grace, by: add_researcher())
    (ann, bo) = (add_member("ann"), add_member("bo"))
    upload_log(ann, "B 05:52, V 06:02:01", date: morning)
    _ = upload(bo, [taken("B", utc("06:01", morning), uncertainty: "0.021")])
    upload_log(bo, "V 06:02", date: morning)
    expect states() == "mmm"
    expect reasons_of(ann) == "1 too_far_apart, 1 too_far_apart"
    expect reasons_of(bo) == "1 too_uncertain, 1 missing_filter"
  })
}

test "a page's last window has its grace, until what's in it is withdrawn or rejected" {
  with_server(() => {
    _ = add_campaign(with_grace, by: add_researcher())
    ann = add_member("ann")
    for date in [morning, "2027-01-04"] { upload_log(ann, "B 06:01, V 06:03", date: date) }

    expect fields_of(ann, "windows?limit=1", ["state"]) == "filled, missed, filled"
    expect windows_of_points() == "1, 1, 3, 3"
    expect admin().get("/campaigns/1/report").json_at("longest_gaps")
      == `[{"first":2,"last":2,"windows":1,`
        + `"from":"2027-01-02T18:00:00.000Z","until":"2027-01-03T06:00:00.000Z"}]`

    expect ann.delete("/measurements/4").status() == 204 and states() == "fmm"
    expect admin().delete("/measurements/1").status() == 204
    expect fields_of(ann, "windows?limit=1", ["state"]) == "missed, missed, missed"
    expect reasons_of(ann) == "1 rejected, 1 missing_filter, 3 missing_filter, 3 withdrawn"
  })
}

test "a window in its grace has closed, though a set that's taken then keeps a pledge" {
  with_server(() => {
    _ = add_campaign(Campaign { ..with_grace, starts_at: this_evening }, by: add_researcher())
    (ann, bo) = (add_member("ann"), add_member("bo"))
    skip(3h)
    expect pledge(ann, 1, 2).status() == 201

    skip(18h + 1m)  // It's 06:01.
    expect states() == "mww" and wanted_nights() == "02:2 03:3"
    expect ann.get("/nights/2027-03-01").json_at("items") == "[]"
    expect admin().get("/campaigns/1/report").json_at("unmet_pledges.0.missed")
      == `[{"first":1,"last":1}]`
    refused = pledge(bo, 1, 1)
    expect refused.status() == 409 and refused.text_at("code") == "window_closed"
    expect ann.post("/pledges/1/cancel", "").status() == 204
    expect ann.get("/pledges/1").int_at("pledge.last_window") == 1

    skip(3m)
    upload_log(ann, "B 06:02, V 06:03", date: "2027-03-02")
    expect states() == "fww"
    progress = ann.get("/pledges/1")
    expect progress.int_at("windows_kept") == 1 and progress.json_at("missed") == "[]"
    expect admin().get("/campaigns/1/report").json_at("unmet_pledges") == "[]"
  })
}

// Its windows open at 18:00, 18:30 and 19:00, and each closes two minutes before the next.
const half_hourly = Campaign { ..with_grace, interval_minutes: 30, window_minutes: 28 }

test "once the next window opens, a measurement serves that one alone" {
  with_server(() => {
    _ = add_campaign(half_hourly, by: add_researcher())
    (ann, bo, cy) = (add_member("ann"), add_member("bo"), add_member("cy"))
    upload_log(ann, "B 18:30, V 18:32")
    upload_log(bo, "B 18:27, V 18:30")
    expect states() == "mfm" and credits() == "ann:1" and windows_of_points() == "2, 2"
    expect fields_of(ann, "windows?limit=1", ["state"]) == "missed, filled, missed"
    expect reasons_of(bo) == "1 missing_filter, 2 missing_filter"

    upload_log(cy, "B 18:27, V 18:29:59.999999")
    expect fields_of(ann, "windows?limit=1", ["state"]) == "filled, filled, missed"
  })
}

test "the last window has its whole grace, and a page after it is still empty" {
  with_server(() => {
    _ = add_campaign(half_hourly, by: add_researcher())
    ann = add_member("ann")
    upload_log(ann, "B 19:31, V 19:32, V 19:33")
    expect states() == "mmf" and windows_of_points() == "3, 3"
    expect reasons_of(ann) == "null outside_windows"
    expect ann.get("/campaigns/1/windows?after=3").body == `{"items":[]}`
  })
}

test "a campaign that's ended during a grace keeps all of that grace, and no later window's" {
  with_server(() => {
    (rae, ann) = (add_researcher(), add_member("ann"))
    _ = add_campaign(Campaign { ..half_hourly, starts_at: this_evening }, by: rae)
    skip(9h + 29m)
    expect rae.post("/campaigns/1/end", "").int_at("request.schedule.window_count") == 1

    skip(1h)
    upload_log(ann, "B 18:31, V 18:32, B 18:58, V 18:59", date: "2027-03-01")
    expect states() == "f" and windows_of_points() == "1, 1"
    expect reasons_of(ann) == "null outside_windows, null outside_windows"
  })
}

// ## Long runs against a model of the whole service

// A run takes about three seconds. For a longer search, widen this.
type Seed = u32 where it < 40

fn run_with_model(focus: model_run.Focus, seed: Seed, steps: Int) {
  with_server(() => {
    researcher = add_member(model.name_of(2), :researcher)
    volunteers = [add_member(model.name_of(3)), add_member(model.name_of(4))]
    model_run.run([admin(), researcher, volunteers[0], volunteers[1]], focus, seed, steps)
  })
}

test "several campaigns, stars and observers agree with the model" (seed: Seed) {
  set_time_limit(5m)
  run_with_model(:everything, seed, steps: 70)
}

test "copies that are sent, deleted and restored in any order agree with the model" (seed: Seed) {
  set_time_limit(5m)
  run_with_model(:copies, seed, steps: 60)
}

test "rejections that overlap, and are restored in any order, agree with the model" (seed: Seed) {
  set_time_limit(5m)
  run_with_model(:rejections, seed, steps: 40)
}

// ## Access

fn set_up_member(name: Str) -> Customer {
  member = add_member(name, :researcher)
  for _ in 0..2 {
    campaign = add_campaign(Campaign { ..running, star: name }, by: member)
    _ = pledge(member, 6, 7, campaign)
    _ = upload(member, of_star(name, full_set(1)))
  }

  for list in ["/batches", "/measurements", "/pledges"] {
    _ = member.get("{list}?after={member.get("{list}?limit=1").text_at("next")}")
  }

  Customer {
    people: [member],
    staff: [admin()],
    staff_only: [
      "/accounts/*", "/campaigns/:id/report", "/batches/:id/restore", "/measurements/:id/restore",
    ],
  }
}

// This finds each route by itself, and fails if one member can see or change another's data.
test "each route keeps members apart" {
  set_time_limit(5m)
  access_test.run(with_server, set_up_member, [
    :shared("GET /campaigns/*"),
    :shared("/nights/*"),
    :shared_input("POST /campaigns/:id/pledges", "id"),
  ])
}

test "no write is saved once the token that began it has been replaced" {
  with_server(() => {
    cy = add_member("cy", :coordinator)
    _ = (add_campaign(running), pledge(cy, 6, 7), upload(cy, full_set(1)))
    writes: List<(Text, Text, Text)> = [
      ("POST", "/accounts", `{"name":"eve","role":"coordinator"}`),
      ("POST", "/accounts/2/token", `{}`),
      ("POST", "/campaigns", running.body()),
      ("POST", "/campaigns/1/pledges", `{"first_window":8,"last_window":9}`),
      ("POST", "/pledges/1/cancel", `{}`),
      ("POST", "/campaigns/1/end", `{}`),
      ("POST", "/batches", batch_body([taken("B", opening(2))])),
      ("DELETE", "/measurements/1", `{}`),
      ("DELETE", "/batches/1", `{}`),
      ("POST", "/measurements/1/restore", `{}`),
      ("POST", "/batches/1/restore", `{}`),
    ]

    statuses = writes.map(((method, path, body)) => {
      thief = with_new_token("thief", account_id: 2)
      replies = tasks.map_index(2, i => {
        if i == 0 { return thief.with_slow_body(1s).call(method, path, body) }
        wait(300ms)
        admin().post("/accounts/2/token", "")
      })

      replies[0].status()
    })

    expect statuses == List.filled(writes.size, 401)
  })
}

// Adds Ann's id to a JSON object.
fn as_ann(object: Str) -> Text { `{"observer_id":2,` + object[1..] }

test "nobody can name another member in an upload or a pledge, or cancel their pledge" {
  with_server(() => {
    (ann, bo, _) = (add_member("ann"), add_member("bo"), add_campaign(running))
    (sent, caller) = (taken("B", opening(1)), each(bo, admin()))
    for (path, body) in [
      ("/batches", `{"measurements":[` + as_ann(sent.body()) + "]}"),
      ("/batches", as_ann(batch_body([sent]))),
      ("/campaigns/1/pledges", as_ann(`{"first_window":6,"last_window":6}`)),
    ] {
      expect caller.post(path, body).status() == 400
    }

    _ = pledge(ann, 7, 7)
    expect caller.post("/pledges/1/cancel", "").status() == 404
    expect admin().get("/measurements").int_at("items.size") == 0
    expect admin().get("/pledges").int_at("items.size") == 1
  })
}

test "a member can tell that windows are pledged, but not by whom" {
  set_time_limit(5m)
  two_worlds.run(with_server, worlds => {
    (ann, bo, rae) = (add_member("ann"), add_member("bo"), add_researcher())
    _ = (add_campaign(running, by: rae), pledge(bo, 7, 9))
    _ = worlds.secretly_either(
      owner: ann,
      outsiders: [bo, rae, anonymous()],
      () => pledge(ann, 6, 8),
      () => pledge(admin(), 6, 8),
    )
    skip(day)  // One of them has now been missed.
    worlds.also_get(["/nights/2027-03-02", "/pledges?campaign_id=1"])
  })
}

test "a member can't tell what another has uploaded, until it's part of a complete set" {
  set_time_limit(5m)
  two_worlds.run(with_server, worlds => {
    (ann, bo, rae) = (add_member("ann"), add_member("bo"), add_researcher())
    _ = (add_campaign(running, by: rae), upload(bo, [taken("V", opening(1))]))
    _ = worlds.secretly_either(
      owner: ann,
      outsiders: [bo, rae, anonymous()],
      () => upload(ann, [taken("B", opening(1))]),
      () => upload(ann, of_star("Z Cam", [taken("R", opening(2))])),
    )
    worlds.also_get(["/measurements?observer_id=2", "/measurements?star=zcam"])
  })
}

fn every_page(reader: TestClient) -> List<Text> {
  var bodies: List<Text> = [file_of(reader)]
  for list in ["light-curve", "unused"] {
    for query in ["limit=1", "limit=2&observer_id=3", "limit=4&filter=V", "limit=8"] {
      bodies.append(pages(reader, "/campaigns/1/{list}?{query}", after: ""))
    }
  }

  bodies
}

// They come before, among and after the points, so each `next` has its chance to give one away.
test "unused measurements make no difference to anyone else's pages or file" {
  with_server(() => {
    (rae, ann, bo) = (add_researcher(), add_member("ann"), add_member("bo"))
    _ = add_campaign(january, by: rae)
    for observer in [ann, bo] { upload_log(observer, "B 21:00, V 21:04, B 23:00, V 23:04") }

    before = [rae, bo].map(every_page)
    upload_log(ann, "V 21:02")
    _ = ann.delete("/batches/3")
    upload_log(ann, "B 21:03")
    _ = admin().delete("/batches/4")
    upload_log(ann, "V 12:00, V 19:00, R 21:00, V 22:00, V 22:01, V 22:02, V 22:03, V 23:59")
    _ = upload(ann, [taken("V", utc("23:04"), uncertainty: "0.5")])
    upload_log(add_member("cy"), "V 21:01, V 23:30")
    expect [rae, bo].map(every_page) == before
  })
}
