// Measurements that are taken just after a window closes.
import csv
import sql
import server/scenarios { TestClient }
import ./helpers {
  Campaign, add_campaign, add_member, add_researcher, admin, after_upgrade, credits, curve,
  fields_of, file_of, january, pledge, skip, states, taken, unused, upload, upload_log, utc,
  wanted_nights, with_server,
}

with helpers

const with_grace = Campaign { ..january, grace_seconds: "300" }

// For a campaign that's still to come, since a scene starts at 09:00 on this day.
const this_evening: Str = "2027-03-01T18:00:00Z"

test "a grace is shown wherever its request is, and is 0 if it's left out" {
  with_server(() => {
    cases: List<(Text?, Int)> = [(none, 0), ("0", 0), ("3600", 3600)]
    for (grace_seconds, seconds) in cases {
      campaign = Campaign { ..january, starts_at: this_evening, grace_seconds }
      added = admin().post("/campaigns", campaign.body())
      (id, field) = (added.int_at("id"), "request.grace_seconds")
      expect added.status() == 201 and added.int_at(field) == seconds
      expect admin().get("/campaigns/{id}").int_at(field) == seconds
      expect admin().get("/campaigns").int_at("items.{id - 1}.{field}") == seconds
      expect admin().get("/nights/2027-03-01").int_at("items.0.campaign.{field}") == seconds
      expect admin().post("/campaigns/{id}/end", "").int_at(field) == seconds
    }
  })
}

test "a grace that isn't a whole number from 0 to 3,600 is refused, and is named" {
  with_server(() => {
    for bad in ["-1", "3601", "1.5", `"300"`, "null", "true", "[300]", "99999999999999999999"] {
      refused = admin().post("/campaigns", Campaign { ..january, grace_seconds: bad }.body())
      expect refused.status() == 400 and refused.text_at("field") == "request.grace_seconds"
    }

    expect admin().get("/campaigns").int_at("items.size") == 0
  })
}

test "a campaign that an older build saved has no grace" {
  saved_earlier: Sql = """
    insert into campaign (
      researcher_id, title, star, star_key, starts_at, interval_minutes, window_minutes,
      window_count, filters, max_uncertainty, max_spread_seconds)
    values (
      1, 'New year', 'SS Cyg', 'sscyg', '2027-01-01T18:00Z', 1440, 720,
      3, array['B', 'V'], 0.02, 600);
    insert into batch (observer_id, size) values (1, 4);
    insert into measurement (
      batch_id, observer_id, star, star_key, "filter", taken_at, magnitude, uncertainty)
    values
      (1, 1, 'SS Cyg', 'sscyg', 'B', '2027-01-02T05:58Z', 12, 0.01),
      (1, 1, 'SS Cyg', 'sscyg', 'V', '2027-01-02T06:00Z', 12, 0.01),
      (1, 1, 'SS Cyg', 'sscyg', 'B', '2027-01-04T05:58Z', 12, 0.01),
      (1, 1, 'SS Cyg', 'sscyg', 'V', '2027-01-04T05:59Z', 12, 0.01)
    """
  after_upgrade(:before_add_grace, saved_earlier, () => {
    expect admin().get("/campaigns/1").int_at("request.grace_seconds") == 0
    expect states() == "mmf"
    expect admin().get("/campaigns/1/report").body
      == `{"windows_filled":1,"windows_missed":2,"unmet_pledges":[],`
        + `"longest_gaps":[{"first":1,"last":2,"windows":2,`
        + `"from":"2027-01-01T18:00:00.000Z","until":"2027-01-03T06:00:00.000Z"}],`
        + `"credits":[{"observer_id":1,"name":"admin","windows":1,"sole_windows":1}]}`
    expect curve() == "B 2027-01-04T05:58, V 2027-01-04T05:59"
    expect unused() == "B missing_filter, V outside_windows"
  })
}

// The first window closes at 06:00 on this day.
const morning: Str = "2027-01-02"

fn windows_of_points() -> Text { fields_of(admin(), "light-curve?limit=1", ["window"]) }

fn reasons_of(reader: TestClient) -> Text {
  fields_of(reader, "unused?limit=1", ["window", "reason"])
}

test "a set that ends in the grace fills its window, but not in a campaign that has none" {
  with_server(() => {
    (rae, ann) = (add_researcher(), add_member("ann"))
    _ = add_campaign(with_grace, by: rae)
    upload_log(ann, "B 05:58, V 06:02", date: morning)
    expect states() == "fmm" and credits() == "ann:1"
    windows = ann.get("/campaigns/1/windows")
    expect windows.text_at("items.0.closes_at") == "2027-01-02T06:00:00.000Z"
    expect [0, 1].map(at => windows.text_at("items.0.sets.0.measurements.{at}.taken_at"))
      == ["2027-01-02T05:58:00.000Z", "2027-01-02T06:02:00.000Z"]

    points = "1 2461407.748611, 1 2461407.751389"
    expect fields_of(rae, "light-curve?", ["window", "jd"]) == points
    expect csv.rows(file_of(rae), ',')[1..].map(row => "{row[0]} {row[5]}").join(", ") == points

    expect states(add_campaign(january)) == "mmm"
    left = ann.get("/campaigns/2/unused")
    expect [0, 1].map(at => left.text_at("items.{at}.reason"))
      == ["missing_filter", "outside_windows"]
  })
}

test "narrowing to either side of a window's closing changes no verdict" {
  with_server(() => {
    (rae, ann, bo) = (add_researcher(), add_member("ann"), add_member("bo"))
    _ = add_campaign(with_grace, by: rae)
    upload_log(ann, "B 05:58, V 06:02", date: morning)
    upload_log(bo, "B 01:00, V 06:02", date: morning)
    for side in ["from", "until"] {
      query = "{side}={morning}T06:00:00Z"
      expect fields_of(rae, "light-curve?{query}", ["window", "observer_name"]) == "1 ann"
      expect fields_of(admin(), "unused?{query}", ["observer_name", "reason"]) == "bo too_far_apart"
    }
  })
}

test "a whole set may be in the grace, to its last microsecond, and there's none before a window" {
  with_server(() => {
    _ = add_campaign(with_grace, by: add_researcher())
    (ann, bo) = (add_member("ann"), add_member("bo"))
    upload_log(ann, "B 06:00, V 06:04:59.999999", date: morning)
    upload_log(bo, "B 06:00, V 06:05, B 17:59, V 18:01", date: morning)
    expect fields_of(ann, "windows?limit=1", ["state"]) == "filled, missed, missed"
    expect credits() == "ann:1" and windows_of_points() == "1, 1"
    expect reasons_of(bo)
      == "1 missing_filter, null outside_windows, null outside_windows, 2 missing_filter"
  })
}

test "a set that uses the grace still needs one observer, the precision and the spread" {
  with_server(() => {
    _ = add_campaign(with_grace, by: add_researcher())
    (ann, bo) = (add_member("ann"), add_member("bo"))
    upload_log(ann, "B 05:52, V 06:02:01", date: morning)
    _ = upload(bo, [taken("B", utc("06:01", morning), uncertainty: "0.021")])
    upload_log(bo, "V 06:02", date: morning)
    expect states() == "mmm"
    expect reasons_of(ann) == "1 too_far_apart, 1 too_far_apart"
    expect reasons_of(bo) == "1 too_uncertain, 1 missing_filter"
  })
}

test "a page's last window has its grace, until what's in it is withdrawn or rejected" {
  with_server(() => {
    _ = add_campaign(with_grace, by: add_researcher())
    ann = add_member("ann")
    for date in [morning, "2027-01-04"] { upload_log(ann, "B 06:01, V 06:03", date: date) }

    expect fields_of(ann, "windows?limit=1", ["state"]) == "filled, missed, filled"
    expect windows_of_points() == "1, 1, 3, 3"
    expect admin().get("/campaigns/1/report").json_at("longest_gaps")
      == `[{"first":2,"last":2,"windows":1,`
        + `"from":"2027-01-02T18:00:00.000Z","until":"2027-01-03T06:00:00.000Z"}]`

    expect ann.delete("/measurements/4").status() == 204 and states() == "fmm"
    expect admin().delete("/measurements/1").status() == 204
    expect fields_of(ann, "windows?limit=1", ["state"]) == "missed, missed, missed"
    expect reasons_of(ann) == "1 rejected, 1 missing_filter, 3 missing_filter, 3 withdrawn"
  })
}

test "a window in its grace has closed, though a set that's taken then keeps a pledge" {
  with_server(() => {
    _ = add_campaign(Campaign { ..with_grace, starts_at: this_evening }, by: add_researcher())
    (ann, bo) = (add_member("ann"), add_member("bo"))
    skip(3h)
    expect pledge(ann, 1, 2).status() == 201

    skip(18h + 1m)  // It's 06:01.
    expect states() == "mww" and wanted_nights() == "02:2 03:3"
    expect ann.get("/nights/2027-03-01").json_at("items") == "[]"
    expect admin().get("/campaigns/1/report").json_at("unmet_pledges.0.missed")
      == `[{"first":1,"last":1}]`
    refused = pledge(bo, 1, 1)
    expect refused.status() == 409 and refused.text_at("code") == "window_closed"
    expect ann.post("/pledges/1/cancel", "").status() == 204
    expect ann.get("/pledges/1").int_at("pledge.last_window") == 1

    skip(3m)
    upload_log(ann, "B 06:02, V 06:03", date: "2027-03-02")
    expect states() == "fww"
    progress = ann.get("/pledges/1")
    expect progress.int_at("windows_kept") == 1 and progress.json_at("missed") == "[]"
    expect admin().get("/campaigns/1/report").json_at("unmet_pledges") == "[]"
  })
}

// Its windows open at 18:00, 18:30 and 19:00, and each closes two minutes before the next.
const half_hourly = Campaign { ..with_grace, interval_minutes: 30, window_minutes: 28 }

test "once the next window opens, a measurement serves that one alone" {
  with_server(() => {
    _ = add_campaign(half_hourly, by: add_researcher())
    (ann, bo, cy) = (add_member("ann"), add_member("bo"), add_member("cy"))
    upload_log(ann, "B 18:30, V 18:32")
    upload_log(bo, "B 18:27, V 18:30")
    expect states() == "mfm" and credits() == "ann:1" and windows_of_points() == "2, 2"
    expect fields_of(ann, "windows?limit=1", ["state"]) == "missed, filled, missed"
    expect reasons_of(bo) == "1 missing_filter, 2 missing_filter"

    upload_log(cy, "B 18:27, V 18:29:59.999999")
    expect fields_of(ann, "windows?limit=1", ["state"]) == "filled, filled, missed"
  })
}

test "the last window has its whole grace, and a page after it is still empty" {
  with_server(() => {
    _ = add_campaign(half_hourly, by: add_researcher())
    ann = add_member("ann")
    upload_log(ann, "B 19:31, V 19:32, V 19:33")
    expect states() == "mmf" and windows_of_points() == "3, 3"
    expect reasons_of(ann) == "null outside_windows"
    expect ann.get("/campaigns/1/windows?after=3").body == `{"items":[]}`
  })
}

test "a campaign that's ended during a grace keeps all of that grace, and no later window's" {
  with_server(() => {
    (rae, ann) = (add_researcher(), add_member("ann"))
    _ = add_campaign(Campaign { ..half_hourly, starts_at: this_evening }, by: rae)
    skip(9h + 29m)
    expect rae.post("/campaigns/1/end", "").int_at("request.schedule.window_count") == 1

    skip(1h)
    upload_log(ann, "B 18:31, V 18:32, B 18:58, V 18:59", date: "2027-03-01")
    expect states() == "f" and windows_of_points() == "1, 1"
    expect reasons_of(ann) == "null outside_windows, null outside_windows"
  })
}
