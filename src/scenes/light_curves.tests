// A campaign's points and its unused measurements, as lists and as a file.
import csv
import tasks
import server/scenarios { TestClient, anonymous, day, set_peer, wait }
import ./helpers {
  Campaign, Sent, add_campaign, add_member, add_researcher, admin, curve, fields_of, file_of,
  full_set, january, january_set, running, skip, status_of, taken, unused, upload, upload_log, utc,
  with_server,
}

with helpers

test "the light curve has every set's measurements, though the windows list shows only one set" {
  with_server(() => {
    _ = add_campaign(january, by: add_researcher())
    ann = add_member("ann")
    upload_log(ann, "B 21:00, V 21:04, V 21:10, V 21:10:01")
    expect fields_of(admin(), "light-curve?", ["window", "jd"])
      == "1 2461407.375000, 1 2461407.377778, 1 2461407.381944"
    expect fields_of(admin(), "unused?", ["taken_at", "reason"])
      == "2027-01-01T21:10:01.000Z too_far_apart"

    upload_log(ann, "B 21:20")
    expect curve() == "B 21:00, V 21:04, V 21:10, V 21:10:01, B 21:20" and unused() == ""
    windows = admin().get("/campaigns/1/windows")
    expect windows.int_at("items.0.sets.size") == 1
    expect windows.int_at("items.0.sets.0.measurements.size") == 2
    expect windows.text_at("items.0.sets.0.measurements.0.taken_at") == "2027-01-01T21:00:00.000Z"
    expect windows.text_at("items.0.sets.0.measurements.1.taken_at") == "2027-01-01T21:04:00.000Z"
  })
}

test "a point's whole set has to be within the spread" {
  with_server(() => {
    _ = add_campaign(Campaign { ..january, filters: ["B", "V", "R"] }, by: add_researcher())
    ann = add_member("ann")
    upload_log(ann, "B 21:00, V 21:08, R 21:16")
    expect curve() == "" and unused() == "B too_far_apart, V too_far_apart, R too_far_apart"

    upload_log(ann, "B 21:17")
    expect curve() == "V 21:08, R 21:16, B 21:17" and unused() == "B too_far_apart"
  })
}

test "an unused measurement has its window, if any, and the first reason that applies" {
  with_server(() => {
    _ = add_campaign(january, by: add_researcher())
    (ann, bo) = (add_member("ann"), add_member("bo"))
    _ = upload(ann, [
      taken("R", utc("12:00"), uncertainty: "0.05"),
      taken("V", utc("17:59"), uncertainty: "0.05"),
      taken("B", utc("21:00"), uncertainty: "0.021"),
      taken("V", utc("21:01")),
      taken("B", utc("05:59", "2027-01-03")),
      taken("V", utc("06:00", "2027-01-03")),
    ])
    upload_log(bo, "B 21:02")
    expect curve() == ""
    expect fields_of(admin(), "unused?", ["reason"])
      == "other_filter, outside_windows, too_uncertain, missing_filter, missing_filter, "
        + "missing_filter, outside_windows"
    expect fields_of(admin(), "unused?", ["window"]) == "null, null, 1, 1, 1, 2, null"
  })
}

test "copies make one entry, as they're withdrawn, rejected and restored" {
  with_server(() => {
    _ = add_campaign(january, by: add_researcher())
    ann = add_member("ann")
    upload_log(ann, "B 21:00, V 21:04")
    upload_log(ann, "B 21:00, V 21:04", star: "ss cyg")
    _ = ann.delete("/batches/1")
    expect curve() == "B 21:00, V 21:04" and unused() == ""

    _ = ann.delete("/measurements/4")
    expect curve() == "" and unused() == "B missing_filter, V withdrawn"

    _ = admin().delete("/batches/2")
    expect curve() == "" and unused() == "B rejected, V rejected"

    _ = admin().post("/batches/2/restore", "")
    upload_log(ann, "V 21:04")
    expect curve() == "B 21:00, V 21:04" and unused() == ""
  })
}

fn whose(reader: TestClient, list: Str) -> Text {
  fields_of(reader, list, ["observer_name", "filter"])
}

test "its researcher gets everyone's points, but only coordinators get another's unused ones" {
  with_server(() => {
    (rae, ann, bo) = (add_researcher(), add_member("ann"), add_member("bo"))
    _ = add_campaign(january, by: rae)
    for observer in [bo, ann] { upload_log(observer, "B 21:00, V 21:04, V 23:00") }

    expect whose(rae, "light-curve?") == "ann B, bo B, ann V, bo V"
    expect whose(rae, "light-curve?from=2027-01-01T21:04:00Z") == "ann V, bo V"
    expect whose(rae, "light-curve?filter=V") == "ann V, bo V"
    expect whose(rae, "light-curve?until=2027-01-01T21:04:00Z") == "ann B, bo B"
    expect whose(rae, "light-curve?observer_id=4") == "bo B, bo V"
    expect whose(ann, "light-curve?") == "ann B, ann V"
    expect whose(ann, "light-curve?observer_id=4") == ""
    rival = add_member("rival", :researcher)
    expect whose(rival, "light-curve?") == ""

    expect whose(admin(), "unused?") == "ann V, bo V"
    expect whose(ann, "unused?") == "ann V"
    expect whose(rae, "unused?") == "" and whose(rae, "unused?observer_id=3") == ""
  })
}

test "a researcher can see an unused measurement by asking for a campaign that's loose enough" {
  with_server(() => {
    (rae, ann) = (add_researcher(), add_member("ann"))
    _ = add_campaign(january, by: rae)
    _ = upload(ann, [taken("B", utc("21:00"), uncertainty: "0.5")])
    expect whose(rae, "light-curve?") == "" and whose(rae, "unused?") == ""

    _ = add_campaign(Campaign { ..january, filters: ["B"], max_uncertainty: "10" }, by: rae)
    loose = rae.get("/campaigns/2/light-curve")
    expect loose.int_at("items.size") == 1 and loose.text_at("items.0.observer_name") == "ann"

    expect ann.delete("/batches/1").status() == 204
    expect rae.get("/campaigns/2/light-curve").int_at("items.size") == 0
  })
}

test "a `next` keeps its place when its own entry is withdrawn, and earlier ones are added" {
  with_server(() => {
    _ = add_campaign(january, by: add_researcher())
    ann = add_member("ann")
    upload_log(ann, "B 21:00, V 21:01, B 21:02, V 21:03")
    first = admin().get("/campaigns/1/light-curve?limit=2")
    expect first.int_at("items.size") == 2
    expect first.text_at("items.0.taken_at") == "2027-01-01T21:00:00.000Z"
    expect first.text_at("items.1.taken_at") == "2027-01-01T21:01:00.000Z"

    _ = ann.delete("/measurements/2")
    upload_log(ann, "V 20:58, B 20:59")
    expect curve("after={first.text_at("next")}") == "B 21:02, V 21:03"
  })
}

test "ties go by filter code, magnitude and uncertainty, even across pages" {
  with_server(() => {
    _ = add_campaign(Campaign { ..january, filters: ["U", "B", "R"] }, by: add_researcher())
    ann = add_member("ann")
    _ = upload(ann, [
      taken("U", utc("21:00"), magnitude: "-1", uncertainty: "0.01"),
      taken("R", utc("21:00"), magnitude: "10", uncertainty: "0.02"),
      taken("R", utc("21:00"), magnitude: "10", uncertainty: "0.01"),
      taken("R", utc("21:00"), magnitude: "9", uncertainty: "0.02"),
      taken("B", utc("21:00"), magnitude: "12", uncertainty: "0.01"),
    ])
    for limit in [1, 2, 1000] {
      expect fields_of(ann, "light-curve?limit={limit}", ["filter", "magnitude", "uncertainty"])
        == "B 12.000000 0.010000, R 9.000000 0.020000, R 10.000000 0.010000, "
          + "R 10.000000 0.020000, U -1.000000 0.010000"
    }
  })
}

test "narrowing to one microsecond changes no verdict, however far off the rest of a set is" {
  with_server(() => {
    _ = add_campaign(january, by: add_researcher())
    ann = add_member("ann")
    upload_log(ann, "V 18:00, V 20:50, B 21:00, V 21:10, V 23:59")
    for clock in ["18:00", "20:50", "21:10", "23:59"] {
      query = "filter=V&from=2027-01-01T{clock}:00Z&until=2027-01-01T{clock}:00.000001Z"
      found = (curve(query), fields_of(ann, "unused?{query}", ["reason"]))
      expect found
        == if clock is "20:50" | "21:10" { ("V {clock}", "") } else { ("", "too_far_apart") }
    }
  })
}

test "an empty value narrows nothing, and a `from` that isn't before `until` matches nothing" {
  with_server(() => {
    _ = add_campaign(january, by: add_researcher())
    ann = add_member("ann")
    _ = upload(ann, january_set() + [taken("R", utc("21:00"))])
    for (query, points, others, lines) in [
      ("filter=&observer_id=&from=&until=", "ann B, ann V", "ann R", 3),
      ("from=2027-01-01T21:00:00Z&until=2027-01-01T21:00:00Z", "", "", 1),
      ("from=2027-01-01T22:00:00Z&until=2027-01-01T20:00:00Z", "", "", 1),
    ] {
      expect whose(ann, "light-curve?{query}") == points and whose(ann, "unused?{query}") == others
      file = file_of(ann, query)
      expect file.starts_with(csv_header) and file.lines().size == lines
    }
  })
}

test "a point has just its eight fields, and an unused one adds a reason, even from 1800" {
  with_server(() => {
    _ = add_campaign(Campaign { ..january, filters: ["V"] }, by: add_researcher())
    ann = add_member("ann")
    point = taken("V", utc("21:00"), magnitude: "12", uncertainty: "0.01")
    _ = upload(ann, [point, Sent { ..point, taken_at: utc("00:00", "1800-01-01") }])
    expect ann.get("/campaigns/1/light-curve?limit=1").body
      == `{"items":[{"window":1,"observer_id":3,"observer_name":"ann","filter":"V",`
        + `"taken_at":"2027-01-01T21:00:00.000Z","jd":2461407.375000,`
        + `"magnitude":12.000000,"uncertainty":0.010000}]}`
    expect ann.get("/campaigns/1/unused?limit=1").body
      == `{"items":[{"window":null,"observer_id":3,"observer_name":"ann","filter":"V",`
        + `"taken_at":"1800-01-01T00:00:00.000Z","jd":2378496.500000,`
        + `"magnitude":12.000000,"uncertainty":0.010000,"reason":"outside_windows"}]}`
  })
}

test "the earliest and the latest times that can be stored are listed" {
  with_server(() => {
    _ = add_campaign(january, by: add_researcher())
    ann = add_member("ann")
    expect upload(ann, [taken("V", utc("23:59:59.999999", "1799-12-31"))]).status() == 400
    _ = upload(ann, [taken("V", utc("00:00", "1800-01-01")), taken("B", utc("21:00"))])
    expect status_of("update measurement set taken_at = '2999-12-31T23:59:59.999999Z' where id = 2")
      == 204
    expect fields_of(ann, "unused?limit=1", ["taken_at"])
      == "1800-01-01T00:00:00.000Z, 2999-12-31T23:59:59.999999Z"
  })
}

test "a measurement in a window that its campaign dropped is outside the windows" {
  with_server(() => {
    (ann, _) = (add_member("ann"), add_campaign(running))
    _ = admin().post("/campaigns/1/end", "")
    skip(day)
    _ = upload(ann, full_set(5) + full_set(6))
    expect fields_of(ann, "light-curve?", ["window"]) == "5, 5"
    expect fields_of(ann, "unused?", ["window", "reason"])
      == "null outside_windows, null outside_windows"
  })
}

test "a malformed value is named, and an unknown campaign has no light curve" {
  with_server(() => {
    rae = add_researcher()
    _ = add_campaign(january, by: rae)
    route = each("light-curve", "unused", "light-curve.csv")
    expect rae.get("/campaigns/2/{route}").status() == 404
    expect anonymous().get("/campaigns/1/{route}").status() == 401
    for (field, value) in [
      ("filter", "Q"),
      ("filter", "v"),
      ("observer_id", "ann"),
      ("from", "2027-01-01"),
      ("until", "3000-01-01T00:00:00Z"),
    ] {
      reply = rae.get("/campaigns/1/{route}?{field}={value}")
      expect reply.status() == 400 and reply.text_at("field") == field
    }
  })
}

test "a page of either list has a limit of 1 to 1,000, and follows a real `next`" {
  with_server(() => {
    (rae, list) = (add_researcher(), each("light-curve", "unused"))
    _ = add_campaign(january, by: rae)
    for (field, value) in [("limit", "0"), ("limit", "1001"), ("after", "1"), ("after", "e30")] {
      reply = rae.get("/campaigns/1/{list}?{field}={value}")
      expect reply.status() == 400 and reply.text_at("field") == field
    }
  })
}

// ## The file

const csv_header: Str =
  "window,observer_id,observer_name,filter,taken_at,jd,magnitude,uncertainty\r\n"

test "the file quotes a name, and writes times and numbers as the JSON does" {
  with_server(() => {
    (rae, ann) = (add_researcher(), add_member(`Ann "Vega", Jr.`))
    _ = add_campaign(january, by: rae)
    _ = upload(ann, [
      taken("B", utc("21:00"), magnitude: "12.41", uncertainty: "0.015"),
      taken("V", utc("21:00:00.0432"), magnitude: "-0.5", uncertainty: "0.02"),
    ])
    reply = admin().get("/campaigns/1/light-curve.csv")
    expect reply.header("content-type") == "text/csv; charset=utf-8"
    expect reply.body
      == csv_header
        + `1,3,"Ann ""Vega"", Jr.",B,2027-01-01T21:00:00.000Z,2461407.375000,12.410000,0.015000`
        + "\r\n"
        + `1,3,"Ann ""Vega"", Jr.",V,2027-01-01T21:00:00.043200Z,2461407.375001,-0.500000,0.020000`
        + "\r\n"
    expect fields_of(rae, "light-curve?filter=V", ["taken_at", "jd", "magnitude", "uncertainty"])
      == "2027-01-01T21:00:00.043200Z 2461407.375001 -0.500000 0.020000"
  })
}

test "a name that's no formula reads back from the file as it was entered" {
  with_server(() => {
    name = each("Åsa 星", "two\r\nlines", " spaced ", "1+1=2")
    (rae, observer) = (add_researcher(), add_member(name))
    _ = add_campaign(january, by: rae)
    upload_log(observer, "B 21:00, V 21:04")
    expect csv.rows(file_of(rae), ',').map(row => row[2]) == ["observer_name", name, name]
  })
}

test "a name that a spreadsheet would run gets an apostrophe, in the file alone" {
  with_server(() => {
    (name, cell) = each(
      (`=HYPERLINK("x")`, `"'=HYPERLINK(""x"")"`),
      ("=1+1", "'=1+1"),
      ("@ann", "'@ann"),
      ("Ann-Marie", "Ann-Marie"),
      (" +1", "' +1"),
    )
    (rae, observer) = (add_researcher(), add_member(name))
    _ = add_campaign(Campaign { ..january, filters: ["V"] }, by: rae)
    _ = upload(observer, [taken("V", utc("21:00"), magnitude: "-0.5", uncertainty: "0.01")])
    expect rae.get("/campaigns/1/light-curve").text_at("items.0.observer_name") == name
    expect file_of(rae)
      == csv_header + "1,3,{cell},V,2027-01-01T21:00:00.000Z,2461407.375000,-0.500000,0.010000\r\n"
  })
}

// A name is some white space, perhaps one other character, and then any of either.
data DrawnName { blanks: List<u8>, first: u8?, rest: [u8; 3] }

fn drawn_from(chars: Str, picks: [u8]) -> Text {
  choices = chars.char_list()
  picks.map(pick => "{choices[Int(pick) % choices.size]}").join("")
}

test "no name in the file begins as a formula, and no other is changed" (drawn: [DrawnName; 8]) {
  set_time_limit(5m)
  (blanks, signs, others) = (" \t\r\n\u{b}\u{85}\u{a0}\u{2003}\u{3000}", "=+-@", `a1'",星`)
  with_server(() => {
    rae = add_researcher()
    _ = add_campaign(Campaign { ..january, filters: ["V"] }, by: rae)
    var expected: List<Text> = ["observer_name"]
    for it in drawn {
      var name = drawn_from(blanks, it.blanks.first_items(3)), mark = ""
      if it.first is some(pick) {
        first = drawn_from(signs + others, [pick])
        name += first + drawn_from(blanks + signs + others, it.rest)
        if signs.contains(first) { mark = "'" }
      }

      if name.is_empty() { continue }
      upload_log(add_member(name), "V 21:00")
      expected.push(mark + name)
    }

    expect csv.rows(file_of(rae), ',').map(row => row[2]) == expected
  })
}

test "the file has just the caller's points, narrowed but never paged" {
  with_server(() => {
    (rae, ann, bo) = (add_researcher(), add_member("ann"), add_member("bo"))
    _ = add_campaign(january, by: rae)
    for observer in [bo, ann] { upload_log(observer, "B 21:00, V 21:04, V 23:00") }

    for (reader, query, expected) in [
      (rae, "limit=1", "ann B, bo B, ann V, bo V"),
      (rae, "filter=V", "ann V, bo V"),
      (ann, "", "ann B, ann V"),
      (ann, "observer_id=4", ""),
    ] {
      rows = csv.rows(file_of(reader, query), ',')
      expect rows[1..].map(row => "{row[2]} {row[3]}").join(", ") == expected
    }

    expect file_of(add_member("rival", :researcher)) == csv_header
  })
}

// A slow database spreads out the file's statements, and the change comes between each two in turn.
test "the file shows one moment, though everyone's data changes while it's read" {
  with_server(() => {
    (rae, ann, bo) = (add_researcher(), add_member("ann"), add_member("bo"))
    _ = add_campaign(january, by: rae)
    var sizes = Set<Int>()
    for turn in 0..16 {
      for observer in [ann, bo] { upload_log(observer, "B 21:00, V 21:04") }

      set_peer("sql", :slow(100ms))
      _ = tasks.all(
        () => {
          wait(600ms)
          sizes.add(file_of(rae).lines().size - 1)
        },
        () => {
          wait(100ms * turn)
          expect status_of("update measurement set withdrawn_at = now()") == 204
        },
      )
      set_peer("sql", :ok)
    }

    expect sizes == Set.of([0, 4])
  })
}
