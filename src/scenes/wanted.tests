// Which nights are still wanted.
import json
import server/scenarios { day, set_peer }
import ./helpers {
  Campaign, add_campaign, add_member, admin, numbers_of, opening, pages, pledge, running, skip,
  taken, upload, wanted_nights, with_server,
}

with helpers

test "a night is wanted until its window is filled or closes, and again after a withdrawal" {
  with_server(() => {
    (ann, _) = (add_member("ann"), add_campaign(running))
    expect wanted_nights() == "01:6 02:7 03:8 04:9 05:10"

    skip(36h)  // It's now an hour into the seventh window.
    _ = upload(ann, [taken("B", opening(7))])
    expect wanted_nights() == "02:7 03:8 04:9 05:10"
    expect ann.get("/campaigns/1/wanted").json_at("filters") == `["B","V"]`

    _ = upload(ann, [taken("V", opening(7) + 5m)])
    expect wanted_nights() == "03:8 04:9 05:10"
    expect ann.get("/nights/2027-03-02").int_at("items.size") == 0

    _ = ann.delete("/batches/1")
    expect wanted_nights() == "02:7 03:8 04:9 05:10"
    expect ann.get("/nights/2027-03-02").int_at("items.0.windows.0.number") == 7

    skip(day * 4)
    expect wanted_nights() == ""
  })
}

test "a long window is listed under each night that's left, by the observer's clock" {
  with_server(() => {
    _ = add_campaign(Campaign {
      ..running,
      interval_minutes: 4320,
      window_minutes: 4320,
      window_count: 3,
    })

    expect wanted_nights() == "28:2 01:2 02:2,3 03:3 04:3 05:3"
    expect wanted_nights("?utc_offset_minutes=-480") == "28:2 01:2 02:3 03:3 04:3"
    expect admin().get("/campaigns/1/wanted?utc_offset_minutes=900").status() == 400
  })
}

test "a night shows what each campaign wants, and how many have pledged it" {
  with_server(() => {
    (ann, bo) = (add_member("ann"), add_member("bo"))
    _ = add_campaign(running)
    _ = add_campaign(Campaign { ..running, star: "Z Cam", interval_minutes: 2880 })
    _ = (pledge(ann, 6, 7), pledge(bo, 7, 8), pledge(bo, 5, 10, campaign: 2))

    tonight = ann.get("/nights/2027-03-01")
    expect tonight.int_at("items.size") == 1 and tonight.int_at("items.0.windows.0.pledges") == 1

    tomorrow = ann.get("/nights/2027-03-02?limit=1")
    expect tomorrow.int_at("items.0.windows.size") == 1
    expect tomorrow.int_at("items.0.windows.0.pledges") == 2
    rest = ann.get("/nights/2027-03-02?after={tomorrow.text_at("next")}")
    expect rest.text_at("items.0.campaign.star") == "Z Cam"
    expect rest.int_at("items.0.windows.0.pledges") == 0

    for night in ["0000-01-01", "2027-02-27", "2027-04-01", "9999-12-31"] {
      expect ann.get("/nights/{night}").body == `{"items":[]}`
    }
  })
}

test "a night runs from noon to noon on the caller's clock" {
  with_server(() => {
    _ = add_campaign(running)

    // Eight hours east of Greenwich a window closes just at noon, and eight hours west one opens.
    for (offset, expected) in [
      (840, "6,7"),
      (481, "6,7"),
      (480, "7"),
      (-480, "7"),
      (-481, "7,8"),
      (-720, "7,8"),
    ] {
      night = json.parse(admin().get("/nights/2027-03-02?utc_offset_minutes={offset}").body)
      expect numbers_of(night.at("items").item(0).at("windows")) == expected
      expect wanted_nights("?utc_offset_minutes={offset}").contains(" 02:{expected} ")
    }

    expect admin().get("/nights/2027-03-02?utc_offset_minutes=841").status() == 400
    expect admin().get("/nights/2027-03-02?utc_offset_minutes=-721").status() == 400
  })
}

type CampaignCount = Int where 1 <= it <= 60
type DelayMs = Int where 0 <= it <= 500

// A slow database stands in for many measurements, since matching takes none of a scene's time.
test "a night's pages have each campaign once, however long they take together" (
  count: CampaignCount,
  delay: DelayMs,
) {
  set_time_limit(5m)
  with_server(() => {
    // Every third one is running, but has no window that night.
    var expected = List<Int>()
    for at in 0..count {
      if at % 3 == 2 {
        _ = add_campaign(Campaign { ..running, interval_minutes: 2880 })
      } else {
        expected.push(add_campaign(running))
      }
    }

    set_peer("sql", :slow(1ms * delay))
    var listed = List<Int>()
    for page in pages(admin(), "/nights/2027-03-01?", after: "") {
      for item in json.parse(page).at("items").items() {
        listed.push(item.at("campaign").at("id").int())
      }
    }

    expect listed == expected
  })
}
