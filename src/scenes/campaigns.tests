// Asking for campaigns, and ending them.
import tasks
import server/scenarios { anonymous }
import ./helpers {
  Campaign, add_campaign, add_member, add_researcher, admin, full_set, pledge, running, skip,
  states, upload, wanted_nights, with_server,
}

with helpers

test "researchers ask for campaigns, and every member can read them" {
  with_server(() => {
    (rae, ann) = (add_researcher(), add_member("ann"))
    expect ann.post("/campaigns", running.body()).status() == 403
    added = rae.post("/campaigns", running.body())
    expect added.status() == 201 and added.int_at("researcher_id") == 2
    expect added.json_at("request.filters") == `["B","V"]`
    _ = add_campaign(Campaign { ..running, star: "Z Cam" })

    expect ann.get("/campaigns/1").body == added.body
    expect ann.get("/campaigns").int_at("items.size") == 2
    expect ann.get("/campaigns?star=sscyg").json_at("items") == "[{added.body}]"
    expect ann.get("/campaigns/3").status() == 404
    expect anonymous().get("/campaigns").status() == 401
  })
}

test "a campaign that makes no sense is refused" {
  with_server(() => {
    for bad in [
      Campaign { ..running, window_minutes: 1441 },
      Campaign { ..running, window_count: 0 },
      Campaign { ..running, window_count: 10_001 },
      Campaign { ..running, interval_minutes: 6_000_000 },
      Campaign { ..running, filters: [] },
      Campaign { ..running, filters: ["V", "V"] },
      Campaign { ..running, filters: ["Q"] },
      Campaign { ..running, max_uncertainty: "0" },
      Campaign { ..running, max_spread_seconds: -1 },
      Campaign { ..running, starts_at: "9999-02-24T20:00:00Z" },
      Campaign { ..running, star: " " },
    ] {
      expect admin().post("/campaigns", bad.body()).status() == 400
    }

    expect admin().get("/campaigns").int_at("items.size") == 0
  })
}

// ## Ending a campaign

test "its researcher can end a campaign, and nobody is held to the windows that it drops" {
  with_server(() => {
    (rae, sam, ann) = (add_researcher(), add_member("sam", :researcher), add_member("ann"))
    _ = (add_campaign(running, by: rae), add_campaign(running))
    _ = (pledge(ann, 6, 8), pledge(ann, 9, 10), pledge(ann, 6, 10, campaign: 2))
    skip(36h)
    expect sam.post("/campaigns/1/end", "").status() == 403
    expect rae.post("/campaigns/1/end", "").int_at("request.schedule.window_count") == 7

    _ = upload(ann, full_set(6))
    expect states() == "mmmmmfw"
    expect ann.get("/pledges/1").int_at("pledge.last_window") == 7
    expect ann.get("/pledges/2").status() == 404
    expect ann.get("/pledges/3").int_at("pledge.last_window") == 10
  })
}

test "ending a campaign keeps a pledge of the window that's open, and leaves other campaigns alone" {
  with_server(() => {
    ann = add_member("ann")
    for campaign in 1..=3 {
      _ = add_campaign(running)
      _ = (pledge(ann, 7, 8, campaign), pledge(ann, 9, 10, campaign))
    }

    skip(36h)  // The seventh window is open.
    expect admin().post("/campaigns/2/end", "").status() == 200
    left = ann.get("/pledges")
    expect List.filled_by(left.int_at("items.size"), at => left.int_at("items.{at}.last_window"))
      == [8, 10, 7, 8, 10]
    expect [1, 2, 3].map(campaign => states(campaign).size) == [10, 7, 10]
  })
}

test "a campaign that's ended before it starts has nothing left, even a pledge sent at that moment" {
  with_server(() => {
    (rae, ann) = (add_researcher(), add_member("ann"))
    _ = add_campaign(Campaign { ..running, starts_at: "2028-02-24T20:00:00Z" }, by: rae)
    statuses = tasks.map_index(2, i => {
      if i == 0 {
        pledge(ann, 1, 3).status()
      } else {
        admin().post("/campaigns/1/end", "").status()
      }
    })

    expect statuses[1] == 200 and ann.get("/pledges").int_at("items.size") == 0
    expect states() == "" and wanted_nights() == ""
    expect admin().get("/campaigns/1/report").int_at("windows_missed") == 0
  })
}
