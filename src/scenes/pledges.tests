// Making, keeping and canceling pledges.
import tasks
import server/scenarios { day }
import ./helpers {
  add_campaign, add_member, admin, full_set, pledge, running, skip, upload, with_server,
}

with helpers

test "a pledge is for windows that exist, haven't closed and aren't already that volunteer's" {
  with_server(() => {
    (ann, bo, _) = (add_member("ann"), add_member("bo"), add_campaign(running))
    for (first, last) in [(0, 7), (8, 7), (9, 11)] {
      expect pledge(ann, first, last).status() == 400
    }

    expect pledge(ann, 6, 7, campaign: 2).status() == 404
    expect pledge(ann, 5, 7).text_at("code") == "window_closed"
    expect pledge(ann, 6, 7).status() == 201 and pledge(ann, 7, 8).status() == 409
    expect pledge(ann, 8, 8).status() == 201 and pledge(bo, 6, 10).status() == 201

    expect ann.get("/pledges").int_at("items.size") == 2
    expect admin().get("/pledges?campaign_id=1").int_at("items.size") == 3
    expect admin().get("/pledges?campaign_id=2").int_at("items.size") == 0
    expect bo.get("/pledges/1").status() == 404 and bo.post("/pledges/1/cancel", "").status() == 404
  })
}

test "of two overlapping pledges that are sent at once, one is refused" {
  with_server(() => {
    (ann, _) = (add_member("ann"), add_campaign(running))
    expect tasks.map_index(2, i => pledge(ann, 6 + i, 8).status()).sorted() == [201, 409]
  })
}

test "a pledge is kept only by the volunteer's own sets, however late they're uploaded" {
  with_server(() => {
    (ann, bo, _) = (add_member("ann"), add_member("bo"), add_campaign(running))
    _ = pledge(ann, 6, 10)
    expect ann.get("/pledges/1").json_at("missed") == "[]"

    skip(day * 3)
    _ = upload(bo, full_set(6))
    expect ann.get("/pledges/1").json_at("missed") == `[{"first":6,"last":8}]`
    _ = upload(ann, full_set(1) + full_set(7))
    progress = ann.get("/pledges/1")
    expect progress.json_at("missed") == `[{"first":6,"last":6},{"first":8,"last":8}]`
    expect progress.int_at("windows_kept") == 1
  })
}

test "canceling gives up the windows that are left, and can't erase a missed one" {
  with_server(() => {
    (ann, _) = (add_member("ann"), add_campaign(running))
    for (first, last) in [(6, 6), (7, 8), (9, 10)] { _ = pledge(ann, first, last) }

    skip(day * 2)
    for id in 1..=3 { expect ann.post("/pledges/{id}/cancel", "").status() == 204 }

    expect ann.get("/pledges/1").json_at("missed") == `[{"first":6,"last":6}]`
    expect ann.get("/pledges/2").json_at("missed") == `[{"first":7,"last":7}]`
    expect ann.get("/pledges/2").int_at("pledge.last_window") == 7
    expect ann.get("/pledges/3").status() == 404
    expect pledge(ann, 8, 10).status() == 201
  })
}

test "a window that's open can be pledged and given up until the minute that it closes" {
  with_server(() => {
    (ann, bo, _) = (add_member("ann"), add_member("bo"), add_campaign(running))
    skip(19h - 1m)
    expect pledge(ann, 6, 7).status() == 201 and pledge(bo, 6, 7).status() == 201
    expect ann.post("/pledges/1/cancel", "").status() == 204
    expect ann.get("/pledges/1").status() == 404

    skip(1m)
    expect pledge(ann, 6, 7).text_at("code") == "window_closed"
    expect bo.post("/pledges/2/cancel", "").status() == 204
    expect bo.get("/pledges/2").json_at("missed") == `[{"first":6,"last":6}]`
  })
}
