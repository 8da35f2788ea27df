// What the database refuses, whichever route asks.
import tasks
import server/test_db
import ./helpers {
  add_campaign, add_member, add_researcher, admin, full_set, pledge, running, skip, states,
  status_of, upload, with_server,
}

with helpers

test "no statement can erase a window that has opened, or the pledge of one that has closed" {
  with_server(() => {
    (ann, bo, _, _) =
      (add_member("ann"), add_member("bo"), add_campaign(running), add_campaign(running))
    _ = (pledge(ann, 6, 8), pledge(ann, 9, 9), pledge(bo, 7, 7))
    skip(35h)  // The seventh window has just opened.
    expect status_of("update campaign set window_count = 6 where id = 2") == 409
    expect status_of("update campaign set window_count = 7 where id = 2") == 204

    skip(8h)  // It has just closed.
    expect status_of("update pledge set last_window = 6 where id = 1") == 409
    expect status_of("update pledge set last_window = 7 where id = 1") == 204
    expect status_of("delete from pledge where id = 3") == 409
    expect status_of("delete from pledge where id = 2") == 204
  })
}

test "no statement can move or extend a pledge, or leave it past its campaign's end" {
  with_server(() => {
    (ann, _, _) = (add_member("ann"), add_campaign(running), add_campaign(running))
    _ = pledge(ann, 6, 8)
    expect status_of("update pledge set first_window = 7") == 500
    expect status_of("update pledge set last_window = 9") == 500
    expect status_of("update pledge set observer_id = 1") == 500
    expect status_of("update pledge set campaign_id = 2") == 500
    expect status_of("update campaign set window_count = 7") == 500
    expect status_of("update campaign set window_count = 8") == 204
  })
}

test "no statement can give a campaign another star, or delete it with its missed windows" {
  with_server(() => {
    _ = (add_campaign(running), upload(admin(), full_set(1)))
    statuses = [status_of("update campaign set star = 'Z Cam'"), status_of("delete from campaign")]
    expect statuses == [500, 500]
    expect states() == "fmmmmwwwww"
  })
}

test "no column of a campaign can be edited, including any that's added later" {
  with_server(() => {
    _ = (add_researcher(), add_campaign(running))
    tried: List<(Text, Int)> = [
      ("id", status_of("update campaign set id = 2")),
      ("researcher_id", status_of("update campaign set researcher_id = 2")),
      ("title", status_of("update campaign set title = 'Another'")),
      ("star", status_of("update campaign set star = 'Z Cam'")),
      ("star_key", status_of("update campaign set star_key = 'zcam'")),
      ("starts_at", status_of("update campaign set starts_at = now()")),
      ("interval_minutes", status_of("update campaign set interval_minutes = 9999")),
      ("window_minutes", status_of("update campaign set window_minutes = 1440")),
      ("window_count", status_of("update campaign set window_count = 11")),
      ("filters", status_of("update campaign set filters = array['V']")),
      ("max_uncertainty", status_of("update campaign set max_uncertainty = 1")),
      ("max_spread_seconds", status_of("update campaign set max_spread_seconds = 9999")),
      ("grace_seconds", status_of("update campaign set grace_seconds = 300")),
    ]

    columns = test_db.rows("""
      select column_name::text from information_schema.columns
      where table_name = 'campaign' order by ordinal_position
      """)
    expect tried.filter(it => it.1 == 500).map(it => it.0) == columns.filter_map(row => row[0])
  })
}

test "a cancel and the campaign's end that are sent at once leave just what has closed" {
  with_server(() => {
    (ann, bo, _) = (add_member("ann"), add_member("bo"), add_campaign(running))
    _ = (pledge(ann, 6, 10), pledge(bo, 6, 10))
    skip(36h)  // The seventh window is open.
    calls = [(ann, "/pledges/1/cancel"), (admin(), "/campaigns/1/end"), (bo, "/pledges/2/cancel")]
    statuses = simulate(only: [], () => {
      tasks.map_index(3, i => calls[i].0.post(calls[i].1, "").status())
    })

    expect statuses == [204, 200, 204]
    pledges = admin().get("/pledges")
    expect pledges.int_at("items.0.last_window") == 6 and pledges.int_at("items.1.last_window") == 6
  })
}
