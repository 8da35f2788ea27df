// The coordinators' report.
import sql
import server/scenarios { day }
import ./helpers {
  Campaign, add_campaign, add_member, add_researcher, admin, full_set, opening, pledge, running,
  skip, taken, upload, with_rows, with_server,
}

with helpers

test "the report has the unmet pledges, the longest gaps and whom to credit" {
  with_server(() => {
    (ann, bo, cy) = (add_member("ann"), add_member("bo"), add_member("cy"))
    _ = add_campaign(running)
    _ = (pledge(ann, 6, 7), pledge(bo, 7, 7), pledge(cy, 8, 10))
    skip(day * 3)  // Eight windows have closed.
    _ = upload(ann, full_set(2))
    _ = upload(bo, full_set(2) + full_set(7))
    _ = upload(cy, [taken("V", opening(8))])

    reply = admin().get("/campaigns/1/report")
    expect reply.int_at("windows_filled") == 2 and reply.int_at("windows_missed") == 6
    expect reply.int_at("unmet_pledges.size") == 2
    expect reply.text_at("unmet_pledges.0.name") == "ann"
    expect reply.json_at("unmet_pledges.0.missed") == `[{"first":6,"last":7}]`
    expect reply.json_at("unmet_pledges.1.missed") == `[{"first":8,"last":8}]`

    expect [0, 1, 2].map(at => reply.int_at("longest_gaps.{at}.first")) == [3, 1, 8]
    expect reply.int_at("longest_gaps.0.windows") == 4
    expect reply.text_at("longest_gaps.0.from") == "2027-02-26T20:00:00.000Z"
    expect reply.text_at("longest_gaps.0.until") == "2027-03-02T04:00:00.000Z"

    expect reply.int_at("credits.size") == 2
    expect reply.json_at("credits.0")
      == `{"observer_id":3,"name":"bo","windows":2,"sole_windows":1}`
    expect reply.json_at("credits.1")
      == `{"observer_id":2,"name":"ann","windows":1,"sole_windows":0}`

    _ = bo.delete("/batches/2")
    after = admin().get("/campaigns/1/report")
    expect after.int_at("unmet_pledges.size") == 3 and after.int_at("longest_gaps.0.windows") == 6
    expect after.int_at("credits.size") == 1 and after.int_at("credits.0.sole_windows") == 1
  })
}

test "each of over a thousand observers is credited" {
  crowd: Sql = """
    insert into account (name, role) select 'ann', 'volunteer' from generate_series(1, 1000);
    insert into batch (observer_id, size) select id, 1 from account;
    insert into measurement (
      batch_id, observer_id, star, star_key, "filter", taken_at, magnitude, uncertainty)
    select id, observer_id, 'SS Cyg', 'sscyg', 'V', '2027-02-24T20:00:00Z', 11.9, 0.02 from batch
    """
  set_time_limit(120s)
  with_rows(crowd, () => {
    _ = add_campaign(Campaign { ..running, filters: ["V"] })
    expect admin().get("/campaigns/1/report").int_at("credits.size") == 1001
  })
}

test "a report or a search has only its own campaign's pledges" {
  with_server(() => {
    ann = add_member("ann")
    for campaign in 1..=3 {
      _ = add_campaign(running)
      _ = pledge(ann, 6, 7, campaign)
    }

    skip(day)
    for campaign in 1..=3 {
      reply = admin().get("/campaigns/{campaign}/report")
      expect reply.int_at("unmet_pledges.size") == 1
      expect reply.int_at("unmet_pledges.0.pledge.campaign_id") == campaign
      expect ann.get("/pledges?campaign_id={campaign}").json_at("items")
        == "[{reply.json_at("unmet_pledges.0.pledge")}]"
    }
  })
}

test "only coordinators see a report or the accounts" {
  with_server(() => {
    rae = add_researcher()
    _ = add_campaign(running, by: rae)
    expect rae.get("/campaigns/1/report").status() == 403 and rae.get("/accounts").status() == 403
    expect admin().get("/accounts").json_at("items.1")
      == `{"id":2,"name":"rae","role":"researcher"}`
  })
}
