// Which names are of the same star, and which are refused.
import json
import sql
import unicode
import server/test_db
import ../photometry { star_key }
import ./helpers {
  Campaign, add_campaign, add_member, admin, after_upgrade, days_rejected, finished, full_set,
  leave_room, of_star, opening, rejected, restore, running, states, taken, unused, upload,
  with_new_token, with_server, withdrawn,
}

with helpers

test "leading zeros after a V don't make another star, but other zeros do" {
  with_server(() => {
    (ann, _) = (add_member("ann"), add_campaign(Campaign { ..finished, star: "V339 Del" }))
    _ = upload(ann, of_star("V0339 Del", full_set(1)) + of_star("\u{feff}v 00339del", full_set(2)))
    _ = upload(ann, of_star("V3390 Del", full_set(3)) + of_star("V3039 Del", full_set(3)))
    expect states() == "ffm"
    expect ann.get("/campaigns?star=V0339%20Del").text_at("items.0.star") == "V339 Del"
    found = ann.get("/measurements?star=V339%20Del")
    expect found.int_at("items.size") == 4 and found.text_at("items.3.star") == "\u{feff}v 00339del"
  })
}

test "a minus sign or an unseen character doesn't make another star, but a missing hyphen does" {
  with_server(() => {
    (ann, _) = (add_member("ann"), add_campaign(Campaign { ..finished, star: "ASASSN-14cl" }))
    for at, star in ["ASASSN\u{2212}14cl", "ASASSN-\u{200b}14cl", "ASASSN14cl"] {
      expect upload(ann, of_star(star, full_set(at + 1))).status() == 201
    }

    expect states() == "ffm"
  })
}

test "a new star's name is refused if it's all ignored, or has a control character" {
  with_server(() => {
    (ann, _) = (add_member("ann"), add_campaign(finished))
    for bad in ["\u{200b} ", "SS\0Cyg", "SS\u{1}Cyg"] {
      campaign = admin().post("/campaigns", Campaign { ..running, star: bad }.body())
      expect campaign.status() == 400 and campaign.text_at("field") == "star"
      batch = upload(ann, [taken("B", opening(1)), taken("V", opening(1), star: bad)])
      expect batch.status() == 400 and batch.text_at("field") == "measurements[1].star"
    }

    expect ann.get("/measurements").int_at("items.size") == 0
    expect upload(ann, of_star("SS\tCyg", full_set(1))).status() == 201 and states() == "fmm"
  })
}

test "a NUL in a search, a title or an account's name is refused, and its field is named" {
  with_server(() => {
    replies = [
      admin().get("/campaigns?star=SS%00Cyg"),
      admin().get("/measurements?star=SS%00Cyg"),
      admin().post("/campaigns", Campaign { ..running, title: "\0 watch" }.body()),
      admin().post("/accounts", `{"name":"a\u0000","role":"volunteer"}`),
    ]

    expect replies.map(it => it.status()) == [400, 400, 400, 400]
    expect replies.map(it => json.parse(it.body).at("field").opt_text() else "")
      == ["star", "star", "title", "name"]
  })
}

// Batch 1 has sets 1 and 2. Batches 2 and 3 have set 1 under other spellings, and were rejected.
const spelled_earlier: Sql = """
  insert into account (name, role, uploaded) values ('ann', 'volunteer', 8);
  insert into campaign (
    researcher_id, title, star, star_key, starts_at, interval_minutes, window_minutes,
    window_count, filters, max_uncertainty, max_spread_seconds)
  select 1, 'Nova', star, key, '2027-02-24T20:00Z', 1440, 480, 3, array['B', 'V'], 0.02, 600
  from (values ('V0339 Del', 'v0339del'), (chr(8203), chr(8203))) names (star, key);
  insert into batch (observer_id, size) values (2, 4), (2, 2), (2, 2);
  insert into measurement (
    batch_id, observer_id, star, star_key, "filter", taken_at, magnitude, uncertainty)
  select batch, 2, star, lower(replace(star, ' ', '')), code, night::date + clock::time, 11.9, 0.02
  from (values
      (1, 'V339 Del', '2027-02-24'), (1, 'V339 Del', '2027-02-25'),
      (2, 'V0339 Del', '2027-02-24'), (3, 'V00339 Del', '2027-02-24')) sets (batch, star, night),
    (values ('B', '20:00'), ('V', '20:10')) halves (code, clock)
  order by batch, night, code;
  insert into rejection (
    observer_id, star_key, "filter", taken_at, magnitude, uncertainty, rejected_at)
  select 2, star_key, "filter", taken_at, magnitude, uncertainty, date '2027-03-01' - batch_id::int
  from measurement where batch_id > 1
  """

test "an older build's campaigns, measurements and rejections match under any spelling" {
  after_upgrade(:before_add_rejection_source, spelled_earlier, () => {
    for at, star in ["V0339 Del", "\u{200b}"] {
      expect admin().get("/campaigns").text_at("items.{at}.star") == star
      expect admin().get("/campaigns/{at + 1}").text_at("star") == star
      expect admin().get("/campaigns?star={star.percent_encode()}").int_at("items.0.id") == at + 1
    }

    expect states() == "mfm" and states(2) == "mmm" and unused() == "B rejected, V rejected"
    expect rejected() == [1, 2, 5, 6, 7, 8] and days_rejected() == "26 26 26 26 26 26"
    restore("/batches/1")
    expect states() == "ffm" and rejected().is_empty()
  })
}

test "what an older build stored counts toward the right allowance, under any spelling" {
  after_upgrade(:before_add_rejection_source, spelled_earlier, () => {
    expect test_db.rows("select uploaded, copies from account order by id")
      == [["0", "0"], ["8", "4"]]
    ann = with_new_token("ann", account_id: 2)
    leave_room(account_id: 2, distinct: 0, copies: 2)
    expect upload(ann, of_star("V0339 Del", full_set(2))).status() == 201
  })
}

test "an upgrade withdraws nothing, but deleting again then takes copies under other spellings" {
  withdrawn_earlier: Sql = """
    insert into account (name, role, uploaded)
    values ('rae', 'researcher', 0), ('ann', 'volunteer', 4);
    insert into campaign (
      researcher_id, title, star, star_key, starts_at, interval_minutes, window_minutes,
      window_count, filters, max_uncertainty, max_spread_seconds)
    values (
      2, 'Nova', 'V339 Del', 'v339del', '2027-01-01T18:00Z', 1440, 720,
      3, array['B', 'V'], 0.02, 600);
    insert into batch (observer_id, size) values (3, 2), (3, 2);
    insert into measurement (
      batch_id, observer_id, star, star_key, "filter", taken_at, magnitude, uncertainty)
    values
      (1, 3, 'V0339 Del', 'v0339del', 'B', '2027-01-01T21:00Z', 12, 0.01),
      (1, 3, 'V0339 Del', 'v0339del', 'V', '2027-01-01T21:04Z', 12, 0.01),
      (2, 3, 'V339 Del', 'v339del', 'B', '2027-01-01T21:00Z', 12, 0.01),
      (2, 3, 'V339 Del', 'v339del', 'V', '2027-01-01T21:04Z', 12, 0.01);
    update measurement set withdrawn_at = now(), withdrawn_after_batch = 2 where id = 2
    """
  after_upgrade(:before_add_rejection_source, withdrawn_earlier, () => {
    expect states() == "fmm" and withdrawn() == [2]
    expect with_new_token("ann", account_id: 3).delete("/measurements/2").status() == 204
    expect states() == "mmm" and withdrawn() == [2, 4]
  })
}

test "whatever key an older build stored, it becomes the one that its name is given now" {
  odd_names: Sql = """
    insert into batch (observer_id, size) values (1, 1);
    with part (it) as (values (''), ('v'), ('0'), ('7'), (chr(8203)), (chr(8722)))
    insert into measurement (
      batch_id, observer_id, star, star_key, "filter", taken_at, magnitude, uncertainty)
    select 1, 1, name, name, 'V', '2027-02-24T20:00:00Z', 11.9, 0.02 from (
      select a.it || b.it || c.it || d.it || e.it from part a, part b, part c, part d, part e
      union select 'v0' || chr(code) || '1' from generate_series(1, 9000) code
      union select 'v0' || chr(code) || '1' from generate_series(65270, 65310) code) names (name)
    """
  set_time_limit(120s)
  after_upgrade(:before_add_rejection_source, odd_names, () => {
    var compared = 0
    for row in test_db.rows("select star, star_key from measurement") {
      [some(name), some(key)] = row else panic("neither can be null")

      // An older build would have given these another key.
      if unicode.name_key(name) != name or name.chars.any(char => char.is_space()) { continue }
      expect (name, key) == (name, star_key(name))
      compared += 1
    }

    expect compared > 10_000
  })
}
