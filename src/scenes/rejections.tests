// Coordinators reject others' measurements, and restore them.
import sql
import tasks
import server/scenarios { day }
import ./helpers {
  Campaign, Sent, add_campaign, add_member, add_researcher, admin, after_upgrade, credits,
  days_rejected, finished, full_set, january, january_set, of_star, opening, pledge, rejected,
  restore, running, skip, states, taken, times_of, upload, with_server, withdrawn,
}

with helpers

test "a rejected batch stays out when the log is sent again, whether before or after" {
  with_server(() => {
    (ann, _) = (add_member("ann"), add_campaign(finished))
    is_rejected_first = each(true, false)
    _ = upload(ann, full_set(1) + full_set(2))
    if is_rejected_first { expect admin().delete("/batches/1").status() == 204 }

    log = of_star("ss cyg", full_set(1) + full_set(2) + full_set(3))
    again = upload(ann, log.map(it => Sent { ..it, utc_offset_hours: 2 }))
    expect again.status() == 201 and again.int_at("size") == 6
    if not is_rejected_first { expect admin().delete("/batches/1").status() == 204 }

    expect states() == "mmf" and credits() == "ann:1"
    expect rejected() == [1, 2, 3, 4, 5, 6, 7, 8] and withdrawn().is_empty()
    expect Set.of(times_of("rejected_at").values()).size == 1

    listed = ann.get("/measurements")
    expect listed.json_at("items.9.rejected_at") == "null" and not listed.contains("withdrawn_at")
  })
}

test "a rejection leaves another observer's identical set, and a corrected measurement" {
  with_server(() => {
    (ann, bo, _) = (add_member("ann"), add_member("bo"), add_campaign(finished))
    for observer in [ann, bo] { _ = upload(observer, full_set(1)) }

    expect admin().delete("/measurements/2").status() == 204
    expect states() == "fmm" and credits() == "bo:1"
    _ = upload(ann, [taken("V", opening(1) + 10m, magnitude: "11.95")])
    expect credits() == "ann:1 bo:1"
  })
}

test "a rejection holds from a window's first microsecond to its last, for its own star only" {
  with_server(() => {
    (ann, _) = (add_member("ann"), add_campaign(running))
    _ = add_campaign(Campaign { ..running, star: "Z Cam" })
    for campaign in 1..=2 { _ = pledge(ann, 6, 6, campaign) }

    skip(day)
    at_opening = [taken("B", opening(6)), taken("V", opening(6))]
    at_closing = [taken("B", opening(6) + 479m), taken("V", opening(6) + 480m - 1us)]
    set = each(at_opening, at_closing)
    _ = (upload(ann, set), upload(ann, of_star("Z Cam", set)))
    expect admin().delete("/measurements/2").status() == 204
    expect [1, 2].map(id => ann.get("/pledges/{id}").int_at("windows_kept")) == [0, 1]
  })
}

test "a coordinator who deletes their own data only withdraws it" {
  with_server(() => {
    (coordinator, _) = (each(admin(), add_member("cy", :coordinator)), add_campaign(finished))
    _ = upload(coordinator, full_set(1))
    expect coordinator.delete(each("/batches/1", "/measurements/2")).status() == 204
    expect states() == "mmm"
    _ = upload(coordinator, full_set(1))
    expect states() == "fmm" and rejected().is_empty()
  })
}

test "a copy that arrives during its rejection doesn't count" {
  with_server(() => {
    (ann, cy, _) = (add_member("ann"), add_member("cy", :coordinator), add_campaign(finished))
    _ = upload(ann, full_set(1))
    statuses = simulate(only: [], () => {
      tasks.map_index(3, i => match i {
        0 => admin().delete("/batches/1").status()
        1 => upload(ann, full_set(1) + full_set(2)).status()
        else => cy.delete("/measurements/2").status()
      })
    })

    expect statuses == [204, 201, 204]
    expect states() == "mfm" and rejected().size == 4
  })
}

test "only a coordinator can restore a batch, and what its observer withdrew stays out" {
  with_server(() => {
    (ann, rae, _) = (add_member("ann"), add_researcher(), add_campaign(finished))
    _ = upload(ann, full_set(1) + full_set(2))
    expect admin().delete("/batches/1").status() == 204
    expect ann.delete("/measurements/4").status() == 204
    for path in ["/batches/1/restore", "/measurements/1/restore", "/batches/9/restore"] {
      expect ann.post(path, "").status() == 403 and rae.post(path, "").status() == 403
    }

    expect states() == "mmm"
    expect each(admin(), add_member("cy", :coordinator)).post("/batches/1/restore", "").status()
      == 204
    expect states() == "fmm" and rejected().is_empty() and withdrawn() == [4]
  })
}

test "a withdrawn batch can be rejected, and restoring it brings back only its copies" {
  with_server(() => {
    (ann, _) = (add_member("ann"), add_campaign(finished))
    _ = upload(ann, full_set(1))
    for caller in [ann, admin()] { expect caller.delete("/batches/1").status() == 204 }

    _ = upload(ann, full_set(1))
    expect states() == "mmm"
    expect admin().post("/batches/1/restore", "").status() == 204
    expect states() == "fmm" and withdrawn() == [1, 2]
  })
}

test "restoring gets 204 even if nothing was rejected, and 404 for an unknown id" {
  with_server(() => {
    _ = upload(add_member("ann"), full_set(1))
    expect admin().post("/batches/1/restore", "").status() == 204
    expect admin().post("/measurements/2/restore", "").status() == 204
    expect admin().post("/batches/2/restore", "").status() == 404
    expect admin().post("/measurements/3/restore", "").status() == 404
  })
}

test "rejecting again keeps the first time, unless it was restored in between" {
  with_server(() => {
    _ = upload(add_member("ann"), full_set(1) + [taken("B", opening(2))])
    _ = (admin().delete("/measurements/1"), admin().delete("/measurements/2"))
    skip(day)
    _ = (admin().post("/measurements/2/restore", ""), admin().delete("/batches/1"))
    expect times_of("rejected_at").values().map(at => copy at[..10])
      == ["2027-03-01", "2027-03-02", "2027-03-02"]
  })
}

test "a rejection that's repeated after a restore takes effect, unless it repeats its key" {
  with_server(() => {
    _ = add_campaign(january, by: add_researcher())
    _ = upload(add_member("ann"), january_set())
    keyed = admin().with_header("idempotency-key", "k")
    expect keyed.delete("/batches/1").status() == 204 and states() == "mmm"
    restore("/batches/1")
    expect keyed.delete("/batches/1").status() == 204 and states() == "fmm"
    expect admin().delete("/batches/1").status() == 204 and states() == "mmm"
  })
}

test "a coordinator's data can be rejected by another, and they can restore it themselves" {
  with_server(() => {
    _ = add_campaign(january, by: add_researcher())
    cy = add_member("cy", :coordinator)
    _ = upload(cy, january_set())
    expect admin().delete("/batches/1").status() == 204
    expect upload(cy, january_set()).status() == 201 and states() == "mmm"
    expect cy.post("/batches/1/restore", "").status() == 204 and states() == "fmm"
  })
}

// Batch 1 has set 1, and is rejected on the first. Batch 2 adds set 2, and is rejected a day later.
fn reject_two_batches() {
  (ann, _) = (add_member("ann"), add_campaign(finished))
  _ = (upload(ann, full_set(1)), admin().delete("/batches/1"))
  skip(day)
  _ = (upload(ann, full_set(1) + full_set(2)), admin().delete("/batches/2"))
}

test "restoring a batch leaves an earlier batch's rejection" {
  with_server(() => {
    reject_two_batches()
    for _ in 0..2 {
      restore("/batches/2")
      expect states() == "mfm" and rejected() == [1, 2, 3, 4] and days_rejected() == "01 01 01 01"
    }

    restore("/batches/1")
    expect states() == "ffm" and rejected().is_empty()
  })
}

test "restoring a batch leaves later rejections, but restoring a measurement lifts them all" {
  with_server(() => {
    reject_two_batches()
    restore("/batches/1")
    expect states() == "mmm" and days_rejected() == "02 02 02 02 02 02"

    for id in 1..=2 { restore("/measurements/{id}") }

    expect states() == "fmm" and admin().delete("/measurements/6").status() == 204
    restore("/batches/2")
    expect states() == "fmm" and rejected() == [6]
  })
}

test "any batch with a copy lifts an older build's rejection, but not one that was repeated since" {
  rejected_earlier: Sql = """
    insert into account (name, role, uploaded) values ('ann', 'volunteer', 2);
    insert into batch (observer_id, size) values (2, 1), (2, 1);
    insert into measurement (
      batch_id, observer_id, star, star_key, "filter", taken_at, magnitude, uncertainty)
    select id, observer_id, 'SS Cyg', 'sscyg', 'V', '2027-02-24T20:00:00Z', 11.9, 0.02 from batch;
    insert into rejection (
      observer_id, star_key, "filter", taken_at, magnitude, uncertainty, rejected_at)
    values (2, 'sscyg', 'V', '2027-02-24T20:00:00Z', 11.9, 0.02, '2027-02-27')
    """
  after_upgrade(:before_add_rejection_source, rejected_earlier, () => {
    is_repeated = each(false, true)
    if is_repeated { expect admin().delete("/batches/1").status() == 204 }

    expect days_rejected() == "27 27"
    restore("/batches/2")
    expect days_rejected() == if is_repeated { "01 01" } else { "" }
  })
}

test "a rejection that arrives during another batch's restore stands" {
  with_server(() => {
    (ann, cy) = (add_member("ann"), add_member("cy", :coordinator))
    _ = (upload(ann, full_set(1) + full_set(2)), upload(ann, full_set(1)), cy.delete("/batches/1"))
    statuses = simulate(only: [], () => {
      tasks.map_index(3, i => match i {
        0 => admin().post("/batches/1/restore", "").status()
        1 => cy.delete("/batches/2").status()
        else => cy.delete("/measurements/3").status()
      })
    })

    expect statuses == [204, 204, 204] and rejected() == [1, 2, 3, 5, 6]
  })
}

test "an upload and a withdrawal that arrive during a restore both take effect" {
  with_server(() => {
    (ann, _) = (add_member("ann"), add_campaign(finished))
    _ = (upload(ann, full_set(1) + full_set(2)), admin().delete("/batches/1"))
    statuses = simulate(only: [], () => {
      tasks.map_index(3, i => match i {
        0 => admin().post("/batches/1/restore", "").status()
        1 => upload(ann, full_set(1)).status()
        else => ann.delete("/batches/1").status()
      })
    })

    expect statuses == [204, 201, 204]
    expect states() == "fmm" and rejected().is_empty() and withdrawn() == [1, 2, 3, 4]
  })
}
