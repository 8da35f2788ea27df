// Observers withdraw their own measurements.
import sql
import tasks
import server/scenarios { set_peer, wait }
import ./helpers {
  Campaign, Sent, add_campaign, add_member, add_researcher, admin, after_upgrade, finished,
  full_set, opening, rejected, running, states, taken, upload, with_new_token, with_server,
  withdrawn,
}

with helpers

test "withdrawing half of a set reopens its window in every campaign that needed it" {
  with_server(() => {
    ann = add_member("ann")
    (both, v_only) = (add_campaign(running), add_campaign(Campaign { ..running, filters: ["V"] }))
    _ = upload(ann, full_set(1) + full_set(2))
    expect ann.delete("/measurements/1").status() == 204  // B in the first window
    expect ann.delete("/measurements/4").status() == 204  // V in the second
    expect states(both) == "mmmmmwwwww" and states(v_only) == "fmmmmwwwww"

    expect ann.delete("/measurements/1").status() == 204
    expect ann.get("/measurements").text_at("items.0.withdrawn_at").starts_with("2027-03-01")
  })
}

test "a window stays filled until its last set is withdrawn or rejected" {
  with_server(() => {
    (ann, bo, _) = (add_member("ann"), add_member("bo"), add_campaign(running))
    for observer in [ann, bo] { _ = upload(observer, full_set(1)) }

    (first_deleter, second_deleter) = each((ann, bo), (admin(), admin()))
    expect first_deleter.delete("/measurements/1").status() == 204
    expect bo.get("/campaigns/1/windows").int_at("items.0.sets.0.observer_id") == 3
    expect second_deleter.delete("/batches/2").status() == 204
    expect states() == "mmmmmwwwww"
  })
}

test "a withdrawn measurement takes its copies along, but a withdrawn batch doesn't" {
  with_server(() => {
    (ann, _) = (add_member("ann"), add_campaign(running))
    _ = upload(ann, full_set(1) + full_set(2) + full_set(3))
    _ = upload(ann, full_set(1) + full_set(2))
    expect ann.delete("/measurements/1").status() == 204
    expect states() == "mffmmwwwww"
    expect ann.delete("/batches/1").status() == 204
    expect states() == "mfmmmwwwww"
  })
}

test "repeating a withdrawal leaves a copy that was uploaded since" {
  with_server(() => {
    (ann, _) = (add_member("ann"), add_campaign(finished))
    _ = upload(ann, full_set(1))
    expect ann.delete("/measurements/2").status() == 204
    _ = upload(ann, full_set(1)[1..])
    expect ann.delete("/measurements/2").status() == 204
    expect states() == "fmm"
  })
}

test "deleting a measurement of a withdrawn batch takes a copy that was uploaded before that" {
  with_server(() => {
    (ann, _) = (add_member("ann"), add_campaign(finished))
    for _ in 0..2 { _ = upload(ann, full_set(1)) }

    expect ann.delete("/batches/1").status() == 204
    expect states() == "fmm"
    expect ann.delete("/measurements/2").status() == 204
    expect states() == "mmm"
  })
}

test "a copy that outlasts a withdrawal which it raced with also outlasts a retry" {
  with_server(() => {
    ann = add_member("ann")
    _ = upload(ann, [taken("V", opening(1))])

    // An upload takes more round trips, so it can begin first and still be saved last.
    set_peer("sql", :slow(20ms))
    delay = 10ms * each(0..8)
    statuses = tasks.map_index(2, i => {
      if i == 0 { return upload(ann, [taken("V", opening(1))]).status() }
      wait(delay)
      ann.delete("/measurements/1").status()
    })

    before = withdrawn()
    expect statuses == [201, 204] and ann.delete("/measurements/1").status() == 204
    expect withdrawn() == before
  })
}

test "an older build's withdrawal isn't a rejection, and repeating it takes only earlier copies" {
  withdrawn_earlier: Sql = """
    insert into account (name, role) values ('ann', 'volunteer');
    insert into batch (observer_id, size, uploaded_at)
    values (2, 1, '2027-02-25'), (2, 1, '2027-02-26'), (2, 1, '2027-02-28');
    insert into measurement (
      batch_id, observer_id, star, star_key, "filter", taken_at, magnitude, uncertainty)
    select id, observer_id, 'SS Cyg', 'sscyg', 'V', '2027-02-24T20:00:00Z', 11.9, 0.02 from batch;
    update measurement set withdrawn_at = '2027-02-27' where id = 1
    """
  after_upgrade(:before_create_pledge, withdrawn_earlier, () => {
    ann = with_new_token("ann", account_id: 2)
    _ = (add_campaign(finished), upload(ann, [taken("B", opening(1))]))
    expect rejected().is_empty()
    expect admin().post("/batches/1/restore", "").status() == 204 and withdrawn() == [1]

    expect ann.delete("/measurements/1").status() == 204
    expect withdrawn() == [1, 2] and states() == "fmm"
  })
}

test "a measurement that differs in any one way isn't a copy, and stays" {
  with_server(() => {
    (ann, bo) = (add_member("ann"), add_member("bo"))
    original = taken("B", opening(1))
    _ = upload(ann, [
      original,
      Sent { ..original, star: "sscyg", magnitude: "11.900" },  // only written another way
      Sent { ..original, star: "Z Cam" },
      Sent { ..original, magnitude: "11.900001" },
      Sent { ..original, uncertainty: "0.019999" },
      Sent { ..original, taken_at: original.taken_at + 1us },
      taken("V", opening(1)),
    ])
    _ = upload(bo, [original])

    // A coordinator can reach Bo's too, so here only the test for a copy protects it.
    expect admin().delete("/measurements/1").status() == 204
    expect rejected() == [1, 2] and withdrawn().is_empty()

    _ = (admin().delete("/batches/1"), admin().delete("/batches/2"))
    expect admin().post("/measurements/1/restore", "").status() == 204
    expect rejected() == [3, 4, 5, 6, 7, 8]

    expect ann.delete("/measurements/1").status() == 204
    expect withdrawn() == [1, 2]

    expect ann.delete("/measurements/6").status() == 204
    expect withdrawn() == [1, 2, 6]
  })
}

test "nobody but a coordinator can delete another's data" {
  with_server(() => {
    (ann, rae) = (add_member("ann"), add_researcher())
    _ = add_campaign(running, by: rae)
    _ = upload(ann, full_set(1))
    expect rae.delete("/batches/1").status() == 404
      and rae.delete("/measurements/1").status() == 404
    expect states() == "fmmmmwwwww"
  })
}
