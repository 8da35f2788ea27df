// Uploading batches, and listing them.
import server/scenarios { anonymous, wait }
import ./helpers {
  Sent, add_member, admin, batch_body, january_set, opening, skip, taken, upload, utc, with_server,
}

with helpers

test "uploads are listed for their observer and for coordinators" {
  with_server(() => {
    (ann, bo) = (add_member("ann"), add_member("bo"))
    added = upload(ann, [taken("B", opening(1)), taken("V", opening(1), star: "Z Cam")])
    expect added.status() == 201 and added.int_at("size") == 2
    _ = upload(bo, [taken("V", opening(2))])

    expect ann.get("/batches").json_at("items") == "[{added.body}]"
    expect ann.get("/measurements").int_at("items.size") == 2
    expect ann.get("/measurements?star=zcam").text_at("items.0.filter") == "V"
    expect bo.get("/measurements?batch_id=1").int_at("items.size") == 0
    expect admin().get("/measurements").int_at("items.size") == 3
    expect admin().get("/measurements?observer_id=3").int_at("items.size") == 1
    expect admin().get("/batches?observer_id=3").int_at("items.size") == 1
  })
}

test "one bad measurement refuses its whole batch, and is named" {
  with_server(() => {
    ann = add_member("ann")
    for (bad, field) in [
      (taken("V", opening(6)), "taken_at"),
      (taken("Q", opening(1)), "filter"),
      (taken("V", opening(1), uncertainty: "0"), "uncertainty"),
      (taken("V", opening(1), magnitude: "99.999"), "magnitude"),
    ] {
      refused = upload(ann, [taken("B", opening(1)), bad])
      expect refused.status() == 400 and refused.text_at("field") == "measurements[1].{field}"
    }

    expect upload(ann, []).status() == 400
    expect ann.get("/measurements").int_at("items.size") == 0
  })
}

test "a magnitude or an uncertainty may be just at its limits, but not past them" {
  with_server(() => {
    (ann, sent) = (add_member("ann"), taken("B", utc("21:00")))
    brightest = Sent { ..sent, magnitude: "-30", uncertainty: "10" }
    faintest = Sent { ..sent, magnitude: "40", uncertainty: "0.000001" }
    expect upload(ann, [brightest, faintest]).status() == 201

    for (bad, field) in [
      (Sent { ..sent, magnitude: "-30.000001" }, "magnitude"),
      (Sent { ..sent, magnitude: "40.000001" }, "magnitude"),
      (Sent { ..sent, magnitude: "11.1234567" }, "magnitude"),
      (Sent { ..sent, uncertainty: "10.000001" }, "uncertainty"),
    ] {
      refused = upload(ann, [bad])
      expect refused.status() == 400 and refused.text_at("field") == "measurements[0].{field}"
    }
  })
}

test "a batch's body may have 4 MiB, and one byte more is refused" {
  with_server(() => {
    ann = add_member("ann")
    largest = batch_body(january_set()).pad_end(4_194_304)
    expect ann.post("/batches", largest).status() == 201
    expect ann.post("/batches", largest + " ").status() == 413
    expect ann.get("/batches").int_at("items.size") == 1

    health = anonymous().get("/healthz")
    expect health.status() == 200 and health.body == "ok"
  })
}

test "a measurement is refused until the second that it was taken" {
  with_server(() => {
    skip(11h - 1s)  // The sixth window is about to open.
    expect upload(admin(), [taken("B", opening(6))]).status() == 400
    wait(1s)
    expect upload(admin(), [taken("B", opening(6))]).status() == 201
  })
}

test "a retry doesn't upload twice, even if a reply is lost" {
  with_server(() => {
    ann = add_member("ann").with_header("idempotency-key", "k")
    _ = simulate(only: [:lost_reply], () => upload(ann, [taken("B", opening(1))]))
    expect upload(ann, [taken("B", opening(1))]).status() == 201
    expect ann.get("/measurements").int_at("items.size") == 1
  })
}
