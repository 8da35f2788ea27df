// Uploading batches, and listing them.
import server/scenarios { wait }
import ./helpers { add_member, admin, opening, skip, taken, upload, with_server }

with helpers

test "uploads are listed for their observer and for coordinators" {
  with_server(() => {
    (ann, bo) = (add_member("ann"), add_member("bo"))
    added = upload(ann, [taken("B", opening(1)), taken("V", opening(1), star: "Z Cam")])
    expect added.status() == 201 and added.int_at("size") == 2
    _ = upload(bo, [taken("V", opening(2))])

    expect ann.get("/batches").json_at("items") == "[{added.body}]"
    expect ann.get("/measurements").int_at("items.size") == 2
    expect ann.get("/measurements?star=zcam").text_at("items.0.filter") == "V"
    expect bo.get("/measurements?batch_id=1").int_at("items.size") == 0
    expect admin().get("/measurements").int_at("items.size") == 3
    expect admin().get("/measurements?observer_id=3").int_at("items.size") == 1
    expect admin().get("/batches?observer_id=3").int_at("items.size") == 1
  })
}

test "one bad measurement refuses its whole batch, and is named" {
  with_server(() => {
    ann = add_member("ann")
    for (bad, field) in [
      (taken("V", opening(6)), "taken_at"),
      (taken("Q", opening(1)), "filter"),
      (taken("V", opening(1), uncertainty: "0"), "uncertainty"),
      (taken("V", opening(1), magnitude: "99.999"), "magnitude"),
    ] {
      refused = upload(ann, [taken("B", opening(1)), bad])
      expect refused.status() == 400 and refused.text_at("field") == "measurements[1].{field}"
    }

    expect upload(ann, []).status() == 400
    expect ann.get("/measurements").int_at("items.size") == 0
  })
}

test "a measurement is refused until the second that it was taken" {
  with_server(() => {
    skip(11h - 1s)  // The sixth window is about to open.
    expect upload(admin(), [taken("B", opening(6))]).status() == 400
    wait(1s)
    expect upload(admin(), [taken("B", opening(6))]).status() == 201
  })
}

test "a retry doesn't upload twice, even if a reply is lost" {
  with_server(() => {
    ann = add_member("ann").with_header("idempotency-key", "k")
    _ = simulate(only: [:lost_reply], () => upload(ann, [taken("B", opening(1))]))
    expect upload(ann, [taken("B", opening(1))]).status() == 201
    expect ann.get("/measurements").int_at("items.size") == 1
  })
}
