// Which windows are filled, and by which sets.
import tasks
import ./helpers {
  Campaign, Sent, add_campaign, add_member, admin, full_set, of_star, opening, running, states,
  taken, upload, with_server,
}

with helpers

test "a window is filled by one observer's set, even if it comes in two batches" {
  with_server(() => {
    (ann, bo, _) = (add_member("ann"), add_member("bo"), add_campaign(running))
    _ = upload(ann, [taken("B", opening(2))])
    _ = upload(bo, [taken("V", opening(2) + 5m)])
    expect states() == "mmmmmwwwww"

    _ = upload(ann, [taken("V", opening(2) + 10m)])
    expect states() == "mfmmmwwwww"
    page = bo.get("/campaigns/1/windows?after=1&limit=1")
    expect page.text_at("items.0.opens_at") == "2027-02-25T20:00:00.000Z"
    expect page.int_at("items.0.sets.size") == 1 and page.int_at("items.0.sets.0.observer_id") == 2
    expect page.text_at("items.0.sets.0.measurements.1.taken_at") == "2027-02-25T20:10:00.000Z"
    expect page.text_at("next") == "2"
    expect bo.get("/campaigns/1/windows?after=10").body == `{"items":[]}`
  })
}

test "only the right star counts, precisely and close enough together, inside a window" {
  with_server(() => {
    _ = add_campaign(running)
    _ = upload(admin(), [
      taken("B", opening(1)),
      taken("V", opening(1), star: "ss cyg"),
      taken("B", opening(2)),
      taken("V", opening(2), star: "RS Cyg"),
      taken("B", opening(3)),
      taken("V", opening(3), uncertainty: "0.021"),
      taken("B", opening(4)),
      taken("V", opening(4) + 11m),
      taken("B", opening(5) + 479m),
      taken("V", opening(5) + 480m),
    ])
    expect states() == "fmmmmwwwww"
  })
}

test "a page of windows has sets from its first microsecond to its last, from every observer" {
  with_server(() => {
    _ = add_campaign(running)
    at_opening = [taken("B", opening(2)), taken("V", opening(2))]
    at_closing = [taken("B", opening(2) + 479m), taken("V", opening(2) + 480m - 1us)]
    in_next = [taken("B", opening(3)), taken("V", opening(3))]
    for at in 0..6 {
      _ = upload(add_member("ann"), (if at % 2 == 0 { at_opening } else { at_closing }) + in_next)
    }

    page = admin().get("/campaigns/1/windows?after=1&limit=1")
    expect page.int_at("items.size") == 1 and page.int_at("items.0.sets.size") == 6
  })
}

test "a measurement serves several campaigns, even one that's asked for later" {
  with_server(() => {
    before = add_campaign(running)
    _ = upload(admin(), full_set(1) + [taken("V", opening(3))])
    after = add_campaign(Campaign { ..running, filters: ["V"] })
    expect states(before) == "fmmmmwwwww" and states(after) == "fmfmmwwwww"
  })
}

test "batches give the same windows in any order, and when they're sent at once" {
  with_server(() => {
    observers = [add_member("ann"), add_member("bo")]
    batches: List<(Int, List<Sent>)> = [
      (0, [taken("B", opening(1) + 4m), taken("V", opening(2))]),
      (0, [taken("V", opening(1) + 8m), taken("B", opening(1) + 4m, magnitude: "12.1")]),
      (1, full_set(1)),
    ]

    // Each way has a star and a campaign of its own.
    for star in ["forward", "backward", "at once"] {
      _ = add_campaign(Campaign { ..running, star })
    }

    for (who, batch) in batches { _ = upload(observers[who], of_star("forward", batch)) }
    for (who, batch) in batches.reversed() {
      _ = upload(observers[who], of_star("backward", batch))
    }

    _ = tasks.map_index(
      3,
      i => upload(observers[batches[i].0], of_star("at once", batches[i].1)).status(),
    )

    forward = admin().get("/campaigns/1/windows")
    expect forward.int_at("items.0.sets.size") == 2
    expect admin().get("/campaigns/2/windows").body == forward.body
    expect admin().get("/campaigns/3/windows").body == forward.body
  })
}
