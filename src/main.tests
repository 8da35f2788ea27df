// Tests of the whole server. Those of one feature are in scenes/, as are the helpers.
import sql
import tasks
import server/access_test { Customer }
import server/db
import server/scenarios { TestClient, anonymous, day, wait }
import server/test_db
import server/two_worlds
import ./model
import ./model_run
import ./scenes/helpers {
  Campaign, add_campaign, add_member, add_researcher, admin, batch_body, file_of, full_set, january,
  of_star, opening, pages, pledge, running, skip, taken, upload, upload_log, utc, with_new_token,
  with_server,
}

with helpers

// Only this file can name `main`. The database starts with these migrations and rows.
pub fn run_main(steps: [db.Step], inserts: [Sql], scene: fn()) {
  test_db.run(main, steps, inserts: inserts, scene)
}

// ## Long runs against a model of the whole service

// A run takes about three seconds. For a longer search, widen this.
type Seed = u32 where it < 40

fn run_with_model(focus: model_run.Focus, seed: Seed, steps: Int) {
  with_server(() => {
    researcher = add_member(model.name_of(2), :researcher)
    volunteers = [add_member(model.name_of(3)), add_member(model.name_of(4))]
    model_run.run([admin(), researcher, volunteers[0], volunteers[1]], focus, seed, steps)
  })
}

test "several campaigns, stars and observers agree with the model" (seed: Seed) {
  set_time_limit(5m)
  run_with_model(:everything, seed, steps: 70)
}

test "copies that are sent, deleted and restored in any order agree with the model" (seed: Seed) {
  set_time_limit(5m)
  run_with_model(:copies, seed, steps: 60)
}

test "rejections that overlap, and are restored in any order, agree with the model" (seed: Seed) {
  set_time_limit(5m)
  run_with_model(:rejections, seed, steps: 40)
}

// ## Access

fn set_up_member(name: Str) -> Customer {
  member = add_member(name, :researcher)
  for _ in 0..2 {
    campaign = add_campaign(Campaign { ..running, star: name }, by: member)
    _ = pledge(member, 6, 7, campaign)
    _ = upload(member, of_star(name, full_set(1)))
  }

  for list in ["/batches", "/measurements", "/pledges"] {
    _ = member.get("{list}?after={member.get("{list}?limit=1").text_at("next")}")
  }

  Customer {
    people: [member],
    staff: [admin()],
    staff_only: [
      "/accounts/*", "/campaigns/:id/report", "/batches/:id/restore", "/measurements/:id/restore",
    ],
  }
}

// This finds each route by itself, and fails if one member can see or change another's data.
test "each route keeps members apart" {
  set_time_limit(5m)
  access_test.run(with_server, set_up_member, [
    :shared("GET /campaigns/*"),
    :shared("/nights/*"),
    :shared_input("POST /campaigns/:id/pledges", "id"),
  ])
}

test "no write is saved once the token that began it has been replaced" {
  with_server(() => {
    cy = add_member("cy", :coordinator)
    _ = (add_campaign(running), pledge(cy, 6, 7), upload(cy, full_set(1)))
    writes: List<(Text, Text, Text)> = [
      ("POST", "/accounts", `{"name":"eve","role":"coordinator"}`),
      ("POST", "/accounts/2/token", `{}`),
      ("POST", "/campaigns", running.body()),
      ("POST", "/campaigns/1/pledges", `{"first_window":8,"last_window":9}`),
      ("POST", "/pledges/1/cancel", `{}`),
      ("POST", "/campaigns/1/end", `{}`),
      ("POST", "/batches", batch_body([taken("B", opening(2))])),
      ("DELETE", "/measurements/1", `{}`),
      ("DELETE", "/batches/1", `{}`),
      ("POST", "/measurements/1/restore", `{}`),
      ("POST", "/batches/1/restore", `{}`),
    ]

    statuses = writes.map(((method, path, body)) => {
      thief = with_new_token("thief", account_id: 2)
      replies = tasks.map_index(2, i => {
        if i == 0 { return thief.with_slow_body(1s).call(method, path, body) }
        wait(300ms)
        admin().post("/accounts/2/token", "")
      })

      replies[0].status()
    })

    expect statuses == List.filled(writes.size, 401)
  })
}

// Adds Ann's id to a JSON object.
fn as_ann(object: Str) -> Text { `{"observer_id":2,` + object[1..] }

test "nobody can name another member in an upload or a pledge, or cancel their pledge" {
  with_server(() => {
    (ann, bo, _) = (add_member("ann"), add_member("bo"), add_campaign(running))
    (sent, caller) = (taken("B", opening(1)), each(bo, admin()))
    for (path, body) in [
      ("/batches", `{"measurements":[` + as_ann(sent.body()) + "]}"),
      ("/batches", as_ann(batch_body([sent]))),
      ("/campaigns/1/pledges", as_ann(`{"first_window":6,"last_window":6}`)),
    ] {
      expect caller.post(path, body).status() == 400
    }

    _ = pledge(ann, 7, 7)
    expect caller.post("/pledges/1/cancel", "").status() == 404
    expect admin().get("/measurements").int_at("items.size") == 0
    expect admin().get("/pledges").int_at("items.size") == 1
  })
}

test "a member can tell that windows are pledged, but not by whom" {
  set_time_limit(5m)
  two_worlds.run(with_server, worlds => {
    (ann, bo, rae) = (add_member("ann"), add_member("bo"), add_researcher())
    _ = (add_campaign(running, by: rae), pledge(bo, 7, 9))
    _ = worlds.secretly_either(
      owner: ann,
      outsiders: [bo, rae, anonymous()],
      () => pledge(ann, 6, 8),
      () => pledge(admin(), 6, 8),
    )
    skip(day)  // One of them has now been missed.
    worlds.also_get(["/nights/2027-03-02", "/pledges?campaign_id=1"])
  })
}

test "a member can't tell what another has uploaded, until it's part of a complete set" {
  set_time_limit(5m)
  two_worlds.run(with_server, worlds => {
    (ann, bo, rae) = (add_member("ann"), add_member("bo"), add_researcher())
    _ = (add_campaign(running, by: rae), upload(bo, [taken("V", opening(1))]))
    _ = worlds.secretly_either(
      owner: ann,
      outsiders: [bo, rae, anonymous()],
      () => upload(ann, [taken("B", opening(1))]),
      () => upload(ann, of_star("Z Cam", [taken("R", opening(2))])),
    )
    worlds.also_get(["/measurements?observer_id=2", "/measurements?star=zcam"])
  })
}

fn every_page(reader: TestClient) -> List<Text> {
  var bodies: List<Text> = [file_of(reader)]
  for list in ["light-curve", "unused"] {
    for query in ["limit=1", "limit=2&observer_id=3", "limit=4&filter=V", "limit=8"] {
      bodies.append(pages(reader, "/campaigns/1/{list}?{query}", after: ""))
    }
  }

  bodies
}

// They come before, among and after the points, so each `next` has its chance to give one away.
test "unused measurements make no difference to anyone else's pages or file" {
  with_server(() => {
    (rae, ann, bo) = (add_researcher(), add_member("ann"), add_member("bo"))
    _ = add_campaign(january, by: rae)
    for observer in [ann, bo] { upload_log(observer, "B 21:00, V 21:04, B 23:00, V 23:04") }

    before = [rae, bo].map(every_page)
    upload_log(ann, "V 21:02")
    _ = ann.delete("/batches/3")
    upload_log(ann, "B 21:03")
    _ = admin().delete("/batches/4")
    upload_log(ann, "V 12:00, V 19:00, R 21:00, V 22:00, V 22:01, V 22:02, V 22:03, V 23:59")
    _ = upload(ann, [taken("V", utc("23:04"), uncertainty: "0.5")])
    upload_log(add_member("cy"), "V 21:01, V 23:30")
    expect [rae, bo].map(every_page) == before
  })
}
