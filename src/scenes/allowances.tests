// How much an account may upload.
import tasks
import ./helpers {
  Sent, add_member, admin, full_set, leave_room, opening, taken, upload, with_server,
}

with helpers

test "two uploads at once can't both take the last of a quota" {
  with_server(() => {
    leave_room(account_id: 1, distinct: 1)
    statuses = tasks.map_index(2, i => upload(admin(), [taken("B", opening(i + 1))]).status())
    expect statuses.sorted() == [201, 409]
    expect admin().get("/measurements").int_at("items.size") == 1
  })
}

test "a quota counts what was withdrawn, but not what was refused or another's uploads" {
  with_server(() => {
    leave_room(account_id: 1, distinct: 3)
    ann = add_member("ann")
    expect upload(ann, full_set(1) + full_set(2)).status() == 201
    expect upload(admin(), full_set(1) + full_set(2)).text_at("code") == "quota"
    added = upload(admin(), full_set(1) + [taken("B", opening(2))])
    expect admin().delete("/batches/{added.int_at("id")}").status() == 204
    expect upload(admin(), [taken("B", opening(3))]).text_at("code") == "quota"
  })
}

test "sending a log again leaves room for new measurements" {
  with_server(() => {
    leave_room(account_id: 1, distinct: 6)
    for log in [full_set(1), full_set(1) + full_set(2), full_set(3)] {
      expect upload(admin(), log).status() == 201
    }

    expect upload(admin(), [taken("B", opening(4))]).text_at("code") == "quota"
  })
}

test "uploads of one measurement at once make it new just once, and can't share the last copy" {
  with_server(() => {
    ann = add_member("ann")
    leave_room(account_id: 2, distinct: 2, copies: 1)
    statuses = simulate(
      only: [],
      () => tasks.map_index(3, _ => upload(ann, [taken("B", opening(1))]).status()),
    )
    expect statuses.sorted() == [201, 201, 409]

    refused = upload(ann, full_set(1))
    expect refused.text_at("code") == "too_many_copies"
    expect refused.text_at("error").contains("send only new measurements")
    expect upload(ann, [taken("B", opening(2))]).status() == 201
    expect upload(ann, full_set(1)).text_at("code") == "quota"
  })
}

// One of eight measurements that barely differ, and one of two ways to write it.
type Variation = Int where 0 <= it <= 7
data Drawn { variation: Variation, is_rewritten: Bool }

fn Drawn.sent(self) -> Sent {
  base = taken("B", opening(1))
  sent = [
    base,
    taken("V", opening(1)),
    taken("B", opening(2)),
    taken("V", opening(2)),
    Sent { ..base, star: "RS Cyg" },
    Sent { ..base, taken_at: base.taken_at + 1us },
    Sent { ..base, magnitude: "11.900001" },
    Sent { ..base, uncertainty: "0.019999" },
  ][@variation]
  if not @is_rewritten { return sent }
  Sent {
    ..sent,
    star: "{sent.star[..2]}\u{200b}cyg",
    magnitude: if sent.magnitude == "11.9" { "11.900" } else { sent.magnitude },
    utc_offset_hours: 0,
  }
}

type DrawnBatch = List<Drawn> where 1 <= it.size <= 4
type Fate = kept | withdrawn | rejected
type Uploads = List<(DrawnBatch, Fate)> where 4 <= it.size <= 10
type Room = Int where 0 <= it <= 8

test "an upload is refused just if it needs more room than is left" (
  uploads: Uploads,
  room: Room,
  copy_room: Room,
) {
  set_time_limit(5m)
  with_server(() => {
    (ann, bo) = (add_member("ann"), add_member("bo"))
    leave_room(account_id: 2, distinct: room, copies: copy_room)
    var stored = List<Variation>()
    for (batch, fate) in uploads {
      sent = batch.map(it => it.sent())
      expect upload(bo, sent).status() == 201
      reply = upload(ann, sent)
      all = stored + batch.map(it => it.variation)
      distinct = Set.of(all).size
      if distinct > room or all.size - distinct > copy_room {
        expect reply.status() == 409
        expect reply.text_at("code") == if distinct > room { "quota" } else { "too_many_copies" }
        continue
      }

      expect reply.status() == 201
      stored = all
      if fate is :kept { continue }
      deleter = if fate is :withdrawn { ann } else { admin() }
      expect deleter.delete("/batches/{reply.int_at("id")}").status() == 204
    }

    expect ann.get("/measurements").int_at("items.size") == stored.size
  })
}
