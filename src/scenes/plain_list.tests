// Random uploads and withdrawals, compared with a plain list of what stands.
import json
import server/scenarios { TestClient, day }
import ./helpers {
  add_campaign, add_member, admin, opening, pledge, running, skip, states, taken, upload,
  with_server,
}

with helpers

type Who = Int where 0 <= it <= 1
type Night = Int where 6 <= it <= 8

// B and V are close enough if they're at most one step apart.
type Step = Int where 0 <= it <= 2
data Exposure { is_blue: Bool, window: Night, step: Step }

type Action =
  | send(Who, Exposure)
  | send_set(Who, Night)
  | withdraw_batch(u8)
  | withdraw_measurement(u8)

type Actions = List<Action> where it.size <= 14

// `withdrawn_after` is how many rows there were when this one was first withdrawn.
data ModelRow { who: Who, batch: Int, exposure: Exposure, withdrawn_after: Int? = none }

fn withdraw_rows(edit rows: List<ModelRow>, is_taken: fn(Int, ModelRow) -> Bool) {
  for at in 0..rows.size {
    if rows[at].withdrawn_after is none and is_taken(at, rows[at]) {
      rows[at].withdrawn_after = rows.size
    }
  }
}

fn has_set(rows: [ModelRow], who: Int, window: Int) -> Bool {
  theirs = rows
    .filter(row => row.withdrawn_after is none and row.who == who and row.exposure.window == window)
    .map(row => row.exposure)
  theirs.any(b => b.is_blue and theirs.any(v => not v.is_blue and (b.step - v.step).abs() <= 1))
}

// Both observers have pledged windows 6 to 8, which have closed.
fn expect_to_match(rows: [ModelRow]) {
  filled = [6, 7, 8].filter(window => has_set(rows, 0, window) or has_set(rows, 1, window))
  expect states() == "mmmmm{[6, 7, 8].map(it => if filled.has(it) { "f" } else { "m" }).join("")}ww"

  reply = json.parse(admin().get("/campaigns/1/report").body)
  var credited = Map<Int, Int>(), missed = Set<(Int, Int)>()
  for credit in reply.at("credits").items() {
    credited[credit.at("observer_id").int() - 2] = credit.at("windows").int()
  }

  for unmet in reply.at("unmet_pledges").items() {
    for run in unmet.at("missed").items() {
      for window in run.at("first").int()..=run.at("last").int() {
        missed.add((unmet.at("pledge").at("observer_id").int() - 2, window))
      }
    }
  }

  expect reply.at("windows_filled").int() == filled.size
  for who in 0..2 {
    count = [6, 7, 8].count(window => has_set(rows, who, window))
    expect credited.get(who) == if count > 0 { count } else { none }
    for window in 6..=8 {
      expect missed.has((who, window)) == not has_set(rows, who, window)
    }
  }
}

fn send(observer: TestClient, who: Who, exposures: [Exposure], edit rows: List<ModelRow>) {
  sent = exposures.map(
    it => taken(if it.is_blue { "B" } else { "V" }, opening(it.window) + 10m * it.step)
  )
  batch = upload(observer, sent).int_at("id")
  for exposure in exposures { rows.push(ModelRow { who, batch, exposure }) }
}

test "windows, credits and unmet pledges agree with a plain list of what stands" (
  actions: Actions,
) {
  set_time_limit(5m)
  with_server(() => {
    (observers, _) = ([add_member("ann"), add_member("bo")], add_campaign(running))
    for observer in observers { _ = pledge(observer, 6, 8) }

    skip(day * 3)
    var rows = List<ModelRow>()
    for action in actions {
      match action {
        :send(who, exposure) => send(observers[who], who, [exposure], edit rows)
        :send_set(who, window) => {
          set = [true, false].map(is_blue => Exposure { is_blue, window, step: 0 })
          send(observers[who], who, set, edit rows)
        }
        :withdraw_batch(pick) => if not rows.is_empty() {
          chosen = rows[Int(pick) % rows.size]
          expect observers[chosen.who].delete("/batches/{chosen.batch}").status() == 204
          withdraw_rows(edit rows, (_, row) => row.batch == chosen.batch)
        }
        :withdraw_measurement(pick) => if not rows.is_empty() {
          at = Int(pick) % rows.size
          chosen = rows[at]
          expect observers[chosen.who].delete("/measurements/{at + 1}").status() == 204
          reach = chosen.withdrawn_after else rows.size
          withdraw_rows(edit rows, (place, row) => {
            place < reach and row.who == chosen.who and row.exposure == chosen.exposure
          })
        }
      }

      expect_to_match(rows)
    }
  })
}
