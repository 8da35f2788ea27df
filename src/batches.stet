// Observers upload batches of measurements. A measurement belongs to a star and not to a campaign,
// so it serves every campaign that it suits, even one asked for later.
import error
import json { Json }
import sql { Row }
import server/db { Page, Tx }
import server/http { Created }
import server/owned
import server/row
import server/verbs { Verbs }
import ./access { Member, MemberOrCoordinator }
import ./allowances
import ./copies { CopyKey }
import ./photometry { Filter, Magnitude, Star, Uncertainty, star_key }
import ./rejections
import ./schedule { Time }
import ./withdrawals

const max_batch_size = 10_000

pub fn add_routes(edit router: access.Router) {
  router.with(http.Options { max_body: 4 << 20, cpu: 2s }, group => {
    group.change("POST /batches", upload)
  })

  router.read("GET /batches", list_batches)
  router.change("DELETE /batches/:id", delete_batch)
}

data Sent is Json, Row {
  star: Star,
  filter: Filter,
  taken_at: Time,
  magnitude: Magnitude,
  uncertainty: Uncertainty,
}

type SentList = List<Sent> where 1 <= it.size <= max_batch_size
data NewBatch is Json { measurements: SentList }
data Batch is Json, Row { id: Int, observer_id: Int, uploaded_at: Moment, size: Int }
data NewRow is Row { batch_id: Int, star_key: Text, sent: Sent }

// A measurement that's been sent before is kept again. Otherwise, withdrawing one of two batches
// that share it would have a different effect depending on which came first.
fn upload(observer: Member, edit tx: Tx, new: NewBatch) -> Created<Batch> {
  now = Clock.now()
  if new.measurements.find_where(sent => sent.taken_at > now) is some(at) {
    fail error.with_field(error.bad_request("is in the future"), "measurements[{at}].taken_at")
  }

  allowances.spend(observer, edit tx, new.measurements.map(it => it.copy_key()))
  size = new.measurements.size
  batch = row.required(
    tx.execute_one<Batch>(
      "insert into {access.own_batches(observer)} (size) values ({size}) returning *"
    )
  )

  rows = new.measurements.map(sent => {
    NewRow { batch_id: batch.id, star_key: star_key(sent.star), sent }
  })

  _ = tx.insert_all(access.own_measurements(observer), rows)
  Created(batch)
}

fn Sent.copy_key(self) -> CopyKey {
  Sent { star, filter, taken_at, magnitude, uncertainty } = self
  CopyKey { star_key: star_key(star), taken_at, filter, magnitude, uncertainty }
}

data BatchSearch is http.Query { observer_id: Int? = none }

fn list_batches(
  user: MemberOrCoordinator,
  search: BatchSearch,
  paging: owned.Wanted<100>,
) -> Page<Batch> {
  var rows = access.visible_batches(user)
  if search.observer_id is some(id) { rows = rows.where("observer_id = {id}") }
  db.page<Batch>(rows, "id", paging.page())
}

// Withdraws the user's own batch, or rejects another's, which only a coordinator can find.
fn delete_batch(user: MemberOrCoordinator, edit tx: Tx, id: Int) {
  batch = error.found(tx.find<Batch>(access.visible_batches(user), id))
  if batch.observer_id == user.account_id() {
    withdrawals.withdraw_batch(user, edit tx, id)
  } else {
    rejections.reject_batch(user.as_coordinator(), edit tx, id)
  }
}
