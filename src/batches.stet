// Observers upload batches of measurements, and may withdraw them. Coordinators may reject them. A
// measurement belongs to a star and not to a campaign, so it serves every campaign that it suits,
// even one asked for later.
import error
import format
import json { Json }
import sql { Row }
import server/db { Page, Tx }
import server/http { Created }
import server/owned
import server/row
import server/verbs { Verbs }
import ./access { Member, MemberOrCoordinator }
import ./allowances
import ./copies { CopyKey }
import ./photometry { Filter, Magnitude, SoughtStar, Star, Uncertainty, star_key }
import ./rejections
import ./schedule { Time }

const max_batch_size = 10_000

pub fn add_routes(edit router: access.Router) {
  router.with(http.Options { max_body: 4 << 20, cpu: 2s }, group => {
    group.change("POST /batches", upload)
  })

  router.read("GET /batches", list_batches)
  router.change("DELETE /batches/:id", delete_batch)
  router.read("GET /measurements", list_measurements)
  router.change("DELETE /measurements/:id", delete_measurement)
}

data Sent is Json, Row {
  star: Star,
  filter: Filter,
  taken_at: Time,
  magnitude: Magnitude,
  uncertainty: Uncertainty,
}

type SentList = List<Sent> where 1 <= it.size <= max_batch_size
data NewBatch is Json { measurements: SentList }
data Batch is Json, Row { id: Int, observer_id: Int, uploaded_at: Moment, size: Int }
data NewRow is Row { batch_id: Int, star_key: Text, sent: Sent }

// A measurement that's been sent before is kept again. Otherwise, withdrawing one of two batches
// that share it would have a different effect depending on which came first.
fn upload(observer: Member, edit tx: Tx, new: NewBatch) -> Created<Batch> {
  now = Clock.now()
  if new.measurements.find_where(sent => sent.taken_at > now) is some(at) {
    fail error.with_field(error.bad_request("is in the future"), "measurements[{at}].taken_at")
  }

  allowances.spend(observer, edit tx, new.measurements.map(it => it.copy_key()))
  size = new.measurements.size
  batch = row.required(
    tx.execute_one<Batch>(
      "insert into {access.own_batches(observer)} (size) values ({size}) returning *"
    )
  )

  rows = new.measurements.map(sent => {
    NewRow { batch_id: batch.id, star_key: star_key(sent.star), sent }
  })

  _ = tx.insert_all(access.own_measurements(observer), rows)
  Created(batch)
}

fn Sent.copy_key(self) -> CopyKey {
  Sent { star, filter, taken_at, magnitude, uncertainty } = self
  CopyKey { star_key: star_key(star), taken_at, filter, magnitude, uncertainty }
}

data BatchSearch is http.Query { observer_id: Int? = none }

fn list_batches(
  user: MemberOrCoordinator,
  search: BatchSearch,
  paging: owned.Wanted<100>,
) -> Page<Batch> {
  var rows = access.visible_batches(user)
  if search.observer_id is some(id) { rows = rows.where("observer_id = {id}") }
  db.page<Batch>(rows, "id", paging.page())
}

data Stored is Json, Row {
  id: Int,
  batch_id: Int,
  observer_id: Int,
  star: Text,
  filter: Filter,
  taken_at: Moment,
  magnitude: Magnitude,
  uncertainty: Uncertainty,
  withdrawn_at: Moment?,
}

// A `rejected_at` that's none is sent as null, whereas a `withdrawn_at` is left out.
data Listed is Row { stored: format.Flat<Stored>, rejected_at: Moment? }
Listed is Json { writes_null = true }

data MeasurementSearch is http.Query {
  batch_id: Int? = none,
  observer_id: Int? = none,
  star: SoughtStar? = none,
}

fn list_measurements(
  user: MemberOrCoordinator,
  search: MeasurementSearch,
  paging: owned.Wanted<1000>,
) -> Page<Listed> {
  var rows = access.visible_measurements(user)
  if search.batch_id is some(id) { rows = rows.where("batch_id = {id}") }
  if search.observer_id is some(id) { rows = rows.where("observer_id = {id}") }
  if search.star is some(star) { rows = rows.where("star_key = {star_key(star)}") }
  rejected = access.visible_rejections(user)
  listed: sql.Rows<Listed> = """
    select *, (select min(rejected_at) from {rejected} {copies.of_measurement}) as rejected_at
    from {rows}
    """
  db.page<Listed>(listed, "id", paging.page())
}

fn delete_batch(user: MemberOrCoordinator, edit tx: Tx, id: Int) {
  batch = error.found(tx.find<Batch>(access.visible_batches(user), id))
  if batch.observer_id != user.account_id() {
    return rejections.reject_batch(user.as_coordinator(), edit tx, id)
  }

  // What another batch also has still stands, so an observer can send a corrected file and then
  // withdraw the first one.
  tx.execute(access.withdraw(user, "batch_id = {id}"))
}

data Chosen is Row { id: Int, observer_id: Int, withdrawn_at: Moment?, withdrawn_after_batch: Int? }

fn delete_measurement(user: MemberOrCoordinator, edit tx: Tx, id: Int) {
  chosen = error.found(tx.find<Chosen>(access.visible_measurements(user), id))
  if chosen.observer_id != user.account_id() {
    return rejections.reject_measurement(user.as_coordinator(), edit tx, id)
  }

  // If it's already withdrawn, what's been uploaded since is left alone. An older build recorded
  // only the time of a withdrawal.
  uploaded_before: sql.Where<access.Measurements> = if chosen.withdrawn_after_batch is some(last) {
    "batch_id <= {last}"
  } else if chosen.withdrawn_at is some(at) {
    "batch_id in (select batch.id from {access.visible_batches(user)} where uploaded_at < {at})"
  } else {
    "true"
  }

  // Its copies go with it, or a measurement that was sent twice would go on filling its windows.
  original = access.visible_measurements(user).where("id = {id}")
  tx.execute(access.withdraw(user, """
    ({copies.columns}) = (select {copies.columns} from {original}) and {uploaded_before}
    """))
}
