// Lists the measurements that were uploaded, and deletes single ones.
import error
import format
import json { Json }
import sql { Row }
import server/db { Page, Tx }
import server/http
import server/owned
import server/verbs { Verbs }
import ./access { MemberOrCoordinator }
import ./copies
import ./photometry { Filter, Magnitude, SoughtStar, Uncertainty, star_key }
import ./rejections
import ./withdrawals { FirstWithdrawal }

pub fn add_routes(edit router: access.Router) {
  router.read("GET /measurements", list_measurements)
  router.change("DELETE /measurements/:id", delete_measurement)
}

data Stored is Json, Row {
  id: Int,
  batch_id: Int,
  observer_id: Int,
  star: Text,
  filter: Filter,
  taken_at: Moment,
  magnitude: Magnitude,
  uncertainty: Uncertainty,
  withdrawn_at: Moment?,
}

// A `rejected_at` that's none is sent as null, whereas a `withdrawn_at` is left out.
data Listed is Row { stored: format.Flat<Stored>, rejected_at: Moment? }
Listed is Json { writes_null = true }

data MeasurementSearch is http.Query {
  batch_id: Int? = none,
  observer_id: Int? = none,
  star: SoughtStar? = none,
}

fn list_measurements(
  user: MemberOrCoordinator,
  search: MeasurementSearch,
  paging: owned.Wanted<1000>,
) -> Page<Listed> {
  var rows = access.visible_measurements(user)
  if search.batch_id is some(id) { rows = rows.where("batch_id = {id}") }
  if search.observer_id is some(id) { rows = rows.where("observer_id = {id}") }
  if search.star is some(star) { rows = rows.where("star_key = {star_key(star)}") }
  rejected = access.visible_rejections(user)
  listed: sql.Rows<Listed> = """
    select *, (select min(rejected_at) from {rejected} {copies.of_measurement}) as rejected_at
    from {rows}
    """
  db.page<Listed>(listed, "id", paging.page())
}

data Chosen is Row { id: Int, observer_id: Int, first_withdrawal: FirstWithdrawal }

// Withdraws the user's own measurement, or rejects another's, which only a coordinator can find.
fn delete_measurement(user: MemberOrCoordinator, edit tx: Tx, id: Int) {
  chosen = error.found(tx.find<Chosen>(access.visible_measurements(user), id))
  if chosen.observer_id == user.account_id() {
    withdrawals.withdraw_measurement(user, edit tx, id, chosen.first_withdrawal)
  } else {
    rejections.reject_measurement(user.as_coordinator(), edit tx, id)
  }
}
