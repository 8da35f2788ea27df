// Observers withdraw their own measurements, which stay on record but count for nothing.
import sql { Row }
import server/db { Tx }
import ./access { Measurements, MemberOrCoordinator }
import ./copies

// What another batch also has still stands, so an observer can send a corrected file and then
// withdraw the first one.
pub fn withdraw_batch(user: MemberOrCoordinator, edit tx: Tx, id: Int) {
  withdraw(user, edit tx, "batch_id = {id}")
}

// When a measurement was first withdrawn, if it has been, and its observer's latest batch then.
pub data FirstWithdrawal is Row { withdrawn_at: Moment?, withdrawn_after_batch: Int? }

// Its copies go with it, or a measurement that was sent twice would go on filling its windows.
pub fn withdraw_measurement(
  user: MemberOrCoordinator,
  edit tx: Tx,
  id: Int,
  first: FirstWithdrawal,
) {
  original = access.visible_measurements(user).where("id = {id}")
  withdraw(user, edit tx, """
    ({copies.columns}) = (select {copies.columns} from {original})
    and {uploaded_before(user, first)}
    """)
}

// Repeating a withdrawal leaves alone what's been uploaded since the first.
fn uploaded_before(user: MemberOrCoordinator, first: FirstWithdrawal) -> sql.Where<Measurements> {
  if first.withdrawn_after_batch is some(last) { return "batch_id <= {last}" }
  time = first.withdrawn_at else return "true"

  // An older build made it, and recorded only its time.
  "batch_id in (select batch.id from {access.visible_batches(user)} where uploaded_at < {time})"
}

// Whatever is chosen, this reaches only the user's own, even if they're a coordinator.
fn withdraw(user: MemberOrCoordinator, edit tx: Tx, chosen: sql.Where<Measurements>) {
  observer = user.as_member()
  tx.execute("""
    update {access.own_measurements(observer).where(chosen)} set withdrawn_at = now(),
      withdrawn_after_batch = (select max(batch.id) from {access.own_batches(observer)})
    """)
}
