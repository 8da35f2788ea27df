// Coordinators reject other members' measurements, and may restore them. A rejection has a row for
// each measurement that it covers, and that row applies to every copy, whenever it's uploaded.
import error
import sql { Row }
import server/db { Tx }
import server/verbs { Verbs }
import ./access { Coordinator, Measurements, Rejections }
import ./copies
import ./photometry { Measurement }
import ./schedule { Span }

// There's no route that only rejects. A coordinator does that by deleting another member's data.
pub fn add_routes(edit router: access.Router) {
  router.change("POST /batches/:id/restore", restore_batch)
  router.change("POST /measurements/:id/restore", restore_measurement)
}

// What a coordinator deleted, to make a rejection. Older builds didn't record that.
type Source = batch | measurement | unknown
Source is Row

pub fn reject_batch(coordinator: Coordinator, edit tx: Tx, id: Int) {
  reject(coordinator, edit tx, chosen: "batch_id = {id}", source: :batch, source_id: id)
}

pub fn reject_measurement(coordinator: Coordinator, edit tx: Tx, id: Int) {
  reject(coordinator, edit tx, chosen: "id = {id}", source: :measurement, source_id: id)
}

// Rejects the chosen measurements, even if they're withdrawn. One that this source has already
// rejected keeps its time.
fn reject(
  coordinator: Coordinator,
  edit tx: Tx,
  chosen: sql.Where<Measurements>,
  source: Source,
  source_id: Int,
) {
  // The library needs an insert's own columns written out.
  tx.execute("""
    insert into {access.all_rejections(coordinator)}
      (observer_id, star_key, taken_at, "filter", magnitude, uncertainty, source, source_id)
    select {copies.columns}, {source}, {source_id}
    from {access.all_measurements(coordinator).where(chosen)}
    on conflict do nothing
    """)
}

// Lifts the batch's own rejection. One whose source is unknown may be that, so it goes too.
fn restore_batch(coordinator: Coordinator, edit tx: Tx, id: Int) {
  restore(
    coordinator,
    edit tx,
    chosen: "batch_id = {id}",
    lifted: "(source = {Source.batch} and source_id = {id}) or source = {Source.unknown}",
  )
}

fn restore_measurement(coordinator: Coordinator, edit tx: Tx, id: Int) {
  restore(coordinator, edit tx, chosen: "id = {id}", lifted: "true")
}

// Lifts those rejections from the chosen measurements, or fails with 404 if there's no such
// measurement.
fn restore(
  coordinator: Coordinator,
  edit tx: Tx,
  chosen: sql.Where<Measurements>,
  lifted: sql.Where<Rejections>,
) {
  measurements = access.all_measurements(coordinator).where(chosen)
  _ = error.found(tx.one<Int>("select id from {measurements} limit 1"))

  // This looks up each measurement's rejections in turn. Joining the two tables can take quadratic
  // time while Postgres's statistics are behind.
  rejections = access.all_rejections(coordinator)
  tx.execute("""
    delete from {rejections} where id = any(array(
      select unnest(array(
        select rejection.id from {rejections.where(lifted)} {copies.of_measurement}))
      from {measurements}))
    """)
}

// Asking for an order steers Postgres to an index, but otherwise it can cost a sort.
pub type Order = unordered | by_time

// Returns each of the observer's measurements in this span that these rejections cover, once. They
// have to be of one star. Callers match them to its measurements themselves, since a join can take
// quadratic time while Postgres's statistics are behind, as after a large upload or rejection.
pub fn read_rejected(
  edit tx: Tx,
  rejections: sql.Rows<Rejections>,
  observer_id: Int,
  span: Span,
  order: Order,
) -> List<Measurement> {
  order_by: sql.Fragment<Order> = if order is :by_time { "order by taken_at" } else { "" }
  tx.all<Measurement>("""
    select distinct observer_id, taken_at, "filter", magnitude, uncertainty from {rejections}
    where observer_id = {observer_id} and taken_at >= {span.from} and taken_at < {span.until}
    {order_by}
    """)
}
