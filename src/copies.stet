// What makes one measurement a copy of another. Allowances, withdrawals and rejections all go by
// this, so the tables `measurement`, `distinct_measurement` and `rejection` each have its columns.
import sql { Row }
import ./access { DistinctMeasurements }
import ./photometry { Filter, Magnitude, Uncertainty }
import ./schedule { Time }

// What one observer's copies have in common.
pub data CopyKey is Row {
  star_key: Text,
  taken_at: Time,
  filter: Filter,
  magnitude: Magnitude,
  uncertainty: Uncertainty,
}

// The observer's column and a CopyKey's. Two rows are of copies just if they agree in all of these.
pub const columns: Sql = "observer_id, star_key, taken_at, \"filter\", magnitude, uncertainty"

// The same, as a unique key, which the library needs written out.
pub const unique_key: sql.KeyOf<DistinctMeasurements> =
  "observer_id, star_key, taken_at, filter, magnitude, uncertainty"

expect columns.text_if_constant().map(text => text.replace(`"`, ""))
  == unique_key.names.map(name => "{name}").join(", ")

// This goes after a subquery's table, and keeps its rows that are of copies of the outer query's
// `measurement`. Postgres looks them up by their key.
pub const of_measurement: Sql = "join (select measurement.*) original using ({columns})"
